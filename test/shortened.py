"""Checks that a brief or normal reading says less than the full one, but nothing different. It goes
by what the listener hears, and shares nothing with the plain version in speaker.py."""
import ast
import re
import unicodedata

import listener
import trees


def is_same_name(heard, written):
    return listener.written_name(heard) == re.sub("(?<=[^_])_(?=[^_])", "", listener.written_name(written))


def pieces_of(value):
    return re.findall("[^ \t\n\r]+", value.decode("latin-1") if isinstance(value, bytes) else value)


def ends_as_prose(piece):
    is_word = all(char == "'" or unicodedata.category(char)[0] in "LMN" for char in piece[:-1])
    return len(piece) > 1 and is_word and piece[-1] in ".,;:!?"


def is_same_string(heard, written, is_cut):
    """Each character has to be heard, in order, but for white space and the punctuation of prose."""
    if type(heard) is not type(written):
        return False
    said, places = "".join(pieces_of(heard)), {0}  # how far into `said` the pieces so far may reach
    for piece in pieces_of(written):
        if is_cut and any(piece.startswith(said[at:]) for at in places):
            return True
        ways = [piece, piece[:-1]] if ends_as_prose(piece) else [piece]
        places = {at + len(way) for at in places for way in ways if said.startswith(way, at)}
    return not is_cut and len(said) in places


def item_count(tree):
    is_items = isinstance(tree, trees.Run) and all(operator == "comma" for operator, _ in tree.links)
    return len(tree.links) + 1 if is_items else 1


def most_items_in(tree):
    return max(item_count(tree), *map(most_items_in, trees.operands_of(tree))) if isinstance(tree, trees.Run) else 1


def stands_for(heard, written, detail, is_in_bracket=False):
    match heard, written:
        case trees.Run(), trees.Run():
            operators = [operator for operator, _ in written.links]
            return operators == [operator for operator, _ in heard.links] and all(
                stands_for(said, meant, detail, before in listener.BRACKETS)
                for said, meant, before in zip(trees.operands_of(heard), trees.operands_of(written), [None, *operators])
            )
        case ("items", count), trees.Run():
            return detail == "brief" and count == item_count(written)
        case ("name", "something"), trees.Run():
            return detail == "brief" and is_in_bracket
        case ("name", said), ("name", meant):
            return is_same_name(said, meant)
        case ("string", said), ("string", meant):
            return is_same_string(ast.literal_eval(said), meant, is_cut=False)
        case ("cut", (said, _)), ("string", meant):
            return is_same_string(ast.literal_eval(said), meant, is_cut=True)
    return heard == written


def check(sentence, written, detail):
    """`written` is the tree that the full reading gives, with each string as it's written."""
    said, heard = [words for _, _, words in sentence], trees.whole_tree(sentence)
    assert stands_for(heard, written, detail), f"{said} misleads at {detail} detail about {written}"
    assert detail != "brief" or most_items_in(heard) <= 5, f"{said} isn't brief"
