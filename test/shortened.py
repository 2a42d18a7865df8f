"""Checks that a brief or normal reading says less than the full one, but nothing different. It goes
by what the listener hears, and shares nothing with the plain version in speaker.py."""
import re

import listener
import trees


def is_same_name(heard, written):
    return listener.written_name(heard) == re.sub("(?<=[^_])_(?=[^_])", "", listener.written_name(written))


def item_count(tree):
    is_items = isinstance(tree, trees.Run) and all(operator == "comma" for operator, _ in tree.links)
    return len(tree.links) + 1 if is_items else 1


def stands_for(heard, written, detail, is_in_bracket=False):
    match heard, written:
        case trees.Run(), trees.Run():
            operators = [operator for operator, _ in written.links]
            return operators == [operator for operator, _ in heard.links] and all(
                stands_for(said, meant, detail, before in listener.BRACKETS)
                for said, meant, before in zip(trees.operands_of(heard), trees.operands_of(written), [None, *operators])
            )
        case ("items", count), trees.Run():
            return detail == "brief" and count == item_count(written)
        case ("name", "something"), trees.Run():
            return detail == "brief" and is_in_bracket
        case ("name", said), ("name", meant):
            return is_same_name(said, meant)
        case ("string" | "cut", _), ("string", _):
            return True
    return heard == written


def check(sentence, written, detail):
    """`written` is the tree that the full reading gives, with each string as it's written."""
    said = [words for _, _, words in sentence]
    assert stands_for(trees.whole_tree(sentence), written, detail), f"{said} misleads at {detail} detail about {written}"
