"""Checks ranges and counts a second time, straight from Python's tokens and tree. phrasing.py and
following.py ask more, but they trust the plain versions in trees.py and layout.py. These use
neither, so they catch a mistake that a plain version shares with the program."""
import re
import unicodedata

import listener
from phrasing import is_name


def names_heard(items, parts, in_f_strings, is_hidden=False):
    """Yields the names that aren't in an f-string, and notes which parts are in one."""
    for kind, value in items:
        if kind == "name" and not is_hidden and is_name(listener.written_name(value)):
            yield listener.written_name(value)
        elif kind == "part":
            if is_hidden:
                in_f_strings.add(value)
            yield from names_heard(parts[value], parts, in_f_strings, is_hidden)
        elif isinstance(value, list):
            yield from names_heard(value, parts, in_f_strings, is_hidden or kind == "formatted")


def check_positions(source, phrases):
    """A phrase covers whole tokens, and their names are exactly those that it and its parts say. An
    ending runs from a header of its own kind to the end of a block. Unlike phrasing.check_ranges,
    this also covers a statement with a letter that's newer than Python's Unicode tables."""
    for sentence in listener.sentences(phrases):
        _, first, words = sentence[0]
        if words.startswith("end "):
            opening = [each.string for each in source.tokens_in(first._replace(end=(first.start[0] + 1, 1)))]
            kind = words.split(", ")[0].removeprefix("end ").replace("function", "def")
            assert first.end in source.blocks and (kind in opening[:2] or opening[0] == "@"), first
            continue
        parts, in_f_strings = listener.parts_of(sentence), set()
        for number, phrase, words in sentence:
            tokens = source.tokens_in(phrase)
            assert tokens and {phrase.start, phrase.end} <= source.edges, phrase
            written = [unicodedata.normalize("NFKC", each.string) for each in tokens]
            heard = names_heard(listener.hear(words), parts, in_f_strings, number in in_f_strings)
            assert list(heard) == list(filter(is_name, written)), phrase


def check_counts(source, cursor, phrases):
    """Each statement is either heard or in one summary, and the chosen one and its blocks are heard.
    This counts Python's own statements in a summary's range, where following.py counts entries."""
    left_out, heard = [], set()
    for phrase in phrases:
        if found := re.match(r"(\d+) statements? left out", phrase.words):
            assert int(found[1]) == len(source.statements_in(phrase)) > 0, phrase
            left_out += source.statements_in(phrase)
        elif not phrase.words.startswith("end "):
            heard.add(phrase.start)
    assert sorted(left_out + [start for start in source.statements if start in heard]) == source.statements

    for node in source.nodes:
        start = source.position(node.lineno, node.col_offset)
        is_elif = source.lines[start[0] - 1][start[1] - 1 :].startswith("elif")
        if start <= cursor < source.position(node.end_lineno, node.end_col_offset):
            assert start in heard or (is_elif and start != cursor), (cursor, start)
    [here] = [phrase for phrase in phrases if phrase.words.startswith("here, ")]
    assert here.start == cursor or here.words.startswith("here, decorator "), (cursor, here)
