"""Checks the words and the range of each phrase that's heard, at any level of detail."""
import ast
import itertools
import keyword
import tokenize
import unicodedata
from bisect import bisect_left

import listener
import shortened
import speaker
import trees


def with_written_strings(tree, written):
    """A listener can't tell "aB" from "a B", but they're one word and two, so the source is asked."""
    if isinstance(tree, trees.Run):
        return trees.with_operands(tree, [with_written_strings(each, written) for each in trees.operands_of(tree)])
    if tree and tree[0] == "string":
        heard = listener.value_as_heard(ast.literal_eval(tree[1]))
        if not heard:  # f"" has no string in Python's tree.
            return "string", heard
        return "string", written.pop(next(at for at, value in enumerate(written) if listener.value_as_heard(value) == heard))
    return tree


def is_name(word):
    return word.isidentifier() and not keyword.iskeyword(word) and word not in ("match", "case")


def operands_written(tokens):
    for is_string, run in itertools.groupby(tokens, lambda each: each.type == tokenize.STRING):
        for each in [next(run)] if is_string else run:
            if each.type in (tokenize.STRING, tokenize.NUMBER):
                yield tokenize.tok_name[each.type].lower()
            elif is_name(name := unicodedata.normalize("NFKC", each.string)):
                yield name


def operands_meant(tree, parts, in_f_strings, is_hidden=False):
    """Yields what a phrase stands for, said or not, and notes which parts are in an f-string."""
    match tree:
        case trees.Run(_, first, links):
            yield from operands_meant(first, parts, in_f_strings, is_hidden)
            for operator, operand in links:
                inside = list(operands_meant(operand, parts, in_f_strings, is_hidden or operator == "formatted"))
                yield from ["string"] if operator == "formatted" else inside
        case speaker.Counted(_, contents):
            yield from operands_meant(contents, parts, in_f_strings, is_hidden)
        case "part", number:
            if is_hidden:
                in_f_strings.add(number)
            for each in parts[number]:
                yield from operands_meant(each.tree, parts, in_f_strings, is_hidden)
        case "name", name:
            yield from filter(is_name, [listener.written_name(name)])
        case kind, _:
            yield kind


def is_balanced(tokens):
    steps = [(each.string in "([{") - (each.string in ")]}") for each in tokens if each.type == tokenize.OP]
    return sum(steps) == 0 and min(itertools.accumulate(steps), default=0) >= 0


def is_one_string(tokens):
    """It may be written as several literals, and have parentheses around it."""
    return is_balanced(tokens) and all(each.type == tokenize.STRING or each.string in "()" for each in tokens)


def check_ranges(source, phrases, segments):
    """A range has just the operands that its phrase stands for. The phrases of one part or statement
    follow each other with no gap, and together close each bracket that they open."""
    parts = {number: list(run) for number, run in itertools.groupby(segments, lambda segment: segment.number)}
    in_f_strings, left = set(), iter(phrases)
    for number, own_segments in parts.items():
        own = [next(left) for _ in own_segments]
        for phrase, segment in zip(own, own_segments):
            meant = list(operands_meant(segment.tree, parts, in_f_strings, number in in_f_strings))
            assert list(operands_written(source.tokens_in(phrase))) == (["string"] if number in in_f_strings else meant), phrase
            assert {phrase.start, phrase.end} <= source.edges, phrase
        if number in in_f_strings:
            assert all(is_one_string(source.tokens_in(phrase)) for phrase in own), own
        else:
            assert all(a.end == b.start for a, b in itertools.pairwise(own)), own
        assert is_balanced(source.tokens_in(own[0]._replace(end=own[-1].end))), own


def check(source, heard, detail):
    """`heard` has the sentences of each entry in a reading."""
    for entry, sentences in heard.items():
        first, last = (bisect_left(source.strings, place, key=lambda each: each[0]) for place in (entry.start, entry.end))
        written = [value for _, value in source.strings[first:last]]
        for sentence, in_full in zip(sentences, source.in_full[entry], strict=True):
            if any(unicodedata.category(char) == "Cn" for _, _, words in in_full for char in words):
                continue  # The program knows a letter that's newer than Python's Unicode tables.
            tree = with_written_strings(trees.whole_tree(in_full), written)
            if detail != "full":
                shortened.check(sentence, tree, detail)
            segments = trees.segments_of(speaker.gist_of(tree) if detail == "brief" else tree)
            phrases = [phrase for _, phrase, _ in sentence]
            expected = [speaker.say_segment(segment, detail) for segment in segments]
            assert [phrase.words.removeprefix("here, ") for phrase in phrases] == expected, (phrases, expected)
            if source.has_good_tokens:
                check_ranges(source, phrases, segments)
