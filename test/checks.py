"""Runs the built program on a file, and checks its reading against Python's own view of the file."""
import ast
import collections
import importlib.util
import io
import os
import random
import re
import subprocess
import tokenize
import unicodedata
import warnings
from bisect import bisect_left

import following
import layout
import listener
import needless
import phrasing
from comment_layout import comment_at
from phrasing import is_name
from speaker import INVISIBLE

Phrase = collections.namedtuple("Phrase", "start end words")
REACHES = {"brief": 0, "normal": 5, "full": None}


def reading_of(file, *arguments):
    command = [os.environ["PROGRAM"], "-", *map(str, arguments)]
    output = subprocess.run(command, input=file, stdout=subprocess.PIPE, check=True).stdout
    phrases = []
    for line in output.decode().split("\n")[:-1]:
        *numbers, words = re.fullmatch(r"(\d+):(\d+)-(\d+):(\d+)\t(.+)\.", line).groups()
        numbers = tuple(map(int, numbers))
        phrases.append(Phrase(numbers[:2], numbers[2:], words))
        check_can_be_said(words)
    return phrases


def check_can_be_said(words):
    """Outside ASCII, speech says only letters, digits and the marks on letters. Python's tables
    don't have the newest of those, which it calls Cn."""
    for before, char in re.findall("(?=(.)([^ -~]))", f" {words}"):
        kinds = unicodedata.category(before) + unicodedata.category(char)
        is_said = re.fullmatch("..(L.|Nd|Cn)|([LM].|Cn)M[nc]", kinds) and not INVISIBLE.match(char)
        assert is_said, f"speech would skip {char!a} in {words!a}"


class AsHeard(ast.NodeTransformer):
    """Drops what a reading doesn't say, and writes f-strings as the listener does."""

    def visit_Constant(self, node):
        if isinstance(node.value, bytes):
            return ast.Constant(listener.as_heard(node.value.decode("latin-1")).encode("latin-1"))
        return ast.Constant(listener.as_heard(node.value) if isinstance(node.value, str) else node.value)

    def visit_AnnAssign(self, node):
        node.simple = 1
        return self.generic_visit(node)

    def visit_JoinedStr(self, node):
        return self.call("F", node.values or [ast.Constant("")])

    def visit_FormattedValue(self, node):
        options = [ast.Constant(node.conversion)] if node.conversion != -1 else []
        if style := node.format_spec:
            is_plain = len(style.values) == 1 and isinstance(style.values[0], ast.Constant)
            options.append(style.values[0] if is_plain else style)
        return self.call("FIELD", [node.value, *options])

    def call(self, name, arguments):
        return ast.Call(ast.Name(name, ast.Load()), [self.visit(each) for each in arguments], [])


def check_round_trip(text, phrases):
    """If the words lead back to the same tree, no other tree can have the same words."""
    written = AsHeard().visit(ast.parse(text)).body
    heard = AsHeard().visit(ast.parse(listener.to_python(phrases))).body
    for expected, actual in zip(written, heard, strict=True):
        assert ast.dump(actual) == ast.dump(expected), f"{ast.unparse(expected)}\nwas heard as\n{ast.unparse(actual)}"


def check_without_apostrophes(phrases):
    """Speech may join the words on each side of an apostrophe, or part them. Either way, a
    listener has to get the same operators and operands, but for apostrophes and spaces."""
    for sentence in listener.sentences(phrases):
        for _, phrase, words in sentence:
            if "'" in words:
                heard = (str(listener.hear(words.replace("'", sound))) for sound in ("'", "", " "))
                assert len({re.sub(r"""['"\\ ]""", "", each) for each in heard}) == 1, phrase


class Source:
    """A file's tokens, statements and full reading, at positions that count characters from 1."""

    def __init__(self, file):
        self.file = file
        self.text = text = importlib.util.decode_source(file)
        self.lines = text.split("\n")
        tokens = [*tokenize.generate_tokens(io.StringIO(text).readline)]
        hashes = [each.start for each in tokens if each.type == tokenize.COMMENT]
        self.comments = {line: comment_at(line, self.lines[line - 1], at) for line, at in hashes}
        self.tokens = [each for each in tokens if each.string.strip() and each.type != tokenize.COMMENT]
        self.starts = [(each.start[0], each.start[1] + 1) for each in self.tokens]
        self.edges = {*self.starts, *((each.end[0], each.end[1] + 1) for each in self.tokens)}
        nodes = [node for node in ast.walk(ast.parse(text)) if isinstance(node, ast.stmt)]
        self.statements = sorted((self.position(node.lineno, node.col_offset) for node in nodes))
        self.blocks = {self.position(node.end_lineno, node.end_col_offset) for node in nodes if is_block(node)}
        self.nodes = nodes
        self.entries = layout.entries_of(self)
        self.strings = phrasing.strings_in(self)
        # Python 3.11's tokenize module can't read some rare names that its parser can.
        self.has_good_tokens = not any(each.type == tokenize.ERRORTOKEN for each in self.tokens)
        self.full_reading = reading_of(file, 1, "--detail", "full")
        self.in_full = following.follow(self.entries, self.comments, self.full_reading, (1, 1), "full", None)

    def position(self, line, offset):
        return line, len(self.lines[line - 1].encode()[:offset].decode()) + 1

    def tokens_in(self, phrase):
        return self.tokens[bisect_left(self.starts, phrase.start) : bisect_left(self.starts, phrase.end)]

    def statements_in(self, phrase):
        return self.statements[bisect_left(self.statements, phrase.start) : bisect_left(self.statements, phrase.end)]


def is_block(node):
    return hasattr(node, "body") or isinstance(node, ast.Match)


def names_heard(items, parts, in_f_strings, is_hidden=False):
    """Yields the names that aren't in an f-string, and notes which parts are in one."""
    for kind, value in items:
        if kind == "name" and not is_hidden and is_name(listener.written_name(value)):
            yield listener.written_name(value)
        elif kind == "part":
            if is_hidden:
                in_f_strings.add(value)
            yield from names_heard(parts[value], parts, in_f_strings, is_hidden)
        elif isinstance(value, list):
            yield from names_heard(value, parts, in_f_strings, is_hidden or kind == "formatted")


def check_positions(source, phrases):
    """A phrase covers whole tokens, and their names are exactly those that it and its parts say."""
    for sentence in listener.sentences(phrases):
        _, first, words = sentence[0]
        if words.startswith("end "):
            opening = [each.string for each in source.tokens_in(first._replace(end=(first.start[0] + 1, 1)))]
            kind = words.split(", ")[0].removeprefix("end ").replace("function", "def")
            assert first.end in source.blocks and (kind in opening[:2] or opening[0] == "@"), first
            continue
        parts, in_f_strings = listener.parts_of(sentence), set()
        for number, phrase, words in sentence:
            tokens = source.tokens_in(phrase)
            assert tokens and {phrase.start, phrase.end} <= source.edges, phrase
            written = [unicodedata.normalize("NFKC", each.string) for each in tokens]
            heard = names_heard(listener.hear(words), parts, in_f_strings, number in in_f_strings)
            assert list(heard) == list(filter(is_name, written)), phrase


def check_as_draft(source):
    """--draft changes nothing, and a mistake after the code changes nothing about the code."""
    assert reading_of(source.file, 1, "--detail", "full", "--draft") == source.full_reading
    first, *phrases, last = reading_of(source.file + b"\n$", 1, "--detail", "full", "--draft")
    if phrases[-1].words.startswith("end "):
        phrases.pop()
    assert first.words.startswith(f"can't parse line {len(source.lines) + 1}, "), first
    assert phrases == source.full_reading and last.words == "broken line, quote dollar unquote"


def check_full_reading(source):
    check_as_draft(source)
    code = [phrase for phrase in source.full_reading if not phrase.words.startswith("comment, ")]
    check_round_trip(source.text, code)
    check_without_apostrophes(code)
    needless.check(code)
    phrasing.check(source, source.in_full, "full")
    if source.has_good_tokens:
        check_positions(source, code)


def checked_reading(source, cursor, detail, reach):
    """With no reach, the level of detail has its own."""
    phrases = reading_of(source.file, "%d:%d" % cursor, "--detail", detail, *([] if reach is None else ["--reach", reach]))
    heard = following.follow(source.entries, source.comments, phrases, cursor, detail, REACHES[detail] if reach is None else reach)
    phrasing.check(source, heard, detail)
    return phrases


def check_whole_readings(source):
    """Has every statement read at every level of detail."""
    check_full_reading(source)
    for detail in "brief", "normal":
        checked_reading(source, (1, 1), detail, len(source.lines))


def check_shortened_reading(source, rng):
    """Tries one reading from the start of a statement, one from anywhere at all, and one from a
    line with a hash."""
    cursor = rng.choice(source.statements)
    check_counts(source, cursor, checked_reading(source, cursor, rng.choice([*REACHES]), rng.choice([0, 1, 5, 40])))
    line = rng.randrange(len(source.lines))
    cursor = line + 1, rng.randint(0, len(source.lines[line])) + 1
    checked_reading(source, cursor, rng.choice([*REACHES]), rng.choice([None, None, 0, 2, 3]))
    if with_hash := [number for number, text in enumerate(source.lines, 1) if "#" in text]:
        checked_reading(source, (rng.choice(with_hash), 1), rng.choice([*REACHES]), rng.choice([0, 5, 40]))


def check_counts(source, cursor, phrases):
    """Each statement is either heard or in one summary, and the chosen one and its blocks are heard."""
    left_out, heard = [], set()
    for phrase in phrases:
        if found := re.match(r"(\d+) statements? left out", phrase.words):
            assert int(found[1]) == len(source.statements_in(phrase)) > 0, phrase
            left_out += source.statements_in(phrase)
        elif not phrase.words.startswith("end "):
            heard.add(phrase.start)
    assert sorted(left_out + [start for start in source.statements if start in heard]) == source.statements

    for node in source.nodes:
        start = source.position(node.lineno, node.col_offset)
        is_elif = source.lines[start[0] - 1][start[1] - 1 :].startswith("elif")
        if start <= cursor < source.position(node.end_lineno, node.end_col_offset):
            assert start in heard or (is_elif and start != cursor), (cursor, start)
    [here] = [phrase for phrase in phrases if phrase.words.startswith("here, ")]
    assert here.start == cursor or here.words.startswith("here, decorator "), (cursor, here)


def check_file(path):
    """Returns how many statements it checked. Some of Python's own test files aren't valid."""
    warnings.simplefilter("ignore")
    try:
        if not ast.parse(path.read_bytes()).body:
            return 0
    except (SyntaxError, ValueError):
        return 0
    try:
        source = Source(path.read_bytes())
        check_whole_readings(source)
        for seed in range(2):
            check_shortened_reading(source, random.Random(f"{path.name} {seed}"))
    except AssertionError as error:
        raise AssertionError(f"{path}: {error}") from error
    return len(source.statements)
