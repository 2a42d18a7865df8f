"""What the checks know about a file that's being read: a Source if Python can parse it, or a Draft."""
import ast
import importlib.util
import io
import tokenize
import warnings
from bisect import bisect_left

import draft_layout
import following
import layout
from comment_layout import comment_at
from program import reading_of
from speaker import say_string

warnings.simplefilter("ignore")


class Source:
    """A file's tokens, statements and full reading, at positions that count characters from 1."""

    def __init__(self, file):
        self.file = file
        self.text = text = importlib.util.decode_source(file)
        self.lines = text.split("\n")
        tokens = [*tokenize.generate_tokens(io.StringIO(text).readline)]
        hashes = [each.start for each in tokens if each.type == tokenize.COMMENT]
        self.comments = {line: comment_at(line, self.lines[line - 1], at) for line, at in hashes}
        self.tokens = [each for each in tokens if each.string.strip() and each.type != tokenize.COMMENT]
        self.starts = [(each.start[0], each.start[1] + 1) for each in self.tokens]
        self.edges = {*self.starts, *((each.end[0], each.end[1] + 1) for each in self.tokens)}
        nodes = [node for node in ast.walk(ast.parse(text)) if isinstance(node, ast.stmt)]
        self.statements = sorted((self.position(node.lineno, node.col_offset) for node in nodes))
        self.blocks = {self.position(node.end_lineno, node.end_col_offset) for node in nodes if is_block(node)}
        self.nodes = nodes
        self.entries = layout.entries_of(self)
        self.strings = strings_in(self)
        # Python 3.11's tokenize module can't read some rare names that its parser can.
        self.has_good_tokens = not any(each.type == tokenize.ERRORTOKEN for each in self.tokens)
        self.full_reading = self.read(1, "--detail", "full")
        self.in_full = following.follow(self.entries, self.comments, self.full_reading, (1, 1), "full", None)

    def read(self, *arguments):
        return reading_of(self.file, *arguments)

    def position(self, line, offset):
        return line, len(self.lines[line - 1].encode()[:offset].decode()) + 1

    def tokens_in(self, phrase):
        return self.tokens[bisect_left(self.starts, phrase.start) : bisect_left(self.starts, phrase.end)]

    def statements_in(self, phrase):
        return self.statements[bisect_left(self.statements, phrase.start) : bisect_left(self.statements, phrase.end)]


def is_block(node):
    return hasattr(node, "body") or isinstance(node, ast.Match)


def strings_in(source):
    """Lists (position, value). Those in an f-string have its position."""
    strings, pending = [], [(ast.parse(source.text), None)]
    while pending:
        node, position = pending.pop()
        if isinstance(node, (ast.Constant, ast.JoinedStr)):
            position = position or source.position(node.lineno, node.col_offset)
        if isinstance(node, ast.Constant) and isinstance(node.value, (str, bytes)):
            strings.append((position, node.value))
        pending += [(child, position) for child in ast.iter_child_nodes(node)][::-1]
    return sorted(strings, key=lambda each: each[0])


def mistake_in(text):
    try:
        ast.parse(text.encode())
    except SyntaxError as error:
        return error


class Draft:
    """A draft's mistake, and its entries and comments as the plain version finds them."""

    def __init__(self, text):
        self.text = text
        self.mistake = mistake_in(text)
        self.entries = draft_layout.entries_of(text)
        self.comments = draft_layout.comments_of(text, self.entries)

    def read(self, *arguments):
        """Checks the phrase that gives the mistake, and returns the rest."""
        first, *phrases = reading_of(self.text.encode(), *arguments, "--draft")
        line, message = self.mistake.lineno, say_string(self.mistake.msg, "full")
        end = line, len(self.text.split("\n")[line - 1]) + 1
        assert first == ((line, 1), end, f"can't parse line {line}, {message}"), first
        return phrases
