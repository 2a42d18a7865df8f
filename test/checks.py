"""Runs the built program on a file, and checks its reading against Python's own view of the file."""
import ast
import collections
import os
import re
import subprocess

import listener

Phrase = collections.namedtuple("Phrase", "start end words")


def reading_of(text, *arguments):
    command = [os.environ["PROGRAM"], "-", *map(str, arguments)]
    output = subprocess.run(command, input=text.encode(), stdout=subprocess.PIPE, check=True).stdout
    phrases = []
    for line in output.decode().split("\n")[:-1]:
        *numbers, words = re.fullmatch(r"(\d+):(\d+)-(\d+):(\d+)\t(.+)\.", line).groups()
        numbers = tuple(map(int, numbers))
        phrases.append(Phrase(numbers[:2], numbers[2:], words))
    return phrases


class AsHeard(ast.NodeTransformer):
    """Drops what a reading doesn't say, and writes f-strings as the listener does."""

    def visit_Constant(self, node):
        if isinstance(node.value, bytes):
            return ast.Constant(listener.as_heard(node.value.decode("latin-1")).encode("latin-1"))
        return ast.Constant(listener.as_heard(node.value) if isinstance(node.value, str) else node.value)

    def visit_AnnAssign(self, node):
        node.simple = 1
        return self.generic_visit(node)

    def visit_JoinedStr(self, node):
        return self.call("F", node.values or [ast.Constant("")])

    def visit_FormattedValue(self, node):
        options = [ast.Constant(node.conversion)] if node.conversion != -1 else []
        if style := node.format_spec:
            is_plain = len(style.values) == 1 and isinstance(style.values[0], ast.Constant)
            options.append(style.values[0] if is_plain else style)
        return self.call("FIELD", [node.value, *options])

    def call(self, name, arguments):
        return ast.Call(ast.Name(name, ast.Load()), [self.visit(each) for each in arguments], [])


def check_round_trip(text, phrases):
    """If the words lead back to the same tree, no other tree can have the same words."""
    written = AsHeard().visit(ast.parse(text)).body
    heard = AsHeard().visit(ast.parse(listener.to_python(phrases))).body
    for expected, actual in zip(written, heard, strict=True):
        assert ast.dump(actual) == ast.dump(expected), f"{ast.unparse(expected)}\nwas heard as\n{ast.unparse(actual)}"


def check_full_reading(text):
    phrases = reading_of(text, 1, "--detail", "full")
    if ast.parse(text).body:
        check_round_trip(text, phrases)
