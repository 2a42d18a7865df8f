#!/usr/bin/env python3
"""Saves the same code in many ways. Python's parser decides which of those files are valid, and
each that is has to get the reading of its text."""
import ast
import itertools
import os
import subprocess

# Each has a letter, how it's saved, and what the file says about that, which may be wrong.
ENCODINGS = [
    ("é", "utf-8", "utf-8"),
    ("é", "utf-8-sig", "utf-8"),
    ("é", "utf-8-sig", "latin-1"),
    ("é", "latin-1", "latin-1"),
    ("é", "latin-1", "utf-8"),
    ("é", "mac-roman", "mac-roman"),
    ("表", "shift_jis", "shift_jis"),
]
TOPS = ["", "# $\n", "# coding: %\n", "# coding: % $\n", "# $\n# coding: %\n", "a = 1\n\n# coding: none\n"]
BODIES = ["if a: # $\n b; c\n", "$ = '''$\n$'''; b\n"]


def reading_of(file, line):
    result = subprocess.run([os.environ["PROGRAM"], "-", str(line), "-d", "full"], input=file, capture_output=True)
    return result.returncode, result.stdout.decode()


def is_valid(file):
    try:
        return bool(ast.parse(file))
    except (SyntaxError, ValueError):
        return False


for (letter, saved_as, declared), top, body in itertools.product(ENCODINGS, TOPS, BODIES):
    text = (top + body).replace("$", letter)
    last_line = text.count("\n") + 1
    expected = reading_of(text.replace("%", "utf-8").encode(), last_line)
    assert expected[0] == 0, text
    for line_end in "\n", "\r\n", "\r":
        file = text.replace("%", declared).replace("\n", line_end).encode(saved_as)
        assert reading_of(file, last_line) == (expected if is_valid(file) else (1, "")), file
