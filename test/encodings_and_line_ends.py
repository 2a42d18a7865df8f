#!/usr/bin/env python3
"""Saves the same code in many ways. Python's parser decides which of those files are valid, and
each that is has to get the reading of its text, with a mistake after it too."""
import ast
import encodings.aliases
import functools
import itertools
import os
import subprocess

# Each has a letter, how it's saved, and what the file says about that, which may be wrong.
ENCODINGS = [
    ("é", "utf-8", "utf-8"),
    ("é", "utf-8-sig", "utf-8"),
    ("é", "utf-8-sig", "latin-1"),
    ("é", "latin-1", "latin-1"),
    ("é", "latin-1", "utf-8"),
    ("é", "mac-roman", "mac-roman"),
    ("表", "shift_jis", "shift_jis"),
]
TOPS = ["", "# $\n", "# coding: %\n", "# coding: % $\n", "# $\n# coding: %\n", "a = 1\n\n# coding: none\n"]
BODIES = ["if a: # $\n b; c\n", "$ = '''$\n$'''; b\n"]

# Python goes by the encoding that each of these names, and ignores it in the others.
NAMINGS = [before + line for before in ("", "\n", " \t\n", "\f\n", "#\n", " # $\n") for line in ("# coding: %\n", "\f #-*- fileencoding=% -*-\n")]
IGNORED = ["\n\n# coding: %\n", "#\n\n# coding: %\n", "a\n# coding: %\n", "\\\n# coding: %\n", "a  # coding: %\n", "\na  # coding: %\n"]
CODE = "a$ = ('$', 125) + '#'  # $\n"


@functools.cache
def reading_of(file, line, *options):
    result = subprocess.run([os.environ["PROGRAM"], "-", str(line), "-d", "full", *options], input=file, capture_output=True)
    return result.returncode, result.stdout.decode()


def is_valid(file):
    try:
        return bool(ast.parse(file))
    except (SyntaxError, ValueError):
        return False


for (letter, saved_as, declared), top, body in itertools.product(ENCODINGS, TOPS, BODIES):
    text = (top + body).replace("$", letter)
    last_line = text.count("\n") + 1
    expected = reading_of(text.replace("%", "utf-8").encode(), last_line)
    assert expected[0] == 0, text
    for line_end in "\n", "\r\n", "\r":
        file = text.replace("%", declared).replace("\n", line_end).encode(saved_as)
        assert reading_of(file, last_line) == (expected if is_valid(file) else (1, "")), file


def check_naming(top, letter, encoding):
    """Wherever Python reads the letter, it has to be heard as in a UTF-8 file that names no encoding.
    Returns whether Python does."""
    text = (top + CODE).replace("$", letter)
    file, plain, line = text.replace("%", encoding).encode(encoding), text.encode(), text.count("\n")
    if not is_valid(file) or ast.dump(ast.parse(file)) != ast.dump(ast.parse(plain)):
        return False
    for mistake in b"", b"b = (\n":
        expected = reading_of(plain + mistake, line, "--draft")
        assert expected[0] == 0 and reading_of(file + mistake, line, "--draft") == expected, file + mistake
    return True


def letter_in(encoding):
    try:
        return next(letter for letter in "表한éяαאبก" if letter.encode(encoding, "ignore"))
    except (LookupError, StopIteration):
        return None


assert all(check_naming(top, "表", "shift_jis") for top in NAMINGS)
assert all(check_naming(top.replace("%", "latin-1"), "é", "utf-8") for top in IGNORED)

# Python can't read source in some of its codecs, such as UTF-16.
codecs = sorted({name for name in encodings.aliases.aliases.values() if letter_in(name)})
for before in "", "\n":
    assert sum(check_naming(before + "# coding: %\n", letter_in(name), name) for name in codecs) > 60
