#!/usr/bin/env python3
"""Reads very long and very deep files, none of which may crash the program or take it for ever."""
import time

from program import reading_of


def words_of(text, *arguments):
    return [phrase.words for phrase in reading_of(text.encode(errors="surrogateescape"), *arguments)]


def times_heard(word, text):
    return sum(words.split().count(word) for words in words_of(text, 1, "--detail", "full"))


assert words_of("def f(a):\n    if a:\n        return g(a.b, 1) * (2 + c)\n" * 5000, 7501, "-d", "brief") == [
    "7500 statements left out",
    "here, function f taking a",
    "2 statements left out",
    "end function",
    "7497 statements left out",
]
assert times_heard("é", "[" + "'é', " * 100_000 + "]") == 100_000
assert times_heard("ab", "'" + "ab c, " * 200_000 + "'") == 200_000
assert times_heard("character", "'" + "ที่" * 200_000 + "'") == 0  # Thai has many marks, and no spaces.
assert words_of("x = " + "a, " * 100_000, 1, "-d", "brief") == ["here, x gets 100000 items"]
assert words_of("'" + "a-b, " * 200_000 + "'", 1, "-d", "brief") == ["here, quote a dash b comma a dash b unquote with 399996 more words"]
assert words_of("'a b c d" + " +" * 200_000 + "'", 1) == ["here, quote a b c d" + " plus" * 200_000 + " unquote"]

assert words_of("a  # b\n" * 100_000, 100_000, "-d", "brief") == ["99999 statements left out", "here, a", "comment, quote b unquote"]
assert words_of("# a\n" * 1_000_000, 1_000_000) == ["comment, quote a unquote", "no statements"]
assert times_heard("ab", "# " + "ab c, " * 200_000) == 200_000

# These are close to the deepest that Python parses.
assert times_heard("plus", "a" + " + a" * 2800) == 2800
assert times_heard("negative", "-" * 2800 + "a") == 2800
assert times_heard("lambda", "lambda: " * 1400 + "a") == 1400
assert times_heard("otherwise", "a if b else " * 1400 + "c") == 1400
assert times_heard("else", "if a: b\n" + "elif a: b\n" * 1400) == 1400
assert times_heard("of", "f(a + " * 190 + "b" + ")" * 190) == 190


def broken_lines_in(text):
    started = time.monotonic()
    words = words_of(text, 1, "--draft", "--detail", "full")
    assert time.monotonic() - started < 20, text[:50]
    return sum(each.removeprefix("here, ").startswith("broken ") for each in words)


# Drafts of 10,000 lines. Each takes a second or so, unless every line has the rest looked at again.
for line in "(", "value = compute(alpha, beta, gamma,", "if compute(alpha, beta:", "alpha) + compute(beta,", "a = 'b", "@a":
    assert broken_lines_in(f"{line}\n" * 10_000) == 10_000
assert broken_lines_in("value = compute(alpha, beta,\n" * 5000 + "a b)\n" * 5000) == 10_000
assert broken_lines_in("a b\n" + "def f(a):\n    if a:\n        return g(a.b, 1) * (2 + c)\n" * 3333) == 1
assert broken_lines_in("def f():\n    '''\n    C:\\Users\n    '''\n    return 1\n" * 2000) == 6000
assert broken_lines_in("a '''\n" + "# b\nimport c\n" * 5000 + "'''\n") == 10_002
assert broken_lines_in("if a:\n    if b:\n" + "\tc\n\td + \\ \n" * 5000) == 10_000
assert broken_lines_in("a b\n" + "c = '\ufffd'  # caf\udce9\n" * 10_000) == 1
assert broken_lines_in("a b\nif a: b\n" + "elif a: b\n" * 10_000) == 1
assert broken_lines_in("".join(" " * depth + "f(:\n" for depth in range(10_000))) == 10_000
