#!/usr/bin/env python3
"""Checks readings of made-up files that are full of mistakes, and of a file as it's being typed."""
import pathlib
import random
import re

import draft_checks
from program import reading_of

# Each is followed by lines that are further in, more often than not.
HEADERS = [
    *"if a:|if (\n a):  # note|elif b:|else:|else:|while a:|async for a in b:|with a:|def f():|class C:".split("|"),
    *"try:|try:|except A:|except* B as b:|finally:|match a:|match a:|case 1:|case _:".split("|"),
    *"if a|def f(:|else|match a|case 2|if f(a:  # note|a:".split("|"),
]
OTHERS = [
    *"a|é = 'ü'; b;|return a  # note:|@a|@a|@(\nb)|if a: b; c|elif c: d|else: e|try: a|except: b|finally: c|def g(): a".split("|"),
    *"case [a]: b|case 1: b|case = 1|match[a]: b|f(a,\n# note\n\nb)|'''a\n# b\n'''|a + \\\n  b||# note|broken_line|empty_block".split("|"),
    *"a b  # note|a = (|f(a,|)|]  # (|b)|'a|f('a|'''a|a \\|\\|a \\ b|@|$|\xa0|end_broken = = 1|a = {1:|'word unquote".split("|"),
    *"'''\n\\U\n'''|f(a b, '''c:\n# d\n\ne\n''',|'a\\\nb' c|a + \\ |f(a, \\\t\f|a b \t|a b  # \\ ".split("|"),
]


def made_up(rng):
    lines, depth = [], 0
    for _ in range(rng.randint(1, 14)):
        is_header = rng.random() < 0.45
        indent = "  " * depth if rng.random() < 0.9 else rng.choice(["", " ", "   ", "\t", " " * 8, " \f"])
        lines.append(indent + rng.choice(HEADERS if is_header else OTHERS))
        if lines[-1].endswith("match a:") and rng.random() < 0.7:
            depth += 1
            lines.append("  " * depth + rng.choice(["case 1:", "case [a]: b"]))
        depth = depth + 1 if is_header and rng.random() < 0.8 else max(0, depth - rng.choice([0, 0, 1, 1, 2]))
    return "\n".join(lines) + rng.choice(["", "\n"])


def with_tabs(text, rng):
    """Indents twice as far, and on some lines puts tabs for all the spaces that it can."""
    wide = re.sub("(?m)^ +", lambda spaces: spaces[0] * 2, text)
    return re.sub("(?m)^( {8})+", lambda spaces: rng.choice([spaces[0], "\t" * (len(spaces[0]) // 8)]), wide)


def check_typing(text, rng, count):
    """Leaves off the end of a line. What's unbroken on the other lines has to keep its words."""
    words_at = {}
    for phrase in reading_of(text.encode(), 1, "-d", "full"):
        words_at.setdefault(phrase[:2], set()).add(phrase.words.removeprefix("here, "))
    for _ in range(count):
        lines = text.split("\n")
        at = rng.randrange(len(lines))
        lines[at] = lines[at][: rng.randint(0, len(lines[at]))]
        for start, end, words in draft_checks.check("\n".join(lines), rng):
            words = words.removeprefix("here, ")
            if not start[0] <= at + 1 <= end[0] and not words.startswith(("broken ", "end ", "empty block")):
                assert words in words_at.get((start, end), {words}), (at, lines[at], words)


if __name__ == "__main__":
    rng = random.Random(1)
    for _ in range(200):
        draft_checks.check(made_up(rng), rng)
    check_typing((pathlib.Path(__file__).parent / "awkward.txt").read_text(), rng, 60)
    for _ in range(80):
        draft_checks.check(with_tabs(made_up(rng), rng), rng)
