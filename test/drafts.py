#!/usr/bin/env python3
"""Checks readings of made-up files that are full of mistakes, from many positions."""
import random

import draft_checks

# Each is followed by lines that are further in, more often than not.
HEADERS = [
    *"if a:|if (\n a):  # note|elif b:|else:|else:|while a:|async for a in b:|with a:|def f():|class C:".split("|"),
    *"try:|try:|except A:|except* B as b:|finally:|match a:|match a:|case 1:|case _:".split("|"),
    *"if a|def f(:|else|match a|case 2|if f(a:  # note|a:".split("|"),
]
OTHERS = [
    *"a|é = 'ü'; b;|return a  # note:|@a|@a|@(\nb)|if a: b; c|elif c: d|else: e|try: a|except: b|finally: c|def g(): a".split("|"),
    *"case [a]: b|case 1: b|case = 1|match[a]: b|f(a,\n# note\n\nb)|'''a\n# b\n'''|a + \\\n  b||# note|broken_line|empty_block".split("|"),
    *"a b  # note|a = (|f(a,|)|]  # (|b)|'a|f('a|'''a|a \\|\\|a \\ b|@|$|\xa0|end_broken = = 1|a = {1:|'word unquote".split("|"),
]


def made_up(rng):
    lines, depth = [], 0
    for _ in range(rng.randint(1, 14)):
        is_header = rng.random() < 0.45
        indent = "  " * depth if rng.random() < 0.9 else rng.choice(["", " ", "   ", "\t", " " * 8, " \f"])
        lines.append(indent + rng.choice(HEADERS if is_header else OTHERS))
        if lines[-1].endswith("match a:") and rng.random() < 0.7:
            depth += 1
            lines.append("  " * depth + rng.choice(["case 1:", "case [a]: b"]))
        depth = depth + 1 if is_header and rng.random() < 0.8 else max(0, depth - rng.choice([0, 0, 1, 1, 2]))
    return "\n".join(lines) + rng.choice(["", "\n"])


if __name__ == "__main__":
    rng = random.Random(1)
    for _ in range(200):
        draft_checks.check(made_up(rng), rng)
