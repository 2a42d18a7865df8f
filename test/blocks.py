#!/usr/bin/env python3
"""Checks readings of made-up files whose blocks are nested in every way, from many positions."""
import random

import checks
from sources import Source

# Each header is followed by those that may come after it, and then by those that may come last.
COMPOUNDS = [
    ("if a:", ["elif b:", "elif (\nc\n):"], ["else:"]),
    ("while a:", [], ["else:"]),
    ("async for a in b:", [], ["else:"]),
    ("with a:", [], []),
    ("def f():", [], []),
    ("class C:", [], []),
    ("try: a\n{indent}except A:", ["except B as b:"], ["else:", "finally:"]),
    ("@a\n\n{indent}@(b\n)\n{indent}def g():", [], []),
]
SIMPLE = ["a", "b; c;", "d  # note", "e(\n\n)", "pass\n\n# note"]
# These are simple too, but try to sound like a header, the end of a block or a summary.
SIMPLE += ["end_if", "endIf", "_EndClass = 1", "ifA", "forEach(a)", "ELSE", "_1_statement_left_out"]


def block(rng, depth):
    indent = " " * depth
    for _ in range(rng.randint(1, 3)):
        if depth > 4 or rng.random() < 0.4:
            yield indent + rng.choice(SIMPLE)
        elif rng.random() < 0.1:
            yield f"{indent}match a:"
            for number in range(rng.randint(1, 3)):
                yield from clause(rng, f"case {number}:", depth + 1)
        else:
            first, middle, last = rng.choice(COMPOUNDS)
            for header in [first.format(indent=indent), *(each for each in middle + last if rng.random() < 0.5)]:
                yield from clause(rng, header, depth)


def clause(rng, header, depth):
    if rng.random() < 0.3:
        yield f"{' ' * depth}{header} {rng.choice(SIMPLE)}"
    else:
        yield " " * depth + header
        yield from block(rng, depth + 1)


if __name__ == "__main__":
    rng = random.Random(1)
    for _ in range(30):
        source = Source("\n".join([*block(rng, 0), *block(rng, 0)]).encode())
        checks.check_full_reading(source)
        for _ in range(4):
            checks.check_shortened_reading(source, rng)
