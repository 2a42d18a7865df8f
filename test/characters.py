#!/usr/bin/env python3
"""Checks readings of names and strings with characters of each of Unicode's categories."""
import collections
import random
import sys
import unicodedata

import checks
from speaker import INVISIBLE


def some_of_each_kind(rng):
    kinds = collections.defaultdict(list)
    for char in map(chr, range(128, sys.maxunicode + 1)):
        kinds[unicodedata.category(char), f"a{char}".isidentifier(), bool(INVISIBLE.match(char))].append(char)
    for (category, _, _), chars in kinds.items():
        if category != "Cn":  # The program may know these as letters.
            yield from rng.sample(chars, min(len(chars), 15))


def in_every_place(char):
    """Yields it alone, and after a letter, a digit, a space and punctuation."""
    for form in "$", "a$b", "a1$", "a $ b", "a_$$b", "a$ b$ c $ d e":
        text = form.replace("$", char)
        yield ascii(text)
        if text.isidentifier():
            yield text


def check(lines):
    checks.check_whole_readings(checks.Source("\n".join(lines).encode()))


rng = random.Random(1)
check(line for char in some_of_each_kind(rng) for line in in_every_place(char))
