#!/usr/bin/env python3
"""Checks readings of names and strings with characters of each of Unicode's categories, and with
the reader's words beside or around those."""
import collections
import random
import sys
import unicodedata

import checks
from sources import Source
from speaker import INVISIBLE, READERS_WORDS, STRING_WORDS

NEIGHBORS = ["x'", "'s", "é", "α", "Ж", "甲", "ー", "कि", "ب", "٣", "·", "‿", "\u0301", "\ufe0f", "\u3164"]


def some_of_each_kind(rng):
    kinds = collections.defaultdict(list)
    for char in map(chr, range(128, sys.maxunicode + 1)):
        kinds[unicodedata.category(char), f"a{char}".isidentifier(), bool(INVISIBLE.match(char))].append(char)
    for (category, _, _), chars in kinds.items():
        if category != "Cn":  # The program may know these as letters.
            yield from rng.sample(chars, min(len(chars), 15))


def in_every_place(char):
    """Yields it alone, and after a letter, a digit, a space and punctuation."""
    return (form.replace("$", char) for form in ("$", "a$b", "a1$", "a $ b", "a_$$b", "a$ b$ c $ d e"))


def disguises_of(word):
    for each in NEIGHBORS:
        yield from [each + word, word + each, f"a{each}{word}{each}b", word[0] + each + word[1:]]
    yield from (f"{word[:at]}'{word[at:]}" for at in range(1, len(word)))


def check(texts):
    """Each text is read as a string, and as a name if it can be one."""
    lines = [*map(ascii, texts), *filter(str.isidentifier, texts)]
    checks.check_whole_readings(Source("\n".join(lines).encode()))


rng = random.Random(1)
check([text for char in some_of_each_kind(rng) for text in in_every_place(char)])
check([text for word in sorted(READERS_WORDS | STRING_WORDS) for text in disguises_of(word)])
