#!/usr/bin/env python3
"""Scatters comments through made-up files and drafts, and puts the cursor on each line with a hash."""
import pathlib
import random

import blocks
import checks
import drafts
from program import REACHES
from sources import Draft, Source, mistake_in

COMMENTS = ["#", "# note", "#note \t", "## it's # 1", "# '''", '# "a', "# a \\", "#\té, unquote: end if (b) c.\f"]
INDENTS = ["", "", " ", "  ", "   ", "    ", "      ", "\t", "  \f "]
STRINGS = ["'#'", "('a'\n'#'\nf'{b:#x}')", "r'\\'#', '\\\\'", '"""\n# a\n"""', "'a\\\n# b'", "a \\\n;"]


def with_comments(text, rng):
    lines = []
    for line in text.split("\n"):
        is_joined = line.endswith("\\")
        lines.append(line + rng.choice(["", "  "]) + rng.choice(COMMENTS) if rng.random() < 0.1 and not is_joined else line)
        while rng.random() < 0.25 and not is_joined:
            lines.append(rng.choice(INDENTS) + rng.choice(COMMENTS))
    return "\n".join(lines)


def requests_for(text, rng):
    for number, line in enumerate(text.split("\n"), 1):
        if "#" in line:
            yield (number, rng.randint(0, len(line)) + 1), rng.choice([*REACHES]), rng.choice([0, 2, 5, 99])


def check_each_hash(source, rng):
    for request in requests_for(source.text, rng):
        try:
            checks.checked_reading(source, *request)
        except AssertionError as error:
            raise AssertionError(f"at {request} in {source.text!r}") from error


def check_made_up(rng):
    for _ in range(12):
        lines = ["if a:", *(" " + each for each in rng.sample(STRINGS, 2)), " if b:", *blocks.block(rng, 2)]
        text = with_comments("\n".join(lines) + rng.choice(["", "\nc", "\nelse: c"]), rng)
        check_each_hash(Source(text.encode()), rng)
    for _ in range(60):
        if mistake_in(text := with_comments(drafts.made_up(rng), rng)):
            check_each_hash(Draft(text), rng)


if __name__ == "__main__":
    rng = random.Random(1)
    check_each_hash(Source((pathlib.Path(__file__).parent / "awkward.txt").read_bytes()), rng)
    check_made_up(rng)
