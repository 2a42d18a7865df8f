"""Chooses which readings of a file to ask for, and puts each through the checks that suit it."""
import ast
import random

import cross_checks
import following
import needless
import phrasing
import round_trip
from program import REACHES, reading_of
from sources import Source


def check_as_draft(source):
    """--draft changes nothing, and a mistake after the code changes nothing about the code."""
    assert reading_of(source.file, 1, "--detail", "full", "--draft") == source.full_reading
    first, *phrases, last = reading_of(source.file + b"\n$", 1, "--detail", "full", "--draft")
    if phrases[-1].words.startswith("end "):
        phrases.pop()
    assert first.words.startswith(f"can't parse line {len(source.lines) + 1}, "), first
    assert phrases == source.full_reading and last.words == "broken line, quote dollar unquote"


def check_full_reading(source):
    check_as_draft(source)
    code = [phrase for phrase in source.full_reading if not phrase.words.startswith("comment, ")]
    round_trip.check(source.text, code)
    round_trip.check_without_apostrophes(code)
    needless.check(code)
    phrasing.check(source, source.in_full, "full")
    if source.has_good_tokens:
        cross_checks.check_positions(source, code)


def checked_reading(source, cursor, detail, reach):
    """Takes a Source or a Draft. With no reach, the level of detail has its own."""
    phrases = source.read("%d:%d" % cursor, "--detail", detail, *([] if reach is None else ["--reach", reach]))
    reach = REACHES[detail] if reach is None else reach
    heard = following.follow(source.entries, source.comments, phrases, cursor, detail, reach)
    if isinstance(source, Source):  # Python has no tree or tokens for a draft.
        phrasing.check(source, heard, detail)
    return phrases


def check_whole_readings(source):
    """Has every statement read at every level of detail."""
    check_full_reading(source)
    for detail in "brief", "normal":
        checked_reading(source, (1, 1), detail, len(source.lines))


def check_shortened_reading(source, rng):
    """Tries one reading from the start of a statement, one from anywhere at all, and one from a
    line with a hash."""
    cursor = rng.choice(source.statements)
    phrases = checked_reading(source, cursor, rng.choice([*REACHES]), rng.choice([0, 1, 5, 40]))
    cross_checks.check_counts(source, cursor, phrases)
    line = rng.randrange(len(source.lines))
    cursor = line + 1, rng.randint(0, len(source.lines[line])) + 1
    checked_reading(source, cursor, rng.choice([*REACHES]), rng.choice([None, None, 0, 2, 3]))
    if with_hash := [number for number, text in enumerate(source.lines, 1) if "#" in text]:
        checked_reading(source, (rng.choice(with_hash), 1), rng.choice([*REACHES]), rng.choice([0, 5, 40]))


def check_file(path):
    """Returns how many statements it checked. Some of Python's own test files aren't valid."""
    try:
        if not ast.parse(path.read_bytes()).body:
            return 0
    except (SyntaxError, ValueError):
        return 0
    try:
        source = Source(path.read_bytes())
        check_whole_readings(source)
        for seed in range(2):
            check_shortened_reading(source, random.Random(f"{path.name} {seed}"))
    except AssertionError as error:
        raise AssertionError(f"{path}: {error}") from error
    return len(source.statements)
