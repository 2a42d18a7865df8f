"""Runs the built program on a draft, and checks its reading."""
import re

from checks import checked_reading
from program import REACHES, reading_of
from sources import Draft, mistake_in


def check_nothing_is_missing(text, phrases):
    """Without the plain version: all but comments and what separates statements is in a phrase."""
    left = [list(line) for line in text.split("\n")]
    for phrase in phrases:
        if not phrase.words.startswith("end "):
            for line in range(phrase.start[0], phrase.end[0] + 1):
                start = phrase.start[1] - 1 if line == phrase.start[0] else 0
                end = phrase.end[1] - 1 if line == phrase.end[0] else len(left[line - 1])
                left[line - 1][start:end] = " " * (end - start)
    for line in map("".join, left):
        assert re.fullmatch(r"[ \t\f;]*(\\|#.*)?", line), line


def check(text, rng):
    """Returns the full reading, less its first phrase if the text has a mistake."""
    if not mistake_in(text):
        phrases = reading_of(text.encode(), 1, "--draft", "-d", "full")
        assert phrases == reading_of(text.encode(), 1, "-d", "full"), text
        return phrases
    try:
        draft, lines = Draft(text), text.split("\n")
        phrases = checked_reading(draft, (1, 1), "full", None)
        check_nothing_is_missing(text, phrases)

        line, detail, reach = rng.randrange(len(lines)), rng.choice([*REACHES]), rng.choice([0, 0, 1, 3])
        cursor = line + 1, rng.randint(0, len(lines[line])) + 1
        checked_reading(draft, cursor, detail, reach)
    except Exception as error:
        raise AssertionError(f"in the draft {text!r}") from error
    return phrases
