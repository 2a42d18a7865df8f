"""Runs the built program, $PROGRAM, and takes its output apart."""
import collections
import os
import re
import subprocess
import unicodedata

from speaker import INVISIBLE

Phrase = collections.namedtuple("Phrase", "start end words")
REACHES = {"brief": 0, "normal": 5, "full": None}


def reading_of(file, *arguments):
    command = [os.environ["PROGRAM"], "-", *map(str, arguments)]
    output = subprocess.run(command, input=file, stdout=subprocess.PIPE, check=True).stdout
    phrases = []
    for line in output.decode().split("\n")[:-1]:
        *numbers, words = re.fullmatch(r"(\d+):(\d+)-(\d+):(\d+)\t(.+)\.", line).groups()
        numbers = tuple(map(int, numbers))
        phrases.append(Phrase(numbers[:2], numbers[2:], words))
        check_can_be_said(words)
    return phrases


def check_can_be_said(words):
    """Outside ASCII, speech says only letters, digits and the marks on letters. Python's tables
    don't have the newest of those, which it calls Cn."""
    for before, char in re.findall("(?=(.)([^ -~]))", f" {words}"):
        kinds = unicodedata.category(before) + unicodedata.category(char)
        is_said = re.fullmatch("..(L.|Nd|Cn)|([LM].|Cn)M[nc]", kinds) and not INVISIBLE.match(char)
        assert is_said, f"speech would skip {char!a} in {words!a}"
