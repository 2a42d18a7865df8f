#!/usr/bin/env python3
"""Checks readings of awkward.txt, which has every kind of statement, and of some of Python's library."""
import pathlib
import random
import sysconfig

import checks
from sources import Source

awkward = Source((pathlib.Path(__file__).parent / "awkward.txt").read_bytes())
checks.check_whole_readings(awkward)
for seed in range(60):
    checks.check_shortened_reading(awkward, random.Random(seed))

library = pathlib.Path(sysconfig.get_path("stdlib"))
for name in "argparse ast asyncio/tasks configparser dataclasses html/entities statistics traceback".split():
    assert checks.check_file(library / f"{name}.py") > 0
