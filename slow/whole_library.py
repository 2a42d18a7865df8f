#!/usr/bin/env python3
"""Checks readings of every file in Python's library. Set PROGRAM to the built program's path."""
import multiprocessing
import pathlib
import sys
import sysconfig

sys.path.insert(0, str(pathlib.Path(__file__).parent.parent / "test"))
import checks

if __name__ == "__main__":
    library = pathlib.Path(sysconfig.get_path("stdlib"))
    paths = [path for path in library.rglob("*.py") if "site-packages" not in path.parts]
    with multiprocessing.Pool() as pool:
        counts = list(pool.imap_unordered(checks.check_file, paths))
    print(f"checked {sum(counts)} statements in {sum(map(bool, counts))} files")
