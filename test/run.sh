#!/bin/sh
# Tests the output and exit codes of the built program, $PROGRAM. It runs in an empty folder.
set -eu

# Runs a command, saves what it prints in the files out and err, and checks its exit code.
expect_exit() {
  expected_code=$1
  shift
  code=0
  "$@" > out 2> err || code=$?
  if [ "$code" != "$expected_code" ]; then
    echo "$*: expected exit code $expected_code, but got $code: $(cat err)"
    exit 1
  fi
}

# Reading a file doesn't run it, and Python's warnings about it aren't shown.
printf 'open("ran", "\\w")\n' > in.py
expect_exit 0 "$PROGRAM" in.py 1
printf '1:1-1:18\there, open of quote ran unquote comma quote backslash w unquote.\n' | diff - out
test ! -e ran
test ! -s err

printf 'x = (\n' > bad.py
expect_exit 1 "$PROGRAM" bad.py 1
grep -q 'at line 1' err

expect_exit 2 "$PROGRAM" missing.py 1
grep -q 'no such file or folder' err

expect_exit 0 "$PROGRAM" --help
grep -q usage out
