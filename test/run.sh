#!/bin/sh
# Checks that the built program explains itself, and how it exits when it can't start work.
set -e

exits_with() {
  expected=$1
  shift
  code=0
  "$PROGRAM" "$@" > printed 2>&1 || code=$?
  [ "$code" = "$expected" ] || { echo "$*: exited with $code: $(cat printed)"; exit 1; }
}

exits_with 0 --help
grep -q 'usage: untangle' printed

exits_with 2

exits_with 1 missing.wav
grep -q 'no such file or folder' printed
