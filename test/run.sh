#!/bin/sh
# Checks that the built program starts, and says what it needs.
set -eu

"$PROGRAM" --help > out
grep -q 'usage: cavejoin' out

code=0
env -u ARCHIVE_URL "$PROGRAM" badger otter A3=A1 2> err || code=$?
test "$code" = 2
grep -q "ARCHIVE_URL isn't set" err
