#!/bin/sh
# Tries the built program, $PROGRAM, in an empty folder.
set -eu

"$PROGRAM" chip > chip.txt
grep -q '^cluster big 2 cores' chip.txt
