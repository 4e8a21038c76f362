#!/bin/sh
# Tests the built program, $PROGRAM, with no trackers to call. It runs in an empty folder.
set -eu

"$PROGRAM" --help | grep -q FOLDER

code=0
"$PROGRAM" missing 2> err || code=$?
[ "$code" = 2 ]
grep -q move.json err
