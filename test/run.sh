#!/bin/sh
# Tests the output and exit codes of the built program, $PROGRAM. It runs in an empty folder.
set -eu

cat > game <<'END'
places: A, B, C
segment Low: A, B, 2
segment High: B, C, 3
card Far: A, C
END

"$PROGRAM" hand game Far | grep -qx 'cost: 5'
"$PROGRAM" hand game Far --block Low | grep -qx 'cost: impossible'
"$PROGRAM" --help | grep -q usage

code=0
"$PROGRAM" cards missing 2> err || code=$?
[ "$code" = 2 ]
grep -q 'no such file or folder' err
