#!/bin/sh
# Plays the examples through the built program, $PROGRAM. It runs in an empty folder.
set -eu
examples=$(dirname "$0")/../examples

"$PROGRAM" "$examples/late-marker.oil" | grep -q 'total  *5,940 L'
"$PROGRAM" < "$examples/crash.oil" | grep -q 'INCOMPLETE, no part from bottler'
"$PROGRAM" "$examples/season.oil" | grep -q 'total of farm-2  *6,825 L'

# Whatever the seed, each snapshot that starts ends with the opening stock.
for seed in $(seq 1 200); do
  "$PROGRAM" "$examples/storm.oil" --seed "$seed" > out
  [ "$(grep -c 'total  *8,940 L' out)" = 3 ] || { echo "seed $seed:"; cat out; exit 1; }
done

code=0
"$PROGRAM" missing 2> err || code=$?
[ "$code" = 2 ]
grep -q 'no such file or folder' err
