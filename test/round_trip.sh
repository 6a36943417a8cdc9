#!/bin/sh
# Two days of a made-up mooring come back within each of several tolerances, through the built
# program, $PROGRAM. It starts in an empty folder.
set -eu
here=$(dirname "$0")

python3 "$here/mooring.py" 2880 > mooring.csv
for tolerance in 0 0.0025 0.02 0.5; do
  "$PROGRAM" pack mooring.csv -o mooring.reef --force --tolerance $tolerance --threshold 29
  "$PROGRAM" unpack mooring.reef > restored.csv
  python3 "$here/compare.py" mooring.csv restored.csv $tolerance 29
done

# A damaged archive leaves no output behind.
head -c 500 mooring.reef > cut.reef
code=0
"$PROGRAM" unpack cut.reef -o cut.csv 2> err || code=$?
test $code = 1
test ! -e cut.csv
grep -q damaged err
