#!/bin/sh
# Runs the built program, $PROGRAM, on two days of a made-up mooring. It starts in an empty folder.
set -eu
here=$(dirname "$0")

python3 "$here/mooring.py" 2880 > mooring.csv
for tolerance in 0 0.0025 0.02 0.5; do
  "$PROGRAM" pack mooring.csv -o mooring.reef --tolerance $tolerance --threshold 29
  "$PROGRAM" unpack mooring.reef > restored.csv
  python3 "$here/compare.py" mooring.csv restored.csv $tolerance 29
done

# A damaged archive leaves no output behind.
head -c 500 mooring.reef > cut.reef
code=0
"$PROGRAM" unpack cut.reef -o cut.csv 2> err || code=$?
test $code = 1
test ! -e cut.csv
grep -q damaged err

# An output never replaces its input, even one that's redirected, which a fake disk can't show.
keeps_input() {
  file=$1
  shift
  cp $file before
  code=0
  "$PROGRAM" "$@" -o $file < $file 2> err || code=$?
  test $code = 2
  cmp $file before
  grep -q 'would replace the input' err
}

keeps_input mooring.csv pack - --tolerance 0.5 --threshold 29
keeps_input mooring.reef unpack -
keeps_input mooring.reef chart -

# Any other redirected or piped input is read as a named one is.
"$PROGRAM" pack - -o redirected.reef --tolerance 0.5 --threshold 29 < mooring.csv
cat mooring.csv | "$PROGRAM" pack - -o piped.reef --tolerance 0.5 --threshold 29
cmp redirected.reef mooring.reef
cmp piped.reef mooring.reef
"$PROGRAM" unpack - -o piped.reef < mooring.reef
cmp piped.reef restored.csv
