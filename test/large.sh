#!/bin/sh
# Runs each command on a year of 48 sensors that are read every minute, which is 25 million readings.
set -eu
here=$(dirname "$0")

# The year is one week, 52 times over.
python3 "$here/mooring.py" 10080 48 > week.csv
awk 'NR == 1 { print; next }
  { rows[NR - 2] = substr($0, index($0, ",")) }
  END { for (minute = 0; minute < 52 * 10080; minute++) print minute * 60 rows[minute % 10080] }' \
  week.csv > year.csv

"$PROGRAM" pack year.csv -o year.reef --tolerance 0.02 --threshold 29
# It takes about half a bit for each reading.
test "$(wc -c < year.reef)" -lt 1700000

"$PROGRAM" unpack year.reef -o restored.csv
for table in year restored; do awk 'NR % 20 == 1' $table.csv > $table.sample; done
python3 "$here/compare.py" year.sample restored.sample 0.02 29

hot=$(awk -F, 'NR > 1 { for (i = 2; i <= NF; i++) if ($i != "" && $i > 29) n++ } END { print 52 * n }' week.csv)
"$PROGRAM" info year.reef | grep -qx "above it   $hot"

"$PROGRAM" chart year.reef -o year.svg
python3 -c 'import xml.etree.ElementTree as tree; tree.parse("year.svg")'

# With two places, the readings keep the same limits.
"$PROGRAM" pack year.csv -o rounded.reef --tolerance 0.02 --threshold 29 --places 2
"$PROGRAM" unpack rounded.reef | awk 'NR % 20 == 1' > restored.sample
python3 "$here/compare.py" year.sample restored.sample 0.02 29
test "$(grep -c '\.[0-9][0-9][0-9]' restored.sample)" = 0
"$PROGRAM" info rounded.reef | grep -qx "above it   $hot"

# At this threshold the heat comes and goes, and the strip marks just the columns that hold some.
"$PROGRAM" pack year.csv -o year.reef --force --tolerance 0.1 --threshold 30.3
"$PROGRAM" chart year.reef | grep "fill='#a50f15'" | grep -o 'M[0-9]*' > marks
awk -F, 'NR > 1 { for (i = 2; i <= NF; i++) if ($i != "" && $i > 30.3) hot[NR - 2] = 1 }
  END { for (minute = 0; minute < 52 * 10080; minute++) if ((minute % 10080) in hot)
    print "M" (90 + int(minute * 1079 / (52 * 10080 - 1) + 0.5)) }' week.csv | uniq | cmp - marks

# Each reading covers one minute, so a sensor has the original's hot minutes, and bounds that hold
# its degree-hours.
"$PROGRAM" heat year.reef --base 29.3 -o totals.csv
awk -F, 'FNR == 1 { next }
  NR == FNR { for (i = 2; i <= NF; i++) if ($i != "") { all[i]++; if ($i > 30.3) { hot[i]++; heat[i] += $i - 29.3 } }; next }
  $2 != sprintf("%.4f", all[FNR] * 52 / 60) || $3 != sprintf("%.4f", hot[FNR] * 52 / 60) { exit 1 }
  heat[FNR] * 52 / 60 < $7 || heat[FNR] * 52 / 60 > $8 { exit 1 }
  END { if (FNR != 49 || !hot[2]) exit 1 }' week.csv totals.csv
test "$("$PROGRAM" heat year.reef --daily | wc -l)" = $((1 + 364 * 48))
