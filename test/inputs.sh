#!/bin/bash
# However a command is given its input, its output never replaces that, and does replace an earlier
# output. A fake disk can't show most of these ways.
set -eu
python3 "$(dirname "$0")/mooring.py" 50 4 > table

named() { "$PROGRAM" "$1" in "${@:2}"; }
linked() { ln -sf in link; "$PROGRAM" "$1" link "${@:2}"; }
redirected() { "$PROGRAM" "$1" - "${@:2}" < in; }
redirected_by_name() { "$PROGRAM" "$1" /dev/stdin "${@:2}" < in; }
redirected_both_ways() { "$PROGRAM" "$1" - "${@:2}" <> in; }
piped() { cat in | "$PROGRAM" "$1" - "${@:2}"; }
piped_by_name() { cat in | "$PROGRAM" "$1" /dev/stdin "${@:2}"; }
substituted() { "$PROGRAM" "$1" <(cat in) "${@:2}"; }

failures=0
complain() { echo "$*"; failures=$((failures + 1)); }

# Takes the input's file, and then the command.
check() {
  for way in named linked redirected redirected_by_name redirected_both_ways piped piped_by_name \
    substituted; do
    cp "$1" in
    named "${@:2}" -o expected
    rm -f out
    $way "${@:2}" -o out
    cmp out expected
    echo stale >> out
    $way "${@:2}" -o out
    cmp out expected

    code=0
    $way "${@:2}" -o in 2> err || code=$?
    cmp -s in "$1" || complain "$2, $way: the input was replaced"
    [ $code = 2 ] && grep -q 'would replace' err || complain "$2, $way: it wasn't refused"
  done
}

# A table may begin with the same letters as an archive.
sed '1s/^time/REEF/' table > lookalike
"$PROGRAM" pack table -o archive --tolerance 0.5 --threshold 29

check table pack --tolerance 0.5 --threshold 29
check lookalike pack --tolerance 0.5 --threshold 29
check archive unpack
check archive chart
test $failures = 0
