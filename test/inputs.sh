#!/bin/bash
# However a command is given its input, its output never replaces that, and replaces an earlier
# output only with --force. A fake disk can't show most of these ways.
set -eu
python3 "$(dirname "$0")/mooring.py" 50 4 > table

named() { "$PROGRAM" "$1" in "${@:2}"; }
linked() { ln -sf in link; "$PROGRAM" "$1" link "${@:2}"; }
redirected() { "$PROGRAM" "$1" - "${@:2}" < in; }
redirected_by_name() { "$PROGRAM" "$1" /dev/stdin "${@:2}" < in; }
redirected_both_ways() { "$PROGRAM" "$1" - "${@:2}" <> in; }
piped() { cat in | "$PROGRAM" "$1" - "${@:2}"; }
piped_by_name() { cat in | "$PROGRAM" "$1" /dev/stdin "${@:2}"; }
substituted() { "$PROGRAM" "$1" <(cat in) "${@:2}"; }

failures=0
complain() { echo "$*"; failures=$((failures + 1)); }

# Takes some words of the message, and then the command.
is_refused() {
  local code=0
  "${@:2}" 2> err || code=$?
  [ $code = 2 ] && grep -q -e "$1" err
}

# Takes the input's file, and then the command.
check() {
  for way in named linked redirected redirected_by_name redirected_both_ways piped piped_by_name \
    substituted; do
    cp "$1" in
    rm -f expected out
    named "${@:2}" -o expected
    $way "${@:2}" -o out
    cmp out expected
    echo stale >> out
    cp out stale
    is_refused --force $way "${@:2}" -o out || complain "$2, $way: an earlier output wasn't refused"
    cmp out stale
    $way "${@:2}" -o out --force
    cmp out expected

    for force in "" --force; do
      is_refused 'would replace' $way "${@:2}" -o in $force || complain "$2, $way: it wasn't refused"
      cmp -s in "$1" || complain "$2, $way: the input was replaced"
    done
  done
}

# A table may begin with the same letters as an archive.
sed '1s/^time/REEF/' table > lookalike
"$PROGRAM" pack table -o archive --tolerance 0.5 --threshold 29

check table pack --tolerance 0.5 --threshold 29
check lookalike pack --tolerance 0.5 --threshold 29
check archive unpack
check archive heat
check archive chart

# A device, a pipe and an empty file need no --force, even if they're written in place.
"$PROGRAM" chart archive -o /dev/null
"$PROGRAM" chart archive -o /dev/stdout | cmp - expected
"$PROGRAM" chart archive -o /dev/stdout > out
cmp out expected
"$PROGRAM" chart archive -o /dev/fd/3 3> out
cmp out expected
mkfifo fifo
timeout 60 cat fifo > out &
"$PROGRAM" chart archive -o fifo
wait $!
cmp out expected

# /dev/stdout is a link like any other.
is_refused --force "$PROGRAM" chart archive -o /dev/stdout >> out
cmp out expected
test $failures = 0
