#!/bin/sh
# Tests the output and exit codes of the built program, $PROGRAM. It runs in an empty folder.
set -eu

# Runs a command, saves what it prints in the files out and err, and checks its exit code.
expect_exit() {
  expected_code=$1
  shift
  code=0
  "$@" > out 2> err || code=$?
  if [ "$code" != "$expected_code" ]; then
    echo "$*: expected exit code $expected_code, but got $code: $(cat err)"
    exit 1
  fi
}

expect_text() {
  grep -qF -- "$2" "$1" || { echo "expected '$2' in $1, but got: $(cat "$1")"; exit 1; }
}

expect_exit 0 "$PROGRAM" divide 6 3 --width 32
expect_text out 'Reached 25 of 25 events'
mv out first
expect_exit 0 "$PROGRAM" divide 6 3 --width 32
diff first out

# The same command line always prints the same thing. If a change is meant to alter that, replace
# the checksums and say why in its commit.
expect_checksum() {
  [ "$(cksum < "$1")" = "$2" ] || { echo "$1 has the checksum $(cksum < "$1"), not $2"; exit 1; }
}

for width in 1 2 3 8 30 64; do
  for lengths in '1 1' '2 2' '4 1' '4 2' '5 3' '40 17'; do
    for command in divide 'divide --reciprocal' multiply; do
      for options in '' '--seed 11 --json' '--seed 5 --lines'; do
        "$PROGRAM" $command $lengths --width $width $options
      done
    done
  done
done > searches 2> warnings
expect_checksum searches '2420911771 1445317'
expect_checksum warnings '2316900266 95909'

for width in 1 2 3 8 30 64; do
  for format in '' --json --lines; do
    for operands in '7 5' '0b 7' '41ec6370 81d181' 'a63480005711bf50d334 a6348000e7f0'; do
      "$PROGRAM" events $operands --width $width $format
      "$PROGRAM" events $operands --width $width --reciprocal $format
    done
  done
done > given_divisions
expect_checksum given_divisions '2203550754 13675'

# A shell loop can read the lines, and the event that wasn't reached isn't among them.
expect_exit 0 "$PROGRAM" divide 4 3 --width 7 --lines
expect_text err "add_back_twice wasn't reached"
expect_text out add_back_last
while read -r dividend divisor quotient remainder _; do
  if [ $((dividend / divisor != quotient || dividend % divisor != remainder)) = 1 ]; then
    echo "$dividend divided by $divisor isn't $quotient with $remainder left over"
    exit 1
  fi
done < out

expect_exit 2 "$PROGRAM" divide 2 3
expect_text err 'shorter than the divisor'

expect_exit 0 "$PROGRAM" --help
expect_text out usage
