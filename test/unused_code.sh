#!/bin/bash
# Checks that instructions which never run don't make each trial of the built $PROGRAM slower.
set -eu
shopt -s inherit_errexit

# Prints the processor time that a command takes, in milliseconds, and saves its output in $1.
cpu_ms() {
  local TIMEFORMAT='%3U %3S' out=$1
  shift
  { time "$PROGRAM" "$@" > "$out"; } 2> timing
  awk '{ printf "%d", ($1 + $2) * 1000 }' timing
}

# Takes a command and its options, and tries it on small.asm and padded.asm.
expect_as_quick() {
  local command=$1 small padded
  shift
  small=$(cpu_ms small.out "$command" small.asm "$@")
  padded=$(cpu_ms padded.out "$command" padded.asm "$@")

  # The half second is for what may be done once, such as assembling.
  if [ "$padded" -gt $((2 * small + 500)) ]; then
    echo "$command $*: $small ms, but $padded ms with the padding"
    exit 1
  fi

  diff <(sed -n '/^MISPLACED/,$p' small.out) <(sed -n '/^MISPLACED/,$p' padded.out)
}

printf 'set r1, 50\nagain: add r2, 1\nload r3, r2\nnop\nsub r1, 1\njnz r1, again\nhalt\n' > small.asm
{ cat small.asm; yes nop | head -n 65529; } > padded.asm
expect_as_quick run --period 3 --slice 10 --trials 10000
grep -q "averaged over 10,000 trials" padded.out

# A loop with every event, and this many unused instructions before it, inside it and after it.
with_gaps() {
  awk -v before="$1" -v inside="$2" -v after="$3" '
    function gap(size, n) { for (n = 0; n < size; n++) print "load r4, " n }
    BEGIN {
      print "set r1, 50\njump again"
      gap(before)
      print "again: add r2, 16\nlock\nload r3, r2\njump rest"
      gap(inside)
      print "rest: store r3, r2\nunlock\nsub r1, 1\njnz r1, again\nhalt"
      gap(after)
    }'
}

# It holds wherever they are, for every command, and whether or not the trials have samples.
with_gaps 0 0 0 > small.asm
for gaps in "65525 0 0" "0 65525 0" "0 0 65525"; do
  with_gaps $gaps > padded.asm
  expect_as_quick run --period 3 --slice 100 --jitter 2 --method both --top 65536 --trials 5000
  expect_as_quick run --period 5000 --slice 100 --trials 5000
  expect_as_quick run --csv -e cycles --period 3 --trials 65535
  expect_as_quick explain again --period 3 --slice 100 --trials 65535
done
