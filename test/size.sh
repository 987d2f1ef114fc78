#!/bin/sh
# Runs the built program, $PROGRAM, on the largest program, a long run and extreme settings.
set -eu

expect_text() {
  grep -qF -- "$1" report || { echo "expected '$1' in:"; cat report; exit 1; }
}

# This fills the address space, and runs through it 100 times.
awk 'BEGIN {
  print "set r1, 100"
  for (n = 1; n <= 65532; n++) print "at" n ": load r2, " n
  print "sub r1, 1\njnz r1, at1\nhalt"
}' > full.asm
"$PROGRAM" assemble full.asm --out full.bin
[ "$(wc -c < full.bin)" -eq 262144 ]
"$PROGRAM" run full.bin --top 65536 > report
expect_text "halted after 6,553,402 instructions"
expect_text "65535: halt"

# Every instruction is in the place, and every one gets a row.
"$PROGRAM" explain full.bin 0-65535 -e instructions --period 1 --skid 0 --top 65536 > report
expect_text "instructions  6,553,402  6,553,402  6,553,402  6,553,402  6,553,402  6,553,402"
[ "$(grep -c '^ *[0-9]*: ' report)" -eq 131072 ]
"$PROGRAM" explain full.asm at65532 --trials 65535 > report
expect_text "Here: addresses 65532 to 65535."

# The CSV has every instruction, with a sample on each, and the trials that it doesn't show are free.
"$PROGRAM" run full.bin --csv -e instructions -e loads --period 1 --skid 0 --trials 65535 > report
[ "$(wc -l < report)" -eq 65537 ]
expect_text '65532,"load r2, 65532",100,100,100,100,100,100'
expect_text '65535,"halt",1,1,1,0,0,0'
[ "$(awk -F, 'NR > 1 { sum += $(NF - 3) } END { print sum }' report)" -eq 6553402 ]

# One more instruction is too many.
{ cat full.bin; head -c 4 full.bin; } > over.bin
code=0
"$PROGRAM" run over.bin 2> report || code=$?
[ "$code" -eq 2 ]
expect_text "over.bin: there are more than 65536 instructions"

# The last address doesn't wrap around to the first.
sed 's/^halt$/nop/' full.asm > open.asm
code=0
"$PROGRAM" run open.asm > report 2> errors || code=$?
[ "$code" -eq 1 ]
expect_text "found no instruction at address 65536"

# The cycles pass what 32 bits can count.
printf 'again: div r1, 3\ndiv r1, 3\ndiv r1, 3\njump again\n' > endless.asm
"$PROGRAM" run endless.asm --limit 240000000 --period 100000 > report
expect_text "240,000,000 instructions and 4,380,000,000 cycles"
"$PROGRAM" explain endless.asm again -e cycles --limit 240000000 --period 100000 > report
expect_text "cycles  4,380,000,000  4,380,000,000  4,380,000,000     43,800"

# Each setting at the ends of its range.
"$PROGRAM" run endless.asm --limit 10000 --period 1 --slice 1 --top 0 \
  --skid 4294967295 --jitter 4294967295 --seed -9223372036854775808 > report
expect_text "no samples"
"$PROGRAM" explain endless.asm 0-3 --limit 10000 --period 1 --slice 1 --top 0 \
  --skid 4294967295 --jitter 4294967295 --seed -9223372036854775808 > report
expect_text "lost: turn ended"
"$PROGRAM" run endless.asm --limit 10000 --period 140737488355328 --slice 140737488355328 > report
expect_text "unmeasured"

# The most trials. Precise capture wins every one, and a random period draws every one.
printf 'again: load r1, 0\nnop\njump again\n' > short.asm
"$PROGRAM" run short.asm --limit 60 -e loads --period 3 --skid 1 --trials 65535 > report
expect_text "averaged over 65,535 trials"
expect_text "loads     no clear change  better           better  no clear change"

# A file that's far too long is refused before it has all been read, so it can't use up the memory.
code=0
{ head -c 50000000 /dev/zero && touch all_read; } 2> /dev/null \
  | "$PROGRAM" run /dev/stdin 2> report || code=$?
[ "$code" -eq 2 ]
expect_text "there are more than 65536 instructions"
[ ! -e all_read ] || { echo "it read 50 MB to find that a program is too long"; exit 1; }
