# Notes

## Open questions about the spec
None.

## Rules that must always hold
1. The exact profile has every event once, at the instruction that caused it, however I sample.
2. An estimate uses nothing but what the counters revealed, so knowing a sample's true cause never
   changes one.
3. An event type that never had a turn on a counter is shown as unmeasured, never as zero.
4. No more than two event types are counted at once.
5. An interrupt never lands early, or inside an instruction or a locked section.
6. I'm told that a remedy is better or worse only if the trials show it beyond luck, and the averages
   printed above it agree.
7. No byte program can crash the emulator.
8. Every overflow caused at the place that I ask about appears exactly once in WENT TO, and every
   sample that blames it exactly once in CAME FROM, with its true cause.
9. The report, the CSV and `explain` never disagree about the same program and options. Where the
   report gives an instruction's exact count or estimate as a number, the CSV has that number.
10. In the CSV, every instruction has exactly one row, and every row has as many cells as the header.
11. `assemble` never writes to an output named *.asm, or over its own source.
12. A program's line endings never change what it assembles to.

## Other rules
- A turn counts only if an instruction ran during it.
- A slice is timed from the end of the instruction at which the last one ended.
- An event that had a turn, and didn't happen during it, is estimated as 0, however often it
  happened at other times.
- The sentences on who's blamed and the real leader are left out if they'd give the same percentage.
  They may name an instruction that `--top` has folded into `others`.
- Turns are the same in every trial and method, so no remedy changes an estimated total.
- A trial with no samples has an error of 100%.
- An event that had a turn has `no events` in MISPLACED and REMEDIES if it never happened, and
  `no samples` if no trial of any method sampled it.
- Each instruction's estimate is rounded by itself, so a profile may not add up exactly to its total.
- `--trials` adds no time to `--csv` or `explain`, and none for an instruction that never ran.
- An instruction that faults causes no events, and the report covers what ran before it.
- Locks don't nest: one `unlock` ends the section.
- `jump` counts as a branch, and is never mispredicted. A store can miss, as a load can.
- `assemble` refuses an output named *.asm before it reads the source, so that's the reason it gives
  if the source is bad too, or is that same file.
- `explain` calls a place of one instruction `address 4`, even if it was given as `4-4` or a label.
- A place's addresses are decimal digits alone, so `04` is 4, and `+4` and `0x4` are refused.
- A byte program has no labels. A program that can't be loaded is refused before its place is read.
- An overflow at the instruction where the counter's earlier interrupt lands is lost as `one was
  pending`, since an interrupt lands at an instruction's end.
- A sample is `held` if it's later than the delay drawn for it, even if a larger draw of `--jitter`
  could have made it as late.
- An `others` row adds up its instructions' counts and their `held`.
