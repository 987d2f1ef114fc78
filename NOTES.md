# Notes

## Open questions about the spec
- **Which operations can't an interrupt land inside?** Taken to be any single instruction, however
  long it takes, and any section between `lock` and `unlock`.
- **What is "the error" that a remedy should reduce?** Taken to be the share of an event's profile
  that isn't on the instructions that caused it. The error in each total is shown separately.
- **Should luck be ruled out for each verdict, or for the whole report?** Taken to be each verdict,
  at the 5% level. A report has up to 28, so it's likelier than that to have one that's only luck.
  On a program where 2,000 trials show no effect of a random period on six events, 41 of 300 reports
  with the usual 10 trials gave it a verdict on one of them. A 5% level for the whole report would
  take at least 11 trials to give any verdict, and would miss more real effects.
- **Should memory be limited?** Taken to be no, since the spec gives no sizes. Every trial watches
  one run, and keeps its samples to the end. A loop through all 65,536 instructions took 2 MB a
  trial, or 20 MB with `--period 10`, so thousands of trials can use up a machine. Running the
  trials in groups would bound that, but would run the program again for each group.

## Rules that must always hold
1. The exact profile has every event once, at the instruction that caused it, however I sample.
2. An estimate uses nothing but what the counters revealed.
3. An event type that never had a turn on a counter is shown as unmeasured, never as zero.
4. No more than two event types are counted at once.
5. An interrupt never lands early, or inside a locked section.
6. I'm told that a remedy helps only if it won more trials than luck would explain.
7. No byte program can crash the emulator.

## Other rules
- A turn counts only if an instruction ran during it.
- A slice is timed from the end of the instruction at which the last one ended.
- An event that had a turn, and didn't happen during it, is estimated as 0, however often it
  happened at other times.
- The totals and profiles come from the first trial of `--method`. An event that never happened has
  a total, and no profile.
- Turns are the same in every trial and method, so no remedy changes an estimated total.
- A trial with no samples has an error of 100%, and one in which a remedy moves the error by less
  than a percentage point is a draw.
- An event that had a turn has `no events` in MISPLACED and REMEDIES if it never happened, and
  `no samples` if no trial of any method sampled it.
- Each instruction's estimate is rounded by itself, so a profile may not add up exactly to its total.
- The same program, options and seed give the same report.
- An instruction that faults causes no events, and the report covers what ran before it.
- Locks don't nest: one `unlock` ends the section.
- `jump` counts as a branch, and is never mispredicted. A store can miss, as a load can.
- `assemble` refuses to overwrite its source.
