# Notes

## Open questions about the spec
- **Which operations can't an interrupt land inside?** Taken to be any single instruction, however
  long it takes, and any section between `lock` and `unlock`.
- **What is "the error" that a remedy should reduce?** Taken to be the share of an event's profile
  that isn't on the instructions that caused it. The error in each total is shown separately.

## Rules that must always hold
1. The exact profile has every event once, at the instruction that caused it, however I sample.
2. An estimate uses nothing but what the counters revealed.
3. An event type that never had a turn on a counter is shown as unmeasured, never as zero.
4. No more than two event types are counted at once.
5. An interrupt never lands early, or inside a locked section.
6. I'm told that a remedy helps only if it won more trials than luck would explain.
7. No byte program can crash the emulator.
