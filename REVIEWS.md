# Reviews

## 2027-01-09, at e9a6696
I found no bug.

### What I tried
- **A separate model**, written for this review, against the built program on 6,000 random programs
  and settings. They had faults, long locks, skids of 0 to 1,500, slices down to one cycle, and
  limits on each side of 1,024. Exact counts, estimates, `unmeasured` and exit codes all matched,
  and the report, `--csv` and `explain` agreed with each other. With a fixed period and no jitter,
  so did each sample, cause, `held` and reason for a loss.
- **The random choices.** Starting points, random periods and jitter cover their ranges evenly. On
  the four examples at several periods and seeds, no verdict went against its MISPLACED averages.
- **Odd input:** CR LF, a byte-order mark, tabs, bad UTF-8, labels named like registers and
  instructions, huge numbers, files cut short, bad places, `--limit 0` and options at their limits.
- **Files:** `assemble` onto its source by a symbolic link, a hard link and another spelling,
  `assemble` piped into `run`, and a full or closed standard output.
- **Size.** On 65,536 instructions, sampling every event at `--period 1` for 6.5 million steps took
  10 s with `--top 65536 --trials 1`, 5 s with `--csv`, and under 2 s with `explain`.
- The 15 given cases, and most of README.md's examples.

### For the owner to decide
None of these breaks a written rule, but each could catch a user out.

1. **One unlucky turn gives an estimate of 0.** `skid run examples/phases.asm` estimates 0 for
   30,000 stores, as NOTES.md says it will. The report shows the -100.0% error. The CSV has no
   totals, so there the stores have 0 samples and empty estimates, just as with `-e stores --period
   100000`, where all 30,000 were counted. A script can't tell those two apart.
2. **The CSV can have a word among its numbers.** `skid run examples/phases.asm --csv`, with no
   other option, has `unmeasured` in the last two columns. The ticket asks for plain digits or
   blanks, and the spec for `unmeasured`. This is NOTES.md's open question. I'd keep the word.
3. **`assemble` protects only its own source.** `skid assemble a.asm -o b.asm` replaces an existing
   b.asm with bytes, and exits with 0. `run` then reads it as assembly, and refuses it.
4. **A carriage return by itself doesn't end a line.** So a comment in such a file hides all that
   follows: `nop ; a\rnop\rhalt\r` assembles to one instruction, with exit code 0. Such files are
   rare, and running this one does report that it left its code.

I also tried two gaps that the `explain` ticket has already accepted. Memory has no limit: a program
of 65,536 instructions that ran 65 million steps took 145 MB and 4 s at 10 trials, and 4 GB and
140 s at 300. And luck gives some verdicts: where a random period should make no difference, 7 of
200 seeds called it better or worse.
