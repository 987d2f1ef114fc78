# Reviews

## 2027-01-09, at e9a6696
I found no bug.

### What I tried
- **A separate model**, written for this review, against the built program on 6,000 random programs
  and settings. They had faults, long locks, skids of 0 to 1,500, slices down to one cycle, and
  limits on each side of 1,024. Exact counts, estimates, `unmeasured` and exit codes all matched,
  and the report, `--csv` and `explain` agreed with each other. With a fixed period and no jitter,
  so did each sample, cause, `held` and reason for a loss.
- **The random choices.** Starting points, random periods and jitter cover their ranges evenly. On
  the four examples at several periods and seeds, no verdict went against its MISPLACED averages.
- **Odd input:** CR LF, a byte-order mark, tabs, bad UTF-8, labels named like registers and
  instructions, huge numbers, files cut short, bad places, `--limit 0` and options at their limits.
- **Files:** `assemble` onto its source by a symbolic link, a hard link and another spelling,
  `assemble` piped into `run`, and a full or closed standard output.
- **Size.** On 65,536 instructions, sampling every event at `--period 1` for 6.5 million steps took
  10 s with `--top 65536 --trials 1`, 5 s with `--csv`, and under 2 s with `explain`.
- The 15 given cases, and most of README.md's examples.

### For the owner to decide
None of these breaks a written rule, but each could catch a user out.

1. **One unlucky turn gives an estimate of 0.** `skid run examples/phases.asm` estimates 0 for
   30,000 stores, as NOTES.md says it will. The report shows the -100.0% error. The CSV has no
   totals, so there the stores have 0 samples and empty estimates, just as with `-e stores --period
   100000`, where all 30,000 were counted. A script can't tell those two apart.
2. **The CSV can have a word among its numbers.** `skid run examples/phases.asm --csv`, with no
   other option, has `unmeasured` in the last two columns. The ticket asks for plain digits or
   blanks, and the spec for `unmeasured`. This is NOTES.md's open question. I'd keep the word.
3. **`assemble` protects only its own source.** `skid assemble a.asm -o b.asm` replaces an existing
   b.asm with bytes, and exits with 0. `run` then reads it as assembly, and refuses it.
4. **A carriage return by itself doesn't end a line.** So a comment in such a file hides all that
   follows: `nop ; a\rnop\rhalt\r` assembles to one instruction, with exit code 0. Such files are
   rare, and running this one does report that it left its code.

I also tried two gaps that the `explain` ticket has already accepted. Memory has no limit: a program
of 65,536 instructions that ran 65 million steps took 145 MB and 4 s at 10 trials, and 4 GB and
140 s at 300. And luck gives some verdicts: where a random period should make no difference, 7 of
200 seeds called it better or worse.

## 2027-01-09, a second review, at d1d247a
I found no bug, but the first point for the owner, below, can give misleading advice. I looked where
the review above didn't: at the rest of the report, and at every trial.

### What I tried
- **The report, worked out again** in exact fractions from each trial's samples, which a scratch
  copy of the program printed, on 3,000 random looping programs with 1 to 100 trials. TOTALS, the
  percentages and bars, the rows that `--top` picks, `others`, the sentences about blame, MISPLACED
  and all 34,188 verdicts matched. In every trial, precise capture lost nothing, and had as many
  samples as its late counterpart had samples and losses.
- **Verdicts against their averages**, on those programs and on 5,000 runs of short loops.
- **Byte programs** with junk in their unused fields. For 1,000 of them, the CSV's assembly ran as
  a program of its own, and gave the same report and CSV.
- **10,000 damaged assembly files**, with control characters, Unicode spaces and stray punctuation.
  Each ran, or was refused in one line with exit code 2 and no report.
- **Changing one option.** On 300 programs, the random samples of cycles stayed the same beside a
  second event, in either order, and at `--slice 1`.
- **The command:** odd spellings and repeats of options, SIGINT, SIGTERM and SIGHUP in an endless
  loop, and a lock that never ends. `assemble` left an existing output alone after bad source, wrote
  through a dangling link, and refused a folder, a named pipe and its own source on standard input.

### For the owner to decide
None of these breaks a written rule. The most serious is first.

1. **A remedy can be called `better` while MISPLACED shows that it's much worse.** With this as
   v.asm, run `skid run v.asm --period 3 --slice 200 --trials 100`:

               set r1, 10000
       again:  div r2, 3
               nop
               sub r1, 1
               jnz r1, again
               halt

   For cycles, MISPLACED has 62.9% for plain and 85.6% for random, and REMEDIES calls a random
   period `better`. That's the sign test as README.md gives it: the remedy wins 61 trials by about
   10 points each, and loses 39 by about 75. It isn't luck, as 1,000 trials say the same with
   either of two seeds. It also happens the other way, with `worse` beside a fall from 16.5% to
   3.5%. Nothing in the report explains the clash, and the spec asks whether a remedy reduces the
   error. It's rare: 40 verdicts in the 5,000 runs of short loops went against their averages, and
   at the default of 10 trials I saw only two, both by under a point. Should a verdict also have to
   agree with the averages? I think so.
2. **Instructions that never run still cost time in every trial.** Take a loop of five instructions
   that runs 50 times and halts, with `--period 3 --slice 10`. Padding it with `nop` to 65,536
   instructions changes neither MISPLACED nor REMEDIES, but takes it from 0.04 s to 5 s at 1,000
   trials, and from 3 s to 4 minutes, on a busy machine, at 65,535. I don't count it as a bug, since
   minutes need both the size and the trials near their limits. At 10 trials it takes 0.06 s.
3. **The "real leader" can lead by next to nothing.** `skid run examples/lockstep.asm -e cycles
   --skid 0` says that the samples blame an instruction "which caused 20.0%", and that the real
   leader is another, "which caused 20.0%". They differ by 40 cycles in 600,000. With `--period 7
   --top 3` in place of `--skid 0`, that leader isn't in the table, but among the `others`.
