# skid
A sampling profiler often blames the wrong instruction, and skid shows how that happens. It's for
escalation engineers, and anyone else who has to decide how far to trust a profile.

You give it a small program for an invented processor, whose performance counters have the faults of
real ones. It runs the program and privately records the exact truth. Then it prints the sampled
profile beside the exact one, and tests whether two common remedies reduce the error.

## A first run
From the project's folder, build the command and profile one of the examples. Its loop spends most
of its time in a `div`.

    stet build -o tmp/skid
    tmp/skid run examples/late.asm -e cycles --top 3

The second command prints this report, in which the samples blame an `xor` for the `div`'s time:

    The program halted after 2,400,003 instructions and 9,300,029 cycles.
    Period: fixed at 1,000 events. Skid: 3 instructions. Slice: 100,000 cycles.

    TOTALS      exact  estimated  error  on a counter  samples  lost
    cycles  9,300,029  9,300,029   none        100.0%    9,300     0

    CYCLES              exact                     sampled
     3: div r2, 7   7,200,000  77.4%  ########    300,001   3.2%
     6: xor r4, r2    300,000   3.2%            7,200,022  77.4%  ########
     9: jnz r1, 2     300,024   3.2%              300,001   3.2%
    8 others        1,500,005  16.1%  ##        1,500,005  16.1%  ##
    The samples blame `6: xor r4, r2`, which caused 3.2%.
    The real leader is `3: div r2, 7`, which caused 77.4%.

    MISPLACED  plain  random  precise  both
    cycles     74.2%   74.5%     0.0%  0.6%
    That's the share of events that the samples failed to place, averaged over 10 trials.

    REMEDIES  random period    precise capture  both    both vs. precise
    cycles    no clear change  better           better  no clear change
    A change is clear if it shows in MISPLACED and in more trials than luck would explain (six at least).

The next two sections define its terms, and then go through it.

## How the counters work
An *event* is something that an instruction causes and a counter can count. The event types are
cycles, instructions, loads, stores, misses, branches and mispredicts.

- **Sampling.** A counter *overflows* every `--period` events, starting at a random point in the
  first period. That raises an interrupt, which takes a *sample* by blaming the instruction at which
  it lands.
- **Skid.** The interrupt is late. It blames the instruction that runs `--skid` after the cause,
  plus up to `--jitter` more. It can't land inside an instruction, and in a *locked section*, which
  begins at a `lock`, it waits for `unlock`.
- **Sharing.** There are two counters, so event types take *turns* on them. Every `--slice` cycles,
  or at the `unlock` after that, the event that's been counted longest gives its counter to the one
  that's waited longest.
- **Losses.** An overflow is *lost*, and gives no sample, if that counter's last interrupt is still
  pending, or if the event's turn or the program ends first.
- **Estimates.** A count is scaled by the time that its event was on a counter, and shared out in
  proportion to the samples. An event with no turn is `unmeasured`. One that had a turn but gave no
  sample has a total, and `no samples` in its profile.
- **Remedies.** A *random period* is drawn anew each time, from half to one and a half times
  `--period`. *Precise capture* records the cause itself, and loses no overflow. That makes four
  *methods*: `plain`, with neither remedy, `random`, `precise` and `both`. All four watch the same
  run, each for `--trials` *trials* with different random numbers.

## Reading the report
The first two lines say how the run ended, and how it was sampled. TOTALS and the profiles come from
the first trial of `--method`, and the last two tables come from every trial of every method.

**TOTALS** has a row for each event. `exact` is how often it really happened, `estimated` is the
counter's scaled count, and `error` is how far that's off, as a percentage of `exact`.
`on a counter` is the share of the run's cycles that were in the event's turns. `samples` and `lost`
count the overflows that gave a sample, and those that didn't. In the example, cycles had a counter
all the time, so the total is right.

**A profile,** such as CYCLES, follows for each event that happened. For each instruction, `exact`
has the events that it caused, and `sampled` has the estimate from the samples that blame it, each
with its share and a bar. The table lists the `--top` instructions with the largest share on either
side, by address, and gathers the rest as `others`. If the most blamed instruction caused a visibly
smaller share than another did, two sentences name them both. In the example, the `div` caused 77.4%
of the cycles, but the instruction that runs three after it got 77.4% of the samples.

**MISPLACED** gives each method's error, averaged over its trials. That's the share of the profile
that isn't on the instructions that caused it, so 0.0% is a perfect profile.

**REMEDIES** compares each remedy with `plain`, and in its last column, `both` with `precise`. A
remedy is `better` if a sign test on the trials says so at the 5% level, and its average error, as
MISPLACED prints it, is lower than that of the method it's compared with. It's `worse` if the test
says so and that figure is higher. Anything else is `no clear change`. The sign test asks whether
the remedy won more trials than luck would explain, which takes six at least. In the example,
precise capture cures the skid, and a random period doesn't.

These commands show the other ways in which a profile goes wrong:

    tmp/skid run examples/locked.asm -e misses                   # unlock is blamed for every miss
    tmp/skid run examples/locked.asm -e misses --method precise  # and now it isn't
    tmp/skid run examples/lockstep.asm -e loads --skid 0         # a fixed period sees one load of four
    tmp/skid run examples/phases.asm                             # shared counters miss every store

## Options and exit codes
`skid run PROGRAM` takes these options, which `skid run --help` also lists.

| Option | Default | What it sets |
|-|-|-|
| `-e NAME`, `--event NAME` | all seven | An event to sample. Repeat it for more, in the order of their turns |
| `--period N` | 1000 | The events between overflows, from 1 to 2^47 |
| `--skid N` | 3 | The instructions by which an interrupt is late |
| `--jitter N` | 0 | The most that's added to each skid, at random |
| `--slice N` | 100000 | The cycles between changes of turn, from 1 to 2^47 |
| `--method NAME` | `plain` | The method whose totals and profiles are shown |
| `--top N` | 8 | The instructions that each profile lists |
| `--trials N` | 10 | The trials of each method, from 1 to 65535 |
| `--seed N` | 1 | Every random choice. The same program, options and seed give the same report |
| `--limit N` | none | The most instructions to run |
| `--csv` | off | Whether to print the profiles as CSV, in place of the report |

A program runs until it halts, or for `--limit` instructions. The exit code is 1 if it divides by
zero or leaves its code, and 2 for a bad file, option or place, or output that can't be written.

Nothing limits memory. It grows with the program's size, with the length of an assembly file, and
for `run` without `--csv`, with the instructions that were sampled times `--trials`. If it runs out,
the command stops with no report.

## The profile as CSV
`skid run PROGRAM --csv` prints the profiles that `run` shows with the same options, in place of the
whole report. After a header, it has a row for every instruction, by address, even one that never
ran, so two runs line up.

    tmp/skid run examples/locked.asm -e misses --csv

These are its header and the rows for addresses 4 to 9:

    address,instruction,misses_exact,misses_samples,misses_estimated
    4,"load r3, r2",300000,0,0
    5,"mul r3, 3",0,0,0
    6,"add r3, r1",0,0,0
    7,"xor r3, 85",0,0,0
    8,"store r3, r2",0,0,0
    9,"unlock",0,300,300000

The instruction is always in double quotes, and no other cell is. Numbers are plain digits. Each
chosen event has three columns, in the report's order:

- **`_exact`** has the events that the instruction caused.
- **`_samples`** has the samples that blame it.
- **`_estimated`** has its estimate, rounded as in the report. That's 0 if no sample blames it, and
  empty if the event has no samples anywhere.

An event that never had a turn on a counter has `unmeasured` in every row of its `_samples` and
`_estimated`, so that it can't be taken for zero. Choose fewer events or a shorter `--slice` to give
it one.

`--top` and `--trials` change nothing in the CSV. Exit codes and messages are `run`'s, and after a
fault the CSV covers what ran before it. `explain` refuses `--csv`.

## Where the blame came from
`skid explain PROGRAM PLACE` takes `run`'s options other than `--csv`, and explains the trial whose
profile `run` shows with them, so `--trials` changes nothing. PLACE is a decimal address, an
inclusive range such as `4-9`, or an assembly label, which covers up to the next label at a higher
address, or to the program's end.

    tmp/skid explain examples/locked.asm 9 -e cycles --top 3

After `run`'s two opening lines, that prints:

    Here: address 9.

    HERE      exact   estimated  counted  overflows  samples  own
    cycles  300,000  15,000,027  300,000          0   15,000    0

    CYCLES CAME FROM  samples  share    held
     4: load r3, r2    12,600  84.0%  12,600
     5: mul r3, 3       1,200   8.0%   1,200
     2: add r2, 16        600   4.0%     600
    1 other               600   4.0%     600

- **HERE** has the events caused here (`exact`), the profile's estimate of them, rounded once, those
  that happened during the event's turns (`counted`), and the overflows among those. Then come the
  `samples` that blame this place, and how many of them were caused here too (`own`).
- **CAME FROM** splits the samples that blame this place by the instruction that caused each one's
  overflow. `held` counts those that a lock made later than their own skid and jitter.
- **WENT TO** splits the overflows caused here by the instruction that was blamed. It ends with
  those that were lost because an earlier one was pending, the turn ended or the program ended. If a
  turn and the program end at the same instruction, the turn gets the loss.

Each table lists `--top` instructions, largest first, and gathers the rest as `others`. An empty one
is left out, as WENT TO is above.

## The processor
It has 16 unsigned 32-bit registers, of which r0 is always zero, and 65,536 words of data, apart
from its code. All start at zero, and arithmetic and data addresses wrap. In this table, `x` is a
register plus a constant from 0 to 65535, written `r2+8`, `r2`, `8` or `0x8`.

| Opcodes | Assembly | Effect | Cycles |
|-|-|-|-|
| 0, 1 | `halt`, `nop` | | 1 |
| 2 to 4 | `set`, `add`, `sub ra, x` | ra = x, ra + x, ra - x | 1 |
| 5, 6 | `mul`, `div ra, x` | ra = ra * x, ra / x | 3, 24 |
| 7 to 11 | `and`, `or`, `xor`, `shl`, `shr ra, x` | A shift is by x mod 32 | 1 |
| 12, 13 | `load`, `store ra, x` | Reads or writes the word at x | 2 |
| 14 | `jump target` | | 1 |
| 15, 16 | `jz`, `jnz ra, target` | Jumps if ra is zero, or isn't | 1 |
| 17, 18 | `lock`, `unlock` | Holds interrupts off, or lets them in | 1 |

A miss in the cache, which is direct-mapped with 64 lines of 16 words, costs 40 more cycles. A `jz`
or `jnz` that its two-bit predictor gets wrong costs 12 more. A predictor starts as weakly not
taken, and branches that are a multiple of 256 addresses apart share one.

A byte program has up to 65,536 instructions of four bytes: the opcode, 16 times ra plus the register
in x, and the constant or target, low byte first. Addresses count instructions. In assembly, which
is any file named *.asm, `name:` is a label and `;` starts a comment. A line ends at a line feed, a
carriage return, or the two as CR LF, and a file may mix them.

`run` and `explain` take either form, and `assemble` turns assembly into a byte program:

    tmp/skid assemble examples/late.asm -o tmp/late.bin
    tmp/skid run tmp/late.bin

`assemble` refuses an output whose name, as given, ends in `.asm`, whether or not it exists, and
refuses its own source under any name. It writes nothing, and exits with 2. **Any other output that
exists is replaced,** even if it holds assembly, as `b.ASM`, `b.s` or a link to `b.asm` may.

## What's proved
These are proved for every program and setting, in runs that finish. The next section says where
each of the proofs stops.

- **The processor** does what's described above, and causes the events that go with it.
  src/machine.stet is that description.
- **The exact profile** has each event of the run once, at the instruction that caused it, whatever
  the sampling settings. The run goes on until the program stops or reaches `--limit`.
- **Turns** follow the rule under Sharing, with never more than two event types on counters. An
  event is counted and timed during its turns, and at no other time.
- **Overflows** come a period apart, and each gives one sample or is counted as lost.
- **Each sample** blames an instruction that ran during the event's turns. A precise one blames the
  cause. Any other is at least `--skid` after the cause, and is never in a locked section. Only a
  lock makes it later than `--skid` plus `--jitter`, counting just the instructions in those turns.
- **Each estimate** is worked out as under Estimates, from nothing but the counter's count, its
  samples and the clock.
- **An event that never had a turn** is shown as `unmeasured`, and has no estimate, in the report,
  the CSV and an explanation's HERE table.
- **A remedy is called better** exactly when it wins so many trials that a fair coin would do as
  well at most one time in forty, and its figure in MISPLACED is the lower one, and likewise for
  worse. To win or lose a trial, it has to move the error by at least a percentage point, and other
  trials don't count. Those odds are for each verdict by itself, and a report has up to 28. An event
  that had a turn goes without verdicts only if it never happened, or no trial sampled it.
- **An explanation** has each sample that blames the place once in CAME FROM, at the instruction
  that caused its overflow. Each overflow caused there is once in WENT TO, at the instruction that
  was blamed or among the lost. HERE's numbers are as described above, and both tables add up to
  them, whatever `--top` is.
- **The CSV** has one row for each instruction, by address, with as many cells as the header. Each
  row has that instruction's exact counts, samples and estimates, and the estimates are empty if the
  event had a turn but no samples.
- **`assemble` never saves** to a name that ends in `.asm`, or to a file that the system has said is
  its source, and nothing else writes a file.
- **No bytes can crash** the decoder or the processor.

## What's only tested
These are tested and not proved, and several of the rules above depend on them.

- **Reading the command.** Tests cover the options and PLACE, and making a run's settings from them.
- **Reading a program.** Tests cover which bytes or assembly mean which instruction, and the rule
  that line endings don't change it.
- **The random choices.** Tests cover how periods and delays vary within their ranges, that every
  trial is run with random numbers of its own, and that nothing outside an event's turns sways its
  samples.
- **Lost overflows.** Tests cover which ones are lost, that precise capture loses none, and that an
  interrupt never carries over into the event's next turn.
- **The remedies' errors.** Tests cover measuring, averaging and rounding them, and which methods
  each column compares.
- **An explanation's details.** Tests cover `held`, and the reason for each loss.
- **Agreement between the commands.** Tests cover that `run`, `--csv` and `explain` take the very
  same samples. So it's only tested that their estimates agree, and that knowing a sample's true
  cause changes no estimate.
- **Printing.** The proofs stop at the cells of each row. They leave out the headings and which rows
  go under them, which instructions `--top` picks and their order, the addresses and assembly that
  label the tables' rows, the CSV's assembly and the quotes that keep it in one cell, the
  percentages, bars and sentences, and the layout.
- **Saving.** Tests cover that `assemble` does save the outputs that it doesn't refuse.
- **Crashes outside the decoder and the processor.** There, arithmetic and indexes are checked as
  the command runs, and tested on generated programs and at the largest sizes.
