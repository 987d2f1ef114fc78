// The profiles in `skid run`'s report, and the sentences on who's blamed.

import server/scenarios { CommandResult, write_file }
import ../main { lines_of, skid, with_examples }

test "each example blames the instruction that its comment says" with scenarios {
  with_examples(() => {
    late = lines_of("run late.asm -e cycles")
    expect late.has("The samples blame `6: xor r4, r2`, which caused 3.2%.")
    expect late.has("The real leader is `3: div r2, 7`, which caused 77.4%.")

    locked = lines_of("run locked.asm -e misses --period 10")
    expect locked.has("4: load r3, r2 2,000 100.0% ########## 0 0.0%")
    expect locked.has("9: unlock 0 0.0% 2,000 100.0% ##########")

    lockstep = lines_of("run lockstep.asm -e loads --method precise")
    expect lockstep.count(line => line.ends_with("3,333 25.0% ### 0 0.0%")) == 3
    expect lockstep.count(line => line.ends_with("3,333 25.0% ### 13,332 100.0% ##########")) == 1
  })
}

test "a profile says what isn't known, and leaves no event out" with scenarios {
  with_examples(() => {
    lines = lines_of("run lockstep.asm -e cycles -e misses -e loads --top 1 --period 1000000000")
    expect lines.has("2: load r2, 0 1 100.0% ########## no samples")
    expect lines.has("2: load r2, 0 3,333 25.0% ### unmeasured")
    expect lines.has("3 others 9,999 75.0% ######## unmeasured")
  })
}

test "no real leader is named if it would be shown as no worse" with scenarios {
  with_examples(() => {
    source = """
              nop
              set r1, 60000
      again:  load r2, 0
              load r3, 1
              sub r1, 1
              jnz r1, again
              halt
      """
    arguments = "-e cycles --period 1 --skid 1 --trials 1"
    stdout = """
      The program halted after 240,003 instructions and 360,067 cycles.
      Period: fixed at 1 event. Skid: 1 instruction. Slice: 100,000 cycles.

      TOTALS    exact  estimated  error  on a counter  samples     lost
      cycles  360,067    360,067   none        100.0%  120,001  240,066

      CYCLES              exact              sampled
      0: nop                  1   0.0%             0   0.0%
      1: set r1, 60000        1   0.0%             3   0.0%
      2: load r2, 0     120,040  33.3%  ###        0   0.0%
      3: load r3, 1     120,000  33.3%  ###  180,032  50.0%  #####
      4: sub r1, 1       60,000  16.7%  ##         0   0.0%
      5: jnz r1, 2       60,024  16.7%  ##   180,032  50.0%  #####
      6: halt                 1   0.0%             0   0.0%

      MISPLACED  plain  random  precise  both
      cycles     50.0%   50.0%     0.0%  0.0%
      That's the share of events that the samples failed to place, averaged over 1 trial.

      REMEDIES  random period    precise capture  both             both vs. precise
      cycles    no clear change  no clear change  no clear change  no clear change
      A change is clear if it shows in MISPLACED and in more trials than luck would explain (six at least).

      """
    write_file("p.asm", source)
    expect skid("run p.asm {arguments}", limit: 250_000) == CommandResult { stdout }
  })
}

test "a real leader is named if it leads by a tenth of a point" with scenarios {
  with_examples(() => {
    source = """
              nop
              set r1, 5000
      again:  load r2, 0
              load r3, 1
              sub r1, 1
              jnz r1, again
              halt
      """
    arguments = "-e cycles --period 1 --skid 1 --trials 1"
    stdout = """
      The program halted after 20,003 instructions and 30,067 cycles.
      Period: fixed at 1 event. Skid: 1 instruction. Slice: 100,000 cycles.

      TOTALS   exact  estimated  error  on a counter  samples    lost
      cycles  30,067     30,067   none        100.0%   10,001  20,066

      CYCLES            exact              sampled
      0: nop                1   0.0%             0   0.0%
      1: set r1, 5000       1   0.0%             3   0.0%
      2: load r2, 0    10,040  33.4%  ###        0   0.0%
      3: load r3, 1    10,000  33.3%  ###   15,032  50.0%  #####
      4: sub r1, 1      5,000  16.6%  ##         0   0.0%
      5: jnz r1, 2      5,024  16.7%  ##    15,032  50.0%  #####
      6: halt               1   0.0%             0   0.0%
      The samples blame `3: load r3, 1`, which caused 33.3%.
      The real leader is `2: load r2, 0`, which caused 33.4%.

      MISPLACED  plain  random  precise  both
      cycles     50.0%   50.0%     0.0%  0.0%
      That's the share of events that the samples failed to place, averaged over 1 trial.

      REMEDIES  random period    precise capture  both             both vs. precise
      cycles    no clear change  no clear change  no clear change  no clear change
      A change is clear if it shows in MISPLACED and in more trials than luck would explain (six at least).

      """
    write_file("p.asm", source)
    expect skid("run p.asm {arguments}", limit: 30_000) == CommandResult { stdout }
  })
}

test "a lead of a few cycles in the lockstep example isn't a mistake" with scenarios {
  with_examples(() => {
    lines = lines_of("run lockstep.asm -e cycles --skid 0", limit: 2_000_000)
    expect lines[0].starts_with("The program halted")
    expect not lines.any(line => line.contains("which caused"))
  })
}
