// MISPLACED and REMEDIES in `skid run`'s report.

import server/scenarios { CommandResult, write_file }
import ../main { lines_of, skid, with_examples }

test "precise capture cures skid, and a random period cures lockstep" with scenarios {
  with_examples(() => {
    late = lines_of("run late.asm -e branches --period 20")
    expect late.has("branches 100.0% 100.0% 0.0% 0.0%")
    expect late.has("branches no clear change better better no clear change")

    lockstep = lines_of("run lockstep.asm -e loads --period 100 --skid 0")
    expect lockstep.any(line => line.starts_with("loads 75.0% "))
    expect lockstep.has("loads better no clear change better better")
  })
}

test "a cure needs six trials, and the chosen method's samples decide who's blamed" with scenarios {
  with_examples(() => {
    five = lines_of("run late.asm -e branches --period 20 --trials 5")
    expect five.has("branches no clear change no clear change no clear change no clear change")
    for trials in [6, 11] {
      lines = lines_of("run late.asm -e branches --period 20 --trials {trials} --method precise")
      expect lines.has("branches no clear change better better no clear change")
      expect lines.any(line => line.ends_with("averaged over {trials} trials."))
      expect not lines.any(line => line.starts_with("The samples blame"))
    }
  })
}

test "a result that only just passes the sign test is reported" with scenarios {
  with_examples(() => {
    // A random period loses 13 of these trials and wins 4. Luck is that uneven 4.9% of the time.
    lines = lines_of("run late.asm --slice 1000 --trials 17 --seed 25")
    expect lines.has("cycles worse better better worse")
  })
}

test "a remedy that gains exactly one percentage point wins its trials" with scenarios {
  with_examples(() => {
    // Of the 100 loads, only the one in the locked section is misplaced.
    source = """
      set r1, 97
      first: load r2, 0
      sub r1, 1
      jnz r1, first
      set r1, 3
      lock
      second: load r2, 0
      unlock
      sub r1, 1
      jnz r1, second
      halt
      """
    write_file("point.asm", source)
    lines = lines_of("run point.asm -e loads --period 1 --skid 0")
    expect lines.has("loads 1.0% 1.0% 0.0% 0.0%")
    expect lines.has("loads no clear change better better no clear change")
  })
}

test "a remedy is judged even if only it got samples" with scenarios {
  with_examples(() => {
    lines = lines_of("run late.asm -e branches --period 20 --skid 30000")
    expect lines.has("branches 100.0% 100.0% 0.0% 0.0%")
  })
}

test "no remedy is judged without samples" with scenarios {
  with_examples(() => {
    lines = lines_of("run lockstep.asm -e stores -e misses -e loads --period 1000000000")
    for line in ["stores no events", "misses no samples", "loads unmeasured"] {
      expect lines.count(found => found == line) == 2
    }
  })
}

test "a remedy that wins most trials but raises the average error isn't better" with scenarios {
  with_examples(() => {
    source = """
              set r1, 10000
      again:  div r2, 3
              nop
              sub r1, 1
              jnz r1, again
              halt
      """
    arguments = "--period 3 --slice 200 --trials 100"
    stdout = """
      The program halted after 40,002 instructions and 270,026 cycles.
      Period: fixed at 3 events. Skid: 3 instructions. Slice: 200 cycles.

      TOTALS          exact  estimated    error  on a counter  samples    lost
      cycles        270,026    270,026     none         28.6%    2,854  22,844
      instructions   40,002     39,992    -0.0%         28.6%    1,849   1,968
      loads               0          0     none         28.6%        0       0
      stores              0          0     none         28.6%        0       0
      misses              0          0     none         28.6%        0       0
      branches       10,000     10,002    +0.0%         28.5%      890      60
      mispredicts         2          0  -100.0%         28.5%        0       0

      CYCLES              exact                    sampled
      0: set r1, 10000        1   0.0%                   0   0.0%
      1: div r2, 3      240,000  88.9%  #########  269,458  99.8%  ##########
      2: nop             10,000   3.7%                   0   0.0%
      3: sub r1, 1       10,000   3.7%                   0   0.0%
      4: jnz r1, 1       10,024   3.7%                 568   0.2%
      5: halt                 1   0.0%                   0   0.0%

      INSTRUCTIONS       exact             sampled
      0: set r1, 10000       1   0.0%            0   0.0%
      1: div r2, 3      10,000  25.0%  ##   14,167  35.4%  ####
      2: nop            10,000  25.0%  ##    6,467  16.2%  ##
      3: sub r1, 1      10,000  25.0%  ##   12,869  32.2%  ###
      4: jnz r1, 1      10,000  25.0%  ##    6,489  16.2%  ##
      5: halt                1   0.0%            0   0.0%

      BRANCHES       exact                      sampled
      3: sub r1, 1       0    0.0%               10,002  100.0%  ##########
      4: jnz r1, 1  10,000  100.0%  ##########        0    0.0%
      The samples blame `3: sub r1, 1`, which caused 0.0%.
      The real leader is `4: jnz r1, 1`, which caused 100.0%.

      MISPREDICTS   exact                         sampled
      4: jnz r1, 1      2  100.0%  ##########  no samples

      MISPLACED          plain  random  precise  both
      cycles             62.9%   85.6%     7.4%  0.2%
      instructions       17.7%    2.6%     0.0%  1.3%
      loads          no events
      stores         no events
      misses         no events
      branches          100.0%  100.0%     0.0%  0.0%
      mispredicts   no samples
      That's the share of events that the samples failed to place, averaged over 100 trials.

      REMEDIES      random period    precise capture  both    both vs. precise
      cycles        no clear change  better           better  better
      instructions  better           better           better  worse
      loads         no events
      stores        no events
      misses        no events
      branches      no clear change  better           better  no clear change
      mispredicts   no samples
      A change is clear if it shows in MISPLACED and in more trials than luck would explain (six at least).

      """
    write_file("p.asm", source)
    expect skid("run p.asm {arguments}", limit: 50_000) == CommandResult { stdout }
  })
}

test "a remedy that loses most trials but lowers the average error isn't worse" with scenarios {
  with_examples(() => {
    source = """
              set r1, 10000
      again:  mul r3, 3
              store r4, 1
              load r4, r1
              sub r1, 1
              jnz r1, again
              halt
      """
    arguments =
      "-e cycles -e instructions -e branches -e loads --period 30 --slice 10 --trials 100 --top 0"
    stdout = """
      The program halted after 50,002 instructions and 126,226 cycles.
      Period: fixed at 30 events. Skid: 3 instructions. Slice: 10 cycles.

      TOTALS          exact  estimated  error  on a counter  samples  lost
      cycles        126,226    126,226   none         50.0%    1,384   720
      instructions   50,002     49,989  -0.0%         50.0%      720   114
      branches       10,000     10,005  +0.1%         50.0%      121    46
      loads          10,000     10,002  +0.0%         50.0%       83    84

      CYCLES      exact                      sampled
      7 others  126,226  100.0%  ##########  126,226  100.0%  ##########
      The samples blame `1: mul r3, 3`, which caused 23.8%.
      The real leader is `3: load r4, r1`, which caused 39.9%.

      INSTRUCTIONS   exact                      sampled
      7 others      50,002  100.0%  ##########   49,989  100.0%  ##########

      BRANCHES   exact                      sampled
      2 others  10,000  100.0%  ##########   10,005  100.0%  ##########
      The samples blame `3: load r4, r1`, which caused 0.0%.
      The real leader is `5: jnz r1, 1`, which caused 100.0%.

      LOADS      exact                      sampled
      2 others  10,000  100.0%  ##########   10,002  100.0%  ##########
      The samples blame `1: mul r3, 3`, which caused 0.0%.
      The real leader is `3: load r4, r1`, which caused 100.0%.

      MISPLACED      plain  random  precise  both
      cycles         44.8%   44.7%     2.6%  1.5%
      instructions   25.3%    3.8%    21.9%  2.8%
      branches      100.0%  100.0%     0.0%  0.0%
      loads         100.0%  100.0%     0.0%  0.0%
      That's the share of events that the samples failed to place, averaged over 100 trials.

      REMEDIES      random period    precise capture  both    both vs. precise
      cycles        no clear change  better           better  better
      instructions  better           no clear change  better  better
      branches      no clear change  better           better  no clear change
      loads         no clear change  better           better  no clear change
      A change is clear if it shows in MISPLACED and in more trials than luck would explain (six at least).

      """
    write_file("p.asm", source)
    expect skid("run p.asm {arguments}", limit: 60_000) == CommandResult { stdout }
  })
}

test "a change that doesn't show in MISPLACED isn't clear" with scenarios {
  with_examples(() => {
    source = """
              set r1, 300
      again:  load r4, r1
              nop
              load r4, r1
              sub r1, 1
              jnz r1, again
              halt
      """
    arguments =
      "-e cycles -e loads -e instructions -e branches --period 10 --slice 10 --trials 100 --top 0"
    stdout = """
      The program halted after 1,502 instructions and 2,886 cycles.
      Period: fixed at 10 events. Skid: 3 instructions. Slice: 10 cycles.

      TOTALS        exact  estimated  error  on a counter  samples  lost
      cycles        2,886      2,886   none         49.4%       81    61
      loads           600        591  -1.5%         50.6%       23     7
      instructions  1,502      1,480  -1.5%         50.6%       64    11
      branches        300        304  +1.3%         49.4%       13     2

      CYCLES    exact                      sampled
      7 others  2,886  100.0%  ##########    2,886  100.0%  ##########

      LOADS     exact                      sampled
      3 others    600  100.0%  ##########      591  100.0%  ##########
      The samples blame `4: sub r1, 1`, which caused 0.0%.
      The real leader is `1: load r4, r1`, which caused 50.0%.

      INSTRUCTIONS  exact                      sampled
      7 others      1,502  100.0%  ##########    1,480  100.0%  ##########

      BRANCHES  exact                      sampled
      2 others    300  100.0%  ##########      304  100.0%  ##########
      The samples blame `3: load r4, r1`, which caused 0.0%.
      The real leader is `5: jnz r1, 1`, which caused 100.0%.

      MISPLACED      plain  random  precise   both
      cycles         23.5%   23.1%     1.5%   6.0%
      loads          57.7%   52.5%    25.7%   7.6%
      instructions   58.6%   11.4%    58.6%  10.3%
      branches      100.0%  100.0%     0.0%   0.0%
      That's the share of events that the samples failed to place, averaged over 100 trials.

      REMEDIES      random period    precise capture  both    both vs. precise
      cycles        no clear change  better           better  worse
      loads         better           better           better  better
      instructions  better           no clear change  better  better
      branches      no clear change  better           better  no clear change
      A change is clear if it shows in MISPLACED and in more trials than luck would explain (six at least).

      """
    write_file("p.asm", source)
    expect skid("run p.asm {arguments}", limit: 2000) == CommandResult { stdout }
  })
}
