// The opening lines and TOTALS in `skid run`'s report, however the run ends.

import server/scenarios { CommandResult, write_file }
import ../main { lines_of, skid, with_examples }
import ./sources { three_rounds }

test "the summary gives the settings" with scenarios {
  with_examples(() => {
    expect lines_of("run late.asm --jitter 2 --method random --period 50")[..2] == [
      "The program reached the limit after 20,000 instructions and 77,514 cycles.",
      "Period: random around 50 events. Skid: 3 to 5 instructions. Slice: 100,000 cycles.",
    ]
  })
}

test "a seed repeats its report" with scenarios {
  with_examples(() => {
    first = lines_of("run late.asm --method random --seed 7")
    expect lines_of("run late.asm --method random --seed 7") == first
    expect lines_of("run late.asm --method random --seed 8") != first
  })
}

test "an event with no turn is unmeasured, and one that had a turn can be zero" with scenarios {
  with_examples(() => {
    lines = lines_of("run lockstep.asm -e instructions -e stores -e loads -e misses")
    expect lines.has("instructions 20,000 20,000 none 100.0% 20 0")
    expect lines.has("stores 0 0 none 100.0% 0 0")
    expect lines.has("loads 13,332 unmeasured") and lines.has("misses 1 unmeasured")
    expect lines_of("run lockstep.asm").has("stores 0 unmeasured")
  })
}

test "a turn that isn't typical gives a wrong total" with scenarios {
  with_examples(() => {
    write_file("burst.asm", "load r1, 0\nload r1, 16\nstore r1, 32\nstore r1, 48\nhalt")
    lines = lines_of("run burst.asm -e loads -e misses -e stores --slice 84 --period 1 --skid 0")
    expect lines.has("loads 2 4 +100.0% 50.3% 2 0")
  })
}

test "with a limit of 0, every event is unmeasured" with scenarios {
  with_examples(() => {
    stdout = """
      The program reached the limit after 0 instructions and 0 cycles.
      Period: fixed at 1,000 events. Skid: 3 to 5 instructions. Slice: 100,000 cycles.

      TOTALS  exact   estimated  error  on a counter  samples  lost
      cycles      0  unmeasured
      loads       0  unmeasured

      MISPLACED       plain  random  precise  both
      cycles     unmeasured
      loads      unmeasured
      That's the share of events that the samples failed to place, averaged over 10 trials.

      REMEDIES  random period  precise capture  both  both vs. precise
      cycles    unmeasured
      loads     unmeasured
      A change is clear if it shows in MISPLACED and in more trials than luck would explain (six at least).

      """
    write_file("p.asm", three_rounds)
    expect skid("run p.asm -e cycles -e loads --jitter 2", limit: 0) == CommandResult { stdout }
  })
}

test "a program that faults is reported as far as it got" with scenarios {
  with_examples(() => {
    write_file("zero.bin", [6, 0x10, 0, 0])
    result = skid("run zero.bin")
    expect result.exit_code == 1
    expect result.stderr == "skid: the program divided by zero at address 0\n"
    expect result.stdout.contains("after 0 instructions and 0 cycles")
  })
}

test "a program that leaves its code gets a whole report" with scenarios {
  with_examples(() => {
    arguments = "-e cycles --period 1 --skid 1 --method random --trials 6"
    stdout = """
      The program found no instruction at address 3 after 3 instructions and 5 cycles.
      Period: random around 1 event. Skid: 1 instruction. Slice: 100,000 cycles.

      TOTALS  exact  estimated  error  on a counter  samples  lost
      cycles      5          5   none        100.0%        1     4

      CYCLES        exact                 sampled
      0: mul r1, 2      3  60.0%  ######        0    0.0%
      1: nop            1  20.0%  ##            5  100.0%  ##########
      2: nop            1  20.0%  ##            0    0.0%
      The samples blame `1: nop`, which caused 20.0%.
      The real leader is `0: mul r1, 2`, which caused 60.0%.

      MISPLACED  plain  random  precise  both
      cycles     80.0%   80.0%     0.0%  0.0%
      That's the share of events that the samples failed to place, averaged over 6 trials.

      REMEDIES  random period    precise capture  both    both vs. precise
      cycles    no clear change  better           better  no clear change
      A change is clear if it shows in MISPLACED and in more trials than luck would explain (six at least).

      """
    write_file("p.asm", "mul r1, 2\nnop\nnop\n")
    expect skid("run p.asm {arguments}") == CommandResult {
      exit_code: 1,
      stdout,
      stderr: "skid: the program found no instruction at address 3\n",
    }
  })
}
