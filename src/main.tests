// The helpers that run the real main on a simulated machine, and the tests of how it reads its
// input. The tests of each command are in commands/.
//
// A program that starts has a --limit, since a thorough test also damages the programs, and a
// damaged one may loop forever.

import server/scenarios { CommandResult, read_file_bytes, run_command, write_file }
import ./commands/sources { three_rounds }
import ./printed { squeezed_lines }

const examples = embed "../examples/"
const default_limit = 20_000

pub fn with_examples(scene: fn()) {
  scenarios.run(main, autostart: false, files: examples, scene)
}

// Runs `run` or `explain`, and gives it the limit.
pub fn skid(arguments: Str, limit: Size = default_limit) -> CommandResult {
  run_command("{arguments} --limit {limit}")
}

// Expects the command to succeed, and returns its lines with a single space between columns.
pub fn lines_of(arguments: Str, limit: Size = default_limit) -> List<Text> {
  result = skid(arguments, limit)
  expect result.exit_code == 0 and result.stderr == ""
  squeezed_lines(result.stdout)
}

pub fn refusal(message: Str) -> CommandResult {
  CommandResult { exit_code: 2, stderr: "skid: {message}\n" }
}

test "an event with no turn is unmeasured, and one that had a turn can be zero" with scenarios {
  with_examples(() => {
    lines = lines_of("run lockstep.asm -e instructions -e stores -e loads -e misses")
    expect lines.has("instructions 20,000 20,000 none 100.0% 20 0")
    expect lines.has("stores 0 0 none 100.0% 0 0")
    expect lines.has("loads 13,332 unmeasured") and lines.has("misses 1 unmeasured")
    expect lines_of("run lockstep.asm").has("stores 0 unmeasured")
  })
}

test "a turn that isn't typical gives a wrong total" with scenarios {
  with_examples(() => {
    write_file("burst.asm", "load r1, 0\nload r1, 16\nstore r1, 32\nstore r1, 48\nhalt")
    lines = lines_of("run burst.asm -e loads -e misses -e stores --slice 84 --period 1 --skid 0")
    expect lines.has("loads 2 4 +100.0% 50.3% 2 0")
  })
}

test "each example blames the instruction that its comment says" with scenarios {
  with_examples(() => {
    late = lines_of("run late.asm -e cycles")
    expect late.has("The samples blame `6: xor r4, r2`, which caused 3.2%.")
    expect late.has("The real leader is `3: div r2, 7`, which caused 77.4%.")

    locked = lines_of("run locked.asm -e misses --period 10")
    expect locked.has("4: load r3, r2 2,000 100.0% ########## 0 0.0%")
    expect locked.has("9: unlock 0 0.0% 2,000 100.0% ##########")

    lockstep = lines_of("run lockstep.asm -e loads --method precise")
    expect lockstep.count(line => line.ends_with("3,333 25.0% ### 0 0.0%")) == 3
    expect lockstep.count(line => line.ends_with("3,333 25.0% ### 13,332 100.0% ##########")) == 1
  })
}

test "a profile says what isn't known, and leaves no event out" with scenarios {
  with_examples(() => {
    lines = lines_of("run lockstep.asm -e cycles -e misses -e loads --top 1 --period 1000000000")
    expect lines.has("2: load r2, 0 1 100.0% ########## no samples")
    expect lines.has("2: load r2, 0 3,333 25.0% ### unmeasured")
    expect lines.has("3 others 9,999 75.0% ######## unmeasured")
  })
}

test "a seed repeats its report" with scenarios {
  with_examples(() => {
    first = lines_of("run late.asm --method random --seed 7")
    expect lines_of("run late.asm --method random --seed 7") == first
    expect lines_of("run late.asm --method random --seed 8") != first
  })
}

test "the summary gives the settings" with scenarios {
  with_examples(() => {
    expect lines_of("run late.asm --jitter 2 --method random --period 50")[..2] == [
      "The program reached the limit after 20,000 instructions and 77,514 cycles.",
      "Period: random around 50 events. Skid: 3 to 5 instructions. Slice: 100,000 cycles.",
    ]
  })
}

test "a program that faults is reported as far as it got" with scenarios {
  with_examples(() => {
    write_file("zero.bin", [6, 0x10, 0, 0])
    result = skid("run zero.bin")
    expect result.exit_code == 1
    expect result.stderr == "skid: the program divided by zero at address 0\n"
    expect result.stdout.contains("after 0 instructions and 0 cycles")
  })
}

test "bad input is refused" with scenarios {
  with_examples(() => {
    write_file("bad.asm", "nop\nfrob")
    write_file("bad.bin", [99, 0, 0, 0])
    expect skid("run bad.asm") == refusal("bad.asm: line 2: unknown instruction")
    expect skid("run bad.bin") == refusal("bad.bin: unknown opcode 99 at address 0")
    expect run_command("run none") == refusal("none: no such file or folder")
    expect run_command("run none -e loads -e loads")
      == refusal("--event: names an event twice (see --help)")
    for option in ["--period", "--slice", "--trials"] {
      expect run_command("run none {option} 0").stderr.starts_with("skid: {option}")
    }
  })
}

test "a comment ends at a carriage return, in every command" with scenarios {
  with_examples(() => {
    source = "set r1, 2 ; twice\ragain: nop ; wait\r\nsub r1, 1\njnz r1, again\r\rhalt\r"
    stdout = """
      address,instruction,instructions_exact,instructions_samples,instructions_estimated
      0,"set r1, 2",1,1,1
      1,"nop",2,2,2
      2,"sub r1, 1",2,2,2
      3,"jnz r1, 1",2,2,2
      4,"halt",1,1,1

      """
    write_file("p.asm", source)
    expect skid("run p.asm -e instructions --period 1 --skid 0 --csv") == CommandResult { stdout }
    expect skid("explain p.asm again").stdout.contains("Here: addresses 1 to 4.")

    write_file("three.asm", "nop ; a\rnop\rhalt\r")
    expect run_command("assemble three.asm -o three.bin") == CommandResult {}
    expect read_file_bytes("three.bin") == [1, 0, 0, 0, 1, 0, 0, 0, 0, 0, 0, 0]
    write_file("p.asm", "nop\r\n\n\r; four\rfrob")
    expect skid("run p.asm") == refusal("p.asm: line 5: unknown instruction")
  })
}

test "no real leader is named if it would be shown as no worse" with scenarios {
  with_examples(() => {
    source = """
              nop
              set r1, 60000
      again:  load r2, 0
              load r3, 1
              sub r1, 1
              jnz r1, again
              halt
      """
    arguments = "-e cycles --period 1 --skid 1 --trials 1"
    stdout = """
      The program halted after 240,003 instructions and 360,067 cycles.
      Period: fixed at 1 event. Skid: 1 instruction. Slice: 100,000 cycles.

      TOTALS    exact  estimated  error  on a counter  samples     lost
      cycles  360,067    360,067   none        100.0%  120,001  240,066

      CYCLES              exact              sampled
      0: nop                  1   0.0%             0   0.0%
      1: set r1, 60000        1   0.0%             3   0.0%
      2: load r2, 0     120,040  33.3%  ###        0   0.0%
      3: load r3, 1     120,000  33.3%  ###  180,032  50.0%  #####
      4: sub r1, 1       60,000  16.7%  ##         0   0.0%
      5: jnz r1, 2       60,024  16.7%  ##   180,032  50.0%  #####
      6: halt                 1   0.0%             0   0.0%

      MISPLACED  plain  random  precise  both
      cycles     50.0%   50.0%     0.0%  0.0%
      That's the share of events that the samples failed to place, averaged over 1 trial.

      REMEDIES  random period    precise capture  both             both vs. precise
      cycles    no clear change  no clear change  no clear change  no clear change
      A change is clear if it shows in MISPLACED and in more trials than luck would explain (six at least).

      """
    write_file("p.asm", source)
    expect skid("run p.asm {arguments}", limit: 250_000) == CommandResult { stdout }
  })
}

test "a real leader is named if it leads by a tenth of a point" with scenarios {
  with_examples(() => {
    source = """
              nop
              set r1, 5000
      again:  load r2, 0
              load r3, 1
              sub r1, 1
              jnz r1, again
              halt
      """
    arguments = "-e cycles --period 1 --skid 1 --trials 1"
    stdout = """
      The program halted after 20,003 instructions and 30,067 cycles.
      Period: fixed at 1 event. Skid: 1 instruction. Slice: 100,000 cycles.

      TOTALS   exact  estimated  error  on a counter  samples    lost
      cycles  30,067     30,067   none        100.0%   10,001  20,066

      CYCLES            exact              sampled
      0: nop                1   0.0%             0   0.0%
      1: set r1, 5000       1   0.0%             3   0.0%
      2: load r2, 0    10,040  33.4%  ###        0   0.0%
      3: load r3, 1    10,000  33.3%  ###   15,032  50.0%  #####
      4: sub r1, 1      5,000  16.6%  ##         0   0.0%
      5: jnz r1, 2      5,024  16.7%  ##    15,032  50.0%  #####
      6: halt               1   0.0%             0   0.0%
      The samples blame `3: load r3, 1`, which caused 33.3%.
      The real leader is `2: load r2, 0`, which caused 33.4%.

      MISPLACED  plain  random  precise  both
      cycles     50.0%   50.0%     0.0%  0.0%
      That's the share of events that the samples failed to place, averaged over 1 trial.

      REMEDIES  random period    precise capture  both             both vs. precise
      cycles    no clear change  no clear change  no clear change  no clear change
      A change is clear if it shows in MISPLACED and in more trials than luck would explain (six at least).

      """
    write_file("p.asm", source)
    expect skid("run p.asm {arguments}", limit: 30_000) == CommandResult { stdout }
  })
}

test "a lead of a few cycles in the lockstep example isn't a mistake" with scenarios {
  with_examples(() => {
    lines = lines_of("run lockstep.asm -e cycles --skid 0", limit: 2_000_000)
    expect lines[0].starts_with("The program halted")
    expect not lines.any(line => line.contains("which caused"))
  })
}

test "a program that leaves its code gets a whole report" with scenarios {
  with_examples(() => {
    arguments = "-e cycles --period 1 --skid 1 --method random --trials 6"
    stdout = """
      The program found no instruction at address 3 after 3 instructions and 5 cycles.
      Period: random around 1 event. Skid: 1 instruction. Slice: 100,000 cycles.

      TOTALS  exact  estimated  error  on a counter  samples  lost
      cycles      5          5   none        100.0%        1     4

      CYCLES        exact                 sampled
      0: mul r1, 2      3  60.0%  ######        0    0.0%
      1: nop            1  20.0%  ##            5  100.0%  ##########
      2: nop            1  20.0%  ##            0    0.0%
      The samples blame `1: nop`, which caused 20.0%.
      The real leader is `0: mul r1, 2`, which caused 60.0%.

      MISPLACED  plain  random  precise  both
      cycles     80.0%   80.0%     0.0%  0.0%
      That's the share of events that the samples failed to place, averaged over 6 trials.

      REMEDIES  random period    precise capture  both    both vs. precise
      cycles    no clear change  better           better  no clear change
      A change is clear if it shows in MISPLACED and in more trials than luck would explain (six at least).

      """
    write_file("p.asm", "mul r1, 2\nnop\nnop\n")
    expect skid("run p.asm {arguments}") == CommandResult {
      exit_code: 1,
      stdout,
      stderr: "skid: the program found no instruction at address 3\n",
    }
  })
}

test "with a limit of 0, every event is unmeasured" with scenarios {
  with_examples(() => {
    stdout = """
      The program reached the limit after 0 instructions and 0 cycles.
      Period: fixed at 1,000 events. Skid: 3 to 5 instructions. Slice: 100,000 cycles.

      TOTALS  exact   estimated  error  on a counter  samples  lost
      cycles      0  unmeasured
      loads       0  unmeasured

      MISPLACED       plain  random  precise  both
      cycles     unmeasured
      loads      unmeasured
      That's the share of events that the samples failed to place, averaged over 10 trials.

      REMEDIES  random period  precise capture  both  both vs. precise
      cycles    unmeasured
      loads     unmeasured
      A change is clear if it shows in MISPLACED and in more trials than luck would explain (six at least).

      """
    write_file("p.asm", three_rounds)
    expect skid("run p.asm -e cycles -e loads --jitter 2", limit: 0) == CommandResult { stdout }
  })
}

test "a refusal names the line under mixed line endings, or the bytes that are short"
    with scenarios {
  with_examples(() => {
    write_file("p.asm", "nop ; one\rnop\r\nnop\n\rjump nowhere\nhalt\n")
    expect skid("run p.asm") == refusal("p.asm: line 5: unknown label")

    write_file("p.bin", "abcde")
    expect skid("run p.bin") == refusal("p.bin: the last instruction has fewer than 4 bytes")
  })
}
