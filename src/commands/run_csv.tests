// `skid run --csv`, from the command line to what it prints.

import server/scenarios { CommandResult, run_command, write_file }
import ../main { lines_of, refusal, skid, with_examples }
import ./sources { faulting, guarded, three_rounds }

test "the CSV has three columns for each event, in the order that they were chosen" with scenarios {
  with_examples(() => {
    arguments = "--csv -e misses -e instructions --period 1 --skid 1"
    stdout = """
      address,instruction,misses_exact,misses_samples,misses_estimated,instructions_exact,instructions_samples,instructions_estimated
      0,"set r1, 3",0,0,0,1,0,0
      1,"add r2, 16",0,0,0,3,1,3
      2,"div r3, 7",0,0,0,3,2,6
      3,"lock",0,0,0,3,0,0
      4,"load r4, r2",3,0,0,3,0,0
      5,"store r4, r2+1",0,0,0,3,0,0
      6,"unlock",0,3,3,3,3,9
      7,"sub r1, 1",0,0,0,3,0,0
      8,"jnz r1, 1",0,0,0,3,3,9
      9,"halt",0,0,0,1,0,0

      """
    write_file("p.asm", guarded)
    expect skid("run p.asm {arguments}") == CommandResult { stdout }
  })
}

test "the CSV has every event unless some are chosen" with scenarios {
  with_examples(() => {
    source = """
      again:  add r1, 16
              load r2, r1
              xor r3, 1
              jz r3, skip
              store r3, r1
      skip:   jump again
      """
    arguments = "--csv --period 1 --skid 1 --slice 100"
    stdout = """
      address,instruction,cycles_exact,cycles_samples,cycles_estimated,instructions_exact,instructions_samples,instructions_estimated,loads_exact,loads_samples,loads_estimated,stores_exact,stores_samples,stores_estimated,misses_exact,misses_samples,misses_estimated,branches_exact,branches_samples,branches_estimated,mispredicts_exact,mispredicts_samples,mispredicts_estimated
      0,"add r1, 16",37,4,289,37,6,38,0,0,0,0,0,0,0,0,0,0,7,38,0,0,0
      1,"load r2, r1",1554,6,434,37,6,38,37,0,0,0,0,0,37,0,0,0,0,0,0,0,0
      2,"xor r3, 1",36,4,289,36,6,38,0,12,37,0,0,0,0,10,37,0,0,0,0,0,0
      3,"jz r3, 5",252,6,434,36,6,38,0,0,0,0,0,0,0,0,0,36,0,0,18,0,0
      4,"store r3, r1",36,2,145,18,3,19,0,0,0,18,0,0,0,0,0,0,4,22,0,0,0
      5,"jump 0",36,5,361,36,5,31,0,0,0,0,6,18,0,0,0,36,2,11,0,2,18

      """
    write_file("p.asm", source)
    expect skid("run p.asm {arguments}", limit: 200) == CommandResult { stdout }
  })
}

test "the CSV has plain numbers, and a row for instructions that never ran" with scenarios {
  with_examples(() => {
    source = """
              set r1, 1500
      again:  div r2, 0x10
              load r3, r1+8
              sub r1, 1
              jnz r1, again
              halt
              nop
              nop
              nop
              nop
              jump again
      """
    arguments = "-e cycles --period 1 --method precise --top 1 --trials 1 --csv"
    stdout = """
      address,instruction,cycles_exact,cycles_samples,cycles_estimated
      0,"set r1, 1500",1,1,1
      1,"div r2, 16",36000,36000,36000
      2,"load r3, r1+8",6800,6800,6800
      3,"sub r1, 1",1500,1500,1500
      4,"jnz r1, 1",1524,1524,1524
      5,"halt",1,1,1
      6,"nop",0,0,0
      7,"nop",0,0,0
      8,"nop",0,0,0
      9,"nop",0,0,0
      10,"jump 1",0,0,0

      """
    write_file("p.asm", source)
    expect skid("run p.asm {arguments}") == CommandResult { stdout }
  })
}

test "the CSV's estimates are scaled for events that share counters" with scenarios {
  with_examples(() => {
    arguments = "--csv -e loads -e branches -e cycles --period 1 --skid 2 --slice 45"
    stdout = """
      address,instruction,loads_exact,loads_samples,loads_estimated,branches_exact,branches_samples,branches_estimated,cycles_exact,cycles_samples,cycles_estimated
      0,"set r1, 3",0,0,0,0,0,0,1,0,0
      1,"add r2, 16",0,0,0,0,0,0,3,2,123
      2,"div r3, 7",0,0,0,0,1,3,72,0,0
      3,"lock",0,0,0,0,0,0,3,0,0
      4,"load r4, r2",3,0,0,0,0,0,126,0,0
      5,"store r4, r2+1",0,0,0,0,0,0,6,0,0
      6,"unlock",0,2,3,0,0,0,3,2,123
      7,"sub r1, 1",0,0,0,0,0,0,3,0,0
      8,"jnz r1, 1",0,0,0,3,0,0,27,0,0
      9,"halt",0,0,0,0,0,0,1,0,0

      """
    write_file("p.asm", guarded)
    expect skid("run p.asm {arguments}") == CommandResult { stdout }
  })
}

test "an event with no samples has empty estimates in the CSV" with scenarios {
  with_examples(() => {
    source = """
              set r1, 2
              load r2, 0
              nop
              store r1, 64
              halt
      """
    arguments = "--csv -e stores -e loads --period 1 --skid 2"
    stdout = """
      address,instruction,stores_exact,stores_samples,stores_estimated,loads_exact,loads_samples,loads_estimated
      0,"set r1, 2",0,0,,0,0,0
      1,"load r2, 0",0,0,,1,0,0
      2,"nop",0,0,,0,0,0
      3,"store r1, 64",1,0,,0,1,1
      4,"halt",0,0,,0,0,0

      """
    write_file("p.asm", source)
    expect skid("run p.asm {arguments}") == CommandResult { stdout }
  })
}

test "an event with no turn is unmeasured in the CSV, unlike one that was watched" with scenarios {
  with_examples(() => {
    arguments = "--csv -e stores -e branches -e loads -e mispredicts --period 1 --skid 0"
    write_file("p.asm", "load r1, 0\nstore r1, 0\nhalt")
    result = skid("run p.asm {arguments}")
    expect result.exit_code == 0
      and result.stdout.lines()[1..] == [
        `0,"load r1, 0",0,0,0,0,0,,1,unmeasured,unmeasured,0,unmeasured,unmeasured`,
        `1,"store r1, 0",1,1,1,0,0,,0,unmeasured,unmeasured,0,unmeasured,unmeasured`,
        `2,"halt",0,0,0,0,0,,0,unmeasured,unmeasured,0,unmeasured,unmeasured`,
      ]

    // No instruction ran, so not even the first event had a turn.
    write_file("p.asm", "div r1, 0")
    expect skid("run p.asm --csv -e cycles").stdout.lines()[1..]
      == [`0,"div r1, 0",0,unmeasured,unmeasured`]
  })
}

test "the CSV has an unmeasured event's exact counts beside the others' samples" with scenarios {
  with_examples(() => {
    arguments = "--csv -e loads -e stores -e misses --period 1 --skid 1"
    stdout = """
      address,instruction,loads_exact,loads_samples,loads_estimated,stores_exact,stores_samples,stores_estimated,misses_exact,misses_samples,misses_estimated
      0,"set r1, 3",0,0,0,0,0,0,0,unmeasured,unmeasured
      1,"load r2, r1",3,0,0,0,0,0,1,unmeasured,unmeasured
      2,"mul r2, 5",0,3,3,0,0,0,0,unmeasured,unmeasured
      3,"store r2, 32",0,0,0,3,0,0,1,unmeasured,unmeasured
      4,"sub r1, 1",0,0,0,0,3,3,0,unmeasured,unmeasured
      5,"jnz r1, 1",0,0,0,0,0,0,0,unmeasured,unmeasured
      6,"halt",0,0,0,0,0,0,0,unmeasured,unmeasured

      """
    write_file("p.asm", three_rounds)
    expect skid("run p.asm {arguments}") == CommandResult { stdout }
  })
}

test "after a fault, the CSV covers what ran before it" with scenarios {
  with_examples(() => {
    arguments = "--csv -e loads --period 1 --skid 2"
    stdout = """
      address,instruction,loads_exact,loads_samples,loads_estimated
      0,"set r1, 2",0,0,0
      1,"load r2, r1",3,0,0
      2,"set r3, 6",0,0,0
      3,"div r3, r1",0,2,3
      4,"sub r1, 1",0,0,0
      5,"jump 1",0,0,0

      """
    write_file("p.asm", faulting)
    expect skid("run p.asm {arguments}") == CommandResult {
      exit_code: 1,
      stdout,
      stderr: "skid: the program divided by zero at address 3\n",
    }
  })
}

test "--top and --trials change nothing in the CSV, but the seed does" with scenarios {
  with_examples(() => {
    options = "late.asm --csv --method random --period 40 --jitter 5 --slice 1000"
    lines = lines_of("run {options}")
    expect lines_of("run {options} --top 0 --trials 65535") == lines
    expect lines_of("run {options} --seed 8") != lines
  })
}

test "--csv is run's alone, and bad input is refused as it is without it" with scenarios {
  with_examples(() => {
    write_file("p.asm", guarded)
    expect skid("explain p.asm guard --csv") == refusal("unknown option --csv (see --help)")
    expect run_command("run --help").stdout.contains("--csv")
    expect not run_command("explain --help").stdout.contains("--csv")

    for arguments in ["none", "late.asm --trials 0", "late.asm --top -1"] {
      refused = skid("run {arguments}")
      expect refused.exit_code == 2 and skid("run {arguments} --csv") == refused
    }
  })
}
