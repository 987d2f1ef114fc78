// `skid explain`, from the command line to what it prints.

import server/scenarios { CommandResult, run_command, write_file }
import ../main { lines_of, refusal, skid, with_examples }
import ./sources { faulting, guarded }

const three_loads = """
          set r1, 4
  first:
  loop:   load r2, 0
          load r3, 1
          nop
          load r4, 2
          nop
          nop
          nop
  count:  sub r1, 1
          jnz r1, loop
          halt
  """

test "explain opens as run does, and sums up the place" with scenarios {
  with_examples(() => {
    options = "-e misses -e stores --period 10"
    lines = lines_of("explain locked.asm 9 {options}")
    expect lines[..2] == lines_of("run locked.asm {options}")[..2]
    expect lines[2..7] == [
      "Here: address 9.",
      "",
      "HERE exact estimated counted overflows samples own",
      "misses 0 2,000 0 0 200 0",
      "stores 0 0 0 0 0 0",
    ]

    lines_of_loop = lines_of("explain lockstep.asm again -e loads -e stores -e misses --period 1")
    expect lines_of_loop[2] == "Here: addresses 2 to 8."
    expect lines_of_loop[6..8] == ["stores 0 no samples 0 0 0 0", "misses 1 unmeasured"]
  })
}

test "unlock's samples are traced to their causes, in the lock and before it" with scenarios {
  with_examples(() => {
    arguments = "6 -e misses -e instructions --period 1 --skid 1"
    stdout = """
      The program halted after 26 instructions and 245 cycles.
      Period: fixed at 1 event. Skid: 1 instruction. Slice: 100,000 cycles.
      Here: address 6.

      HERE          exact  estimated  counted  overflows  samples  own
      misses            0          3        0          0        3    0
      instructions      3          9        3          3        3    0

      MISSES CAME FROM  samples   share  held
      4: load r4, r2          3  100.0%     3

      INSTRUCTIONS CAME FROM  samples  share  held
      3: lock                       2  66.7%     2
      2: div r3, 7                  1  33.3%     1

      INSTRUCTIONS WENT TO   overflows   share  held
      lost: one was pending          3  100.0%

      """
    write_file("p.asm", guarded)
    expect skid("explain p.asm {arguments}") == CommandResult { stdout }
  })
}

test "a label covers up to the next, and its lost overflows are listed" with scenarios {
  with_examples(() => {
    arguments = "guard -e cycles -e stores --period 1 --skid 2"
    stdout = """
      The program halted after 26 instructions and 245 cycles.
      Period: fixed at 1 event. Skid: 2 instructions. Slice: 100,000 cycles.
      Here: addresses 3 to 6.

      HERE    exact  estimated  counted  overflows  samples  own
      cycles    138        105      138        138        3    1
      stores      3          0        3          3        0    0

      CYCLES CAME FROM  samples  share  held
      2: div r3, 7            2  66.7%     2
      3: lock                 1  33.3%     1

      CYCLES WENT TO         overflows  share  held
      6: unlock                      1   0.7%     1
      lost: one was pending        137  99.3%

      STORES WENT TO  overflows   share  held
      7: sub r1, 1            3  100.0%     0

      """
    write_file("p.asm", guarded)
    expect skid("explain p.asm {arguments}") == CommandResult { stdout }
  })
}

test "precise capture blames each cause, and --top gathers the rest" with scenarios {
  with_examples(() => {
    arguments = "1-5 -e cycles --period 1 --method precise --top 2"
    stdout = """
      The program halted after 26 instructions and 245 cycles.
      Period: fixed at 1 event. Skid: none, with precise capture. Slice: 100,000 cycles.
      Here: addresses 1 to 5.

      HERE    exact  estimated  counted  overflows  samples  own
      cycles    210        210      210        210      210  210

      CYCLES CAME FROM  samples  share  held
      4: load r4, r2        126  60.0%     0
      2: div r3, 7           72  34.3%     0
      3 others               12   5.7%     0

      CYCLES WENT TO  overflows  share  held
      4: load r4, r2        126  60.0%     0
      2: div r3, 7           72  34.3%     0
      3 others               12   5.7%     0

      """
    write_file("p.asm", guarded)
    expect skid("explain p.asm {arguments}") == CommandResult { stdout }
  })
}

test "lost overflows come after the others, whatever --top is" with scenarios {
  with_examples(() => {
    arguments = "first -e loads -e stores --period 1 --skid 2 --top 1"
    stdout = """
      The program reached the limit after 23 instructions and 84 cycles.
      Period: fixed at 1 event. Skid: 2 instructions. Slice: 100,000 cycles.
      Here: addresses 1 to 7.

      HERE    exact   estimated  counted  overflows  samples  own
      loads       9           9        9          9        5    5
      stores      0  no samples        0          0        0    0

      LOADS CAME FROM  samples  share  held
       1: load r2, 0         3  60.0%     0
      1 other                2  40.0%     0

      LOADS WENT TO          overflows  share  held
       3: nop                        3  33.3%     0
      1 other                        2  22.2%     0
      lost: one was pending          3  33.3%
      lost: program ended            1  11.1%

      """
    write_file("p.asm", three_loads)
    expect skid("explain p.asm {arguments}", limit: 23) == CommandResult { stdout }
  })
}

test "events that share counters lose overflows when their turns end" with scenarios {
  with_examples(() => {
    arguments =
      "0-10 -e loads -e branches -e instructions -e misses -e cycles --period 1 --skid 2 --slice 45"
    stdout = """
      The program halted after 38 instructions and 114 cycles.
      Period: fixed at 1 event. Skid: 2 instructions. Slice: 45 cycles.
      Here: addresses 0 to 10.

      HERE          exact   estimated  counted  overflows  samples  own
      loads            12  no samples        2          2        0    0
      branches          4           4        3          3        2    2
      instructions     38          58       35         35       11   11
      misses            1  no samples        0          0        0    0
      cycles          114  unmeasured

      LOADS WENT TO          overflows  share  held
      lost: one was pending          1  50.0%
      lost: turn ended               1  50.0%

      BRANCHES CAME FROM  samples   share  held
       9: jnz r1, 1             2  100.0%     0

      BRANCHES WENT TO  overflows  share  held
       2: load r3, 1            2  66.7%     0
      lost: turn ended          1  33.3%

      INSTRUCTIONS CAME FROM  samples  share  held
       3: nop                       4  36.4%     0
       6: nop                       4  36.4%     0
       9: jnz r1, 1                 3  27.3%     0

      INSTRUCTIONS WENT TO   overflows  share  held
       5: nop                        4  11.4%     0
       8: sub r1, 1                  4  11.4%     0
       2: load r3, 1                 3   8.6%     0
      lost: one was pending         23  65.7%
      lost: program ended            1   2.9%

      """
    write_file("p.asm", three_loads)
    expect skid("explain p.asm {arguments}") == CommandResult { stdout }
  })
}

test "a program that faults is explained as far as it got" with scenarios {
  with_examples(() => {
    arguments = "work -e loads -e branches --period 1 --skid 2"
    stdout = """
      The program divided by zero at address 3 after 13 instructions and 102 cycles.
      Period: fixed at 1 event. Skid: 2 instructions. Slice: 100,000 cycles.
      Here: addresses 1 to 5.

      HERE      exact  estimated  counted  overflows  samples  own
      loads         3          3        3          3        2    2
      branches      2          2        2          2        2    2

      LOADS CAME FROM  samples   share  held
      1: load r2, r1         2  100.0%     0

      LOADS WENT TO        overflows  share  held
      3: div r3, r1                2  66.7%     0
      lost: program ended          1  33.3%

      BRANCHES CAME FROM  samples   share  held
      5: jump 1                 2  100.0%     0

      BRANCHES WENT TO  overflows   share  held
      2: set r3, 6              2  100.0%     0

      """
    write_file("p.asm", faulting)
    expect skid("explain p.asm {arguments}") == CommandResult {
      exit_code: 1,
      stdout,
      stderr: "skid: the program divided by zero at address 3\n",
    }
  })
}

test "explain draws run's random numbers, and --trials changes nothing" with scenarios {
  with_examples(() => {
    options = "-e cycles --method random --period 40 --jitter 5 --seed 7"
    lines = lines_of("explain late.asm 0-10 {options}")
    expect lines_of("explain late.asm 0-10 {options} --trials 65535") == lines
    expect lines_of("explain late.asm 0-10 {options} --seed 8") != lines

    estimated = lines_of("explain late.asm 7 {options}")[5].words().list()[2]
    profile_row = lines_of("run late.asm {options}").first_where(line => line.starts_with("7: "))
    expect profile_row?.contains("% {estimated} ") == true
  })
}

test "a byte program is explained as its source is, but has no labels" with scenarios {
  with_examples(() => {
    expect run_command("assemble late.asm -o late.bin") == CommandResult {}
    expect lines_of("explain late.bin 2-10") == lines_of("explain late.asm again")
    expect skid("explain late.bin again").exit_code == 2
  })
}

test "a bad place is refused before the program runs" with scenarios {
  with_examples(() => {
    unknown = "isn't an address, a range such as 4-9, or one of the program's labels"
    write_file("spin.asm", "spin: jump spin\nend:")
    for (place, problem) in [
      ("nowhere", unknown),
      ("-1", unknown),
      ("1", "goes past the last instruction"),
      ("end", "is a label that covers no instruction"),
    ] {
      expect skid("explain spin.asm {place}") == refusal("`{place}` {problem}")
    }

    expect run_command(`explain late.asm 'a"b\c'`) == refusal("`a\"b\\c` {unknown}")

    // This has no limit, and would never end.
    expect run_command("explain spin.asm nowhere").exit_code == 2
    expect run_command("explain late.asm 9-4") == refusal("`9-4` is a backward range")
    write_file("p.asm", guarded)
    expect skid("explain p.asm 7-10") == refusal("`7-10` goes past the last instruction")
    expect run_command("explain none 0") == refusal("none: no such file or folder")
  })
}

test "the help says what explain does, and what a place is" with scenarios {
  with_examples(() => {
    expect run_command("--help").stdout.contains("explain PROGRAM PLACE")
    expect run_command("explain --help").stdout
      .contains("an address, a range such as 4-9, or a label")
  })
}
