// `skid assemble`: what it saves, and what it refuses to.

import server/scenarios { CommandResult, read_file, read_file_bytes, run_command, write_file }
import ../main { lines_of, refusal, skid, with_examples }
import ./sources { three_rounds }

const named_as_assembly = "--out ends in .asm, which is for assembly and not for bytes"

test "assembled bytes run as their source does" with scenarios {
  with_examples(() => {
    expect run_command("assemble late.asm -o late.bin") == CommandResult {}
    expect read_file_bytes("late.bin")?.size == 44
    expect lines_of("run late.bin") == lines_of("run late.asm")
  })
}

test "a byte program takes four bytes an instruction, and has a report but no labels"
    with scenarios {
  with_examples(() => {
    write_file("p.asm", three_rounds)
    expect run_command("assemble p.asm -o p.bin") == CommandResult {}
    expect read_file_bytes("p.bin")?.size == 28

    stdout = """
      The program halted after 17 instructions and 133 cycles.
      Period: fixed at 1 event. Skid: 1 instruction. Slice: 100,000 cycles.

      TOTALS  exact   estimated  error  on a counter  samples  lost
      loads       3           3   none        100.0%        3     0
      stores      3           3   none        100.0%        3     0
      misses      2  unmeasured

      LOADS           exact                      sampled
      1: load r2, r1      3  100.0%  ##########        0    0.0%
      2: mul r2, 5        0    0.0%                    3  100.0%  ##########
      The samples blame `2: mul r2, 5`, which caused 0.0%.
      The real leader is `1: load r2, r1`, which caused 100.0%.

      STORES           exact                      sampled
      3: store r2, 32      3  100.0%  ##########        0    0.0%
      4: sub r1, 1         0    0.0%                    3  100.0%  ##########
      The samples blame `4: sub r1, 1`, which caused 0.0%.
      The real leader is `3: store r2, 32`, which caused 100.0%.

      MISSES           exact                   sampled
      1: load r2, r1       1  50.0%  #####  unmeasured
      3: store r2, 32      1  50.0%  #####  unmeasured

      MISPLACED       plain  random  precise  both
      loads          100.0%  100.0%     0.0%  0.0%
      stores         100.0%  100.0%     0.0%  0.0%
      misses     unmeasured
      That's the share of events that the samples failed to place, averaged over 10 trials.

      REMEDIES  random period    precise capture  both    both vs. precise
      loads     no clear change  better           better  no clear change
      stores    no clear change  better           better  no clear change
      misses    unmeasured
      A change is clear if it shows in MISPLACED and in more trials than luck would explain (six at least).

      """
    expect skid("run p.bin -e loads -e stores -e misses --period 1 --skid 1")
      == CommandResult { stdout }
    expect skid("explain p.bin again")
      == refusal("`again` isn't an address, a range such as 4-9, or one of the program's labels")
  })
}

test "assemble doesn't replace a source file, its own or another" with scenarios {
  with_examples(() => {
    expect run_command("assemble late.asm -o ./late.asm") == refusal(named_as_assembly)

    write_file("a.asm", "set r1, 7\nhalt\n")
    write_file("b.asm", "nop\nhalt\n")
    expect run_command("assemble a.asm -o b.asm") == refusal(named_as_assembly)

    stdout = """
      address,instruction,instructions_exact,instructions_samples,instructions_estimated
      0,"nop",1,1,1
      1,"halt",1,1,1

      """
    expect skid("run b.asm -e instructions --period 1 --skid 0 --csv") == CommandResult { stdout }
  })
}

test "an output named *.asm is refused even if it's new, or the source is bad" with scenarios {
  with_examples(() => {
    write_file("bad.asm", "frob")
    for source in ["late.asm", "bad.asm", "none"] {
      for out in ["new.asm", "./new.asm", ".asm", "new.bin.asm"] {
        expect run_command("assemble {source} -o {out}") == refusal(named_as_assembly)
        expect read_file_bytes(out.trim_prefix("./")) is none
      }
    }
  })
}

test "a source is refused as its own output, and any other file is replaced" with scenarios {
  with_examples(() => {
    write_file("p.txt", "halt")
    expect run_command("assemble p.txt -o ./p.txt") == refusal("--out would overwrite the source")
    expect read_file("p.txt") == "halt"

    for out in ["old.bin", "old.asm.bin", "old.ASM", "oldasm"] {
      write_file(out, "nop\nnop")
      expect run_command("assemble p.txt -o {out}") == CommandResult {}
      expect read_file_bytes(out) == [0, 0, 0, 0]
    }
  })
}

test "a bad source leaves no output" with scenarios {
  with_examples(() => {
    write_file("bad.asm", "nop\nfrob")
    expect run_command("assemble bad.asm -o out").exit_code == 2 and read_file("out") is none
  })
}
