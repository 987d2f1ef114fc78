// The profiles in `skid run`'s report, and the sentences on who's blamed.

import server/scenarios { CommandResult, write_file }
import ../main { lines_of, skid, with_examples }
import ../printed { table_in }

test "each example blames the instruction that its comment says" with scenarios {
  with_examples(() => {
    late = lines_of("run late.asm -e cycles")
    expect late.has("The samples blame `6: xor r4, r2`, which caused 3.2%.")
    expect late.has("The real leader is `3: div r2, 7`, which caused 77.4%.")

    locked = lines_of("run locked.asm -e misses --period 10")
    expect locked.has("4: load r3, r2 2,000 100.0% ########## 0 0.0%")
    expect locked.has("9: unlock 0 0.0% 2,000 100.0% ##########")

    lockstep = lines_of("run lockstep.asm -e loads --method precise")
    expect lockstep.count(line => line.ends_with("3,333 25.0% ### 0 0.0%")) == 3
    expect lockstep.count(line => line.ends_with("3,333 25.0% ### 13,332 100.0% ##########")) == 1
  })
}

test "a profile says what isn't known, and leaves no event out" with scenarios {
  with_examples(() => {
    lines = lines_of("run lockstep.asm -e cycles -e misses -e loads --top 1 --period 1000000000")
    expect lines.has("2: load r2, 0 1 100.0% ########## no samples")
    expect lines.has("2: load r2, 0 3,333 25.0% ### unmeasured")
    expect lines.has("3 others 9,999 75.0% ######## unmeasured")
  })
}

// The first load's one miss is a lead of 40 cycles, which shows less the longer this runs.
fn two_loads(rounds: Int) -> CommandResult {
  source = """
            nop
            set r1, {rounds}
    again:  load r2, 0
            load r3, 1
            sub r1, 1
            jnz r1, again
            halt
    """
  write_file("p.asm", source)
  skid("run p.asm -e cycles --period 1 --skid 1 --trials 1", limit: 250_000)
}

test "no real leader is named if it would be shown as no worse" with scenarios {
  with_examples(() => {
    lines = table_in(two_loads(60_000).stdout, "CYCLES")
    expect lines.has("2: load r2, 0 120,040 33.3% ### 0 0.0%")
    expect lines.has("3: load r3, 1 120,000 33.3% ### 180,032 50.0% #####")
    expect not lines.any(line => line.contains("which caused"))
  })
}

test "a real leader is named if it leads by a tenth of a point" with scenarios {
  with_examples(() => {
    lines = table_in(two_loads(5000).stdout, "CYCLES")
    expect lines.has("The samples blame `3: load r3, 1`, which caused 33.3%.")
    expect lines.has("The real leader is `2: load r2, 0`, which caused 33.4%.")
  })
}

test "a lead of a few cycles in the lockstep example isn't a mistake" with scenarios {
  with_examples(() => {
    lines = lines_of("run lockstep.asm -e cycles --skid 0", limit: 2_000_000)
    expect lines[0].starts_with("The program halted")
    expect not lines.any(line => line.contains("which caused"))
  })
}

const hidden_lead_report: Str = embed "reports/hidden_lead.txt"
const visible_lead_report: Str = embed "reports/visible_lead.txt"

test "the reports of the two close leads are as recorded, line for line" with scenarios {
  with_examples(() => {
    expect two_loads(60_000) == CommandResult { stdout: hidden_lead_report }
    expect two_loads(5000) == CommandResult { stdout: visible_lead_report }
  })
}
