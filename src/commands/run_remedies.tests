// MISPLACED and REMEDIES in `skid run`'s report.

import server/scenarios { CommandResult, write_file }
import ../main { lines_of, skid, with_examples }
import ../printed { table_in }

test "precise capture cures skid, and a random period cures lockstep" with scenarios {
  with_examples(() => {
    late = lines_of("run late.asm -e branches --period 20")
    expect late.has("branches 100.0% 100.0% 0.0% 0.0%")
    expect late.has("branches no clear change better better no clear change")

    lockstep = lines_of("run lockstep.asm -e loads --period 100 --skid 0")
    expect lockstep.any(line => line.starts_with("loads 75.0% "))
    expect lockstep.has("loads better no clear change better better")
  })
}

test "a cure needs six trials, and the chosen method's samples decide who's blamed" with scenarios {
  with_examples(() => {
    five = lines_of("run late.asm -e branches --period 20 --trials 5")
    expect five.has("branches no clear change no clear change no clear change no clear change")
    for trials in [6, 11] {
      lines = lines_of("run late.asm -e branches --period 20 --trials {trials} --method precise")
      expect lines.has("branches no clear change better better no clear change")
      expect lines.any(line => line.ends_with("averaged over {trials} trials."))
      expect not lines.any(line => line.starts_with("The samples blame"))
    }
  })
}

test "a result that only just passes the sign test is reported" with scenarios {
  with_examples(() => {
    // A random period loses 13 of these trials and wins 4. Luck is that uneven 4.9% of the time.
    lines = lines_of("run late.asm --slice 1000 --trials 17 --seed 25")
    expect lines.has("cycles worse better better worse")
  })
}

test "a remedy that gains exactly one percentage point wins its trials" with scenarios {
  with_examples(() => {
    // Of the 100 loads, only the one in the locked section is misplaced.
    source = """
      set r1, 97
      first: load r2, 0
      sub r1, 1
      jnz r1, first
      set r1, 3
      lock
      second: load r2, 0
      unlock
      sub r1, 1
      jnz r1, second
      halt
      """
    write_file("point.asm", source)
    lines = lines_of("run point.asm -e loads --period 1 --skid 0")
    expect lines.has("loads 1.0% 1.0% 0.0% 0.0%")
    expect lines.has("loads no clear change better better no clear change")
  })
}

test "a remedy is judged even if only it got samples" with scenarios {
  with_examples(() => {
    lines = lines_of("run late.asm -e branches --period 20 --skid 30000")
    expect lines.has("branches 100.0% 100.0% 0.0% 0.0%")
  })
}

test "no remedy is judged without samples" with scenarios {
  with_examples(() => {
    lines = lines_of("run lockstep.asm -e stores -e misses -e loads --period 1000000000")
    for line in ["stores no events", "misses no samples", "loads unmeasured"] {
      expect lines.count(found => found == line) == 2
    }
  })
}

fn many_small_wins() -> CommandResult {
  source = """
            set r1, 10000
    again:  div r2, 3
            nop
            sub r1, 1
            jnz r1, again
            halt
    """
  write_file("p.asm", source)
  options = "--period 3 --slice 200 --trials 100"
  skid("run p.asm {options}", limit: 50_000)
}

test "a remedy that wins most trials but raises the average error isn't better" with scenarios {
  with_examples(() => {
    // The sign test alone would call a random period better, in the first column.
    report = many_small_wins().stdout
    expect table_in(report, "MISPLACED").has("cycles 62.9% 85.6% 7.4% 0.2%")
    expect table_in(report, "REMEDIES").has("cycles no clear change better better better")
  })
}

fn many_small_losses() -> CommandResult {
  source = """
            set r1, 10000
    again:  mul r3, 3
            store r4, 1
            load r4, r1
            sub r1, 1
            jnz r1, again
            halt
    """
  write_file("p.asm", source)
  options =
    "-e cycles -e instructions -e branches -e loads --period 30 --slice 10 --trials 100 --top 0"
  skid("run p.asm {options}", limit: 60_000)
}

test "a remedy that loses most trials but lowers the average error isn't worse" with scenarios {
  with_examples(() => {
    // The sign test alone would call precise capture worse, in the second column.
    report = many_small_losses().stdout
    expect table_in(report, "MISPLACED").has("instructions 25.3% 3.8% 21.9% 2.8%")
    expect table_in(report, "REMEDIES").has("instructions better no clear change better better")
  })
}

fn equal_averages() -> CommandResult {
  source = """
            set r1, 300
    again:  load r4, r1
            nop
            load r4, r1
            sub r1, 1
            jnz r1, again
            halt
    """
  write_file("p.asm", source)
  options =
    "-e cycles -e loads -e instructions -e branches --period 10 --slice 10 --trials 100 --top 0"
  skid("run p.asm {options}", limit: 2000)
}

test "a change that doesn't show in MISPLACED isn't clear" with scenarios {
  with_examples(() => {
    // The sign test alone would call precise capture better, but it prints as plain does.
    report = equal_averages().stdout
    expect table_in(report, "MISPLACED").has("instructions 58.6% 11.4% 58.6% 10.3%")
    expect table_in(report, "REMEDIES").has("instructions better no clear change better better")
  })
}

const many_small_wins_report: Str = embed "reports/many_small_wins.txt"
const many_small_losses_report: Str = embed "reports/many_small_losses.txt"
const equal_averages_report: Str = embed "reports/equal_averages.txt"

test "the reports of the three overruled sign tests are as recorded, line for line" with scenarios {
  with_examples(() => {
    expect many_small_wins() == CommandResult { stdout: many_small_wins_report }
    expect many_small_losses() == CommandResult { stdout: many_small_losses_report }
    expect equal_averages() == CommandResult { stdout: equal_averages_report }
  })
}
