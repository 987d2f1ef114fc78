// The report's table for one event's profile, and the sentences below it on who's blamed.

import unicode
import ./cells { Row, listing, quantity, says_unmeasured }
import ./comparison { Comparison, Suspect }
import ./counter { Reading }
import ./estimate
import ./events { Event }
import ./isa { Program }
import ./percentage
import ./session { Outcome }

const bar_width = 10

pub fn render(program: Program, outcome: Outcome, event: Event, top_count: Size) -> Text {
  var rows = profile_rows(program, outcome, event, top_count)
  rows.insert(0, [event.name.upper_ascii(), "exact", "", "", "sampled"])
  table_text = unicode.format_table(rows, [:left, :right, :right, :left, :right, :right, :left])

  compared = Comparison(outcome.truth, event, outcome.shown_reading(event))
  mistake = compared.mistake() else return table_text
  table_text
    + "The samples blame {role(program, mistake.blamed, compared)}.\n"
    + "The real leader is {role(program, mistake.culprit, compared)}.\n"
}

fn profile_rows(program: Program, outcome: Outcome, event: Event, top_count: Size) -> List<Row> {
  spec shown = outcome.shown_reading(event)
  claim Comparison(outcome.truth, event, shown).split_top(top_count) is (top, others)
    and result.size == top.size + Int(others.size > 0)
    and (every at, suspect in top {
      shows_portion(result[at], outcome, event, shown, [suspect])
        and result[at][0] == listing(program, suspect.address)
    })
    and (others.size == 0 or shows_portion(result[top.size], outcome, event, shown, others))
  claim if not outcome.had_a_turn(event) {
    every row in result { says_unmeasured(row, 4) }
  }

  reading = outcome.shown_reading(event)
  compared = Comparison(outcome.truth, event, reading)
  (top, others) = compared.split_top(top_count)
  proof permutation_all(
    top + others,
    compared.suspects,
    suspect => suspect.is_from(outcome.truth, event, reading),
  )
  prove every suspect in top { suspect.is_from(outcome.truth, event, reading) }
  prove every suspect in others { suspect.is_from(outcome.truth, event, reading) }

  var rows = top.map(
    suspect => profile_row(
      listing(program, suspect.address),
      [suspect],
      compared,
      reading,
      outcome.elapsed_cycles,
    )
  )
  if not others.is_empty() {
    rows.push(
      profile_row(quantity(others.size, "other"), others, compared, reading, outcome.elapsed_cycles)
    )
  }

  rows
}

// The truth decides which instructions get a row, and has no other part in the estimate.
spec fn shows_portion(
  row: [Text],
  outcome: Outcome,
  event: Event,
  reading: Reading,
  group: [Suspect],
) -> Bool {
  row.size >= 5
    and (every suspect in group { suspect.is_from(outcome.truth, event, reading) })
    and row[1] == decimal_with_commas(group.sum(suspect => suspect.caused))
    and row[4] == estimate.portion_text(
      reading,
      outcome.elapsed_cycles,
      group.sum(suspect => suspect.samples),
    )
}

fn profile_row(
  label: Str,
  group: [Suspect],
  compared: Comparison,
  reading: Reading,
  elapsed_cycles: Int,
) -> Row {
  claim result.size == (if compared.total_samples > 0 { 7 } else { 5 }) and result[0] == label
  claim result[1] == decimal_with_commas(group.sum(suspect => suspect.caused))
  claim result[4]
    == estimate.portion_text(reading, elapsed_cycles, group.sum(suspect => suspect.samples))

  caused = group.sum(suspect => suspect.caused)
  samples = group.sum(suspect => suspect.samples)
  var row: Row = [label, caused.with_commas()]
  row.append(share_cells(caused, compared.total_caused))
  row.push(estimate.portion(reading, elapsed_cycles, samples).shown())
  if compared.total_samples > 0 { row.append(share_cells(samples, compared.total_samples)) }
  row
}

fn role(program: Program, suspect: Suspect, compared: Comparison) -> Text {
  caused = compared.caused_by(suspect).shown()
  "`{listing(program, suspect.address).trim()}`, which caused {caused}"
}

fn share_cells(part: Int, whole: Int) -> List<Text> {
  width = bar_width.mul_div(part, whole, :half_up) else panic("a share is part of a whole")
  [percentage.of(part, whole).shown(), "#".repeat(width)]
}
