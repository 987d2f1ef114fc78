// The report's TOTALS table, which sets each event's estimated total beside its exact one.

import unicode
import ./cells { Row, says_unmeasured }
import ./counter { Reading }
import ./estimate
import ./events { Event }
import ./percentage
import ./profiles { Profile }
import ./session { Outcome }

pub fn render(outcome: Outcome) -> Text {
  var rows = totals_rows(outcome)
  rows.insert(0, ["TOTALS", "exact", "estimated", "error", "on a counter", "samples", "lost"])
  unicode.format_table(rows, [:left, :right, :right, :right, :right, :right, :right])
}

fn totals_rows(outcome: Outcome) -> List<Row> {
  claim result.size == outcome.plan.events.size
  claim every at, event in outcome.plan.events {
    shows_total(result[at], outcome, event, outcome.shown_reading(event))
  }

  outcome.plan.events.map(event => totals_row(outcome, event))
}

spec fn shows_total(row: [Text], outcome: Outcome, event: Event, reading: Reading) -> Bool {
  row.size >= 3
    and row[0] == event.name
    and row[1] == decimal_with_commas(events.count_in(outcome.steps, event))
    and row[2] == estimate.total_text(reading, outcome.elapsed_cycles)
    and if outcome.had_a_turn(event) {
      row.size == 7
        and row[5] == decimal_with_commas(reading.samples.values().sum())
        and row[6] == decimal_with_commas(reading.lost)
    } else {
      says_unmeasured(row, 2)
    }
}

fn totals_row(outcome: Outcome, event: Event) -> Row {
  claim shows_total(result, outcome, event, outcome.shown_reading(event))

  Profile { total_caused, sampled, .. } = Profile(outcome, event)
  var row: Row = [event.name, total_caused.with_commas(), sampled.total.shown()]
  if sampled.total is :about(count) {
    row.append([
      relative_error(count, total_caused),
      percentage.of(sampled.reading.cycles_on, sampled.elapsed_cycles).shown(),
      sampled.sample_count.with_commas(),
      sampled.reading.lost.with_commas(),
    ])
  }

  row
}

fn relative_error(estimated: Int, exact: Int) -> Text {
  if estimated == exact { return "none" }
  sign = if estimated > exact { "+" } else { "-" }
  "{sign}{percentage.of((estimated - exact).abs(), exact).shown()}"
}
