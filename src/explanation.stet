// Says whose events one place was blamed for, and who was blamed for its own.

import unicode
import ./counter { Reading }
import ./estimate
import ./events { Event }
import ./ledger { Ledger }
import ./places { Place }
import ./report { Row }
import ./session { Focus, Outcome, Plan }

// The outcome comes from a plan with this focus.
pub fn render(plan: Plan, focus: Focus, outcome: Outcome) -> Text {
  sections: List<Text> = [
    "{report.summary(plan, outcome, focus.method)}Here: {addresses(focus.place)}.\n",
    here(plan, focus, outcome),
  ]
  sections.join("\n")
}

fn addresses(place: Place) -> Text {
  Place { first, last } = place
  if first == last { "address {first}" } else { "addresses {first} to {last}" }
}

fn here(plan: Plan, focus: Focus, outcome: Outcome) -> Text {
  var rows = plan.events.map(
    event => here_row(
      outcome,
      event,
      outcome.trials(focus.method, event)[0],
      outcome.ledgers[event],
    )
  )
  rows.insert(0, ["HERE", "exact", "estimated", "counted", "overflows", "samples", "own"])
  unicode.format_table(rows, [:left, :right, :right, :right, :right, :right, :right])
}

fn here_row(outcome: Outcome, event: Event, reading: Reading, found: Ledger) -> Row {
  place = found.place
  exact = place.sum(address => outcome.truth.count(event, address))
  samples = place.sum(address => reading.samples.get(address) else 0)
  estimated = estimate.portion(reading, outcome.elapsed_cycles, samples)
  var row: Row = [event.name, exact.with_commas(), estimated.shown()]
  if estimated is :unmeasured { return row }

  own = place.sum(address => found.came_from.get(address)?.samples else 0)
  row.append([found.counted, found.overflows, samples, own].map(count => count.with_commas()))
  row
}
