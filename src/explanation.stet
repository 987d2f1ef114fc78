// Says whose events one place was blamed for, and who was blamed for its own.

import unicode
import ./counter { Reading }
import ./estimate
import ./events { Event }
import ./isa { Address, Program }
import ./ledger { Ledger, Loss, Tallies, Tally }
import ./places { Place }
import ./report { Row }
import ./session { Focus, Outcome, Plan }

// The outcome comes from a plan with this focus.
pub fn render(program: Program, plan: Plan, focus: Focus, outcome: Outcome, top: Size) -> Text {
  var sections: List<Text> = [
    "{report.summary(plan, outcome, focus.method)}Here: {addresses(focus.place)}.\n",
    here(plan, focus, outcome),
  ]
  for event in plan.events {
    found = outcome.ledgers[event]
    name = event.name.upper_ascii()
    for (heading, unit, lines) in [
      ("{name} CAME FROM", "samples", sample_lines(program, found.came_from, top)),
      ("{name} WENT TO", "overflows", went_to(program, found, top)),
    ] {
      if not lines.is_empty() { sections.push(breakdown(heading, unit, lines)) }
    }
  }

  sections.join("\n")
}

fn addresses(place: Place) -> Text {
  Place { first, last } = place
  if first == last { "address {first}" } else { "addresses {first} to {last}" }
}

fn here(plan: Plan, focus: Focus, outcome: Outcome) -> Text {
  var rows = plan.events.map(
    event => here_row(
      outcome,
      event,
      outcome.trials(focus.method, event)[0],
      outcome.ledgers[event],
    )
  )
  rows.insert(0, ["HERE", "exact", "estimated", "counted", "overflows", "samples", "own"])
  unicode.format_table(rows, [:left, :right, :right, :right, :right, :right, :right])
}

fn here_row(outcome: Outcome, event: Event, reading: Reading, found: Ledger) -> Row {
  place = found.place
  exact = place.sum(address => outcome.truth.count(event, address))
  samples = place.sum(address => reading.samples.get(address) else 0)
  estimated = estimate.portion(reading, outcome.elapsed_cycles, samples)
  var row: Row = [event.name, exact.with_commas(), estimated.shown()]
  if estimated is :unmeasured { return row }

  own = place.sum(address => found.came_from.get(address)?.samples else 0)
  row.append([found.counted, found.overflows, samples, own].map(count => count.with_commas()))
  row
}

// A row of CAME FROM or WENT TO. One for lost overflows has no `held`.
type Line { label: Text, count: Int, held: Int? }

fn went_to(program: Program, found: Ledger, top: Size) -> List<Line> {
  var lines = sample_lines(program, found.went_to, top)
  for loss in Loss.all {
    count = found.lost[Int(loss)]
    if count > 0 {
      lines.push(Line { label: "lost: {loss.wording}", count, held: none })
    }
  }

  lines
}

fn sample_lines(program: Program, tallies: Tallies, top: Size) -> List<Line> {
  var ranked = tallies.entry_list().sorted_by(entry => (-entry.value.samples, entry.key))
  others = ranked.split_off(min(top, ranked.size))
  var lines = ranked.map(entry => Line {
    label: report.listing(program, entry.key),
    count: entry.value.samples,
    held: entry.value.held,
  })

  if not others.is_empty() {
    lines.push(Line {
      label: report.quantity(others.size, "other"),
      count: others.sum(entry => entry.value.samples),
      held: others.sum(entry => entry.value.held),
    })
  }

  lines
}

fn breakdown(heading: Str, unit: Str, lines: [Line]) -> Text {
  total = lines.sum(line => line.count)
  var rows = lines.map(line => breakdown_row(line, total))
  rows.insert(0, [heading, unit, "share", "held"])
  unicode.format_table(rows, [:left, :right, :right, :right])
}

fn breakdown_row(line: Line, total: Int) -> Row {
  var row: Row = [line.label, line.count.with_commas(), report.percent(line.count, total)]
  if line.held is some(held) { row.push(held.with_commas()) }
  row
}
