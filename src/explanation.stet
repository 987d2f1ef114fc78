// Says whose events one place was blamed for, and who was blamed for its own.

part proofs/explanation

import unicode
import ./cells { Row, listing, quantity, says_unmeasured }
import ./counter { Reading }
import ./estimate { Sampled }
import ./events { Event, Step }
import ./history { History }
import ./isa { Address, Program }
import ./ledger { Ledger, Loss, Tallies, Tally }
import ./percentage
import ./places { Place }
import ./session { Outcome }
import ./summary
import ./truth { Truth }

pub fn render(program: Program, outcome: Outcome, top: Size) -> Text {
  proved require outcome.plan.kind is :traced_trial(_)

  :traced_trial(place) = outcome.plan.kind else never
  var sections: List<Text> = ["{summary.render(outcome)}Here: {addresses(place)}.\n", here(outcome)]
  for event in outcome.plan.events {
    found = outcome.ledger(event)
    name = event.name.upper_ascii()
    for (heading, unit, lines) in [
      ("{name} CAME FROM", "samples", sample_lines(program, found.came_from, top)),
      ("{name} WENT TO", "overflows", went_to(program, found, top)),
    ] {
      if not lines.is_empty() { sections.push(breakdown(heading, unit, lines)) }
    }
  }

  sections.join("\n")
}

fn addresses(place: Place) -> Text {
  Place { first, last } = place
  if first == last { "address {first}" } else { "addresses {first} to {last}" }
}

fn here(outcome: Outcome) -> Text {
  var rows = outcome.plan.events.map(event => here_row(outcome, event))
  rows.insert(0, ["HERE", "exact", "estimated", "counted", "overflows", "samples", "own"])
  unicode.format_table(rows, [:left, :right, :right, :right, :right, :right, :right])
}

fn here_row(outcome: Outcome, event: Event) -> Row {
  claim outcome.plan.kind is :traced_trial(traced)
    and shows_place(result, outcome, event, traced, outcome.shown_reading(event))
  claim if outcome.had_a_turn(event) {
    shows_ledger(result, outcome.ledger(event), outcome.shown_reading(event))
  } else {
    says_unmeasured(result, 2)
  }

  (reading, found) = (outcome.shown_reading(event), outcome.ledger(event))
  exact = caused_in(outcome, event, found.place)
  samples = blamed_in(reading, found.place)
  estimated = Sampled(reading, outcome.elapsed_cycles).portion(samples)
  var row: Row = [event.name, exact.with_commas(), estimated.shown()]
  if estimated is :unmeasured { return row }

  proof samples_are_traced(found, reading, event)
  own = own_samples(found)
  row.append([
    found.counted.with_commas(),
    found.overflows.with_commas(),
    samples.with_commas(),
    own.with_commas(),
  ])
  row
}

fn caused_in(outcome: Outcome, event: Event, place: Place) -> Int {
  claim result == history.count_at(outcome.steps, event, place)

  rows = outcome.truth.rows[place.first..=place.last]
  proof truth_adds_up(outcome.truth, outcome.steps, event, place, place.last + 1)
  rows.sum(row => row[Int(event)])
}

fn blamed_in(reading: Reading, place: Place) -> Int {
  claim result == samples_in(reading, place)

  place.sum(address => reading.samples.get(address) else 0)
}

fn own_samples(found: Ledger) -> Int {
  claim result == range_list(found.place.first, found.place.last + 1)
    .sum(at => ledger.samples_at(found.came_from, Address.wrap(at)))

  found.place.sum(address => found.came_from.get(address)?.samples else 0)
}

// The estimate is the one that `run` would make for these samples, and the ledger has no part in
// it.
spec fn shows_place(
  row: [Text],
  outcome: Outcome,
  event: Event,
  place: Place,
  reading: Reading,
) -> Bool {
  row.size >= 3
    and row[0] == event.name
    and row[1] == decimal_with_commas(history.count_at(outcome.steps, event, place))
    and row[2] == estimate.portion_text(reading, outcome.elapsed_cycles, samples_in(reading, place))
}

spec fn shows_ledger(row: [Text], found: Ledger, reading: Reading) -> Bool {
  row.size == 7
    and row[3] == decimal_with_commas(found.counted)
    and row[4] == decimal_with_commas(found.overflows)
    and row[5] == decimal_with_commas(samples_in(reading, found.place))
    and row[6] == decimal_with_commas(own_samples(found))
    and samples_in(reading, found.place) == ledger.total(found.came_from)
}

spec fn samples_in(reading: Reading, place: Place) -> Int {
  range_list(place.first, place.last + 1).sum(at => reading.samples.get(Address.wrap(at)) else 0)
}

// A row of CAME FROM or WENT TO. One for lost overflows has no `held`.
type Line { label: Text, count: Int, held: Int? }

fn went_to(program: Program, found: Ledger, top: Size) -> List<Line> {
  // No overflow is left out or counted twice, whatever `top` is.
  claim if found.pending is none { result.sum(line => line.count) == found.overflows }
  claim sample_lines(program, found.went_to, top).is_prefix_of(result)

  var lines = sample_lines(program, found.went_to, top)
  for done, loss in Loss.all {
    invariant lines.sum(line => line.count)
      == ledger.total(found.went_to) + found.lost[..done].sum()

    count = found.lost[Int(loss)]
    if count > 0 {
      lines.push(Line { label: "lost: {loss.wording}", count, held: none })
    }
  }

  lines
}

fn sample_lines(program: Program, tallies: Tallies, top: Size) -> List<Line> {
  claim result.sum(line => line.count) == ledger.total(tallies)
  claim split_top(tallies, top) is (listed, others)
    and result.size == listed.size + Int(others.size > 0)
    and every at, entry in listed {
      result[at].label == listing(program, entry.key)
        and result[at].count == entry.value.samples
        and result[at].held == entry.value.held
    }

  (listed, others) = split_top(tallies, top)
  var lines = listed.map(entry => Line {
    label: listing(program, entry.key),
    count: entry.value.samples,
    held: entry.value.held,
  })

  if not others.is_empty() {
    lines.push(Line {
      label: quantity(others.size, "other"),
      count: others.sum(entry => entry.value.samples),
      held: others.sum(entry => entry.value.held),
    })
  }

  lines
}

type Entries = List<MapEntry<Address, Tally>>

// Returns the instructions with the most samples, in order, and then all the others.
fn split_top(tallies: Tallies, top: Size) -> (Entries, Entries) {
  claim is_permutation(result.0 + result.1, tallies.entry_list())
  claim result.0.size == min(top, tallies.size)

  var ranked = tallies.entry_list().sorted_by(entry => (-entry.value.samples, entry.key))
  others = ranked.split_off(min(top, ranked.size))
  (ranked, others)
}

fn breakdown(heading: Str, unit: Str, lines: [Line]) -> Text {
  total = lines.sum(line => line.count)
  var rows = lines.map(line => breakdown_row(line, total))
  rows.insert(0, [heading, unit, "share", "held"])
  unicode.format_table(rows, [:left, :right, :right, :right])
}

fn breakdown_row(line: Line, total: Int) -> Row {
  claim result.size >= 3
    and result[0] == line.label
    and result[1] == decimal_with_commas(line.count)

  var row: Row = [line.label, line.count.with_commas(), percentage.of(line.count, total).shown()]
  if line.held is some(held) { row.push(held.with_commas()) }
  row
}
