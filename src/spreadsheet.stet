// Writes the report's profiles as CSV, with a row for every instruction.

import ./assembly
import ./counter { Method, Reading }
import ./estimate { Estimate }
import ./events { Event }
import ./isa { Address, Program }
import ./report { Row }
import ./session { Outcome }

// The profiles are those of this method's first trial, as in the report.
pub fn render(program: Program, chosen: [Event], outcome: Outcome, method: Method) -> Text {
  var text = line(header(chosen))
  for row in rows(program, chosen, outcome, method) { text.add(line(row)) }
  text
}

fn line(row: Row) -> Text { row.join(",") + "\n" }

fn header(chosen: [Event]) -> Row {
  var row: Row = ["address", "instruction"]
  for event in chosen {
    row.append(["{event.name}_exact", "{event.name}_samples", "{event.name}_estimated"])
  }

  row
}

// What all of an event's rows have in common.
type Profile { event: Event, reading: read Reading, total: Estimate, sample_count: Int }

fn profile_of(outcome: Outcome, method: Method, event: Event) -> Profile {
  reading = outcome.trials(method, event)[0]
  total = estimate.total(reading, outcome.elapsed_cycles)
  Profile { event, reading, total, sample_count: reading.sample_count() }
}

fn rows(program: Program, chosen: [Event], outcome: Outcome, method: Method) -> List<Row> {
  profiles = chosen.map(event => profile_of(outcome, method, event))
  List.filled_by(program.size, at => instruction_row(program, Address(at), outcome, profiles))
}

fn instruction_row(
  program: Program,
  address: Address,
  outcome: Outcome,
  profiles: [Profile],
) -> Row {
  // Assembly has no quotes of its own to escape.
  var row: Row = ["{address}", "\"{assembly.disassemble(program[address])}\""]
  for profile in profiles { row.append(event_cells(outcome, profile, address)) }
  row
}

fn event_cells(outcome: Outcome, profile: Profile, address: Address) -> List<Text> {
  exact = outcome.truth.count(profile.event, address)
  samples = profile.reading.samples.get(address) else 0
  match profile.total.share(samples, profile.sample_count) {
    :about(count) => ["{exact}", "{samples}", "{count}"]
    :no_samples => ["{exact}", "{samples}", ""]

    // A 0 or a blank would be charted as an event that was watched and didn't happen.
    :unmeasured => ["{exact}", "unmeasured", "unmeasured"]
  }
}
