// Writes the report's profiles as CSV, with a row for every instruction.

import ./assembly
import ./cells { Row }
import ./counter { Reading }
import ./estimate
import ./events { Event }
import ./isa { Address, Program }
import ./profiles { Profile, Suspect }
import ./session { Outcome }

pub fn render(program: Program, outcome: Outcome) -> Text {
  var text = line(header(outcome.plan.events))
  for row in rows(program, outcome) { text.add(line(row)) }
  text
}

fn line(row: Row) -> Text { row.join(",") + "\n" }

fn header(chosen: [Event]) -> Row {
  claim result.size == 2 + 3 * chosen.size

  var row: Row = ["address", "instruction"]
  for event in chosen {
    row.append(["{event.name}_exact", "{event.name}_samples", "{event.name}_estimated"])
  }

  row
}

fn rows(program: Program, outcome: Outcome) -> List<Row> {
  claim result.size == program.size
  claim every address, row in result {
    row.size == header(outcome.plan.events).size and row[0] == signed_decimal(address)
  }

  claim every address, row in result {
    every at, event in outcome.plan.events {
      reading = outcome.shown_reading(event)
      shows_event(row[2 + 3 * at..5 + 3 * at], outcome, event, reading, Address.wrap(address))
    }
  }

  profiles = outcome.plan.events.map(event => Profile(outcome, event))
  List.filled_by(program.size, at => instruction_row(program, Address(at), outcome, profiles))
}

fn instruction_row(
  program: Program,
  address: Address,
  outcome: Outcome,
  profiles: [Profile],
) -> Row {
  proved require every profile in profiles { profile.is_from(outcome) }

  claim result.size == 2 + 3 * profiles.size and result[0] == signed_decimal(address)
  claim every at, profile in profiles {
    shows_event(
      result[2 + 3 * at..5 + 3 * at],
      outcome,
      profile.event,
      profile.sampled.reading,
      address,
    )
  }

  // Assembly has no quotes of its own to escape.
  var row: Row = ["{address}", "\"{assembly.disassemble(program[address])}\""]
  for profile in profiles { row.append(event_cells(outcome, profile, address)) }
  row
}

// The numbers are the ones that the report's rows are proved to show.
spec fn shows_event(
  cells: [Text],
  outcome: Outcome,
  event: Event,
  reading: Reading,
  address: Address,
) -> Bool {
  samples = reading.samples.get(address) else 0
  cells.size == 3
    and address < outcome.truth.rows.size
    and cells[0] == signed_decimal(outcome.truth.rows[address][Int(event)])
    and if not outcome.had_a_turn(event) {
      cells[1] == "unmeasured" and cells[2] == "unmeasured"
    } else if reading.samples.values().sum() == 0 {
      cells[1] == "0" and cells[2] == ""
    } else {
      reading.cycles_on > 0
        and reading.samples.values().sum() > 0
        and cells[1] == signed_decimal(samples)
        and cells[2]
          == signed_decimal(estimate.portion_count(reading, outcome.elapsed_cycles, samples))
    }
}

fn event_cells(outcome: Outcome, profile: Profile, address: Address) -> List<Text> {
  proved require profile.is_from(outcome)

  claim shows_event(result, outcome, profile.event, profile.sampled.reading, address)

  Suspect { caused, samples, .. } = profile.at(address)
  match profile.sampled.portion(samples) {
    :about(count) => ["{caused}", "{samples}", "{count}"]
    :no_samples => ["{caused}", "0", ""]

    // A 0 or a blank would be charted as an event that was watched and didn't happen.
    :unmeasured => ["{caused}", "unmeasured", "unmeasured"]
  }
}
