import csv
import ./counter { Interval, Sampling }
import ./printed { plain_cells, table_in }
import ./report
import ./scenes { Limit, Scene, program_from }
import ./session { Plan }

// Reads the CSV back with the library's reader. It comes from a single trial, as it does in main.
fn records_of(program: Program, plan: Plan) -> List<Row> {
  text = render(program, session.run(program, Plan { ..plan, kind: :shown_trial }))
  expect text.ends_with("\n") and text.count("\n") == 1 + program.size
  expect text.count("\"") == 2 * program.size
  csv.rows(text, ',')
}

// Returns the report's cells as the CSV would write them.
fn without_commas(cells: [Text]) -> List<Text> { cells.map(cell => cell.replace(",", "")) }

test "the CSV agrees with the printed report" (scene: Scene) {
  (program, plan) = (program_from(scene.seed), scene.plan())
  outcome = session.run(program, plan)
  report_text = report.render(program, outcome, program.size)
  records = records_of(program, plan)

  for place, event in plan.events {
    column = 2 + 3 * place
    expect records[0][column..column + 3]
      == ["{event.name}_exact", "{event.name}_samples", "{event.name}_estimated"]

    totals = without_commas(plain_cells(table_in(report_text, "TOTALS")[1 + place], event.name))
    is_measured = totals[1] != "unmeasured"
    has_samples = is_measured and totals[totals.size - 2] != "0"
    profile_lines = table_in(report_text, event.name.upper_ascii())
    reading = outcome.trials(scene.method, event)[0]

    for at, record in records[1..] {
      [exact, samples, estimated] = record[column..column + 3] else panic("that's three cells")
      label = "{record[0]}: {record[1]} "

      // The report leaves out an instruction that caused nothing and wasn't blamed.
      shown = profile_lines
          .first_where(found => found.starts_with(label))
          .map(found => without_commas(plain_cells(found, label)))
        else ["0", "0"]
      expect exact == shown[0]
      if is_measured {
        expect samples == "{reading.samples.get(Address(at)) else 0}"
        expect estimated == if has_samples { shown[1] } else { "" }
      } else {
        expect samples == "unmeasured" and estimated == "unmeasured"
      }
    }

    expect "{column_sum(records, column)}" == totals[0]
    if is_measured {
      expect "{column_sum(records, column + 1)}" == totals[totals.size - 2]
    }
  }
}

fn column_sum(records: [Row], column: Int) -> Int {
  records[1..].sum(record => record[column].to_int() else panic("{record} has no number"))
}

test "any program and setting gives each instruction one row, as wide as the header" (
  seed: Int,
  slice_cycles: Interval,
  sampling: Sampling,
  limit: Limit,
) {
  program = program_from(seed)
  plan = Plan { kind: :shown_trial, events: copy Event.all, slice_cycles, sampling, limit }
  records = records_of(program, plan)
  expect records.size == 1 + program.size and records.all(record => record.size == 23)
  for address, instruction in program {
    expect records[1 + address][..2] == ["{address}", assembly.disassemble(instruction)]
  }
}
