import ./assembly
import ./counter { Interval, Sampling }
import ./printed { table_in }
import ./report
import ./scenes { Limit, Scene, program_from }
import ./session { Plan }

fn explained(program: Program, plan: Plan, place: Place, top: Size) -> Text {
  render(program, session.run(program, Plan { ..plan, kind: :traced_trial(place) }), top)
}

fn place_in(program: Program, ends: (u8, u8)) -> Place {
  (a, b) = (Address(ends.0 % program.size), Address(ends.1 % program.size))
  Place { first: min(a, b), last: max(a, b) }
}

fn number(cell: Str) -> Int {
  cell.replace(",", "").to_int() else panic("{cell} isn't a number")
}

// Reads back the rows of CAME FROM or WENT TO, and checks their shares.
fn lines_in(text: Str, heading: Str) -> List<Line> {
  rows = table_in(text, heading)
  if rows.is_empty() { return [] }

  shown = rows[1..].map(row => {
    cells = row.words().list()
    share = cells.find_where(cell => cell.ends_with("%")) else panic("{row} has no share")
    held = cells.get(share + 1).map(cell => number(cell))
    line = Line { label: cells[..share - 1].join(" "), count: number(cells[share - 1]), held }
    (line, cells[share].trim_suffix("%").to_float() else panic("{row}"))
  })

  total = shown.sum(((line, _)) => line.count)
  for (line, share) in shown {
    expect line.count > 0 and (share - 100.0 * F64(line.count) / F64(total)).abs() < 0.0501
  }

  shown.map(((line, _)) => line)
}

fn total_of(lines: [Line]) -> Int { lines.sum(line => line.count) }

fn address_of(line: Line) -> Address? { Address.of(try line.label.cut(':').0.to_int()) }

test "an explanation agrees with run's report, and its tables with its HERE row" (
  scene: Scene,
  ends: (u8, u8),
) {
  (program, plan) = (program_from(scene.seed), scene.plan())
  place = place_in(program, ends)
  text = explained(program, plan, place, program.size)
  outcome = session.run(program, plan)
  run_text = report.render(program, outcome, 0)
  expect text.lines()[..2] == run_text.lines()[..2]

  for at, event in plan.events {
    reading = outcome.trials(scene.method, event)[0]
    var exact = 0, samples = 0
    for address in place.first..=place.last {
      exact += outcome.truth.count(event, address)
      samples += reading.samples.get(address) else 0
    }

    came = lines_in(text, "{event.name.upper_ascii()} CAME FROM")
    went = lines_in(text, "{event.name.upper_ascii()} WENT TO")
    row = table_in(text, "HERE")[1 + at]
    run_cells = table_in(run_text, "TOTALS")[1 + at].words().list()
    if run_cells[2] == "unmeasured" {
      expect row == "{event.name} {exact.with_commas()} unmeasured"
      expect came.is_empty() and went.is_empty()
      continue
    }

    (whole, all_samples) = (number(run_cells[2]), number(run_cells[5]))
    estimated = if all_samples == 0 {
      "no samples"
    } else {
      ((2 * whole * samples + all_samples) / (2 * all_samples)).with_commas()
    }

    start = "{event.name} {exact.with_commas()} {estimated} "
    expect row.starts_with(start)
    [counted, overflows, shown_samples, own] =
      row.trim_prefix(start).words().map(cell => number(cell))[..] else panic("{row}")
    expect overflows <= counted <= exact and (plan.events.size > 2 or counted == exact)
    expect shown_samples == samples and total_of(came) == samples and total_of(went) == overflows
    for lines in [came, went] {
      inside = lines.filter(line => address_of(line) is some(address) and place.has(address))
      expect total_of(inside) == own
    }

    if scene.method.is_precise { expect came == went and came.all(line => line.held == 0) }
  }
}

test "the instructions' explanations agree with each other, and add up to run's totals" (
  scene: Scene,
) {
  program = program_from(scene.seed)
  plan = Plan {
    ..scene.plan(),
    events: [:cycles, :instructions, :branches],
    limit: scene.limit / 5,
  }

  var came = Map<(Address, Address), (Int, Int?)>()
  var went = Map<(Address, Address), (Int, Int?)>()
  var lost = 0
  for at in 0..program.size {
    address = Address(at)
    text = explained(program, plan, Place { first: address, last: address }, program.size)
    for line in lines_in(text, "CYCLES CAME FROM") {
      cause = address_of(line) else panic("{line.label}")
      expect line.label == "{cause}: {assembly.disassemble(program[cause])}"
      came[(cause, address)] = (line.count, line.held)
    }

    for line in lines_in(text, "CYCLES WENT TO") {
      if address_of(line) is some(blamed) {
        went[(address, blamed)] = (line.count, line.held)
      } else {
        lost += line.count
      }
    }
  }

  outcome = session.run(program, plan)
  reading = outcome.trials(scene.method, :cycles)[0]
  expect came == went
  expect came.values().sum(pair => pair.0) == reading.sample_count() and lost == reading.lost
}

fn lines_for(top: Size) -> List<Text> {
  tallies = Map.of_pairs(
    [(9, 2, 1), (4, 2, 2), (7, 5, 0), (0, 1, 1)].map(
      ((address, samples, held)) => (Address(address), Tally { samples, held })
    )
  )
  lines = sample_lines(assembly.assemble("nop\n".repeat(10)).program, tallies, top)
  lines.map(line => "{line.label} {line.count} {line.held else -1}")
}

test lines_for {
  0 => ["4 others 10 4"]
  2 => ["7: nop 5 0", "4: nop 2 2", "2 others 3 2"]
  3 => ["7: nop 5 0", "4: nop 2 2", "9: nop 2 1", "1 other 1 1"]
  4 => ["7: nop 5 0", "4: nop 2 2", "9: nop 2 1", "0: nop 1 1"]
}

test "no program, place or setting stops the explanation" (
  seed: Int,
  slice_cycles: Interval,
  sampling: Sampling,
  limit: Limit,
  ends: (u8, u8),
  top: Size,
) {
  program = program_from(seed)
  kind: session.Kind = :traced_trial(place_in(program, ends))
  plan = Plan { kind, events: copy Event.all, slice_cycles, sampling, limit }
  expect table_in(render(program, session.run(program, plan), top), "HERE").size == 8
}
