import ./assembly
import ./counter { Interval, Sampling }
import ./cpu
import ./events { Event, Step }
import ./printed { plain_cells, table_in }
import ./scenes { Limit, Scene, program_from }
import ./session { Plan }

// Each event starts its first turn at a tick of its own, so that's all that has to be counted.
fn events_with_a_turn(steps: [Step], slice: Int) -> Int {
  var reached = 0, ticks = 0, since_tick = 0
  for step in steps {
    reached = 2 + ticks
    since_tick += step.count(:cycles)
    if since_tick >= slice and not step.is_locked { (ticks, since_tick) = (ticks + 1, 0) }
  }

  reached
}

fn rounded(numerator: Int, denominator: Int) -> Int { (numerator + denominator / 2) / denominator }

test "the printed report is true of any program" (scene: Scene) {
  (program, plan) = (program_from(scene.seed), scene.plan())
  outcome = session.run(program, plan)
  report = render(program, outcome, program.size)

  var processor = cpu.Cpu(), steps = List<Step>()
  _ = processor.run(program, scene.limit, edit steps)
  elapsed = steps.sum(step => Int(step.count(:cycles)))

  for place, event in plan.events {
    exact = steps.sum(step => Int(step.count(event)))
    total_line = table_in(report, "TOTALS")[1 + place]
    profile_lines = table_in(report, event.name.upper_ascii())
    expect profile_lines.is_empty() == (exact == 0)

    had_a_turn = place < events_with_a_turn(steps, scene.slice)
    for heading in ["MISPLACED", "REMEDIES"] {
      expect (table_in(report, heading)[1 + place] == "{event.name} unmeasured") == not had_a_turn
    }

    reading = outcome.trials(scene.method, event)[0]
    whole = if had_a_turn { rounded(reading.counted * elapsed, reading.cycles_on) } else { 0 }
    if had_a_turn {
      expect total_line.starts_with("{event.name} {exact.with_commas()} {whole.with_commas()} ")
      expect total_line.ends_with(
        "% {reading.sample_count().with_commas()} {reading.lost.with_commas()}"
      )
    } else {
      expect total_line == "{event.name} {exact.with_commas()} unmeasured"
    }

    for address, instruction in program {
      caused = steps.filter(step => step.address == address).sum(step => Int(step.count(event)))
      samples = reading.samples.get(u16(address)) else 0
      label = "{address}: {assembly.disassemble(instruction)} "
      line = profile_lines.first_where(found => found.starts_with(label))
      expect (line is not none) == (caused > 0 or samples > 0)

      cells = plain_cells(line else continue, label)
      estimated = if not had_a_turn {
        "unmeasured"
      } else if reading.samples.is_empty() {
        "no samples"
      } else {
        rounded(whole * samples, reading.sample_count()).with_commas()
      }

      expect cells.join(" ") == "{caused.with_commas()} {estimated}"
    }
  }
}

test "no program or setting stops the report" (
  seed: Int,
  slice_cycles: Interval,
  sampling: Sampling,
  limit: Limit,
  top: Size,
) {
  program = program_from(seed)
  plan = Plan { kind: :every_trial(1), events: copy Event.all, slice_cycles, sampling, limit }
  expect table_in(render(program, session.run(program, plan), top), "TOTALS").size == 8
}
