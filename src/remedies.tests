import ./counter { Reading }
import ./printed { table_in }
import ./scenes { Scene, program_from }
import ./session { Plan }

// Half of the total difference between the two profiles' shares.
fn misplaced(outcome: Outcome, event: Event, reading: Reading) -> F64 {
  if reading.samples.is_empty() { return 1.0 }
  differences = List.filled_by(outcome.truth.rows.size, at => {
    exact = F64(outcome.truth.count(event, u16(at))) / F64(outcome.truth.total(event))
    (exact - F64(reading.samples.get(u16(at)) else 0) / F64(reading.sample_count())).abs()
  })

  differences.sum() / 2.0
}

test "the misplaced share is the mean of every trial's" (scene: Scene) {
  program = program_from(scene.seed)
  plan = Plan { ..scene.plan(), kind: :every_trial(5), events: [:cycles] }
  outcome = session.run(program, plan)
  line = table_in(render(outcome), "MISPLACED")[1]
  readings = Method.all.map(method => copy outcome.trials(method, :cycles))
  if readings.all(trials => trials.all(reading => reading.samples.is_empty())) {
    expect line
      == if outcome.elapsed_cycles == 0 { "cycles unmeasured" } else { "cycles no samples" }
    return
  }

  for column, trials in readings {
    shown = line.words().get(1 + column)?.trim_suffix("%").to_float() else panic("{line}")
    expected = 100.0 * trials.sum(reading => misplaced(outcome, :cycles, reading)) / 5.0
    expect (shown - expected).abs() < 0.0501  // It's rounded to one place.
  }
}
