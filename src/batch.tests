type FewSteps = List<Step> where it.size <= 12

test "the index agrees with counting one event at a time" (steps: FewSteps, event: Event) {
  batch = Batch(steps)
  var seen = 0
  for at, step in steps {
    expect batch.count_before(event, at) == seen
    for _ in 0..step.count(event) {
      seen += 1
      expect batch.cause_of(event, seen) == at
    }
  }

  expect batch.count_before(event, steps.size) == seen
  expect batch.cause_of(event, seen + 1) == steps.size
}

test "an interrupt waits for the end of a locked section" {
  steps = [false, true, true, false, true].map(is_locked => {
    Step { address: 0, counts: [1; event_count], is_locked }
  })

  batch = Batch(steps)
  expect List.filled_by(7, due => Int(batch.landing(due))) == [0, 3, 3, 3, 5, 5, 6]
}
