import ./assembly
import ./scenes { Delay, Small }

// It runs 2,102 instructions, which is more than two batches.
const source = """
  set r1, 300
  again: lock
  load r3, r2
  store r3, r2
  unlock
  add r2, 16
  sub r1, 1
  jnz r1, again
  halt
  """

fn counts(outcome: Outcome, event: Event) -> List<Int> {
  List.filled_by(9, address => outcome.truth.count(event, u16(address)))
}

test "the exact profile is the one worked by hand, whatever the settings" (
  chosen: List<Event>,
  slice_cycles: Interval,
  sampling: Sampling,
) {
  plan = Plan { kind: :every_trial(1), events: Set.of(chosen).keys(), slice_cycles, sampling }
  outcome = run(assembly.assemble(source).program, plan)

  expect outcome.stop == :halted and outcome.elapsed_cycles == 14_726
  expect counts(outcome, :cycles) == [1, 300, 12_600, 600, 300, 300, 300, 324, 1]
  expect counts(outcome, :instructions) == [1, 300, 300, 300, 300, 300, 300, 300, 1]
  expect counts(outcome, :loads) == [0, 0, 300, 0, 0, 0, 0, 0, 0]
  expect counts(outcome, :stores) == [0, 0, 0, 300, 0, 0, 0, 0, 0]
  expect counts(outcome, :misses) == [0, 0, 300, 0, 0, 0, 0, 0, 0]
  expect counts(outcome, :branches) == [0, 0, 0, 0, 0, 0, 0, 300, 0]
  expect counts(outcome, :mispredicts) == [0, 0, 0, 0, 0, 0, 0, 2, 0]
}

test "with every imperfection taken away, the samples are the truth" {
  event = each(Event.all)
  plan = Plan {
    kind: :every_trial(1),
    events: [event],
    slice_cycles: 10,
    sampling: Sampling { period: 1, skid: 3 },
  }

  outcome = run(assembly.assemble(source).program, plan)
  samples = outcome.trials(:precise, event)[0].samples
  expect List.filled_by(9, address => samples.get(u16(address)) else 0) == counts(outcome, event)
}

test "every overflow is a sample or is reported lost" (sampling: Sampling) {
  plan = Plan { kind: :every_trial(1), events: copy Event.all, slice_cycles: 500, sampling }
  outcome = run(assembly.assemble(source).program, plan)
  for event in Event.all {
    for (late, precise) in [(Method.plain, Method.precise), (:random, :both)] {
      reading = outcome.trials(late, event)[0]
      expect reading.sample_count() + reading.lost
        == outcome.trials(precise, event)[0].sample_count()
    }
  }
}

test "a limit stops the run after exactly that many instructions" {
  limit = each(0, 1, 1023, 1024, 1025, 2101, 2102, 2103)
  plan = Plan {
    kind: :every_trial(1),
    events: [:cycles],
    slice_cycles: 10,
    sampling: Sampling { period: 100 },
    limit,
  }

  outcome = run(assembly.assemble(source).program, plan)
  expect outcome.truth.total(:instructions) == min(limit, 2102)
  expect (outcome.stop is none) == (limit < 2102)
}

// The sign test takes each trial to be a separate toss, and pairs trials by their position.
test "each trial has its own reading, from its own random numbers" {
  program = assembly.assemble(source).program
  sampling = Sampling { period: 23, skid: 1, jitter: 2, seed: 5 }
  plan = Plan {
    kind: :every_trial(4),
    events: [:cycles, :loads, :branches],
    slice_cycles: 500,
    sampling,
  }

  outcome = run(program, plan)

  var processor = Cpu(), steps = List<Step>()
  expect processor.run(program, 3000, edit steps) == :halted

  for method in Method.all {
    alone = List.filled_by(4, trial => {
      var watcher = Profiler(plan.events, 500, Sampling { ..sampling, method, trial: u32(trial) })
      for some_steps in steps.chunks(100) { watcher.watch(Batch(some_steps)) }
      watcher.finish().readings
    })

    for event in plan.events {
      expect outcome.trials(method, event) == alone.map(readings => readings[event])
    }
  }

  random_trials = outcome.trials(:both, :cycles)
  expect random_trials.all(reading => random_trials.count(other => other == reading) == 1)
}

test "a late trial isn't a repeat of an early one" {
  plan = Plan {
    kind: :every_trial(300),
    events: [:cycles],
    slice_cycles: 500,
    sampling: Sampling { period: 99 },
  }

  program = assembly.assemble("nop\n".repeat(1000)).program
  blamed = run(program, plan).trials(:both, :cycles).map(reading => reading.samples.keys())
  expect blamed.size == 300 and Set.of(blamed).size == 300
}

test "the shown trial is the first of a whole run, and tracing it changes nothing" (
  method: Method,
  period: Small,
  skid: Delay,
  jitter: Delay,
  seed: Int,
) {
  program = assembly.assemble(source).program
  sampling = Sampling { method, period, skid, jitter, seed }
  plan = Plan { kind: :every_trial(2), events: copy Event.all, slice_cycles: 500, sampling }
  whole = run(program, plan)
  shown = run(program, Plan { ..plan, kind: :shown_trial })
  traced = run(program, Plan { ..plan, kind: :traced_trial(Place { first: 2, last: 4 }) })

  expect whole.ledgers.is_empty() and shown.ledgers.is_empty()
  expect traced.ledgers.size == Event.all.size
  for alone in [shown, traced] {
    expect alone.stop == whole.stop and alone.elapsed_cycles == whole.elapsed_cycles
    expect alone.readings.size == Event.all.size
    for event in Event.all {
      expect counts(alone, event) == counts(whole, event)
      expect alone.trials(method, event) == whole.trials(method, event)[..1]
    }
  }
}
