// Runs a program once, while the exact profile and every trial's profilers watch it.

import ./batch { Batch }
import ./counter { Interval, Method, Reading, Sampling }
import ./cpu { Cpu }
import ./events { Event, Step }
import ./isa
import ./profiler { Profiler }
import ./truth { Truth }

pub type TrialCount = Int where 1 <= it <= 65_535

pub data Plan {
  events: List<Event>,  // In the order that they take turns.
  slice_cycles: Interval,
  sampling: Sampling,  // Each trial tries this with every method.
  trials: TrialCount = 1,
  limit: Size? = none,  // The most instructions to run.
}

pub type Outcome {
  pub readonly stop: cpu.Stop?,      // It's none if the program reached the plan's limit.
  pub readonly elapsed_cycles: Int,  // By the clock, which a profiler is free to read.
  pub readonly truth: Truth,
  readings: Map<(Method, Event), List<Reading>>,
}

// Returns a reading for each trial.
pub fn Outcome.trials(self, method: Method, event: Event) -> [Reading] {
  @readings[(method, event)]
}

pub fn run(program: isa.Program, plan: Plan) -> Outcome {
  var processor = Cpu(), truth = Truth(program.size), watchers = watchers_for(plan)
  var steps = List<Step>(), executed = 0, elapsed_cycles = 0
  var stop: cpu.Stop? = none
  while stop is none and executed != plan.limit {
    budget = if plan.limit is some(limit) {
      min(limit - executed, batch.max_steps)
    } else {
      batch.max_steps
    }

    steps.clear()
    stop = processor.run(program, budget, edit steps)
    executed += steps.size
    truth.record(steps)

    latest = Batch(steps)
    elapsed_cycles += latest.count_before(:cycles, steps.size)
    for edit watcher in watchers { watcher.profiler.watch(latest) }
  }

  var readings = Map<(Method, Event), List<Reading>>()
  for Watcher { method, profiler } in take watchers {
    for event, reading in profiler.finish() {
      readings.get_or_insert((method, event), []).push(reading)
    }
  }

  Outcome { stop, elapsed_cycles, truth, readings }
}

type Watcher { method: Method, profiler: Profiler }

fn watchers_for(plan: Plan) -> List<Watcher> {
  Method.all.flat_map(method => List.filled_by(plan.trials, trial => {
    sampling = Sampling { ..plan.sampling, method, trial: u32(trial) }
    Watcher { method, profiler: Profiler(plan.events, plan.slice_cycles, sampling) }
  }))
}
