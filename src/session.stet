// Runs a program once, while the exact profile and every trial's profilers watch it.

import ./batch { Batch }
import ./counter { Interval, Method, Reading, Sampling }
import ./cpu { Cpu }
import ./events { Event, EventChoice, Step, count_in }
import ./isa
import ./machine
import ./profiler { Profiler }
import ./truth { Truth }

pub type TrialCount = Int where 1 <= it <= 65_535

pub data Plan {
  events: EventChoice,  // In the order that they take turns.
  slice_cycles: Interval,
  sampling: Sampling,  // Each trial tries this with every method.
  trials: TrialCount = 1,
  limit: Size? = none,  // The most instructions to run.
}

pub type Outcome {
  pub readonly stop: cpu.Stop?,      // It's none if the program reached the plan's limit.
  pub readonly elapsed_cycles: Int,  // By the clock, which a profiler is free to read.
  pub readonly truth: Truth,
  readings: Map<(Method, Event), List<Reading>>,
  pub readonly steps: ProofOnly<List<Step>>,  // All that the program ran.
}
  claim @truth.is_profile_of(@steps)
  claim @elapsed_cycles == count_in(@steps, :cycles)

// Returns a reading for each trial.
pub fn Outcome.trials(self, method: Method, event: Event) -> [Reading] {
  @readings[(method, event)]
}

pub fn run(program: isa.Program, plan: Plan) -> Outcome {
  // The program runs to its end or to the limit, and nothing else in the plan has any effect on it.
  spec reached = machine.at_start().after(program, plan.limit else result.steps.size + 1)
  claim result.steps == reached.steps and result.stop == reached.stop
  claim result.stop is not none or result.steps.size == plan.limit

  var processor = Cpu(), exact = Truth(program.size), watchers = watchers_for(plan)
  var steps = List<Step>(), executed = 0, elapsed_cycles = 0
  var stop: cpu.Stop? = none
  spec var allowed = 0
  while stop is none and executed != plan.limit {
    invariant processor.model == machine.at_start().after(program, allowed)
    invariant stop == processor.model.stop and executed == processor.model.steps.size
    invariant allowed >= 0
    invariant if plan.limit is some(most) { allowed <= most }
    invariant elapsed_cycles == count_in(processor.model.steps, :cycles)
    invariant exact.is_profile_of(processor.model.steps)

    proof machine.one_step_each(program, allowed)
    spec earlier = processor.model.steps
    budget = if plan.limit is some(limit) {
      min(limit - executed, batch.max_steps)
    } else {
      batch.max_steps
    }

    steps.clear()
    stop = processor.run(program, budget, edit steps)
    proof machine.runs_on(machine.at_start(), program, allowed, budget)
    spec allowed += budget
    executed += steps.size
    spec before = exact
    exact.record(steps)
    proof truth.stays_exact(before, earlier, steps, exact)

    latest = Batch(steps)
    elapsed_cycles += latest.count_before(:cycles, steps.size)
    for edit watcher in watchers { watcher.profiler.watch(latest) }
  }

  proof machine.one_step_each(program, allowed)
  proof if stop is not none and plan.limit is some(limit) {
    machine.stays_stopped(machine.at_start(), program, allowed, limit)
  }

  var readings = Map<(Method, Event), List<Reading>>()
  for Watcher { method, profiler } in take watchers {
    for event, reading in profiler.finish() {
      readings.get_or_insert((method, event), []).push(reading)
    }
  }

  Outcome { stop, elapsed_cycles, truth: exact, readings, steps: proof_only(processor.model.steps) }
}

type Watcher { method: Method, profiler: Profiler }

fn watchers_for(plan: Plan) -> List<Watcher> {
  Method.all.flat_map(method => List.filled_by(plan.trials, trial => {
    sampling = Sampling { ..plan.sampling, method, trial: u32(trial) }
    Watcher { method, profiler: Profiler(plan.events, plan.slice_cycles, sampling) }
  }))
}
