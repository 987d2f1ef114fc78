// Runs a program once, while the exact profile and every trial's profilers watch it.

import ./batch { Batch }
import ./counter { Interval, Method, Reading, Sampling }
import ./cpu { Cpu }
import ./events { Event, EventChoice, Step, count_in }
import ./history
import ./isa
import ./ledger { Ledger }
import ./machine
import ./places { Place }
import ./profiler { Profiler, Task }
import ./truth { Truth }
import ./turns { Schedule }

pub type TrialCount = Int where 1 <= it <= 65_535

// Which trials a run makes. The one that's shown is the first trial of the plan's method.
pub type Kind =
  | every_trial(TrialCount)  // This many with each method, for the report.
  | shown_trial              // Just the one that's shown, for the CSV.
  | traced_trial(Place)      // The same, with each event's ledger at this place, for `explain`.

pub data Plan {
  kind: Kind,
  events: EventChoice,  // In the order that they take turns.
  slice_cycles: Interval,
  sampling: Sampling,   // Every trial uses this, with its own method and number.
  limit: Size? = none,  // The most instructions to run.
}

pub fn Plan.place(self) -> Place? {
  if @kind is :traced_trial(place) { place } else { none }
}

spec fn Plan.schedule(self) -> Schedule {
  Schedule { chosen: @events, slice_cycles: @slice_cycles }
}

// The reading is what this method can make of the steps that ran during the event's turns.
spec fn Plan.gives(self, reading: Reading, method: Method, event: Event, steps: [Step]) -> Bool {
  setup = Sampling { ..@sampling, method }.setup(event)
  history.is_reading_of(reading, setup, @schedule().watched(event, steps))
}

type Readings = Map<(Method, Event), List<Reading>>
type Ledgers = Map<Event, Ledger>

spec fn Plan.gives_all(self, readings: Readings, steps: [Step]) -> Bool {
  every (method, event), trials in readings {
    every reading in trials { @gives(reading, method, event, steps) }
  }
}

// The ledger is for the plan's place, and has the causes of this very reading's samples.
pub spec fn Plan.gives_ledger(
  self,
  kept: Ledger,
  reading: Reading,
  event: Event,
  steps: [Step],
) -> Bool {
  @place() == kept.place
    and history.is_ledger_of(
      kept,
      reading,
      @sampling.setup(event),
      @schedule().watched(event, steps),
    )
}

spec fn Plan.gives_ledgers(self, ledgers: Ledgers, readings: Readings, steps: [Step]) -> Bool {
  every event, kept in ledgers {
    readings.get((@sampling.method, event)) is some(trials)
      and trials.first() is some(reading)
      and @gives_ledger(kept, reading, event, steps)
  }
}

pub type Outcome {
  pub readonly plan: Plan,
  pub readonly stop: cpu.Stop?,      // It's none if the program reached the plan's limit.
  pub readonly elapsed_cycles: Int,  // By the clock, which a profiler is free to read.
  pub readonly truth: Truth,
  readings: Readings,
  ledgers: Ledgers,
  pub readonly steps: ProofOnly<List<Step>>,  // All that the program ran.
}
  claim @truth.is_profile_of(@steps)
  claim @elapsed_cycles == count_in(@steps, :cycles)
  claim every step in @steps { step.is_possible() }
  claim @plan.gives_all(@readings, @steps)
  claim @plan.gives_ledgers(@ledgers, @readings, @steps)

pub spec fn Outcome.had_a_turn(self, event: Event) -> Bool {
  @plan.schedule().gave_a_turn(event, @steps)
}

// It shows time on a counter exactly if the event had a turn, and otherwise has no samples.
pub spec fn Outcome.fits(self, reading: Reading, event: Event) -> Bool {
  0 <= reading.counted <= reading.cycles_on <= @elapsed_cycles
    and (reading.cycles_on > 0) == @had_a_turn(event)
    and (@had_a_turn(event) or reading.samples.values().sum() == 0)
}

// Returns a reading for each trial.
pub fn Outcome.trials(self, method: Method, event: Event) -> [Reading] {
  claim every reading in result {
    @plan.gives(reading, method, event, @steps) and @fits(reading, event)
  }

  proof turns.turns_take_time(@plan.schedule(), event, @steps)
  @readings[(method, event)]
}

// Returns the reading that the totals, the profiles and an explanation are made from.
pub fn Outcome.shown_reading(self, event: Event) -> read Reading {
  claim @trials(@plan.sampling.method, event).first() is some(first) and identical(result, first)

  @trials(@plan.sampling.method, event)[0]
}

// Only a traced trial has ledgers.
pub fn Outcome.ledger(self, event: Event) -> read Ledger {
  claim @plan.gives_ledger(result, @shown_reading(event), event, @steps)

  @ledgers[event]
}

pub fn run(program: isa.Program, plan: Plan) -> Outcome {
  // The program runs to its end or to the limit, and nothing else in the plan has any effect on it.
  spec reached = machine.at_start().after(program, plan.limit else result.steps.size + 1)
  claim result.steps == reached.steps and result.stop == reached.stop
  claim result.stop is not none or result.steps.size == plan.limit
  claim result.plan == plan

  var processor = Cpu(), exact = Truth(program.size), watchers = watchers_for(plan)
  var steps = List<Step>(), executed = 0, elapsed_cycles = 0
  var stop: cpu.Stop? = none
  spec var allowed = 0
  while stop is none and executed != plan.limit {
    invariant processor.model == machine.at_start().after(program, allowed)
    invariant stop == processor.model.stop and executed == processor.model.steps.size

    // The exact profile and every profiler have been handed each step once.
    invariant exact.is_profile_of(processor.model.steps)
    invariant every watcher in watchers { watcher.has_watched(plan, processor.model.steps) }

    proof machine.one_step_each(program, allowed)
    spec earlier = processor.model.steps
    budget = if plan.limit is some(limit) {
      min(limit - executed, batch.max_steps)
    } else {
      batch.max_steps
    }

    steps.clear()
    stop = processor.run(program, budget, edit steps)
    proof machine.runs_on(machine.at_start(), program, allowed, budget)
    spec allowed += budget
    executed += steps.size
    exact.record(steps)

    latest = Batch(steps)
    elapsed_cycles += latest.count_before(:cycles, steps.size)
    for next, edit watcher in watchers {
      invariant every at, other in watchers {
        other.has_watched(plan, if at < next { earlier + steps } else { earlier })
      }

      watcher.profiler.watch(latest)
    }
  }

  proof machine.one_step_each(program, allowed)
  proof if stop is not none and plan.limit is some(limit) {
    machine.stays_stopped(machine.at_start(), program, allowed, limit)
  }

  proof machine.steps_are_possible(program, allowed)
  (readings, ledgers) = results_of(watchers, plan, proof_only(processor.model.steps))
  Outcome {
    plan,
    stop,
    elapsed_cycles,
    truth: exact,
    readings,
    ledgers,
    steps: proof_only(processor.model.steps),
  }
}

type Watcher { method: Method, profiler: Profiler }

spec fn Watcher.has_watched(self, plan: Plan, steps: [Step]) -> Bool {
  sampling = Sampling { ..plan.sampling, method: @method, trial: @profiler.task.sampling.trial }
  @profiler.task == Task { schedule: plan.schedule(), sampling, place: plan.place() }
    and @profiler.seen == steps
    and (plan.kind is :every_trial(_) or (@method == plan.sampling.method and sampling.trial == 0))
}

fn watchers_for(plan: Plan) -> List<Watcher> {
  claim every watcher in result { watcher.has_watched(plan, []) }
  claim plan.kind is :every_trial(_) or result.size == 1

  match plan.kind {
    :every_trial(trials) => Method.all.flat_map(method => {
      List.filled_by(trials, trial => watcher_for(plan, method, u32(trial)))
    })
    :shown_trial | :traced_trial(_) => [watcher_for(plan, plan.sampling.method, 0)]
  }
}

fn watcher_for(plan: Plan, method: Method, trial: u32) -> Watcher {
  sampling = Sampling { ..plan.sampling, method, trial }
  Watcher { method, profiler: Profiler(plan.events, plan.slice_cycles, sampling, plan.place()) }
}

fn results_of(
  take watchers: List<Watcher>,
  plan: Plan,
  steps: ProofOnly<List<Step>>,
) -> (Readings, Ledgers) {
  proved require every watcher in watchers { watcher.has_watched(plan, steps) }
  proved require plan.kind is :every_trial(_) or watchers.size == 1

  claim plan.gives_all(result.0, steps) and plan.gives_ledgers(result.1, result.0, steps)

  var readings = Readings()
  match plan.kind {
    :every_trial(_) | :shown_trial => {
      for Watcher { method, profiler } in take watchers {
        invariant plan.gives_all(readings, steps)

        add_trial(edit readings, method, profiler.finish().readings)
      }

      (readings, Ledgers())
    }
    :traced_trial(_) => {
      Watcher { method, profiler } = watchers.remove(0)
      results = profiler.finish()
      add_trial(edit readings, method, results.readings)
      (readings, results.ledgers)
    }
  }
}

fn add_trial(edit readings: Readings, method: Method, trial: Map<Event, Reading>) {
  claim if (old readings).is_empty() {
    every event, reading in trial {
      readings.get((method, event)) is some(trials) and identical(trials.first(), some(reading))
    }
  }

  for event, reading in trial {
    invariant not (old readings).is_empty() or every other, found in trial {
      if _rest.has(other) {
        not readings.has((method, other))
      } else {
        readings.get((method, other)) is some(trials) and identical(trials.first(), some(found))
      }
    }

    readings.get_or_insert((method, event), []).push(reading)
  }
}
