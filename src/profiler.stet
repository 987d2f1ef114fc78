// Shares the processor's two counters among any number of event types.

part proofs/profiler

import ./batch { Batch }
import ./counter { Counter, Interval, Reading, Sampling }
import ./events { Event, EventChoice, Step, count_in }
import ./history
import ./ledger { Ledger }
import ./places { Place }
import ./turns { Schedule }

pub const counter_count = 2

pub type Profiler {
  counting: Deque<Counter>,  // The one that's been on longest is first.
  waiting: Deque<Counter>,
  slice_cycles: Interval,
  until_tick: Int,  // In cycles. It's 0 while a tick is waiting for a locked section to end.

  pub readonly task: ProofOnly<Task>,
  pub readonly seen: ProofOnly<List<Step>> = proof_only([]),
}
  claim @counting.size <= 2
  claim @slice_cycles == @task.schedule.slice_cycles
  claim @until_tick == max(@slice_cycles - @task.schedule.after(@seen).since_tick, 0)
  claim @task.is_followed(@counting.items(), @waiting.items(), @seen)
  claim every counter in @counting { counter.is_between_batches() }

// What a profiler was asked to do.
pub spec data Task { schedule: Schedule, sampling: Sampling, place: Place? }

// The reading comes from the steps that ran during the event's turns, and from no others.
pub spec fn Task.gives(self, reading: Reading, event: Event, steps: [Step]) -> Bool {
  history.is_reading_of(reading, @sampling.setup(event), @schedule.watched(event, steps))
}

pub spec fn Task.gives_ledger(
  self,
  kept: Ledger,
  reading: Reading,
  event: Event,
  steps: [Step],
) -> Bool {
  @place == kept.place
    and history.is_ledger_of(kept, reading, @sampling.setup(event), @schedule.watched(event, steps))
}

// If there's a place, each counter keeps a ledger for it.
pub fn Profiler.new(
  chosen: EventChoice,
  slice_cycles: Interval,
  sampling: Sampling,
  place: Place? = none,
) -> Profiler {
  spec task = Task { schedule: Schedule { chosen, slice_cycles }, sampling, place }
  claim result.task == task and result.seen == []

  var counting = Deque<Counter>(), waiting = Deque<Counter>()
  for done, event in chosen {
    invariant counting.size == min(done, 2) and waiting.size == done - counting.size
    invariant every at, counter in counting.items() {
      task.is_kept_by(counter, chosen[at], []) and counter.is_stopped()
    }

    invariant every at, counter in waiting.items() {
      task.is_kept_by(counter, chosen[at + 2], []) and counter.is_stopped()
    }

    edit queue = if counting.size < counter_count { counting } else { waiting }
    queue.push_back(Counter(event, sampling, place))
  }

  // Neither queue grows again, and a run has four profilers for each trial.
  counting.shrink_to_fit()
  waiting.shrink_to_fit()
  Profiler { counting, waiting, slice_cycles, until_tick: slice_cycles, task: proof_only(task) }
}

// It's inline so that session.run, with the batch's indexing, is built with vector instructions.
pub inline fn Profiler.watch(edit self, batch: Batch) {
  claim @task == old @task and @seen == old @seen + batch.steps

  var from: Size = 0
  while from < batch.steps.size {
    invariant from <= batch.steps.size and @seen == old @seen + batch.steps[..from]
    invariant @until_tick == max(@slice_cycles - @task.schedule.after(@seen).since_tick, 0)
    invariant @until_tick > 0 or from == 0 or from == batch.steps.size
    invariant @task.is_followed(@counting.items(), @waiting.items(), @seen)
    invariant every counter in @counting { counter.is_at(batch, from) }

    // The timer is an interrupt too, so it can't land in a locked section.
    tick_cycle = batch.count_before(:cycles, from) + @until_tick
    due = batch.cause_of(:cycles, tick_cycle)
    tick = batch.landing(due)
    to = min(tick + 1, batch.steps.size)
    proof tick_is_found(@task.schedule, @seen, batch.steps, from, due, tick)
    spec (was_counting, was_waiting) = (@counting.items(), @waiting.items())
    watch_stretch(edit @counting, batch, from, to)
    spec watching = @counting.items()

    if tick < to {
      rotate(edit @counting, edit @waiting)
      @until_tick = @slice_cycles
    } else {
      @until_tick = max(tick_cycle - batch.count_before(:cycles, to), 0)
    }

    proof stays_followed(
      @task,
      @seen,
      batch.steps[from..to],
      was_counting,
      was_waiting,
      watching,
      tick < to,
      @counting.items(),
      @waiting.items(),
    )
    @seen = proof_only(@seen + batch.steps[from..to])
    from = to
  }

  end_batch(edit @counting, batch)
}

fn watch_stretch(edit counting: Deque<Counter>, batch: Batch, from: Size, to: Size) {
  proved require from <= to <= batch.steps.size
  proved require every counter in counting { counter.is_caught_up() and counter.is_at(batch, from) }

  spec before = old counting.items()
  claim counting.size == before.size
  claim every at, counter in counting.items() {
    counter.continues(before[at], batch.steps[from..to]) and counter.is_at(batch, to)
  }

  for next in 0..counting.size {
    invariant counting.size == before.size
    invariant every at, counter in counting.items() {
      if at < next {
        counter.continues(before[at], batch.steps[from..to]) and counter.is_at(batch, to)
      } else {
        identical(counter, before[at])
      }
    }

    counting[next].watch(batch, from, to)
  }
}

fn end_batch(edit counting: Deque<Counter>, batch: Batch) {
  proved require every counter in counting {
    counter.is_caught_up() and counter.is_at(batch, batch.steps.size)
  }

  spec before = old counting.items()
  claim counting.size == before.size
  claim every at, counter in counting.items() {
    counter.continues(before[at], []) and counter.is_between_batches()
  }

  for next in 0..counting.size {
    invariant counting.size == before.size
    invariant every at, counter in counting.items() {
      if at < next {
        counter.continues(before[at], []) and counter.is_between_batches()
      } else {
        identical(counter, before[at])
      }
    }

    counting[next].end_batch(batch)
  }
}

// The event that's been counted longest gives its counter to the one that's waited longest.
fn rotate(edit counting: Deque<Counter>, edit waiting: Deque<Counter>) {
  proved require every counter in counting { counter.is_caught_up() }

  claim is_rotation(old counting.items(), old waiting.items(), counting.items(), waiting.items())

  incoming = waiting.pop_front() else return
  var outgoing = counting.pop_front() else panic("an event only waits if the counters are busy")
  outgoing.stop(:turn_ended)
  waiting.push_back(outgoing)
  counting.push_back(incoming)
}

pub data Results {
  readings: Map<Event, Reading> = Map(),  // For each event that was chosen.
  ledgers: Map<Event, Ledger> = Map(),    // Likewise, if it was given a place.
}

pub fn Profiler.finish(take self) -> Results {
  claim every event, reading in result.readings { @task.gives(reading, event, @seen) }
  claim every event, kept in result.ledgers {
    result.readings.get(event) is some(reading) and @task.gives_ledger(kept, reading, event, @seen)
  }

  spec (task, seen) = (@task, @seen)
  Profiler { counting, waiting, .. } = take self
  var counters = counting.into_list() + waiting.into_list(), results = Results {}
  for edit counter in counters {
    counter.stop(:program_ended)
    proof gives_its_reading(task, counter, seen)
    results.readings[counter.event] = counter.reading
    if counter.ledger is some(ledger) { results.ledgers[counter.event] = ledger.value }
  }

  results
}
