// Shares the processor's two counters among any number of event types.

import ./batch { Batch }
import ./counter { Counter, Interval, Reading, Sampling }
import ./events { Event }

pub const counter_count = 2

pub type Profiler {
  counting: Deque<Counter>,  // The one that's been on longest is first.
  waiting: Deque<Counter>,
  slice_cycles: Interval,
  until_tick: Int,  // In cycles. It's 0 while a tick is waiting for a locked section to end.
}
  claim @counting.size <= 2
  claim @until_tick >= 0
  claim every counter in @counting { counter.is_caught_up() and counter.is_between_batches() }
  claim every counter in @waiting { counter.is_caught_up() and counter.is_stopped() }

pub fn Profiler.new(chosen: [Event], slice_cycles: Interval, sampling: Sampling) -> Profiler {
  var counting = Deque<Counter>(), waiting = Deque<Counter>()
  for event in chosen {
    edit queue = if counting.size < counter_count { counting } else { waiting }
    queue.push_back(Counter(event, sampling))
  }

  Profiler { counting, waiting, slice_cycles, until_tick: slice_cycles }
}

pub fn Profiler.watch(edit self, batch: Batch) {
  var from: Size = 0
  while from < batch.steps.size {
    invariant from <= batch.steps.size and @until_tick >= 0
    invariant @until_tick > 0 or from == 0 or from == batch.steps.size
    invariant every counter in @counting { counter.is_caught_up() and counter.is_at(batch, from) }
    invariant every counter in @waiting { counter.is_caught_up() and counter.is_stopped() }

    // The timer is an interrupt too, so it can't land in a locked section.
    tick_cycle = batch.count_before(:cycles, from) + @until_tick
    due = batch.cause_of(:cycles, tick_cycle)
    tick = batch.landing(due)
    to = min(tick + 1, batch.steps.size)
    proof if due < from { events.count_splits(batch.steps, :cycles, due + 1, from) }
    watch_stretch(edit @counting, batch, from, to)

    if tick < to {
      rotate(edit @counting, edit @waiting)
      @until_tick = @slice_cycles
    } else {
      @until_tick = max(tick_cycle - batch.count_before(:cycles, to), 0)
    }

    from = to
  }

  end_batch(edit @counting, batch)
}

fn watch_stretch(edit counting: Deque<Counter>, batch: Batch, from: Size, to: Size) {
  proved require from <= to <= batch.steps.size
  proved require every counter in counting { counter.is_caught_up() and counter.is_at(batch, from) }

  claim counting.size == old counting.size
  claim every counter in counting { counter.is_caught_up() and counter.is_at(batch, to) }

  for next in 0..counting.size {
    invariant counting.size == old counting.size
    invariant every at, counter in counting.items() {
      counter.is_caught_up() and counter.is_at(batch, if at < next { to } else { from })
    }

    counting[next].watch(batch, from, to)
  }
}

fn end_batch(edit counting: Deque<Counter>, batch: Batch) {
  proved require every counter in counting {
    counter.is_caught_up() and counter.is_at(batch, batch.steps.size)
  }

  claim counting.size == old counting.size
  claim every counter in counting { counter.is_caught_up() and counter.is_between_batches() }

  for next in 0..counting.size {
    invariant counting.size == old counting.size
    invariant every at, counter in counting.items() {
      counter.is_caught_up()
        and if at < next {
          counter.is_between_batches()
        } else {
          counter.is_at(batch, batch.steps.size)
        }
    }

    counting[next].end_batch(batch)
  }
}

// The event that's been counted longest gives its counter to the one that's waited longest.
fn rotate(edit counting: Deque<Counter>, edit waiting: Deque<Counter>) {
  incoming = waiting.pop_front() else return
  var outgoing = counting.pop_front() else panic("an event only waits if the counters are busy")
  outgoing.stop()
  waiting.push_back(outgoing)
  counting.push_back(incoming)
}

// Returns a reading for each event that was chosen.
pub fn Profiler.finish(take self) -> Map<Event, Reading> {
  var readings = Map<Event, Reading>()
  for edit counter in @counting {
    counter.stop()
    readings[counter.event] = counter.reading
  }

  for counter in @waiting { readings[counter.event] = counter.reading }
  readings
}
