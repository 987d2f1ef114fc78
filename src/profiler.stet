// Shares the processor's two counters among any number of event types.

import ./batch { Batch }
import ./counter { Counter, Interval, Reading, Sampling }
import ./events { Event }

pub const counter_count = 2

pub type Profiler {
  counting: Deque<Counter>,  // The one that's been on longest is first.
  waiting: Deque<Counter>,
  slice_cycles: Interval,
  until_tick: Int,  // In cycles. It's 0 while a tick is waiting for a locked section to end.
}
  claim @counting.size <= 2

pub fn Profiler.new(chosen: [Event], slice_cycles: Interval, sampling: Sampling) -> Profiler {
  var counting = Deque<Counter>(), waiting = Deque<Counter>()
  for event in chosen {
    edit queue = if counting.size < counter_count { counting } else { waiting }
    queue.push_back(Counter(event, sampling))
  }

  Profiler { counting, waiting, slice_cycles, until_tick: slice_cycles }
}

pub fn Profiler.watch(edit self, batch: Batch) {
  var from: Size = 0
  while from < batch.steps.size {
    // The timer is an interrupt too, so it can't land in a locked section.
    tick_cycle = batch.count_before(:cycles, from) + @until_tick
    tick = batch.landing(batch.cause_of(:cycles, tick_cycle))
    to = min(tick + 1, batch.steps.size)
    for edit counter in @counting { counter.watch(batch, from, to) }

    if tick < to {
      @rotate()
      @until_tick = @slice_cycles
    } else {
      @until_tick = max(tick_cycle - batch.count_before(:cycles, to), 0)
    }

    from = to
  }

  for edit counter in @counting { counter.end_batch(batch) }
}

// The event that's been counted longest gives its counter to the one that's waited longest.
fn Profiler.rotate(edit self) {
  incoming = @waiting.pop_front() else return
  var outgoing = @counting.pop_front() else panic("an event only waits if the counters are busy")
  outgoing.stop()
  @waiting.push_back(outgoing)
  @counting.push_back(incoming)
}

// Returns a reading for each event that was chosen.
pub fn Profiler.finish(take self) -> Map<Event, Reading> {
  var readings = Map<Event, Reading>()
  for edit counter in @counting {
    counter.stop()
    readings[counter.event] = counter.reading
  }

  for counter in @waiting { readings[counter.event] = counter.reading }
  readings
}
