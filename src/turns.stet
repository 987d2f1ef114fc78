// When each event has a turn on a counter, taken one step at a time. This is only for claims, and
// none of it is built.

import ./events { Event, Step, count_in }

pub spec data Schedule { chosen: List<Event>, slice_cycles: Int }

pub spec data Rota {
  queue: List<Event>,  // The first two are on the counters.
  since_tick: Int,     // In cycles.
}

pub spec fn Rota.is_counting(self, event: Event) -> Bool {
  @queue.get(0) == event or @queue.get(1) == event
}

pub spec fn Rota.ticked(self) -> Rota {
  Rota { queue: if @queue.size > 2 { @queue[1..] + @queue[..1] } else { @queue }, since_tick: 0 }
}

pub spec fn Schedule.after(self, steps: [Step]) -> Rota {
  step = steps.last() else return Rota { queue: @chosen, since_tick: 0 }
  before = @after(steps[..steps.size - 1])
  since_tick = before.since_tick + step.count(:cycles)
  if since_tick >= @slice_cycles and not step.is_locked { return before.ticked() }
  Rota { ..before, since_tick }
}

// Returns the steps that ran while this event was on a counter.
pub spec fn Schedule.watched(self, event: Event, steps: [Step]) -> [Step] {
  step = steps.last() else return []
  earlier = steps[..steps.size - 1]
  @watched(event, earlier) + if @after(earlier).is_counting(event) { [step] } else { [] }
}

// At least one instruction ran while this event was on a counter.
pub spec fn Schedule.gave_a_turn(self, event: Event, steps: [Step]) -> Bool {
  @watched(event, steps).size > 0
}

pub proof fn turns_take_time(schedule: Schedule, event: Event, steps: [Step]) {
  require every step in steps { step.is_possible() }

  spec watched = schedule.watched(event, steps)
  claim (count_in(watched, :cycles) > 0) == schedule.gave_a_turn(event, steps)
  claim 0 <= count_in(watched, event) <= count_in(watched, :cycles) <= count_in(steps, :cycles)

  if steps.size > 0 { turns_take_time(schedule, event, steps[..steps.size - 1]) }
}

// Whether the timer goes off at this step of a stretch, if it hasn't before.
pub spec fn Schedule.is_tick(self, earlier: [Step], stretch: [Step], at: Int) -> Bool {
  require 0 <= at < stretch.size

  @after(earlier).since_tick + count_in(stretch[..=at], :cycles) >= @slice_cycles
    and not stretch[at].is_locked
}

// The counters stay as they are until the next tick, so that stretch can be taken all at once.
pub proof fn up_to_a_tick(schedule: Schedule, earlier: [Step], stretch: [Step]) {
  require every at in 0..stretch.size - 1 { not schedule.is_tick(earlier, stretch, at) }

  spec before = schedule.after(earlier)
  claim schedule.after(earlier + stretch)
    == if stretch.size > 0 and schedule.is_tick(earlier, stretch, stretch.size - 1) {
      before.ticked()
    } else {
      Rota { ..before, since_tick: before.since_tick + count_in(stretch, :cycles) }
    }

  claim every event: Event {
    schedule.watched(event, earlier + stretch)
      == schedule.watched(event, earlier) + if before.is_counting(event) { stretch } else { [] }
  }

  if stretch.size > 0 {
    most = stretch[..stretch.size - 1]

    up_to_a_tick(schedule, earlier, most)
  }
}
