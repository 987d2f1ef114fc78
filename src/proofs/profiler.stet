// Why a profiler that jumps from tick to tick keeps to a schedule that goes step by step.

part of profiler

// Each counter is in its place in the queue, and has watched just the steps of its event's turns.
spec fn Task.is_followed(self, counting: [Counter], waiting: [Counter], steps: [Step]) -> Bool {
  queue = @schedule.after(steps).queue
  counting.size == min(queue.size, 2)
    and waiting.size == queue.size - counting.size
    and (every later in 0..queue.size {
      every earlier in 0..later { queue[earlier] != queue[later] }
    })
    and (every at, counter in counting { @is_kept_by(counter, queue[at], steps) })
    and every at, counter in waiting {
      @is_kept_by(counter, queue[at + 2], steps) and counter.is_stopped()
    }
}

spec fn Task.is_kept_by(self, counter: Counter, event: Event, steps: [Step]) -> Bool {
  counter.event == event
    and counter.sampling == @sampling
    and counter.place() == @place
    and counter.is_caught_up()
    and counter.past.watched == @schedule.watched(event, steps)
}

spec fn is_rotation(
  was_counting: [Counter],
  was_waiting: [Counter],
  counting: [Counter],
  waiting: [Counter],
) -> Bool {
  if was_waiting.size == 0 {
    return identical(counting, was_counting) and waiting.size == 0
  }

  outgoing = waiting.last() else return false
  was_counting.size > 0
    and identical(counting, was_counting[1..] + was_waiting[..1])
    and identical(waiting, was_waiting[1..] + [outgoing])
    and outgoing.continues(was_counting[0], [])
    and outgoing.is_stopped()
}

proof fn tick_is_found(
  schedule: Schedule,
  seen: [Step],
  steps: [Step],
  from: Int,
  due: Int,
  tick: Int,
) {
  spec before = schedule.after(seen)
  spec until_tick = max(schedule.slice_cycles - before.since_tick, 0)

  require 0 <= from < steps.size and 0 <= due <= tick <= steps.size
  require until_tick > 0 or from == 0
  require due == 0
    or count_in(steps[..due], :cycles) < count_in(steps[..from], :cycles) + until_tick
  require due == steps.size
    or count_in(steps[..from], :cycles) + until_tick <= count_in(steps[..=due], :cycles)
  require history.are_locked(steps, due, tick) and (tick == steps.size or not steps[tick].is_locked)

  spec to = min(tick + 1, steps.size)
  claim from < to
  claim count_in(steps[..to], :cycles)
    == count_in(steps[..from], :cycles) + count_in(steps[from..to], :cycles)
  claim count_in(steps[from..to], :cycles) >= 0
  claim is_one_turn(schedule, seen, steps[from..to], tick < to)

  // The step that the profiler found is the only one in the stretch at which the timer goes off.
  turns.up_to_a_tick(schedule, seen, steps[from..to])
}

spec fn is_one_turn(schedule: Schedule, seen: [Step], stretch: [Step], ends_in_tick: Bool) -> Bool {
  before = schedule.after(seen)
  going_on = turns.Rota { ..before, since_tick: before.since_tick + count_in(stretch, :cycles) }
  schedule.after(seen + stretch) == (if ends_in_tick { before.ticked() } else { going_on })
    and every event: Event {
      schedule.watched(event, seen + stretch)
        == schedule.watched(event, seen) + if before.is_counting(event) { stretch } else { [] }
    }
}

proof fn stays_followed(
  task: Task,
  seen: [Step],
  stretch: [Step],
  was_counting: [Counter],
  was_waiting: [Counter],
  watching: [Counter],
  ends_in_tick: Bool,
  counting: [Counter],
  waiting: [Counter],
) {
  require task.is_followed(was_counting, was_waiting, seen)
  require is_one_turn(task.schedule, seen, stretch, ends_in_tick)
  require watching.size == was_counting.size
  require every at, counter in watching { counter.continues(was_counting[at], stretch) }
  require if ends_in_tick {
    is_rotation(watching, was_waiting, counting, waiting)
  } else {
    identical(counting, watching) and identical(waiting, was_waiting)
  }

  claim task.is_followed(counting, waiting, seen + stretch)

  queue = task.schedule.after(seen).queue
  prove every at, counter in watching { task.is_kept_by(counter, queue[at], seen + stretch) }
  prove every at, counter in was_waiting { task.is_kept_by(counter, queue[at + 2], seen + stretch) }
}

proof fn gives_its_reading(task: Task, stopped: Counter, seen: [Step]) {
  require task.is_kept_by(stopped, stopped.event, seen) and stopped.is_stopped()
  claim task.gives(stopped.reading, stopped.event, seen)
  claim (stopped.ledger is none) == (task.place is none)
  claim if stopped.ledger is some(kept) {
    task.gives_ledger(kept.value, stopped.reading, stopped.event, seen)
  }
}
