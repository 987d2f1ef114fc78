// Why a counter that works a batch at a time keeps its history true.

part of counter

// Ties the current batch and the pending interrupt to the history.
spec data Cursor {
  end: Int = 0,  // Where in the batch the watched steps end.
  overflow: Int = 0,
  cause: Int = 0,
}

spec fn Cursor.position(self, past: History, step: Int) -> Int { past.watched.size - @end + step }

spec fn Cursor.is_pending(self, past: History, setup: Setup, due: Int) -> Bool {
  0 <= @overflow < past.overflows.size
    and (every sample in past.samples { sample.overflow < @overflow })
    and history.is_cause(past.watched, setup.event, past.overflows[@overflow], @cause)
    and setup.method is :plain | :random
    and @cause + setup.skid <= @position(past, due)
    and history.are_locked(past.watched, @cause + setup.skid + setup.jitter, @position(past, due))
}

// From this step of the batch on, the watched steps are the batch's.
spec fn Counter.mirrors(self, batch: Batch, first: Int) -> Bool {
  0 <= @cursor.end <= batch.steps.size and every at in first..@cursor.end {
    0 <= at
      and 0 <= @cursor.position(@past, at)
      and @past.watched[@cursor.position(@past, at)] == batch.steps[at]
  }
}

proof fn locks_are_mirrored(counter: Counter, batch: Batch, from: Int, to: Int) {
  require counter.mirrors(batch, from) and to <= counter.cursor.end
  require history.are_locked(batch.steps, from, to)

  spec offset = counter.cursor.position(counter.past, 0)
  claim history.are_locked(counter.past.watched, offset + from, offset + to)

  prove every at in offset + from..offset + to {
    0 <= at < counter.past.watched.size and counter.past.watched[at].is_locked
  } by {
    prove batch.steps[at - offset].is_locked
  }
}
