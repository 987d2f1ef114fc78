// A stretch of execution, indexed so that a counter can go straight from one overflow to the next.
// That lets dozens of profilers watch one run without each of them visiting every step.

import ./events { Event, Step, count_in, event_count }

// Small enough for the index to stay in the host's cache.
pub const max_steps = 1024

pub type Batch {
  pub readonly steps: [Step],
  running_totals: List<[u32; event_count]>,  // Up to and including each step.
  openings: List<Size>,                      // For each step, the first unlocked one from there on.
}
  claim @openings.size == @steps.size
  claim every from in 0..@steps.size { is_first_opening(@steps, from, @openings[from]) }
  claim @running_totals.size == @steps.size
  claim every at in 0..@steps.size { are_totals(@steps[..=at], @running_totals[at]) }

spec fn are_totals(steps: [Step], totals: [u32; event_count]) -> Bool {
  every event: Event { totals[Int(event)] == count_in(steps, event) }
}

// A position past the last step stands for "not in these steps".
spec fn is_first_opening(steps: [Step], from: Int, opening: Int) -> Bool {
  0 <= from <= opening <= max(from, steps.size)
    and (opening >= steps.size or not steps[opening].is_locked)
    and every at in from..opening { steps[at].is_locked }
}

pub fn Batch.new(steps: [Step]) -> Batch {
  require steps.size <= max_steps
  claim result.steps == steps

  Batch { steps, running_totals: running_totals_of(steps), openings: openings_of(steps) }
}

fn running_totals_of(steps: [Step]) -> List<[u32; event_count]> {
  claim result.size == steps.size
  claim every at in 0..steps.size { are_totals(steps[..=at], result[at]) }

  var totals = [u32(0); event_count]
  List.filled_by(steps.size, at => {
    invariant are_totals(steps[..at], totals)

    step = steps[at]
    for column in 0..event_count { totals[column] += step.counts[column] }
    totals
  })
}

fn openings_of(steps: [Step]) -> List<Size> {
  claim result.size == steps.size
  claim every from in 0..steps.size { is_first_opening(steps, from, result[from]) }

  var openings = List.filled(steps.size, Size(0)), opening: Size = steps.size
  for at, step in reverse steps {
    invariant openings.size == steps.size and is_first_opening(steps, at, opening)

    if not step.is_locked { opening = at }
    openings[at] = opening
  }

  openings
}

// Returns the step at whose end an interrupt lands, if it's due at the end of step `due`. A result
// past the last step is the earliest that it could land in the batches that follow.
pub fn Batch.landing(self, due: Size) -> Size {
  claim is_first_opening(@steps, due, result)

  if due < @steps.size { @openings[due] } else { due }
}

// Returns how many of these events the steps before this one caused.
pub fn Batch.count_before(self, event: Event, at: Size) -> Int {
  claim at <= @steps.size and result == count_in(@steps[..at], event)

  if at == 0 { 0 } else { @running_totals[at - 1][Int(event)] }
}

// Returns the step that caused the batch's nth such event, or the batch's size if it has fewer.
pub fn Batch.cause_of(self, event: Event, nth: Int) -> Size {
  claim result <= @steps.size
  claim result == 0 or count_in(@steps[..result], event) < nth
  claim result == @steps.size or nth <= count_in(@steps[..=result], event)

  @running_totals.partition_point(totals => totals[Int(event)] < nth)
}
