// The exact profile, which no real profiler gets to see.

import ./events { Event, Step, event_count }
import ./isa { Address }

// For each address, a count of each event.
pub type Truth { pub readonly rows: List<[Int; event_count]> }

pub fn Truth.new(program_size: Size) -> Truth {
  claim result.rows.size == program_size
  claim every row in result.rows { row == [0; event_count] }

  Truth { rows: List.filled(program_size, [0; event_count]) }
}

pub fn Truth.record(edit self, steps: [Step]) {
  // Each event is added once, to the instruction that caused it, and nothing else is added.
  claim @rows.size == old @rows.size
  claim every address in 0..@rows.size {
    every column in 0..event_count {
      @rows[address][column] == (old @rows)[address][column] + caused(steps, address, column)
    }
  }

  claim every step in steps { step.address < @rows.size }

  for step in steps {
    edit row = @rows[step.address]
    for column in 0..event_count { row[column] += step.counts[column] }
  }
}

// It has each event of these steps once, at the instruction that caused it, and nothing else.
pub spec fn Truth.is_profile_of(self, steps: [Step]) -> Bool {
  (every step in steps { step.address < @rows.size }) and every address in 0..@rows.size {
    every column in 0..event_count { @rows[address][column] == caused(steps, address, column) }
  }
}

spec fn caused(steps: [Step], address: Int, column: Int) -> Int {
  require 0 <= column < event_count

  steps.sum(step => if step.address == address { Int(step.counts[column]) } else { 0 })
}

pub fn Truth.count(self, event: Event, address: Address) -> Int { @rows[address][Int(event)] }

pub fn Truth.total(self, event: Event) -> Int { @rows.sum(row => row[Int(event)]) }

// No event is left out of a total, or is in it twice.
pub proof fn total_is_exact(truth: Truth, steps: [Step], event: Event) {
  require truth.is_profile_of(steps)
  claim truth.total(event) == events.count_in(steps, event)

  rows_add_up(truth, steps, event, truth.rows.size)
}

proof fn rows_add_up(truth: Truth, steps: [Step], event: Event, end: Int) {
  require truth.is_profile_of(steps) and 0 <= end <= truth.rows.size
  claim truth.rows[..end].sum(row => row[Int(event)])
    == steps.sum(step => if step.address < end { Int(step.count(event)) } else { 0 })

  if end > 0 { rows_add_up(truth, steps, event, end - 1) }
}
