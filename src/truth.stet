// The exact profile, which no real profiler gets to see.

import ./events { Event, Step, event_count }
import ./isa { Address }

// For each address, a count of each event.
pub type Truth { pub readonly rows: List<[Int; event_count]> }

pub fn Truth.new(program_size: Size) -> Truth {
  claim result.rows.size == program_size
  claim every row in result.rows { row == [0; event_count] }

  Truth { rows: List.filled(program_size, [0; event_count]) }
}

pub fn Truth.record(edit self, steps: [Step]) {
  // Each event is added once, to the instruction that caused it, and nothing else is added.
  claim @rows.size == old @rows.size
  claim every address in 0..@rows.size {
    every column in 0..event_count {
      @rows[address][column] == (old @rows)[address][column] + caused(steps, address, column)
    }
  }

  for step in steps {
    edit row = @rows[step.address]
    for column in 0..event_count { row[column] += step.counts[column] }
  }
}

spec fn caused(steps: [Step], address: Int, column: Int) -> Int {
  require 0 <= column < event_count

  steps.sum(step => if step.address == address { Int(step.counts[column]) } else { 0 })
}

pub fn Truth.count(self, event: Event, address: Address) -> Int { @rows[address][Int(event)] }

pub fn Truth.total(self, event: Event) -> Int { @rows.sum(row => row[Int(event)]) }
