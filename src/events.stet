// What the processor tells those who watch it.

import ./isa

pub type Event = cycles | instructions | loads | stores | misses | branches | mispredicts

pub const event_count = 7

pub type EventChoice = List<Event>
  where every later in 0..it.size {
    every earlier in 0..later { it[earlier] != it[later] }
  }, "names an event twice"

// One execution of one instruction.
pub data Step {
  address: isa.Address,
  counts: [u8; event_count],  // How many of each event it caused, in the order of Event's cases.
  is_locked: Bool,            // Whether interrupts are held off when it ends.
}

pub fn Step.count(self, event: Event) -> u8 { @counts[Int(event)] }

// It took some time, and no event happened more than once a cycle.
pub spec fn Step.is_possible(self) -> Bool {
  @count(:cycles) >= 1 and every event: Event { @count(event) <= @count(:cycles) }
}

pub spec fn count_in(steps: [Step], event: Event) -> Int {
  steps.sum(step => Int(step.count(event)))
}
