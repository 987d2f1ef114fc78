// Where one event's blame came from and went to, at one place. No real counter knows a sample's
// cause, so a counter only writes to this, and nothing in it reaches a reading or an estimate.

import ./events { Event, Step }
import ./isa { Address }
import ./places { Place }

pub data Tally {
  samples: Int = 0,
  held: Int = 0,  // Those that a lock made later than their own skid and jitter.
}

pub type Tallies = Map<Address, Tally>

// Why an overflow gave no sample.
pub table Loss  | wording: Str {
  one_pending   | "one was pending"
  turn_ended    | "turn ended"
  program_ended | "program ended"
}

pub data Interrupt { cause: Address, is_held: Bool = false }

// It has at most two tallies for each instruction, however many samples are taken.
pub type Ledger {
  pub readonly place: Place,
  pub readonly counted: Int = 0,            // The events caused here during the event's turns.
  pub readonly overflows: Int = 0,          // Those caused here.
  pub readonly came_from: Tallies = Map(),  // The samples that blame this place, by their cause.
  pub readonly went_to: Tallies = Map(),    // The samples caused here, by whom they blame.
  pub readonly lost: [Int; 3] = [0; 3],     // The overflows caused here, in the order of Loss.
  pub readonly pending: Interrupt? = none,
}
  // Each overflow caused here is a sample, is lost for one reason, or is still on its way.
  claim @overflows
    == total(@went_to)
      + @lost.sum()
      + Int(@pending is some(interrupt) and @place.has(interrupt.cause))
  claim every count in @lost { count >= 0 }

pub spec fn total(tallies: Tallies) -> Int { tallies.values().sum(tally => tally.samples) }

pub spec fn samples_at(tallies: Tallies, address: Address) -> Int {
  tallies.get(address)?.samples else 0
}

pub fn Ledger.new(place: Place) -> Ledger { Ledger { place } }

pub fn Ledger.count(edit self, event: Event, steps: [Step]) {
  @counted += steps.sum(step => if @place.has(step.address) { Int(step.count(event)) } else { 0 })
}

// Records an overflow. It raises an interrupt, unless one is pending.
pub fn Ledger.overflow(edit self, cause: Address) {
  if @place.has(cause) { @overflows += 1 }
  if @pending is none {
    @pending = Interrupt { cause }
  } else if @place.has(cause) {
    @lost[Int(Loss.one_pending)] += 1
  }
}

// The pending interrupt is due, but a lock keeps it out.
pub fn Ledger.hold(edit self) {
  if edit @pending is some(interrupt) { interrupt.is_held = true }
}

// The pending interrupt lands.
pub fn Ledger.land(edit self, blamed: Address) {
  interrupt = @pending.take() else panic("only a pending interrupt can land")
  if @place.has(blamed) {
    add_sample(edit @came_from, interrupt.cause, interrupt.is_held)
  }

  if @place.has(interrupt.cause) { add_sample(edit @went_to, blamed, interrupt.is_held) }
}

// Any interrupt that's pending will never land.
pub fn Ledger.cancel(edit self, loss: Loss) {
  if @pending.take() is some(interrupt) and @place.has(interrupt.cause) { @lost[Int(loss)] += 1 }
}

fn add_sample(edit tallies: Tallies, address: Address, is_held: Bool) {
  edit tally = tallies.get_or_insert(address, Tally {})
  tally.samples += 1
  tally.held += Int(is_held)
}
