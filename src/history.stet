// What a counter's reading has to be, given the steps that it watched. This is only for claims, and
// none of it is built. A position counts only the watched steps, so two steps are at least as far
// apart in the run as they are here.

import ./counter { Method, Reading }
import ./events { Event, Step, count_in }
import ./isa { Address }
import ./ledger { Ledger, samples_at }
import ./places { Place }

pub spec data Setup { event: Event, method: Method, period: Int, skid: Int, jitter: Int }

pub spec data Sample {
  overflow: Int,  // Which one raised it.
  cause: Int,     // The position of the step that overflowed.
  landing: Int,   // The position of the step that it blames.
  address: Address,
  source: Address,  // The address of the step that overflowed.
}

// The step that caused an overflow.
pub spec data Cause { position: Int, address: Address }

pub spec data History {
  watched: List<Step> = [],
  overflows: List<Int> = [],  // How many events had been counted at each one.
  causes: List<Cause> = [],   // One for each overflow.
  samples: List<Sample> = [],
}

// Everything in the reading is accounted for by these steps.
pub spec fn is_reading_of(reading: Reading, setup: Setup, watched: [Step]) -> Bool {
  reading.cycles_on == count_in(watched, :cycles)
    and reading.counted == count_in(watched, setup.event)
    and any past: History { past.watched == watched and past.explains(reading, setup) }
}

// The same overflows and samples account for everything in the reading and in the ledger.
pub spec fn is_ledger_of(kept: Ledger, reading: Reading, setup: Setup, watched: [Step]) -> Bool {
  kept.pending is none and any past: History {
    past.watched == watched
      and past.explains(reading, setup)
      and past.has_true_causes(setup.event)
      and past.is_kept_in(kept, setup.event)
  }
}

pub spec fn History.explains(self, reading: Reading, setup: Setup) -> Bool {
  @has_periods(setup)
    and @last_overflow() <= reading.counted < @last_overflow() + setup.longest_period()
    and @has_fair_samples(setup)
    and @is_tallied_in(reading)
    and @samples.size + reading.lost == @overflows.size
}

pub spec fn Setup.longest_period(self) -> Int {
  if @method is :random | :both { @period + @period / 2 } else { @period }
}

pub spec fn Setup.shortest_period(self) -> Int { 2 * @period - @longest_period() }

pub spec fn History.last_overflow(self) -> Int { @overflows.last() else 0 }

pub spec fn Setup.may_follow(self, earlier: [Int], overflow: Int) -> Bool {
  previous = earlier.last() else return 1 <= overflow <= @period
  @shortest_period() <= overflow - previous <= @longest_period()
}

pub spec fn History.has_periods(self, setup: Setup) -> Bool {
  every at, overflow in @overflows { setup.may_follow(@overflows[..at], overflow) }
}

// Each sample comes from an overflow of its own, and lands where that one's interrupt may.
pub spec fn History.has_fair_samples(self, setup: Setup) -> Bool {
  (every sample in @samples { @is_fair(sample, setup) })
    and every at in 1..@samples.size { @samples[at - 1].overflow < @samples[at].overflow }
}

pub spec fn History.is_fair(self, sample: Sample, setup: Setup) -> Bool {
  0 <= sample.overflow < @overflows.size
    and is_cause(@watched, setup.event, @overflows[sample.overflow], sample.cause)
    and sample.cause <= sample.landing < @watched.size
    and sample.source == @watched[sample.cause].address
    and sample.address == @watched[sample.landing].address
    and setup.may_land(@watched, sample.cause, sample.landing)
}

// The step at this position caused the nth such event.
pub spec fn is_cause(steps: [Step], event: Event, nth: Int, at: Int) -> Bool {
  0 <= at < steps.size and count_in(steps[..at], event) < nth <= count_in(steps[..=at], event)
}

// An interrupt is never early or in a locked section, and only a locked section makes it late.
pub spec fn Setup.may_land(self, steps: [Step], cause: Int, landing: Int) -> Bool {
  require 0 <= landing < steps.size

  if @method is :precise | :both { return landing == cause }
  cause + @skid <= landing
    and not steps[landing].is_locked
    and are_locked(steps, cause + @skid + @jitter, landing)
}

pub spec fn are_locked(steps: [Step], from: Int, to: Int) -> Bool {
  every at in from..to { 0 <= at < steps.size and steps[at].is_locked }
}

pub spec fn History.is_tallied_in(self, reading: Reading) -> Bool {
  reading.samples.values().sum() == @samples.size and every address: Address {
    (reading.samples.get(address) else 0) == @samples.count(sample => sample.address == address)
  }
}

pub spec fn History.has_true_causes(self, event: Event) -> Bool {
  @causes.size == @overflows.size and every at, cause in @causes {
    is_cause(@watched, event, @overflows[at], cause.position)
      and cause.address == @watched[cause.position].address
  }
}

// It has each sample that blames its place once, at its cause, and each that was caused there once,
// at the instruction that's blamed.
pub spec fn History.is_kept_in(self, kept: Ledger, event: Event) -> Bool {
  here = kept.place
  kept.counted == count_at(@watched, event, here)
    and kept.overflows == @causes.count(cause => is_in(here, cause.address))
    and ledger.total(kept.came_from) == @samples.count(sample => is_in(here, sample.address))
    and (every address: Address {
      samples_at(kept.came_from, address)
        == @samples.count(sample => is_in(here, sample.address) and sample.source == address)
    })
    and every address: Address {
      samples_at(kept.went_to, address)
        == @samples.count(sample => is_in(here, sample.source) and sample.address == address)
    }
}

pub spec fn is_in(place: Place, address: Int) -> Bool { place.first <= address <= place.last }

pub spec fn count_at(steps: [Step], event: Event, place: Place) -> Int {
  steps.sum(step => if is_in(place, step.address) { Int(step.count(event)) } else { 0 })
}

// A cause that's found in a batch is still the cause when part of that batch joins the history.
pub proof fn cause_in_stretch(
  earlier: [Step],
  steps: [Step],
  from: Int,
  to: Int,
  event: Event,
  nth: Int,
  cause: Int,
) {
  require 0 <= from <= to <= steps.size and 0 <= cause <= steps.size
  require count_in(steps[..from], event) < nth <= count_in(steps[..to], event)
  require cause == 0 or count_in(steps[..cause], event) < nth
  require cause == steps.size or nth <= count_in(steps[..=cause], event)
  claim from <= cause < to
  claim is_cause(
    earlier + steps[from..to],
    event,
    nth - count_in(steps[..from], event) + count_in(earlier, event),
    earlier.size + cause - from,
  )
}
