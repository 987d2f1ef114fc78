// A performance counter that's programmed for one event, and the late interrupt that it raises.

import random
import ./batch { Batch }
import ./events { Event, event_count }
import ./isa { Address }

// The processor's counters and its timer are 48 bits wide.
pub type Interval = Int where 1 <= it <= 1 << 47

pub table Method | is_random: Bool | is_precise: Bool {
  plain          | false           | false
  random         | true            | false
  precise        | false           | true
  both           | true            | true
}

pub data Sampling {
  method: Method = :plain,
  period: Interval,  // The events from one overflow to the next, or their mean if that's random.
  skid: u32 = 0,     // How many instructions late an interrupt is, at least.
  jitter: u32 = 0,   // It's later still by a random number up to this.
  seed: Int = 1,
  trial: u32 = 0,  // Each trial draws its own numbers from the seed.
}

// All that a counter reveals.
pub data Reading {
  cycles_on: Int = 0,  // How long the event was on a counter.
  counted: Int = 0,
  samples: Map<Address, Int> = Map(),  // How often each instruction was blamed.
  lost: Int = 0,                       // Overflows that gave no sample.
}

pub fn Reading.sample_count(self) -> Int { @samples.values().sum() }

// Between an event's turns this is kept as it is, as a driver saves and restores a counter.
pub type Counter {
  pub readonly event: Event,
  pub readonly reading: Reading = Reading {},
  sampling: Sampling,
  until_overflow: Int,
  interrupt_due: Size? = none,  // A step, counted from the start of the current batch.

  // These are separate so that precise capture, which draws no delays, sees the same overflows.
  periods: random.Rng,
  delays: random.Rng,
}

pub fn Counter.new(event: Event, sampling: Sampling) -> Counter {
  stream = 2 * (Int(sampling.trial) * event_count + Int(event))
  var periods = random.stream(sampling.seed, stream)

  // A counter starts anywhere in its period, so trials differ even if the period is fixed.
  until_overflow = periods.between(1, sampling.period)
  Counter {
    event,
    sampling,
    until_overflow,
    periods,
    delays: random.stream(sampling.seed, stream + 1),
  }
}

// Counts the steps in from..to.
pub fn Counter.watch(edit self, batch: Batch, from: Size, to: Size) {
  start = batch.count_before(@event, from)
  end = batch.count_before(@event, to)
  @reading.counted += end - start
  @reading.cycles_on += batch.count_before(:cycles, to) - batch.count_before(:cycles, from)

  var next_overflow = start + @until_overflow
  while next_overflow <= end {
    @overflow(batch, batch.cause_of(@event, next_overflow))
    next_overflow += @next_period()
  }

  @until_overflow = next_overflow - end
  @deliver_before(batch, to)
}

// Call this after watching a batch's last step, to carry a pending interrupt into the next batch.
pub fn Counter.end_batch(edit self, batch: Batch) {
  @interrupt_due = @interrupt_due.map(due => batch.landing(due) - batch.steps.size)
}

// Ends the event's turn. An interrupt that's still on its way never arrives.
pub fn Counter.stop(edit self) {
  if @interrupt_due.take() is not none { @reading.lost += 1 }
}

fn Counter.next_period(edit self) -> Int {
  period = @sampling.period
  if not @sampling.method.is_random { return period }
  @periods.between(period - period / 2, period + period / 2)
}

fn Counter.overflow(edit self, batch: Batch, cause: Size) {
  @deliver_before(batch, cause)
  if @sampling.method.is_precise {
    @reading.samples.increment(batch.steps[cause].address)
  } else if @interrupt_due is none {
    @interrupt_due = cause + @sampling.skid + @delays.between(0, @sampling.jitter)
  } else {
    @reading.lost += 1  // A counter can have only one interrupt pending.
  }
}

// Takes the pending interrupt's sample, if it lands before this step.
fn Counter.deliver_before(edit self, batch: Batch, step: Size) {
  due = @interrupt_due else return
  landing = batch.landing(due)
  if landing >= step { return }

  @reading.samples.increment(batch.steps[landing].address)
  @interrupt_due = none
}
