// A performance counter that's programmed for one event, and the late interrupt that it raises.

part proofs/counter

import random
import ./batch { Batch }
import ./events { Event, Step, count_in, event_count }
import ./history { Cause, History, Sample, Setup }
import ./isa { Address }
import ./ledger { Ledger, Loss }
import ./places { Place }

// The processor's counters and its timer are 48 bits wide.
pub type Interval = Int where 1 <= it <= 1 << 47

pub table Method | is_random: Bool | is_precise: Bool {
  plain          | false           | false
  random         | true            | false
  precise        | false           | true
  both           | true            | true
}

pub data Sampling {
  method: Method = :plain,
  period: Interval,  // The events from one overflow to the next, or their mean if that's random.
  skid: u32 = 0,     // How many instructions late an interrupt is, at least.
  jitter: u32 = 0,   // It's later still by a random number up to this.
  seed: Int = 1,
  trial: u32 = 0,  // Each trial draws its own numbers from the seed.
}

pub spec fn Sampling.setup(self, event: Event) -> Setup {
  Setup { event, method: @method, period: @period, skid: @skid, jitter: @jitter }
}

// All that a counter reveals.
pub data Reading {
  cycles_on: Int = 0,  // How long the event was on a counter.
  counted: Int = 0,
  samples: Map<Address, Int> = Map(),  // How often each instruction was blamed.
  lost: Int = 0,                       // Overflows that gave no sample.
}

pub fn Reading.sample_count(self) -> Int { @samples.values().sum() }

// Between an event's turns this is kept as it is, as a driver saves and restores a counter.
pub type Counter {
  pub readonly event: Event,
  pub readonly reading: Reading = Reading {},
  pub readonly sampling: Sampling,
  until_overflow: Int,
  interrupt_due: Size? = none,  // A step, counted from the start of the current batch.

  // These are separate so that precise capture, which draws no delays, sees the same overflows.
  periods: random.Rng,
  delays: random.Rng,

  // Only `explain` keeps one. It's boxed so that the many counters of `run` stay small.
  pub readonly ledger: Box<Ledger>?,

  pub readonly past: ProofOnly<History> = proof_only(History {}),
  cursor: ProofOnly<Cursor> = proof_only(Cursor {}),
}
  claim @reading.cycles_on == count_in(@past.watched, :cycles)
  claim @reading.counted == count_in(@past.watched, @event)
  claim @past.has_periods(@sampling.setup(@event))
  claim @past.has_fair_samples(@sampling.setup(@event))
  claim @past.is_tallied_in(@reading)
  claim @past.samples.size + @reading.lost + Int(@interrupt_due is not none) == @past.overflows.size
  claim if @interrupt_due is some(due) { @cursor.is_pending(@past, @sampling.setup(@event), due) }
  claim @past.has_true_causes(@event)
  claim if @ledger is some(kept) {
    @past.is_kept_in(kept.value, @event)
      and (kept.pending is none) == (@interrupt_due is none)
      and if kept.pending is some(interrupt) {
        interrupt.cause == @past.watched.get(@cursor.cause)?.address
      }
  }

pub spec fn Counter.place(self) -> Place? { @ledger?.place }

// No overflow has been skipped.
pub spec fn Counter.is_caught_up(self) -> Bool {
  @until_overflow >= 1
    and @past.last_overflow() <= @reading.counted
    and @sampling.setup(@event).may_follow(@past.overflows, @reading.counted + @until_overflow)
}

// It can go on from this step, since any interrupt that's pending hasn't landed before it.
pub spec fn Counter.is_at(self, batch: Batch, step: Int) -> Bool {
  due = @interrupt_due else return true
  @cursor.end == step and @mirrors(batch, due) and history.are_locked(batch.steps, due, step)
}

pub spec fn Counter.is_between_batches(self) -> Bool { @is_stopped() or @cursor.end == 0 }

pub spec fn Counter.is_stopped(self) -> Bool { @interrupt_due is none }

// It was programmed in the same way.
pub spec fn Counter.is_like(self, other: Counter) -> Bool {
  @event == other.event and @sampling == other.sampling and @place() == other.place()
}

// It's the earlier counter, once that has watched these steps too.
pub spec fn Counter.continues(self, earlier: Counter, steps: [Step]) -> Bool {
  @is_like(earlier) and @is_caught_up() and @past.watched == earlier.past.watched + steps
}

pub fn Counter.new(event: Event, sampling: Sampling, place: Place? = none) -> Counter {
  claim result.event == event and result.sampling == sampling and result.past.watched == []
  claim result.is_caught_up() and result.is_stopped() and result.place() == place

  stream = 2 * (Int(sampling.trial) * event_count + Int(event))
  var periods = random.stream(sampling.seed, stream)

  // A counter starts anywhere in its period, so trials differ even if the period is fixed.
  until_overflow = periods.between(1, sampling.period)
  Counter {
    event,
    sampling,
    until_overflow,
    periods,
    delays: random.stream(sampling.seed, stream + 1),
    ledger: place.map(here => Box.of(Ledger(here))),
  }
}

// Counts the steps in from..to.
pub fn Counter.watch(edit self, batch: Batch, from: Size, to: Size) {
  proved require from <= to <= batch.steps.size and @is_caught_up() and @is_at(batch, from)

  claim @continues(old self, batch.steps[from..to]) and @is_at(batch, to)

  start = batch.count_before(@event, from)
  end = batch.count_before(@event, to)
  spec uncounted = start - @reading.counted
  spec earlier = @past.watched

  @reading.counted += end - start
  @reading.cycles_on += batch.count_before(:cycles, to) - batch.count_before(:cycles, from)
  if edit @ledger is some(ledger) { ledger.count(@event, batch.steps[from..to]) }
  @past = proof_only(History { ..@past, watched: @past.watched + batch.steps[from..to] })
  @cursor = proof_only(Cursor { ..@cursor, end: to })

  var next_overflow = start + @until_overflow
  while next_overflow <= end {
    invariant @is_like(old self) and @past.watched == earlier + batch.steps[from..to]
    invariant @cursor.end == to and @mirrors(batch, @interrupt_due else to)
    invariant next_overflow > start and @past.last_overflow() <= end - uncounted

    // The next overflow is one period after the last, in whichever batch or turn that was.
    invariant @sampling.setup(@event).may_follow(@past.overflows, next_overflow - uncounted)

    cause = batch.cause_of(@event, next_overflow)
    proof history.cause_in_stretch(earlier, batch.steps, from, to, @event, next_overflow, cause)
    @overflow(batch, cause, proof_only(next_overflow - uncounted))
    next_overflow += @next_period()
  }

  @until_overflow = next_overflow - end
  @deliver_before(batch, to)
}

// Call this after watching a batch's last step, to carry a pending interrupt into the next batch.
pub fn Counter.end_batch(edit self, batch: Batch) {
  proved require @is_at(batch, batch.steps.size) and @is_caught_up()

  claim @continues(old self, []) and @is_between_batches()

  proof if @interrupt_due is some(due) { locks_are_mirrored(self, batch, due, batch.steps.size) }
  if edit @ledger is some(ledger) and @interrupt_due is some(due) and batch.landing(due) > due {
    ledger.hold()
  }

  @interrupt_due = @interrupt_due.map(due => batch.landing(due) - batch.steps.size)
  @cursor = proof_only(Cursor { ..@cursor, end: 0 })
}

// Ends the event's turn. An interrupt that's still on its way never arrives.
pub fn Counter.stop(edit self, loss: Loss) {
  claim @is_like(old self) and @past == old @past and @is_stopped()
  claim @is_caught_up() == (old self).is_caught_up()

  if @interrupt_due.take() is not none { @reading.lost += 1 }
  if edit @ledger is some(ledger) { ledger.cancel(loss) }
}

fn Counter.next_period(edit self) -> Int {
  spec setup = (old @sampling).setup(old @event)
  claim 1 <= setup.shortest_period() <= result <= setup.longest_period()

  period = @sampling.period
  if not @sampling.method.is_random { return period }
  @periods.between(period - period / 2, period + period / 2)
}

// The step `cause` of the batch caused the nth event that this has counted.
fn Counter.overflow(edit self, batch: Batch, cause: Size, nth: ProofOnly<Int>) {
  proved require @mirrors(batch, @interrupt_due else cause) and @mirrors(batch, cause)
  proved require @sampling.setup(@event).may_follow(@past.overflows, nth)
  proved require history.is_cause(@past.watched, @event, nth, @cursor.position(@past, cause))

  claim @past.watched == old @past.watched and @past.overflows == old @past.overflows + [nth]
  claim @place() == (old self).place()
  claim @cursor.end == old @cursor.end and @mirrors(batch, @interrupt_due else cause)

  @deliver_before(batch, cause)
  spec overflow = @past.overflows.size
  spec at = @cursor.position(@past, cause)
  source = batch.steps[cause].address
  @past = proof_only(
    History {
      ..@past,
      overflows: @past.overflows + [nth],
      causes: @past.causes + [Cause { position: at, address: source }],
    }
  )
  if edit @ledger is some(ledger) { ledger.overflow(source) }
  if @sampling.method.is_precise {
    if edit @ledger is some(ledger) { ledger.land(source) }
    take_sample(
      edit @reading,
      edit @past,
      source,
      proof_only(Sample { overflow, cause: at, landing: at, address: source, source }),
      proof_only(@sampling.setup(@event)),
    )
  } else if @interrupt_due is none {
    @interrupt_due = cause + @sampling.skid + @delays.between(0, @sampling.jitter)
    @cursor = proof_only(Cursor { ..@cursor, overflow, cause: at })
  } else {
    @reading.lost += 1  // A counter can have only one interrupt pending.
  }
}

// Takes the pending interrupt's sample, if it lands before this step.
fn Counter.deliver_before(edit self, batch: Batch, step: Size) {
  proved require step <= @cursor.end and @mirrors(batch, @interrupt_due else step)

  claim @past.watched == old @past.watched and @past.overflows == old @past.overflows
  claim @cursor == old @cursor and @place() == (old self).place()
  claim if @interrupt_due is some(due) {
    due == old @interrupt_due and history.are_locked(batch.steps, due, step)
  }

  due = @interrupt_due else return
  landing = batch.landing(due)
  if landing >= step { return }

  proof locks_are_mirrored(self, batch, due, landing)
  address = batch.steps[landing].address
  spec sample = Sample {
    overflow: @cursor.overflow,
    cause: @cursor.cause,
    landing: @cursor.position(@past, landing),
    address,
    source: @past.watched[@cursor.cause].address,
  }

  take_sample(
    edit @reading,
    edit @past,
    address,
    proof_only(sample),
    proof_only(@sampling.setup(@event)),
  )
  @interrupt_due = none
  if edit @ledger is some(ledger) {
    if landing > due { ledger.hold() }
    ledger.land(address)
  }
}

fn take_sample(
  edit reading: Reading,
  edit past: ProofOnly<History>,
  address: Address,
  sample: ProofOnly<Sample>,
  setup: ProofOnly<Setup>,
) {
  proved require past.is_tallied_in(reading) and past.has_fair_samples(setup)
  proved require sample.address == address and past.is_fair(sample, setup)
  proved require every earlier in past.samples { earlier.overflow < sample.overflow }

  claim past == History { ..old past, samples: old past.samples + [sample] }
  claim past.is_tallied_in(reading) and past.has_fair_samples(setup)

  reading.samples.get_or_insert(address, 0) += 1
  past = proof_only(History { ..past, samples: past.samples + [sample] })
}
