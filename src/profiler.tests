import random
import ./counter { Method }
import ./events { Step }
import ./isa { Address }
import ./ledger { Loss, Tally }
import ./scenes { EventCount, events_from }

fn results_of(steps: [Step], take profiler: Profiler, batch_size: BatchSize) -> Results {
  var watcher = profiler
  for some_steps in steps.chunks(batch_size) { watcher.watch(Batch(some_steps)) }
  watcher.finish()
}

fn profile(
  steps: [Step],
  chosen: [Event],
  slice: Interval,
  sampling: Sampling,
  batch_size: BatchSize = 8,
) -> Map<Event, Reading> {
  results_of(steps, Profiler(chosen, slice, sampling), batch_size).readings
}

// Straight-line code in which each step causes one of every event. An underscore is a locked step.
fn steps_of(picture: Str) -> List<Step> {
  List.filled_by(picture.size, at => Step {
    address: u16(at),
    counts: [1; 7],
    is_locked: picture[at] == '_',
  })
}

// Returns the steps at which each of four events was on a counter, with a tick every two cycles.
fn turns(picture: Str) -> Text {
  chosen = [Event.loads, :stores, :misses, :cycles]
  readings = profile(steps_of(picture), chosen, 2, Sampling { method: :precise, period: 1 })
  chosen.map(event => readings[event].samples.keys().map(at => "{at}").join("")).join("/")
}

test turns {
  ""           => "///"
  ".."         => "01/01//"
  "..."        => "01/012/2/"
  ".........." => "016789/012389/2345/4567"
  ".___...."   => "01234/0123456/567/7"
}

test "an interrupt on its way is lost at a turn's end, and isn't given to the next event" {
  readings =
    profile(steps_of("...."), [:loads, :stores, :misses], 2, Sampling { period: 1, skid: 2 })
  expect readings[:loads] == Reading { cycles_on: 2, counted: 2, lost: 2 }
  expect readings[:stores].samples == Map.of_pairs([(u16(2), 1)])
  expect readings[:misses] == Reading { cycles_on: 2, counted: 2, lost: 2 }
}

test "a turn that ends with the run is what loses its interrupt, if the event leaves its counter" {
  (sampling, place) = (Sampling { period: 1, skid: 5 }, Place { first: 0, last: 0 })
  shared = results_of(steps_of(".."), Profiler([:loads, :stores, :misses], 2, sampling, place), 8)
  expect shared.ledgers[:loads].lost == [0, 1, 0] and shared.ledgers[:stores].lost == [0, 0, 1]

  alone = results_of(steps_of(".."), Profiler([:loads, :stores], 2, sampling, place), 8)
  expect alone.ledgers[:loads].lost == [0, 0, 1]
}

type Fate = blamed(address: Address, is_held: Bool) | lost(Loss)

// A plain model, which takes one step and one event at a time, and remembers every one.
type ModelCounter {
  event: Event,
  periods: random.Rng,
  delays: random.Rng,
  left: Int,
  delay: Int? = none,
  pending_cause: Address = 0,
  reading: Reading = Reading {},
  events: List<Address> = [],  // The cause of each.
  overflows: List<(Address, Fate)> = [],
}

fn ModelCounter.step(edit self, step: Step, sampling: Sampling) {
  @reading.cycles_on += step.count(:cycles)
  for _ in 0..step.count(@event) {
    @reading.counted += 1
    @events.push(step.address)
    @left -= 1
    if @left > 0 { continue }

    @left = sampling.period
    if sampling.method is :random | :both { @left += @periods.between(-(@left / 2), @left / 2) }

    if sampling.method is :precise | :both {
      @reading.samples.increment(step.address)
      @overflows.push((step.address, :blamed(step.address, false)))
    } else if @delay is none {
      @delay = sampling.skid + @delays.between(0, sampling.jitter)
      @pending_cause = step.address
    } else {
      @reading.lost += 1
      @overflows.push((step.address, :lost(:one_pending)))
    }
  }

  delay = @delay else return
  @delay = delay - 1
  if delay <= 0 and not step.is_locked {
    @reading.samples.increment(step.address)
    @overflows.push((@pending_cause, :blamed(step.address, delay < 0)))
    @delay = none
  }
}

fn ModelCounter.cancel(edit self, loss: Loss) {
  @reading.lost += Int(@delay is not none)
  if @delay is not none { @overflows.push((@pending_cause, :lost(loss))) }
  @delay = none
}

fn model(steps: [Step], chosen: [Event], slice: Int, sampling: Sampling) -> List<ModelCounter> {
  var queue = chosen.map(event => {
    stream = 14 * Int(sampling.trial) + 2 * Int(event)
    var periods = random.stream(sampling.seed, stream)
    left = periods.between(1, sampling.period)
    ModelCounter { event, periods, delays: random.stream(sampling.seed, stream + 1), left }
  })

  var since_tick = 0
  for step in steps {
    for at in 0..min(queue.size, 2) { queue[at].step(step, sampling) }
    since_tick += step.count(:cycles)
    if queue.size > 2 and since_tick >= slice and not step.is_locked {
      queue[0].cancel(:turn_ended)
      queue = queue[1..] + queue[..1]
      since_tick = 0
    }
  }

  for edit counter in queue { counter.cancel(:program_ended) }
  queue
}

type BatchSize = Int where 1 <= it <= 40

// There are under 150 steps here, so periods and slices are shorter than a Scene's. Delays are
// longer, so that an interrupt can cross several small batches, or a whole locked section.
type ShortInterval = Int where 1 <= it <= 30
type LongDelay = u32 where it <= 12

// One profiler's settings, and made-up steps for it to watch, with no program behind them.
type Workload {
  seed: Int,
  events: EventCount,
  slice: ShortInterval,
  method: Method,
  period: ShortInterval,
  skid: LongDelay,
  jitter: LongDelay,
  trial: u32,
}

fn Workload.sampling(self) -> Sampling {
  Sampling {
    method: @method,
    period: @period,
    skid: @skid,
    jitter: @jitter,
    seed: @seed,
    trial: @trial,
  }
}

fn Workload.chosen(self) -> List<Event> { events_from(@seed, @events) }

fn Workload.steps(self) -> List<Step> {
  var rng = random.new(@seed), is_locked = false
  List.filled_by(rng.below(150), at => {
    if rng.chance(if is_locked { 0.2 } else { 0.1 }) { is_locked = not is_locked }
    var counts = [u8(rng.between(1, 6)), 1, 0, 0, 0, 0, 0]
    for column in 2..7 { counts[column] = u8(rng.below(2)) }
    Step { address: u16(at), counts, is_locked }
  })
}

test "the profiler agrees with a plain model, wherever batches end" (
  work: Workload,
  size: BatchSize,
) {
  counters = model(work.steps(), work.chosen(), work.slice, work.sampling())
  expect profile(work.steps(), work.chosen(), work.slice, work.sampling(), size)
    == Map.of(counters, counter => (counter.event, counter.reading))
}

fn tallied(samples: [(Address, Bool)]) -> ledger.Tallies {
  Map.of(samples, ((address, _)) => {
    same = samples.filter(other => other.0 == address)
    (address, Tally { samples: same.size, held: same.count(other => other.1) })
  })
}

type LoopAddress = u16 where it < 11

test "each ledger agrees with the plain model, and changes no reading" (
  work: Workload,
  size: BatchSize,
  ends: (LoopAddress, LoopAddress),
) {
  steps = work.steps().map(step => Step { ..step, address: step.address % 11 })
  (first, last) = (min(ends.0, ends.1), max(ends.0, ends.1))
  profiler = Profiler(work.chosen(), work.slice, work.sampling(), Place { first, last })
  results = results_of(steps, profiler, size)
  expect results.readings == profile(steps, work.chosen(), work.slice, work.sampling())

  for counter in model(steps, work.chosen(), work.slice, work.sampling()) {
    found = results.ledgers[counter.event]
    from_here = counter.overflows.filter(((cause, _)) => first <= cause <= last)
    expect found.counted == counter.events.count(cause => first <= cause <= last)
    expect found.overflows == from_here.size
    for loss in Loss.all {
      expect found.lost[Int(loss)] == from_here.count(((_, fate)) => fate == :lost(loss))
    }

    went_to = from_here.filter_map(((_, fate)) => {
      if fate is :blamed(address, is_held) { (address, is_held) } else { none }
    })

    came_from = counter.overflows.filter_map(((cause, fate)) => {
      if fate is :blamed(address, is_held) and first <= address <= last {
        (cause, is_held)
      } else {
        none
      }
    })

    expect found.went_to == tallied(went_to) and found.came_from == tallied(came_from)
  }
}

test "the events share exactly two counters' time" (work: Workload) {
  readings = profile(work.steps(), work.chosen(), work.slice, work.sampling())
  elapsed = work.steps().sum(step => Int(step.count(:cycles)))
  expect readings.values().sum(reading => reading.cycles_on) == min(work.events, 2) * elapsed
}

test "what happens while an event is off the counters leaves no trace" (work: Workload) {
  // With a miss at every step, and every miss captured, the samples show when it had a turn.
  var all_missing = copy work.steps()
  for edit step in all_missing { step.counts[Int(Event.misses)] = 1 }
  seen = profile(all_missing, Event.all, work.slice, Sampling { method: :precise, period: 1 })

  altered = work.steps().map(step => {
    if seen[:misses].samples.has(step.address) { step } else { all_missing[step.address] }
  })

  expect profile(altered, Event.all, work.slice, work.sampling())
    == profile(work.steps(), Event.all, work.slice, work.sampling())
}

test "a reading depends only on its own event, during its own turns" (
  work: Workload,
  event: Event,
) {
  // With the event at every step, and every one captured, the samples show when it had a turn.
  steps = work.steps()
  var probe = copy steps
  for edit step in probe { step.counts[Int(event)] = max(step.count(event), 1) }
  seen = profile(probe, Event.all, work.slice, Sampling { method: :precise, period: 1 })
  is_watched = steps.map(step => seen[event].samples.has(step.address))

  // Cycles and locks decide the turns. But a step that's followed by a turn is a tick, however
  // long.
  var rng = random.new(work.seed), altered = copy steps
  for at, edit step in altered {
    for other in Event.all[1..] {
      if other != event or not is_watched[at] { step.counts[Int(other)] = u8(rng.below(2)) }
    }

    if is_watched[at] { continue }
    step.address = u16(rng.below(150))
    if is_watched.get(at + 1) != false { step.counts[Int(Event.cycles)] += 9 }
  }

  expect profile(altered, Event.all, work.slice, work.sampling())[event]
    == profile(steps, Event.all, work.slice, work.sampling())[event]
}
