import ./events { Step }

// Watches for misses in straight-line code, drawn as a character for each step. An x is a miss and
// a dot isn't. X and _ are the same in a locked section.
fn counter_after(picture: Str, sampling: Sampling, place: Place? = none) -> Counter {
  steps = List.filled_by(picture.size, at => Step {
    address: u16(at),
    counts: [2, 1, 0, 0, u8(picture[at] is 'x' | 'X'), 0, 0],
    is_locked: picture[at] is 'X' | '_',
  })

  var counter = Counter(:misses, sampling, place)
  counter.watch(Batch(steps), 0, steps.size)
  counter.stop(:program_ended)
  counter
}

fn watch_misses(picture: Str, sampling: Sampling) -> Reading {
  counter_after(picture, sampling).reading
}

// Samples every miss. Returns the samples at each step, and how many were lost.
fn blame(picture: Str, method: Method, skid: u32) -> (Text, Int) {
  reading = watch_misses(picture, Sampling { method, period: 1, skid })
  marks = List.filled_by(picture.size, at => reading.samples.get(u16(at)).map(n => "{n}") else ".")
  (marks.join(""), reading.lost)
}

test "an interrupt blames the instruction that's `skid` after the cause" {
  expect blame(".x....", :plain, 0) == (".1....", 0)
  expect blame(".x....", :plain, 3) == ("....1.", 0)
}

test "a locked section passes its blame to the instruction that ends it" {
  expect blame("_X___..", :plain, 1) == (".....1.", 0)
  expect blame("x.___..", :plain, 2) == (".....1.", 0)
  expect blame("___X...", :plain, 2) == (".....1.", 0)
}

test "an overflow is lost if an interrupt is pending, or its own never lands" {
  expect blame("x.xx...", :plain, 2) == ("..1..1.", 1)
  expect blame("XXX.", :plain, 0) == ("...1", 2)
  expect blame("..x.", :plain, 2) == ("....", 1)
  expect blame("X___", :plain, 0) == ("....", 1)
}

test "precise capture blames the cause, even in a locked section" {
  expect blame("x.XX_.x", :precise, 3) == ("1.11..1", 0)
}

test "a reading has what was counted, and for how long" {
  reading = watch_misses("x.xx.", Sampling { period: 1 << 47 })
  expect reading == Reading { cycles_on: 10, counted: 3 }
}

fn gaps_between_samples(method: Method, period: Interval) -> List<Int> {
  sampled = watch_misses("x".repeat(1000), Sampling { method, period }).samples.keys()
  gaps = List.filled_by(sampled.size - 1, at => Int(sampled[at + 1] - sampled[at]))
  Set.of(gaps).keys().sorted()
}

test gaps_between_samples {
  :plain, 5   => [5]
  :precise, 5 => [5]
  :random, 5  => [3, 4, 5, 6, 7]
  :both, 4    => [2, 3, 4, 5, 6]
  :random, 1  => [1]
}

test "jitter spreads the delay from skid to skid + jitter" {
  reading = watch_misses("x.........".repeat(100), Sampling { period: 1, skid: 2, jitter: 3 })
  expect Set.of(reading.samples.keys().map(address => address % 10)).keys().sorted() == [2, 3, 4, 5]
}

// Samples every miss, and returns the ledger for the steps from first to last.
fn ledger_of(picture: Str, method: Method, skid: u32, first: Address, last: Address) -> Ledger {
  counter = counter_after(picture, Sampling { method, period: 1, skid }, Place { first, last })
  (counter.ledger else panic("it was given a place")).value
}

// Lists each address with its samples, and how many of those were held.
fn listed(tallies: ledger.Tallies) -> List<(Address, Int, Int)> {
  tallies.map((address, tally) => (address, tally.samples, tally.held))
}

test "a ledger has the cause of each sample here, and the fate of each overflow from here" {
  found = ledger_of("x.xx.x.x", :plain, 2, 2, 3)
  expect (found.counted, found.overflows) == (2, 2)
  expect listed(found.came_from) == [(0, 1, 0)] and listed(found.went_to) == [(5, 1, 0)]
  expect found.lost == [1, 0, 0]
  expect ledger_of("x.xx.x.x", :plain, 2, 5, 7).lost == [1, 0, 1]
  expect ledger_of("x..x.", :plain, 2, 3, 3).lost == [0, 0, 1]
  expect ledger_of("x..x.", :plain, 2, 4, 4).lost == [0, 0, 0]
}

test "a sample is held only if a lock made it later than its skid" {
  expect listed(ledger_of("X__.", :plain, 2, 0, 0).went_to) == [(3, 1, 1)]
  expect listed(ledger_of("X__.", :plain, 3, 0, 0).went_to) == [(3, 1, 0)]
  expect listed(ledger_of("x_.x..", :plain, 1, 0, 5).came_from) == [(0, 1, 1), (3, 1, 0)]
}

test "with precise capture, a ledger has nothing held or lost" {
  found = ledger_of("x.XX_.x", :precise, 3, 2, 6)
  expect listed(found.came_from) == [(2, 1, 0), (3, 1, 0), (6, 1, 0)]
  expect found.went_to == found.came_from and found.lost == [0, 0, 0]
}
