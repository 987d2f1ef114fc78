import random
import ./events { Step }
import ./verdict

// Makes a truth and a reading of misses from what each address caused, and its samples.
fn profiles(rows: [(Int, Int)]) -> (Truth, Reading) {
  var truth = Truth(rows.size), reading = Reading {}
  for at, (caused, samples) in rows {
    miss = Step { address: u16(at), counts: [42, 1, 1, 0, 1, 0, 0], is_locked: false }
    truth.record(List.filled(caused, miss))
    if samples > 0 { reading.samples[u16(at)] = samples }
  }

  (truth, reading)
}

fn compare(rows: [(Int, Int)]) -> Comparison {
  (truth, reading) = profiles(rows)
  Comparison(truth, :misses, reading)
}

test "the top has the leaders of both profiles, and the others have the rest" {
  (top, others) = compare([(5, 1), (0, 0), (0, 8), (90, 0), (5, 1)]).split_top(2)
  expect top.map(suspect => suspect.address) == [2, 3]
  expect others.map(suspect => suspect.address) == [0, 4]
}

test "with no samples, the top goes by the truth" {
  (top, _) = compare([(5, 0), (9, 0)]).split_top(1)
  expect top == [Suspect { address: 1, caused: 9, samples: 0 }]
}

fn blamed_and_culprit(rows: [(Int, Int)]) -> (Address, Address)? {
  compare(rows).mistake().map(mistake => (mistake.blamed.address, mistake.culprit.address))
}

test "only a clear mistake is called one" {
  expect blamed_and_culprit([(9, 1), (1, 5)]) == (1, 0)
  expect blamed_and_culprit([(9, 5), (1, 1)]) is none
  expect blamed_and_culprit([(1, 5), (9, 5), (1, 5)]) is none
  expect blamed_and_culprit([(4, 0), (4, 5), (4, 0)]) is none
  expect blamed_and_culprit([(1002, 0), (1000, 5)]) is none
  expect blamed_and_culprit([(1003, 0), (1000, 5)]) == (1, 0)
  expect blamed_and_culprit([(1, 0), (9, 0)]) is none
  expect blamed_and_culprit([]) is none
}

fn error_of(rows: [(Int, Int)]) -> Fraction {
  (truth, reading) = profiles(rows)
  error(truth, :misses, truth.total(:misses), reading)
}

test "the error is the share that's in the wrong place" {
  expect error_of([(30, 3), (10, 1)]).to_float() == 0.0
  expect error_of([(30, 1), (10, 1)]).to_float() == 0.25
  expect error_of([(5, 9), (5, 0), (5, 0), (5, 0)]).to_float() == 0.75
  expect error_of([(30, 0), (0, 4)]).to_float() == 1.0
  expect error_of([(30, 0)]).to_float() == 1.0
}

test "the error is half of the difference over all instructions" (counts: List<(u8, u8)>) {
  rows = counts.map(((caused, samples)) => (Int(caused), Int(samples)))
  (all_caused, all_samples) = (rows.sum(row => row.0), rows.sum(row => row.1))
  if all_caused == 0 or all_samples == 0 { return }

  difference = rows.sum(((caused, samples)) => (caused * all_samples - samples * all_caused).abs())
  expect error_of(rows) == Fraction { part: difference / 2, whole: all_caused * all_samples }
}

// Deals this many things among four instructions.
fn dealt(edit rng: random.Rng, count: Int) -> List<Int> {
  var counts = List.filled(4, 0)
  for _ in 0..count { counts[rng.below(4)] += 1 }
  counts
}

// Returns the events that the samples cover, times the number of samples.
fn covered(caused: [Int], samples: [Int]) -> Int {
  List.filled_by(4, at => min(caused[at] * samples.sum(), samples[at] * caused.sum())).sum()
}

test "a trial is won, drawn or lost as whole numbers would have it" (seed: Int) {
  // The totals are round, so the error often moves by exactly a point, or just more or less.
  var rng = random.new(seed)
  caused = dealt(edit rng, 100 * rng.between(1, 3))
  before = dealt(edit rng, 100 * rng.between(1, 3))
  after = dealt(edit rng, 100 * rng.between(1, 3))

  gain = covered(caused, after) * before.sum() - covered(caused, before) * after.sum()
  point = caused.sum() * before.sum() * after.sum() / 100
  errors = [before, after].map(samples => {
    List.filled(6, error_of(List.filled_by(4, at => (caused[at], samples[at]))))
  })

  expect verdict.of_trials(errors[0], errors[1])
    == if gain >= point { :better } else if gain <= -point { :worse } else { :unclear }
}
