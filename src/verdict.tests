import random
import ./scenes { misses_from }

fn error_of(rows: [(Int, Int)]) -> Fraction {
  (truth, reading) = misses_from(rows)
  trial_error(truth, :misses, truth.total(:misses), reading)
}

test "the error is the share that's in the wrong place" {
  expect error_of([(30, 3), (10, 1)]).to_float() == 0.0
  expect error_of([(30, 1), (10, 1)]).to_float() == 0.25
  expect error_of([(5, 9), (5, 0), (5, 0), (5, 0)]).to_float() == 0.75
  expect error_of([(30, 0), (0, 4)]).to_float() == 1.0
  expect error_of([(30, 0)]).to_float() == 1.0
}

test "the error is half of the difference over all instructions" (counts: List<(u8, u8)>) {
  rows = counts.map(((caused, samples)) => (Int(caused), Int(samples)))
  (all_caused, all_samples) = (rows.sum(row => row.0), rows.sum(row => row.1))
  if all_caused == 0 or all_samples == 0 { return }

  difference = rows.sum(((caused, samples)) => (caused * all_samples - samples * all_caused).abs())
  expect error_of(rows) == Fraction { part: difference / 2, whole: all_caused * all_samples }
}

// Deals this many things among four instructions.
fn dealt(edit rng: random.Rng, count: Int) -> List<Int> {
  var counts = List.filled(4, 0)
  for _ in 0..count { counts[rng.below(4)] += 1 }
  counts
}

// Returns the events that the samples cover, times the number of samples.
fn covered(caused: [Int], samples: [Int]) -> Int {
  List.filled_by(4, at => min(caused[at] * samples.sum(), samples[at] * caused.sum())).sum()
}

test "a trial is won, drawn or lost as whole numbers would have it" (seed: Int) {
  // The totals are round, so the error often moves by exactly a point, or just more or less.
  var rng = random.new(seed)
  caused = dealt(edit rng, 100 * rng.between(1, 3))
  before = dealt(edit rng, 100 * rng.between(1, 3))
  after = dealt(edit rng, 100 * rng.between(1, 3))

  gain = covered(caused, after) * before.sum() - covered(caused, before) * after.sum()
  point = caused.sum() * before.sum() * after.sum() / 100
  errors = [before, after].map(samples => {
    List.filled(6, error_of(List.filled_by(4, at => (caused[at], samples[at]))))
  })

  expect of_trials(errors[0], errors[1])
    == if gain >= point { :better } else if gain <= -point { :worse } else { :unclear }
}

test of_score {
  0, 0           => :unclear
  5, 0           => :unclear
  6, 0           => :better
  8, 2           => :unclear
  9, 1           => :better
  1, 9           => :worse
  12, 5          => :unclear
  13, 4          => :better
  503, 497       => :unclear
  531, 469       => :unclear
  532, 468       => :better
  33_018, 32_517 => :unclear
  33_019, 32_516 => :better
  33_020, 32_515 => :better
  65_535, 65_535 => :unclear
}

test "a fair coin gets a verdict at most one time in twenty" {
  // The chance of each number of wins, as a row of Pascal's triangle.
  var chances: List<F64> = [1.0]
  for trials in 1..=400 {
    chances = List.filled_by(
      trials + 1,
      wins => ((chances.get(wins - 1) else 0.0) + (chances.get(wins) else 0.0)) / 2.0,
    )
    var by_luck = 0.0
    for wins, chance in chances {
      if of_score(u16(wins), u16(trials - wins)) is not :unclear { by_luck += chance }
    }

    expect by_luck <= 0.05
  }
}

fn per_mille(errors: [Int]) -> List<Fraction> {
  errors.map(error => Fraction { part: error, whole: 1000 })
}

test "a change has to be large enough, and steady" {
  expect of_trials(per_mille([500; 10]), per_mille([480; 10])) == :better
  expect of_trials(per_mille([480; 10]), per_mille([500; 10])) == :worse
  expect of_trials(per_mille([500; 10]), per_mille([495; 10])) == :unclear
  expect of_trials(per_mille([500; 6]), per_mille([0, 0, 0, 0, 600, 600])) == :unclear
}

// Nine of the ten trials gain two points, and the last ends with this error.
fn mostly_gaining(last: Int) -> Errors { Errors(per_mille(List.filled(9, 480) + [last])) }

test "a verdict needs the printed averages on its side" {
  steady = Errors(per_mille([500; 10]))
  for (last, average, forward, backward) in [
    (674, "49.9%", Verdict.better, Verdict.worse),
    (676, "50.0%", :unclear, :unclear),
    (680, "50.0%", :unclear, :unclear),
    (1000, "53.2%", :unclear, :unclear),
  ] {
    changed = mostly_gaining(last)
    expect of_trials(steady.trials, changed.trials) == :better
    expect changed.average.shown() == average
    expect of_errors(steady, changed) == forward and of_errors(changed, steady) == backward
  }
}

test "a lower average isn't enough, if luck would explain it" {
  lucky = Errors(per_mille([0, 0, 0, 0, 600, 600]))
  expect of_errors(Errors(per_mille([500; 6])), lucky) == :unclear
}

test "a point is told from a hair less, in the longest run" {
  point = i128.max_value() / 100
  before = Fraction { part: 29 * point, whole: 100 * point }
  expect is_clear_fall(before, Fraction { ..before, part: 28 * point })
  expect not is_clear_fall(before, Fraction { ..before, part: 28 * point + 1 })
}
