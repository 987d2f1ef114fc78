// Judges a remedy. It measures each trial's error, and then decides whether the remedy reduced
// that, by a sign test on paired trials and by their averages.

part proofs/luck

import big
import ./counter { Method, Reading }
import ./events { Event }
import ./percentage { Percentage }
import ./session { Outcome }
import ./truth { Truth }

pub table Verdict | wording: Str {
  better          | "better"
  worse           | "worse"
  unclear         | "no clear change"
}

// An error is kept exact, so that rounding can't decide a trial.
pub data Fraction { part: i128, whole: i128 } where whole > 0

fn Fraction.to_float(self) -> F64 { F64(@part) / F64(@whole) }

// Returns the share of the exact profile that the sampled one fails to cover, from 0 to 1. That's
// the total variation distance between them, or 1 if there are no samples to cover anything.
// This runs for every trial, so it's given the total, and visits only the sampled instructions.
fn trial_error(truth: Truth, event: Event, total_caused: Int, reading: Reading) -> Fraction {
  proved require total_caused == truth.total(event)

  total_samples = reading.sample_count()
  if total_samples == 0 { return Fraction { part: 1, whole: 1 } }

  var covered: i128 = 0
  for address, samples in reading.samples {
    covered += min(i128(truth.count(event, address)) * total_samples, i128(samples) * total_caused)
  }

  whole = i128(total_caused) * total_samples
  Fraction { part: whole - covered, whole }
}

// One method's error in each trial, and the figure that MISPLACED prints for them.
pub type Errors { pub readonly trials: List<Fraction>, pub readonly average: Percentage }

fn Errors.new(take trials: List<Fraction>) -> Errors {
  require trials.size > 0

  mean = trials.sum(error => error.to_float()) / F64(trials.size)
  Errors { trials, average: percentage.of_share(mean) }
}

pub fn trial_errors(outcome: Outcome, method: Method, event: Event) -> Errors {
  // Each trial counts once, since a lucky one that was repeated would pass the sign test.
  claim result.trials.size == outcome.trials(method, event).size
  claim every trial, reading in outcome.trials(method, event) {
    identical(
      result.trials[trial],
      trial_error(outcome.truth, event, outcome.truth.total(event), reading),
    )
  }

  total = outcome.truth.total(event)
  readings = outcome.trials(method, event)
  Errors(readings.map(reading => trial_error(outcome.truth, event, total, reading)))
}

// Takes the errors without the remedy, and with it. The sign test ignores how much a trial is won
// or lost by, so many small wins can hide a few large losses, which only the averages show.
pub fn of_errors(before: Errors, after: Errors) -> Verdict {
  claim result.is_earned(before, after)

  match of_trials(before.trials, after.trials) {
    :better if after.average < before.average => :better
    :worse if after.average > before.average => :worse
    else => :unclear
  }
}

// What the sign test alone makes of each trial's error without the remedy, and with it.
fn of_trials(before: [Fraction], after: [Fraction]) -> Verdict {
  require before.size == after.size

  claim (result is :better) == wins_beyond_luck(before, after)
  claim (result is :worse) == loses_beyond_luck(before, after)

  // A remedy that always works is recognized.
  claim if trials_won(before, after) == before.size >= 6 { result is :better }

  of_score(u16(count_falls(before, after)), u16(count_falls(after, before)))
}

fn count_falls(from: [Fraction], to: [Fraction]) -> Int {
  require from.size == to.size

  claim result == trials_won(from, to)

  var falls = 0
  for trial in 0..from.size { falls += Int(is_clear_fall(from[trial], to[trial])) }
  falls
}

// A trial in which the error moves by less than one percentage point is a draw.
fn is_clear_fall(from: Fraction, to: Fraction) -> Bool {
  claim result == falls_by_a_point(from, to)

  fall = product(from.part, to.whole).sub(product(to.part, from.whole))
  fall.mul_int(100).compare(product(from.whole, to.whole)) >= 0
}

fn product(a: i128, b: i128) -> big.Integer {
  big.Integer.from_i128(a).mul(big.Integer.from_i128(b))
}

// This has its own copy of the words, so that a slip in the table above can't change both.
pub spec fn says_result(cell: [u8], before: Errors, after: Errors) -> Bool {
  (cell == "better" and Verdict.better.is_earned(before, after))
    or (cell == "worse" and Verdict.worse.is_earned(before, after))
    or (cell == "no clear change" and Verdict.unclear.is_earned(before, after))
}

spec fn Verdict.is_earned(self, before: Errors, after: Errors) -> Bool {
  before.trials.size == after.trials.size
    and (self is :better)
      == (wins_beyond_luck(before.trials, after.trials) and after.average < before.average)
    and (self is :worse)
      == (loses_beyond_luck(before.trials, after.trials) and after.average > before.average)
}

spec fn wins_beyond_luck(before: [Fraction], after: [Fraction]) -> Bool {
  require before.size == after.size

  is_beyond_luck(trials_won(before, after), trials_lost(before, after))
}

spec fn loses_beyond_luck(before: [Fraction], after: [Fraction]) -> Bool {
  require before.size == after.size

  is_beyond_luck(trials_lost(before, after), trials_won(before, after))
}

spec fn trials_won(before: [Fraction], after: [Fraction]) -> Int {
  require before.size == after.size

  range_list(0, before.size).count(trial => falls_by_a_point(before[trial], after[trial]))
}

spec fn trials_lost(before: [Fraction], after: [Fraction]) -> Int {
  require before.size == after.size

  range_list(0, before.size).count(trial => falls_by_a_point(after[trial], before[trial]))
}

// This is from - 1/100 >= to, with both sides multiplied by the three denominators.
spec fn falls_by_a_point(from: Fraction, to: Fraction) -> Bool {
  (100 * from.part - from.whole) * to.whole >= 100 * to.part * from.whole
}

// The test is two-sided, at the 5% level.
fn of_score(wins: u16, losses: u16) -> Verdict {
  claim (result is :better) == is_beyond_luck(wins, losses)
  claim (result is :worse) == is_beyond_luck(losses, wins)

  // These guard the "six at least" in the report's last line. They don't use is_beyond_luck, so a
  // slip in that, or a change of level, can't make the line false and still be proved.
  claim if result is :better { wins >= losses + 6 }
  claim if result is :worse { losses >= wins + 6 }
  claim if wins >= 6 and losses == 0 { result is :better }

  tosses = Int(wins) + losses
  most_by_luck = luck.most_wins[tosses]
  proof only_more_are_beyond_luck(most_by_luck, wins, tosses)
  proof only_more_are_beyond_luck(most_by_luck, losses, tosses)
  if wins > most_by_luck { return :better }
  if losses > most_by_luck { :worse } else { :unclear }
}

// Draws don't count, and the wins and the losses are each a u16.
const most_tosses = 2 * 65_535
type Tosses = Int where 0 <= it <= most_tosses

// A fair coin would win this often, or more, at most one time in forty.
spec fn is_beyond_luck(wins: Int, losses: Int) -> Bool {
  40 * ways_to_reach(wins, wins + losses) <= pow2(wins + losses)
}

// Counts the ways for this many tosses of a coin to give at least this many wins.
spec fn ways_to_reach(wins: Int, tosses: Int) -> Int {
  if tosses <= 0 {
    return if wins <= 0 { 1 } else { 0 }
  }

  ways_to_reach(wins - 1, tosses - 1) + ways_to_reach(wins, tosses - 1)
}
