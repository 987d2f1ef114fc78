// Decides whether a remedy reduced the error, by a sign test on paired trials.

part proofs/luck

// A trial in which the error moves by less than one percentage point is a draw.
const least_change = 0.01

pub table Verdict | wording: Str {
  better          | "better"
  worse           | "worse"
  unclear         | "no clear change"
}

// Takes each trial's error without the remedy, and with it.
pub fn of_trials(before: [F64], after: [F64]) -> Verdict {
  require before.size == after.size

  claim result.is_earned(before, after)

  // A remedy that always works is recognized.
  claim if trials_won(before, after) == before.size >= 6 { result is :better }

  gains = List.filled_by(before.size, trial => before[trial] - after[trial])
  wins = gains.count(gain => gain >= least_change)
  losses = gains.count(gain => gain <= -least_change)
  of_score(u16(wins), u16(losses))
}

pub spec fn Verdict.is_earned(self, before: [F64], after: [F64]) -> Bool {
  if before.size != after.size { return false }
  match self {
    :better => is_beyond_luck(trials_won(before, after), trials_lost(before, after))
    :worse => is_beyond_luck(trials_lost(before, after), trials_won(before, after))
    :unclear => true
  }
}

spec fn trials_won(before: [F64], after: [F64]) -> Int {
  require before.size == after.size

  range_list(0, before.size).count(trial => before[trial] - after[trial] >= 0.01)
}

spec fn trials_lost(before: [F64], after: [F64]) -> Int {
  require before.size == after.size

  range_list(0, before.size).count(trial => before[trial] - after[trial] <= -0.01)
}

// The test is two-sided, at the 5% level.
fn of_score(wins: u16, losses: u16) -> Verdict {
  claim if result is :better { wins >= losses + 6 }
  claim if result is :worse { losses >= wins + 6 }
  claim if wins >= 6 and losses == 0 { result is :better }
  claim if result is :better { is_beyond_luck(wins, losses) }
  claim if result is :worse { is_beyond_luck(losses, wins) }

  // A lead is never overlooked once it's past two standard deviations.
  spec lead = (Int(wins) - losses).abs() - 1
  claim if lead > 0 and lead * lead >= 4 * (wins + losses) { result is not :unclear }

  proof clear_leads_are_beyond_luck()
  if is_clear_lead(wins, losses) { return :better }
  if is_clear_lead(losses, wins) { :worse } else { :unclear }
}

// Draws don't count, and the wins and the losses are each a u16.
const most_tosses = 2 * 65_535
type Tosses = Int where 0 <= it <= most_tosses

// This is the normal approximation with a continuity correction. 3.85 is 1.96 squared, rounded up.
fn is_clear_lead(wins: Tosses, losses: Tosses) -> Bool {
  lead = wins - losses - 1
  lead > 0 and 100 * lead * lead >= 385 * (wins + losses)
}

// A fair coin would win this often, or more, at most one time in forty.
spec fn is_beyond_luck(wins: Int, losses: Int) -> Bool {
  40 * ways_to_reach(wins, wins + losses) <= pow2(wins + losses)
}

// Counts the ways for this many tosses of a coin to give at least this many wins.
spec fn ways_to_reach(wins: Int, tosses: Int) -> Int {
  if tosses <= 0 {
    return if wins <= 0 { 1 } else { 0 }
  }

  ways_to_reach(wins - 1, tosses - 1) + ways_to_reach(wins, tosses - 1)
}
