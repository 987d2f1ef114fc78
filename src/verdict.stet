// Decides whether a remedy reduced the error, by a sign test on paired trials.

// A trial in which the error moves by less than one percentage point is a draw.
const least_change = 0.01

pub table Verdict | wording: Str {
  better          | "better"
  worse           | "worse"
  unclear         | "no clear change"
}

// Takes each trial's error without the remedy, and with it.
pub fn of_trials(before: [F64], after: [F64]) -> Verdict {
  require before.size == after.size

  gains = List.filled_by(before.size, trial => before[trial] - after[trial])
  wins = gains.count(gain => gain >= least_change)
  losses = gains.count(gain => gain <= -least_change)
  of_score(u16(wins), u16(losses))
}

// The test is two-sided, at the 5% level. It uses the normal approximation with a continuity
// correction, and 3.85 is 1.96 squared, rounded up.
fn of_score(wins: u16, losses: u16) -> Verdict {
  claim if result is :better { wins >= losses + 6 }
  claim if result is :worse { losses >= wins + 6 }
  claim if wins >= 6 and losses == 0 { result is :better }

  lead = (Int(wins) - losses).abs() - 1
  if lead <= 0 or 100 * lead * lead < 385 * (Int(wins) + losses) { return :unclear }
  if wins > losses { :better } else { :worse }
}
