test of_score {
  0, 0           => :unclear
  5, 0           => :unclear
  6, 0           => :better
  8, 2           => :unclear
  9, 1           => :better
  1, 9           => :worse
  503, 497       => :unclear
  531, 469       => :unclear
  532, 468       => :better
  33_019, 32_516 => :unclear
  33_020, 32_515 => :better
  65_535, 65_535 => :unclear
}

test "a fair coin gets a verdict at most one time in twenty" {
  // The chance of each number of wins, as a row of Pascal's triangle.
  var chances: List<F64> = [1.0]
  for trials in 1..=400 {
    chances = List.filled_by(
      trials + 1,
      wins => ((chances.get(wins - 1) else 0.0) + (chances.get(wins) else 0.0)) / 2.0,
    )
    var by_luck = 0.0
    for wins, chance in chances {
      if of_score(u16(wins), u16(trials - wins)) is not :unclear { by_luck += chance }
    }

    expect by_luck <= 0.05
  }
}

test "a change has to be large enough, and steady" {
  expect of_trials([0.5; 10], [0.48; 10]) == :better
  expect of_trials([0.48; 10], [0.5; 10]) == :worse
  expect of_trials([0.5; 10], [0.495; 10]) == :unclear
  expect of_trials([0.5; 6], [0.0, 0.0, 0.0, 0.0, 0.6, 0.6]) == :unclear
}
