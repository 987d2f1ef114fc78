// Why the sign test's approximation is safe for every number of trials. The build walks down
// Pascal's triangle along the edge of the clear leads, keeping a bound on the chance of being past
// that edge. The walk is proved, so its answer is a fact about the exact chances.

part of verdict

// Chances are counted in these units, and rounded outward.
const certain: i128 = 1 << 64

// A proof sees only a constant's value and its type, so the type carries what the walk showed.
type Checked { tosses: Tosses }
  claim is_safe_up_to(@tosses)

const checked: Checked = walk_edge()

proof fn clear_leads_are_beyond_luck() {
  claim is_safe_up_to(most_tosses)

  prove checked.tosses == most_tosses
}

spec fn is_safe_up_to(most: Int) -> Bool {
  every wins in 0..=most_tosses {
    every losses in 0..=most_tosses {
      if wins + losses <= most and is_clear_lead(wins, losses) { is_beyond_luck(wins, losses) }
    }
  }
}

// The most wins that aren't a clear lead, with bounds on the chance of getting exactly that many,
// and of getting more.
type Edge { wins: Tosses, tosses: Tosses, least: i128, most: i128, beyond: i128 }

spec fn Edge.is_bounded(self) -> Bool {
  exactly = certain * ways_to_get(@wins, @tosses)
  @wins <= @tosses
    and 0 <= @least
    and @least * pow2(@tosses) <= exactly <= @most * pow2(@tosses)
    and certain * ways_to_reach(@wins + 1, @tosses) <= @beyond * pow2(@tosses)
}

// Stops at the first row that it can't show to be safe.
fn walk_edge() -> Checked {
  var edge = Edge { wins: 0, tosses: 0, least: certain, most: certain, beyond: 0 }
  while edge.tosses < most_tosses {
    // The bounds are true of this row, and every row so far is safe.
    invariant edge.is_bounded() and is_safe_up_to(edge.tosses)

    losses = edge.tosses - edge.wins
    edge = if is_clear_lead(edge.wins + 1, losses) { edge.after_loss() } else { edge.after_win() }
    if 40 * edge.beyond > certain or is_clear_lead(edge.wins, edge.tosses - edge.wins) {
      return Checked { tosses: edge.tosses - 1 }
    }

    proof row_is_safe(edge)
  }

  Checked { tosses: most_tosses }
}

fn Edge.after_loss(self) -> Edge {
  proved require @is_bounded()
  claim result.is_bounded() and result.tosses == @tosses + 1

  tosses = @tosses + 1
  divisor = 2 * (tosses - @wins)
  least = @least * tosses / divisor
  most = @most * tosses / divisor + 1
  proof neighbors(@wins, @tosses)
  proof rescaled(
    ways_to_get(@wins, @tosses),
    ways_to_get(@wins, tosses),
    pow2(@tosses),
    tosses,
    divisor,
    @least,
    @most,
  )
  beyond = @beyond + @most / 2 + 1
  prove (2 * beyond) * pow2(@tosses) >= (2 * @beyond + @most) * pow2(@tosses)
  Edge { wins: @wins, tosses, least, most, beyond }
}

fn Edge.after_win(self) -> Edge {
  proved require @is_bounded()
  claim result.is_bounded() and result.tosses == @tosses + 1

  tosses = @tosses + 1
  wins = @wins + 1
  least = @least * tosses / (2 * wins)
  most = @most * tosses / (2 * wins) + 1
  proof neighbors(@wins, @tosses)
  proof rescaled(
    ways_to_get(@wins, @tosses),
    ways_to_get(wins, tosses),
    pow2(@tosses),
    tosses,
    2 * wins,
    @least,
    @most,
  )
  beyond = @beyond + @most / 2 + 1 - least
  prove (2 * beyond) * pow2(@tosses) >= (2 * @beyond + @most - 2 * least) * pow2(@tosses)
  Edge { wins, tosses, least, most, beyond }
}

spec fn ways_to_get(wins: Int, tosses: Int) -> Int {
  ways_to_reach(wins, tosses) - ways_to_reach(wins + 1, tosses)
}

// The ratios between a number in Pascal's triangle and the two below it.
proof fn neighbors(wins: Int, tosses: Int) {
  require tosses >= 0
  claim (tosses + 1 - wins) * ways_to_get(wins, tosses + 1)
    == (tosses + 1) * ways_to_get(wins, tosses)
  claim (wins + 1) * ways_to_get(wins + 1, tosses + 1) == (tosses + 1) * ways_to_get(wins, tosses)

  next_in_row(wins - 1, tosses)
}

proof fn next_in_row(wins: Int, tosses: Int) {
  require tosses >= 0
  claim (wins + 1) * ways_to_get(wins + 1, tosses) == (tosses - wins) * ways_to_get(wins, tosses)

  if tosses > 0 {
    next_in_row(wins, tosses - 1)
    next_in_row(wins - 1, tosses - 1)
  }
}

// Bounds on a chance carry over to the next row, which has twice as many outcomes.
proof fn rescaled(
  ways: Int,
  next: Int,
  outcomes: Int,
  times: Int,
  divisor: Int,
  least: Int,
  most: Int,
) {
  require outcomes > 0, times > 0, divisor > 0, least >= 0
  require divisor * next == 2 * times * ways
  require least * outcomes <= certain * ways <= most * outcomes
  claim least * times / divisor * (2 * outcomes) <= certain * next
  claim certain * next <= (most * times / divisor + 1) * (2 * outcomes)

  low = least * times / divisor
  high = most * times / divisor + 1
  prove low * divisor <= least * times
  prove most * times * outcomes <= high * divisor * outcomes
  prove least * outcomes * times <= certain * ways * times <= most * outcomes * times
}

proof fn row_is_safe(edge: Edge) {
  require edge.is_bounded() and is_safe_up_to(edge.tosses - 1)
  require 40 * edge.beyond <= certain and not is_clear_lead(edge.wins, edge.tosses - edge.wins)
  claim is_safe_up_to(edge.tosses)

  prove 40 * edge.beyond * pow2(edge.tosses) <= certain * pow2(edge.tosses)
  prove every wins in 0..=edge.tosses {
    if is_clear_lead(wins, edge.tosses - wins) { is_beyond_luck(wins, edge.tosses - wins) }
  } by {
    more_wins_are_rarer(edge.wins + 1, wins, edge.tosses)
  }
}

proof fn more_wins_are_rarer(fewer: Int, more: Int, tosses: Int) {
  require fewer <= more
  claim ways_to_reach(more, tosses) <= ways_to_reach(fewer, tosses)

  if tosses > 0 {
    more_wins_are_rarer(fewer, more, tosses - 1)
    more_wins_are_rarer(fewer - 1, more - 1, tosses - 1)
  }
}
