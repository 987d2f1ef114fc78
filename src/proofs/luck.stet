// The sign test's table. The build walks down Pascal's triangle along the edge of what luck
// explains, keeping bounds on the chance of being past that edge. The walk is proved, so its table
// is a fact about the exact chances.

part of verdict

// Chances are counted in these units, and rounded outward.
const certain: i128 = 1 << 96

// For each number of tosses, the most wins that luck explains. A proof sees only a constant's value
// and its type, so the type carries what the walk showed.
type Luck { most_wins: List<Tosses> }
  claim @most_wins.size == most_tosses + 1
  claim every tosses, wins in @most_wins { is_edge(wins, tosses) }

const luck: Luck = walk_edge()

spec fn is_edge(wins: Int, tosses: Int) -> Bool {
  0 <= wins <= tosses <= most_tosses
    and not is_beyond_luck(wins, tosses - wins)
    and is_beyond_luck(wins + 1, tosses - wins - 1)
    and needs_six(wins, tosses)
}

// Any more wins are a lead of six or more, and winning every one of six or more is enough.
fn needs_six(wins: Tosses, tosses: Tosses) -> Bool {
  if tosses < 6 { wins == tosses } else { wins < tosses and wins + 1 >= tosses - (wins + 1) + 6 }
}

// Some number of wins, with bounds on the chance of getting exactly that many, and of getting more.
type Edge {
  wins: Tosses,
  tosses: Tosses,
  least: i128,
  most: i128,
  least_beyond: i128,
  most_beyond: i128,
}

spec fn Edge.is_bounded(self) -> Bool {
  exactly = certain * ways_to_get(@wins, @tosses)
  beyond = certain * ways_to_reach(@wins + 1, @tosses)
  @wins <= @tosses
    and 0 <= @least
    and @least * pow2(@tosses) <= exactly <= @most * pow2(@tosses)
    and @least_beyond * pow2(@tosses) <= beyond <= @most_beyond * pow2(@tosses)
}

// The bounds are tight enough to show that this is the edge.
fn Edge.is_settled(self) -> Bool {
  40 * @most_beyond <= certain < 40 * (@least_beyond + @least) and needs_six(@wins, @tosses)
}

// This runs in the build, so its panic could only stop that.
fn walk_edge() -> Luck {
  var edge = Edge {
    wins: 0,
    tosses: 0,
    least: certain,
    most: certain,
    least_beyond: 0,
    most_beyond: 0,
  }

  var most_wins: List<Tosses> = [0]
  while edge.tosses < most_tosses {
    // The bounds are true of this row, and the table has an entry for each row so far.
    invariant edge.is_bounded() and most_wins.size == edge.tosses + 1

    unmoved = edge.after_loss()
    edge = if unmoved.is_settled() { unmoved } else { edge.after_win() }
    if not edge.is_settled() { panic("the bounds are too loose to find the edge") }
    proof settled_is_edge(edge)
    most_wins.push(edge.wins)
  }

  Luck { most_wins }
}

fn Edge.after_loss(self) -> Edge {
  proved require @is_bounded()
  claim result.is_bounded() and result.tosses == @tosses + 1

  tosses = @tosses + 1
  divisor = 2 * (tosses - @wins)
  least = @least * tosses / divisor
  most = @most * tosses / divisor + 1
  proof neighbors(@wins, @tosses)
  proof rescaled(
    ways_to_get(@wins, @tosses),
    ways_to_get(@wins, tosses),
    pow2(@tosses),
    tosses,
    divisor,
    @least,
    @most,
  )
  least_beyond = @least_beyond + @least / 2
  most_beyond = @most_beyond + @most / 2 + 1
  prove (2 * least_beyond) * pow2(@tosses) <= (2 * @least_beyond + @least) * pow2(@tosses)
  prove (2 * most_beyond) * pow2(@tosses) >= (2 * @most_beyond + @most) * pow2(@tosses)
  Edge { wins: @wins, tosses, least, most, least_beyond, most_beyond }
}

fn Edge.after_win(self) -> Edge {
  proved require @is_bounded()
  claim result.is_bounded() and result.tosses == @tosses + 1

  tosses = @tosses + 1
  wins = @wins + 1
  least = @least * tosses / (2 * wins)
  most = @most * tosses / (2 * wins) + 1
  proof neighbors(@wins, @tosses)
  proof rescaled(
    ways_to_get(@wins, @tosses),
    ways_to_get(wins, tosses),
    pow2(@tosses),
    tosses,
    2 * wins,
    @least,
    @most,
  )
  least_beyond = @least_beyond + @least / 2 - most
  most_beyond = @most_beyond + @most / 2 + 1 - least
  prove (2 * least_beyond) * pow2(@tosses)
    <= (2 * @least_beyond + @least - 2 * most) * pow2(@tosses)
  prove (2 * most_beyond) * pow2(@tosses) >= (2 * @most_beyond + @most - 2 * least) * pow2(@tosses)
  Edge { wins, tosses, least, most, least_beyond, most_beyond }
}

spec fn ways_to_get(wins: Int, tosses: Int) -> Int {
  ways_to_reach(wins, tosses) - ways_to_reach(wins + 1, tosses)
}

// The ratios between a number in Pascal's triangle and the two below it.
proof fn neighbors(wins: Int, tosses: Int) {
  require tosses >= 0
  claim (tosses + 1 - wins) * ways_to_get(wins, tosses + 1)
    == (tosses + 1) * ways_to_get(wins, tosses)
  claim (wins + 1) * ways_to_get(wins + 1, tosses + 1) == (tosses + 1) * ways_to_get(wins, tosses)

  next_in_row(wins - 1, tosses)
}

proof fn next_in_row(wins: Int, tosses: Int) {
  require tosses >= 0
  claim (wins + 1) * ways_to_get(wins + 1, tosses) == (tosses - wins) * ways_to_get(wins, tosses)

  if tosses > 0 {
    next_in_row(wins, tosses - 1)
    next_in_row(wins - 1, tosses - 1)
  }
}

// Bounds on a chance carry over to the next row, which has twice as many outcomes.
proof fn rescaled(
  ways: Int,
  next: Int,
  outcomes: Int,
  times: Int,
  divisor: Int,
  least: Int,
  most: Int,
) {
  require outcomes > 0, times > 0, divisor > 0, least >= 0
  require divisor * next == 2 * times * ways
  require least * outcomes <= certain * ways <= most * outcomes
  claim least * times / divisor * (2 * outcomes) <= certain * next
  claim certain * next <= (most * times / divisor + 1) * (2 * outcomes)

  high = most * times / divisor + 1
  prove most * times * outcomes <= high * divisor * outcomes
  prove least * outcomes * times <= certain * ways * times <= most * outcomes * times
}

proof fn settled_is_edge(edge: Edge) {
  require edge.is_bounded() and edge.is_settled()
  claim is_edge(edge.wins, edge.tosses)
}

proof fn only_more_are_beyond_luck(edge: Int, wins: Int, tosses: Int) {
  require is_edge(edge, tosses)
  claim is_beyond_luck(wins, tosses - wins) == (wins > edge)

  if wins > edge {
    more_wins_are_rarer(edge + 1, wins, tosses)
  } else {
    more_wins_are_rarer(wins, edge, tosses)
  }
}

proof fn more_wins_are_rarer(fewer: Int, more: Int, tosses: Int) {
  require fewer <= more
  claim ways_to_reach(more, tosses) <= ways_to_reach(fewer, tosses)

  if tosses > 0 {
    more_wins_are_rarer(fewer, more, tosses - 1)
    more_wins_are_rarer(fewer - 1, more - 1, tosses - 1)
  }
}
