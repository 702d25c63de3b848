// Branch and bound: splits the plans into those that make a choice and those that don't, and drops
// each part whose ceiling shows that it can't beat the best plan so far.
import ./board { Board }
import ./bound
import ./market { Market }
import ./problem { Goal, Problem }

// The prices settle slowly at first, and after that only have to follow one more choice.
const max_first_rounds = 2000
const later_rounds = 60
const later_temperature = 0.03

type Search {
  goal: Goal,
  budget: Int,
  market: Market,
  made: Board,              // the choices that this branch has made
  is_open: List<Bool>,      // for each choice: whether it has been made, or still may be
  closed: List<Size> = [],  // in order, so that they can be reopened
  unsearched: Int = 0,      // the highest ceiling among the parts that the budget didn't cover
}

// Replaces `best` with any better plan that it finds, and returns a ceiling on the points for
// `goal` among the plans that match `best` in the earlier goals. No plan may beat `best` in those.
// If the search finishes within its budget, the ceiling is the score of `best`.
pub fn search(problem: Problem, edit best: Board, goal: Goal, budget: Int) -> Int {
  var state = Search.new(problem, goal, budget)
  rounds = min(budget / (2 * problem.choices.size + 1), max_first_rounds)
  state.market.settle(problem, state.market.hot(), cold(problem), rounds, best.score)
  state.explore(problem, edit best, problem.ceiling(goal))
  max(state.unsearched, best.score[Int(goal)])
}

fn Search.new(problem: Problem, goal: Goal, budget: Int) -> Search {
  is_open = List.filled(problem.choices.size, true)
  Search { goal, budget, market: Market.new(problem, goal), made: Board.new(problem), is_open }
}

// Heat loosens a ceiling by about the temperature for each flight, so this costs well under a
// point.
fn cold(problem: Problem) -> F64 { 0.2 / F64(problem.choices_of.size + 10) }

// Searches the plans that this branch allows, none of which beats `known_ceiling`.
fn Search.explore(edit self, problem: Problem, edit best: Board, known_ceiling: Int) {
  proved require @market.is_sound(problem)

  claim @market.is_sound(problem)

  var ceiling = known_ceiling
  loop {
    if not @can_match_earlier_goals(problem, best) { return }
    limits = bound.bound(problem, @market, best.score)
    ceiling = min(ceiling, limits.ceiling)
    if ceiling <= best.score[Int(@goal)] { return }
    for id in limits.hopeless { @close(id) }

    candidates = @undecided().sorted_by(id => -@market.shares[id])
    var rounded = copy @made
    rounded.take_free(problem, candidates)
    if rounded.score > best.score { best = rounded }
    if candidates.is_empty() { return }

    // Making a choice that the market is already sure of would tell it nothing.
    id = candidates.first_where(id => @market.shares[id] < 0.9) else candidates[0]
    if @market.work < @budget { @explore_with(problem, edit best, id, ceiling) }
    if @market.work >= @budget {
      @unsearched = max(@unsearched, ceiling)
      return
    }

    @close(id)
    @resettle(problem, best)
  }
}

// The market only sees slowly that a branch has given up a point in an earlier goal. This sees it
// at once, if it's because a flight has no good choice left.
fn Search.can_match_earlier_goals(self, problem: Problem, best: Board) -> Bool {
  Goal.all[..Int(@goal)].all(goal => problem.ceiling_among(goal, @is_open) >= best.score[Int(goal)])
}

fn Search.explore_with(edit self, problem: Problem, edit best: Board, id: Size, ceiling: Int) {
  proved require @market.is_sound(problem)

  claim @market.is_sound(problem)

  flight = problem.choices[id].flight
  (mark, prices) = (@closed.size, @market.snapshot())
  @made.set(problem, flight, id)
  for other in problem.choices_of[flight] {
    if other != id { @close(other) }
  }

  for other in @undecided() {
    if not @made.is_free(problem, problem.choices[other]) { @close(other) }
  }

  @resettle(problem, best)
  @explore(problem, edit best, ceiling)

  for other in @closed.split_off(mark) { @is_open[other] = true }
  @made.set(problem, flight, none)
  @market.restore(prices)
}

fn Search.resettle(edit self, problem: Problem, best: Board) {
  proved require @market.is_sound(problem)

  claim @market.is_sound(problem)

  @market.open_only(problem, @is_open)
  @market.settle(problem, later_temperature, cold(problem), later_rounds, best.score)
}

fn Search.close(edit self, id: Size) {
  if @is_open[id] { @closed.push(id) }
  @is_open[id] = false
}

// The market's lanes have every open choice, and some that were closed since it last settled.
fn Search.undecided(self) -> List<Size> {
  @market.lanes.flat_map(lane => {
    lane
      .filter(slot => @is_open[slot.id] and @made.chosen[slot.flight] is none)
      .map(slot => slot.id)
  })
}
