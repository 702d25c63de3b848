// Branch and bound: splits the plans into those that make a choice and those that don't, and drops
// each part whose ceiling shows that it can't beat the best plan so far.
part proofs/branch

import ./board { Board }
import ./bound
import ./market { Market, has_open_slots }
import ./problem { Goal, Problem, Score, are_open, ties_before }

// The prices settle slowly at first, and after that only have to follow one more choice.
const max_first_rounds = 2000
const later_rounds = 60
const later_temperature = 0.03

type Search {
  goal: Goal,
  budget: Int,
  market: Market,
  made: Board,              // the choices that this branch has made
  is_open: List<Bool>,      // for each choice: whether it has been made, or still may be
  closed: List<Size> = [],  // in order, so that they can be reopened
  unsearched: Int = 0,      // the highest ceiling among the parts that the budget didn't cover
}

// Whether these picks are a legal plan that ties with `best` in the goals before this one.
pub spec fn is_rival(problem: Problem, picks: [Size], best: Score, goal: Goal) -> Bool {
  problem.allows(picks) and ties_before(problem.score(picks), best, Int(goal))
}

pub spec fn is_as_good(score: Score, other: Score, goal: Goal) -> Bool {
  ties_before(score, other, Int(goal)) and score[Int(goal)] >= other[Int(goal)]
}

// Replaces `best` with any better plan that it finds, and returns a ceiling on the points for
// `goal` among the plans that match `best` in the earlier goals. No plan may beat `best` in those.
// If the search finishes within its budget, the ceiling is the score of `best`.
pub fn search(problem: Problem, edit best: Board, goal: Goal, budget: Int) -> Int {
  claim is_as_good(best.score, old best.score, goal)
  claim every picks: List<Size> {
    if is_rival(problem, picks, best.score, goal) { problem.total(picks, Int(goal)) <= result }
  }

  var state = Search.new(problem, goal, budget)
  rounds = min(budget / (2 * problem.choices.size + 1), max_first_rounds)
  state.market.settle(problem, state.market.hot(), cold(problem), rounds, best.score)
  state.explore(problem, edit best, problem.ceiling(goal))
  max(state.unsearched, best.score[Int(goal)])
}

fn Search.new(problem: Problem, goal: Goal, budget: Int) -> Search {
  claim result.is_ready(problem) and result.goal == goal
  claim every id in 0..problem.choices.size { result.is_open[id] }

  is_open = List.filled(problem.choices.size, true)
  Search { goal, budget, market: Market.new(problem, goal), made: Board.new(problem), is_open }
}

// Heat loosens a ceiling by about the temperature for each flight, so this costs well under a
// point.
fn cold(problem: Problem) -> F64 { 0.2 / F64(problem.choices_of.size + 10) }

// Searches the plans that this branch allows, none of which beats `known_ceiling`.
fn Search.explore(edit self, problem: Problem, edit best: Board, known_ceiling: Int) {
  proved require @is_ready(problem)
  proved require is_ceiling(
    max(known_ceiling, @reach(best.score)),
    problem,
    @is_open,
    best.score,
    @goal,
  )

  claim @is_sound(problem) and @follows(old self) and is_as_good(best.score, old best.score, @goal)
  claim is_ceiling(@reach(best.score), problem, old @is_open, old best.score, @goal)

  var ceiling = known_ceiling
  loop {
    invariant @is_ready(problem), @follows(old self), is_as_good(best.score, old best.score, @goal)

    // Each plan has been accounted for, or is still open and under the ceiling.
    invariant every picks: List<Size> {
      if beats(@reach(best.score), problem, picks, old best.score, @goal)
          and are_open(picks, old @is_open) {
        are_open(picks, @is_open) and not beats(ceiling, problem, picks, old best.score, @goal)
      }
    }

    proof rivals_are_the_same(problem, best.score, old best.score, @goal)
    if not @can_match_earlier_goals(problem, best) { return }
    ceiling = @prune(problem, best.score, ceiling)
    if ceiling <= best.score[Int(@goal)] { return }

    candidates = @undecided().sorted_by(id => -@market.shares[id])
    @try_rounding(problem, edit best, candidates)
    proof rivals_are_the_same(problem, best.score, old best.score, @goal)
    if candidates.is_empty() {
      // The one plan that's left has just been tried, so this gives up nothing. It keeps the
      // ceiling from resting on the board, which isn't proved.
      if @can_match_earlier_goals(problem, best) {
        @give_up(best.score, problem.ceiling_among(@goal, @is_open))
      }

      return
    }

    // Making a choice that the market is already sure of would tell it nothing.
    id = candidates.first_where(id => @market.shares[id] < 0.9) else candidates[0]
    if @market.work < @budget { @explore_with(problem, edit best, id, ceiling) }
    if @market.work >= @budget {
      @give_up(best.score, ceiling)
      return
    }

    @close_all([id])
    @resettle(problem, best)
  }
}

// Returns a new ceiling. If that's still above `best`, it closes the choices that can't beat
// `best`.
fn Search.prune(edit self, problem: Problem, best: Score, known_ceiling: Int) -> Int {
  proved require @is_ready(problem)

  claim @is_ready(problem) and @follows(old self)
  claim every picks: List<Size> {
    if beats(best[Int(@goal)], problem, picks, best, @goal) and are_open(picks, old @is_open) {
      are_open(picks, @is_open)
        and (result == known_ceiling or not beats(result, problem, picks, best, @goal))
    }
  }

  limits = bound.bound(problem, @market, best)
  ceiling = min(known_ceiling, limits.ceiling)
  if ceiling > best[Int(@goal)] { @close_all(limits.hopeless) }
  ceiling
}

// Finishes this branch's plan with each of the candidates that's free.
fn Search.try_rounding(self, problem: Problem, edit best: Board, candidates: [Size]) {
  claim is_as_good(best.score, old best.score, @goal)

  var rounded = copy @made
  rounded.take_free(problem, candidates)
  if rounded.score <= best.score { return }
  if rounded.score[..Int(@goal)] != best.score[..Int(@goal)] { panic("a plan beat its ceiling") }
  best = rounded
}

fn Search.give_up(edit self, best: Score, ceiling: Int) {
  claim @follows(old self) and @reach(best) >= ceiling

  if ceiling > best[Int(@goal)] { @unsearched = max(@unsearched, ceiling) }
}

// The market only sees slowly that a branch has given up a point in an earlier goal. This sees it
// at once, if it's because a flight has no good choice left.
fn Search.can_match_earlier_goals(self, problem: Problem, best: Board) -> Bool {
  claim every picks: List<Size> {
    if is_rival(problem, picks, best.score, @goal) and are_open(picks, @is_open) { result }
  }

  for g in 0..Int(@goal) {
    if problem.ceiling_among(Goal.all[g], @is_open) < best.score[g] { return false }
  }

  true
}

// Searches the plans of this branch that make one more choice.
fn Search.explore_with(edit self, problem: Problem, edit best: Board, id: Size, ceiling: Int) {
  proved require @is_sound(problem)
  proved require is_ceiling(max(ceiling, @reach(best.score)), problem, @is_open, best.score, @goal)

  claim @is_sound(problem) and @follows(old self) and is_as_good(best.score, old best.score, @goal)
  claim @is_open == old @is_open
  claim every picks: List<Size> {
    if are_open(picks, @is_open) and picks.has(id) {
      not beats(@reach(best.score), problem, picks, old best.score, @goal)
    }
  }

  flight = problem.choices[id].flight
  (mark, prices) = (@closed.size, @market.snapshot())
  @close_excluded(problem, id)
  @made.set(problem, flight, id)

  @resettle(problem, best)
  @explore(problem, edit best, ceiling)

  prove @follows(old self)
  @reopen(mark)
  @made.set(problem, flight, none)
  @market.restore(prices)
}

fn Search.resettle(edit self, problem: Problem, best: Board) {
  proved require @is_sound(problem)

  claim @is_ready(problem)

  @market.open_only(problem, @is_open)
  @market.settle(problem, later_temperature, cold(problem), later_rounds, best.score)
}

fn Search.close_excluded(edit self, problem: Problem, id: Size) {
  claim @follows(old self)
  claim every picks: List<Size> {
    if problem.allows(picks) and picks.has(id) and are_open(picks, old @is_open) {
      are_open(picks, @is_open)
    }
  }

  @close_all(@undecided().filter(other => other != id and problem.excludes(id, other)))
}

fn Search.close_all(edit self, ids: [Size]) {
  claim @follows(old self)
  claim every id, was_open in old @is_open { @is_open[id] == (was_open and not ids.has(id)) }

  for id in ids {
    if @is_open[id] { @closed.push(id) }
    @is_open[id] = false
  }
}

// Reopens all but the first `mark` choices that were closed.
fn Search.reopen(edit self, mark: Size) {
  require mark <= @closed.size

  claim @closed == (old @closed)[..mark] and @is_open.size == old @is_open.size
  claim every id, was_open in old @is_open {
    @is_open[id] == (was_open or (old @closed)[mark..].has(id))
  }

  for id in @closed.split_off(mark) { @is_open[id] = true }
}

// The market's lanes have every open choice, and some that were closed since it last settled.
fn Search.undecided(self) -> List<Size> {
  @market.lanes.flat_map(lane => {
    lane
      .filter(slot => @is_open[slot.id] and @made.chosen[slot.flight] is none)
      .map(slot => slot.id)
  })
}
