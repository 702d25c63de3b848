// The terms in which a search accounts for every plan.
part of branch

spec fn Search.is_sound(self, problem: Problem) -> Bool {
  @market.is_sound(problem) and @market.goal == @goal
}

spec fn Search.is_ready(self, problem: Problem) -> Bool {
  @is_sound(problem) and has_open_slots(problem, @market.lanes, @is_open)
}

// No plan that has been accounted for has more points than this.
spec fn Search.reach(self, best: Score) -> Int { max(@unsearched, best[Int(@goal)]) }

// Since `earlier`, it has only closed choices, and has listed each so that it can be reopened.
spec fn Search.follows(self, earlier: Search) -> Bool {
  @goal == earlier.goal
    and @unsearched >= earlier.unsearched
    and @is_open.size == earlier.is_open.size
    and earlier.closed.size <= @closed.size
    and every at, id in earlier.closed { @closed[at] == id }
    and every id, was_open in earlier.is_open {
      was_open
        == (@is_open[id] or any at in earlier.closed.size..@closed.size { @closed[at] == id })
    }
}

// Whether these picks are a rival that has more than so many points.
spec fn beats(points: Int, problem: Problem, picks: [Size], best: Score, goal: Goal) -> Bool {
  is_rival(problem, picks, best, goal) and problem.total(picks, Int(goal)) > points
}

spec fn is_ceiling(
  points: Int,
  problem: Problem,
  is_open: [Bool],
  best: Score,
  goal: Goal,
) -> Bool {
  every picks: List<Size> {
    not (are_open(picks, is_open) and beats(points, problem, picks, best, goal))
  }
}

proof fn rivals_are_the_same(problem: Problem, best: Score, earlier: Score, goal: Goal) {
  require is_as_good(best, earlier, goal)

  claim every picks: List<Size> {
    is_rival(problem, picks, best, goal) == is_rival(problem, picks, earlier, goal)
  }
}
