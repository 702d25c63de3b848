// The search's strategy: which methods it tries, in what order and for how long. Its ceilings are
// proved, but its stands are only proposals.
import ./airport { Flight }
import ./anneal
import ./board { Board }
import ./branch
import ./dive
import ./problem { Goal, Problem, Score, is_at_most, ties_before }
import ./verdict { judge }

// Effort counts steps and not time, so the same input always gives the same plan.
pub type Effort = Int where 0 <= it <= 1_000_000
const steps_per_effort = 5_000_000
const steps_per_effort_and_choice = 30

// Most days are easy, so the search starts with a small budget, and multiplies it by this.
const growth = 8
const least_budget = 2000

pub spec fn is_unbeaten(ceilings: Score, problem: Problem) -> Bool {
  opaque

  every picks: List<Size> {
    if problem.allows(picks) { is_at_most(problem.score(picks), ceilings) }
  }
}

// Returns the best plan that it finds, and a score that no plan beats.
pub fn propose(problem: Problem, flights: [Flight], effort: Effort) -> (Board, Score) {
  claim is_unbeaten(result.1, problem)

  budget = effort * (steps_per_effort + steps_per_effort_and_choice * problem.choices.size)
  (found, ceilings) = search(problem, budget)

  // README.md only promises to match the plan by hand in a first plan with no fixes.
  if problem.is_first_plan and flights.all(flight => flight.fixed is none) {
    (at_least_by_hand(problem, flights, found), ceilings)
  } else {
    (found, ceilings)
  }
}

// Dives, anneals and branches with a growing budget, until the plan is proven best.
fn search(problem: Problem, most_budget: Int) -> (Board, Score) {
  claim is_unbeaten(result.1, problem)

  var best = first_board(problem), ceilings = problem.ceilings()
  for budget in growing_budgets(most_budget) {
    if judge(best.score, ceilings) is :proven_best { break }
    rounds = budget / (3 * problem.choices.size)
    if rounds >= dive.min_rounds {
      dived = dive_with_fixes(problem, rounds, best)
      if dived.score > best.score { best = dived }
    }

    for g, goal in Goal.all {
      anneal.improve(problem, edit best, goal, ceilings[g], budget / 2)

      // A ceiling only means something once the earlier goals are proven.
      if judge(best.score, ceilings) is :unproven(first, _) and first == goal {
        ceilings = lowered(ceilings, problem, edit best, goal, budget)
      }
    }
  }

  best.take_better(problem)
  (best, ceilings)
}

// Among fixed flights that clash, a dive may drop some to place many others. That plan is no use,
// so it then dives again around the ones that `best` has.
fn dive_with_fixes(problem: Problem, rounds: Int, best: Board) -> Board {
  goal = Int(Goal.fixed)
  dived = dive.dive(problem, rounds)
  if dived.score[goal] >= best.score[goal] { return dived }

  met = best.chosen.filter_map(id => id).filter(id => problem.choices[id].points[goal] > 0)
  dive.dive(problem, rounds, met)
}

// Lowers one goal's ceiling by branch and bound. The later goals have their first ceilings, which
// hold whatever a plan gets in this one.
fn lowered(ceilings: Score, problem: Problem, edit best: Board, goal: Goal, budget: Int) -> Score {
  proved require is_unbeaten(ceilings, problem) and ties_before(best.score, ceilings, Int(goal))

  claim is_unbeaten(result, problem)

  var lower = problem.ceilings()
  for earlier in 0..Int(goal) { lower[earlier] = ceilings[earlier] }
  lower[Int(goal)] = min(ceilings[Int(goal)], branch.search(problem, edit best, goal, budget))
  lower
}

fn growing_budgets(most: Int) -> List<Int> {
  var budgets = List<Int>(), budget = most
  while budget >= least_budget {
    budgets.insert(0, budget)
    budget /= growth
  }

  budgets
}

// Makes the most valuable choices first. Among equals, it starts with the flights that fit the
// fewest stands, and then with those that leave soonest.
fn first_board(problem: Problem) -> Board {
  var ids = List<Size>.filled_by(problem.choices.size, id => id)
  ids.sort_by(id => {
    choice = problem.choices[id]
    (choice.points, -problem.choices_of[choice.flight].size, -choice.hold.until, -id)
  })

  ids.reverse()
  var board = Board.new(problem)
  board.take_free(problem, ids)
  board
}

// On alike stands, or with little effort, the search may fall short of the plan by hand. It doesn't
// start from that plan, which takes no notice of preferences.
fn at_least_by_hand(problem: Problem, flights: [Flight], take found: Board) -> Board {
  var board = by_hand(problem, flights)
  if board.score <= found.score { return found }
  board.take_better(problem)
  board
}

// Each flight in order of arrival, ties in the file's order, takes the first stand that's open.
fn by_hand(problem: Problem, flights: [Flight]) -> Board {
  var board = Board.new(problem)
  for f in List.filled_by(flights.size, f => f).sorted_by(f => flights[f].arrives) {
    board.take_free(problem, problem.choices_of[f])
  }

  board
}
