// Why the search's ceilings hold for real plans: each of those is a list of its choices.
part of solve

spec fn is_part_of(problem: Problem, whole: Problem) -> Bool {
  problem.neighbors == whole.neighbors
    and problem.incompatible == whole.incompatible
    and every choice in problem.choices { whole.choices.has(choice) }
}

spec fn offers_plan(problem: Problem, plan: Plan) -> Bool {
  every f, stand in plan.stand_of {
    if stand is some(s) { offers(problem.choices, f, s) }
  }
}

spec fn offers_every_plan(problem: Problem, pinned: Plan) -> Bool {
  every rival: Plan {
    if builds_on(rival, pinned) { offers_plan(problem, rival) }
  }
}

// The choices that a plan makes for its first `count` flights.
spec fn picks_of(problem: Problem, plan: Plan, count: Int) -> [Size] {
  decreases count

  claim result.size <= max(count, 0)
  claim every id in result {
    problem.choices.get(id) is some(choice) and choice.flight < count and is_made(plan, choice)
  }

  claim every j in 0..result.size {
    every i in 0..j {
      problem.choices[result[i]].flight < problem.choices[result[j]].flight
    }
  }

  if count <= 0 { return [] }
  earlier = picks_of(problem, plan, count - 1)
  id = problem.choices.find_where(choice => choice.flight == count - 1 and is_made(plan, choice))
    else return earlier
  earlier + [id]
}

spec fn is_made(plan: Plan, choice: Choice) -> Bool {
  choice.flight < plan.stand_of.size and plan.stand_of[choice.flight] == choice.stand
}

proof fn picks_have_the_points(
  problem: Problem,
  plan: Plan,
  before: [Size?],
  goal: Int,
  count: Int,
) {
  require problem.describes(plan.airport, plan.flights, before), offers_plan(problem, plan)
  require 0 <= goal < goal_count, 0 <= count <= plan.flights.size
  decreases count

  claim problem.total(picks_of(problem, plan, count), goal)
    == range_list(0, count).sum(f => verdict.flight_total(plan, before, f, goal))

  if count > 0 {
    picks_have_the_points(problem, plan, before, goal, count - 1)
  }
}

proof fn ceilings_cover_plans(problem: Problem, pinned: Plan, before: [Size?], ceilings: Score) {
  require problem.describes(pinned.airport, pinned.flights, before)
  require offers_every_plan(problem, pinned), is_unbeaten(ceilings, problem)

  claim every rival: Plan {
    if builds_on(rival, pinned) { is_at_most(score_of(rival, before), ceilings) }
  } by {
    picks = picks_of(problem, rival, rival.flights.size)
    prove problem.allows(picks)
    prove every goal in 0..goal_count {
      problem.total(picks, goal) == verdict.total(rival, before, goal)
    } by {
      picks_have_the_points(problem, rival, before, goal, rival.flights.size)
    }
  }
}
