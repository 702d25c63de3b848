// What "best" means, and what may be said of a finished plan.
import ./plan { Plan }
import ./problem { Goal, Score, earned, goal_count, is_at_most, points_for, ties_before }

pub type Verdict =
  | proven_best
  // The plan is proven best in the goals before this one, and in this one no plan beats it by more
  // than `gap` points.
  | unproven(goal: Goal, gap: Int)

// Whether a verdict on a plan with this score is true, as far as one rival plan can show.
pub spec fn is_true(verdict: Verdict, score: [Int], rival: [Int]) -> Bool {
  score.size == goal_count and rival.size == goal_count and match verdict {
    :proven_best => is_at_most(rival, score)
    :unproven(goal, gap) => gap > 0 and every g in 0..=Int(goal) {
      if ties_before(rival, score, g) {
        rival[g] <= score[g] + if g == Int(goal) { gap } else { 0 }
      }
    }
  }
}

pub spec fn score_of(plan: Plan, before: [Size?]) -> [Int] {
  [
    total(plan, before, 0),
    total(plan, before, 1),
    total(plan, before, 2),
    total(plan, before, 3),
    total(plan, before, 4),
  ]
}

pub spec fn total(plan: Plan, before: [Size?], goal: Int) -> Int {
  range_list(0, plan.flights.size).sum(f => flight_total(plan, before, f, goal))
}

pub spec fn flight_total(plan: Plan, before: [Size?], f: Int, goal: Int) -> Int {
  if 0 <= f < min(plan.flights.size, before.size) and plan.stand_of[f] is some(stand) {
    earned(plan.flights[f], before[f], stand, goal)
  } else {
    0
  }
}

// Counts a plan's points afresh, so that a verdict doesn't rest on the search's running score.
pub fn score(plan: Plan, before: [Size?]) -> Score {
  require before.size == plan.flights.size

  claim result == score_of(plan, before)

  var sums: Score = [0; goal_count]
  for g in 0..goal_count {
    var sum = 0
    for f, stand in plan.stand_of {
      invariant sum == range_list(0, f).sum(done => flight_total(plan, before, done, g))

      if stand is some(s) { sum += points_for(plan.flights[f], before[f], s)[g] }
    }

    sums[g] = sum
  }

  sums
}

pub fn judge(score: Score, ceilings: Score) -> Verdict {
  claim every rival: List<Int> {
    if is_at_most(rival, ceilings) { is_true(result, score, rival) }
  }

  claim (result is :proven_best) == (score == ceilings)
  claim if result is :unproven(goal, _) { ties_before(score, ceilings, Int(goal)) }

  for g, goal in Goal.all {
    if score[g] > ceilings[g] { panic("a plan beat its ceiling") }
    if score[g] < ceilings[g] { return :unproven(goal, ceilings[g] - score[g]) }
  }

  :proven_best
}
