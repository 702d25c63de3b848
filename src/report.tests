import ./airport { Airport, Restriction, Stand, Wingspan }
import ./model
import ./samples { stay }

test "an unproven verdict says what's settled, and how much better a plan could be" {
  expect verdict_text(:unproven(:placed, 2), is_repair: false).lines() == [
    "This plan is NOT proven best. Another might place up to 2 more flights.",
    "A higher --effort searches for longer.",
  ]
  expect verdict_text(:unproven(:fixed, 2), is_repair: true)
    .contains("Another might put up to 2 more fixed flights on their stands.")
  expect verdict_text(:unproven(:retained, 1), is_repair: true).contains(
    "None beats it on flights placed, but one that ties there might take a stand from up to 1 fewer."
  )
  expect verdict_text(:unproven(:unmoved, 3), is_repair: true).contains(
    "None beats it on flights placed, then stands lost, but one that ties there might move up to 3 fewer."
  )
  expect verdict_text(:unproven(:preferred, 1), is_repair: false).contains(
    "None beats it on flights placed, but one that ties there might have up to 1 more preference point."
  )
  expect verdict_text(:unproven(:preferred, 4), is_repair: true).contains(
    "None beats it on flights placed, then stands lost, then moves, but one that ties there might have up to 4 more"
  )
}

test "a repair that moves two flights to save a third's stand doesn't claim the fewest changes" {
  sizes: List<Wingspan> = [80, 65, 36]
  apron = Airport { stands: sizes.map(size => Stand { name: "S", max_wingspan: size }) }
  flights = [stay(0, 60, wingspan: 80), stay(0, 60, wingspan: 65), stay(0, 60), stay(0, 60)]
  before: List<Size?> = [0, 0, 1, none]
  solution = solve.solve(apron, flights, before, none, 1)
  best = solution.plan
  expect change_summary(best, before).contains("2 moved to another stand, 0 lost")

  var rival = Plan.new(apron, flights)
  expect rival.place(0, 0) and rival.place(2, 1) and rival.place(3, 2)
  expect summary(rival) == summary(best)
  expect change_summary(rival, before).contains("0 moved to another stand, 1 lost")

  // This is the verdict when those flights are part of a busy day.
  text = report(Solution { ..solution, verdict: :unproven(:preferred, 1) }, before)
  expect not text.contains("changes fewer")
}

// What a planner would count for each goal, so that more is better.
fn merits(day: model.Day, stand_of: [Size?]) -> List<Int> {
  score = day.score(stand_of)
  lost = day.before.count(stand => stand is not none) - score[2]
  moved = score[2] - score[3]
  [score[0], score[1], -lost, -moved, score[4]]
}

test "no plan that a verdict's words cover is ahead by more than its gap" {
  day = model.random_day(each(0..40), 3, 6)
  is_repair = day.before.any(stand => stand is not none)
  best = merits(day, day.best_plan())
  for g, goal in problem.Goal.all {
    text = verdict_text(:unproven(goal, 1), is_repair)
    tied = ["flights placed", "stands lost", "moves"].map(words => text.contains(words))
    for stand_of in day.legal_plans() {
      rival = merits(day, stand_of)
      if [0, 1, 2].all(t => not tied[t] or rival[t + 1] == best[t + 1]) {
        expect rival[g] <= best[g] + 1
      }
    }
  }
}

test "an aircraft that keeps a barred stand gets one line, for its hold after any wait" {
  restrictions = [
    Restriction { from: 90, reason: "works" },
    Restriction { until: 60 },
    Restriction { from: 70, only: ["INT"] },
  ]
  apron = Airport { stands: [Stand { name: "A", max_wingspan: 36, restrictions }] }
  flights = [stay(30, 120, name: "G"), stay(0, 60)]
  before: List<Size?> = [0, 0]
  expect report(solve.solve(apron, flights, before, 60, 1), before).lines()[3..7] == [
    "F keeps A, though it's closed until 1970-01-01 01:00.",
    "G is taken to wait 30 min for A.",
    "G keeps A, though it's closed from 1970-01-01 01:30 (works); only for INT from 1970-01-01 01:10.",
    "This plan is proven best.",
  ]
}
