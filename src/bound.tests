import ./model
import ./problem { Goal, Problem }

test "at any prices, the best plan is under the ceiling and makes no hopeless choice" {
  day = model.random_day(each(0..40), 3, 7)
  problem = Problem.new(day.airport, day.flights, day.before)
  best_plan = day.best_plan()
  best = day.score(best_plan)
  for g, goal in Goal.all {
    var to_beat = [0; goal_count], market = Market.new(problem, goal)
    to_beat.copy_from(best)
    to_beat[g] -= 1
    for temperature in [5.0, 0.5, 0.1, 0.01, 0.001] {
      market.settle(problem, temperature, temperature, 20, to_beat)
      found = bound(problem, market, to_beat)
      expect found.ceiling >= best[g]
      for id in found.hopeless {
        expect best_plan[problem.choices[id].flight] != problem.choices[id].stand
      }
    }
  }
}
