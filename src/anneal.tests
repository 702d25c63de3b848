import ./model

test "annealing finds the best plan for a small day, starting from nothing" {
  day = model.random_day(each(0..40), 3, 7)
  problem = Problem.new(day.airport, day.flights, day.before)
  var board = Board.new(problem)
  for goal in Goal.all {
    improve(problem, edit board, goal, problem.ceiling(goal), 50_000)
  }

  expect board.score == day.best_score()
}
