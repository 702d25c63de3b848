import ./model

// These start from an empty plan, so that no other search can hide a part that was wrongly dropped.
test "branch and bound alone finds the best plan" {
  day = model.random_day(each(0..150), 3, 8)
  problem = Problem.new(day.airport, day.flights, day.before)
  var board = Board.new(problem)
  ceilings = Goal.all.map(goal => search(problem, edit board, goal, 10_000_000))
  expect board.score == day.best_score() and ceilings == board.score
}

test "a search that runs out of budget still gives a true ceiling" {
  day = model.random_day(each(0..60), 3, 8)
  problem = Problem.new(day.airport, day.flights, day.before)
  most = day.best_score()[Int(Goal.placed)]
  for budget in [0, 100, 1000, 3000] {
    var board = Board.new(problem)
    expect search(problem, edit board, :placed, budget) >= most
  }
}

// With prices that have barely settled, the ceilings are loose, and the branching has to do the
// work.
test "branching from poor prices finds the best plan" {
  day = model.random_day(each(0..60), 3, 8)
  problem = Problem.new(day.airport, day.flights, day.before)
  var board = Board.new(problem)
  for goal in Goal.all {
    var state = Search.new(problem, goal, 10_000_000)
    state.explore(problem, edit board, problem.ceiling(goal))
    expect state.unsearched == 0
  }

  expect board.score == day.best_score()
}
