import ./model
import ./problem { Goal }

// A dive never takes a choice back, so it can miss the best plan even on a small day.
test "on a crowded day, a dive gives a legal plan that beats taking the earliest departures" {
  day = model.random_day(each(0..5), 10, 80)
  problem = Problem.new(day.airport, day.flights, day.before)
  board = dive(problem, 200)
  stand_of = board.chosen.map(chosen => chosen.map(id => problem.choices[id].stand))
  for f, stand in stand_of {
    if stand is some(s) { expect day.allows(stand_of, f, s) }
  }

  var greedy = Board.new(problem)
  ids = List<Size>.filled_by(problem.choices.size, id => id)
  greedy.take_free(problem, ids.sorted_by(id => problem.choices[id].hold.until))
  expect board.score[Int(Goal.placed)] > greedy.score[Int(Goal.placed)]
}
