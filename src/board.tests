import ./model

test "a board agrees with the model about what's free, and about the score" (
  seed: u32,
  steps: List<u8>,
) {
  day = model.random_day(seed, 3, 6)
  problem = Problem.new(day.airport, day.flights, day.before)
  if problem.choices.is_empty() { return }
  var board = Board.new(problem), stand_of = List<Size?>.filled(6, none)
  for step in steps {
    id = Int(step) % problem.choices.size
    choice = problem.choices[id]
    is_free = board.is_free(problem, choice)
    expect is_free == day.allows(stand_of, choice.flight, choice.stand)
    board.set(problem, choice.flight, if is_free { id } else { none })
    stand_of[choice.flight] = if is_free { choice.stand } else { none }
    expect board.score == day.score(stand_of)
  }
}
