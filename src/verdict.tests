import ./model

test judge {
  [1, 5, 4, 3, 2], [1, 5, 4, 3, 2] => :proven_best
  [1, 5, 4, 3, 2], [2, 0, 0, 0, 0] => :unproven(:fixed, 1)
  [1, 5, 4, 3, 2], [1, 7, 0, 0, 0] => :unproven(:placed, 2)
  [1, 5, 4, 3, 2], [1, 5, 4, 4, 9] => :unproven(:unmoved, 1)
  [1, 5, 4, 3, 2], [1, 5, 4, 3, 9] => :unproven(:preferred, 7)
}

test "a plan's score is the model's" (seed: u16) {
  day = model.random_day(seed, 4, 12)
  var plan = Plan.new(day.airport, day.flights)
  plan.fill()
  expect score(plan, day.before) == day.score(plan.stand_of)
}
