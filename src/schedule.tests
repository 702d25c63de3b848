type Drawn = List<(u8, i8)> where it.size <= 8

// The claims only say that no schedule earns more, which a useless ceiling would meet too.
test "the earnings and the losses are those of the best schedules" (drawn: Drawn) {
  lane = List.filled_by(drawn.size, at => {
    Slot { id: at, flight: at, before: Int(drawn[at].0) % (at + 1), points: [0; 5] }
  })

  profits = drawn.map(((_, profit)) => Int(profit))
  var schedules: List<List<Int>> = [[]]
  for at, slot in lane {
    with_room = schedules.filter(taken => taken.all(other => other < slot.before))
    schedules.append(with_room.map(taken => taken + [at]))
  }

  found = earnings(lane, profits)
  expect most_profit(schedules, profits) == found.most
  for at, loss in found.losses {
    expect most_profit(schedules.filter(taken => taken.has(at)), profits) == found.most - loss
  }
}

fn most_profit(schedules: [List<Int>], profits: [Int]) -> Int? {
  schedules.map(taken => taken.sum(at => profits[at])).max()
}
