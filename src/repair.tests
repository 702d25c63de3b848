import ./airport { Stand }
import ./model

fn three_stands() -> Airport {
  Airport { stands: ["A", "B", "C"].map(name => Stand { name, max_wingspan: 36 }) }
}

fn stay(arrives: Int, departs: Int) -> Flight {
  Flight { name: "F", aircraft: "A320", wingspan: 36, arrives, departs }
}

test "the parked aircraft are those that playing the old plan would park" (seed: u16, now: u8) {
  day = model.Day { ..model.random_day(2 * Int(seed) + 1, 4, 16), now: Int(now) % 30 }
  expect parked(day.airport, day.flights, day.before, Int(now) % 30).stand_of == day.parked()
}

test "one that couldn't park doesn't keep out the next, and a tie goes to the first listed" {
  flights = [stay(20, 40), stay(10, 30), stay(0, 15), stay(20, 25)]
  before: List<Size?> = [0, 0, 0, 0]
  expect parked(three_stands(), flights, before, 20).stand_of == [0, none, 0, none]
  expect parked(three_stands(), flights, before, 19).stand_of == [none, none, 0, none]
  expect parked(three_stands(), flights, before, none).stand_of == [none, none, none, none]
}

test "a flight goes back once another has gone back from its stand" {
  var plan = Plan.new(three_stands(), [stay(0, 10), stay(0, 10), stay(0, 10)])
  expect plan.place(0, 2) and plan.place(1, 0)
  undo_needless_moves(edit plan, [0, 1, 1])
  expect plan.stand_of == [0, 1, none]
}
