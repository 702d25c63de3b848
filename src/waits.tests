import ./model
import ./samples { stay, three_stands }

test "the waits and the stands are those that playing the saved plan would give" (
  seed: u16,
  now: u8,
) {
  day = model.Day { ..model.random_day(seed, 4, 16, :repair), now: Int(now) % 30 }
  plan = after_waits(day.airport, day.flights, day.before, Int(now) % 30)
  (with_waits, stand_of) = day.after_waits()
  expect plan.stand_of == stand_of and plan.flights == with_waits.flights
}

// The minute in which each flight parks, if all were planned on one stand.
fn parking_times(flights: [Flight], now: Minute?) -> List<Int?> {
  plan = after_waits(three_stands(), flights, List<Size?>.filled(flights.size, 0), now)
  List<Int?>.filled_by(flights.size, f => if plan.stand_of[f] == 0 {
    plan.flights[f].arrives
  } else {
    none
  })
}

test "one that couldn't park doesn't keep out the next, and a tie goes to the first listed" {
  flights = [stay(20, 40), stay(10, 15), stay(0, 15), stay(20, 25)]
  expect parking_times(flights, 20) == [20, none, 0, none]
  expect parking_times(flights, 19) == [none, none, 0, none]
  expect parking_times(flights, none) == [none, none, none, none]

  // The second would have been beside the third.
  var row = Airport { ..three_stands(), incompatible: Set.of([("A320", "A320")]) }
  row.stands[1].neighbors = [0, 2]
  expect after_waits(row, [stay(0, 30), stay(10, 30), stay(20, 30)], [0, 1, 2], 20).stand_of
    == [0, none, 2]
}

test "an aircraft only waits for one that has departed, and has to park before it departs itself" {
  expect parking_times([stay(0, 15), stay(10, 16)], 15) == [0, 15]
  expect parking_times([stay(0, 15), stay(10, 16)], 14) == [0, none]
  expect parking_times([stay(0, 15), stay(10, 15)], 15) == [0, none]
}

test "aircraft park in the order in which they can, and not that in which they arrived" {
  expect parking_times([stay(0, 15), stay(15, 20), stay(5, 30)], 20) == [0, 15, 20]
  expect parking_times([stay(0, 15), stay(15, 20), stay(5, 30)], 19) == [0, 15, none]
  expect parking_times([stay(0, 15), stay(5, 30), stay(15, 20)], 20) == [0, 15, none]
  expect parking_times([stay(20, 40), stay(10, 30), stay(0, 15), stay(20, 25)], 20)
    == [none, 15, 0, none]
}

test "a wait may last for the whole calendar" {
  (first, last) = (clock.first_minute, clock.last_minute)
  expect parking_times([stay(first, last - 1), stay(first, last)], last) == [first, last - 1]
}

test "the held aircraft are those that have parked, or that wait and go against no fix" {
  for seed in 0..300 {
    now = seed % 20
    day = model.Day { ..model.fixed_day(seed, 4, 16, :repair), now }
    plan = held(day.airport, day.flights, day.before, now)
    (with_waits, stand_of) = day.held()
    expect plan.stand_of == stand_of and plan.flights == with_waits.flights
  }
}
