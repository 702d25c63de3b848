// A and B are neighbors, though only A says so. C stands alone.
fn apron() -> Airport {
  Airport {
    stands: [
      Stand { name: "A", max_wingspan: 65, tow_on: 10, tow_off: 5, neighbors: [1] },
      Stand { name: "B", max_wingspan: 65, tow_on: 2, tow_off: 3 },
      Stand { name: "C", max_wingspan: 36 },
    ],
    incompatible: Set.of([("B777", "A350")]),
  }
}

fn flight(aircraft: Str, arrives: Int, departs: Int) -> Flight {
  Flight { name: "{aircraft} at {arrives}", aircraft, wingspan: 36, arrives, departs }
}

// Returns what keeps the second flight off `stand` once the first is on `first_stand`.
fn obstacles_after(
  first: Flight,
  first_stand: Size,
  second: Flight,
  stand: Size,
) -> List<Obstacle> {
  var plan = Plan.new(apron(), [first, second])
  expect plan.place(0, first_stand)
  obstacles = plan.obstacles(1, stand)
  expect plan.place(1, stand) == obstacles.is_empty()
  obstacles
}

test "wings may be as wide as the stand, and no wider" {
  exact = flight("A320", 0, 60)
  plan = Plan.new(apron(), [exact, Flight { ..exact, wingspan: 36.01 }])
  expect plan.obstacles(0, 2).is_empty()
  expect plan.obstacles(1, 2) == [:too_small]
}

test "both tow buffers have to fit between two flights" {
  first = flight("A320", 100, 160)
  expect obstacles_after(first, 0, flight("A320", 175, 200), 0).is_empty()
  expect obstacles_after(first, 0, flight("A320", 174, 200), 0) == [:taken_by(0)]
  expect obstacles_after(first, 0, flight("A320", 50, 85), 0).is_empty()
  expect obstacles_after(first, 0, flight("A320", 50, 86), 0) == [:taken_by(0)]
}

test "incompatible aircraft aren't neighbors for a minute, whichever comes first" {
  (one, other) = each(("B777", "A350"), ("A350", "B777"))
  first = flight(one, 100, 160)
  expect obstacles_after(first, 0, flight(other, 167, 200), 1).is_empty()
  expect obstacles_after(first, 0, flight(other, 166, 200), 1) == [:beside(0)]
  expect obstacles_after(first, 1, flight(other, 173, 200), 0).is_empty()
  expect obstacles_after(first, 1, flight(other, 172, 200), 0) == [:beside(0)]
}

test "other aircraft may be neighbors, and incompatible ones may be further apart" {
  first = flight("B777", 100, 160)
  expect obstacles_after(first, 0, flight("B777", 100, 160), 1).is_empty()
  expect obstacles_after(first, 0, flight("A350", 100, 160), 2).is_empty()
}

test "a flight that's left out has every stand ruled out" {
  wide = Flight { ..flight("A350", 130, 170), wingspan: 64.75 }
  var plan = Plan.new(apron(), [flight("B777", 100, 140), flight("A320", 160, 200), wide])
  plan.fill()
  expect plan.stand_of == [0, 0, none]
  expect plan.explain(2) == [[:taken_by(0), :taken_by(1)], [:beside(0)], [:too_small]]
}
