import ./airport { Restriction }
import ./samples { stay }

// A and B are neighbors, though only A says so. C stands alone.
fn apron() -> Airport {
  Airport {
    stands: [
      Stand { name: "A", max_wingspan: 65, tow_on: 10, tow_off: 5, neighbors: [1] },
      Stand { name: "B", max_wingspan: 65, tow_on: 2, tow_off: 3 },
      Stand { name: "C", max_wingspan: 36 },
    ],
    incompatible: Set.of([("B777", "A350")]),
  }
}

// Returns what keeps the second flight off `stand` once the first is on `first_stand`.
fn obstacles_after(
  first: Flight,
  first_stand: Size,
  second: Flight,
  stand: Size,
) -> List<Obstacle> {
  var plan = Plan.new(apron(), [first, second])
  expect plan.place(0, first_stand)
  obstacles = plan.obstacles(1, stand)
  expect plan.place(1, stand) == obstacles.is_empty()
  obstacles
}

test "wings may be as wide as the stand, and no wider" {
  exact = stay(0, 60)
  plan = Plan.new(apron(), [exact, Flight { ..exact, wingspan: 36.01 }])
  expect plan.obstacles(0, 2).is_empty()
  expect plan.obstacles(1, 2) == [:too_small]
}

test "both tow buffers have to fit between two flights" {
  first = stay(100, 160)
  expect obstacles_after(first, 0, stay(175, 200), 0).is_empty()
  expect obstacles_after(first, 0, stay(174, 200), 0) == [:taken_by(0)]
  expect obstacles_after(first, 0, stay(50, 85), 0).is_empty()
  expect obstacles_after(first, 0, stay(50, 86), 0) == [:taken_by(0)]
}

test "incompatible aircraft aren't neighbors for a minute, whichever comes first" {
  (one, other) = each(("B777", "A350"), ("A350", "B777"))
  first = stay(100, 160, aircraft: one)
  expect obstacles_after(first, 0, stay(167, 200, aircraft: other), 1).is_empty()
  expect obstacles_after(first, 0, stay(166, 200, aircraft: other), 1) == [:beside(0)]
  expect obstacles_after(first, 1, stay(173, 200, aircraft: other), 0).is_empty()
  expect obstacles_after(first, 1, stay(172, 200, aircraft: other), 0) == [:beside(0)]
}

test "other aircraft may be neighbors, and incompatible ones may be further apart" {
  first = stay(100, 160, aircraft: "B777")
  expect obstacles_after(first, 0, stay(100, 160, aircraft: "B777"), 1).is_empty()
  expect obstacles_after(first, 0, stay(100, 160, aircraft: "A350"), 2).is_empty()
}

test "a flight that's left out has every stand ruled out" {
  wide = stay(130, 170, aircraft: "A350", wingspan: 64.75)
  var plan = Plan.new(apron(), [stay(100, 140, aircraft: "B777"), stay(160, 200), wide])
  plan.fill()
  expect plan.stand_of == [0, 0, none]
  expect plan.explain(2) == [[:taken_by(0), :taken_by(1)], [:beside(0)], [:too_small]]
}

// A plan for the apron, in which A has these restrictions.
fn restricted(restrictions: [Restriction], flights: [Flight]) -> Plan {
  var airport = apron()
  airport.stands[0].restrictions = restrictions
  Plan.new(airport, flights)
}

fn is_kept_off(restriction: Restriction, visitor: Flight) -> Bool {
  var plan = restricted([restriction], [visitor])
  not plan.place(0, 0)
}

test "a closure bars a flight whose tow buffer shares a minute with it" {
  closure = Restriction { from: 100, until: 200 }
  expect not is_kept_off(closure, stay(50, 95))
  expect is_kept_off(closure, stay(50, 96))
  expect is_kept_off(closure, stay(50, 250))
  expect is_kept_off(closure, stay(209, 250))
  expect not is_kept_off(closure, stay(210, 250))
}

test "a closure with no start or no end covers even a tow buffer that's off the calendar" {
  (first, last) = (clock.first_minute, clock.last_minute)
  expect is_kept_off(Restriction { until: first }, stay(first, 0))
  expect not is_kept_off(Restriction { until: first }, stay(first + 10, 0))
  expect is_kept_off(Restriction { from: last }, stay(0, last))
  expect not is_kept_off(Restriction { from: last }, stay(0, last - 5))
}

test "a reserved stand takes just the traffic that's listed, and a closed one takes none" {
  reserved = Restriction { only: ["INT", "CARGO"] }
  blank = stay(0, 60)
  expect not is_kept_off(reserved, Flight { ..blank, traffic: "INT" })
  expect not is_kept_off(reserved, Flight { ..blank, traffic: "CARGO" })
  expect is_kept_off(reserved, Flight { ..blank, traffic: "DOM" })
  expect is_kept_off(reserved, blank)
  expect is_kept_off(Restriction {}, Flight { ..blank, traffic: "INT" })
}

test "a barred stand gives each restriction and no flights, unless it's too small" {
  domestic = Flight { ..stay(0, 60), traffic: "DOM" }
  var plan = restricted(
    [Restriction { only: ["INT"] }, Restriction { only: ["DOM", "INT"] }, Restriction { from: 60 }],
    [
      Flight { ..domestic, departs: 30, traffic: "INT" },
      domestic,
      Flight { ..domestic, wingspan: 80 },
    ],
  )
  expect plan.place(0, 0)
  expect plan.obstacles(1, 0) == [:barred_by(0), :barred_by(2)]
  expect plan.obstacles(2, 0) == [:too_small]
  expect plan.obstacles(1, 1).is_empty()
}

test "a fixed flight is given no other stand, even if it can't have its own" {
  fixed = stay(0, 60, fixed: 1)
  var plan = Plan.new(apron(), [fixed, fixed, Flight { ..fixed, wingspan: 65, fixed: 2 }])
  plan.fill()
  expect plan.stand_of == [1, none, none] and not plan.move(0, 0)
  expect plan.explain(1) == [[:fixed_to(1)], [:taken_by(0)], [:fixed_to(1)]]
  expect plan.explain(2) == [[:fixed_to(2)], [:fixed_to(2)], [:too_small]]
}

expect is_kept_off(Restriction {}, stay(0, 60, fixed: 0))
