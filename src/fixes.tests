import ./airport { Airport, Flight, Stand }

fn fixed_stay(stand: Size, arrives: Int, departs: Int) -> Flight {
  Flight { name: "F", aircraft: "A320", wingspan: 36, arrives, departs, fixed: stand }
}

// The stands that are pinned before the search. A and B are neighbors.
fn pinned(flights: List<Flight>) -> List<Size?> {
  stands = [
    Stand { name: "A", max_wingspan: 36, tow_on: 5, neighbors: [1] },
    Stand { name: "B", max_wingspan: 36 },
  ]
  var plan = Plan.new(Airport { stands, incompatible: Set.of([("A320", "E190")]) }, flights)
  place_uncontested(edit plan)
  plan.stand_of
}

test "fixed flights are placed before the search, unless they're in each other's way" {
  first = fixed_stay(0, 0, 60)
  expect pinned([first, fixed_stay(0, 65, 90), fixed_stay(1, 0, 60)]) == [0, 0, 1]
  expect pinned([first, fixed_stay(0, 64, 90), fixed_stay(1, 0, 60)]) == [none, none, 1]
  expect pinned([first, Flight { ..fixed_stay(1, 0, 60), aircraft: "E190" }]) == [none, none]
}

test "a flight that isn't fixed, or can't have its stand, doesn't compete" {
  first = fixed_stay(0, 0, 60)
  expect pinned([each(Flight { ..first, fixed: none }, Flight { ..first, wingspan: 65 }), first])
    == [none, 0]
}
