import ./airport { Airport, Flight, Stand }
import ./samples { stay }

// The stands that are pinned before the search. A and B are neighbors.
fn pinned(flights: List<Flight>) -> List<Size?> {
  stands = [
    Stand { name: "A", max_wingspan: 36, tow_on: 5, neighbors: [1] },
    Stand { name: "B", max_wingspan: 36 },
  ]
  var plan = Plan.new(Airport { stands, incompatible: Set.of([("A320", "E190")]) }, flights)
  place_uncontested(edit plan)
  plan.stand_of
}

test "fixed flights are placed before the search, unless they're in each other's way" {
  first = stay(0, 60, fixed: 0)
  expect pinned([first, stay(65, 90, fixed: 0), stay(0, 60, fixed: 1)]) == [0, 0, 1]
  expect pinned([first, stay(64, 90, fixed: 0), stay(0, 60, fixed: 1)]) == [none, none, 1]
  expect pinned([first, stay(0, 60, aircraft: "E190", fixed: 1)]) == [none, none]
}

test "a flight that isn't fixed, or can't have its stand, doesn't compete" {
  first = stay(0, 60, fixed: 0)
  expect pinned([each(Flight { ..first, fixed: none }, Flight { ..first, wingspan: 65 }), first])
    == [none, 0]
}
