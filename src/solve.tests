import ./airport { Stand }
import ./model
import ./samples { stay }

// What the search is given for a day, if no flight is placed before it starts.
pub fn narrowed_problem(day: model.Day) -> Problem {
  var problem = Problem.new(day.airport, day.flights, day.before)
  narrow_choices(edit problem, Plan.new(day.airport, day.flights))
  problem
}

test "a small day gets the best plan, which is proven best" {
  day = model.random_day(each(0..25), each(0, 1, 2, 4), each(0, 1, 6))
  solution = solve(day.airport, day.flights, day.before, none, 1)
  expect day.score(solution.plan.stand_of) == day.best_score()
  expect solution.verdict == :proven_best
}

test "even with no search, a flight isn't moved from a stand that's still open to it" {
  day = model.random_day(each(0..40), 5, 20, :repair)
  stand_of = solve(day.airport, day.flights, day.before, none, 0).plan.stand_of
  for f, stand in day.before {
    if stand is some(s) and stand_of[f] != s { expect not day.allows(stand_of, f, s) }
  }
}

test "held flights stay, and the others get the best plan around them" {
  now = each(0, 6, 100)
  day = model.Day { ..model.random_day(each(0..30), 3, 7, :repair), now }
  effort = each(0, 1)
  solution = solve(day.airport, day.flights, day.before, now, effort)
  (with_waits, waited) = day.after_waits()
  expect solution.plan.flights == with_waits.flights
  for f, stand in waited {
    if stand is not none { expect solution.plan.stand_of[f] == stand }
  }

  if effort > 0 {
    expect day.score(solution.plan.stand_of) == day.best_score()
      and solution.verdict == :proven_best
  }
}

test "once all have left, an aircraft has only lost a stand that never came free for it" (
  seed: u16,
) {
  day = model.random_day(seed, 4, 16, :repair)
  plan = solve(day.airport, day.flights, day.before, 100, 0).plan
  stayed = List<Size?>.filled_by(16, f => if plan.stand_of[f] == day.before[f] {
    day.before[f]
  } else {
    none
  })

  for f, stand in day.before {
    if stand is some(s) and stayed[f] is none {
      var at_last_minute = model.Day { ..day, flights: plan.flights }
      at_last_minute.flights[f].arrives = day.flights[f].departs - 1
      expect not at_last_minute.allows(stayed, f, s)
    }
  }
}

test "a restricted day gets the best plan that obeys its restrictions, which is proven best" {
  day = model.restricted_day(each(0..40), each(1, 2, 4), each(1, 7))
  solution = solve(day.airport, day.flights, day.before, none, 1)
  expect day.score(solution.plan.stand_of) == day.best_score()
  expect solution.verdict == :proven_best
}

test "even with no search, a restricted day's plan is legal, and its reasons are true" (seed: u16) {
  day = model.restricted_day(seed, 5, 20)
  plan = solve(day.airport, day.flights, day.before, none, 0).plan
  for f, stand in plan.stand_of {
    if day.before[f] is some(s) and stand != s { expect not day.allows(plan.stand_of, f, s) }
    if stand is some(s) {
      expect day.allows(plan.stand_of, f, s)
      continue
    }

    for s, obstacles in plan.explain(f) {
      expect not day.allows(plan.stand_of, f, s)
      named =
        obstacles.filter_map(obstacle => if obstacle is :barred_by(r) { some(r) } else { none })
      expect obstacles == [:too_small] or named == day.barring(f, s)
    }
  }
}

test "restrictions change nothing for a held aircraft, and each that's barred has a notice" (
  seed: u16,
  minute: u8,
) {
  now = Int(minute) % 30
  day = model.restricted_day(seed, 4, 16, :repair)
  (with_waits, waited) = model.Day { ..model.random_day(seed, 4, 16, :repair), now }.after_waits()
  Solution { plan, notices, .. } = solve(day.airport, day.flights, day.before, now, 0)
  planned = model.Day { ..day, flights: plan.flights }
  for f, stand in plan.stand_of {
    expect plan.flights[f].arrives == with_waits.flights[f].arrives
    named: List<Size> = if notices[f] is some(:keeps(_, _, barring)) { barring } else { [] }
    if waited[f] is some(s) {
      expect stand == s and named == planned.barring(f, s)
    } else {
      expect named.is_empty()
      if stand is some(s) { expect planned.allows(plan.stand_of, f, s) }
    }
  }
}

test "around the held flights, the others get the best plan that obeys the restrictions" {
  now = each(0, 6, 100)
  day = model.Day { ..model.restricted_day(each(0..30), 3, 7, :repair), now }
  solution = solve(day.airport, day.flights, day.before, now, 1)
  expect day.score(solution.plan.stand_of) == day.best_score() and solution.verdict == :proven_best
}

test "a day with fixes gets the best plan among those that meet the most, which is proven best" {
  day = model.Day { ..model.fixed_day(each(0..80), each(1, 3), 8), now: each(none, 6) }
  solution = solve(day.airport, day.flights, day.before, day.now, 1)
  expect day.score(solution.plan.stand_of) == day.best_score() and solution.verdict == :proven_best
}

test "a fixed flight that the search missed still gets its stand, and only those in its way lose" {
  airport = Airport { stands: [Stand { name: "A", max_wingspan: 36 }] }
  flights = [
    stay(0, 20),
    stay(10, 30, fixed: 0),
    stay(30, 40),
    stay(40, 60, fixed: 0),
    stay(50, 70, fixed: 0),
  ]
  problem = Problem.new(airport, flights, List<Size?>.filled(5, none))
  var board = Board.new(problem), plan = Plan.new(airport, flights)
  board.take_free(problem, [0, 2, 4])
  adopt(edit plan, problem, board)
  expect plan.stand_of == [none, 0, 0, none, 0]
}

test "even with no search, a fixed flight only yields to a limit, a held aircraft or a fix" (
  seed: u16,
  minute: u8,
) {
  now = Int(minute) % 30
  day = model.Day { ..model.fixed_day(seed, 5, 20), now }
  (with_waits, held) = day.held()
  stand_of = solve(day.airport, day.flights, day.before, now, 0).plan.stand_of
  unyielding = List<Size?>.filled_by(20, f => {
    if day.flights[f].fixed is none { held[f] } else { stand_of[f] }
  })

  for f, flight in day.flights {
    own = flight.fixed else continue
    if held[f] is not none {
      expect stand_of[f] == held[f]
    } else if stand_of[f] != own {
      expect stand_of[f] is none and not with_waits.allows(unyielding, f, own)
    }
  }
}

test "on days when a waiting aircraft yields to a fix, it keeps its wait and the plan is the best" {
  var tried = 0
  for seed in 0..1500 {
    day = model.Day { ..model.fixed_day(seed, 3, 7, :repair), now: 3 + seed % 10 }
    (with_waits, stand_of) = day.held()
    if stand_of == day.after_waits().1 { continue }

    tried += 1
    solution = solve(day.airport, day.flights, day.before, day.now, 1)
    expect solution.plan.flights == with_waits.flights
    expect day.score(solution.plan.stand_of) == day.best_score()
      and solution.verdict == :proven_best
  }

  expect tried >= 30
}

fn expect_as_good_as_by_hand(day: model.Day, effort: Effort) {
  stand_of = solve(day.airport, day.flights, day.before, none, effort).plan.stand_of
  expect day.score(stand_of) >= day.score(day.by_hand())
}

test "even with no search, a first plan with no fixes is as good as the one by hand" (seed: u16) {
  (stands, flights) = each((2, 6), (5, 20))
  expect_as_good_as_by_hand(model.random_day(seed, stands, flights, :first_plan), 0)
  expect_as_good_as_by_hand(model.restricted_day(seed, stands, flights, :first_plan), 0)
  expect_as_good_as_by_hand(model.packed_day(seed, stands, 5), 0)
}

test "a search on alike stands ends with a plan that's as good as the one by hand" {
  set_time_limit(120s)
  expect_as_good_as_by_hand(model.packed_day(each(0..2), 20, 10), 1)
}
