// Why an uncontested fix is met in every plan that gives way, a fix that's met stays so, and no
// waiting aircraft goes against one.
part of fixes

spec fn is_open_fix(plan: Plan, f: Size, s: Size) -> Bool {
  could_move(plan, f, s) and plan.flights[f].fixed == s and plan.stand_of[f] is none
}

spec fn is_uncontested(plan: Plan, f: Size, s: Size) -> Bool {
  is_open_fix(plan, f, s) and every g, other in plan.flights {
    if g != f and other.fixed is some(t) and is_open_fix(plan, g, t) {
      not conflict(plan.airport, plan.flights[f], s, other, t)
    }
  }
}

proof fn uncontested_are_met(rival: Plan, held: Plan) {
  require builds_on(rival, held), gives_way(rival, held)

  claim every f, flight in held.flights {
    if flight.fixed is some(s) and is_uncontested(held, f, s) { rival.stand_of[f] == s }
  }
}

// Moving the flights that are neither held nor fixed can't wrong a fixed one.
pub proof fn still_gives_way(plan: Plan, was: Plan, pinned: Plan, held: Plan) {
  require builds_on(was, pinned), only_adds_fixed(pinned, held), gives_way(was, pinned)
  require builds_on(plan, held)
  require every f, stand in was.stand_of {
    if stand is not none and was.flights[f].fixed is not none { plan.stand_of[f] is not none }
  }

  claim gives_way(plan, held)
}

// A held aircraft that goes against a fix can't still be waiting, or it would have had to yield.
pub proof fn waiting_ones_yield(
  plan: Plan,
  held: Plan,
  waited: Plan,
  before: [Size?],
  now: Minute?,
) {
  require builds_on(plan, held), gives_way(plan, held), holds_the_rest(held, waited, now)
  require before.size == waited.flights.size
  require every f, stand in waited.stand_of {
    stand is none or (now is not none and stand == before[f])
  }

  claim only_parked_defy(plan, before, now)
}
