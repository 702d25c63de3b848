// What a fixed flight is owed, and who gives way to it. `waited` has the aircraft that have arrived
// on the stands that they'd wait for, and `held` has just those that a repair has to leave alone.
part proofs/fixes

import ./clock { Minute }
import ./plan {
  Plan, builds_on, conflict, could_move, fits, is_barred, is_fixed_elsewhere, is_in_way,
}

// Whether each fixed flight has a stand, unless its own is too small or barred, or a flight that
// needn't give way is in the way: a held aircraft, or another fixed flight.
pub spec fn gives_way(plan: Plan, held: Plan) -> Bool {
  every f in 0..plan.flights.size { gives_way_to(plan, held, f) }
}

spec fn gives_way_to(plan: Plan, held: Plan, f: Size) -> Bool {
  if plan.flights.get(f)?.fixed is some(s) and fits(plan, f, s) and not is_barred(plan, f, s) {
    plan.stand_of[f] is not none or any g in 0..plan.flights.size {
      is_in_way(plan, g, f, s)
        and (held.stand_of.get(g) is some(some(_)) or plan.flights[g].fixed is not none)
    }
  } else {
    true
  }
}

// Whether only an aircraft that has parked by `now` goes against a fix. No other is off its own
// fixed stand, or is the reason that a fixed flight is left out, unless it's fixed too.
pub spec fn only_parked_defy(plan: Plan, before: [Size?], now: Minute?) -> Bool {
  every f, flight in plan.flights {
    if flight.fixed is some(s) and plan.stand_of[f] != s {
      if plan.stand_of[f] is not none {
        has_parked(plan, before, now, f)
      } else {
        not fits(plan, f, s) or is_barred(plan, f, s) or any g, other in plan.flights {
          is_in_way(plan, g, f, s)
            and (has_parked(plan, before, now, g) or other.fixed == plan.stand_of[g])
        }
      }
    }
  }
}

// A flight's arrival in a plan is the end of its wait.
spec fn has_parked(plan: Plan, before: [Size?], now: Minute?, f: Size) -> Bool {
  f < min(plan.flights.size, before.size)
    and now is some(time)
    and plan.flights[f].arrives <= time
    and plan.stand_of[f] == before[f]
}

// Whether flight f's wait for stand s ends after `now`, and there it would go against its own fix,
// or be in the way of another fixed flight on that one's stand.
pub spec fn must_yield(plan: Plan, now: Minute?, f: Size, s: Size) -> Bool {
  flight = plan.flights.get(f) else return false
  now is some(time)
    and flight.arrives > time
    and (is_fixed_elsewhere(plan, f, s) or any g, other in plan.flights {
      g != f and other.fixed is some(t) and conflict(plan.airport, flight, s, other, t)
    })
}

// Whether `held` is `waited`, without the stands of just the aircraft that have to yield.
pub spec fn holds_the_rest(held: Plan, waited: Plan, now: Minute?) -> Bool {
  identical(held.airport, waited.airport)
    and held.flights == waited.flights
    and every f, stand in waited.stand_of {
      held.stand_of[f]
        == if stand is some(s) and must_yield(waited, now, f, s) { none } else { stand }
    }
}

// Takes its stand from each aircraft that has to yield. The waits aren't worked out again.
pub fn release_waiting(edit plan: Plan, now: Minute) {
  claim holds_the_rest(plan, old plan, now)

  for f in 0..plan.flights.size {
    invariant identical(plan.airport, old plan.airport)
      and identical(plan.flights, old plan.flights)
    invariant every g, stand in old plan.stand_of {
      plan.stand_of[g]
        == if g < f and stand is some(s) and must_yield(old plan, now, g, s) { none } else { stand }
    }

    stand = plan.stand_of[f] else continue
    if plan.flights[f].arrives > now and goes_against_fix(plan, f, stand) { plan.vacate(f) }
  }
}

fn goes_against_fix(plan: Plan, f: Size, stand: Size) -> Bool {
  flight = plan.flights[f]
  if not flight.accepts(stand) { return true }
  for g, other in plan.flights {
    own = other.fixed else continue
    if g != f and plan.airport.are_in_conflict(flight, stand, other, own) { return true }
  }

  false
}

// Whether `plan` is `part`, with perhaps some more fixed flights on their stands.
pub spec fn only_adds_fixed(plan: Plan, part: Plan) -> Bool {
  builds_on(plan, part) and every f, stand in plan.stand_of {
    stand == part.stand_of[f] or plan.flights[f].fixed is not none
  }
}

// Places each fixed flight whose stand is open, and that no other is competing with. The search
// would be tempted to drop one that stays for long, since so many others could use its stand.
pub fn place_uncontested(edit plan: Plan) {
  claim only_adds_fixed(plan, old plan)

  // This rules out no plan in which the others give way.
  claim every rival: Plan {
    if builds_on(rival, old plan) and gives_way(rival, old plan) { builds_on(rival, plan) }
  }

  for (f, s) in uncontested(plan) {
    invariant every g, stand in plan.stand_of {
      stand == (old plan.stand_of)[g] or (stand is some(t) and is_uncontested(old plan, g, t))
    }

    if not plan.place(f, s) { panic("a fix broke a limit") }
  }

  prove every rival: Plan {
    if builds_on(rival, old plan) and gives_way(rival, old plan) {
      every f, stand in plan.stand_of {
        if stand is some(s) { rival.stand_of[f] == s }
      }
    }
  } by {
    uncontested_are_met(rival, old plan)
  }
}

fn uncontested(plan: Plan) -> List<(Size, Size)> {
  claim every fix in result { is_uncontested(plan, fix.0, fix.1) }

  open = open_fixes(plan)
  open.filter(((f, s)) => not open.any(((g, t)) => {
    g != f and plan.airport.are_in_conflict(plan.flights[f], s, plan.flights[g], t)
  }))
}

// Each fixed flight that has no stand and could have its own, with that stand.
fn open_fixes(plan: Plan) -> List<(Size, Size)> {
  claim every fix in result { is_open_fix(plan, fix.0, fix.1) }
  claim every f, flight in plan.flights {
    if flight.fixed is some(s) and is_open_fix(plan, f, s) { result.has((f, s)) }
  }

  var open = List<(Size, Size)>()
  for f, flight in plan.flights {
    stand = flight.fixed else continue
    if plan.stand_of[f] is none and plan.obstacles(f, stand).is_empty() { open.push((f, stand)) }
  }

  open
}

// Puts each fixed flight that has no stand on its own, if that's open. Returns whether there were
// any.
pub fn fill(edit plan: Plan) -> Bool {
  claim only_adds_fixed(plan, old plan) and gives_way(plan, old plan)

  var has_added = false
  for f in 0..plan.flights.size {
    invariant only_adds_fixed(plan, old plan)

    stand = plan.flights[f].fixed else continue
    if plan.stand_of[f] is none and plan.place(f, stand) { has_added = true }
  }

  has_added
}
