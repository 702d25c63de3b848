// Why taking the earliest turn each time follows the rule: a flight that parks can only put off
// the turns that come after its own.
part of waits

// Whether a flight obeys the rule already, or else has its first chance as its turn, after all the
// turns that have been taken.
spec fn is_on_course(
  plan: Plan,
  given: [Flight],
  before: [Size?],
  now: Minute?,
  f: Size,
  waiting: Turn?,
) -> Bool {
  turn = waiting else return obeys_wait_rule(plan, given, before, now, f)
  is_first_chance(plan, given, before, now, f, turn.minute)
    and turn.flight == f
    and before[f] == turn.stand
    and plan.stand_of[f] is none
    and plan.flights[f] == given[f]
    and every g, other in plan.flights {
      plan.stand_of[g] is none or (other.arrives, g) < (turn.minute, f)
    }
}

// Whether all that has changed is that one flight has taken its turn.
spec fn has_taken(was: Plan, plan: Plan, taken: Turn) -> Bool {
  identical(plan.airport, was.airport)
    and plan.flights.size == was.flights.size
    and every g in 0..was.flights.size {
      if g == taken.flight {
        plan.stand_of[g] == taken.stand
          and has_waited(plan.flights[g], was.flights[g], taken.minute - was.flights[g].arrives)
      } else {
        plan.stand_of[g] == was.stand_of[g] and plan.flights[g] == was.flights[g]
      }
    }
}

proof fn stays_on_course(
  was: Plan,
  plan: Plan,
  given: [Flight],
  before: [Size?],
  now: Minute,
  taken: Turn,
  f: Size,
  old_turn: Turn?,
  new_turn: Turn?,
) {
  require has_taken(was, plan, taken)
  require is_on_course(was, given, before, now, taken.flight, taken)
  require is_on_course(was, given, before, now, f, old_turn)
  require if old_turn is some(turn) {
    (taken.minute, taken.flight) <= (turn.minute, f)
      and new_turn == turn_after(plan, turn, taken, now)
  } else {
    new_turn is none
  }

  claim is_on_course(plan, given, before, now, f, new_turn)

  other = plan.flights[taken.flight]
  prove every minute: Minute {
    could_park(plan, given, before, now, f, minute)
      == (could_park(was, given, before, now, f, minute)
        and if before[f] is some(s)
            and (taken.minute, taken.flight) < (minute, f)
            and conflict(plan.airport, given[f], s, other, taken.stand) {
              other.departs <= now
                and other.departs + plan.airport.stands[taken.stand].tow_off
                  <= minute - plan.airport.stands[s].tow_on
            })
  }
}

// An aircraft that gave up waiting couldn't park even in the last minute of its stay.
pub proof fn waiting_spares_arrived(
  plan: Plan,
  held: Plan,
  waited: Plan,
  given: [Flight],
  before: [Size?],
  now: Minute?,
) {
  require builds_on(plan, held),
    holds_the_rest(held, waited, now),
    waited.flights.size == given.size
  require every f in 0..given.size { obeys_wait_rule(waited, given, before, now, f) }

  claim if now is some(time) { spares_arrived(plan, given, before, time) }

  prove every f in 0..given.size {
    waited.stand_of[f] is not none
      or not could_park(waited, given, before, now, f, given[f].departs - 1)
  }
}
