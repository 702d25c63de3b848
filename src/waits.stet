// How the aircraft that have arrived wait for their saved stands, and which are then held there.
// `before` has each flight's saved stand, and `given` has the flights with their delays, but
// without this repair's waits.
part proofs/waits

import ./airport { Airport, Flight, has_waited }
import ./clock { Minute }
import ./fixes { holds_the_rest, must_yield }
import ./plan { Plan, builds_on, conflict, fits }

// Whether a flight that has arrived by `now` could park on its saved stand in this minute. Any
// aircraft that parks earlier and is in its way has to have departed by `now`, and be out of its
// way by then. In the same minute, the one that's listed first is earlier.
spec fn could_park(
  waited: Plan,
  given: [Flight],
  before: [Size?],
  now: Minute?,
  f: Size,
  minute: Minute,
) -> Bool {
  f < given.size
    and now is some(time)
    and given[f].arrives <= time
    and given[f].arrives <= minute < given[f].departs
    and before.get(f) is some(some(s))
    and fits(waited, f, s)
    and every g, other in waited.flights {
      if waited.stand_of[g] is some(t)
          and (other.arrives, g) < (minute, f)
          and conflict(waited.airport, given[f], s, other, t) {
        other.departs <= time
          and other.departs + waited.airport.stands[t].tow_off
            <= minute - waited.airport.stands[s].tow_on
      }
    }
}

// Whether a flight is on its saved stand from the first minute in which it could park. If there's
// no such minute, it has to have no stand, and the times that it was given.
spec fn obeys_wait_rule(
  waited: Plan,
  given: [Flight],
  before: [Size?],
  now: Minute?,
  f: Size,
) -> Bool {
  if f >= waited.flights.size or f >= given.size { return false }
  flight = waited.flights[f]
  if waited.stand_of[f] is none {
    flight == given[f]
      and every minute: Minute { not could_park(waited, given, before, now, f, minute) }
  } else {
    is_first_chance(waited, given, before, now, f, flight.arrives)
      and waited.stand_of[f] == before[f]
      and has_waited(flight, given[f], flight.arrives - given[f].arrives)
  }
}

spec fn is_first_chance(
  waited: Plan,
  given: [Flight],
  before: [Size?],
  now: Minute?,
  f: Size,
  minute: Minute,
) -> Bool {
  could_park(waited, given, before, now, f, minute) and every sooner: Minute {
    if sooner < minute { not could_park(waited, given, before, now, f, sooner) }
  }
}

// An aircraft that has arrived is only off its saved stand if it has to yield to a fix, or if
// waiting couldn't have got it there.
pub spec fn spares_arrived(plan: Plan, given: [Flight], before: [Size?], now: Minute) -> Bool {
  every f in 0..given.size {
    if given[f].arrives <= now and before.get(f) is some(some(s)) and fits(plan, f, s) {
      plan.stand_of[f] == s or must_yield(plan, now, f, s) or any g in 0..given.size {
        given[g].arrives <= now
          and g != f
          and g < plan.flights.size
          and before.get(g) is some(some(t))
          and conflict(plan.airport, plan.flights[f], s, plan.flights[g], t)
          and (plan.stand_of[g] == t or must_yield(plan, now, g, t))
          and (given[g].departs > now
            or given[g].departs + plan.airport.stands[t].tow_off + plan.airport.stands[s].tow_on
              >= given[f].departs)
      }
    }
  }
}

// Returns a plan that has just the aircraft that are held to their saved stands: those that have
// parked by `now`, and those still waiting that go against no fix. Each flight keeps its wait.
pub fn held(airport: Airport, given: [Flight], before: [Size?], now: Minute?) -> Plan {
  claim holds_the_rest(result, after_waits(airport, given, before, now), now)

  var plan = after_waits(airport, given, before, now)
  if now is some(time) { fixes.release_waiting(edit plan, time) }
  plan
}

// Returns a plan that has just the aircraft that have arrived by `now` and could keep their old
// stands, whatever the restrictions and the fixes say. Some have parked by then, and some are still
// waiting. Its flights' times include any wait. Elsewhere, this plan is called `waited`.
pub fn after_waits(airport: Airport, given: [Flight], before: [Size?], now: Minute?) -> Plan {
  require before.size == given.size

  claim identical(result.airport, airport) and result.flights.size == given.size
  claim every f in 0..given.size { obeys_wait_rule(result, given, before, now, f) }

  var plan = Plan.new(airport, given)
  time = now else return plan

  // A flight has no turn once it has taken one, or if it can't wait.
  var turns = List<Turn?>.filled_by(given.size, f => first_turn(plan, f, try before[f], time))
  while earliest(turns) is some(next) {
    invariant identical(plan.airport, airport)
      and plan.flights.size == given.size
      and turns.size == given.size
    invariant every f in 0..given.size { is_on_course(plan, given, before, now, f, turns[f]) }

    spec was = plan
    plan.wait_until(next.flight, next.minute)
    if not plan.place_if_room(next.flight, next.stand) { panic("a wait broke a limit") }
    spec old_turns = turns
    turns = turns.map(turn => turn_after(plan, try turn, next, time))
    prove every f in 0..given.size { is_on_course(plan, given, before, now, f, turns[f]) } by {
      stays_on_course(was, plan, given, before, time, next, f, old_turns[f], turns[f])
    }
  }

  plan
}

// The first minute in which a flight could have its saved stand, given the turns taken so far.
data Turn { flight: Size, stand: Size, minute: Minute }

fn first_turn(plan: Plan, flight: Size, stand: Size, now: Minute) -> Turn? {
  minute = plan.flights[flight].arrives
  if minute > now or not plan.airport.stands[stand].fits(plan.flights[flight]) { return none }
  Turn { flight, stand, minute }
}

fn earliest(turns: [Turn?]) -> Turn? {
  claim result is none or turns.has(result)
  claim every waiting in turns {
    if waiting is some(turn) {
      result is some(first) and (first.minute, first.flight) <= (turn.minute, turn.flight)
    }
  }

  turns.filter_map(turn => turn).min_by(turn => (turn.minute, turn.flight))
}

// Returns what becomes of a turn when a flight parks, in the turn that's `taken`.
fn turn_after(plan: Plan, turn: Turn, taken: Turn, now: Minute) -> Turn? {
  if turn.flight == taken.flight { return none }

  flight = plan.flights[turn.flight]
  other = plan.flights[taken.flight]
  if not plan.airport.are_in_conflict(flight, turn.stand, other, taken.stand) { return turn }

  wanted = plan.airport.stands[turn.stand]
  hold = plan.airport.stands[taken.stand].hold(other)
  minute = max(turn.minute, hold.until + wanted.tow_on)
  if other.departs > now or minute >= flight.departs { return none }
  Turn { ..turn, minute }
}
