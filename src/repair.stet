// What a repair has to leave alone. `before` has each flight's stand in the plan that's being
// repaired.
import ./airport { Airport, Flight }
import ./clock { Minute }
import ./plan { Plan, could_move, fits, is_in_way }

// A flight has parked if it has arrived, unless its old stand is too small, or an aircraft that
// parked earlier was in the way. Of two that arrive together, the one that's listed first is
// earlier.
spec fn has_parked(parked: Plan, before: [Size?], now: Minute?, f: Size) -> Bool {
  f < parked.flights.size
    and now is some(minute)
    and parked.flights[f].arrives <= minute
    and before.get(f) is some(some(s))
    and fits(parked, f, s)
    and every g in 0..parked.flights.size {
      not (is_earlier(parked.flights, g, f) and is_in_way(parked, g, f, s))
    }
}

spec fn is_earlier(flights: [Flight], g: Size, f: Size) -> Bool {
  g < flights.size and f < flights.size and (flights[g].arrives, g) < (flights[f].arrives, f)
}

// Returns a plan that has just the aircraft that have parked by `now`, on their old stands.
pub fn parked(airport: Airport, flights: [Flight], before: [Size?], now: Minute?) -> Plan {
  require before.size == flights.size

  claim identical(result.airport, airport) and result.flights == flights
  claim every f in 0..flights.size {
    result.stand_of[f] == if has_parked(result, before, now, f) { before[f] } else { none }
  }

  var plan = Plan.new(airport, flights)
  minute = now else return plan
  in_order = by_arrival(flights)
  for at, f in in_order {
    invariant every i in at..in_order.size { plan.stand_of[in_order[i]] is none }
    invariant every i in 0..at {
      plan.stand_of[in_order[i]]
        == if has_parked(plan, before, now, in_order[i]) { before[in_order[i]] } else { none }
    }

    if flights[f].arrives <= minute and before[f] is some(stand) { _ = plan.place(f, stand) }
  }

  plan
}

fn by_arrival(flights: [Flight]) -> List<Size> {
  claim every f in 0..flights.size { result.has(f) }
  claim every f in result { f < flights.size }
  claim every j in 0..result.size {
    every i in 0..j { is_earlier(flights, result[i], result[j]) }
  }

  List<Size>.filled_by(flights.size, f => f).sorted_by(f => flights[f].arrives)
}

// An aircraft that has arrived is only off its old stand if waiting couldn't have got it there.
// `given` has the flights as they were before the repair.
pub spec fn spares_arrived(plan: Plan, given: [Flight], before: [Size?], now: Minute) -> Bool {
  every f in 0..given.size {
    if given[f].arrives <= now and before.get(f) is some(some(s)) and fits(plan, f, s) {
      plan.stand_of[f] == s or any g in 0..given.size {
        given[g].arrives <= now
          and is_in_way(plan, g, f, s)
          and before.get(g) is some(some(t))
          and plan.stand_of[g] == t
          and (given[g].departs > now
            or given[g].departs + plan.airport.stands[t].tow_off + plan.airport.stands[s].tow_on
              >= given[f].departs)
      }
    }
  }
}

// No flight has been moved from a stand, or has lost one, that's still open to it.
pub spec fn has_no_needless_move(plan: Plan, before: [Size?]) -> Bool {
  every f in 0..plan.flights.size { not could_go_back(plan, before, f) }
}

spec fn could_go_back(plan: Plan, before: [Size?], f: Size) -> Bool {
  before.get(f) is some(some(s)) and could_move(plan, f, s) and plan.stand_of[f] != s
}

// Puts flights back on their old stands. Each that goes back may open the way for another.
pub fn undo_needless_moves(edit plan: Plan, before: [Size?]) {
  require before.size == plan.flights.size

  claim has_no_needless_move(plan, before)
  claim identical(plan.airport, old plan.airport) and identical(plan.flights, old plan.flights)
  claim every f in 0..before.size {
    plan.stand_of[f] == (old plan.stand_of)[f] or plan.stand_of[f] == before[f]
  }

  loop {
    var has_moved = false
    for f, old_stand in before {
      invariant has_moved or every g in 0..f { not could_go_back(plan, before, g) }

      stand = old_stand else continue
      if plan.stand_of[f] != stand and plan.move(f, stand) { has_moved = true }
    }

    if not has_moved { return }
  }
}
