// A plan that can't break the airport's limits. Only this module can put a flight on a stand.
import ./airport { Airport, Flight, Hold, Restriction, Stand, has_waited }
import ./clock { Minute }

pub type Plan {
  pub readonly airport: Airport,
  pub readonly flights: List<Flight>,
  pub readonly stand_of: List<Size?>,  // for each flight
}
  claim @stand_of.size == @flights.size
  claim every f in 0..@flights.size {
    if @stand_of[f] is some(s) {
      s < @airport.stands.size and @flights[f].wingspan <= @airport.stands[s].max_wingspan
    }
  }
  claim every f in 0..@flights.size {
    every g in 0..@flights.size {
      if f != g and @stand_of[f] is some(s) and @stand_of[g] is some(t) {
        not share_stand(@airport, @flights[f], s, @flights[g], t)
          and not are_bad_neighbors(@airport, @flights[f], s, @flights[g], t)
      }
    }
  }

// The claims use these, and not the code's versions in airport.stet, so that one slip can't change
// both.
spec fn at_same_time(a: Flight, on_a: Stand, b: Flight, on_b: Stand) -> Bool {
  max(a.arrives - on_a.tow_on, b.arrives - on_b.tow_on)
    < min(a.departs + on_a.tow_off, b.departs + on_b.tow_off)
}

spec fn share_stand(airport: Airport, a: Flight, s: Int, b: Flight, t: Int) -> Bool {
  s == t
    and 0 <= s < airport.stands.size
    and at_same_time(a, airport.stands[s], b, airport.stands[s])
}

spec fn are_bad_neighbors(airport: Airport, a: Flight, s: Size, b: Flight, t: Size) -> Bool {
  s != t
    and s < airport.stands.size
    and t < airport.stands.size
    and (airport.stands[s].neighbors.has(t) or airport.stands[t].neighbors.has(s))
    and (airport.incompatible.has((a.aircraft, b.aircraft))
      or airport.incompatible.has((b.aircraft, a.aircraft)))
    and at_same_time(a, airport.stands[s], b, airport.stands[t])
}

pub spec fn conflict(airport: Airport, a: Flight, s: Size, b: Flight, t: Size) -> Bool {
  share_stand(airport, a, s, b, t) or are_bad_neighbors(airport, a, s, b, t)
}

// What the ground crew relies on, minute by minute: while an aircraft is on a stand or under tow,
// no other is on that stand, and none that's incompatible is on the next one.
pub proof fn no_minute_is_unsafe(plan: Plan, f: Size, g: Size, minute: Int) {
  require f < plan.flights.size, g < plan.flights.size, f != g

  claim if plan.stand_of[f] is some(s) and plan.stand_of[g] is some(t) {
    if is_there(plan, f, s, minute) and is_there(plan, g, t, minute) {
      s != t
        and if plan.airport.stands[s].neighbors.has(t) {
          not plan.airport.incompatible.has((plan.flights[f].aircraft, plan.flights[g].aircraft))
            and not plan.airport.incompatible.has(
              (plan.flights[g].aircraft, plan.flights[f].aircraft)
            )
        }
    }
  }
}

spec fn is_there(plan: Plan, f: Size, s: Size, minute: Int) -> Bool {
  f < plan.flights.size
    and s < plan.airport.stands.size
    and minute + plan.airport.stands[s].tow_on >= plan.flights[f].arrives
    and minute - plan.airport.stands[s].tow_off < plan.flights[f].departs
}

// Whether a stand's restriction r shares a minute with the flight's hold there, and doesn't list
// its traffic.
spec fn bars(stand: Stand, r: Int, flight: Flight) -> Bool {
  restriction = stand.restrictions.get(r) else return false
  first = flight.arrives - stand.tow_on
  last = flight.departs + stand.tow_off - 1
  (if restriction.from is some(start) { start <= last })
    and (if restriction.until is some(end) { first < end })
    and every kind in restriction.only { flight.traffic != kind }
}

pub spec fn is_barred(plan: Plan, f: Size, s: Size) -> Bool {
  f < plan.flights.size
    and s < plan.airport.stands.size
    and any r in 0..plan.airport.stands[s].restrictions.size {
      bars(plan.airport.stands[s], r, plan.flights[f])
    }
}

// Whether these are all the restrictions that bar flight f from stand s, in the file's order.
pub spec fn are_barring(plan: Plan, listed: [Size], f: Size, s: Size) -> Bool {
  flight = plan.flights.get(f) else return false
  stand = plan.airport.stands.get(s) else return false
  every r in listed { bars(stand, r, flight) }
    and every r in 0..stand.restrictions.size { listed.has(r) or not bars(stand, r, flight) }
    and every i in 1..listed.size { listed[i - 1] < listed[i] }
}

pub spec fn holds_barred(plan: Plan, f: Size) -> Bool {
  plan.stand_of.get(f) is some(some(s)) and is_barred(plan, f, s)
}

// What a planner relies on, minute by minute: an aircraft that isn't barred only holds a stand
// during a restriction if that lists its traffic.
pub proof fn no_minute_is_barred(plan: Plan, f: Size, restriction: Restriction, minute: Int) {
  require f < plan.flights.size, not holds_barred(plan, f)

  claim if plan.stand_of[f] is some(s)
      and is_there(plan, f, s, minute)
      and plan.airport.stands[s].restrictions.has(restriction) {
    (restriction.from is some(start) and minute < start)
      or (restriction.until is some(end) and minute >= end)
      or (plan.flights[f].traffic is some(kind) and restriction.only.has(kind))
  }
}

pub spec fn is_fixed_elsewhere(plan: Plan, f: Size, s: Size) -> Bool {
  f < plan.flights.size and plan.flights[f].fixed is some(own) and own != s
}

pub spec fn holds_other_than_fixed(plan: Plan, f: Size) -> Bool {
  plan.stand_of.get(f) is some(some(s)) and is_fixed_elsewhere(plan, f, s)
}

// Something that keeps a flight off a stand.
pub type Obstacle =
  | fixed_to(stand: Size)  // another one
  | too_small
  | barred_by(restriction: Size)  // its position among the stand's
  | taken_by(flight: Size)
  | beside(flight: Size)  // an incompatible aircraft on a neighboring stand

// Whether the obstacle really keeps flight f off stand s.
spec fn rules_out(plan: Plan, obstacle: Obstacle, f: Size, s: Size) -> Bool {
  f < plan.flights.size and s < plan.airport.stands.size and match obstacle {
    :fixed_to(own) => plan.flights[f].fixed == own and own != s
    :too_small => plan.flights[f].wingspan > plan.airport.stands[s].max_wingspan
    :barred_by(r) => bars(plan.airport.stands[s], r, plan.flights[f])
    :taken_by(g) => g < plan.flights.size
      and plan.stand_of[g] is some(t)
      and share_stand(plan.airport, plan.flights[f], s, plan.flights[g], t)
    :beside(g) => g < plan.flights.size
      and plan.stand_of[g] is some(t)
      and are_bad_neighbors(plan.airport, plan.flights[f], s, plan.flights[g], t)
  }
}

spec fn is_open(plan: Plan, f: Size, s: Size) -> Bool {
  has_room(plan, f, s) and not is_barred(plan, f, s) and not is_fixed_elsewhere(plan, f, s)
}

spec fn has_room(plan: Plan, f: Size, s: Size) -> Bool {
  not rules_out(plan, :too_small, f, s) and every g in 0..plan.flights.size {
    not rules_out(plan, :taken_by(g), f, s) and not rules_out(plan, :beside(g), f, s)
  }
}

pub spec fn fits(plan: Plan, f: Size, s: Size) -> Bool {
  f < plan.flights.size and s < plan.airport.stands.size and not rules_out(plan, :too_small, f, s)
}

// Whether another flight, g, keeps flight f off stand s.
pub spec fn is_in_way(plan: Plan, g: Size, f: Size, s: Size) -> Bool {
  g != f and (rules_out(plan, :taken_by(g), f, s) or rules_out(plan, :beside(g), f, s))
}

// Whether flight f could have stand s, with every other flight left where it is.
pub spec fn could_move(plan: Plan, f: Size, s: Size) -> Bool {
  fits(plan, f, s)
    and not is_barred(plan, f, s)
    and not is_fixed_elsewhere(plan, f, s)
    and every g in 0..plan.flights.size { not is_in_way(plan, g, f, s) }
}

// Whether a plan is for the same day as `part`, leaves each flight that `part` places there, and
// gives no other flight a barred stand, or one that its fix rules out.
pub spec fn builds_on(plan: Plan, part: Plan) -> Bool {
  identical(plan.airport, part.airport)
    and plan.flights == part.flights
    and every f in 0..part.flights.size {
      if part.stand_of[f] is none {
        not holds_barred(plan, f) and not holds_other_than_fixed(plan, f)
      } else {
        plan.stand_of[f] == part.stand_of[f]
      }
    }
}

// Whether these are all that keep flight f off stand s: a fix to another, or else its size, or
// else each restriction that bars it, or else each flight that's in the way.
spec fn names_all(plan: Plan, obstacles: [Obstacle], f: Size, s: Size) -> Bool {
  if is_fixed_elsewhere(plan, f, s) { return obstacles is [:fixed_to(_)] }
  if rules_out(plan, :too_small, f, s) { return obstacles == [:too_small] }
  if is_barred(plan, f, s) {
    return every obstacle in obstacles { obstacle is :barred_by(_) }
      and every r in 0..plan.airport.stands[s].restrictions.size {
        obstacles.has(:barred_by(r)) == rules_out(plan, :barred_by(r), f, s)
      }
  }

  names_flights(plan, obstacles, f, s)
}

spec fn names_flights(plan: Plan, obstacles: [Obstacle], f: Size, s: Size) -> Bool {
  every g in 0..plan.flights.size {
    obstacles.has(:taken_by(g)) == rules_out(plan, :taken_by(g), f, s)
      and obstacles.has(:beside(g)) == rules_out(plan, :beside(g), f, s)
  }
}

// Returns a plan in which no flight has a stand yet.
pub fn Plan.new(take airport: Airport, take flights: List<Flight>) -> Plan {
  claim identical(result.airport, airport) and result.flights == flights
  claim every stand in result.stand_of { stand is none }

  stand_of = List<Size?>.filled(flights.size, none)
  Plan { airport, flights, stand_of }
}

// Returns the positions of the stand's restrictions that bar a flight from it.
pub fn Plan.barring(self, flight: Size, stand: Size) -> List<Size> {
  require flight < @flights.size, stand < @airport.stands.size

  claim are_barring(self, result, flight, stand)
  claim result.is_empty() == not is_barred(self, flight, stand)

  hold = @airport.stands[stand].hold(@flights[flight])
  var found = List<Size>()
  for at, restriction in @airport.stands[stand].restrictions {
    if restriction.overlaps(hold) and not restriction.admits(@flights[flight]) { found.push(at) }
  }

  found
}

// Returns what keeps a flight off a stand. If it's fixed to another, or the stand is too small,
// that's all that it says, and if it's barred, no flights are named.
pub fn Plan.obstacles(self, flight: Size, stand: Size) -> List<Obstacle> {
  require flight < @flights.size, stand < @airport.stands.size

  claim every obstacle in result { rules_out(self, obstacle, flight, stand) }
  claim names_all(self, result, flight, stand)
  claim result.is_empty() == is_open(self, flight, stand)

  if @flights[flight].fixed is some(own) and own != stand { return [:fixed_to(own)] }

  wanted = @airport.stands[stand]
  if not wanted.fits(@flights[flight]) { return [:too_small] }

  barring = @barring(flight, stand)
  if not barring.is_empty() { return barring.map(r => Obstacle.barred_by(r)) }

  @flights_in_way(flight, stand)
}

fn Plan.flights_in_way(self, flight: Size, stand: Size) -> List<Obstacle> {
  claim every obstacle in result {
    obstacle is :taken_by(_) | :beside(_) and rules_out(self, obstacle, flight, stand)
  }

  claim names_flights(self, result, flight, stand)

  hold = @airport.stands[stand].hold(@flights[flight])
  tow = @airport.stands.map(any_stand => max(any_stand.tow_on, any_stand.tow_off)).max() else 0
  widened = Hold { from: hold.from - tow, until: hold.until + tow }
  var found = List<Obstacle>()
  for other, other_flight in @flights {
    // Most flights are at quite other times, and that's quicker to see than where they are.
    if other_flight.departs <= widened.from or widened.until <= other_flight.arrives { continue }

    other_stand = @stand_of[other] else continue
    if not hold.overlaps(@airport.stands[other_stand].hold(other_flight)) { continue }
    if other_stand == stand {
      found.push(:taken_by(other))
    } else if @airport.are_neighbors(stand, other_stand)
        and @airport.are_incompatible(@flights[flight].aircraft, other_flight.aircraft) {
      found.push(:beside(other))
    }
  }

  found
}

// Gives a flight its stand and returns true, unless something is in the way.
pub fn Plan.place(edit self, flight: Size, stand: Size) -> Bool {
  require flight < @flights.size, stand < @airport.stands.size, @stand_of[flight] is none

  claim result == is_open(old self, flight, stand)
  claim identical(@airport, old @airport) and identical(@flights, old @flights)
  claim every f in 0..@flights.size {
    @stand_of[f] == if result and f == flight { some(stand) } else { (old @stand_of)[f] }
  }

  @flights[flight].accepts(stand)
    and @barring(flight, stand).is_empty()
    and @place_if_room(flight, stand)
}

// Like `place`, but whatever the restrictions and the fixes say, as an aircraft that has arrived
// waits for its saved stand.
pub fn Plan.place_if_room(edit self, flight: Size, stand: Size) -> Bool {
  require flight < @flights.size, stand < @airport.stands.size, @stand_of[flight] is none

  claim result == has_room(old self, flight, stand)
  claim identical(@airport, old @airport) and identical(@flights, old @flights)
  claim every f in 0..@flights.size {
    @stand_of[f] == if result and f == flight { some(stand) } else { (old @stand_of)[f] }
  }

  if not @airport.stands[stand].fits(@flights[flight]) { return false }
  if not @flights_in_way(flight, stand).is_empty() { return false }
  @stand_of[flight] = stand
  true
}

pub fn Plan.vacate(edit self, flight: Size) {
  require flight < @flights.size

  claim identical(@airport, old @airport) and identical(@flights, old @flights)
  claim @stand_of == (old @stand_of).with_item_at(flight, none)

  @stand_of[flight] = none
}

// Puts off the arrival of a flight that has no stand yet.
pub fn Plan.wait_until(edit self, flight: Size, minute: Minute) {
  require flight < @flights.size, @stand_of[flight] is none

  claim identical(@airport, old @airport) and @stand_of == old @stand_of
  claim every f, was in old @flights {
    if f == flight {
      has_waited(@flights[f], was, minute - was.arrives)
    } else {
      @flights[f] == was
    }
  }

  @flights[flight] = @flights[flight].waiting_until(minute)
}

// Moves a flight to a stand and returns true, unless something is in the way.
pub fn Plan.move(edit self, flight: Size, stand: Size) -> Bool {
  require flight < @flights.size, stand < @airport.stands.size

  claim result == could_move(old self, flight, stand)
  claim identical(@airport, old @airport) and identical(@flights, old @flights)
  claim @stand_of
    == if result { (old @stand_of).with_item_at(flight, stand) } else { old @stand_of }

  former = @stand_of[flight].take()
  if @place(flight, stand) { return true }
  @stand_of[flight] = former
  false
}

// Puts each flight that has no stand on the first one that's open to it, if there is one.
pub fn Plan.fill(edit self) {
  claim is_full(self) and builds_on(self, old self)
  claim identical(@airport, old @airport) and identical(@flights, old @flights)

  for flight in 0..@flights.size {
    if @stand_of[flight] is not none { continue }
    for stand in 0..@airport.stands.size {
      if @place(flight, stand) { break }
    }
  }
}

// No flight is left out while a stand is open to it.
pub spec fn is_full(plan: Plan) -> Bool {
  every f in 0..plan.flights.size {
    every s in 0..plan.airport.stands.size {
      plan.stand_of[f] is not none or not is_open(plan, f, s)
    }
  }
}

// Returns, for each stand, what keeps an unplaced flight off it.
pub fn Plan.explain(self, flight: Size) -> List<List<Obstacle>> {
  require flight < @flights.size, @stand_of[flight] is none
  proved require is_full(self)

  claim result.size == @airport.stands.size
  claim every stand in 0..result.size {
    not result[stand].is_empty()
      and names_all(self, result[stand], flight, stand)
      and every obstacle in result[stand] { rules_out(self, obstacle, flight, stand) }
  }

  List.filled_by(@airport.stands.size, stand => @obstacles(flight, stand))
}
