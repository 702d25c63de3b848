// Small random airports, and a slow model of the spec that calls none of the search's code.
import random
import ./airport { Airport, Flight, Restriction, Stand, Traffic, Wingspan }

pub data Day { airport: Airport, flights: List<Flight>, before: List<Size?>, now: Int? = none }

const spans: [Wingspan; 3] = [36, 65, 80]
const aircraft: [Str; 3] = ["X", "Y", "Z"]
const traffic: List<Traffic> = ["DOM", "INT", "CARGO"]

// Whether a day has a saved plan. With `:either`, every other seed gives one that has.
pub type Job = first_plan | repair | either

// The days are numbered, and the odd ones are repairs. Returns the number of the one that's asked
// for.
fn day_number(seed: Int, job: Job) -> Int {
  match job {
    :first_plan => 2 * seed
    :repair => 2 * seed + 1
    :either => seed
  }
}

// The day is crowded, so most have flights that can't be placed, and many have ties.
pub fn random_day(seed: Int, stand_count: Size, flight_count: Size, job: Job = :either) -> Day {
  number = day_number(seed, job)
  var rng = random.new(number)
  var airport = Airport { stands: [] }, flights = List<Flight>()
  for s in 0..stand_count {
    airport.stands.push(Stand {
      name: "S{s}",
      max_wingspan: spans[max(rng.below(3), rng.below(3))],
      tow_on: rng.below(3),
      tow_off: rng.below(2),
      neighbors: some_stands(edit rng, stand_count).filter(t => t != s),
    })
  }

  for _ in 0..rng.below(5) {
    airport.incompatible.add((aircraft[rng.below(3)], aircraft[rng.below(3)]))
  }

  for f in 0..flight_count {
    arrives = rng.below(1 + 6 * flight_count / max(stand_count, 1))
    flights.push(Flight {
      name: "F{f}",
      aircraft: aircraft[rng.below(3)],
      wingspan: spans[min(rng.below(3), rng.below(3))],
      arrives,
      departs: arrives + 1 + rng.below(8),
      preferred: some_stands(edit rng, stand_count),
    })
  }

  // A repair is of a plan that's often no longer legal.
  is_repair = stand_count > 0 and number % 2 == 1
  before = List<Size?>.filled_by(flight_count, _ => {
    if is_repair and rng.chance(0.8) { rng.below(stand_count) } else { none }
  })

  Day { airport, flights, before }
}

// The same day, with traffic for most flights, and restrictions that often overlap.
pub fn restricted_day(seed: Int, stand_count: Size, flight_count: Size, job: Job = :either) -> Day {
  var day = random_day(seed, stand_count, flight_count, job)
  var rng = random.new(-1 - day_number(seed, job))
  for edit flight in day.flights {
    if rng.chance(0.8) { flight.traffic = traffic[rng.below(3)] }
  }

  for edit stand in day.airport.stands {
    for _ in 0..rng.below(3) {
      start = rng.below(6 + 6 * flight_count / stand_count)
      kind_count = rng.below(3)
      stand.restrictions.push(Restriction {
        from: if rng.chance(0.8) { start } else { none },
        until: if rng.chance(0.8) { start + 1 + rng.below(6) } else { none },
        only: rng.sample(traffic, kind_count),
      })
    }
  }

  day
}

// The same day, with about half its flights fixed, often to a stand that they can't have.
pub fn fixed_day(seed: Int, stand_count: Size, flight_count: Size, job: Job = :either) -> Day {
  number = day_number(seed, job)
  var day = if number % 3 == 0 {
    restricted_day(seed, stand_count, flight_count, job)
  } else {
    random_day(seed, stand_count, flight_count, job)
  }

  var rng = random.new(1_000_000 + number)
  for edit flight in day.flights {
    if rng.chance(0.5) { flight.fixed = rng.below(stand_count) }
  }

  day
}

// The stands are all alike, and each could be kept busy with no gap. The flights are in no order,
// and a few have preferences.
pub fn packed_day(seed: Int, stand_count: Size, flights_per_stand: Size) -> Day {
  var rng = random.new(seed), flights = List<Flight>()
  for _ in 0..stand_count {
    var arrives = rng.below(4)
    for _ in 0..flights_per_stand {
      departs = arrives + 3 + rng.below(12)
      preferred: List<Size> = if rng.chance(0.1) { some_stands(edit rng, stand_count) } else { [] }
      flights.push(Flight { name: "F", aircraft: "X", wingspan: 36, arrives, departs, preferred })
      arrives = departs + 1
    }
  }

  rng.shuffle(edit flights)
  stands = List.filled(stand_count, Stand { name: "S", max_wingspan: 36, tow_on: 1 })
  Day { airport: Airport { stands }, flights, before: List<Size?>.filled(flights.size, none) }
}

fn some_stands(edit rng: random.Rng, stand_count: Size) -> List<Size> {
  count = rng.below(min(stand_count, 2) + 1)
  rng.sample(List<Size>.filled_by(stand_count, s => s), count)
}

// Whether flight f may be on stand s, given where the others are. It tries every minute.
pub fn Day.allows(self, stand_of: [Size?], f: Size, s: Size) -> Bool {
  (@flights[f].fixed else s) == s and @has_room(stand_of, f, s) and @barring(f, s).is_empty()
}

// Which of stand s's restrictions bar flight f.
pub fn Day.barring(self, f: Size, s: Size) -> List<Size> {
  (flight, stand) = (@flights[f], @airport.stands[s])
  var found = List<Size>()
  for r, row in stand.restrictions {
    if row.only.any(kind => flight.traffic == kind) { continue }
    for minute in flight.arrives - stand.tow_on..flight.departs + stand.tow_off {
      if (row.from else minute) <= minute < (row.until else (minute + 1)) { found.push_unique(r) }
    }
  }

  found
}

// The same as `allows`, but whatever the restrictions and the fixes say.
pub fn Day.has_room(self, stand_of: [Size?], f: Size, s: Size) -> Bool {
  (flight, stand) = (@flights[f], @airport.stands[s])
  if flight.wingspan > stand.max_wingspan { return false }
  for g, placed in stand_of {
    t = placed else continue
    (other, others_stand) = (@flights[g], @airport.stands[t])
    is_beside = stand.neighbors.has(t) or others_stand.neighbors.has(s)
    is_incompatible = @airport.incompatible.has((flight.aircraft, other.aircraft))
      or @airport.incompatible.has((other.aircraft, flight.aircraft))
    if g == f or not (s == t or (is_beside and is_incompatible)) { continue }
    for minute in flight.arrives - stand.tow_on..flight.departs + stand.tow_off {
      if other.arrives - others_stand.tow_on <= minute < other.departs + others_stand.tow_off {
        return false
      }
    }
  }

  true
}

// The fixed flights on their stands, the flights placed, those that still have a stand, those not
// moved, and the preference points.
pub fn Day.score(self, stand_of: [Size?]) -> List<Int> {
  var fixed = 0, placed = 0, retained = 0, unmoved = 0, points = 0
  for f, stand in stand_of {
    s = stand else continue
    if @flights[f].fixed == s { fixed += 1 }
    placed += 1
    if @before[f] is not none { retained += 1 }
    if @before[f] == s { unmoved += 1 }
    if @flights[f].preferred.find(s) is some(rank) {
      points += if rank == 0 { 2 } else { 1 }
    }
  }

  [fixed, placed, retained, unmoved, points]
}

// Takes the flights in order of arrival, ties in the file's order, and gives each the first stand
// that's open to it, if there is one.
pub fn Day.by_hand(self) -> List<Size?> {
  var stand_of = List<Size?>.filled(@flights.size, none)
  for minute in 0..=(@flights.map(flight => flight.arrives).max() else 0) {
    for f, flight in @flights {
      if flight.arrives != minute { continue }
      for s in 0..@airport.stands.size {
        if stand_of[f] is none and @allows(stand_of, f, s) { stand_of[f] = s }
      }
    }
  }

  stand_of
}

pub fn Day.best_score(self) -> List<Int> { @score(@best_plan()) }

// Plays the old plan minute by minute: each flight that has arrived by now takes its stand as soon
// as it can, and gives up once an aircraft that departs after now is in its way. Returns the day
// with those waits in its times, and the stands that were taken, barred or not.
pub fn Day.after_waits(self) -> (Day, List<Size?>) {
  var day = copy self, stand_of = List<Size?>.filled(@flights.size, none)
  now = @now else return (day, stand_of)
  var still_there = copy stand_of
  for minute in 0..(@flights.map(flight => flight.departs).max() else 0) {
    for f, flight in @flights {
      s = @before[f] else continue
      is_waiting =
        stand_of[f] is none and flight.arrives <= min(minute, now) and minute < flight.departs
      if not is_waiting or not day.has_room(still_there, f, s) { continue }

      day.flights[f].arrives = minute
      if day.has_room(stand_of, f, s) {
        day.flights[f].delay.arrival += minute - flight.arrives
        stand_of[f] = s
        if flight.departs > now { still_there[f] = s }
      } else {
        day.flights[f] = flight
      }
    }
  }

  (day, stand_of)
}

// The same as `after_waits`, but without the stand of any aircraft that's still waiting at now, if
// it's fixed to another, or would be in the way of another flight on that one's fixed stand.
pub fn Day.held(self) -> (Day, List<Size?>) {
  (day, waited) = @after_waits()
  fixed = day.flights.map(flight => flight.fixed)
  stand_of = List<Size?>.filled_by(@flights.size, f => {
    (s, now) = (try waited[f], try @now)
    is_against_fix = (fixed[f] else s) != s or not day.has_room(fixed, f, s)
    if day.flights[f].arrives > now and is_against_fix { none } else { s }
  })

  (day, stand_of)
}

pub fn Day.legal_plans(self) -> List<List<Size?>> {
  var plans: List<List<Size?>> = [List<Size?>.filled(@flights.size, none)]
  for f in 0..@flights.size {
    for without in copy plans {
      for s in 0..@airport.stands.size {
        if not @allows(without, f, s) { continue }
        var stand_of = copy without
        stand_of[f] = s
        plans.push(stand_of)
      }
    }
  }

  plans
}

// Tries every plan that leaves the held flights alone.
pub fn Day.best_plan(self) -> List<Size?> {
  (day, held) = @held()
  var stand_of = copy held, best = copy held
  day.try_plans(0, edit stand_of, edit best)
  best
}

fn Day.try_plans(self, f: Size, edit stand_of: List<Size?>, edit best: List<Size?>) {
  if f == @flights.size {
    if @score(stand_of) > @score(best) { best = copy stand_of }
    return
  }

  @try_plans(f + 1, edit stand_of, edit best)
  if stand_of[f] is not none { return }
  for s in 0..@airport.stands.size {
    if not @allows(stand_of, f, s) { continue }
    stand_of[f] = s
    @try_plans(f + 1, edit stand_of, edit best)
    stand_of[f] = none
  }
}
