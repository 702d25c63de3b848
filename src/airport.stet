// The stands, the flights, and the limits on where a flight can park. Stands and flights are
// referred to by their positions in their lists.
import ./clock { Minute, Minutes, first_minute, last_minute }

pub type Meters = Decimal(2)
pub type Wingspan = Meters where it > 0

// A name that limits are matched by. A limit would miss its flights if a list of codes could pass
// for one, or if two could look the same and differ, as they can outside ASCII.
pub type Code = Text where it.bytes.all(c => c is 'A'..='Z' | 'a'..='z' | '0'..='9' | '-')

pub type Aircraft = Code  // a type of aircraft, such as A320
pub type Traffic = Code   // a kind of traffic, such as INT or CARGO

// Closes a stand for a while, or reserves it for certain traffic.
pub data Restriction {
  from: Minute? = none,
  until: Minute? = none,     // This minute is free again.
  only: List<Traffic> = [],  // With none listed, the stand is closed to all.
  reason: Text = "",
} where if from is some(start) and until is some(end) { start < end }

pub data Stand {
  name: Text,
  max_wingspan: Wingspan,
  tow_on: Minutes = 0,                   // kept clear before an arrival
  tow_off: Minutes = 0,                  // kept clear after a departure
  neighbors: List<Size> = [],            // It's enough for one of two neighbors to list the other.
  restrictions: List<Restriction> = [],  // in the file's order
}

pub data Flight {
  name: Text,
  aircraft: Aircraft,
  wingspan: Wingspan,
  arrives: Minute,
  departs: Minute,
  preferred: List<Size> = [],  // The first choice comes first.
  fixed: Size? = none,         // the only stand that it may be given
  traffic: Traffic? = none,
  delay: Delay = Delay {},  // The times above already include it.
} where arrives < departs

// Minutes behind the schedule, or ahead of it if they're negative.
pub data Delay { arrival: Int = 0, departure: Int = 0 }

pub type BadDelay = out_of_order | off_calendar

// Whether they differ only by their delays, and have the same times without those.
pub spec fn is_same_flight(a: Flight, b: Flight) -> Bool {
  a.arrives - a.delay.arrival == b.arrives - b.delay.arrival
    and a.departs - a.delay.departure == b.departs - b.delay.departure
    and a == Flight { ..b, arrives: a.arrives, departs: a.departs, delay: a.delay }
}

// The new delay replaces the old one, so applying a list of delays twice does no harm.
pub fn Flight.with_delay(self, delay: Delay) -> Flight {
  claim if succeeds { result.delay == delay and is_same_flight(result, self) }

  // A delay is only refused if the new times are impossible.
  spec new_arrival = @arrives - @delay.arrival + delay.arrival
  spec new_departure = @departs - @delay.departure + delay.departure
  claim succeeds == (first_minute <= new_arrival < new_departure <= last_minute)

  arrives =
    Minute.of(i128(@arrives) - @delay.arrival + delay.arrival) else fail BadDelay.off_calendar
  departs =
    Minute.of(i128(@departs) - @delay.departure + delay.departure) else fail BadDelay.off_calendar
  if departs <= arrives { fail BadDelay.out_of_order }
  Flight { ..self, arrives, departs, delay }
}

// Whether `later` is that flight, with these minutes added to its arrival and its arrival delay.
pub spec fn has_waited(later: Flight, flight: Flight, minutes: Int) -> Bool {
  is_same_flight(later, flight)
    and later.arrives == flight.arrives + minutes
    and later.departs == flight.departs
}

pub fn Flight.waiting_until(self, minute: Minute) -> Flight {
  require @arrives <= minute < @departs

  claim has_waited(result, self, minute - @arrives)

  delay = Delay { ..@delay, arrival: @delay.arrival + (minute - @arrives) }
  Flight { ..self, arrives: minute, delay }
}

pub fn Flight.accepts(self, stand: Size) -> Bool { @fixed is none or @fixed == stand }

pub data Airport {
  stands: List<Stand>,
  incompatible: Set<(Aircraft, Aircraft)> = Set(),  // pairs of aircraft, in either order
  restriction_rows: Size? = none,                   // how many restrictions.csv has, if it's there
}

// The time for which a flight holds a stand. The minute `until` is free again.
pub data Hold { from: Int, until: Int }

pub fn Hold.overlaps(self, other: Hold) -> Bool { @from < other.until and other.from < @until }

pub fn Stand.fits(self, flight: Flight) -> Bool { flight.wingspan <= @max_wingspan }

pub fn Stand.hold(self, flight: Flight) -> Hold {
  Hold { from: flight.arrives - @tow_on, until: flight.departs + @tow_off }
}

pub fn Restriction.overlaps(self, hold: Hold) -> Bool {
  if @from is some(start) and hold.until <= start { return false }
  if @until is some(end) and end <= hold.from { return false }
  true
}

pub fn Restriction.admits(self, flight: Flight) -> Bool {
  flight.traffic is some(kind) and @only.has(kind)
}

pub fn Airport.are_neighbors(self, a: Size, b: Size) -> Bool {
  a != b and (@stands[a].neighbors.has(b) or @stands[b].neighbors.has(a))
}

pub fn Airport.are_incompatible(self, a: Aircraft, b: Aircraft) -> Bool {
  @incompatible.has((a, b)) or @incompatible.has((b, a))
}

// Whether flight `a` on stand `s` and flight `b` on stand `t` would be in each other's way.
pub fn Airport.are_in_conflict(self, a: Flight, s: Size, b: Flight, t: Size) -> Bool {
  @stands[s].hold(a).overlaps(@stands[t].hold(b))
    and (s == t or (@are_neighbors(s, t) and @are_incompatible(a.aircraft, b.aircraft)))
}
