// How far `--now` may be from the flights.
import ./airport { Flight }
import ./clock { Minute }

// Whether `now` is at most 12 hours before some arrival, and at most 12 hours after some departure.
pub spec fn is_near(now: Minute, flights: [Flight]) -> Bool {
  flights.size == 0
    or (any flight in flights { flight.arrives - now <= 12 * 60 }
      and any flight in flights { now - flight.departs <= 12 * 60 })
}

pub const max_hours_away = 12

pub type FarNow = before_first(arrival: Minute) | after_last(departure: Minute)

// A `now` with the wrong date would take parked aircraft for ones that haven't come, or the
// reverse.
pub fn check_now(now: Minute, flights: [Flight]) {
  claim succeeds == is_near(now, flights)

  first = flights.map(flight => flight.arrives).min() else return
  last = flights.map(flight => flight.departs).max() else return
  if now < first - max_hours_away * 60 { fail FarNow.before_first(first) }
  if now > last + max_hours_away * 60 { fail FarNow.after_last(last) }
}
