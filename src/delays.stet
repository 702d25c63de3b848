// Applies a list of delays to the flights.
import ./airport { Delay, Flight, is_same_flight }
import ./input { has_unique_names }
import ./sheet { Row }

// Whether each flight has the delay in the last row that names it, and is as it was if none does.
pub spec fn carries(delayed: [Flight], flights: [Flight], rows: [Row]) -> Bool {
  delayed.size == flights.size and every f in 0..flights.size {
    match last_row(rows, flights[f].name) {
      some(at) => is_same_flight(delayed[f], flights[f]) and gives(rows[at], delayed[f].delay)
      none => delayed[f] == flights[f]
    }
  }
}

pub spec fn last_row(rows: [Row], flight: Str) -> Int? {
  rows.find_last_where(row => row.says("flight", flight))
}

spec fn gives(row: Row, delay: Delay) -> Bool {
  row.says_number("arrival_delay", delay.arrival)
    and row.says_number("departure_delay", delay.departure)
}

pub fn parse(file: Str, text: Str) -> List<Row> {
  sheet.rows(file, text, ["flight", "arrival_delay", "departure_delay"])
}

pub fn apply(edit flights: List<Flight>, rows: [Row]) {
  proved require has_unique_names(flights)

  claim if succeeds {
    carries(flights, old flights, rows) and has_unique_names(flights)
  }

  // No row is passed over because its flight is misspelled.
  claim if succeeds {
    every row in rows {
      any flight in old flights { row.says("flight", flight.name) }
    }
  }

  for at, f in input.find_flights(flights, rows) {
    invariant carries(flights, old flights, rows[..at])

    apply_row(edit flights[f], rows[at])
  }
}

fn apply_row(edit flight: Flight, row: Row) {
  claim if succeeds {
    is_same_flight(flight, old flight) and gives(row, flight.delay)
  }

  delay = Delay {
    arrival: minutes(row, "arrival_delay"),
    departure: minutes(row, "departure_delay"),
  }

  flight = flight.with_delay(delay) catch problem {
    fail row.mistake(match problem {
      :out_of_order => "with these delays, {flight.name} wouldn't depart after it arrives"
      :off_calendar => "with these delays, {flight.name} would be outside the years 0 to 9999"
    })
  }
}

fn minutes(row: Row, column: Str) -> Int {
  row.parsed(column, "whole minutes", cell => cell.to_int())
}
