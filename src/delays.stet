// Applies a list of delays to the flights.
import ./airport { Delay, Flight }
import ./input { Names }
import ./sheet { Row }

pub fn apply_file(edit flights: List<Flight>, file: Str, text: Str) {
  rows = sheet.rows(file, text, ["flight", "arrival_delay", "departure_delay"])
  for position, f in Names.of_flights(flights).find_each_once(rows) {
    apply_row(edit flights[f], rows[position])
  }
}

pub fn apply_row(edit flight: Flight, row: Row) {
  delay = Delay {
    arrival: minutes(row, "arrival_delay"),
    departure: minutes(row, "departure_delay"),
  }

  flight = flight.with_delay(delay) catch problem {
    fail row.mistake(match problem {
      :out_of_order => "with these delays, {flight.name} wouldn't depart after it arrives"
      :off_calendar => "with these delays, {flight.name} would be outside the years 0 to 9999"
    })
  }
}

fn minutes(row: Row, column: Str) -> Int {
  row.parsed(column, "whole minutes", cell => cell.to_int())
}
