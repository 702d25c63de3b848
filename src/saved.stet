// The plan as a CSV file, which people can open, and which a repair starts from. It keeps the
// delays too, so that the next repair only has to be told the new ones.
import csv
import ./airport { Flight, Stand }
import ./clock
import ./delays
import ./input { Names }
import ./plan { Plan }
import ./sheet

pub fn write(plan: Plan) -> Text {
  var out = csv.Writer.for_people(',', line_ending: :lf)
  out.write_row(["flight", "stand", "arrives", "departs", "arrival_delay", "departure_delay"])
  for f, flight in plan.flights {
    out.write_row([
      flight.name,
      if plan.stand_of[f] is some(s) { plan.airport.stands[s].name } else { "" },
      clock.format(flight.arrives),
      clock.format(flight.departs),
      "{flight.delay.arrival}",
      "{flight.delay.departure}",
    ])
  }

  out.take_text()
}

// Applies the saved delays to the flights, and returns each flight's stand. The stands may no
// longer be legal, and a flight that the file doesn't list has none.
pub fn read(edit flights: List<Flight>, stands: [Stand], file: Str, text: Str) -> List<Size?> {
  var rows = sheet.rows(file, text, ["flight", "stand", "arrival_delay", "departure_delay"])
  for edit row in rows { row.unescape_formulas() }

  stand_names = Names.of_stands(stands)
  var stand_of = List<Size?>.filled(flights.size, none)
  for position, f in Names.of_flights(flights).find_each_once(rows) {
    row = rows[position]
    delays.apply_row(edit flights[f], row)
    if not row.cell("stand").is_empty() { stand_of[f] = stand_names.find(row, row.cell("stand")) }
  }

  stand_of
}
