// The plan as a CSV file, which people can open, and which a repair starts from. It keeps the
// delays too, so that the next repair only has to be told the new ones.
import csv
import ./airport { Flight, Stand }
import ./clock
import ./delays { last_row }
import ./input { Names, has_unique_names }
import ./plan { Plan }
import ./sheet { Row }

pub fn write(plan: Plan) -> Text {
  var out = csv.Writer.for_people(',', line_ending: :lf)
  out.write_row(["flight", "stand", "arrives", "departs", "arrival_delay", "departure_delay"])
  for f, flight in plan.flights {
    out.write_row([
      flight.name,
      if plan.stand_of[f] is some(s) { plan.airport.stands[s].name } else { "" },
      clock.format(flight.arrives),
      clock.format(flight.departs),
      "{flight.delay.arrival}",
      "{flight.delay.departure}",
    ])
  }

  out.take_text()
}

pub fn parse(file: Str, text: Str) -> List<Row> {
  var rows = sheet.rows(file, text, ["flight", "stand", "arrival_delay", "departure_delay"])
  for edit row in rows { row.unescape_formulas() }
  rows
}

// Whether each flight has the stand that its row names, or none if that's blank or it has no row.
pub spec fn has_saved_stands(
  stand_of: [Size?],
  flights: [Flight],
  stands: [Stand],
  rows: [Row],
) -> Bool {
  stand_of.size == flights.size and every f in 0..flights.size {
    match (last_row(rows, flights[f].name), stand_of[f]) {
      (some(at), some(s)) => s < stands.size and rows[at].says("stand", stands[s].name)
      (some(at), none) => rows[at].says("stand", "")
      (none, stand) => stand is none
    }
  }
}

// Returns each flight's stand, which may no longer be legal.
pub fn read_stands(flights: [Flight], stands: [Stand], rows: [Row]) -> List<Size?> {
  proved require has_unique_names(flights)

  claim if succeeds { has_saved_stands(result, flights, stands, rows) }

  stand_names = Names.of_stands(stands)
  var stand_of = List<Size?>.filled(flights.size, none)
  for at, f in input.find_flights(flights, rows) {
    invariant has_saved_stands(stand_of, flights, stands, rows[..at])

    name = rows[at].cell("stand")
    stand_of[f] = if name.is_empty() { none } else { stand_names.find(rows[at], name) }
  }

  stand_of
}
