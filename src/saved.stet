// The plan as a CSV file, which people can open, and which a repair starts from.
import csv
import ./clock
import ./plan { Plan }

pub fn write(plan: Plan) -> Text {
  var out = csv.Writer.for_people(',', line_ending: :lf)
  out.write_row(["flight", "stand", "arrives", "departs"])
  for f, flight in plan.flights {
    stand = if plan.stand_of[f] is some(s) { plan.airport.stands[s].name } else { "" }
    out.write_row([flight.name, stand, clock.format(flight.arrives), clock.format(flight.departs)])
  }

  out.take_text()
}
