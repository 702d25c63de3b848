// What the planner reads: a summary, the plan, and why any flight is left out.
import unicode
import ./clock
import ./explanation
import ./plan { Plan, is_full }

pub fn report(plan: Plan) -> Text {
  proved require is_full(plan)

  placed = plan.stand_of.count(stand => stand is not none)
  var text = "Placed {placed} of {plan.flights.size.with_noun("flight", "flights")}.\n"
  text.add(unmatched_aircraft(plan))
  text.add("\n{flight_table(plan)}")
  for flight in by_arrival(plan) {
    if plan.stand_of[flight] is none { text.add("\n{explanation.explain(plan, flight)}") }
  }

  text
}

// A rule whose aircraft is misspelled protects nothing, so say which ones matched no flight.
fn unmatched_aircraft(plan: Plan) -> Text {
  var unmatched = Set<Text>()
  for (one, other) in plan.airport.incompatible { unmatched.extend([one, other]) }
  for flight in plan.flights { _ = unmatched.swap_remove(flight.aircraft) }
  if unmatched.is_empty() { return "" }
  "Note: incompatible.csv names aircraft that no flight has: {unmatched.keys().sorted().join(", ")}.\n"
}

fn by_arrival(plan: Plan) -> List<Int> {
  List.filled_by(plan.flights.size, f => f).sorted_by(f => plan.flights[f].arrives)
}

fn flight_table(plan: Plan) -> Text {
  var rows: List<List<Text>> = [["Flight", "Aircraft", "Arrives", "Departs", "Stand"]]
  for f in by_arrival(plan) {
    flight = plan.flights[f]
    stand = if plan.stand_of[f] is some(s) { plan.airport.stands[s].name } else { "(none)" }
    (arrives, departs) = (clock.format(flight.arrives), clock.format(flight.departs))
    rows.push([flight.name, flight.aircraft, arrives, departs, stand])
  }

  unicode.format_table(rows, [])
}
