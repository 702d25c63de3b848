// What the planner reads: a summary, the plan, and why any flight is left out.
import unicode
import ./clock
import ./explanation
import ./plan { Plan, is_full }
import ./problem { preference_points }
import ./solve { Solution, Verdict }

pub fn report(solution: Solution) -> Text {
  proved require is_full(solution.plan)

  plan = solution.plan
  var text = "{summary(plan)}{verdict_text(solution.verdict)}\n"
  text.add(unmatched_aircraft(plan))
  text.add("\n{flight_table(plan)}")
  for flight in by_arrival(plan) {
    if plan.stand_of[flight] is none { text.add("\n{explanation.explain(plan, flight)}") }
  }

  text
}

fn summary(plan: Plan) -> Text {
  var with_points = [0; 3]
  for f, stand in plan.stand_of {
    if stand is some(s) { with_points[preference_points(plan.flights[f], s)] += 1 }
  }

  [others, preferred, first] = with_points
  flights = plan.flights.size.with_noun("flight", "flights")
  """
    Placed {(others + preferred + first).with_commas()} of {flights}.
    Preference points: {2 * first + preferred} ({first} on a first choice, {preferred} on another preferred stand).

    """
}

fn verdict_text(verdict: Verdict) -> Text {
  :unproven(goal, gap) = verdict else return "This plan is proven best."
  doubt = match goal {
    :placed => "Another might place up to {gap.with_noun("more flight", "more flights")}"
    :preferred => {
      points = gap.with_noun("more preference point", "more preference points")
      "None places more flights, but another might have up to {points}"
    }
  }

  "This plan is NOT proven best. {doubt}. A higher --effort searches for longer."
}

// A rule whose aircraft is misspelled protects nothing, so say which ones matched no flight.
fn unmatched_aircraft(plan: Plan) -> Text {
  var unmatched = Set<Text>()
  for (one, other) in plan.airport.incompatible { unmatched.extend([one, other]) }
  for flight in plan.flights { _ = unmatched.swap_remove(flight.aircraft) }
  if unmatched.is_empty() { return "" }
  "Note: incompatible.csv names aircraft that no flight has: {unmatched.keys().sorted().join(", ")}.\n"
}

fn by_arrival(plan: Plan) -> List<Int> {
  List.filled_by(plan.flights.size, f => f).sorted_by(f => plan.flights[f].arrives)
}

fn flight_table(plan: Plan) -> Text {
  var rows: List<List<Text>> = [["Flight", "Aircraft", "Arrives", "Departs", "Stand"]]
  for f in by_arrival(plan) {
    flight = plan.flights[f]
    stand = if plan.stand_of[f] is some(s) { plan.airport.stands[s].name } else { "(none)" }
    (arrives, departs) = (clock.format(flight.arrives), clock.format(flight.departs))
    rows.push([flight.name, flight.aircraft, arrives, departs, stand])
  }

  unicode.format_table(rows, [])
}
