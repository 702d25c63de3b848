// What the planner reads: a summary, the plan, and why any flight is left out.
import unicode
import ./airport { Delay }
import ./clock
import ./explanation { restriction_text }
import ./notices { Notice }
import ./plan { Plan, is_full }
import ./problem { Goal, preference_points }
import ./solve { Solution }
import ./verdict { Verdict }

// For a repair, `before` has each flight's stand in the old plan.
pub fn report(solution: Solution, before: List<Size?>?) -> Text {
  proved require is_full(solution.plan)

  plan = solution.plan
  var text = summary(plan)
  if plan.airport.restriction_rows is some(count) { text.add("Restrictions read: {count}.\n") }
  text.add(fixed_summary(plan))
  if before is some(old_stands) { text.add(change_summary(plan, old_stands)) }
  for flight in by_arrival(plan) {
    if solution.notices[flight] is some(notice) { text.add(notice_text(plan, flight, notice)) }
  }

  text.add("{verdict_text(solution.verdict, is_repair: before is not none)}\n")
  text.add(unmatched_aircraft(plan))
  text.add("\n{flight_table(plan, before)}")
  for flight in by_arrival(plan) {
    if plan.stand_of[flight] is none { text.add("\n{explanation.explain(plan, flight)}") }
  }

  text
}

fn summary(plan: Plan) -> Text {
  var with_points = [0; 3]
  for f, stand in plan.stand_of {
    if stand is some(s) { with_points[preference_points(plan.flights[f], s)] += 1 }
  }

  [others, preferred, first] = with_points
  flights = plan.flights.size.with_noun("flight", "flights")
  """
    Placed {(others + preferred + first).with_commas()} of {flights}.
    Preference points: {2 * first + preferred} ({first} on a first choice, {preferred} on another preferred stand).

    """
}

fn fixed_summary(plan: Plan) -> Text {
  var fixed = 0, met = 0
  for f, flight in plan.flights {
    stand = flight.fixed else continue
    fixed += 1
    if plan.stand_of[f] == stand { met += 1 }
  }

  if fixed == 0 { return "" }
  "Fixed flights on their stands: {met.with_commas()} of {fixed.with_commas()}.\n"
}

fn change_summary(plan: Plan, before: [Size?]) -> Text {
  var moved = 0, lost = 0
  for f, old_stand in before {
    if old_stand is none or plan.stand_of[f] == old_stand { continue }
    if plan.stand_of[f] is none { lost += 1 } else { moved += 1 }
  }

  "Changes: {moved} moved to another stand, {lost} lost a stand.\n"
}

fn notice_text(plan: Plan, flight: Size, notice: Notice) -> Text {
  name = plan.flights[flight].name
  match notice {
    :keeps(stand, wait, barring) => {
      kept = plan.airport.stands[stand]
      rows = barring.map(r => restriction_text(kept.restrictions[r], plan.flights[flight]))
      var text = wait_text(name, wait, kept.name)
      if not rows.is_empty() {
        text.add("{name} keeps {kept.name}, though it's {rows.join("; ")}.\n")
      }

      if plan.flights[flight].fixed is some(own) and own != stand {
        text.add("{name} keeps {kept.name}, though it's fixed to {stand_name(plan, own)}.\n")
      }

      text
    }
    :cant_keep(stand, wait) => {
      lost = stand_name(plan, stand)
      "{wait_text(name, wait, lost)}{name} has arrived, but can't keep {lost}.\n"
    }
  }
}

fn wait_text(flight: Str, wait: Int, stand: Str) -> Text {
  if wait > 0 { "{flight} is taken to wait {wait} min for {stand}.\n" } else { "" }
}

fn verdict_text(verdict: Verdict, is_repair: Bool) -> Text {
  :unproven(goal, gap) = verdict else return "This plan is proven best."
  gain = match goal {
    :fixed => "put up to {gap.with_noun("more fixed flight on its stand", "more fixed flights on their stands")}"
    :placed => "place up to {gap.with_noun("more flight", "more flights")}"
    :retained => "take a stand from up to {gap} fewer"
    :unmoved => "move up to {gap} fewer"
    :preferred => "have up to {gap.with_noun("more preference point", "more preference points")}"
  }

  doubt = if proven_before(goal, is_repair) is some(proven) {
    "None beats it on {proven}, but one that ties there might {gain}"
  } else {
    "Another might {gain}"
  }

  "This plan is NOT proven best. {doubt}.\nA higher --effort searches for longer."
}

// A gap only holds among the plans that tie in the earlier goals, so a verdict names those. That
// goes without saying for the fixes, and only a repair can lose stands or move flights.
table proven_before(goal: Goal, is_repair: Bool) -> Str? {
  :fixed or :placed      | _     => none
  :retained              | _     => "flights placed"
  :unmoved or :preferred | false => "flights placed"
  :unmoved               | true  => "flights placed, then stands lost"
  :preferred             | true  => "flights placed, then stands lost, then moves"
}

// A rule whose aircraft is misspelled protects nothing, so say which ones matched no flight.
fn unmatched_aircraft(plan: Plan) -> Text {
  var unmatched = Set<Text>()
  for (one, other) in plan.airport.incompatible { unmatched.extend([one, other]) }
  for flight in plan.flights { _ = unmatched.swap_remove(flight.aircraft) }
  if unmatched.is_empty() { return "" }
  "Note: incompatible.csv names aircraft that no flight has: {unmatched.keys().sorted().join(", ")}.\n"
}

fn by_arrival(plan: Plan) -> List<Int> {
  List.filled_by(plan.flights.size, f => f).sorted_by(f => plan.flights[f].arrives)
}

fn flight_table(plan: Plan, before: List<Size?>?) -> Text {
  var rows: List<List<Text>> = [["Flight", "Aircraft", "Arrives", "Departs", "Stand"]]
  if before is not none { rows[0].extend(["Was", "Delay (in/out)"]) }
  for f in by_arrival(plan) {
    flight = plan.flights[f]
    (arrives, departs) = (clock.format(flight.arrives), clock.format(flight.departs))
    var row: List<Text> = [
      flight.name,
      flight.aircraft,
      arrives,
      departs,
      stand_name(plan, plan.stand_of[f]),
    ]
    if before is some(old_stands) {
      row.push(if old_stands[f] == plan.stand_of[f] { "" } else { stand_name(plan, old_stands[f]) })
      row.push(delay_text(flight.delay))
    }

    rows.push(row)
  }

  unicode.format_table(rows, [])
}

fn delay_text(delay: Delay) -> Text {
  if delay == Delay {} { "" } else { "{delay.arrival}/{delay.departure} min" }
}

fn stand_name(plan: Plan, stand: Size?) -> Text {
  if stand is some(s) { plan.airport.stands[s].name } else { "(none)" }
}
