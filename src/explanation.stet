// Puts the reasons why a flight has no stand into words.
import ./airport { Flight, Hold, Restriction, Stand }
import ./clock { Minute }
import ./plan { Obstacle, Plan, is_full }

// Stands that are ruled out for the same reason share a line.
pub fn explain(plan: Plan, unplaced: Size) -> Text {
  proved require is_full(plan)

  var stands_by_reason = Map<Text, List<Text>>()
  for stand, obstacles in plan.explain(unplaced) {
    reason = obstacles.map(obstacle => describe(plan, unplaced, stand, obstacle)).join("; ")
    stands_by_reason.get_or_insert(reason, []).push(plan.airport.stands[stand].name)
  }

  flight = plan.flights[unplaced]
  var text = "{flight.name} ({flight.aircraft}, {flight.wingspan} m, "
  departs = brief(flight.departs, flight.arrives)
  text.add("{clock.format(flight.arrives)} to {departs}) can't be placed:\n")
  for reason, stands in stands_by_reason { text.add("  {stands.join(", ")}: {reason}\n") }
  if stands_by_reason.is_empty() { text.add("  the airport has no stands\n") }
  text
}

fn describe(plan: Plan, unplaced: Size, stand: Size, obstacle: Obstacle) -> Text {
  flight = plan.flights[unplaced]
  wanted = plan.airport.stands[stand]
  match obstacle {
    :fixed_to(own) => "the flight is fixed to {plan.airport.stands[own].name}"
    :too_small => "too small, at {wanted.max_wingspan} m"
    :barred_by(r) => restriction_text(wanted.restrictions[r], flight)
    :taken_by(other) => {
      rival = plan.flights[other]
      "taken by {rival.name} {clash(flight, wanted, rival, wanted)}"
    }
    :beside(other) => {
      rival = plan.flights[other]
      neighbor = plan.airport.stands[plan.stand_of[other] else panic("an obstacle has a stand")]
      times = clash(flight, wanted, rival, neighbor)
      "next to {rival.name}, an incompatible {rival.aircraft} on {neighbor.name} {times}"
    }
  }
}

// Describes a restriction that bars this flight.
pub fn restriction_text(restriction: Restriction, flight: Flight) -> Text {
  kinds = restriction.only
  var text = if kinds.is_empty() { "closed" } else { "only for {kinds.join(" or ")}" }
  if restriction.from is some(start) { text.add(" from {clock.format(start)}") }
  if restriction.until is some(end) { text.add(" until {clock.format(end)}") }
  if not restriction.reason.is_empty() { text.add(" ({restriction.reason})") }

  without_towing = Hold { from: flight.arrives, until: flight.departs }
  if not restriction.overlaps(without_towing) { text.add(", too close for towing") }
  text
}

// Gives the rival's times, and the tow buffers too if the two flights only clash because of those.
fn clash(flight: Flight, wanted: Stand, rival: Flight, rivals_stand: Stand) -> Text {
  times = "from {brief(rival.arrives, flight.arrives)} to {brief(rival.departs, rival.arrives)}"
  (gap, towing) = if rival.arrives < flight.arrives {
    (flight.arrives - rival.departs, rivals_stand.tow_off + wanted.tow_on)
  } else {
    (rival.arrives - flight.departs, wanted.tow_off + rivals_stand.tow_on)
  }

  if gap < 0 { times } else { "{times} (towing needs {towing} min, and the gap is {gap})" }
}

// Leaves out the date if it's the same as that of a time that the reader has just `seen`.
fn brief(minute: Minute, seen: Minute) -> Text {
  (day, _) = clock.format(seen).cut(' ')
  clock.format(minute).trim_prefix("{day} ")
}
