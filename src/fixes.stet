// What a fixed flight is owed. `parked` has just the aircraft that a repair has to leave alone.
import ./plan { Plan, builds_on, fits, is_barred, is_in_way }

// Whether each fixed flight has a stand, unless its own is too small or barred, or a flight that
// needn't give way is in the way: a parked aircraft, or another fixed flight.
pub spec fn gives_way(plan: Plan, parked: Plan) -> Bool {
  every f, flight in plan.flights {
    if flight.fixed is some(s) and fits(plan, f, s) and not is_barred(plan, f, s) {
      plan.stand_of[f] is not none or any g in 0..plan.flights.size {
        is_in_way(plan, g, f, s)
          and (parked.stand_of.get(g) is some(some(_)) or plan.flights[g].fixed is not none)
      }
    }
  }
}

// Places each fixed flight whose stand is open, and that no other is competing with. The search
// would be tempted to drop one that stays for long, since so many others could use its stand.
pub fn place_uncontested(edit plan: Plan) {
  claim builds_on(plan, old plan)
  claim every f, stand in plan.stand_of {
    stand == (old plan.stand_of)[f] or plan.flights[f].fixed is not none
  }

  // This rules out no plan in which the others give way.
  claim every rival: Plan {
    if builds_on(rival, old plan) and gives_way(rival, old plan) { builds_on(rival, plan) }
  }

  open = open_fixes(plan)
  for (f, s) in open {
    is_contested = open.any(((g, t)) => {
      g != f and plan.airport.are_in_conflict(plan.flights[f], s, plan.flights[g], t)
    })

    if not is_contested and not plan.place(f, s) { panic("a fix broke a limit") }
  }
}

// Each fixed flight that has no stand and could have its own, with that stand.
fn open_fixes(plan: Plan) -> List<(Size, Size)> {
  var open = List<(Size, Size)>()
  for f, flight in plan.flights {
    stand = flight.fixed else continue
    if plan.stand_of[f] is none and plan.obstacles(f, stand).is_empty() { open.push((f, stand)) }
  }

  open
}

// Puts each fixed flight that has no stand on its own, if that's open. Returns whether there were
// any.
pub fn fill(edit plan: Plan) -> Bool {
  claim builds_on(plan, old plan) and gives_way(plan, old plan)

  var has_added = false
  for f in 0..plan.flights.size {
    stand = plan.flights[f].fixed else continue
    if plan.stand_of[f] is none and plan.place(f, stand) { has_added = true }
  }

  has_added
}
