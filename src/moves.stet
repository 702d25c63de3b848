// A repair moves no flight that could stay. `before` has each flight's saved stand.
import ./plan { Plan, could_move, holds_barred, holds_other_than_fixed }

// No flight has been moved from a stand, or has lost one, that's still open to it.
pub spec fn has_no_needless_move(plan: Plan, before: [Size?]) -> Bool {
  every f in 0..plan.flights.size { not could_go_back(plan, before, f) }
}

spec fn could_go_back(plan: Plan, before: [Size?], f: Size) -> Bool {
  before.get(f) is some(some(s)) and could_move(plan, f, s) and plan.stand_of[f] != s
}

// Puts flights back on their saved stands. Each that goes back may open the way for another.
pub fn undo_needless_moves(edit plan: Plan, before: [Size?]) {
  require before.size == plan.flights.size

  claim has_no_needless_move(plan, before)
  claim identical(plan.airport, old plan.airport) and identical(plan.flights, old plan.flights)
  claim every f in 0..before.size {
    plan.stand_of[f] == (old plan.stand_of)[f]
      or (plan.stand_of[f] == before[f]
        and before[f] is not none
        and not holds_barred(plan, f)
        and not holds_other_than_fixed(plan, f))
  }

  loop {
    var has_moved = false
    for f, saved_stand in before {
      invariant has_moved or every g in 0..f { not could_go_back(plan, before, g) }

      stand = saved_stand else continue
      if plan.stand_of[f] != stand and plan.move(f, stand) { has_moved = true }
    }

    if not has_moved { return }
  }
}
