// The path from a request to a checked Plan. The search only proposes stands, and a Plan checks
// each of them.
part proofs/solve

import ./airport { Airport, Flight }
import ./board { Board }
import ./clock { Minute }
import ./fixes { gives_way }
import ./moves { has_no_needless_move }
import ./notices { Notice, notice_for, tells_all }
import ./plan { Plan, builds_on, holds_barred, is_full }
import ./problem { Choice, Problem, Score, goal_count, is_at_most, offers, offers_all }
import ./search { Effort, is_unbeaten }
import ./verdict { Verdict, is_true, judge, score_of }
import ./waits

pub data Solution {
  plan: Plan,
  verdict: Verdict,
  notices: List<Notice?>,  // for each flight
}

// Whether each flight has a stand, and any that's on a barred one has departed by `now`.
pub spec fn is_all_well(plan: Plan, now: Minute?) -> Bool {
  not plan.stand_of.has(none) and every f, flight in plan.flights {
    if holds_barred(plan, f) { now is some(time) and flight.departs <= time }
  }
}

pub fn needs_action(plan: Plan, now: Minute?) -> Bool {
  claim result == not is_all_well(plan, now)

  for f, flight in plan.flights {
    stand = plan.stand_of[f] else return true
    has_departed = now is some(time) and flight.departs <= time
    if not has_departed and not plan.barring(f, stand).is_empty() { return true }
  }

  false
}

// `before` has each flight's stand in the plan that's being repaired. A first plan has none.
// Flights that have arrived by `now` keep their stands, if need be by waiting for them, unless
// they're still waiting then and a fix says otherwise.
pub fn solve(
  airport: Airport,
  flights: [Flight],
  before: [Size?],
  now: Minute?,
  effort: Effort,
) -> Solution {
  spec waited = waits.after_waits(airport, flights, before, now)
  spec held = waits.held(airport, flights, before, now)

  // The plan is for this day, and leaves no flight out or moved while a stand is open to it.
  claim identical(result.plan.airport, airport) and result.plan.flights.size == flights.size
  claim is_full(result.plan)
  claim has_no_needless_move(result.plan, before)

  // The held aircraft keep their stands, and the others obey the restrictions and their fixes.
  claim builds_on(result.plan, held)

  // An aircraft that has parked by `now` is never moved.
  claim every f, stand in waited.stand_of {
    if stand is not none and now is some(time) and result.plan.flights[f].arrives <= time {
      result.plan.stand_of[f] == stand
    }
  }

  // Any other that has arrived only loses its stand to a fix, or if it couldn't wait for it.
  claim if now is some(minute) { waits.spares_arrived(result.plan, flights, before, minute) }

  // However soon the search stops, a fixed flight is never left out for one that could give way,
  // and an aircraft that's still waiting is never held to a stand against a fix.
  claim gives_way(result.plan, held)
  claim fixes.only_parked_defy(result.plan, before, now)

  // Only an aircraft that has arrived, and keeps its saved stand, may hold a barred one.
  claim every f in 0..flights.size {
    if holds_barred(result.plan, f) {
      now is some(time)
        and flights[f].arrives <= time
        and result.plan.stand_of[f] == before[f]
        and result.notices[f] is some(:keeps(_, _, barring))
        and not barring.is_empty()
    }
  }

  // A flight's times only change by the wait in its notice, and no arrived aircraft moves, or keeps
  // a stand against a restriction or its fix, unannounced.
  claim result.notices.size == flights.size and every f, notice in result.notices {
    tells_all(notice, result.plan, flights, before, now, f)
  }

  // The verdict is true of this plan, beside any other that leaves the held aircraft alone, and
  // otherwise obeys the restrictions and gives way to the fixed flights.
  claim every rival: Plan {
    if builds_on(rival, held) and gives_way(rival, held) {
      is_true(result.verdict, score_of(result.plan, before), score_of(rival, before))
    }
  }

  var plan = waits.held(airport, flights, before, now)
  fixes.place_uncontested(edit plan)

  // The search can't move the flights that are placed so far: the held and the uncontested ones.
  spec pinned = plan
  var problem = Problem.new(airport, plan.flights, before)
  narrow_choices(edit problem, plan)
  (board, ceilings) = search.propose(problem, flights, effort)
  proof ceilings_cover_plans(problem, plan, before, ceilings)

  adopt(edit plan, problem, board)
  spec adopted = plan
  moves.undo_needless_moves(edit plan, before)
  plan.fill()
  proof fixes.still_gives_way(plan, adopted, pinned, held)
  proof waits.waiting_spares_arrived(plan, held, waited, flights, before, now)
  proof fixes.waiting_ones_yield(plan, held, waited, before, now)

  notices = List<Notice?>.filled_by(flights.size, f => notice_for(plan, flights, before, now, f))
  Solution { plan, verdict: judge(verdict.score(plan, before), ceilings), notices }
}

// The fixed flights go first, so that no other is ever in their way. A search that stopped early
// may have missed one, and then any flight that it had in that one's way is left out.
fn adopt(edit plan: Plan, problem: Problem, board: Board) {
  claim builds_on(plan, old plan) and gives_way(plan, old plan)

  proposed = board.chosen.filter_map(chosen => problem.choices[try chosen])
  fixed = proposed.filter(choice => plan.flights[choice.flight].fixed is not none)
  if not place_all(edit plan, fixed) { panic("the search broke a limit") }

  has_missed = fixes.fill(edit plan)
  if not place_all(edit plan, proposed) and not has_missed { panic("the search broke a limit") }
}

// Makes each of these choices that it can, and returns whether that was all of them.
fn place_all(edit plan: Plan, choices: [Choice]) -> Bool {
  claim builds_on(plan, old plan)
  claim every f, stand in plan.stand_of {
    stand == (old plan.stand_of)[f] or any choice in choices { choice.flight == f }
  }

  var has_all = true
  for choice in choices {
    if plan.stand_of[choice.flight] == choice.stand { continue }
    if not plan.place(choice.flight, choice.stand) { has_all = false }
  }

  has_all
}

// A flight that's already placed keeps just that choice, and nothing that could displace it is
// left. The other flights also lose the stands that they're barred from, or that their fixes rule
// out.
fn narrow_choices(edit problem: Problem, pinned: Plan) {
  proved require offers_all(problem.choices, pinned.airport, pinned.flights)

  claim is_part_of(problem, old problem) and offers_every_plan(problem, pinned)

  // This only saves time, since narrowing copies every choice even if it drops none.
  if not may_rule_out_choices(pinned) { return }

  var board = Board.new(problem)
  for id, choice in problem.choices {
    if pinned.stand_of[choice.flight] == choice.stand { board.set(problem, choice.flight, id) }
  }

  problem.keep_only(problem.choices.map(choice => {
    if pinned.stand_of[choice.flight] is some(stand) { return stand == choice.stand }
    if not pinned.flights[choice.flight].accepts(choice.stand) { return false }
    if not pinned.barring(choice.flight, choice.stand).is_empty() { return false }

    // The board is quick, but it isn't proved, so only the plan can rule a choice out.
    board.is_free(problem, choice) or pinned.obstacles(choice.flight, choice.stand).is_empty()
  }))
}

fn may_rule_out_choices(pinned: Plan) -> Bool {
  pinned.stand_of.any(stand => stand is not none)
    or pinned.flights.any(flight => flight.fixed is not none)
    or pinned.airport.stands.any(stand => not stand.restrictions.is_empty())
}
