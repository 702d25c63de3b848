// What a repair reports about the aircraft that have arrived. `before` has each flight's saved
// stand, and `given` has the flights with their delays, but without this repair's waits.
import ./airport { Flight, has_waited }
import ./clock { Minute }
import ./fixes { must_yield }
import ./plan { Plan, are_barring, holds_barred, holds_other_than_fixed }

// What the planner is told about an aircraft that has arrived, and its saved stand.
pub type Notice =
  // It waits for the stand, some of the stand's restrictions bar it, or it's fixed to another.
  | keeps(stand: Size, wait: Int, barring: List<Size>)
  // Only one that gave way to a fix has a wait.
  | cant_keep(stand: Size, wait: Int)

// Whether a flight's notice gives any change in its times, and any restriction that bars it from
// its stand, and says if it has arrived and lost its stand, or keeps one against its fix.
pub spec fn tells_all(
  notice: Notice?,
  plan: Plan,
  given: [Flight],
  before: [Size?],
  now: Minute?,
  f: Size,
) -> Bool {
  if f >= plan.flights.size or f >= given.size or f >= before.size { return false }
  has_arrived = now is some(time) and given[f].arrives <= time
  stays = plan.stand_of[f] == before[f]
  obeys = not holds_barred(plan, f) and not holds_other_than_fixed(plan, f)
  match notice {
    some(:keeps(stand, wait, barring)) => has_arrived
      and before[f] == stand
      and stays
      and (wait > 0 or (wait == 0 and (not barring.is_empty() or holds_other_than_fixed(plan, f))))
      and has_waited(plan.flights[f], given[f], wait)
      and are_barring(plan, barring, f, stand)
    some(:cant_keep(stand, wait)) => has_arrived
      and before[f] == stand
      and not stays
      and obeys
      and (wait == 0 or (wait > 0 and must_yield(plan, now, f, stand)))
      and has_waited(plan.flights[f], given[f], wait)
    none =>
      (not has_arrived or before[f] is none or stays) and obeys and plan.flights[f] == given[f]
  }
}

pub fn notice_for(plan: Plan, given: [Flight], before: [Size?], now: Minute?, f: Size) -> Notice? {
  (stand, time) = (try before[f], try now)
  if given[f].arrives > time { return none }
  wait = plan.flights[f].arrives - given[f].arrives
  if plan.stand_of[f] != stand { return :cant_keep(stand, wait) }
  barring = plan.barring(f, stand)
  if wait == 0 and barring.is_empty() and given[f].accepts(stand) { return none }
  :keeps(stand, wait, barring)
}
