// The search's view of the job: a list of choices, each of which puts one flight on one stand that
// it fits, and what each choice is worth.
import ./airport { Aircraft, Airport, Flight, Hold }
import ./plan { conflict }
import ./sums

// In order of importance. No gain in a later goal makes up for a loss in an earlier one.
pub type Goal =
  | fixed      // a point for each fixed flight that's on its stand
  | placed     // for each flight with a stand
  | retained   // for each flight that had a stand before a repair, and still has one
  | unmoved    // for each flight that has the same stand as before
  | preferred  // see `preference_points`

pub const goal_count = 5

pub fn Goal.comes_before(self, other: Goal) -> Bool { Int(self) < Int(other) }

// The points for each goal. A greater score is a better plan.
pub type Score = [Int; goal_count]

// Whether score `a` is no better than `b`: it isn't ahead in the first goal in which they differ.
pub spec fn is_at_most(a: [Int], b: [Int]) -> Bool {
  a.size == goal_count and b.size == goal_count and every g in 0..goal_count {
    if ties_before(a, b, g) { a[g] <= b[g] }
  }
}

pub spec fn ties_before(a: [Int], b: [Int], goal: Int) -> Bool {
  goal <= min(a.size, b.size) and every earlier in 0..goal { a[earlier] == b[earlier] }
}

pub type Points = [u8; goal_count]

// Weights only steer the search. Plans are always compared by their exact scores.
pub type Weights = [F64; goal_count]
const planning_weights: Weights = [300, 30, 1, 1, 1]
const repair_weights: Weights = [1500, 150, 50, 8, 1]

// Each type of aircraft that incompatible.csv lists has a group of its own, counted from 1. Group 0
// has all the others, which may be beside anything.
pub data Choice { flight: Size, stand: Size, hold: Hold, group: Size, points: Points }

pub type Problem {
  pub readonly choices: List<Choice>,
  pub readonly choices_of: List<List<Size>>,  // for each flight, in the stands' order
  pub readonly neighbors: List<List<Size>>,   // for each stand
  // For each pair of groups.
  pub readonly incompatible: List<List<Bool>>,
  // Pairs of sets of groups, such that none in the first can be beside any in the second.
  pub readonly rivalries: List<(List<Bool>, List<Bool>)>,
  pub readonly is_first_plan: Bool,  // No flight had a stand before.
}
  claim every id, choice in @choices {
    choice.flight < @choices_of.size
      and @choices_of[choice.flight].has(id)
      and choice.stand < @neighbors.size
      and choice.hold.from < choice.hold.until
  }
  claim every stand, beside in @neighbors { not beside.has(stand) }
  claim every sides in @rivalries { is_rivalry(@incompatible, sides.0, sides.1) }

pub spec fn are_rivals(incompatible: [List<Bool>], a: Int, b: Int) -> Bool {
  (incompatible.get(a) is some(of_a) and of_a.get(b) == true)
    or (incompatible.get(b) is some(of_b) and of_b.get(a) == true)
}

spec fn is_rivalry(incompatible: [List<Bool>], here: [Bool], there: [Bool]) -> Bool {
  every a in 0..here.size {
    every b in 0..there.size {
      if here[a] and there[b] { are_rivals(incompatible, a, b) }
    }
  }
}

// Whether no plan can make both of these choices.
pub spec fn Problem.clash(self, a: Int, b: Int) -> Bool {
  one = @choices.get(a) else return false
  other = @choices.get(b) else return false
  is_beside = @neighbors[one.stand].has(other.stand) or @neighbors[other.stand].has(one.stand)
  one.flight == other.flight
    or (max(one.hold.from, other.hold.from) < min(one.hold.until, other.hold.until)
      and (one.stand == other.stand
        or (is_beside and are_rivals(@incompatible, one.group, other.group))))
}

// Whether making choice `a` rules out choice `b`.
pub fn Problem.excludes(self, a: Size, b: Size) -> Bool {
  claim if result { @clash(a, b) }

  (one, other) = (@choices[a], @choices[b])
  if one.flight == other.flight { return true }
  if not one.hold.overlaps(other.hold) { return false }
  one.stand == other.stand
    or (@incompatible[one.group][other.group] and @neighbors[one.stand].has(other.stand))
}

// To the search's proofs, a plan is a list of the choices that it makes, which are its picks.
pub spec fn Problem.allows(self, picks: [Size]) -> Bool {
  every i, id in picks {
    id < @choices.size and every j, other in picks { i == j or not @clash(id, other) }
  }
}

pub spec fn Problem.points(self, id: Int, goal: Int) -> Int {
  if 0 <= id < @choices.size and 0 <= goal < goal_count { @choices[id].points[goal] } else { 0 }
}

pub spec fn Problem.total(self, picks: [Size], goal: Int) -> Int {
  picks.sum(id => @points(id, goal))
}

pub spec fn Problem.score(self, picks: [Size]) -> [Int] {
  [@total(picks, 0), @total(picks, 1), @total(picks, 2), @total(picks, 3), @total(picks, 4)]
}

pub spec fn are_open(picks: [Size], is_open: [Bool]) -> Bool {
  every id in picks { id < is_open.size and is_open[id] }
}

// A first choice is worth 2 points, and any other preferred stand 1.
pub fn preference_points(flight: Flight, stand: Size) -> u8 {
  if flight.preferred.first() == stand { 2 } else if flight.preferred.has(stand) { 1 } else { 0 }
}

// What a flight earns toward a goal by having a stand, as README.md gives it. `was` is its old one.
pub spec fn earned(flight: Flight, was: Size?, stand: Size, goal: Int) -> Int {
  named = Goal.all.get(goal) else return 0
  match named {
    :fixed => Int(flight.fixed == stand)
    :placed => 1
    :retained => Int(was is not none)
    :unmoved => Int(was == stand)
    :preferred => Int(flight.preferred.has(stand)) + Int(flight.preferred.get(0) == stand)
  }
}

pub fn points_for(flight: Flight, was: Size?, stand: Size) -> Points {
  claim every g in 0..goal_count { result[g] == earned(flight, was, stand, g) }

  is_fixed = flight.fixed == stand
  [
    u8(Int(is_fixed)),
    1,
    u8(Int(was is not none)),
    u8(Int(was == stand)),
    preference_points(flight, stand),
  ]
}

// Whether each choice has its true points, and two only clash if the airport's limits say so.
pub spec fn Problem.describes(self, airport: Airport, flights: [Flight], before: [Size?]) -> Bool {
  opaque

  every choice in @choices { has_true_points(choice, flights, before) }
    and every a, one in @choices {
      every b, other in @choices {
        if @clash(a, b) and one.flight != other.flight {
          conflict(airport, flights[one.flight], one.stand, flights[other.flight], other.stand)
        }
      }
    }
}

spec fn has_true_points(choice: Choice, flights: [Flight], before: [Size?]) -> Bool {
  choice.flight < min(flights.size, before.size) and every g in 0..goal_count {
    choice.points[g] == earned(flights[choice.flight], before[choice.flight], choice.stand, g)
  }
}

pub spec fn offers(choices: [Choice], flight: Int, stand: Int) -> Bool {
  any choice in choices { choice.flight == flight and choice.stand == stand }
}

pub spec fn offers_all(choices: [Choice], airport: Airport, flights: [Flight]) -> Bool {
  every f, flight in flights {
    every s, stand in airport.stands {
      flight.wingspan > stand.max_wingspan or offers(choices, f, s)
    }
  }
}

// `before` has each flight's stand in the plan that's being repaired. A first plan has none.
pub fn Problem.new(airport: Airport, flights: [Flight], before: [Size?]) -> Problem {
  require before.size == flights.size

  claim result.describes(airport, flights, before)
  claim offers_all(result.choices, airport, flights)

  listed = listed_types(airport, flights)
  choices = fitting_choices(airport, flights, before, listed)
  incompatible = List.filled_by(listed.size + 1, a => List.filled_by(listed.size + 1, b => {
    a > 0 and b > 0 and airport.are_incompatible(listed[a - 1], listed[b - 1])
  }))

  Problem {
    choices_of: by_flight(choices, flights.size),
    choices,
    neighbors: mutual_neighbors(airport),
    rivalries: rivalries(incompatible),
    incompatible,
    is_first_plan: before.all(stand => stand is none),
  }
}

fn fitting_choices(
  airport: Airport,
  flights: [Flight],
  before: [Size?],
  listed: [Aircraft],
) -> List<Choice> {
  claim every choice in result {
    choice.flight < flights.size
      and choice.stand < airport.stands.size
      and choice.hold == airport.stands[choice.stand].hold(flights[choice.flight])
      and (choice.group == 0 or listed.get(choice.group - 1) == flights[choice.flight].aircraft)
      and has_true_points(choice, flights, before)
  }

  claim offers_all(result, airport, flights)

  var choices = List<Choice>()
  for f, flight in flights {
    group = listed.find(flight.aircraft).map(at => at + 1) else 0
    for s, stand in airport.stands {
      if not stand.fits(flight) { continue }
      points = points_for(flight, before[f], s)
      choices.push(Choice { flight: f, stand: s, hold: stand.hold(flight), group, points })
    }
  }

  choices
}

fn by_flight(choices: [Choice], flight_count: Size) -> List<List<Size>> {
  claim result.size == flight_count
  claim every id, choice in choices {
    choice.flight < flight_count and result[choice.flight].has(id)
  }

  var choices_of = List.filled(flight_count, List<Size>())
  for id, choice in choices { choices_of[choice.flight].push(id) }
  choices_of
}

// This renumbers the choices, so a Board from before it no longer applies.
pub fn Problem.keep_only(edit self, is_kept: [Bool]) {
  claim @neighbors == old @neighbors and @incompatible == old @incompatible
  claim every choice in @choices { (old @choices).has(choice) }
  claim every id, choice in old @choices {
    if is_kept.get(id) == true { @choices.has(choice) }
  }

  var kept = List<Choice>()
  for id, choice in @choices {
    if is_kept[id] { kept.push(choice) }
  }

  @choices_of = by_flight(kept, @choices_of.size)
  @choices = kept
}

fn listed_types(airport: Airport, flights: [Flight]) -> List<Aircraft> {
  var named = Set<Aircraft>()
  for (one, other) in airport.incompatible { named.extend([one, other]) }
  Set.of(flights.map(flight => flight.aircraft)).intersection(named).keys()
}

fn mutual_neighbors(airport: Airport) -> List<List<Size>> {
  claim result.size == airport.stands.size
  claim every s, beside in result {
    every t in beside {
      t < result.size
        and s != t
        and (airport.stands[s].neighbors.has(t) or airport.stands[t].neighbors.has(s))
    }
  }

  var neighbors = List.filled(airport.stands.size, List<Size>())
  for s, stand in airport.stands {
    for t in stand.neighbors {
      if s == t { continue }
      neighbors[s].push_unique(t)
      neighbors[t].push_unique(s)
    }
  }

  neighbors
}

// The points for a goal if each flight had the airport to itself. No plan has more.
pub fn Problem.ceiling(self, goal: Goal) -> Int {
  claim every picks: List<Size> {
    if @allows(picks) { @total(picks, Int(goal)) <= result }
  }

  @ceiling_among(goal, List.filled(@choices.size, true))
}

pub fn Problem.ceilings(self) -> Score {
  claim every picks: List<Size> {
    if @allows(picks) {
      every g in 0..goal_count { @total(picks, g) <= result[g] }
    }
  }

  [
    @ceiling(:fixed),
    @ceiling(:placed),
    @ceiling(:retained),
    @ceiling(:unmoved),
    @ceiling(:preferred),
  ]
}

pub fn Problem.ceiling_among(self, goal: Goal, is_open: [Bool]) -> Int {
  claim every picks: List<Size> {
    if @allows(picks) and are_open(picks, is_open) { @total(picks, Int(goal)) <= result }
  }

  most = @choices_of.map(ids => @most_points(ids, goal, is_open))
  prove every picks: List<Size> {
    if @allows(picks) and are_open(picks, is_open) { @total(picks, Int(goal)) <= most.sum() }
  } by {
    each_flight_counts_once(self, picks, most)
  }

  most.sum()
}

fn Problem.most_points(self, ids: [Size], goal: Goal, is_open: [Bool]) -> Int {
  claim result >= 0
  claim every id in ids {
    if is_open.get(id) == true { @points(id, Int(goal)) <= result }
  }

  var most = 0
  for id in ids {
    if is_open[id] { most = max(most, @choices[id].points[Int(goal)]) }
  }

  most
}

// The amount that belongs to a choice's flight.
pub spec fn Problem.of_flight(self, id: Int, amounts: [Int]) -> Int {
  if @choices.get(id) is some(choice) { sums.item(amounts, choice.flight) } else { 0 }
}

pub proof fn each_flight_counts_once(problem: Problem, picks: [Size], amounts: [Int]) {
  require problem.allows(picks), every amount in amounts { amount >= 0 }

  claim picks.sum(id => problem.of_flight(id, amounts)) <= amounts.sum()

  flights = picks.map(id => problem.choices[id].flight)
  sums.some_items(amounts, flights)
}

// Pairs each group's rivals with all the groups that can't be beside any of them.
fn rivalries(incompatible: [List<Bool>]) -> List<(List<Bool>, List<Bool>)> {
  proved require every row in incompatible { row.size == incompatible.size }

  claim every sides in result { is_rivalry(incompatible, sides.0, sides.1) }

  var found = List<(List<Bool>, List<Bool>)>()
  for rivals in incompatible {
    if not rivals.has(true) { continue }
    allies = incompatible.map(row => every k in 0..row.size { row[k] or not rivals[k] })
    prove is_rivalry(incompatible, allies, rivals), is_rivalry(incompatible, rivals, allies)
    found.push_unique((allies, rivals))
    found.push_unique((rivals, allies))
  }

  found
}

// Scales the weights so that a point in this goal weighs 1.
pub fn Problem.weights_for(self, goal: Goal) -> Weights {
  weights = if @is_first_plan { planning_weights } else { repair_weights }
  var scaled = copy weights
  for edit weight in scaled { weight /= weights[Int(goal)] }
  scaled
}

pub inline fn worth(points: Points, per_point: Weights) -> F64 {
  var total = 0.0
  for g in 0..goal_count { total += per_point[g] * F64(points[g]) }
  total
}
