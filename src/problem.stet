// The search's view of the job: a list of choices, each of which puts one flight on one stand that
// it fits, and what each choice is worth.
import ./airport { Airport, Flight, Hold }

// In order of importance. No gain in a later goal makes up for a loss in an earlier one.
pub type Goal =
  | placed     // a point for each flight with a stand
  | retained   // for each flight that had a stand before a repair, and still has one
  | unmoved    // for each flight that has the same stand as before
  | preferred  // see `preference_points`

pub const goal_count = 4

// The points for each goal. A greater score is a better plan.
pub type Score = [Int; goal_count]

// Whether score `a` is no better than `b`: it isn't ahead in the first goal in which they differ.
pub spec fn is_at_most(a: [Int], b: [Int]) -> Bool {
  a.size == goal_count and b.size == goal_count and every g in 0..goal_count {
    if ties_before(a, b, g) { a[g] <= b[g] }
  }
}

pub spec fn ties_before(a: [Int], b: [Int], goal: Int) -> Bool {
  goal <= min(a.size, b.size) and every earlier in 0..goal { a[earlier] == b[earlier] }
}

pub type Points = [u8; goal_count]

// Weights only steer the search. Plans are always compared by their exact scores.
pub type Weights = [F64; goal_count]
const planning_weights: Weights = [30, 1, 1, 1]
const repair_weights: Weights = [150, 50, 8, 1]

pub data Choice { flight: Size, stand: Size, hold: Hold, kind: Size, points: Points }

pub type Problem {
  pub readonly choices: List<Choice>,
  pub readonly choices_of: List<List<Size>>,  // for each flight
  pub readonly neighbors: List<List<Size>>,   // for each stand
  // For each pair of kinds. Kind 0 is for all the aircraft that may be beside any other.
  pub readonly incompatible: List<List<Bool>>,
  // Pairs of sets of kinds, such that none in the first can be beside any in the second.
  pub readonly rivalries: List<(List<Bool>, List<Bool>)>,
  weights: Weights,
}

// A first choice is worth 2 points, and any other preferred stand 1.
pub fn preference_points(flight: Flight, stand: Size) -> u8 {
  if flight.preferred.first() == stand { 2 } else if flight.preferred.has(stand) { 1 } else { 0 }
}

// What a flight earns toward a goal by having a stand, as README.md gives it. `was` is its old one.
pub spec fn earned(flight: Flight, was: Size?, stand: Size, goal: Int) -> Int {
  named = Goal.all.get(goal) else return 0
  match named {
    :placed => 1
    :retained => Int(was is not none)
    :unmoved => Int(was == stand)
    :preferred => Int(flight.preferred.has(stand)) + Int(flight.preferred.get(0) == stand)
  }
}

pub fn points_for(flight: Flight, was: Size?, stand: Size) -> Points {
  claim every g in 0..goal_count { result[g] == earned(flight, was, stand, g) }

  [1, u8(Int(was is not none)), u8(Int(was == stand)), preference_points(flight, stand)]
}

// `before` has each flight's stand in the plan that's being repaired. A first plan has none.
pub fn Problem.new(airport: Airport, flights: [Flight], before: [Size?]) -> Problem {
  require before.size == flights.size

  kinds = restricted_aircraft(airport, flights)
  var choices = List<Choice>(), choices_of = List<List<Size>>()
  for f, flight in flights {
    kind = kinds.find(flight.aircraft).map(at => at + 1) else 0
    var own = List<Size>()
    for s, stand in airport.stands {
      if not stand.fits(flight) { continue }
      own.push(choices.size)
      points = points_for(flight, before[f], s)
      choices.push(Choice { flight: f, stand: s, hold: stand.hold(flight), kind, points })
    }

    choices_of.push(own)
  }

  incompatible = List.filled_by(kinds.size + 1, a => List.filled_by(kinds.size + 1, b => {
    a > 0 and b > 0 and airport.are_incompatible(kinds[a - 1], kinds[b - 1])
  }))

  Problem {
    choices,
    choices_of,
    neighbors: mutual_neighbors(airport),
    rivalries: rivalries(incompatible),
    incompatible,
    weights: if before.any(stand => stand is not none) { repair_weights } else { planning_weights },
  }
}

// This renumbers the choices, so a Board from before it no longer applies.
pub fn Problem.keep_only(edit self, is_kept: [Bool]) {
  for edit ids in @choices_of { ids.clear() }
  for old_id, choice in replace(edit @choices, []) {
    if not is_kept[old_id] { continue }
    @choices_of[choice.flight].push(@choices.size)
    @choices.push(choice)
  }
}

fn restricted_aircraft(airport: Airport, flights: [Flight]) -> List<Text> {
  var named = Set<Text>()
  for (one, other) in airport.incompatible { named.extend([one, other]) }
  Set.of(flights.map(flight => flight.aircraft)).intersection(named).keys()
}

fn mutual_neighbors(airport: Airport) -> List<List<Size>> {
  var neighbors = List.filled(airport.stands.size, List<Size>())
  for s, stand in airport.stands {
    for t in stand.neighbors {
      if s == t { continue }
      neighbors[s].push_unique(t)
      neighbors[t].push_unique(s)
    }
  }

  neighbors
}

// The points for a goal if each flight had the airport to itself. No plan has more.
pub fn Problem.ceiling(self, goal: Goal) -> Int { @ceiling_among(goal, _ => true) }

pub fn Problem.ceilings(self) -> Score {
  [@ceiling(:placed), @ceiling(:retained), @ceiling(:unmoved), @ceiling(:preferred)]
}

pub fn Problem.ceiling_among(self, goal: Goal, is_open: fn(Size) -> Bool) -> Int {
  var total = 0
  for ids in @choices_of {
    var most = 0
    for id in ids {
      if is_open(id) { most = max(most, @choices[id].points[Int(goal)]) }
    }

    total += most
  }

  total
}

// Pairs each kind's rivals with all the kinds that can't be beside any of them.
fn rivalries(incompatible: [List<Bool>]) -> List<(List<Bool>, List<Bool>)> {
  var found = List<(List<Bool>, List<Bool>)>()
  for rivals in incompatible {
    if not rivals.has(true) { continue }
    allies = incompatible.map(row => every k in 0..row.size { row[k] or not rivals[k] })
    found.push_unique((allies, rivals))
    found.push_unique((rivals, allies))
  }

  found
}

// Scales the weights so that a point in this goal weighs 1.
pub fn Problem.weights_for(self, goal: Goal) -> Weights {
  var scaled = copy @weights
  for edit weight in scaled { weight /= @weights[Int(goal)] }
  scaled
}

pub inline fn worth(points: Points, per_point: Weights) -> F64 {
  var total = 0.0
  for g in 0..goal_count { total += per_point[g] * F64(points[g]) }
  total
}
