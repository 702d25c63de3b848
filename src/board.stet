// A plan in the making, laid out so that the search can quickly see what's in a choice's way.
import ./airport { Hold }
import ./problem { Choice, Problem, Score, goal_count }

data Stay { hold: Hold, flight: Size, group: Size }

pub type Board {
  pub readonly chosen: List<Size?>,  // the choice that each flight has
  pub readonly score: Score = [0; goal_count],
  stays: List<List<Stay>>,  // for each stand, in order of time
}

pub fn Board.new(problem: Problem) -> Board {
  Board {
    chosen: List<Size?>.filled(problem.choices_of.size, none),
    stays: List.filled(problem.neighbors.size, List<Stay>()),
  }
}

// Calls `visit` with each other flight that would have to leave for this choice to be made.
pub inline fn Board.each_blocker(self, problem: Problem, choice: Choice, visit: fn(Size)) {
  @each_stay(choice.stand, choice, stay => visit(stay.flight))
  if choice.group == 0 { return }
  for neighbor in problem.neighbors[choice.stand] {
    @each_stay(neighbor, choice, stay => {
      if problem.incompatible[choice.group][stay.group] { visit(stay.flight) }
    })
  }
}

inline fn Board.each_stay(self, stand: Size, during: Choice, visit: fn(Stay)) {
  for stay in @stays[stand][@first_ending_after(stand, during.hold.from)..] {
    if stay.hold.from >= during.hold.until { break }
    if stay.flight != during.flight { visit(stay) }
  }
}

fn Board.first_ending_after(self, stand: Size, minute: Int) -> Size {
  @stays[stand].partition_point(stay => stay.hold.until <= minute)
}

pub fn Board.is_free(self, problem: Problem, choice: Choice) -> Bool {
  var is_free = true
  @each_blocker(problem, choice, _ => is_free = false)
  is_free
}

// Gives a flight a choice that's free, or takes its stand away.
pub fn Board.set(edit self, problem: Problem, flight: Size, chosen: Size?) {
  if @chosen[flight] is some(id) {
    choice = problem.choices[id]
    _ = @stays[choice.stand].remove(@first_ending_after(choice.stand, choice.hold.from))
    for goal, points in choice.points { @score[goal] -= points }
  }

  @chosen[flight] = chosen
  if chosen is some(id) {
    choice = problem.choices[id]
    at = @first_ending_after(choice.stand, choice.hold.from)
    @stays[choice.stand].insert(at, Stay { hold: choice.hold, flight, group: choice.group })
    for goal, points in choice.points { @score[goal] += points }
  }
}

// Makes each of these choices in turn, if it's free and its flight has no stand yet.
pub fn Board.take_free(edit self, problem: Problem, ids: [Size]) {
  for id in ids {
    choice = problem.choices[id]
    if @chosen[choice.flight] is none and @is_free(problem, choice) {
      @set(problem, choice.flight, id)
    }
  }
}

// Moves flights to better choices that are free, until there are none.
pub fn Board.take_better(edit self, problem: Problem) {
  loop {
    before = @score
    for id, choice in problem.choices {
      is_better = if @chosen[choice.flight] is some(current) {
        choice.points > problem.choices[current].points
      } else {
        true
      }

      if is_better and @is_free(problem, choice) { @set(problem, choice.flight, id) }
    }

    if @score == before { return }
  }
}
