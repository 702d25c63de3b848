// Improves a plan by simulated annealing. Each move is a chain: one flight takes a stand, the
// flights that it evicts take others, and so on. This finds good plans, but proves nothing.
import random
import ./board { Board }
import ./problem { Goal, Problem, worth }

const max_chain = 12  // the most flights that one move can place

// In points of the goal that's being improved.
const first_temperature = 0.3
const last_temperature = 0.08
const eviction_cost = 0.25  // for each change so far, so that a long chain looks for a free stand
const noise = 1.0

type Annealer {
  board: Board,
  rng: random.Rng,
  weights: List<F64>,       // for each choice
  least_weight: List<F64>,  // for each flight, among its choices
  most_weight: List<F64>,
  undo: List<(Size, Size?)> = [],  // each flight that this move has changed, and its old choice
  evicted: List<Size> = [],
  placed_in_move: List<Int>,  // for each flight
  move: Int = 0,
  change: F64 = 0,  // what this move has gained so far
  work: Int = 0,
}

// Replaces `best` with any better plan that it finds. It stops once `goal` reaches `ceiling`, or it
// has looked at about `budget` choices.
pub fn improve(problem: Problem, edit best: Board, goal: Goal, ceiling: Int, budget: Int) {
  if best.score[Int(goal)] >= ceiling { return }
  var annealer = Annealer.new(problem, best, goal, seed: budget)
  while annealer.work < budget and best.score[Int(goal)] < ceiling {
    progress = F64(annealer.work) / F64(budget)
    annealer.try_move(
      problem,
      first_temperature + progress * (last_temperature - first_temperature),
    )
    if annealer.board.score > best.score { best = copy annealer.board }
  }
}

fn Annealer.new(problem: Problem, take board: Board, goal: Goal, seed: Int) -> Annealer {
  per_point = problem.weights_for(goal)
  weights = problem.choices.map(choice => worth(choice.points, per_point))

  // A flight that fits no stand has no weight to gain or lose.
  least_weight = problem.choices_of.map(ids => ids.map(id => weights[id]).min() else 0.0)
  most_weight = problem.choices_of.map(ids => ids.map(id => weights[id]).max() else 0.0)
  placed_in_move = List.filled(problem.choices_of.size, -1)
  Annealer { board, rng: random.new(seed), weights, least_weight, most_weight, placed_in_move }
}

fn Annealer.weight(self, chosen: Size?) -> F64 {
  if chosen is some(id) { @weights[id] } else { 0 }
}

fn Annealer.try_move(edit self, problem: Problem, temperature: F64) {
  @work += 1
  first = @rng.below(problem.choices_of.size)
  is_content = @weight(@board.chosen[first]) >= @most_weight[first]
  if is_content and not @rng.chance(0.05) { return }

  @move += 1
  @change = 0
  @undo.clear()
  @evicted.clear()
  @evicted.push(first)

  // Keep the start of the chain that gains most, unless it loses more than the temperature allows.
  var best_change = temperature * (1.0 - @rng.float()).ln(), kept = 0
  for _ in 0..max_chain {
    flight = @evicted.pop() else break
    @place(problem, @pick(problem, flight) else continue)
    if @change >= best_change { (best_change, kept) = (@change, @undo.size) }
    if @evicted.size > 3 { break }
  }

  for (flight, chosen) in reverse @undo[kept..] { @board.set(problem, flight, chosen) }
}

// Picks a new stand for a flight, leaning toward good ones that are cheap to clear. It never evicts
// a flight that this move has placed, so a chain can't go in circles.
fn Annealer.pick(edit self, problem: Problem, flight: Size) -> Size? {
  var picked: Size? = none, best_value = -F64.infinity()
  @work += problem.choices_of[flight].size
  for id in problem.choices_of[flight] {
    var value = @weights[id] + noise * @rng.float()
    if value <= best_value or @board.chosen[flight] == id { continue }
    choice = problem.choices[id]
    if choice.group != 0 { @work += problem.neighbors[choice.stand].size }
    @board.each_blocker(problem, choice, blocker => {
      value -= if @placed_in_move[blocker] == @move {
        F64.infinity()
      } else {
        eviction_cost * F64(@undo.size + 1)
          + @weight(@board.chosen[blocker])
          - @least_weight[blocker]
      }
    })

    if value > best_value { (picked, best_value) = (id, value) }
  }

  picked
}

fn Annealer.place(edit self, problem: Problem, id: Size) {
  choice = problem.choices[id]
  first_new = @evicted.size
  @board.each_blocker(problem, choice, blocker => @evicted.push(blocker))
  for at in first_new..@evicted.size { @set(problem, @evicted[at], none) }
  @set(problem, choice.flight, id)
  @placed_in_move[choice.flight] = @move
}

fn Annealer.set(edit self, problem: Problem, flight: Size, chosen: Size?) {
  @undo.push((flight, @board.chosen[flight]))
  @change += @weight(chosen) - @weight(@board.chosen[flight])
  @board.set(problem, flight, chosen)
}
