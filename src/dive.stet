// Builds a plan by following a market: it makes the choices with the highest shares, lets the
// prices settle again, and repeats. On a large day, this is what finds the good plans.
import ./board { Board }
import ./market { Market }
import ./problem { Problem }

const steps = 40
const temperature = 0.1
const sure_share = 0.95

// With fewer rounds than this, the prices say nothing yet.
pub const min_rounds = 10

// It makes the `given` choices first, whatever their shares.
pub fn dive(problem: Problem, rounds: Int, given: [Size] = []) -> Board {
  var market = Market.new(problem, :preferred), board = Board.new(problem)
  var is_open = List.filled(problem.choices.size, true)
  if not given.is_empty() {
    board.take_free(problem, given)
    is_open = problem.choices.map(choice => board.is_free(problem, choice))
    market.open_only(problem, is_open)
  }

  market.settle(problem, market.hot(), temperature, rounds, none)
  loop {
    var undecided = List<Size>()
    for lane in market.lanes {
      for slot in lane {
        if board.chosen[slot.flight] == slot.id { continue }
        is_open[slot.id] =
          board.chosen[slot.flight] is none and board.is_free(problem, problem.choices[slot.id])
        if is_open[slot.id] { undecided.push(slot.id) }
      }
    }

    if undecided.is_empty() { return board }
    market.open_only(problem, is_open)
    market.settle(problem, temperature, temperature, rounds / 10 + 1, none)
    undecided.sort_by(id => -market.shares[id])
    sure = undecided.count(id => market.shares[id] > sure_share)
    batch = max(sure, problem.choices_of.size.ceil_div(steps))
    board.take_free(problem, undecided.first_items(batch))
  }
}
