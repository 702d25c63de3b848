// Searches for the best plan. The search only proposes stands, and a Plan checks each of them.
import arrays
import ./airport { Airport, Flight }
import ./anneal
import ./board { Board }
import ./plan { Plan, is_full }
import ./problem { Goal, Problem }

// `budget` limits the work on each goal. It counts steps and not time, so a run can be repeated.
pub fn solve(airport: Airport, flights: [Flight], budget: Int) -> Plan {
  claim is_full(result)
  claim identical(result.airport, airport) and result.flights == flights

  problem = Problem.new(airport, flights)
  var board = first_board(problem)
  for goal in Goal.all {
    anneal.improve(problem, edit board, goal, problem.ceiling(goal), budget)
  }

  var plan = Plan.new(airport, flights)
  for flight, chosen in board.chosen {
    id = chosen else continue
    if not plan.place(flight, problem.choices[id].stand) { panic("the search broke a limit") }
  }

  plan.fill()
  plan
}

// Makes the most valuable choices first. Among equals, it starts with those that end soonest, and
// with the flights that fit the fewest stands.
fn first_board(problem: Problem) -> Board {
  var ids = List<Size>.filled_by(problem.choices.size, id => id)
  ids.sort_by(id => {
    choice = problem.choices[id]
    (
      arrays.map(choice.points, p => -Int(p)),
      problem.choices_of[choice.flight].size,
      choice.hold.until,
    )
  })

  var board = Board.new(problem)
  board.take_free(problem, ids)
  board
}
