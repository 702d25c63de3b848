// Searches for the best plan. The search only proposes stands, and a Plan checks each of them.
import arrays
import ./airport { Airport, Flight }
import ./board { Board }
import ./plan { Plan, is_full }
import ./problem { Problem }

pub fn solve(airport: Airport, flights: [Flight]) -> Plan {
  claim is_full(result)
  claim identical(result.airport, airport) and result.flights == flights

  problem = Problem.new(airport, flights)
  board = first_board(problem)
  var plan = Plan.new(airport, flights)
  for flight, chosen in board.chosen {
    id = chosen else continue
    if not plan.place(flight, problem.choices[id].stand) { panic("the search broke a limit") }
  }

  plan.fill()
  plan
}

// Makes the most valuable choices first. Among equals, it starts with those that end soonest, and
// with the flights that fit the fewest stands.
fn first_board(problem: Problem) -> Board {
  var ids = List<Size>.filled_by(problem.choices.size, id => id)
  ids.sort_by(id => {
    choice = problem.choices[id]
    (
      arrays.map(choice.points, p => -Int(p)),
      problem.choices_of[choice.flight].size,
      choice.hold.until,
    )
  })

  var board = Board.new(problem)
  board.take_free(problem, ids)
  board
}
