import ./airport { Airport, Stand }
import ./model
import ./samples { stay }
import ./solve

test "a verdict is true however soon the search stops" {
  day = model.random_day(each(0..60), 3, 8)
  best = day.best_score()
  for budget in [0, 2000, 6000] {
    (board, ceilings) = search(Problem.new(day.airport, day.flights, day.before), budget)
    if judge(board.score, ceilings) is :unproven(goal, gap) {
      g = Int(goal)
      expect board.score[..g] == best[..g] and gap > 0 and best[g] <= board.score[g] + gap
    } else {
      expect board.score == best
    }
  }
}

test "a dive keeps one of two fixed flights that clash, however many others could use the stand" {
  airport = Airport { stands: ["A", "B"].map(name => Stand { name, max_wingspan: 36 }) }
  long = stay(0, 999, fixed: 0)
  flights = [long, long] + List.filled_by(60, f => stay(10 * f, 10 * f + 20))
  problem = Problem.new(airport, flights, List<Size?>.filled(flights.size, none))
  expect dive.dive(problem, 200).score[..2] == [0, 60]
  expect dive_with_fixes(problem, 200, first_board(problem)).score[..2] == [1, 31]
}

test "the plan by hand takes the flights by arrival, and gives each the first open stand" (
  seed: u16,
) {
  day = model.restricted_day(seed, 5, 20, :first_plan)
  problem = solve.narrowed_problem(day)
  chosen = by_hand(problem, day.flights).chosen
  expect chosen.map(id => id.map(made => problem.choices[made].stand)) == day.by_hand()
}
