// The command line and the files. The other modules use no ports.
import cli
import io
import system
import ./input
import ./plan
import ./report
import ./sheet { Mistake }
import ./solve { Effort, Solution }

// Assigns arriving aircraft to parking stands.
// FOLDER has stands.csv, incompatible.csv and flights.csv.
data Options {
  effort: Effort = 10,  // how long to search, if no plan is proven best
  command: Command,
}

type Command =
  | plan(folder: cli.File)  // make a plan

Options is cli.Cli { effort as "--effort N", command as "COMMAND" }

table Exit    | code: u8 {
  all_placed  | 0
  some_left   | 1
  bad_input   | 2
  output_lost | 3
}

fn make_plan(folder: Path, effort: Effort) -> Solution {
  claim if succeeds { plan.is_full(result.plan) }

  stands = io.read_text("{folder}/stands.csv")
  airport = input.read_airport(stands, io.read_text("{folder}/incompatible.csv"))
  flights = input.read_flights(io.read_text("{folder}/flights.csv"), airport.stands)
  solve.solve(airport, flights, effort)
}

fn stop(exit: Exit, message: Str) -> u8 {
  io.report(exit.code, "stands: {system.unquoted_line(message)}")
}

fn main() -> u8 {
  options = cli.read<Options>("stands") catch e { return cli.report(e) }
  :plan(folder) = options.command
  made = make_plan(folder.path(), options.effort) catch e {
    return match e {
      Mistake(m) => stop(:bad_input, "{m.file}, line {m.line}: {m.message}")
      io.Error(problem) => stop(:bad_input, problem.unquoted())
    }
  }

  io.with_stdout(add => add(report.report(made))) catch e {
    return stop(:output_lost, "the report is incomplete: {e.unquoted()}")
  }

  if made.plan.stand_of.has(none) { Exit.some_left.code } else { Exit.all_placed.code }
}
