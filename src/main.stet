// The command line and the files. The other modules use no ports.
import cli
import io
import system
import ./input
import ./plan
import ./report
import ./saved
import ./sheet { Mistake }
import ./solve { Effort, Solution }

// Assigns arriving aircraft to parking stands.
// FOLDER has stands.csv, incompatible.csv and flights.csv.
data Options {
  effort: Effort = 10,  // how long to search, if no plan is proven best
  out: cli.File?,       // save the plan there, as CSV
  command: Command,
}

type Command =
  | plan(folder: cli.File)  // make a plan

Options is cli.Cli {
  effort as "--effort N", out as "-o --out FILE", command as "COMMAND"
}

table Exit    | code: u8 {
  all_placed  | 0
  some_left   | 1
  bad_input   | 2
  output_lost | 3
}

fn make_plan(options: Options) -> Solution {
  claim if succeeds { plan.is_full(result.plan) }

  :plan(folder) = options.command
  out = options.out?.path()
  stands = read("{folder.path()}/stands.csv", out)
  airport = input.read_airport(stands, read("{folder.path()}/incompatible.csv", out))
  flights = input.read_flights(read("{folder.path()}/flights.csv", out), airport.stands)
  solve.solve(airport, flights, options.effort)
}

type OutIsAnInput {}

// Reads an input, unless saving to `out` would overwrite it.
fn read(path: Path, out: Path?) -> Text {
  text = io.read_text(path)
  if out is some(target) and io.is_same_file(path, target) { fail OutIsAnInput {} }
  text
}

fn stop(exit: Exit, message: Str) -> u8 {
  io.report(exit.code, "stands: {system.unquoted_line(message)}")
}

fn main() -> u8 {
  options = cli.read<Options>("stands") catch e { return cli.report(e) }
  solution = make_plan(options) catch e {
    return match e {
      Mistake(m) => stop(:bad_input, "{m.file}, line {m.line}: {m.message}")
      io.Error(problem) => stop(:bad_input, problem.unquoted())
      OutIsAnInput(_) => stop(:bad_input, "--out would overwrite one of the inputs")
    }
  }

  if options.out is some(file) {
    io.save(file.path(), saved.write(solution.plan)) catch e {
      return stop(:output_lost, "the plan wasn't saved: {e.unquoted()}")
    }
  }

  io.with_stdout(add => add(report.report(solution))) catch e {
    return stop(:output_lost, "the report is incomplete: {e.unquoted()}")
  }

  if solution.plan.stand_of.has(none) { Exit.some_left.code } else { Exit.all_placed.code }
}
