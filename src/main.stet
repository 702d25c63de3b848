// The command line and the files. The other modules use no ports.
import cli
import io
import system
import ./airport { Airport, Flight }
import ./clock { Minute }
import ./delays
import ./input
import ./report
import ./saved
import ./sheet { Mistake }
import ./solve { Effort }

// Assigns arriving aircraft to parking stands.
// FOLDER has stands.csv, incompatible.csv and flights.csv.
data Options {
  effort: Effort = 10,  // how long to search, if no plan is proven best
  out: cli.File?,       // save the plan there, as CSV
  command: Command,
}

type Command =
  // make a plan
  | plan(folder: cli.File)
  // repair a saved plan after delays
  | replan(folder: cli.File, plan: cli.File, delays: cli.File, Repair)

data Repair {
  now: Time?,  // leave aircraft that have parked by then, as in 2027-01-06T08:30
}

type Time = Text where clock.parse(it) is not none, "should be a time such as 2027-01-06T08:30"

Repair is cli.Cli { now as "--now TIME" }

Options is cli.Cli {
  effort as "--effort N", out as "-o --out FILE", command as "COMMAND"
}

table Exit    | code: u8 {
  all_placed  | 0
  some_left   | 1
  bad_input   | 2
  output_lost | 3
}

data Job {
  airport: Airport,
  flights: List<Flight>,
  before: List<Size?>? = none,
  now: Minute? = none,
}

fn read_job(command: Command, out: Path?) -> Job {
  match command {
    :plan(folder) => read_folder(folder.path(), out)
    :replan(folder, plan_file, delays_file, repair) => {
      var job = read_folder(folder.path(), out)
      old_plan = read(plan_file.path(), out)
      job.before = saved.read(edit job.flights, job.airport.stands, plan_file.text(), old_plan)
      delays.apply_file(edit job.flights, delays_file.text(), read(delays_file.path(), out))
      if repair.now is some(time) { job.now = clock.parse(time) }
      job
    }
  }
}

fn read_folder(folder: Path, out: Path?) -> Job {
  stands = read("{folder}/stands.csv", out)
  airport = input.read_airport(stands, read("{folder}/incompatible.csv", out))
  flights = input.read_flights(read("{folder}/flights.csv", out), airport.stands)
  Job { airport, flights }
}

type OutIsAnInput {}

// Reads an input, unless saving to `out` would overwrite it.
fn read(path: Path, out: Path?) -> Text {
  text = io.read_text(path)
  if out is some(target) and io.is_same_file(path, target) { fail OutIsAnInput {} }
  text
}

fn stop(exit: Exit, message: Str) -> u8 {
  io.report(exit.code, "stands: {system.unquoted_line(message)}")
}

fn main() -> u8 {
  options = cli.read<Options>("stands") catch e { return cli.report(e) }
  job = read_job(options.command, options.out?.path()) catch e {
    return match e {
      Mistake(m) => stop(:bad_input, "{m.file}, line {m.line}: {m.message}")
      io.Error(problem) => stop(:bad_input, problem.unquoted())
      OutIsAnInput(_) => stop(:bad_input, "--out would overwrite one of the inputs")
    }
  }

  before = job.before else List<Size?>.filled(job.flights.size, none)
  solution = solve.solve(job.airport, job.flights, before, job.now, options.effort)
  if options.out is some(file) {
    io.save(file.path(), saved.write(solution.plan)) catch e {
      return stop(:output_lost, "the plan wasn't saved: {e.unquoted()}")
    }
  }

  io.with_stdout(add => add(report.report(solution, job.before))) catch e {
    return stop(:output_lost, "the report is incomplete: {e.unquoted()}")
  }

  if solution.plan.stand_of.has(none) { Exit.some_left.code } else { Exit.all_placed.code }
}
