// The command line and the files. The other modules use no ports.
import cli
import io
import system
import ./airport { Airport, Flight }
import ./clock { Minute }
import ./delays
import ./input
import ./now_limit { FarNow, check_now, is_near, max_hours_away }
import ./report
import ./saved
import ./search { Effort }
import ./sheet { Mistake }
import ./solve

// Assigns arriving aircraft to parking stands.
// FOLDER has stands.csv, incompatible.csv and flights.csv, and may have restrictions.csv.
data Options {
  effort: Effort = 10,  // how long to search, if no plan is proven best
  out: cli.File?,       // save the plan there, as CSV
  command: Command,
}

type Command =
  // make a plan
  | plan(folder: cli.File)
  // repair a saved plan after delays
  | replan(folder: cli.File, plan: cli.File, delays: cli.File, Repair)

data Repair {
  now: Time?,  // keep aircraft that have arrived by then on their stands, as in 2027-01-06T08:30
}

type Time = Text where clock.parse(it) is not none, "should be a time such as 2027-01-06T08:30"

Repair is cli.Cli { now as "--now TIME" }

Options is cli.Cli {
  effort as "--effort N", out as "-o --out FILE", command as "COMMAND"
}

table Exit     | code: u8 {
  all_well     | 0
  needs_action | 1
  bad_input    | 2
  output_lost  | 3
}

data Job {
  airport: Airport,
  flights: List<Flight>,
  before: List<Size?>? = none,
  now: Minute? = none,
}

fn read_job(command: Command, out: Path?) -> Job {
  // A repair starts from the saved stands, and its flights carry each saved and each new delay.
  // - Splitting a file into rows and cells is only tested.
  claim if succeeds and command is :replan(_, _, _, _) {
    last read_folder returned day
      and last saved.parse returned saved_rows
      and last delays.parse returned new_rows
      and delays.carries(result.flights, day.flights, saved_rows + new_rows)
      and result.before is some(stand_of)
      and saved.has_saved_stands(stand_of, day.flights, result.airport.stands, saved_rows)
  }

  // Every job has the folder's limits, and only a repair has anything added to it.
  claim if succeeds {
    last read_folder returned day and identical(result.airport, day.airport) and match command {
      :plan(_) => result.flights == day.flights and result.before is none and result.now is none
      :replan(_, _, _, repair) => if repair.now is some(time) {
        last clock.parse(time) returned minute and result.now == minute
      } else {
        result.now is none
      }
    }
  }

  claim if succeeds and result.now is some(now) { is_near(now, result.flights) }

  match command {
    :plan(folder) => read_folder(folder.path(), out)
    :replan(folder, plan_file, delays_file, repair) => {
      var job = read_folder(folder.path(), out)
      old_plan = saved.parse(plan_file.text(), read(plan_file.path(), out))
      job.before = saved.read_stands(job.flights, job.airport.stands, old_plan)
      delays.apply(edit job.flights, old_plan)

      new_delays = delays.parse(delays_file.text(), read(delays_file.path(), out))
      delays.apply(edit job.flights, new_delays)

      if repair.now is some(time) {
        now = clock.parse(time) else panic("a Time can be read")
        check_now(now, job.flights)
        job.now = now
      }

      job
    }
  }
}

fn read_folder(folder: Path, out: Path?) -> Job {
  claim if succeeds { input.has_unique_names(result.flights) }
  claim if succeeds { result.before is none and result.now is none }
  claim if succeeds {
    last input.read_airport returned limits
      and last input.read_flights returned listed
      and identical(result.airport, limits)
      and result.flights == listed
  }

  // A restrictions.csv that's there is never passed over, even if it's a broken link.
  claim before input.read_airport(_, _, text) {
    last io.exists returned is_there and is_there == (text is not none)
  }

  stands = read("{folder}/stands.csv", out)
  incompatible = read("{folder}/incompatible.csv", out)
  restrictions = read_if_there("{folder}/restrictions.csv", out)
  airport = input.read_airport(stands, incompatible, restrictions)
  flights = input.read_flights(read("{folder}/flights.csv", out), airport.stands)
  Job { airport, flights }
}

type OutIsAnInput {}

// Reads an input, unless saving to `out` would overwrite it.
fn read(path: Path, out: Path?) -> Text {
  text = io.read_text(path)
  if out is some(target) and io.is_same_file(path, target) { fail OutIsAnInput {} }
  text
}

fn read_if_there(path: Path, out: Path?) -> Text? {
  if io.exists(path) { read(path, out) } else { none }
}

fn far_now_text(far: FarNow) -> Text {
  limit = match far {
    :before_first(arrival) => "before the first arrival, at {clock.format(arrival)}"
    :after_last(departure) => "after the last departure, at {clock.format(departure)}"
  }

  "--now is more than {max_hours_away} hours {limit}"
}

fn stop(exit: Exit, message: Str) -> u8 {
  io.report(exit.code, "stands: {system.unquoted_line(message)}")
}

fn main() -> u8 {
  // The job that was read is the one that's solved, and its solution is what's saved and reported.
  claim before solve.solve(airport, flights, stand_of, now, _) {
    last read_job returned asked
      and identical(airport, asked.airport)
      and flights == asked.flights
      and now == asked.now
      and if asked.before is some(saved_stands) {
        stand_of == saved_stands
      } else {
        every stand in stand_of { stand is none }
      }
  }

  // A --now that's far from the delayed flights is never planned with.
  claim before solve.solve(_, flights, _, now, _) {
    if now is some(time) { is_near(time, flights) }
  }

  claim before saved.write(plan) {
    last solve.solve returned found and identical(plan, found.plan)
  }

  claim before report.report(shown, _) {
    last solve.solve returned found and identical(shown, found)
  }

  // Once there's a plan, a script that sees exit code 0 can rely on every flight having a stand,
  // and on none being left on a barred one.
  claim if result == 0 and last solve.solve(_, _, _, now, _) returned found {
    solve.is_all_well(found.plan, now)
  }

  options = cli.read<Options>("stands") catch e { return cli.report(e) }
  job = read_job(options.command, options.out?.path()) catch e {
    return match e {
      Mistake(m) => stop(:bad_input, "{m.file}, line {m.line}: {m.message}")
      io.Error(problem) => stop(:bad_input, problem.unquoted())
      OutIsAnInput(_) => stop(:bad_input, "--out would overwrite one of the inputs")
      FarNow(far) => stop(:bad_input, far_now_text(far))
    }
  }

  before = job.before else List<Size?>.filled(job.flights.size, none)
  solution = solve.solve(job.airport, job.flights, before, job.now, options.effort)
  if options.out is some(file) {
    io.save(file.path(), saved.write(solution.plan)) catch e {
      return stop(:output_lost, "the plan wasn't saved: {e.unquoted()}")
    }
  }

  io.with_stdout(add => add(report.report(solution, job.before))) catch e {
    return stop(:output_lost, "the report is incomplete: {e.unquoted()}")
  }

  if solve.needs_action(solution.plan, job.now) {
    Exit.needs_action.code
  } else {
    Exit.all_well.code
  }
}
