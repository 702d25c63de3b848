// How the tests in commands/ run the real main on a simulated machine. Each describes its files in
// a Day, and passes that to `with_day`.
import server/scenarios { CommandResult, run_command, write_file }

pub const stands_header = "stand,max_wingspan,tow_on,tow_off,neighbors"
pub const pairs_header = "aircraft,beside"
pub const flights_header = "flight,aircraft,wingspan,arrives,departs,preferred"
pub const restrictions_header = "stand,from,until,only,reason"
pub const saved_header = "flight,stand,arrival_delay,departure_delay"  // all that a repair reads
pub const whole_saved_header = "flight,stand,arrives,departs,arrival_delay,departure_delay"

// The whole text of each file. One that's none isn't there.
pub data Day {
  stands: Text,
  incompatible: Text = pairs_header,
  flights: Text,
  restrictions: Text? = none,
  saved: Text? = none,
}

// Runs a test's commands on a new machine that has the saved plan in plan.csv, and the other files
// in the folder "day".
pub fn with_day(day: Day, scene: fn()) {
  var files: List<(Str, [u8])> = [
    ("day/stands.csv", day.stands),
    ("day/incompatible.csv", day.incompatible),
    ("day/flights.csv", day.flights),
  ]
  if day.restrictions is some(text) { files.push(("day/restrictions.csv", text)) }
  if day.saved is some(text) { files.push(("plan.csv", text)) }
  scenarios.run(main, autostart: false, files: files, scene)
}

// Repairs plan.csv after these rows of delays.
pub fn replan(delays: Str, options: Str = "") -> CommandResult {
  write_file("delays.csv", "flight,arrival_delay,departure_delay\n{delays}")
  run_command("replan day plan.csv delays.csv {options}".trim())
}

pub fn refusal(message: Str) -> CommandResult {
  CommandResult { exit_code: 2, stderr: "stands: {message}\n" }
}

// Days that the tests of several subjects use.
pub const three_flights = Day {
  stands: """
    {stands_header}
    A,80,10,5,B
    B,65,10,5,
    C,36,0,0,
    """,
  incompatible: """
    {pairs_header}
    A388,B77W
    """,
  flights: """
    {flights_header}
    BIG,A388,79.75,2027-01-06 08:00,2027-01-06 10:00,A
    SMALL,A320,35.8,2027-01-06 08:30,2027-01-06 09:30,B C
    WIDE,B77W,64.8,2027-01-06 10:15,2027-01-06 12:00,A B
    """,
}

// F2 follows F1 on A with no minute to spare.
pub const tight_turnaround = Day {
  stands: """
    {stands_header}
    A,36.00,10,10,
    B,36.00,10,10,
    """,
  flights: """
    {flights_header}
    F1,A320,35.80,2027-01-06 08:00,2027-01-06 09:00,A
    F2,A320,35.80,2027-01-06 09:20,2027-01-06 12:00,A
    F3,A320,35.80,2027-01-06 11:30,2027-01-06 12:30,B
    """,
  saved: """
    {saved_header}
    F1,A,0,0
    F2,A,0,0
    F3,B,0,0
    """,
}

// Both are saved on A, and KL1 would also take B.
pub const two_on_one_stand = Day {
  stands: """
    {stands_header}
    A,80.00,10,5,
    B,80.00,10,5,
    """,
  flights: """
    {flights_header}
    KL1,A320,35.80,2027-01-06 09:00,2027-01-06 10:00,A B
    LH2,A320,35.80,2027-01-06 10:20,2027-01-06 11:30,A
    """,
  saved: """
    {whole_saved_header}
    KL1,A,2027-01-06 09:00,2027-01-06 10:00,0,0
    LH2,A,2027-01-06 10:20,2027-01-06 11:30,0,0
    """,
}
