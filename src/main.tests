// These tests, and those in commands/, run the real main on a simulated machine. Each describes its
// files in a Day, and passes that to `with_day`.
import server/scenarios { CommandResult, run_command, write_file }

pub const stands_header = "stand,max_wingspan,tow_on,tow_off,neighbors"
pub const pairs_header = "aircraft,beside"
pub const flights_header = "flight,aircraft,wingspan,arrives,departs,preferred"
pub const restrictions_header = "stand,from,until,only,reason"
pub const saved_header = "flight,stand,arrival_delay,departure_delay"  // all that a repair reads
pub const whole_saved_header = "flight,stand,arrives,departs,arrival_delay,departure_delay"

// The whole text of each file. One that's none isn't there.
pub data Day {
  stands: Text,
  incompatible: Text = pairs_header,
  flights: Text,
  restrictions: Text? = none,
  saved: Text? = none,
}

// Runs a test's commands on a machine that has the saved plan in plan.csv, and the other files in
// the folder "day".
pub fn with_day(day: Day, scene: fn()) {
  var files: List<(Str, [u8])> = [
    ("day/stands.csv", day.stands),
    ("day/incompatible.csv", day.incompatible),
    ("day/flights.csv", day.flights),
  ]
  if day.restrictions is some(text) { files.push(("day/restrictions.csv", text)) }
  if day.saved is some(text) { files.push(("plan.csv", text)) }
  scenarios.run(main, autostart: false, files: files, scene)
}

// Repairs plan.csv after these rows of delays.
pub fn replan(delays: Str, options: Str = "") -> CommandResult {
  write_file("delays.csv", "flight,arrival_delay,departure_delay\n{delays}")
  run_command("replan day plan.csv delays.csv {options}".trim())
}

pub fn refusal(message: Str) -> CommandResult {
  CommandResult { exit_code: 2, stderr: "stands: {message}\n" }
}

// Days that the tests of several subjects use.
pub const three_flights = Day {
  stands: """
    {stands_header}
    A,80,10,5,B
    B,65,10,5,
    C,36,0,0,
    """,
  incompatible: """
    {pairs_header}
    A388,B77W
    """,
  flights: """
    {flights_header}
    BIG,A388,79.75,2027-01-06 08:00,2027-01-06 10:00,A
    SMALL,A320,35.8,2027-01-06 08:30,2027-01-06 09:30,B C
    WIDE,B77W,64.8,2027-01-06 10:15,2027-01-06 12:00,A B
    """,
}

// F2 follows F1 on A with no minute to spare.
pub const tight_turnaround = Day {
  stands: """
    {stands_header}
    A,36.00,10,10,
    B,36.00,10,10,
    """,
  flights: """
    {flights_header}
    F1,A320,35.80,2027-01-06 08:00,2027-01-06 09:00,A
    F2,A320,35.80,2027-01-06 09:20,2027-01-06 12:00,A
    F3,A320,35.80,2027-01-06 11:30,2027-01-06 12:30,B
    """,
  saved: """
    {saved_header}
    F1,A,0,0
    F2,A,0,0
    F3,B,0,0
    """,
}

// Both are saved on A, and KL1 would also take B.
pub const two_on_one_stand = Day {
  stands: """
    {stands_header}
    A,80.00,10,5,
    B,80.00,10,5,
    """,
  flights: """
    {flights_header}
    KL1,A320,35.80,2027-01-06 09:00,2027-01-06 10:00,A B
    LH2,A320,35.80,2027-01-06 10:20,2027-01-06 11:30,A
    """,
  saved: """
    {whole_saved_header}
    KL1,A,2027-01-06 09:00,2027-01-06 10:00,0,0
    LH2,A,2027-01-06 10:20,2027-01-06 11:30,0,0
    """,
}

const stands = """
  stand,max_wingspan,tow_on,tow_off,neighbors
  A,80,10,5,B
  B,65,10,5,
  C,36,0,0,
  """

const flights = """
  flight,aircraft,wingspan,arrives,departs,preferred
  BIG,A388,79.75,2027-01-06 08:00,2027-01-06 10:00,A
  SMALL,A320,35.8,2027-01-06 08:30,2027-01-06 09:30,B C
  WIDE,B77W,64.8,2027-01-06 10:15,2027-01-06 12:00,A B
  """

// Runs a test's commands on a machine that has those files in the folder "day".
fn with_tool(scene: fn()) {
  files: List<(Str, [u8])> = [
    ("day/stands.csv", stands),
    ("day/incompatible.csv", "aircraft,beside\nA388,B77W\n"),
    ("day/flights.csv", flights),
  ]
  scenarios.run(main, autostart: false, files: files, scene)
}

// Replaces the day's files with these rows, and saves a plan that gives each flight the one stand
// that it prefers.
fn write_day(stand_rows: [Str], pair_rows: [Str], flight_rows: [Str]) {
  write_file("day/stands.csv", "{stands.lines()[0]}\n{stand_rows.join("\n")}")
  write_file("day/incompatible.csv", "aircraft,beside\n{pair_rows.join("\n")}")
  write_file("day/flights.csv", "{flights.lines()[0]}\n{flight_rows.join("\n")}")
  saved_rows = flight_rows.map(row => "{row.cut(',').0},{row.cut_last(',').1 else ""},0,0")
  write_file("plan.csv", "flight,stand,arrival_delay,departure_delay\n{saved_rows.join("\n")}")
}

fn write_restrictions(rows: [Str]) {
  write_file("day/restrictions.csv", "stand,from,until,only,reason\n{rows.join("\n")}")
}

// Replaces the day's flights with these rows, which end with their traffic.
fn write_traffic(flight_rows: [Str]) {
  write_file("day/flights.csv", "{flights.lines()[0]},traffic\n{flight_rows.join("\n")}")
}

// Replaces the day's flights with these rows, which end with their traffic and their fixed stands.
fn write_fixed(flight_rows: [Str]) {
  write_file("day/flights.csv", "{flights.lines()[0]},traffic,fixed\n{flight_rows.join("\n")}")
}

fn write_saved(rows: [Str]) {
  header = "flight,stand,arrives,departs,arrival_delay,departure_delay"
  write_file("plan.csv", "{header}\n{rows.join("\n")}")
}

test "a parked aircraft isn't moved by its own fix or another's, and the report says so"
    with scenarios {
  with_tool(() => {
    write_day(["A,65.00,10,5,", "B,65.00,10,5,"], [], [])
    write_fixed([
      "GOV1,A320,35.80,2027-01-06 08:00,2027-01-06 11:00,,,A",
      "MED2,A320,35.80,2027-01-06 10:00,2027-01-06 12:00,,,B",
    ])
    write_saved([
      "GOV1,B,2027-01-06 08:00,2027-01-06 11:00,0,0",
      "MED2,A,2027-01-06 10:00,2027-01-06 12:00,0,0",
    ])
    expect replan("", "--now 2027-01-06T07:59").stdout.contains("on their stands: 2 of 2.\n")
    expect replan("", "--now 2027-01-06T10:00").exit_code == 0
    expect replan("", "--now 2027-01-06T08:00") == CommandResult {
      exit_code: 1,
      stdout: """
        Placed 1 of 2 flights.
        Preference points: 0 (0 on a first choice, 0 on another preferred stand).
        Fixed flights on their stands: 0 of 2.
        Changes: 0 moved to another stand, 1 lost a stand.
        GOV1 keeps B, though it's fixed to A.
        This plan is proven best.

        Flight  Aircraft  Arrives           Departs           Stand   Was  Delay (in/out)
        GOV1    A320      2027-01-06 08:00  2027-01-06 11:00  B
        MED2    A320      2027-01-06 10:00  2027-01-06 12:00  (none)  A

        MED2 (A320, 35.80 m, 2027-01-06 10:00 to 12:00) can't be placed:
          A: the flight is fixed to B
          B: taken by GOV1 from 08:00 to 11:00

        """,
    }
  })
}

const two_alike_stands: [Str] = ["A,80.00,10,5,", "B,80.00,10,5,"]

test "an aircraft that's still waiting gives way to a fixed flight" with scenarios {
  with_tool(() => {
    write_day(two_alike_stands, [], [])
    write_fixed([
      "KL1,A320,35.80,2027-01-06 09:00,2027-01-06 10:00,,,",
      "LH2,A320,35.80,2027-01-06 10:15,2027-01-06 11:30,,,",
      "MED3,A320,35.80,2027-01-06 11:00,2027-01-06 12:00,,,A",
    ])
    write_saved([
      "KL1,A,2027-01-06 09:00,2027-01-06 10:00,0,0",
      "LH2,A,2027-01-06 10:15,2027-01-06 11:30,0,0",
      "MED3,,2027-01-06 11:00,2027-01-06 12:00,0,0",
    ])
    expect replan("KL1,0,18", "--now 2027-01-06T10:20") == CommandResult {
      stdout: """
        Placed 3 of 3 flights.
        Preference points: 0 (0 on a first choice, 0 on another preferred stand).
        Fixed flights on their stands: 1 of 1.
        Changes: 1 moved to another stand, 0 lost a stand.
        LH2 is taken to wait 18 min for A.
        LH2 has arrived, but can't keep A.
        This plan is proven best.

        Flight  Aircraft  Arrives           Departs           Stand  Was     Delay (in/out)
        KL1     A320      2027-01-06 09:00  2027-01-06 10:18  A              0/18 min
        LH2     A320      2027-01-06 10:33  2027-01-06 11:30  B      A       18/0 min
        MED3    A320      2027-01-06 11:00  2027-01-06 12:00  A      (none)

        """,
    }
  })
}

test "one that's still waiting goes to its own fixed stand, but one that has parked stays"
    with scenarios {
  with_tool(() => {
    write_day(two_alike_stands + ["C,80.00,10,5,"], [], [])
    write_fixed([
      "KL1,A320,35.80,2027-01-06 09:00,2027-01-06 10:00,,,",
      "LH2,A320,35.80,2027-01-06 10:15,2027-01-06 11:30,,,C",
      "AF4,A320,35.80,2027-01-06 09:05,2027-01-06 10:00,,,",
      "SQ5,A320,35.80,2027-01-06 10:16,2027-01-06 11:30,,,",
      "MED6,A320,35.80,2027-01-06 11:00,2027-01-06 12:00,,,B",
    ])
    write_saved([
      "KL1,A,2027-01-06 09:00,2027-01-06 10:00,0,0",
      "LH2,A,2027-01-06 10:15,2027-01-06 11:30,0,0",
      "AF4,B,2027-01-06 09:05,2027-01-06 10:00,0,0",
      "SQ5,B,2027-01-06 10:16,2027-01-06 11:30,0,0",
      "MED6,,2027-01-06 11:00,2027-01-06 12:00,0,0",
    ])
    expect replan("KL1,0,18\nAF4,0,5", "--now 2027-01-06T10:20") == CommandResult {
      exit_code: 1,
      stdout: """
        Placed 4 of 5 flights.
        Preference points: 0 (0 on a first choice, 0 on another preferred stand).
        Fixed flights on their stands: 1 of 2.
        Changes: 1 moved to another stand, 0 lost a stand.
        SQ5 is taken to wait 4 min for B.
        LH2 is taken to wait 18 min for A.
        LH2 has arrived, but can't keep A.
        This plan is proven best.

        Flight  Aircraft  Arrives           Departs           Stand   Was  Delay (in/out)
        KL1     A320      2027-01-06 09:00  2027-01-06 10:18  A            0/18 min
        AF4     A320      2027-01-06 09:05  2027-01-06 10:05  B            0/5 min
        SQ5     A320      2027-01-06 10:20  2027-01-06 11:30  B            4/0 min
        LH2     A320      2027-01-06 10:33  2027-01-06 11:30  C       A    18/0 min
        MED6    A320      2027-01-06 11:00  2027-01-06 12:00  (none)

        MED6 (A320, 35.80 m, 2027-01-06 11:00 to 12:00) can't be placed:
          A, C: the flight is fixed to B
          B: taken by SQ5 from 10:20 to 11:30

        """,
    }
  })
}

// KL1 leaves A late, so at 10:20 LH2 is waiting for it until 10:33. A and B are neighbors.
fn replan_with_waiting(own_fix: Str, third_flight: Str) -> CommandResult {
  write_day(["A,80,10,5,B", "B,65,10,5,", "C,36,10,5,"], ["A320,B77W"], [])
  write_fixed([
    "KL1,E190,28.72,2027-01-06 09:00,2027-01-06 10:00,,,",
    "LH2,A320,35.80,2027-01-06 10:15,2027-01-06 11:30,,,{own_fix}",
    third_flight,
  ])
  write_saved(["KL1,A,,,0,0", "LH2,A,,,0,0"])
  replan("KL1,0,18", "--now 2027-01-06T10:20")
}

test "a waiting aircraft gives way to a fixed neighbor, by its times after the wait"
    with scenarios {
  with_tool(() => {
    late = replan_with_waiting("", "GOV3,B77W,64.80,2027-01-06 09:30,2027-01-06 10:19,,,B")
    expect late.exit_code == 0
      and late.stdout.contains("for A.\nLH2 has arrived, but can't keep A.")
    expect late.stdout.contains("2027-01-06 10:33  2027-01-06 11:30  C      A")

    // It's still held to A, so even a closure doesn't move it.
    write_restrictions(["A,2027-01-06 11:00,,,"])
    clear = replan_with_waiting("", "GOV3,B77W,64.80,2027-01-06 09:30,2027-01-06 10:18,,,B")
    expect clear.exit_code == 1 and clear.stdout.contains("for A.\nLH2 keeps A, though it's closed")
  })
}

test "one that's no longer held may still get its saved stand, unless that's barred"
    with scenarios {
  with_tool(() => {
    too_wide = "GOV3,B77W,79.75,2027-01-06 11:00,2027-01-06 12:00,,,B"
    expect replan_with_waiting("", too_wide).stdout.contains(
      "0 moved to another stand, 0 lost a stand.\nLH2 is taken to wait 18 min for A.\nThis"
    )

    write_restrictions(["A,2027-01-06 11:00,,,"])
    expect replan_with_waiting("", too_wide).stdout.contains(
      "1 moved to another stand, 0 lost a stand.\nLH2 is taken to wait 18 min for A.\nLH2 has"
    )
  })
}

test "one that's no longer held may be left out, and still keeps its wait" with scenarios {
  with_tool(() => {
    write_restrictions(["C,,,,"])
    run = replan_with_waiting("C", "")
    expect run.exit_code == 1
      and run.stdout.lines()[4..8] == [
        "Changes: 0 moved to another stand, 1 lost a stand.",
        "LH2 is taken to wait 18 min for A.",
        "LH2 has arrived, but can't keep A.",
        "This plan is proven best.",
      ]
    expect run.stdout.contains("LH2 (A320, 35.80 m, 2027-01-06 10:33 to 11:30) can't be placed")
  })
}
