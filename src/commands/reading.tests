// Reading the files: what's accepted, and what's refused.
import server/scenarios { CommandResult, read_file, run_command, write_file }
import ../main {
  Day, flights_header, pairs_header, refusal, replan, restrictions_header, stands_header,
  three_flights, two_on_one_stand, with_day,
}

test "bad input is refused, with its file and line" with scenarios {
  with_day(Day { ..three_flights, flights: three_flights.flights.replace("B C", "D") }, () => {
    expect run_command("plan night") == refusal("night/stands.csv: no such file or folder")
    expect run_command("plan day") == refusal("flights.csv, line 3: there's no stand called D")
  })
}

test "a character that can't be seen doesn't get an aircraft past its limits" with scenarios {
  lookalike = "TWIN,B77W\u{200b},64.8,2027-01-06 08:00,2027-01-06 10:00,B"
  with_day(Day { ..three_flights, flights: "{three_flights.flights}\n{lookalike}" }, () => {
    expect run_command("plan day")
      == refusal("flights.csv, line 5: aircraft should be in plain ASCII, but it has U+200B")
  })
}

const two_widebodies = Day {
  stands: """
    {stands_header}
    A,80.00,10,10,B
    B,65.00,10,10,
    """,
  incompatible: """
    {pairs_header}
    A388,A359
    """,
  flights: """
    {flights_header}
    EK1,A388,79.75,2027-01-06 08:00,2027-01-06 10:00,A
    SQ2,A359,64.75,2027-01-06 08:30,2027-01-06 10:30,B
    """,
}

test "a list of types in one cell is refused" with scenarios {
  with_day(Day { ..two_widebodies, incompatible: "{pairs_header}\nA388,B77W A359" }, () => {
    expect run_command("plan day --out new.csv") == refusal(
      "incompatible.csv, line 2: beside should have only letters, digits and hyphens, but it's B77W A359; each pair needs its own row"
    )
    expect read_file("new.csv") is none
  })
}

test "a limit under a blank heading is refused" with scenarios {
  incompatible = "{pairs_header},\nA388,A388,\nA388,B77W,A359\n"
  stands = "{stands_header},\nA,80,10,10,C,B\nB,65,10,10,,\nC,36,10,10,,\n"
  (day, place) = each(
    (Day { ..two_widebodies, incompatible }, "incompatible.csv, line 3: column 3"),
    (Day { ..two_widebodies, stands }, "stands.csv, line 2: column 6"),
  )
  with_day(day, () => {
    expect run_command("plan day --out new.csv")
      == refusal("{place} isn't blank, but has no heading")
    expect read_file("new.csv") is none
  })
}

test "ditto marks don't swallow an incompatible pair" with scenarios {
  day = Day {
    stands: """
      {stands_header}
      A,80.00,10,5,B
      B,80.00,10,5,
      """,
    incompatible: """
      {pairs_header},note
      A388,A388,wingtips
      B77W,B77W,"
      A388,B77W,"

      """,
    flights: """
      {flights_header}
      EK1,A388,79.75,2027-01-06 09:00,2027-01-06 10:00,A
      QR2,B77W,64.80,2027-01-06 09:00,2027-01-06 10:00,B
      """,
  }

  with_day(day, () => {
    expect run_command("plan day")
      == refusal("incompatible.csv, line 3: note has a line break in it; look for a stray quote")
  })
}

test "ditto marks don't swallow a delay" with scenarios {
  with_day(two_on_one_stand, () => {
    write_file("delays.csv", "flight,arrival_delay,departure_delay,note\nLH2,5,5,\"\nKL1,0,30,\"\n")
    expect run_command("replan day plan.csv delays.csv")
      == refusal("delays.csv, line 2: note has a line break in it; look for a stray quote")
  })
}

test "times may have :00 seconds, and are printed and saved without them" with scenarios {
  day = Day {
    ..two_on_one_stand,
    flights: """
      {flights_header}
      KL1,A320,35.80,2027-01-06 09:00:00,2027-01-06 10:00:00,A B
      LH2,A320,35.80,2027-01-06 10:20:00,2027-01-06 11:30:00,A
      """,
    restrictions: """
      {restrictions_header}
      A,2027-01-06 11:00:00,2027-01-06 12:00:00,,works
      """,
  }

  with_day(day, () => {
    expect replan("KL1,-10,0", "--now 2027-01-05T20:50:00 --out new.csv") == CommandResult {
      stdout: """
        Placed 2 of 2 flights.
        Preference points: 2 (1 on a first choice, 0 on another preferred stand).
        Restrictions read: 1.
        Changes: 1 moved to another stand, 0 lost a stand.
        This plan is proven best.

        Flight  Aircraft  Arrives           Departs           Stand  Was  Delay (in/out)
        KL1     A320      2027-01-06 08:50  2027-01-06 10:00  A           -10/0 min
        LH2     A320      2027-01-06 10:20  2027-01-06 11:30  B      A

        """,
    }

    new_plan = read_file("new.csv") else panic("the plan was saved")
    expect new_plan.ends_with("\nLH2,B,2027-01-06 10:20,2027-01-06 11:30,0,0\n")
  })
}

test "other seconds are refused" with scenarios {
  with_day(two_on_one_stand, () => {
    expect replan("", "--now 2027-01-06T09:00:30").stderr.contains("should be a time such as")
  })

  flights = """
    {flights_header}
    KL1,A320,35.80,2027-01-06 09:00:00,2027-01-06 10:00,A B
    LH2,A320,35.80,2027-01-06 10:20:30,2027-01-06 11:30,A
    """
  with_day(Day { ..two_on_one_stand, flights }, () => {
    expect run_command("plan day") == refusal(
      "flights.csv, line 3: arrives should be a time such as 2027-01-06 08:30, but it's 2027-01-06 10:20:30"
    )
  })
}
