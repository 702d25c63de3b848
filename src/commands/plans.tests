// A first plan: its report, and saving it.
import server/scenarios { CommandResult, check_all_or_nothing, read_file, run_command }
import ../main {
  Day, flights_header, pairs_header, refusal, stands_header, three_flights, with_day,
}

test "a plan that places every flight" with scenarios {
  with_day(three_flights, () => {
    expect run_command("plan day") == CommandResult {
      stdout: """
        Placed 3 of 3 flights.
        Preference points: 6 (3 on a first choice, 0 on another preferred stand).
        This plan is proven best.

        Flight  Aircraft  Arrives           Departs           Stand
        BIG     A388      2027-01-06 08:00  2027-01-06 10:00  A
        SMALL   A320      2027-01-06 08:30  2027-01-06 09:30  B
        WIDE    B77W      2027-01-06 10:15  2027-01-06 12:00  A

        """,
    }
  })
}

// WIDE comes a minute too soon after BIG.
const a_minute_short = Day {
  ..three_flights,
  flights: three_flights.flights.replace("10:15", "10:14"),
}

test "a flight that's left out is explained, and the exit code is 1" with scenarios {
  with_day(a_minute_short, () => {
    run = run_command("plan day")
    expect run.exit_code == 1
    expect run.stdout.ends_with("""
      WIDE (B77W, 64.80 m, 2027-01-06 10:14 to 12:00) can't be placed:
        A: taken by BIG from 08:00 to 10:00 (towing needs 15 min, and the gap is 14)
        B: next to BIG, an incompatible A388 on A from 08:00 to 10:00 (towing needs 15 min, and the gap is 14)
        C: too small, at 36.00 m

      """)
  })
}

test "a plan that isn't proven best says so, and how far off it could be" with scenarios {
  with_day(a_minute_short, () => {
    expect run_command("plan day").stdout.contains("This plan is proven best.")
    expect run_command("plan day --effort 0").stdout
      .contains("This plan is NOT proven best. Another might place up to 1 more flight.")
  })
}

test "an incompatible aircraft that matches no flight is pointed out" with scenarios {
  with_day(Day { ..three_flights, incompatible: "{pairs_header}\nA380,B77W\n" }, () => {
    expect run_command("plan day").stdout.contains("names aircraft that no flight has: A380.\n")
  })
}

test "an overnight stay is explained with its dates, and an unknown type is noted" with scenarios {
  day = Day {
    stands: """
      {stands_header}
      A,80.00,10,5,B
      B,65.00,10,5,
      C,36.00,10,5,
      """,
    incompatible: """
      {pairs_header}
      A380,A388
      A388,B77W
      """,
    flights: """
      {flights_header},traffic,fixed
      EK1,A388,79.75,2027-01-06 22:00,2027-01-07 06:00,A,,
      QR2,B77W,64.80,2027-01-07 06:14,2027-01-07 08:00,,,
      """,
  }

  with_day(day, () => {
    expect run_command("plan day") == CommandResult {
      exit_code: 1,
      stdout: """
        Placed 1 of 2 flights.
        Preference points: 2 (1 on a first choice, 0 on another preferred stand).
        This plan is proven best.
        Note: incompatible.csv names aircraft that no flight has: A380.

        Flight  Aircraft  Arrives           Departs           Stand
        EK1     A388      2027-01-06 22:00  2027-01-07 06:00  A
        QR2     B77W      2027-01-07 06:14  2027-01-07 08:00  (none)

        QR2 (B77W, 64.80 m, 2027-01-07 06:14 to 08:00) can't be placed:
          A: taken by EK1 from 2027-01-06 22:00 to 2027-01-07 06:00 (towing needs 15 min, and the gap is 14)
          B: next to EK1, an incompatible A388 on A from 2027-01-06 22:00 to 2027-01-07 06:00 (towing needs 15 min, and the gap is 14)
          C: too small, at 36.00 m

        """,
    }
  })
}

test "with no search, a plan may be the best and not be proven so" with scenarios {
  day = Day {
    stands: """
      {stands_header}
      A,36.00,10,5,
      """,
    flights: """
      {flights_header},traffic,fixed
      KL1,A320,35.80,2027-01-06 09:00,2027-01-06 10:00,A,,
      LH2,A320,35.80,2027-01-06 09:30,2027-01-06 10:30,,,
      """,
  }

  with_day(day, () => {
    expect run_command("plan day --effort 0") == CommandResult {
      exit_code: 1,
      stdout: """
        Placed 1 of 2 flights.
        Preference points: 2 (1 on a first choice, 0 on another preferred stand).
        This plan is NOT proven best. Another might place up to 1 more flight.
        A higher --effort searches for longer.

        Flight  Aircraft  Arrives           Departs           Stand
        KL1     A320      2027-01-06 09:00  2027-01-06 10:00  A
        LH2     A320      2027-01-06 09:30  2027-01-06 10:30  (none)

        LH2 (A320, 35.80 m, 2027-01-06 09:30 to 10:30) can't be placed:
          A: taken by KL1 from 09:00 to 10:00

        """,
    }
  })
}

test "--out saves the plan, but never over an input" with scenarios {
  with_day(three_flights, () => {
    expect run_command("plan day --out plan.csv").exit_code == 0
    expect read_file("plan.csv") == """
      flight,stand,arrives,departs,arrival_delay,departure_delay
      BIG,A,2027-01-06 08:00,2027-01-06 10:00,0,0
      SMALL,B,2027-01-06 08:30,2027-01-06 09:30,0,0
      WIDE,A,2027-01-06 10:15,2027-01-06 12:00,0,0

      """
    expect run_command("plan day --out day/flights.csv")
      == refusal("--out would overwrite one of the inputs")
    expect read_file("day/flights.csv") == three_flights.flights
    expect run_command("plan day --out nowhere/plan.csv").exit_code == 3
  })
}

test "whatever fails, the saved plan is the old one or the new one" with scenarios {
  with_day(Day { ..three_flights, saved: "an old plan" }, () => {
    check_all_or_nothing("plan day --out plan.csv")
  })
}
