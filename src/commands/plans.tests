// A first plan, and its report.
import server/scenarios { CommandResult, run_command }
import ../main { Day, flights_header, pairs_header, stands_header, with_day }

test "an overnight stay is explained with its dates, and an unknown type is noted" with scenarios {
  day = Day {
    stands: """
      {stands_header}
      A,80.00,10,5,B
      B,65.00,10,5,
      C,36.00,10,5,
      """,
    incompatible: """
      {pairs_header}
      A380,A388
      A388,B77W
      """,
    flights: """
      {flights_header},traffic,fixed
      EK1,A388,79.75,2027-01-06 22:00,2027-01-07 06:00,A,,
      QR2,B77W,64.80,2027-01-07 06:14,2027-01-07 08:00,,,
      """,
  }

  with_day(day, () => {
    expect run_command("plan day") == CommandResult {
      exit_code: 1,
      stdout: """
        Placed 1 of 2 flights.
        Preference points: 2 (1 on a first choice, 0 on another preferred stand).
        This plan is proven best.
        Note: incompatible.csv names aircraft that no flight has: A380.

        Flight  Aircraft  Arrives           Departs           Stand
        EK1     A388      2027-01-06 22:00  2027-01-07 06:00  A
        QR2     B77W      2027-01-07 06:14  2027-01-07 08:00  (none)

        QR2 (B77W, 64.80 m, 2027-01-07 06:14 to 08:00) can't be placed:
          A: taken by EK1 from 2027-01-06 22:00 to 2027-01-07 06:00 (towing needs 15 min, and the gap is 14)
          B: next to EK1, an incompatible A388 on A from 2027-01-06 22:00 to 2027-01-07 06:00 (towing needs 15 min, and the gap is 14)
          C: too small, at 36.00 m

        """,
    }
  })
}

test "with no search, a plan may be the best and not be proven so" with scenarios {
  day = Day {
    stands: """
      {stands_header}
      A,36.00,10,5,
      """,
    flights: """
      {flights_header},traffic,fixed
      KL1,A320,35.80,2027-01-06 09:00,2027-01-06 10:00,A,,
      LH2,A320,35.80,2027-01-06 09:30,2027-01-06 10:30,,,
      """,
  }

  with_day(day, () => {
    expect run_command("plan day --effort 0") == CommandResult {
      exit_code: 1,
      stdout: """
        Placed 1 of 2 flights.
        Preference points: 2 (1 on a first choice, 0 on another preferred stand).
        This plan is NOT proven best. Another might place up to 1 more flight.
        A higher --effort searches for longer.

        Flight  Aircraft  Arrives           Departs           Stand
        KL1     A320      2027-01-06 09:00  2027-01-06 10:00  A
        LH2     A320      2027-01-06 09:30  2027-01-06 10:30  (none)

        LH2 (A320, 35.80 m, 2027-01-06 09:30 to 10:30) can't be placed:
          A: taken by KL1 from 09:00 to 10:00

        """,
    }
  })
}
