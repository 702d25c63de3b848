// Fixed flights, and the flights that give way to them.
import server/scenarios { CommandResult, run_command }
import ../main {
  Day, flights_header, pairs_header, refusal, replan, restrictions_header, stands_header,
  whole_saved_header, with_day,
}

test "a fixed flight gets its stand at the cost of points, and earns its own" with scenarios {
  day = Day {
    stands: """
      {stands_header}
      A,65.00,10,5,
      B,65.00,10,5,
      """,
    flights: """
      {flights_header},fixed
      KL1,A320,35.80,2027-01-06 10:00,2027-01-06 11:00,A,
      MED2,A320,35.80,2027-01-06 10:10,2027-01-06 11:10,B A,A
      """,
  }

  with_day(day, () => {
    expect run_command("plan day") == CommandResult {
      stdout: """
        Placed 2 of 2 flights.
        Preference points: 1 (0 on a first choice, 1 on another preferred stand).
        Fixed flights on their stands: 1 of 1.
        This plan is proven best.

        Flight  Aircraft  Arrives           Departs           Stand
        KL1     A320      2027-01-06 10:00  2027-01-06 11:00  B
        MED2    A320      2027-01-06 10:10  2027-01-06 11:10  A

        """,
    }
  })
}

test "a fixed flight gets its stand at the cost of two flights" with scenarios {
  day = Day {
    stands: """
      {stands_header}
      A,65.00,10,5,
      B,36.00,10,5,
      """,
    flights: """
      {flights_header},fixed
      EK1,B77W,64.80,2027-01-06 08:00,2027-01-06 10:00,A,
      GOV2,A320,35.80,2027-01-06 09:00,2027-01-06 13:00,B,A
      SQ3,B77W,64.80,2027-01-06 12:00,2027-01-06 14:00,A,
      """,
  }

  with_day(day, () => {
    expect run_command("plan day") == CommandResult {
      exit_code: 1,
      stdout: """
        Placed 1 of 3 flights.
        Preference points: 0 (0 on a first choice, 0 on another preferred stand).
        Fixed flights on their stands: 1 of 1.
        This plan is proven best.

        Flight  Aircraft  Arrives           Departs           Stand
        EK1     B77W      2027-01-06 08:00  2027-01-06 10:00  (none)
        GOV2    A320      2027-01-06 09:00  2027-01-06 13:00  A
        SQ3     B77W      2027-01-06 12:00  2027-01-06 14:00  (none)

        EK1 (B77W, 64.80 m, 2027-01-06 08:00 to 10:00) can't be placed:
          A: taken by GOV2 from 09:00 to 13:00
          B: too small, at 36.00 m

        SQ3 (B77W, 64.80 m, 2027-01-06 12:00 to 14:00) can't be placed:
          A: taken by GOV2 from 09:00 to 13:00
          B: too small, at 36.00 m

        """,
    }
  })
}

test "a column of blank fixes changes nothing" with scenarios {
  day = Day {
    stands: """
      {stands_header}
      A,65.00,10,5,
      B,36.00,10,5,
      """,
    flights: """
      {flights_header},traffic,fixed
      EK1,B77W,64.80,2027-01-06 08:00,2027-01-06 10:00,A,,
      GOV2,A320,35.80,2027-01-06 09:00,2027-01-06 13:00,B,,
      SQ3,B77W,64.80,2027-01-06 12:00,2027-01-06 14:00,A,,
      """,
  }

  with_day(day, () => {
    expect run_command("plan day") == CommandResult {
      stdout: """
        Placed 3 of 3 flights.
        Preference points: 6 (3 on a first choice, 0 on another preferred stand).
        This plan is proven best.

        Flight  Aircraft  Arrives           Departs           Stand
        EK1     B77W      2027-01-06 08:00  2027-01-06 10:00  A
        GOV2    A320      2027-01-06 09:00  2027-01-06 13:00  B
        SQ3     B77W      2027-01-06 12:00  2027-01-06 14:00  A

        """,
    }
  })
}

test "an incompatible neighbor gives way to a fixed flight" with scenarios {
  day = Day {
    stands: """
      {stands_header}
      A,65.00,10,5,B
      B,65.00,10,5,
      C,65.00,10,5,
      """,
    incompatible: """
      {pairs_header}
      B77W,B77W
      """,
    flights: """
      {flights_header},fixed
      EK1,B77W,64.80,2027-01-06 10:00,2027-01-06 12:00,B A,
      GOV2,B77W,64.80,2027-01-06 10:30,2027-01-06 12:30,,A
      MED3,A320,35.80,2027-01-06 14:00,2027-01-06 15:00,A,A
      """,
    restrictions: """
      {restrictions_header}
      C,2027-01-06 18:00,,,works
      """,
  }

  with_day(day, () => {
    expect run_command("plan day") == CommandResult {
      stdout: """
        Placed 3 of 3 flights.
        Preference points: 2 (1 on a first choice, 0 on another preferred stand).
        Restrictions read: 1.
        Fixed flights on their stands: 2 of 2.
        This plan is proven best.

        Flight  Aircraft  Arrives           Departs           Stand
        EK1     B77W      2027-01-06 10:00  2027-01-06 12:00  C
        GOV2    B77W      2027-01-06 10:30  2027-01-06 12:30  A
        MED3    A320      2027-01-06 14:00  2027-01-06 15:00  A

        """,
    }
  })
}

test "a delayed fixed flight stays, though that moves two others" with scenarios {
  day = Day {
    stands: """
      {stands_header}
      A,65.00,10,5,
      B,65.00,10,5,
      """,
    flights: """
      {flights_header},fixed
      MED1,A320,35.80,2027-01-06 08:00,2027-01-06 10:00,,A
      KL2,A320,35.80,2027-01-06 10:20,2027-01-06 11:00,A,
      LH3,A320,35.80,2027-01-06 11:20,2027-01-06 12:00,A,
      """,
    saved: """
      {whole_saved_header}
      MED1,A,2027-01-06 08:00,2027-01-06 10:00,0,0
      KL2,A,2027-01-06 10:20,2027-01-06 11:00,0,0
      LH3,A,2027-01-06 11:20,2027-01-06 12:00,0,0
      """,
  }

  with_day(day, () => {
    expect replan("MED1,120,120") == CommandResult {
      stdout: """
        Placed 3 of 3 flights.
        Preference points: 0 (0 on a first choice, 0 on another preferred stand).
        Fixed flights on their stands: 1 of 1.
        Changes: 2 moved to another stand, 0 lost a stand.
        This plan is proven best.

        Flight  Aircraft  Arrives           Departs           Stand  Was  Delay (in/out)
        MED1    A320      2027-01-06 10:00  2027-01-06 12:00  A           120/120 min
        KL2     A320      2027-01-06 10:20  2027-01-06 11:00  B      A
        LH3     A320      2027-01-06 11:20  2027-01-06 12:00  B      A

        """,
    }
  })
}

test "a fix that's added during the day moves its flight, and that counts" with scenarios {
  day = Day {
    stands: """
      {stands_header}
      A,65.00,10,5,
      B,36.00,10,5,
      """,
    flights: """
      {flights_header},fixed
      KL1,A320,35.80,2027-01-06 07:30,2027-01-06 08:30,B,
      MED2,A320,35.80,2027-01-06 10:00,2027-01-06 11:00,B,A
      EK3,B77W,64.80,2027-01-06 10:30,2027-01-06 12:30,A,
      """,
    saved: """
      {whole_saved_header}
      KL1,B,2027-01-06 07:30,2027-01-06 08:30,0,0
      MED2,B,2027-01-06 10:00,2027-01-06 11:00,0,0
      EK3,A,2027-01-06 10:30,2027-01-06 12:30,0,0
      """,
  }

  with_day(day, () => {
    expect replan("", "--now 2027-01-06T08:00") == CommandResult {
      exit_code: 1,
      stdout: """
        Placed 2 of 3 flights.
        Preference points: 2 (1 on a first choice, 0 on another preferred stand).
        Fixed flights on their stands: 1 of 1.
        Changes: 1 moved to another stand, 1 lost a stand.
        This plan is proven best.

        Flight  Aircraft  Arrives           Departs           Stand   Was  Delay (in/out)
        KL1     A320      2027-01-06 07:30  2027-01-06 08:30  B
        MED2    A320      2027-01-06 10:00  2027-01-06 11:00  A       B
        EK3     B77W      2027-01-06 10:30  2027-01-06 12:30  (none)  A

        EK3 (B77W, 64.80 m, 2027-01-06 10:30 to 12:30) can't be placed:
          A: taken by MED2 from 10:00 to 11:00
          B: too small, at 36.00 m

        """,
    }
  })
}

test "a fix to an unknown stand, or to two, is refused" with scenarios {
  (cell, message) =
    each(("Z", "there's no stand called Z"), ("A B", "fixed should be one stand, but it's A B"))
  day = Day {
    stands: """
      {stands_header}
      A,65.00,10,5,
      B,65.00,10,5,
      """,
    flights: """
      {flights_header},fixed
      KL1,A320,35.80,2027-01-06 10:00,2027-01-06 11:00,A,
      MED2,A320,35.80,2027-01-06 10:10,2027-01-06 11:10,,{cell}
      """,
  }

  with_day(day, () => {
    expect run_command("plan day") == refusal("flights.csv, line 3: {message}")
  })
}

test "a fix doesn't override a limit, and of those that clash, the most are met" with scenarios {
  day = Day {
    stands: """
      {stands_header}
      A,65.00,10,5,
      B,36.00,10,5,
      C,65.00,10,5,
      """,
    flights: """
      {flights_header},traffic,fixed
      GOV1,A320,35.80,2027-01-06 09:00,2027-01-06 13:00,A,,A
      MED2,A320,35.80,2027-01-06 09:30,2027-01-06 10:30,,,A
      MED3,A320,35.80,2027-01-06 11:00,2027-01-06 12:00,,,A
      EK4,B77W,64.80,2027-01-06 14:00,2027-01-06 16:00,,,B
      MED5,A320,35.80,2027-01-06 17:00,2027-01-06 18:00,,,C
      """,
    restrictions: """
      {restrictions_header}
      C,2027-01-06 18:04,,,"works, phase 2"
      """,
  }

  with_day(day, () => {
    expect run_command("plan day") == CommandResult {
      exit_code: 1,
      stdout: """
        Placed 2 of 5 flights.
        Preference points: 0 (0 on a first choice, 0 on another preferred stand).
        Restrictions read: 1.
        Fixed flights on their stands: 2 of 5.
        This plan is proven best.

        Flight  Aircraft  Arrives           Departs           Stand
        GOV1    A320      2027-01-06 09:00  2027-01-06 13:00  (none)
        MED2    A320      2027-01-06 09:30  2027-01-06 10:30  A
        MED3    A320      2027-01-06 11:00  2027-01-06 12:00  A
        EK4     B77W      2027-01-06 14:00  2027-01-06 16:00  (none)
        MED5    A320      2027-01-06 17:00  2027-01-06 18:00  (none)

        GOV1 (A320, 35.80 m, 2027-01-06 09:00 to 13:00) can't be placed:
          A: taken by MED2 from 09:30 to 10:30; taken by MED3 from 11:00 to 12:00
          B, C: the flight is fixed to A

        EK4 (B77W, 64.80 m, 2027-01-06 14:00 to 16:00) can't be placed:
          A, C: the flight is fixed to B
          B: too small, at 36.00 m

        MED5 (A320, 35.80 m, 2027-01-06 17:00 to 18:00) can't be placed:
          A, B: the flight is fixed to C
          C: closed from 2027-01-06 18:04 (works, phase 2), too close for towing

        """,
    }
  })
}
