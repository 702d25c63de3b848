// Aircraft that have arrived, and the fixes that they do or don't give way to.
import server/scenarios { CommandResult }
import ../main {
  Day, flights_header, pairs_header, replan, restrictions_header, stands_header, whole_saved_header,
  with_day,
}

test "a parked aircraft isn't moved by its own fix or another's, and the report says so"
    with scenarios {
  day = Day {
    stands: """
      {stands_header}
      A,65.00,10,5,
      B,65.00,10,5,
      """,
    flights: """
      {flights_header},fixed
      GOV1,A320,35.80,2027-01-06 08:00,2027-01-06 11:00,,A
      MED2,A320,35.80,2027-01-06 10:00,2027-01-06 12:00,,B
      """,
    saved: """
      {whole_saved_header}
      GOV1,B,2027-01-06 08:00,2027-01-06 11:00,0,0
      MED2,A,2027-01-06 10:00,2027-01-06 12:00,0,0
      """,
  }

  with_day(day, () => {
    expect replan("", "--now 2027-01-06T07:59").stdout.contains("on their stands: 2 of 2.\n")
    expect replan("", "--now 2027-01-06T10:00").exit_code == 0
    expect replan("", "--now 2027-01-06T08:00") == CommandResult {
      exit_code: 1,
      stdout: """
        Placed 1 of 2 flights.
        Preference points: 0 (0 on a first choice, 0 on another preferred stand).
        Fixed flights on their stands: 0 of 2.
        Changes: 0 moved to another stand, 1 lost a stand.
        GOV1 keeps B, though it's fixed to A.
        This plan is proven best.

        Flight  Aircraft  Arrives           Departs           Stand   Was  Delay (in/out)
        GOV1    A320      2027-01-06 08:00  2027-01-06 11:00  B
        MED2    A320      2027-01-06 10:00  2027-01-06 12:00  (none)  A

        MED2 (A320, 35.80 m, 2027-01-06 10:00 to 12:00) can't be placed:
          A: the flight is fixed to B
          B: taken by GOV1 from 08:00 to 11:00

        """,
    }
  })
}

test "an aircraft that's still waiting gives way to a fixed flight" with scenarios {
  day = Day {
    stands: """
      {stands_header}
      A,80.00,10,5,
      B,80.00,10,5,
      """,
    flights: """
      {flights_header},fixed
      KL1,A320,35.80,2027-01-06 09:00,2027-01-06 10:00,,
      LH2,A320,35.80,2027-01-06 10:15,2027-01-06 11:30,,
      MED3,A320,35.80,2027-01-06 11:00,2027-01-06 12:00,,A
      """,
    saved: """
      {whole_saved_header}
      KL1,A,2027-01-06 09:00,2027-01-06 10:00,0,0
      LH2,A,2027-01-06 10:15,2027-01-06 11:30,0,0
      MED3,,2027-01-06 11:00,2027-01-06 12:00,0,0
      """,
  }

  with_day(day, () => {
    expect replan("KL1,0,18", "--now 2027-01-06T10:20") == CommandResult {
      stdout: """
        Placed 3 of 3 flights.
        Preference points: 0 (0 on a first choice, 0 on another preferred stand).
        Fixed flights on their stands: 1 of 1.
        Changes: 1 moved to another stand, 0 lost a stand.
        LH2 is taken to wait 18 min for A.
        LH2 has arrived, but can't keep A.
        This plan is proven best.

        Flight  Aircraft  Arrives           Departs           Stand  Was     Delay (in/out)
        KL1     A320      2027-01-06 09:00  2027-01-06 10:18  A              0/18 min
        LH2     A320      2027-01-06 10:33  2027-01-06 11:30  B      A       18/0 min
        MED3    A320      2027-01-06 11:00  2027-01-06 12:00  A      (none)

        """,
    }
  })
}

test "one that's still waiting goes to its own fixed stand, but one that has parked stays"
    with scenarios {
  day = Day {
    stands: """
      {stands_header}
      A,80.00,10,5,
      B,80.00,10,5,
      C,80.00,10,5,
      """,
    flights: """
      {flights_header},fixed
      KL1,A320,35.80,2027-01-06 09:00,2027-01-06 10:00,,
      LH2,A320,35.80,2027-01-06 10:15,2027-01-06 11:30,,C
      AF4,A320,35.80,2027-01-06 09:05,2027-01-06 10:00,,
      SQ5,A320,35.80,2027-01-06 10:16,2027-01-06 11:30,,
      MED6,A320,35.80,2027-01-06 11:00,2027-01-06 12:00,,B
      """,
    saved: """
      {whole_saved_header}
      KL1,A,2027-01-06 09:00,2027-01-06 10:00,0,0
      LH2,A,2027-01-06 10:15,2027-01-06 11:30,0,0
      AF4,B,2027-01-06 09:05,2027-01-06 10:00,0,0
      SQ5,B,2027-01-06 10:16,2027-01-06 11:30,0,0
      MED6,,2027-01-06 11:00,2027-01-06 12:00,0,0
      """,
  }

  with_day(day, () => {
    expect replan("KL1,0,18\nAF4,0,5", "--now 2027-01-06T10:20") == CommandResult {
      exit_code: 1,
      stdout: """
        Placed 4 of 5 flights.
        Preference points: 0 (0 on a first choice, 0 on another preferred stand).
        Fixed flights on their stands: 1 of 2.
        Changes: 1 moved to another stand, 0 lost a stand.
        SQ5 is taken to wait 4 min for B.
        LH2 is taken to wait 18 min for A.
        LH2 has arrived, but can't keep A.
        This plan is proven best.

        Flight  Aircraft  Arrives           Departs           Stand   Was  Delay (in/out)
        KL1     A320      2027-01-06 09:00  2027-01-06 10:18  A            0/18 min
        AF4     A320      2027-01-06 09:05  2027-01-06 10:05  B            0/5 min
        SQ5     A320      2027-01-06 10:20  2027-01-06 11:30  B            4/0 min
        LH2     A320      2027-01-06 10:33  2027-01-06 11:30  C       A    18/0 min
        MED6    A320      2027-01-06 11:00  2027-01-06 12:00  (none)

        MED6 (A320, 35.80 m, 2027-01-06 11:00 to 12:00) can't be placed:
          A, C: the flight is fixed to B
          B: taken by SQ5 from 10:20 to 11:30

        """,
    }
  })
}

// A and B are neighbors, and LH2 follows KL1 on A.
fn lh2_behind_kl1(third_flight: Str = "", own_fix: Str = "") -> Day {
  Day {
    stands: """
      {stands_header}
      A,80,10,5,B
      B,65,10,5,
      C,36,10,5,
      """,
    incompatible: """
      {pairs_header}
      A320,B77W
      """,
    flights: """
      {flights_header},fixed
      KL1,E190,28.72,2027-01-06 09:00,2027-01-06 10:00,,
      LH2,A320,35.80,2027-01-06 10:15,2027-01-06 11:30,,{own_fix}
      {third_flight}
      """,
    saved: """
      {whole_saved_header}
      KL1,A,,,0,0
      LH2,A,,,0,0
      """,
  }
}

// KL1 leaves A late, so at 10:20 LH2 is waiting for it until 10:33.
fn replan_while_waiting() -> CommandResult { replan("KL1,0,18", "--now 2027-01-06T10:20") }

const a_closes = "{restrictions_header}\nA,2027-01-06 11:00,,,"

test "a waiting aircraft gives way to a fixed neighbor, by its times after the wait"
    with scenarios {
  with_day(lh2_behind_kl1("GOV3,B77W,64.80,2027-01-06 09:30,2027-01-06 10:19,,B"), () => {
    late = replan_while_waiting()
    expect late.exit_code == 0
      and late.stdout.contains("for A.\nLH2 has arrived, but can't keep A.")
    expect late.stdout.contains("2027-01-06 10:33  2027-01-06 11:30  C      A")
  })

  // It's still held to A, so even a closure doesn't move it.
  day = lh2_behind_kl1("GOV3,B77W,64.80,2027-01-06 09:30,2027-01-06 10:18,,B")
  with_day(Day { ..day, restrictions: a_closes }, () => {
    clear = replan_while_waiting()
    expect clear.exit_code == 1 and clear.stdout.contains("for A.\nLH2 keeps A, though it's closed")
  })
}

test "one that's no longer held may still get its saved stand, unless that's barred"
    with scenarios {
  too_wide = lh2_behind_kl1("GOV3,B77W,79.75,2027-01-06 11:00,2027-01-06 12:00,,B")
  with_day(too_wide, () => {
    expect replan_while_waiting().stdout.contains(
      "0 moved to another stand, 0 lost a stand.\nLH2 is taken to wait 18 min for A.\nThis"
    )
  })

  with_day(Day { ..too_wide, restrictions: a_closes }, () => {
    expect replan_while_waiting().stdout.contains(
      "1 moved to another stand, 0 lost a stand.\nLH2 is taken to wait 18 min for A.\nLH2 has"
    )
  })
}

test "one that's no longer held may be left out, and still keeps its wait" with scenarios {
  day = Day { ..lh2_behind_kl1(own_fix: "C"), restrictions: "{restrictions_header}\nC,,,," }
  with_day(day, () => {
    run = replan_while_waiting()
    expect run.exit_code == 1
      and run.stdout.lines()[4..8] == [
        "Changes: 0 moved to another stand, 1 lost a stand.",
        "LH2 is taken to wait 18 min for A.",
        "LH2 has arrived, but can't keep A.",
        "This plan is proven best.",
      ]
    expect run.stdout.contains("LH2 (A320, 35.80 m, 2027-01-06 10:33 to 11:30) can't be placed")
  })
}

test "an aircraft that parks in the minute of --now keeps its stand against its fix"
    with scenarios {
  day = Day {
    stands: """
      {stands_header}
      A,80.00,10,5,
      B,80.00,10,5,
      """,
    flights: """
      {flights_header},traffic,fixed
      MED1,A320,35.80,2027-01-06 09:00,2027-01-06 11:00,,,A
      KL2,A320,35.80,2027-01-06 10:00,2027-01-06 11:00,B A,,
      """,
    saved: """
      {whole_saved_header}
      MED1,B,2027-01-06 09:00,2027-01-06 11:00,0,0
      KL2,A,2027-01-06 10:00,2027-01-06 11:00,0,0
      """,
  }

  with_day(day, () => {
    expect replan("", "--now 2027-01-06T09:00") == CommandResult {
      stdout: """
        Placed 2 of 2 flights.
        Preference points: 1 (0 on a first choice, 1 on another preferred stand).
        Fixed flights on their stands: 0 of 1.
        Changes: 0 moved to another stand, 0 lost a stand.
        MED1 keeps B, though it's fixed to A.
        This plan is proven best.

        Flight  Aircraft  Arrives           Departs           Stand  Was  Delay (in/out)
        MED1    A320      2027-01-06 09:00  2027-01-06 11:00  B
        KL2     A320      2027-01-06 10:00  2027-01-06 11:00  A

        """,
    }
  })
}

test "a waiting aircraft moves so that a fixed flight can be next to its saved stand"
    with scenarios {
  day = Day {
    stands: """
      {stands_header}
      A,80.00,10,5,B
      B,65.00,10,5,
      C,36.00,10,5,
      """,
    incompatible: """
      {pairs_header}
      A320,B77W
      """,
    flights: """
      {flights_header},traffic,fixed
      KL1,E190,28.72,2027-01-06 09:00,2027-01-06 10:00,,,
      LH2,A320,35.80,2027-01-06 10:15,2027-01-06 11:30,,,
      GOV3,B77W,64.80,2027-01-06 11:00,2027-01-06 13:00,,,B
      """,
    saved: """
      {whole_saved_header}
      KL1,A,2027-01-06 09:00,2027-01-06 10:00,0,0
      LH2,A,2027-01-06 10:15,2027-01-06 11:30,0,0
      GOV3,,2027-01-06 11:00,2027-01-06 13:00,0,0
      """,
  }

  with_day(day, () => {
    expect replan("KL1,0,18", "--now 2027-01-06T10:20") == CommandResult {
      stdout: """
        Placed 3 of 3 flights.
        Preference points: 0 (0 on a first choice, 0 on another preferred stand).
        Fixed flights on their stands: 1 of 1.
        Changes: 1 moved to another stand, 0 lost a stand.
        LH2 is taken to wait 18 min for A.
        LH2 has arrived, but can't keep A.
        This plan is proven best.

        Flight  Aircraft  Arrives           Departs           Stand  Was     Delay (in/out)
        KL1     E190      2027-01-06 09:00  2027-01-06 10:18  A              0/18 min
        LH2     A320      2027-01-06 10:33  2027-01-06 11:30  C      A       18/0 min
        GOV3    B77W      2027-01-06 11:00  2027-01-06 13:00  B      (none)

        """,
    }
  })
}

// LH2 and MED3 are both saved on A, and MED3 is fixed to it.
const two_behind_one = Day {
  stands: """
    {stands_header}
    A,80.00,10,5,
    B,80.00,10,5,
    """,
  flights: """
    {flights_header},traffic,fixed
    KL1,A320,35.80,2027-01-06 08:00,2027-01-06 09:00,,,
    LH2,A320,35.80,2027-01-06 09:15,2027-01-06 10:00,,,
    MED3,A320,35.80,2027-01-06 10:16,2027-01-06 11:15,,,A
    """,
  saved: """
    {whole_saved_header}
    KL1,A,2027-01-06 08:00,2027-01-06 09:00,0,0
    LH2,A,2027-01-06 09:15,2027-01-06 10:00,0,0
    MED3,A,2027-01-06 10:16,2027-01-06 11:15,0,0
    """,
}

test "the waits aren't worked out again once an aircraft has given way" with scenarios {
  with_day(two_behind_one, () => {
    expect replan("KL1,0,78\nLH2,60,90", "--now 2027-01-06T10:20") == CommandResult {
      exit_code: 1,
      stdout: """
        Placed 2 of 3 flights.
        Preference points: 0 (0 on a first choice, 0 on another preferred stand).
        Fixed flights on their stands: 0 of 1.
        Changes: 0 moved to another stand, 1 lost a stand.
        MED3 has arrived, but can't keep A.
        LH2 is taken to wait 18 min for A.
        This plan is proven best.

        Flight  Aircraft  Arrives           Departs           Stand   Was  Delay (in/out)
        KL1     A320      2027-01-06 08:00  2027-01-06 10:18  A            0/78 min
        MED3    A320      2027-01-06 10:16  2027-01-06 11:15  (none)  A
        LH2     A320      2027-01-06 10:33  2027-01-06 11:30  A            78/90 min

        MED3 (A320, 35.80 m, 2027-01-06 10:16 to 11:15) can't be placed:
          A: taken by KL1 from 08:00 to 10:18; taken by LH2 from 10:33 to 11:30
          B: the flight is fixed to A

        """,
    }
  })
}

test "a fixed flight whose wait is entered as an arrival delay gets its stand" with scenarios {
  with_day(two_behind_one, () => {
    expect replan("KL1,0,78\nLH2,60,90\nMED3,17,0", "--now 2027-01-06T10:20") == CommandResult {
      stdout: """
        Placed 3 of 3 flights.
        Preference points: 0 (0 on a first choice, 0 on another preferred stand).
        Fixed flights on their stands: 1 of 1.
        Changes: 1 moved to another stand, 0 lost a stand.
        LH2 is taken to wait 18 min for A.
        LH2 has arrived, but can't keep A.
        This plan is proven best.

        Flight  Aircraft  Arrives           Departs           Stand  Was  Delay (in/out)
        KL1     A320      2027-01-06 08:00  2027-01-06 10:18  A           0/78 min
        LH2     A320      2027-01-06 10:33  2027-01-06 11:30  B      A    78/90 min
        MED3    A320      2027-01-06 10:33  2027-01-06 11:15  A           17/0 min

        """,
    }
  })
}
