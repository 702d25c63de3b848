// Aircraft that have arrived, and the fixes that they do or don't give way to.
import server/scenarios { CommandResult }
import ../main {
  Day, flights_header, pairs_header, replan, stands_header, whole_saved_header, with_day,
}

test "an aircraft that parks in the minute of --now keeps its stand against its fix"
    with scenarios {
  day = Day {
    stands: """
      {stands_header}
      A,80.00,10,5,
      B,80.00,10,5,
      """,
    flights: """
      {flights_header},traffic,fixed
      MED1,A320,35.80,2027-01-06 09:00,2027-01-06 11:00,,,A
      KL2,A320,35.80,2027-01-06 10:00,2027-01-06 11:00,B A,,
      """,
    saved: """
      {whole_saved_header}
      MED1,B,2027-01-06 09:00,2027-01-06 11:00,0,0
      KL2,A,2027-01-06 10:00,2027-01-06 11:00,0,0
      """,
  }

  with_day(day, () => {
    expect replan("", "--now 2027-01-06T09:00") == CommandResult {
      stdout: """
        Placed 2 of 2 flights.
        Preference points: 1 (0 on a first choice, 1 on another preferred stand).
        Fixed flights on their stands: 0 of 1.
        Changes: 0 moved to another stand, 0 lost a stand.
        MED1 keeps B, though it's fixed to A.
        This plan is proven best.

        Flight  Aircraft  Arrives           Departs           Stand  Was  Delay (in/out)
        MED1    A320      2027-01-06 09:00  2027-01-06 11:00  B
        KL2     A320      2027-01-06 10:00  2027-01-06 11:00  A

        """,
    }
  })
}

test "a waiting aircraft moves so that a fixed flight can be next to its saved stand"
    with scenarios {
  day = Day {
    stands: """
      {stands_header}
      A,80.00,10,5,B
      B,65.00,10,5,
      C,36.00,10,5,
      """,
    incompatible: """
      {pairs_header}
      A320,B77W
      """,
    flights: """
      {flights_header},traffic,fixed
      KL1,E190,28.72,2027-01-06 09:00,2027-01-06 10:00,,,
      LH2,A320,35.80,2027-01-06 10:15,2027-01-06 11:30,,,
      GOV3,B77W,64.80,2027-01-06 11:00,2027-01-06 13:00,,,B
      """,
    saved: """
      {whole_saved_header}
      KL1,A,2027-01-06 09:00,2027-01-06 10:00,0,0
      LH2,A,2027-01-06 10:15,2027-01-06 11:30,0,0
      GOV3,,2027-01-06 11:00,2027-01-06 13:00,0,0
      """,
  }

  with_day(day, () => {
    expect replan("KL1,0,18", "--now 2027-01-06T10:20") == CommandResult {
      stdout: """
        Placed 3 of 3 flights.
        Preference points: 0 (0 on a first choice, 0 on another preferred stand).
        Fixed flights on their stands: 1 of 1.
        Changes: 1 moved to another stand, 0 lost a stand.
        LH2 is taken to wait 18 min for A.
        LH2 has arrived, but can't keep A.
        This plan is proven best.

        Flight  Aircraft  Arrives           Departs           Stand  Was     Delay (in/out)
        KL1     E190      2027-01-06 09:00  2027-01-06 10:18  A              0/18 min
        LH2     A320      2027-01-06 10:33  2027-01-06 11:30  C      A       18/0 min
        GOV3    B77W      2027-01-06 11:00  2027-01-06 13:00  B      (none)

        """,
    }
  })
}

// LH2 and MED3 are both saved on A, and MED3 is fixed to it.
const two_behind_one = Day {
  stands: """
    {stands_header}
    A,80.00,10,5,
    B,80.00,10,5,
    """,
  flights: """
    {flights_header},traffic,fixed
    KL1,A320,35.80,2027-01-06 08:00,2027-01-06 09:00,,,
    LH2,A320,35.80,2027-01-06 09:15,2027-01-06 10:00,,,
    MED3,A320,35.80,2027-01-06 10:16,2027-01-06 11:15,,,A
    """,
  saved: """
    {whole_saved_header}
    KL1,A,2027-01-06 08:00,2027-01-06 09:00,0,0
    LH2,A,2027-01-06 09:15,2027-01-06 10:00,0,0
    MED3,A,2027-01-06 10:16,2027-01-06 11:15,0,0
    """,
}

test "the waits aren't worked out again once an aircraft has given way" with scenarios {
  with_day(two_behind_one, () => {
    expect replan("KL1,0,78\nLH2,60,90", "--now 2027-01-06T10:20") == CommandResult {
      exit_code: 1,
      stdout: """
        Placed 2 of 3 flights.
        Preference points: 0 (0 on a first choice, 0 on another preferred stand).
        Fixed flights on their stands: 0 of 1.
        Changes: 0 moved to another stand, 1 lost a stand.
        MED3 has arrived, but can't keep A.
        LH2 is taken to wait 18 min for A.
        This plan is proven best.

        Flight  Aircraft  Arrives           Departs           Stand   Was  Delay (in/out)
        KL1     A320      2027-01-06 08:00  2027-01-06 10:18  A            0/78 min
        MED3    A320      2027-01-06 10:16  2027-01-06 11:15  (none)  A
        LH2     A320      2027-01-06 10:33  2027-01-06 11:30  A            78/90 min

        MED3 (A320, 35.80 m, 2027-01-06 10:16 to 11:15) can't be placed:
          A: taken by KL1 from 08:00 to 10:18; taken by LH2 from 10:33 to 11:30
          B: the flight is fixed to A

        """,
    }
  })
}

test "a fixed flight whose wait is entered as an arrival delay gets its stand" with scenarios {
  with_day(two_behind_one, () => {
    expect replan("KL1,0,78\nLH2,60,90\nMED3,17,0", "--now 2027-01-06T10:20") == CommandResult {
      stdout: """
        Placed 3 of 3 flights.
        Preference points: 0 (0 on a first choice, 0 on another preferred stand).
        Fixed flights on their stands: 1 of 1.
        Changes: 1 moved to another stand, 0 lost a stand.
        LH2 is taken to wait 18 min for A.
        LH2 has arrived, but can't keep A.
        This plan is proven best.

        Flight  Aircraft  Arrives           Departs           Stand  Was  Delay (in/out)
        KL1     A320      2027-01-06 08:00  2027-01-06 10:18  A           0/78 min
        LH2     A320      2027-01-06 10:33  2027-01-06 11:30  B      A    78/90 min
        MED3    A320      2027-01-06 10:33  2027-01-06 11:15  A           17/0 min

        """,
    }
  })
}
