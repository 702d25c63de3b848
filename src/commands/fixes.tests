// Fixed flights.
import server/scenarios { CommandResult, run_command }
import ../main { Day, flights_header, restrictions_header, stands_header, with_day }

test "a fix doesn't override a limit, and of those that clash, the most are met" with scenarios {
  day = Day {
    stands: """
      {stands_header}
      A,65.00,10,5,
      B,36.00,10,5,
      C,65.00,10,5,
      """,
    flights: """
      {flights_header},traffic,fixed
      GOV1,A320,35.80,2027-01-06 09:00,2027-01-06 13:00,A,,A
      MED2,A320,35.80,2027-01-06 09:30,2027-01-06 10:30,,,A
      MED3,A320,35.80,2027-01-06 11:00,2027-01-06 12:00,,,A
      EK4,B77W,64.80,2027-01-06 14:00,2027-01-06 16:00,,,B
      MED5,A320,35.80,2027-01-06 17:00,2027-01-06 18:00,,,C
      """,
    restrictions: """
      {restrictions_header}
      C,2027-01-06 18:04,,,"works, phase 2"
      """,
  }

  with_day(day, () => {
    expect run_command("plan day") == CommandResult {
      exit_code: 1,
      stdout: """
        Placed 2 of 5 flights.
        Preference points: 0 (0 on a first choice, 0 on another preferred stand).
        Restrictions read: 1.
        Fixed flights on their stands: 2 of 5.
        This plan is proven best.

        Flight  Aircraft  Arrives           Departs           Stand
        GOV1    A320      2027-01-06 09:00  2027-01-06 13:00  (none)
        MED2    A320      2027-01-06 09:30  2027-01-06 10:30  A
        MED3    A320      2027-01-06 11:00  2027-01-06 12:00  A
        EK4     B77W      2027-01-06 14:00  2027-01-06 16:00  (none)
        MED5    A320      2027-01-06 17:00  2027-01-06 18:00  (none)

        GOV1 (A320, 35.80 m, 2027-01-06 09:00 to 13:00) can't be placed:
          A: taken by MED2 from 09:30 to 10:30; taken by MED3 from 11:00 to 12:00
          B, C: the flight is fixed to A

        EK4 (B77W, 64.80 m, 2027-01-06 14:00 to 16:00) can't be placed:
          A, C: the flight is fixed to B
          B: too small, at 36.00 m

        MED5 (A320, 35.80 m, 2027-01-06 17:00 to 18:00) can't be placed:
          A, B: the flight is fixed to C
          C: closed from 2027-01-06 18:04 (works, phase 2), too close for towing

        """,
    }
  })
}
