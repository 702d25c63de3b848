// Aircraft that have arrived by --now, and how they wait for their saved stands.
import server/scenarios { CommandResult, read_file, write_file }
import ../main {
  Day, flights_header, pairs_header, replan, saved_header, stands_header, three_flights,
  tight_turnaround, with_day,
}

test "--now keeps a parked aircraft where it is, even at the cost of a flight" with scenarios {
  with_day(Day { ..three_flights, saved: "{saved_header}\nSMALL,A,0,0\n" }, () => {
    expect replan("BIG,60,0", "--now 2027-01-06T08:29").exit_code == 0
    run = replan("BIG,60,0", "--now 2027-01-06T08:30")
    expect run.exit_code == 1 and run.stdout.contains("A: taken by SMALL from 08:30 to 09:30")
    expect replan("", "--now 08:30").stderr.contains("should be a time such as")
  })
}

test "an aircraft waits for one that left late, and the next repair remembers it" with scenarios {
  with_day(tight_turnaround, () => {
    stdout = """
      Placed 3 of 3 flights.
      Preference points: 6 (3 on a first choice, 0 on another preferred stand).
      Changes: 0 moved to another stand, 0 lost a stand.
      F2 is taken to wait 1 min for A.
      This plan is proven best.

      Flight  Aircraft  Arrives           Departs           Stand  Was  Delay (in/out)
      F1      A320      2027-01-06 08:00  2027-01-06 09:01  A           0/1 min
      F2      A320      2027-01-06 09:21  2027-01-06 12:00  A           1/0 min
      F3      A320      2027-01-06 11:30  2027-01-06 12:30  B

      """
    expect replan("F1,0,1", "--now 2027-01-06T11:00 --out new.csv") == CommandResult { stdout }
    new_plan = read_file("new.csv") else panic("the plan was saved")
    expect new_plan.contains("\nF2,A,2027-01-06 09:21,2027-01-06 12:00,1,0\n")

    write_file("plan.csv", new_plan)
    expect replan("", "--now 2027-01-06T11:10")
      == CommandResult { stdout: stdout.replace("F2 is taken to wait 1 min for A.\n", "") }

    // A new delay replaces the saved one, wait and all, so the wait isn't counted twice.
    expect replan("F2,0,0", "--now 2027-01-06T11:10") == CommandResult { stdout }
  })
}

test "an aircraft doesn't wait for one that's still there, and the report says so" with scenarios {
  with_day(tight_turnaround, () => {
    expect replan("F1,0,30", "--now 2027-01-06T09:29") == CommandResult {
      stdout: """
        Placed 3 of 3 flights.
        Preference points: 2 (1 on a first choice, 0 on another preferred stand).
        Changes: 2 moved to another stand, 0 lost a stand.
        F2 has arrived, but can't keep A.
        This plan is proven best.

        Flight  Aircraft  Arrives           Departs           Stand  Was  Delay (in/out)
        F1      A320      2027-01-06 08:00  2027-01-06 09:30  A           0/30 min
        F2      A320      2027-01-06 09:20  2027-01-06 12:00  B      A
        F3      A320      2027-01-06 11:30  2027-01-06 12:30  A      B

        """,
    }
  })
}

test "an aircraft keeps a stand that it only gets after --now" with scenarios {
  day = Day {
    stands: """
      {stands_header}
      A,36.00,10,10,
      B,36.00,10,10,
      """,
    flights: """
      {flights_header}
      F1,A320,35.80,2027-01-06 08:00,2027-01-06 09:00,A
      F2,A320,35.80,2027-01-06 09:20,2027-01-06 10:30,A
      F4,A320,35.80,2027-01-06 10:50,2027-01-06 11:30,A
      F5,A320,35.80,2027-01-06 11:50,2027-01-06 12:30,A
      """,
    saved: """
      {saved_header}
      F1,A,0,0
      F2,A,0,0
      F4,A,0,0
      F5,A,0,0
      """,
  }

  with_day(day, () => {
    expect replan("F1,0,30\nF2,0,90", "--now 2027-01-06T09:30") == CommandResult {
      stdout: """
        Placed 4 of 4 flights.
        Preference points: 4 (2 on a first choice, 0 on another preferred stand).
        Changes: 2 moved to another stand, 0 lost a stand.
        F2 is taken to wait 30 min for A.
        This plan is proven best.

        Flight  Aircraft  Arrives           Departs           Stand  Was  Delay (in/out)
        F1      A320      2027-01-06 08:00  2027-01-06 09:30  A           0/30 min
        F2      A320      2027-01-06 09:50  2027-01-06 12:00  A           30/90 min
        F4      A320      2027-01-06 10:50  2027-01-06 11:30  B      A
        F5      A320      2027-01-06 11:50  2027-01-06 12:30  B      A

        """,
    }
  })
}

test "a wait for a neighbor adds to a delay, and notices are in the table's order" with scenarios {
  day = Day {
    stands: """
      {stands_header}
      A,80.00,15,10,B
      B,65.00,10,5,
      C,36.00,5,5,
      """,
    incompatible: """
      {pairs_header}
      A388,A359
      """,
    flights: """
      {flights_header}
      EK1,A388,79.75,2027-01-06 07:00,2027-01-06 09:00,A
      LH3,A320,35.80,2027-01-06 07:30,2027-01-06 08:15,B
      KL4,B738,35.79,2027-01-06 08:30,2027-01-06 08:55,B
      SQ2,A359,64.75,2027-01-06 09:20,2027-01-06 11:30,B
      """,
    saved: """
      {saved_header}
      EK1,A,0,0
      LH3,B,0,0
      KL4,B,0,0
      SQ2,B,0,0
      """,
  }

  with_day(day, () => {
    expect replan("EK1,0,12\nLH3,0,25\nSQ2,5,0", "--now 2027-01-06T10:00") == CommandResult {
      stdout: """
        Placed 4 of 4 flights.
        Preference points: 6 (3 on a first choice, 0 on another preferred stand).
        Changes: 1 moved to another stand, 0 lost a stand.
        KL4 has arrived, but can't keep B.
        SQ2 is taken to wait 7 min for B.
        This plan is proven best.

        Flight  Aircraft  Arrives           Departs           Stand  Was  Delay (in/out)
        EK1     A388      2027-01-06 07:00  2027-01-06 09:12  A           0/12 min
        LH3     A320      2027-01-06 07:30  2027-01-06 08:40  B           0/25 min
        KL4     B738      2027-01-06 08:30  2027-01-06 08:55  C      B
        SQ2     A359      2027-01-06 09:32  2027-01-06 11:30  B           12/0 min

        """,
    }
  })
}

test "without --now, nothing waits and there are no notices" with scenarios {
  with_day(tight_turnaround, () => {
    stdout = replan("F1,0,1").stdout
    expect stdout.contains("1 moved to another stand, 0 lost a stand.\nThis plan is proven best.")
    expect stdout.contains("F2      A320      2027-01-06 09:20")
  })
}

test "a wait counts in the order of the notices, and in the explanations" with scenarios {
  day = Day {
    stands: """
      {stands_header}
      A,36,10,10,
      """,
    flights: """
      {flights_header}
      F1,A320,35.8,2027-01-06 08:00,2027-01-06 09:00,A
      F2,A320,35.8,2027-01-06 09:20,2027-01-06 12:00,A
      F3,B77W,64.8,2027-01-06 09:30,2027-01-06 12:00,A
      F4,A320,35.8,2027-01-06 11:00,2027-01-06 12:00,A
      """,
    saved: """
      {saved_header}
      F1,A,0,0
      F2,A,0,0
      F3,A,0,0
      F4,A,0,0
      """,
  }

  with_day(day, () => {
    run = replan("F1,0,30", "--now 2027-01-06T10:00")
    expect run.exit_code == 1
      and run.stdout.lines()[2..6] == [
        "Changes: 0 moved to another stand, 2 lost a stand.",
        "F3 has arrived, but can't keep A.",
        "F2 is taken to wait 30 min for A.",
        "This plan is proven best.",
      ]
    expect run.stdout.ends_with("  A: taken by F2 from 09:50 to 12:00\n")
  })
}
