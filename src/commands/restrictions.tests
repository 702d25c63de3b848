// Closed and reserved stands.
import server/scenarios { CommandResult, read_file, run_command, write_file }
import ../main {
  Day, flights_header, refusal, replan, restrictions_header, saved_header, stands_header,
  three_flights, tight_turnaround, with_day,
}

test "a reserved stand only goes to the traffic that it lists" with scenarios {
  day = Day {
    stands: """
      {stands_header}
      A,36.00,10,5,
      B,36.00,10,5,
      R,36.00,10,5,
      """,
    flights: """
      {flights_header},traffic
      F1,A320,35.80,2027-01-06 08:00,2027-01-06 09:00,B A,int
      F2,A320,35.80,2027-01-06 08:05,2027-01-06 09:05,A,DOM
      F3,A320,35.80,2027-01-06 08:10,2027-01-06 09:10,A B,
      F4,A320,35.80,2027-01-06 10:00,2027-01-06 11:00,A,Cargo
      """,
    restrictions: """
      {restrictions_header}
      A,,,INT cargo,
      B,,,DOM,no passport control
      """,
  }

  with_day(day, () => {
    expect run_command("plan day") == CommandResult {
      stdout: """
        Placed 4 of 4 flights.
        Preference points: 3 (1 on a first choice, 1 on another preferred stand).
        Restrictions read: 2.
        This plan is proven best.

        Flight  Aircraft  Arrives           Departs           Stand
        F1      A320      2027-01-06 08:00  2027-01-06 09:00  A
        F2      A320      2027-01-06 08:05  2027-01-06 09:05  B
        F3      A320      2027-01-06 08:10  2027-01-06 09:10  R
        F4      A320      2027-01-06 10:00  2027-01-06 11:00  A

        """,
    }
  })
}

test "a closure counts tow buffers, to the minute" with scenarios {
  day = Day {
    stands: """
      {stands_header}
      A,36.00,10,5,
      B,36.00,10,5,
      """,
    flights: """
      {flights_header}
      F1,A320,35.80,2027-01-06 09:00,2027-01-06 09:55,A
      F2,A320,35.80,2027-01-06 09:01,2027-01-06 09:56,B
      F3,A320,35.80,2027-01-06 11:00,2027-01-06 12:00,
      F4,A320,35.80,2027-01-06 14:09,2027-01-06 15:00,B
      F5,A320,35.80,2027-01-06 14:10,2027-01-06 15:00,A
      """,
    restrictions: """
      {restrictions_header}
      A B,2027-01-06 10:00,2027-01-06 14:00,,resurfacing
      """,
  }

  with_day(day, () => {
    expect run_command("plan day") == CommandResult {
      exit_code: 1,
      stdout: """
        Placed 2 of 5 flights.
        Preference points: 4 (2 on a first choice, 0 on another preferred stand).
        Restrictions read: 1.
        This plan is proven best.

        Flight  Aircraft  Arrives           Departs           Stand
        F1      A320      2027-01-06 09:00  2027-01-06 09:55  A
        F2      A320      2027-01-06 09:01  2027-01-06 09:56  (none)
        F3      A320      2027-01-06 11:00  2027-01-06 12:00  (none)
        F4      A320      2027-01-06 14:09  2027-01-06 15:00  (none)
        F5      A320      2027-01-06 14:10  2027-01-06 15:00  A

        F2 (A320, 35.80 m, 2027-01-06 09:01 to 09:56) can't be placed:
          A, B: closed from 2027-01-06 10:00 until 2027-01-06 14:00 (resurfacing), too close for towing

        F3 (A320, 35.80 m, 2027-01-06 11:00 to 12:00) can't be placed:
          A, B: closed from 2027-01-06 10:00 until 2027-01-06 14:00 (resurfacing)

        F4 (A320, 35.80 m, 2027-01-06 14:09 to 15:00) can't be placed:
          A, B: closed from 2027-01-06 10:00 until 2027-01-06 14:00 (resurfacing), too close for towing

        """,
    }
  })
}

test "an explanation gives just the rows that bar the flight, in the file's order" with scenarios {
  day = Day {
    stands: """
      {stands_header}
      A,65.00,10,5,
      B,36.00,10,5,
      C,65.00,10,5,
      R,65.00,10,5,
      """,
    flights: """
      {flights_header},traffic
      F1,B77W,64.80,2027-01-06 09:00,2027-01-06 11:00,A,INT
      F2,B77W,64.80,2027-01-06 11:30,2027-01-06 13:30,A,INT
      F3,B77W,64.80,2027-01-06 10:00,2027-01-06 14:00,R,
      F4,B77W,64.80,2027-01-06 12:10,2027-01-06 12:50,A,DOM
      """,
    restrictions: """
      {restrictions_header}
      A,2027-01-06 13:00,2027-01-06 13:30,,bridge check
      A,,2027-01-06 12:00,INT,
      A,2027-01-06 12:00,,DOM,
      B C,,,mail CARGO,
      """,
  }

  with_day(day, () => {
    expect run_command("plan day") == CommandResult {
      exit_code: 1,
      stdout: """
        Placed 3 of 4 flights.
        Preference points: 6 (3 on a first choice, 0 on another preferred stand).
        Restrictions read: 4.
        This plan is proven best.

        Flight  Aircraft  Arrives           Departs           Stand
        F1      B77W      2027-01-06 09:00  2027-01-06 11:00  A
        F3      B77W      2027-01-06 10:00  2027-01-06 14:00  R
        F2      B77W      2027-01-06 11:30  2027-01-06 13:30  (none)
        F4      B77W      2027-01-06 12:10  2027-01-06 12:50  A

        F2 (B77W, 64.80 m, 2027-01-06 11:30 to 13:30) can't be placed:
          A: closed from 2027-01-06 13:00 until 2027-01-06 13:30 (bridge check); only for DOM from 2027-01-06 12:00
          B: too small, at 36.00 m
          C: only for MAIL or CARGO
          R: taken by F3 from 10:00 to 14:00

        """,
    }
  })
}

test "a restrictions.csv with no rows only adds its count to the report" with scenarios {
  var stdout = ""
  with_day(three_flights, () => {
    stdout = run_command("plan day").stdout.replace("This plan", "Restrictions read: 0.\nThis plan")
  })

  with_day(Day { ..three_flights, restrictions: restrictions_header }, () => {
    expect run_command("plan day") == CommandResult { stdout }
    expect run_command("plan day --out day/restrictions.csv")
      == refusal("--out would overwrite one of the inputs")
  })
}

test "a reserved stand needs a traffic column, and a closure has to last" with scenarios {
  reserved = "{restrictions_header}\nA,,,INT cargo,\nB,,,DOM,no passport control"
  with_day(Day { ..three_flights, restrictions: reserved }, () => {
    expect run_command("plan day")
      == refusal("flights.csv, line 1: there's no column called traffic")
  })

  closed = "{restrictions_header}\nA,2027-01-06 10:00,2027-01-06 10:00,,resurfacing"
  with_day(Day { ..three_flights, restrictions: closed }, () => {
    expect run_command("plan day")
      == refusal("restrictions.csv, line 2: until has to be after from")
  })
}

const fuel_spill = Day {
  stands: """
    {stands_header}
    A,36.00,10,5,
    B,36.00,10,5,
    """,
  flights: """
    {flights_header}
    F1,A320,35.80,2027-01-06 09:00,2027-01-06 11:00,A
    F2,A320,35.80,2027-01-06 12:00,2027-01-06 13:00,A
    F3,A320,35.80,2027-01-06 07:00,2027-01-06 08:00,A
    """,
  restrictions: """
    {restrictions_header}
    A,2027-01-06 10:00,,,fuel spill
    """,
  saved: """
    {saved_header}
    F1,A,0,0
    F2,A,0,0
    F3,A,0,0
    """,
}

test "a repair moves flights off a closed stand, and counts the moves" with scenarios {
  with_day(fuel_spill, () => {
    expect replan("") == CommandResult {
      stdout: """
        Placed 3 of 3 flights.
        Preference points: 2 (1 on a first choice, 0 on another preferred stand).
        Restrictions read: 1.
        Changes: 2 moved to another stand, 0 lost a stand.
        This plan is proven best.

        Flight  Aircraft  Arrives           Departs           Stand  Was  Delay (in/out)
        F3      A320      2027-01-06 07:00  2027-01-06 08:00  A
        F1      A320      2027-01-06 09:00  2027-01-06 11:00  B      A
        F2      A320      2027-01-06 12:00  2027-01-06 13:00  B      A

        """,
    }
  })
}

test "an aircraft keeps a closed stand, and the exit code is 1 until it departs" with scenarios {
  with_day(fuel_spill, () => {
    expect replan("", "--now 2027-01-06T10:59") == CommandResult {
      exit_code: 1,
      stdout: """
        Placed 3 of 3 flights.
        Preference points: 4 (2 on a first choice, 0 on another preferred stand).
        Restrictions read: 1.
        Changes: 1 moved to another stand, 0 lost a stand.
        F1 keeps A, though it's closed from 2027-01-06 10:00 (fuel spill).
        This plan is proven best.

        Flight  Aircraft  Arrives           Departs           Stand  Was  Delay (in/out)
        F3      A320      2027-01-06 07:00  2027-01-06 08:00  A
        F1      A320      2027-01-06 09:00  2027-01-06 11:00  A
        F2      A320      2027-01-06 12:00  2027-01-06 13:00  B      A

        """,
    }

    departed = replan("", "--now 2027-01-06T11:00")
    expect departed.exit_code == 0 and departed.stdout.contains("F1 keeps A, though it's closed")
    expect replan("", "--now 2027-01-06T08:59") == replan("")
  })
}

test "an aircraft waits for a barred stand, but one that can't keep its own obeys every row"
    with scenarios {
  day = Day {
    stands: """
      {stands_header}
      A,36.00,10,5,
      B,36.00,10,5,
      C,36.00,10,5,
      D,36.00,10,5,
      """,
    flights: """
      {flights_header}
      F1,A320,35.80,2027-01-06 08:00,2027-01-06 09:00,A
      F2,A320,35.80,2027-01-06 09:15,2027-01-06 10:00,A
      F3,A320,35.80,2027-01-06 08:10,2027-01-06 09:10,B
      F4,A320,35.80,2027-01-06 09:30,2027-01-06 11:00,B C
      """,
    restrictions: """
      {restrictions_header}
      A,2027-01-06 10:02,2027-01-06 11:00,,lamp repair
      C,,,,
      """,
    saved: """
      {saved_header}
      F1,A,0,0
      F2,A,0,0
      F3,B,0,0
      F4,B,0,0
      """,
  }

  with_day(day, () => {
    expect replan("F1,0,7\nF3,0,80", "--now 2027-01-06T10:00") == CommandResult {
      stdout: """
        Placed 4 of 4 flights.
        Preference points: 6 (3 on a first choice, 0 on another preferred stand).
        Restrictions read: 2.
        Changes: 1 moved to another stand, 0 lost a stand.
        F2 is taken to wait 7 min for A.
        F2 keeps A, though it's closed from 2027-01-06 10:02 until 2027-01-06 11:00 (lamp repair), too close for towing.
        F4 has arrived, but can't keep B.
        This plan is proven best.

        Flight  Aircraft  Arrives           Departs           Stand  Was  Delay (in/out)
        F1      A320      2027-01-06 08:00  2027-01-06 09:07  A           0/7 min
        F3      A320      2027-01-06 08:10  2027-01-06 10:30  B           0/80 min
        F2      A320      2027-01-06 09:22  2027-01-06 10:00  A           7/0 min
        F4      A320      2027-01-06 09:30  2027-01-06 11:00  D      B

        """,
    }
  })
}

test "in a later repair, an aircraft whose saved wait isn't over obeys a closure" with scenarios {
  restrictions = "{restrictions_header}\nA,2027-01-06 10:00,2027-01-06 11:00,,"
  with_day(Day { ..tight_turnaround, restrictions }, () => {
    first = replan("F1,0,30", "--now 2027-01-06T09:30 --out new.csv")
    expect first.exit_code == 1
      and first.stdout.contains("F2 is taken to wait 30 min for A.\nF2 keeps A, though")

    write_file("plan.csv", read_file("new.csv") else panic("the plan was saved"))
    second = replan("", "--now 2027-01-06T09:40")
    expect second.exit_code == 0
      and second.stdout.contains("2027-01-06 09:50  2027-01-06 12:00  B      A")
  })
}
