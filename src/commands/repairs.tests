// Repairing a saved plan after delays.
import server/scenarios { CommandResult, run_command, write_file }
import ../main { Day, pairs_header, refusal, replan, saved_header, three_flights, with_day }

test "a delay moves only the flights that have to move" with scenarios {
  with_day(three_flights, () => {
    _ = run_command("plan day --out plan.csv")
    expect replan("").stdout.contains("Changes: 0 moved to another stand, 0 lost a stand.")
    write_file("day/incompatible.csv", pairs_header)
    expect replan("BIG,0,1") == CommandResult {
      stdout: """
        Placed 3 of 3 flights.
        Preference points: 5 (2 on a first choice, 1 on another preferred stand).
        Changes: 1 moved to another stand, 0 lost a stand.
        This plan is proven best.

        Flight  Aircraft  Arrives           Departs           Stand  Was  Delay (in/out)
        BIG     A388      2027-01-06 08:00  2027-01-06 10:01  A           0/1 min
        SMALL   A320      2027-01-06 08:30  2027-01-06 09:30  B
        WIDE    B77W      2027-01-06 10:15  2027-01-06 12:00  B      A

        """,
    }
  })
}

test "a delay of one minute never makes incompatible aircraft neighbors" with scenarios {
  with_day(Day { ..three_flights, saved: "{saved_header}\nBIG,A,0,0\nWIDE,B,0,0\n" }, () => {
    expect replan("").stdout.contains("Changes: 0 moved to another stand, 0 lost a stand.")
    run = replan("BIG,0,1")
    expect run.exit_code == 1
    expect run.stdout.contains("Changes: 0 moved to another stand, 1 lost a stand.")
    expect run.stdout.contains("B: next to BIG, an incompatible A388 on A from 08:00 to 10:01")
  })
}

test "a second repair remembers the first one's delays" with scenarios {
  with_day(three_flights, () => {
    _ = run_command("plan day --out first.csv")
    write_file("delays.csv", "flight,arrival_delay,departure_delay\nBIG,0,30\n")
    expect run_command("replan day first.csv delays.csv --out plan.csv").exit_code == 1
    run = replan("SMALL,5,5")
    expect run.exit_code == 1 and run.stdout.contains("2027-01-06 08:00  2027-01-06 10:30")
    expect replan("BIG,0,0").exit_code == 0
    expect replan("BIG,0,0", "--out plan.csv") == refusal("--out would overwrite one of the inputs")
    expect replan("HUGE,0,0") == refusal("delays.csv, line 2: there's no flight called HUGE")
  })
}
