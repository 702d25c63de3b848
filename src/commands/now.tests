// Which times --now may have.
import server/scenarios { CommandResult, read_file }
import ../main {
  Day, flights_header, refusal, replan, saved_header, stands_header, two_on_one_stand,
  whole_saved_header, with_day,
}

fn too_early(first_arrival: Str) -> CommandResult {
  refusal("--now is more than 12 hours before the first arrival, at {first_arrival}")
}

test "a --now with last year's date doesn't move a parked aircraft" with scenarios {
  with_day(two_on_one_stand, () => {
    expect replan("KL1,0,30", "--now 2026-01-06T09:50 --out new.csv")
      == too_early("2027-01-06 09:00")
    expect read_file("new.csv") is none
  })
}

test "--now may be 12 hours from the flights, with their saved and new delays" with scenarios {
  (saved_rows, delay_rows) = each(
    ("KL1,A,,,-10,0\nLH2,A,,,0,20", ""),
    ("KL1,A,,,-90,0\nLH2,A,,,0,90", "KL1,-10,0\nLH2,0,20"),
  )
  with_day(Day { ..two_on_one_stand, saved: "{whole_saved_header}\n{saved_rows}" }, () => {
    expect replan(delay_rows, "--now 2027-01-05T20:49") == too_early("2027-01-06 08:50")
    expect replan(delay_rows, "--now 2027-01-05T20:50").exit_code == 0
    expect replan(delay_rows, "--now 2027-01-06T23:50").exit_code == 0
    expect replan(delay_rows, "--now 2027-01-06T23:51")
      == refusal("--now is more than 12 hours after the last departure, at 2027-01-06 11:50")
  })
}

test "with no flights, any --now is accepted" with scenarios {
  with_day(Day { ..two_on_one_stand, flights: flights_header, saved: saved_header }, () => {
    expect replan("", "--now {each("0000-01-01T00:00", "9999-12-31T23:59")}").exit_code == 0
  })
}

test "a --now that's too late is refused, with the delayed departure" with scenarios {
  day = Day {
    stands: """
      {stands_header}
      A,80.00,10,5,
      B,80.00,10,5,
      """,
    flights: """
      {flights_header},traffic,fixed
      KL1,A320,35.80,2027-01-06 09:00,2027-01-06 10:00,A,,
      """,
    saved: """
      {whole_saved_header}
      KL1,A,2027-01-06 09:00,2027-01-06 10:00,0,0
      """,
  }

  with_day(day, () => {
    expect replan("KL1,0,20", "--now 2027-01-06T22:21")
      == refusal("--now is more than 12 hours after the last departure, at 2027-01-06 10:20")
  })
}
