// Which times --now may have.
import server/scenarios
import ../main { Day, flights_header, refusal, replan, stands_header, whole_saved_header, with_day }

test "a --now that's too late is refused, with the delayed departure" with scenarios {
  day = Day {
    stands: """
      {stands_header}
      A,80.00,10,5,
      B,80.00,10,5,
      """,
    flights: """
      {flights_header},traffic,fixed
      KL1,A320,35.80,2027-01-06 09:00,2027-01-06 10:00,A,,
      """,
    saved: """
      {whole_saved_header}
      KL1,A,2027-01-06 09:00,2027-01-06 10:00,0,0
      """,
  }

  with_day(day, () => {
    expect replan("KL1,0,20", "--now 2027-01-06T22:21")
      == refusal("--now is more than 12 hours after the last departure, at 2027-01-06 10:20")
  })
}
