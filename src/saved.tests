import ./airport { Delay }
import ./model

test "a saved plan reads back with its stands and its delays" (seed: u16, early: u8, late: u8) {
  var day = model.random_day(seed, 2, 6)
  for f, name in ["=1+1", "'=A", "a,\"b\"", "007", "-5"] { day.flights[f].name = name }
  day.airport.stands[0].name = "@1"
  var flights = copy day.flights
  flights[1] = flights[1].with_delay(Delay { arrival: -Int(early), departure: late })
  var plan = Plan.new(day.airport, flights)
  plan.fill()

  rows = parse("p", write(plan))
  expect read_stands(day.flights, day.airport.stands, rows) == plan.stand_of
  delays.apply(edit day.flights, rows)
  expect day.flights == flights
}

test "a plan for other flights or other stands is refused" {
  day = model.random_day(1, 2, 2)
  (rows, message) = each(
    ("F9,S0,0,0", "there's no flight called F9"),
    ("F0,S9,0,0", "there's no stand called S9"),
    ("F0,S0,0,0\nF0,S1,0,0", "flight F0 is listed twice"),
  )
  text = "flight,stand,arrival_delay,departure_delay\n{rows}"
  _ = read_stands(day.flights, day.airport.stands, parse("p", text)) catch e {
    expect e.message == message
    return
  }

  expect false
}
