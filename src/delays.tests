import ./samples { stay }

fn delayed(lists: [Str]) -> List<(Int, Int)> {
  var flights = ["F", "G"].map(name => stay(100, 160, name))
  for rows in lists {
    apply(edit flights, parse("d", "flight,arrival_delay,departure_delay\n{rows}"))
  }

  flights.map(flight => (flight.arrives, flight.departs))
}

fn mistake(rows: Str) -> Text {
  _ = delayed([rows]) catch e { return "{e.line}: {e.message}" }
  "none"
}

expect delayed(["G,-10,45"]) == [(100, 160), (90, 205)]

test "a later delay replaces the flight's earlier one, and leaves the others" {
  expect delayed(["F,30,30\nG,5,5", "F,40,20"]) == [(140, 180), (105, 165)]
}

type Minutes = Int where -29 <= it <= 29  // Neither flight can then depart before it arrives.
data Update { f: (Minutes, Minutes)?, g: (Minutes, Minutes)?, is_reversed: Bool }

test "every run of valid lists is accepted, and each flight has its latest delay" (
  updates: List<Update>,
) {
  var lists = List<Text>(), times: List<(Int, Int)> = [(100, 160), (100, 160)]
  for update in updates {
    var rows = List<Text>()
    for f, (name, delay) in [("F", update.f), ("G", update.g)] {
      (arrival, departure) = delay else continue
      rows.push("{name},{arrival},{departure}")
      times[f] = (100 + arrival, 160 + departure)
    }

    if update.is_reversed { rows.reverse() }
    lists.push(rows.join("\n"))
  }

  expect delayed(lists.map(list => list[..])) == times
}

test "mistakes in the delays" {
  expect mistake("H,5,5") == "2: there's no flight called H"
  expect mistake("F,5,5\nF,6,6") == "3: flight F is listed twice"
  expect mistake("F,5,") == "2: departure_delay is blank"
  expect mistake("F,1h,5") == "2: arrival_delay should be whole minutes, but it's 1h"
  expect mistake("F,59,0") == "none"
  expect mistake("F,60,0") == "2: with these delays, F wouldn't depart after it arrives"
  expect mistake(each("F,0,9223372036854775807", "F,-9223372036854775808,0"))
    == "2: with these delays, F would be outside the years 0 to 9999"
}
