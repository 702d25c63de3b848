import ./airport { Airport }
import ./samples { stay }

fn explain_last(stands: [Stand], flights: [Flight]) -> Text {
  var plan = Plan.new(Airport { stands }, flights)
  plan.fill()
  explain(plan, flights.size - 1)
}

test "every flight in the way is named, and stands with one reason share a line" {
  stands = [
    Stand { name: "S1", max_wingspan: 30 },
    Stand { name: "A", max_wingspan: 36, tow_on: 10, tow_off: 5 },
    Stand { name: "S2", max_wingspan: 30 },
  ]
  flights = [
    stay(-60, 70, name: "EARLY"),
    stay(120, 1500, name: "LATE"),
    stay(60, 120, wingspan: 35.8),
  ]
  expect explain_last(stands, flights).lines() == [
    "F (A320, 35.80 m, 1970-01-01 01:00 to 02:00) can't be placed:",
    "  S1, S2: too small, at 30.00 m",
    "  A: taken by EARLY from 1969-12-31 23:00 to 1970-01-01 01:10; "
      + "taken by LATE from 02:00 to 1970-01-02 01:00 (towing needs 15 min, and the gap is 0)",
  ]
}

expect explain_last([], [stay(0, 1)]).ends_with("placed:\n  the airport has no stands\n")

test "a flight that has stayed overnight doesn't seem to have left the day before" {
  flights = [stay(480, 1440 + 600, name: "NIGHT"), stay(1440 + 540, 1440 + 660, wingspan: 35.8)]
  expect explain_last([Stand { name: "A", max_wingspan: 36 }], flights).lines() == [
    "F (A320, 35.80 m, 1970-01-02 09:00 to 11:00) can't be placed:",
    "  A: taken by NIGHT from 1970-01-01 08:00 to 1970-01-02 10:00",
  ]
}

type WithinDays = Int where -4000 <= it <= 4000

// Reads "START to END" as a person would: a time with no date is on the last day that was named.
fn read_stay(text: Str, day: Str) -> List<Minute?> {
  var named: Text = day, minutes = List<Minute?>()
  for time in text.split_text(" to ") {
    if time.cut(' ') is (date, some(_)) { named = date }
    minutes.push(clock.parse("{named} {time.last_bytes(5)}"))
  }

  minutes
}

test "the times of a flight in the way read back as they are" (at: WithinDays, length: WithinDays) {
  rival = stay(at, at + length.abs() + 1, name: "R")
  stand = Stand { name: "A", max_wingspan: 36, tow_on: 10_000 }  // So the two always clash.
  text = explain_last([stand], [rival, stay(600, 660)])
  (_, some(rest)) = text.cut_text("taken by R from ") else panic("R is in the way")
  expect read_stay(rest.cut('(').0.trim(), "1970-01-01") == [rival.arrives, rival.departs]
}

test "a restriction gives whichever it has of its kinds, start, end and reason" {
  restrictions = [
    Restriction { from: 0, until: 1500, only: ["MAIL", "INT", "CARGO"], reason: "customs" },
    Restriction {},
    Restriction { until: 61 },
    Restriction { until: 60 },
    Restriction { until: 50 },
    Restriction { from: 119 },
    Restriction { from: 120, reason: "works" },
  ]
  stand = Stand { name: "A", max_wingspan: 36, tow_on: 10, tow_off: 5, restrictions }
  expect explain_last([stand], [stay(60, 120)]).lines()[1].split_text("; ").list() == [
    "  A: only for MAIL or INT or CARGO from 1970-01-01 00:00 until 1970-01-02 01:00 (customs)",
    "closed",
    "closed until 1970-01-01 01:01",
    "closed until 1970-01-01 01:00, too close for towing",
    "closed from 1970-01-01 01:59",
    "closed from 1970-01-01 02:00 (works), too close for towing",
  ]
}

test "a fixed flight's other stands only give the fix, whatever else rules them out" {
  stands = [
    Stand { name: "S", max_wingspan: 30 },
    Stand { name: "A", max_wingspan: 36 },
    Stand { name: "B", max_wingspan: 36 },
  ]
  flights = [stay(0, 70, name: "G"), stay(60, 120, wingspan: 35.8, fixed: 1)]
  expect explain_last(stands, flights).lines() == [
    "F (A320, 35.80 m, 1970-01-01 01:00 to 02:00) can't be placed:",
    "  S, B: the flight is fixed to A",
    "  A: taken by G from 00:00 to 01:10",
  ]
}
