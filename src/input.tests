const stands_header = "stand,max_wingspan,tow_on,tow_off,neighbors\n"
const flights_header = "flight,aircraft,wingspan,arrives,departs,preferred\n"
const restrictions_header = "stand,from,until,only,reason\n"
const two_stands = "{stands_header}A,65,10,5,B\nB,36.5,0,3,\n"

table File     | header: Str {
  stands       | stands_header
  flights      | flights_header
  restrictions | restrictions_header
}

// Returns what's wrong with these rows of a file, or "none". The other files are good.
fn mistake(file: File, rows: Str, header: Str? = none) -> Text {
  text = "{header else file.header}{rows}"
  {
    match file {
      :stands => _ = read_stands(text)
      :flights => _ = read_flights(text, read_stands(two_stands))
      :restrictions => _ = read_airport(two_stands, "aircraft,beside\n", text)
    }
  } catch e {
    expect e.file == "{file.name}.csv"
    return "{e.line}: {e.message}"
  }

  "none"
}

test "an airport and its flights are read" {
  airport = read_airport(two_stands, "aircraft,beside\nb777, A350\n")
  expect airport.stands == [
    Stand { name: "A", max_wingspan: 65, tow_on: 10, tow_off: 5, neighbors: [1] },
    Stand { name: "B", max_wingspan: 36.5, tow_off: 3 },
  ]

  rows = "BA 1,a350,64.75,1970-01-01 23:00,1970-01-02 01:00,B A\n"
  expect read_flights("{flights_header}{rows}", airport.stands) == [
    Flight {
      name: "BA 1",
      aircraft: "A350",
      wingspan: 64.75,
      arrives: 1380,
      departs: 1500,
      preferred: [1, 0],
    },
  ]
  expect airport.are_incompatible("A350", "B777")
}

test "mistakes in the stands" {
  expect mistake(:stands, "A,36,0,0,\nA,36,0,0,") == "3: stand A is listed twice"
  expect mistake(:stands, "A 1,36,0,0,") == "2: a stand's name can't have a space in it"
  expect mistake(:stands, "A,36,0,0,Z") == "2: there's no stand called Z"
  expect mistake(:stands, "A,36,0,0,A") == "2: a stand can't be its own neighbor"
  expect mistake(:stands, "A,36,,0,") == "2: tow_on is blank"
  tow = each("-1", "1.5", "9223372036854775807")
  expect mistake(:stands, "A,36,0,{tow},")
    == "2: tow_off should be whole minutes, 0 or more, but it's {tow}"
}

test "a wingspan is never rounded or guessed" {
  span = each("0", "-36", "36.001", "36m", "1e999")
  expect mistake(:stands, "A,{span},0,0,")
    == "2: max_wingspan should be meters above 0, such as 35.80, but it's {span}"
}

test "mistakes in the flights" {
  good = "F,A320,36,2027-01-06 08:00,2027-01-06 09:00,"
  expect mistake(:flights, good) == "none"
  expect mistake(:flights, "{good}\n{good}") == "3: flight F is listed twice"
  expect mistake(:flights, "{good}Z") == "2: there's no stand called Z"
  expect mistake(:flights, good.replace("A320", "")) == "2: aircraft is blank"
  expect mistake(:flights, good.replace("09:00", each("08:00", "07:00")))
    == "2: F has to depart after it arrives"
  expect mistake(:flights, good.replace("2027-01-06 08", "08"))
    == "2: arrives should be a time such as 2027-01-06 08:30, but it's 08:00"
}

test "a damaged file is read or refused, and never crashes the reader" (at: u8, byte: u8?) {
  var flights = copy "{flights_header}F,A320,36,2027-01-06 08:00,2027-01-06 09:00,A B\n".bytes
  var stands = copy two_stands.bytes
  edit damaged = if each(true, false) { flights } else { stands }
  index = Int(at) % damaged.size
  if byte is some(new) { damaged[index] = new } else { damaged.truncate(index) }
  _ = read_flights(flights.utf8_lossy(), read_stands(stands.utf8_lossy())) catch e {
    expect e.line >= 1 and not e.message.is_empty()
    return
  }
}

test "a type with any character outside ASCII in it is refused, in either file" (drawn: Char) {
  c = each(drawn, '\u{a0}', '\u{ad}', '\u{410}', '\u{2013}', '\u{feff}')
  if Int(c) < 128 { return }
  expect mistake(:flights, "F,B777{c}300,36,2027-01-06 08:00,2027-01-06 09:00,")
    .starts_with("2: aircraft ")
  pair = each("B777{c}300,A388", "A388,B777{c}300")
  expect read_airport(two_stands, "aircraft,beside\n{pair}") fails sheet.Mistake { line: 2, .. }
}

test "an ASCII type is read just if it's letters, digits and hyphens, in either file" {
  c = Char(u8(each(0..128)))
  is_allowed = "abcdefghijklmnopqrstuvwxyz0123456789-".contains("{c.lower_ascii()}")
  cell = "\"{"B77W{c}A359".replace("\"", "\"\"")}\""
  found = mistake(:flights, "F,{cell},36,2027-01-06 08:00,2027-01-06 09:00,")
  expect found.starts_with(if is_allowed { "none" } else { "2: aircraft " })
  expect not found.contains("pair")

  for pair in ["{cell},A388", "A388,{cell}"] {
    text = "aircraft,beside\n{pair}"
    if is_allowed {
      expect read_airport(two_stands, text).are_incompatible("A388", "B77W{c}A359".upper_ascii())
    } else {
      expect read_airport(two_stands, text) fails sheet.Mistake {
        file: "incompatible.csv",
        line: 2,
        ..,
      }
    }
  }
}

test "a type may have any kind of space around it" {
  airport = read_airport(two_stands, "aircraft,beside\n\u{a0}Dash8-q400\u{a0}, b777-300ER \n")
  expect airport.are_incompatible("DASH8-Q400", "B777-300ER")
}

// Adds a column to a file, in any position. Only the last row has anything in it.
fn with_column(text: Str, position: u8, heading: Str, last_cell: Str) -> Text {
  lines = text.lines()
  var wider = ""
  for at, line in lines {
    var cells = line.split(',').list()
    cell = if at == 0 { heading } else if at == lines.size - 1 { last_cell } else { "" }
    cells.insert(Int(position) % (cells.size + 1), cell)
    wider.add("{cells.join(",")}\n")
  }

  wider
}

test "an extra column in the limits is refused just if it has a cell and no heading" (
  position: u8,
) {
  pairs = "aircraft,beside\nA388,A388\nA388,B77W\n"
  heading = each("", " ", "\u{a0}", "\u{200b}", "note")
  cell = each("", " \u{a0}", "A")
  file = each("stands.csv", "incompatible.csv")
  var texts: List<Text> = [two_stands, pairs]
  edit text = texts[if file == "stands.csv" { 0 } else { 1 }]
  text = with_column(text, position, heading, cell)
  if cell == "A" and heading != "note" {
    expect read_airport(texts[0], texts[1]) fails sheet.Mistake { file: named, line: 3, .. }
      and named == file
  } else {
    expect read_airport(texts[0], texts[1]) == read_airport(two_stands, pairs)
  }
}

test "a cell under a blank heading in the flights is ignored" (position: u8) {
  text = "{flights_header}F,A320,36,2027-01-06 08:00,2027-01-06 09:00,A"
  stands = read_stands(two_stands)
  expect read_flights(with_column(text, position, "", "B"), stands) == read_flights(text, stands)
}

fn restricted(rows: Str) -> Airport {
  read_airport(two_stands, "aircraft,beside\n", "{restrictions_header}{rows}")
}

test "each stand gets the rows that name it, once each and in the file's order" {
  airport =
    restricted("B  A B,,1970-01-01 02:00,int  Cargo INT,\n,,,,\nA,1970-01-01T01:00,,,\"Wet, oily\"")
  reserved = Restriction { until: 120, only: ["INT", "CARGO"] }
  expect airport.stands[0].restrictions == [reserved, Restriction { from: 60, reason: "Wet, oily" }]
  expect airport.stands[1].restrictions == [reserved]
  expect airport.restriction_rows == 2
  expect restricted("").restriction_rows == 0
}

test "mistakes in the restrictions" {
  expect mistake(:restrictions, "A,,,,\n,,,,works") == "3: stand is blank"
  expect mistake(:restrictions, "A b,,,,") == "2: there's no stand called b"
  expect mistake(:restrictions, "A,10:00,,,")
    == "2: from should be a time such as 2027-01-06 08:30, but it's 10:00"
  expect mistake(:restrictions, "A,,2027-01-06 24:00,,").starts_with("2: until should be a time")
  expect mistake(:restrictions, "A,2027-01-06 10:00,2027-01-06 {each("10:00", "09:59")},,")
    == "2: until has to be after from"
  expect mistake(:restrictions, "A,,,DOM INT/CARGO,")
    == "2: only should have only letters, digits and hyphens, but it's INT/CARGO"
  expect mistake(:restrictions, "A,,,INT\u{a0}CARGO,")
    == "2: only should be in plain ASCII, but it has U+00A0"
  expect mistake(:restrictions, "A,,,,,B", "stand,from,until,only,reason,\n")
    == "2: column 6 isn't blank, but has no heading"
}

test "restrictions.csv needs all its columns, even if it's empty" {
  column = each("stand", "from", "until", "only", "reason")
  expect mistake(:restrictions, "", restrictions_header.replace(column, "note"))
    == "1: there's no column called {column}"
  expect mistake(:restrictions, "", "") == "1: there's no column called stand"
}

fn read_traffic(restriction: Str, heading: Str, cell: Str) -> Traffic? {
  text = "{heading},{flights_header}{cell},F,A320,36,2027-01-06 08:00,2027-01-06 09:00,"
  read_flights(text, restricted(restriction).stands)[0].traffic
}

test "if a stand is reserved, each flight has one kind of traffic or a blank" {
  rows = "A,,,,\nB,,,INT,"
  expect read_traffic(rows, "Traffic", " non-eu ") == "NON-EU"
  expect read_traffic(rows, "traffic", "") is none
  expect read_traffic(
    rows,
    "traffic",
    each("INT DOM", "INT/DOM", "\u{406}NT"),
  ) fails sheet.Mistake { file: "flights.csv", line: 2, .. }
  expect read_traffic(rows, "note", "INT") fails sheet.Mistake { file: "flights.csv", line: 1, .. }
}

test "otherwise the traffic is ignored" {
  expect read_traffic(each("", "A,,,,"), each("traffic", "note"), each("INT", "a\tb/c")) is none
}

fn read_fixed(heading: Str, cell: Str) -> Size? {
  text = "{heading},{flights_header}{cell},F,A320,36,2027-01-06 08:00,2027-01-06 09:00,"
  read_flights(text, read_stands(two_stands))[0].fixed
}

test "a flight may be fixed to one stand" {
  expect read_fixed(each("fixed", " Fixed"), each("B", " B ")) == 1
  expect read_fixed("fixed", each("", " ")) is none
  expect read_fixed("note", "B") is none
  expect read_fixed("fixed", each("Z", "b", "A B", "A A", "A\tB", "\"A,B\"")) fails sheet.Mistake {
    file: "flights.csv",
    line: 2,
    ..,
  }

  expect read_fixed("fixed,FIXED", "A,") fails sheet.Mistake { file: "flights.csv", line: 1, .. }
}
