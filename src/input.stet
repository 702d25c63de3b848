// Reads the files that describe an airport and its flights.
import ./airport { Aircraft, Airport, Code, Flight, Meters, Restriction, Stand, Traffic, Wingspan }
import ./clock { Minute, Minutes }
import ./sheet { Row }

// The positions of the stands or the flights, by name.
pub type Names { noun: Text, positions: Map<Text, Size> = Map() }

pub spec fn has_unique_names(flights: [Flight]) -> Bool {
  every f in 0..flights.size {
    every g in 0..f { flights[g].name != flights[f].name }
  }
}

pub fn Names.of_stands(stands: [Stand]) -> Names {
  claim every name, s in result.positions { s < stands.size and stands[s].name == name }

  var names = Names { noun: "stand" }
  for position, stand in stands { names.positions[stand.name] = position }
  names
}

fn Names.of_flights(flights: [Flight]) -> Names {
  claim every name, f in result.positions { f < flights.size and flights[f].name == name }

  var names = Names { noun: "flight" }
  for position, flight in flights { names.positions[flight.name] = position }
  names
}

fn Names.add(edit self, row: Row) -> Text {
  name = row.required(@noun)
  if @positions.has(name) { fail row.mistake("{@noun} {name} is listed twice") }
  @positions[name] = @positions.size
  name
}

pub fn Names.find(self, row: Row, name: Str) -> Size {
  @positions.get(name) else fail row.mistake("there's no {@noun} called {name}")
}

// Returns the flight that each row is about, and refuses a second row about the same one.
pub fn find_flights(flights: [Flight], rows: [Row]) -> List<Size> {
  claim if succeeds {
    result.size == rows.size and every at, f in result {
      f < flights.size and rows[at].says("flight", flights[f].name)
    }
  }

  names = Names.of_flights(flights)
  var seen = Names { noun: "flight" }, found = List<Size>()
  for row in rows { found.push(names.find(row, seen.add(row))) }
  found
}

// Reads a cell that lists names with spaces between them.
fn Names.find_all(self, row: Row, column: Str) -> List<Size> {
  row.cell(column).words().map(name => @find(row, name))
}

pub fn read_airport(stands: Str, incompatible: Str, restrictions: Str? = none) -> Airport {
  var airport = Airport { stands: read_stands(stands) }
  advice = "; each pair needs its own row"
  for row in sheet.rows(
    "incompatible.csv",
    incompatible,
    ["aircraft", "beside"],
    unheaded: :refused,
  ) {
    airport.incompatible.add((aircraft(row, "aircraft", advice), aircraft(row, "beside", advice)))
  }

  if restrictions is some(text) { add_restrictions(edit airport, text) }
  airport
}

fn add_restrictions(edit airport: Airport, text: Str) {
  columns = ["stand", "from", "until", "only", "reason"]
  rows = sheet.rows("restrictions.csv", text, columns, unheaded: :refused)
  names = Names.of_stands(airport.stands)
  for row in rows {
    stands = Set.of(names.find_all(row, "stand"))
    if stands.is_empty() { fail row.mistake("stand is blank") }
    restriction = read_restriction(row)
    for stand in stands { airport.stands[stand].restrictions.push(restriction) }
  }

  airport.restriction_rows = rows.size
}

fn read_restriction(row: Row) -> Restriction {
  (from, until) = (minute_or_blank(row, "from"), minute_or_blank(row, "until"))
  if from is some(start) and until is some(end) and end <= start {
    fail row.mistake("until has to be after from")
  }

  kinds = row.cell("only").words().map(word => read_code(row, "only", word))
  Restriction { from, until, only: Set.of(kinds).keys(), reason: row.cell("reason") }
}

fn read_stands(text: Str) -> List<Stand> {
  columns = ["stand", "max_wingspan", "tow_on", "tow_off", "neighbors"]
  rows = sheet.rows("stands.csv", text, columns, unheaded: :refused)

  // A stand may list a neighbor that's further down, so the names come first.
  var names = Names { noun: "stand" }
  for row in rows {
    if names.add(row).has(' ') { fail row.mistake("a stand's name can't have a space in it") }
  }

  var stands = List<Stand>()
  for position, row in rows {
    neighbors = names.find_all(row, "neighbors")
    if neighbors.has(position) { fail row.mistake("a stand can't be its own neighbor") }
    stands.push(Stand {
      name: row.cell("stand"),
      max_wingspan: wingspan(row, "max_wingspan"),
      tow_on: minutes(row, "tow_on"),
      tow_off: minutes(row, "tow_off"),
      neighbors,
    })
  }

  stands
}

pub fn read_flights(text: Str, stands: [Stand]) -> List<Flight> {
  claim if succeeds { has_unique_names(result) }

  var columns: List<Str> = ["flight", "aircraft", "wingspan", "arrives", "departs", "preferred"]
  needs_traffic = stands.any(stand => stand.restrictions.any(row => not row.only.is_empty()))
  if needs_traffic { columns.push("traffic") }

  stand_names = Names.of_stands(stands)
  var names = Names { noun: "flight" }, flights = List<Flight>()
  for row in sheet.rows("flights.csv", text, columns, optional: ["fixed"]) {
    invariant every flight in flights { names.positions.has(flight.name) }

    name = names.add(row)
    (arrives, departs) = (minute(row, "arrives"), minute(row, "departs"))
    if departs <= arrives { fail row.mistake("{name} has to depart after it arrives") }
    flights.push(Flight {
      name,
      aircraft: aircraft(row, "aircraft"),
      wingspan: wingspan(row, "wingspan"),
      arrives,
      departs,
      preferred: stand_names.find_all(row, "preferred"),
      fixed: fixed_stand(row, stand_names),
      traffic: if needs_traffic { traffic(row) } else { none },
    })
  }

  flights
}

fn fixed_stand(row: Row, stand_names: Names) -> Size? {
  name = try row.optional("fixed")
  if name.has(' ') {
    fail row.mistake("fixed should be one stand, but it's {name}")
  }

  stand_names.find(row, name)
}

fn aircraft(row: Row, column: Str, advice: Str = "") -> Aircraft {
  read_code(row, column, row.required(column), advice)
}

fn traffic(row: Row) -> Traffic? {
  kind = row.cell("traffic")
  if kind.is_empty() { none } else { read_code(row, "traffic", kind) }
}

// Reads a type of aircraft or a kind of traffic. Case is ignored, so that a rule about the A380
// can't miss an a380. If a character is refused, the message ends with `advice`.
fn read_code(row: Row, column: Str, name: Str, advice: Str = "") -> Code {
  if name.chars.first_where(c => Int(c) >= 128) is some(stray) {
    code = Int(stray).hex(4).upper_ascii()
    fail row.mistake("{column} should be in plain ASCII, but it has U+{code}{advice}")
  }

  Code.of(name.upper_ascii()) else fail row.mistake(
    "{column} should have only letters, digits and hyphens, but it's {name}{advice}"
  )
}

fn wingspan(row: Row, column: Str) -> Wingspan {
  row.parsed(column, "meters above 0, such as 35.80", cell => Wingspan.of(try Meters.read(cell)))
}

fn minutes(row: Row, column: Str) -> Minutes {
  row.parsed(column, "whole minutes, 0 or more", cell => Minutes.of(try cell.to_int()))
}

fn minute(row: Row, column: Str) -> Minute {
  row.parsed(column, "a time such as 2027-01-06 08:30", clock.parse)
}

fn minute_or_blank(row: Row, column: Str) -> Minute? {
  if row.cell(column).is_empty() { none } else { minute(row, column) }
}
