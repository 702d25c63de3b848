// Reads a CSV file by its column names, and says where any mistake in it is.
import csv
import unicode

pub data Mistake { file: Text, line: Int, message: Text }

// One row's cells, without the spaces around them.
pub type Row { file: Text, line: Int, cells: Map<Text, Text> }

// What becomes of a cell that isn't blank, under a heading that is.
pub type Unheaded = ignored | refused

// The header has to have all the `columns`, so that a misspelled one can't drop a limit. It may
// have the `optional` ones. Other named columns are ignored, and so are rows whose cells are all
// blank. Each row has to be on one line, so that a stray quote can't hide the rows after it.
pub fn rows(
  file: Str,
  text: Str,
  columns: [Str],
  unheaded: Unheaded = :ignored,
  optional: [Str] = [],
) -> List<Row> {
  var reader = csv.reader(text, ',')
  has_header = next_row(edit reader, file, header: [])
  header: List<Text> = if has_header { reader.row.map(unicode.name_key) } else { [] }
  wanted = columns + optional.filter(column => header.any(name => name == column))
  for column in wanted {
    count = header.count(name => name == column)
    if count == 1 { continue }
    how_many = if count == 0 { "no" } else { "more than one" }
    fail Mistake { file, line: reader.line, message: "there's {how_many} column called {column}" }
  }

  var found = List<Row>()
  while next_row(edit reader, file, header) {
    var row = Row { file, line: reader.line, cells: Map() }
    if reader.row.size != header.size {
      fail row.mistake("{csv.ErrorKind.wrong_cell_count.message()}")
    }

    for at, column in header {
      if unheaded is :refused and column.is_blank() and not reader.row[at].is_blank() {
        fail row.mistake("column {at + 1} isn't blank, but has no heading")
      }

      if not wanted.has(column) { continue }
      cell = unicode.trim(reader.row[at])
      if cell.char_list().any(c => c.is_unsafe_to_print()) {
        fail row.mistake("{column} has a control character in it")
      }

      row.cells[column] = cell
    }

    found.push(row)
  }

  found
}

// Moves to the next row that isn't blank, and returns false if there's none.
fn next_row(edit reader: csv.Reader, file: Str, header: [Text]) -> Bool {
  loop {
    // After a stray quote, the reader may only fail many lines below the start of the row.
    has_row = reader.next() catch e {
      message: Text = if e.line > reader.line { line_break("a cell") } else { "{e.kind.message()}" }
      fail Mistake { file, line: reader.line, message }
    }

    if not has_row { return false }
    if reader.row.find_where(cell => cell.has('\n') or cell.has('\r')) is some(at) {
      fail Mistake { file, line: reader.line, message: line_break(column_name(header, at)) }
    }

    if reader.row.any(cell => not cell.is_blank()) { return true }
  }
}

fn line_break(place: Str) -> Text { "{place} has a line break in it; look for a stray quote" }

fn column_name(header: [Text], at: Size) -> Text {
  if header.get(at) is some(name) and not name.is_blank() { name } else { "column {at + 1}" }
}

pub fn Row.mistake(self, message: Str) -> Mistake { Mistake { file: @file, line: @line, message } }

// Removes the marks that stop a spreadsheet from running a cell as a formula.
pub fn Row.unescape_formulas(edit self) {
  for _, edit cell in @cells { cell = csv.unescape_formula(cell) }
}

pub spec fn Row.says(self, column: Str, text: Str) -> Bool {
  @cells.get(column) is some(cell) and cell == text
}

pub spec fn Row.says_number(self, column: Str, number: Int) -> Bool {
  @cells.get(column) is some(cell) and parsed_int(cell) == number
}

// Returns a cell that may be blank.
pub fn Row.cell(self, column: Str) -> Str {
  @cells.get(column) else panic("the column was asked for")
}

// Returns a cell of an optional column, unless it's blank or the file doesn't have that column.
pub fn Row.optional(self, column: Str) -> Str? {
  cell = try @cells.get(column)
  if cell.is_empty() { none } else { cell }
}

pub fn Row.required(self, column: Str) -> Str {
  cell = @cell(column)
  if cell.is_empty() { fail @mistake("{column} is blank") }
  cell
}

// Reads a cell with `parse`. If that refuses it, the mistake says what was `expected`.
pub fn Row.parsed<T: Plain>(self, column: Str, expected: Str, parse: fn(Str) -> T?) -> T {
  cell = @required(column)
  parse(cell) else fail @mistake("{column} should be {expected}, but it's {cell}")
}

test "columns are found by name, however a spreadsheet saved them" {
  found = rows("f", "\u{feff}Note, B ,a\r\nx, 2 ,\"1,5\"\r\n,,\r\n", ["a", "b"])
  expect found.map(row => (row.line, row.cell("a"), row.cell("b"))) == [(2, "1,5", "2")]
}

expect rows("f", "a,bb\n", ["a", "b"]) fails Mistake { message: "there's no column called b", .. }
expect rows("f", "a,b\n1,2\n3\n", ["a"]) fails Mistake { line: 3, .. }
expect rows("f", "a\n\u{1b}[2J\n", ["a"]) fails Mistake { line: 2, .. }
