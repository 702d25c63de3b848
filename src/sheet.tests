test "columns that aren't read may share a name" {
  expect rows("f", "Note,a,note\nx,1,y\n", ["a"]).map(row => row.cell("a")) == ["1"]
}

test "a line of spaces is a blank row" { expect rows("f", "a,b\n1,2\n  \n", ["a"]).size == 1 }

test "a mistake in the header is on the header's line" {
  expect rows("f", "\n\na,bb\n", ["a", "b"]) fails Mistake { line: 3, .. }
}

table Blank | line: Str {
  empty     | ""
  spaces    | " \t"
  no_break  | "\u{a0},"
  commas    | ",,,,,,,"
}

table Extra | heading: Str {
  unnamed   | ""
  lower     | "note"
  upper     | "NOTE"
}

test "blank rows and other columns only change the line numbers" (
  blanks: List<Blank>,
  extras: List<Extra>,
) {
  gap = blanks.map(blank => "{blank.line}\n").join("")
  headings = extras.map(extra => "{extra.heading},").join("")
  text = "{gap}b,{headings}a\n{gap}2,{"x,".repeat(extras.size)}1\n{gap}"
  found = rows("f", text, ["a", "b"])
  expect found.map(row => (row.line, row.cell("a"), row.cell("b")))
    == [(2 * blanks.size + 2, "1", "2")]
}

test "a file that could be read in two ways, or has no header, is refused" {
  expect rows("f", each("a,b,a\n1,2,3\n", "a,b, A\n1,2,3\n", "", " \n"), ["a"]) fails Mistake {
    line: 1,
    ..,
  }

  expect rows("f", each("a,b\n1\n", "a,b\n1,2,3\n", "a,b\n,,3\n"), ["a"]) fails Mistake {
    line: 2,
    ..,
  }
}

// What someone might type in a column that isn't read, and whether that's a whole cell.
table Note     | typed: Str    | is_whole: Bool {
  nothing      | ""            | true
  word         | "x"           | true
  comma        | "\"x, y\""    | true
  quote        | "\"5\"\" x\"" | true
  quoted_ditto | "\"\"\"\""    | true
  ditto        | "\""          | false
  opened       | "\"x"         | false
  closed       | "x\""         | false
  two_lines    | "\"x\ny\""    | false
  only_a_break | "\"\r\n\""    | false
  old_break    | "\"x\ry\""    | false
}

test "each line is read as its own row, or the file is refused at the first that can't be" (
  heading: Note,
  lines: List<(Note, Bool)>,
) {
  (ending, is_note_first) = (each("\n", "\r\n"), each(true, false))
  var text = "", filled = List<(Int, Text)>()
  var first_broken: Int? = none
  for at, (note, has_value) in [(heading, true)] + lines {
    value: Text = if at == 0 { "a" } else if has_value { "{at}" } else { "" }
    text.add(if is_note_first { "{note.typed},{value}" } else { "{value},{note.typed}" })
    text.add(ending)
    if at > 0 and (has_value or note is not :nothing) { filled.push((at + 1, value)) }
    if first_broken is none and not note.is_whole { first_broken = at + 1 }
  }

  if first_broken is some(broken) {
    expect rows("f", text, ["a"]) fails Mistake { file: "f", line, .. } and line == broken
  } else {
    expect rows("f", text, ["a"]).map(row => (row.line, "{row.cell("a")}")) == filled
  }
}

test "a line break is reported on the first line of its row, wherever the quote ends" {
  (text, line, place) = each(
    ("a,\"b\nc\"\n1,2\n", 1, "column 2"),
    ("a,\n\n1,\"\n\"\n", 3, "column 2"),
    ("a,b\n\"1\n\",2\n", 2, "a"),
    ("a,b\n1,\"\n2,\n3,\"x, y\"\n", 2, "a cell"),
  )
  expect rows("f", text, ["a"]) fails Mistake { line: found, message, .. }
    and found == line
    and message == "{place} has a line break in it; look for a stray quote"
}
