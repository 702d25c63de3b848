test "columns that aren't read may share a name" {
  expect rows("f", "Note,a,note\nx,1,y\n", ["a"]).map(row => row.cell("a")) == ["1"]
}

test "a line of spaces is a blank row" { expect rows("f", "a,b\n1,2\n  \n", ["a"]).size == 1 }

test "a mistake in the header is on the header's line" {
  expect rows("f", "\n\na,bb\n", ["a", "b"]) fails Mistake { line: 3, .. }
}

table Blank | line: Str {
  empty     | ""
  spaces    | " \t"
  no_break  | "\u{a0},"
  commas    | ",,,,,,,"
}

table Extra | heading: Str {
  unnamed   | ""
  lower     | "note"
  upper     | "NOTE"
}

test "blank rows and other columns only change the line numbers" (
  blanks: List<Blank>,
  extras: List<Extra>,
) {
  gap = blanks.map(blank => "{blank.line}\n").join("")
  headings = extras.map(extra => "{extra.heading},").join("")
  text = "{gap}b,{headings}a\n{gap}2,{"x,".repeat(extras.size)}1\n{gap}"
  found = rows("f", text, ["a", "b"])
  expect found.map(row => (row.line, row.cell("a"), row.cell("b")))
    == [(2 * blanks.size + 2, "1", "2")]
}

test "a file that could be read in two ways, or has no header, is refused" {
  expect rows("f", each("a,b,a\n1,2,3\n", "a,b, A\n1,2,3\n", "", " \n"), ["a"]) fails Mistake {
    line: 1,
    ..,
  }

  expect rows("f", each("a,b\n1\n", "a,b\n1,2,3\n", "a,b\n,,3\n"), ["a"]) fails Mistake {
    line: 2,
    ..,
  }
}
