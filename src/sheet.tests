test "columns that aren't read may share a name" {
  expect rows("f", "Note,a,note\nx,1,y\n", ["a"]).map(row => row.cell("a")) == ["1"]
}

test "a line of spaces is a blank row" { expect rows("f", "a,b\n1,2\n  \n", ["a"]).size == 1 }

test "a mistake in the header is on the header's line" {
  expect rows("f", "\n\na,bb\n", ["a", "b"]) fails Mistake { line: 3, .. }
}
