import ./samples { stay, three_stands }

test "a flight goes back once another has gone back from its stand" {
  var plan = Plan.new(three_stands(), [stay(0, 10), stay(0, 10), stay(0, 10)])
  expect plan.place(0, 2) and plan.place(1, 0)
  undo_needless_moves(edit plan, [0, 1, 1])
  expect plan.stand_of == [0, 1, none]
}
