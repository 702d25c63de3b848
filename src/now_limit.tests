import ./samples { stay }

test "`now` is compared with the first arrival and the last departure, in any order" {
  flights = [stay(9000, 9060), stay(8000, 9500), stay(1000, 1060), stay(8500, 8560)]
  expect check_now(279, flights) fails :before_first(1000)
  expect check_now(10_221, flights) fails :after_last(9500)
  check_now(each(280, 4000, 10_220), flights)
}
