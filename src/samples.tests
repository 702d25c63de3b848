// Small values that the tests of several modules build on.
import ./airport { Airport, Flight, Stand, Wingspan }

pub fn three_stands() -> Airport {
  Airport { stands: ["A", "B", "C"].map(name => Stand { name, max_wingspan: 36 }) }
}

pub fn stay(
  arrives: Int,
  departs: Int,
  name: Str = "F",
  aircraft: Str = "A320",
  wingspan: Wingspan = 36,
  fixed: Size? = none,
) -> Flight {
  Flight { name, aircraft, wingspan, arrives, departs, fixed }
}
