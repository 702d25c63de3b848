// Small values that the tests of several modules build on.
import ./airport { Airport, Flight, Stand }

pub fn three_stands() -> Airport {
  Airport { stands: ["A", "B", "C"].map(name => Stand { name, max_wingspan: 36 }) }
}

pub fn stay(arrives: Int, departs: Int) -> Flight {
  Flight { name: "F", aircraft: "A320", wingspan: 36, arrives, departs }
}
