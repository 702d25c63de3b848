// Facts about sums, for the proofs of the ceilings.

pub spec fn item(amounts: [Int], at: Int) -> Int { amounts.get(at) else 0 }

pub spec fn sum_at(amounts: [Int], places: [Size]) -> Int { places.sum(at => item(amounts, at)) }

pub spec fn has_no_repeat<T: Exact>(items: [T]) -> Bool {
  every j in 0..items.size {
    every i in 0..j { not identical(items[i], items[j]) }
  }
}

// Some of the amounts add up to no more than all of them do.
pub proof fn some_items(amounts: [Int], places: [Size]) {
  require has_no_repeat(places), every amount in amounts { amount >= 0 }
  decreases places.size

  claim sum_at(amounts, places) <= amounts.sum()

  if places.last() is some(last) {
    earlier = places[..places.size - 1]
    rest = if last < amounts.size { amounts.with_item_at(last, 0) } else { amounts }
    some_items(rest, earlier)
  }
}

// If each of the low amounts is under its high one, the totals are at least as far apart as any
// pair.
pub proof fn gaps_add_up(low: [Int], high: [Int]) {
  require low.size == high.size, every at in 0..low.size { low[at] <= high[at] }
  decreases low.size

  claim low.sum() <= high.sum()
  claim every at in 0..low.size { high[at] - low[at] <= high.sum() - low.sum() }

  if low.size > 0 { gaps_add_up(low[..low.size - 1], high[..low.size - 1]) }
}
