// Why no schedule earns more than the tables of heads and tails say.
part of schedule

spec fn is_head_step(lane: [Slot], profits: [Int], head: [Int], at: Int) -> Bool {
  lane.get(at) is some(slot)
    and item(head, at + 1) >= item(head, at)
    and item(head, at + 1) >= item(head, slot.before) + item(profits, at)
}

spec fn are_heads(lane: [Slot], profits: [Int], head: [Int]) -> Bool {
  item(head, 0) == 0 and every at in 0..lane.size { is_head_step(lane, profits, head, at) }
}

spec fn is_tail_step(lane: [Slot], profits: [Int], tail: [Int], at: Int) -> Bool {
  lane.get(at) is some(slot)
    and item(tail, at) >= item(tail, at + 1)
    and item(tail, slot.before) >= item(profits, at) + item(tail, at + 1)
}

spec fn are_tails(lane: [Slot], profits: [Int], tail: [Int]) -> Bool {
  item(tail, lane.size) == 0 and every at in 0..lane.size { is_tail_step(lane, profits, tail, at) }
}

// A slot's profit, if it's among the first n.
spec fn if_early(profits: [Int], at: Int, n: Int) -> Int {
  if at < n { item(profits, at) } else { 0 }
}

// A slot's profit, if it starts after the first n have ended.
spec fn if_late(lane: [Slot], profits: [Int], at: Int, n: Int) -> Int {
  if lane.get(at) is some(slot) and slot.before >= n { item(profits, at) } else { 0 }
}

spec fn early_sum(profits: [Int], taken: [Size], n: Int) -> Int {
  taken.sum(at => if_early(profits, at, n))
}

spec fn late_sum(lane: [Slot], profits: [Int], taken: [Size], n: Int) -> Int {
  taken.sum(at => if_late(lane, profits, at, n))
}

// Either the nth slot isn't taken, or the others that are all end before it starts.
proof fn head_is_most(lane: [Slot], profits: [Int], head: [Int], taken: [Size], n: Int) {
  require is_in_order(lane), are_heads(lane, profits, head), is_schedule(lane, taken)
  require 0 <= n <= lane.size
  decreases n

  claim early_sum(profits, taken, n) <= item(head, n)

  if n == 0 {
    sum_same(taken, at => if_early(profits, at, n), _ => 0)
  } else if taken.find_where(at => at == n - 1) is some(i) {
    rest = lane[n - 1].before
    prove is_head_step(lane, profits, head, n - 1)
    head_is_most(lane, profits, head, taken, rest)
    sum_differs_at(taken, i, at => if_early(profits, at, n), at => if_early(profits, at, rest))
  } else {
    prove is_head_step(lane, profits, head, n - 1)
    head_is_most(lane, profits, head, taken, n - 1)
    sum_same(taken, at => if_early(profits, at, n), at => if_early(profits, at, n - 1))
  }
}

// At most one taken slot has just n before it, and the other late ones start after that one ends.
proof fn tail_is_most(lane: [Slot], profits: [Int], tail: [Int], taken: [Size], n: Int) {
  require is_in_order(lane), are_tails(lane, profits, tail), is_schedule(lane, taken)
  require 0 <= n <= lane.size
  decreases lane.size - n

  claim late_sum(lane, profits, taken, n) <= item(tail, n)

  if n == lane.size {
    sum_same(taken, at => if_late(lane, profits, at, n), _ => 0)
  } else if taken.find_where(at => lane.get(at) is some(slot) and slot.before == n) is some(i) {
    rest = taken[i] + 1
    prove is_tail_step(lane, profits, tail, taken[i])
    tail_is_most(lane, profits, tail, taken, rest)
    sum_differs_at(
      taken,
      i,
      at => if_late(lane, profits, at, n),
      at => if_late(lane, profits, at, rest),
    )
  } else {
    prove is_tail_step(lane, profits, tail, n)
    tail_is_most(lane, profits, tail, taken, n + 1)
    sum_same(taken, at => if_late(lane, profits, at, n), at => if_late(lane, profits, at, n + 1))
  }
}

// Every other taken slot ends before this one starts, or starts after it ends.
proof fn split_at(lane: [Slot], profits: [Int], taken: [Size], middle: Size) {
  require is_in_order(lane), is_schedule(lane, taken), taken.has(middle), middle < lane.size

  claim sum_at(profits, taken)
    == early_sum(profits, taken, lane[middle].before)
      + item(profits, middle)
      + late_sum(lane, profits, taken, middle + 1)

  if taken.find(middle) is some(i) {
    sum_differs_at(
      taken,
      i,
      at => item(profits, at),
      at => if_early(profits, at, lane[middle].before) + if_late(lane, profits, at, middle + 1),
    )
  }
}
