// Why no schedule earns more than the tables of heads and tails say.
part of schedule

spec fn is_head_step(lane: [Slot], profits: [Int], head: [Int], at: Int) -> Bool {
  lane.get(at) is some(slot)
    and item(head, at + 1) >= item(head, at)
    and item(head, at + 1) >= item(head, slot.before) + item(profits, at)
}

spec fn are_heads(lane: [Slot], profits: [Int], head: [Int]) -> Bool {
  item(head, 0) == 0 and every at in 0..lane.size { is_head_step(lane, profits, head, at) }
}

spec fn is_tail_step(lane: [Slot], profits: [Int], tail: [Int], at: Int) -> Bool {
  lane.get(at) is some(slot)
    and item(tail, at) >= item(tail, at + 1)
    and item(tail, slot.before) >= item(profits, at) + item(tail, at + 1)
}

spec fn are_tails(lane: [Slot], profits: [Int], tail: [Int]) -> Bool {
  item(tail, lane.size) == 0 and every at in 0..lane.size { is_tail_step(lane, profits, tail, at) }
}

// A slot's profit, if it's among the first n.
spec fn if_early(profits: [Int], at: Int, n: Int) -> Int {
  if at < n { item(profits, at) } else { 0 }
}

// A slot's profit, if it starts after the first n have ended.
spec fn if_late(lane: [Slot], profits: [Int], at: Int, n: Int) -> Int {
  if lane.get(at) is some(slot) and slot.before >= n { item(profits, at) } else { 0 }
}

spec fn early_sum(profits: [Int], taken: [Size], n: Int) -> Int {
  taken.sum(at => if_early(profits, at, n))
}

spec fn late_sum(lane: [Slot], profits: [Int], taken: [Size], n: Int) -> Int {
  taken.sum(at => if_late(lane, profits, at, n))
}

// Either the nth slot isn't taken, or the others that are all end before it starts.
proof fn head_is_most(lane: [Slot], profits: [Int], head: [Int], taken: [Size], n: Int) {
  require is_in_order(lane), are_heads(lane, profits, head), is_schedule(lane, taken)
  require 0 <= n <= lane.size
  decreases n

  claim early_sum(profits, taken, n) <= item(head, n)

  if n > 0 {
    rest = if taken.any(at => at == n - 1) { lane[n - 1].before } else { n - 1 }
    head_is_most(lane, profits, head, taken, rest)
  }
}

// At most one taken slot has just n before it, and the other late ones start after that one ends.
proof fn tail_is_most(lane: [Slot], profits: [Int], tail: [Int], taken: [Size], n: Int) {
  require is_in_order(lane), are_tails(lane, profits, tail), is_schedule(lane, taken)
  require 0 <= n <= lane.size
  decreases lane.size - n

  claim late_sum(lane, profits, taken, n) <= item(tail, n)

  if taken.find_where(at => lane.get(at) is some(slot) and slot.before == n) is some(i) {
    tail_is_most(lane, profits, tail, taken, taken[i] + 1)
  } else if n < lane.size {
    tail_is_most(lane, profits, tail, taken, n + 1)
  }
}

// Every other taken slot ends before this one starts, or starts after it ends.
proof fn split_at(lane: [Slot], profits: [Int], taken: [Size], middle: Size) {
  require is_in_order(lane), is_schedule(lane, taken), taken.has(middle), middle < lane.size

  claim sum_at(profits, taken)
    == early_sum(profits, taken, lane[middle].before)
      + item(profits, middle)
      + late_sum(lane, profits, taken, middle + 1)
}
