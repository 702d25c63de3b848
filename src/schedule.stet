// The most profitable schedule for one stand.
part proofs/schedule

import ./market { Slot }
import ./sums { has_no_repeat, item, sum_at }

pub data Earnings {
  most: Int,
  losses: List<Int>,  // for each slot: how much less the stand earns if it has to take that one
}

// Whether a stand can take the slots at all these positions.
pub spec fn is_schedule(lane: [Slot], taken: [Size]) -> Bool {
  has_no_repeat(taken) and every at in taken {
    at < lane.size and every other in taken { other >= at or other < lane[at].before }
  }
}

pub spec fn is_in_order(lane: [Slot]) -> Bool {
  every at, slot in lane { slot.before <= at }
}

pub spec fn Earnings.cover(self, profits: [Int], taken: [Size]) -> Bool {
  sum_at(profits, taken) <= @most
    and every at in taken { sum_at(profits, taken) <= @most - item(@losses, at) }
}

pub fn earnings(lane: [Slot], profits: [Int]) -> Earnings {
  proved require is_in_order(lane) and profits.size == lane.size

  claim result.losses.size == lane.size
  claim every taken: List<Size> {
    if is_schedule(lane, taken) { result.cover(profits, taken) }
  }

  (head, tail) = (heads(lane, profits), tails(lane, profits))
  most = head[lane.size]
  losses =
    List.filled_by(lane.size, at => most - head[lane[at].before] - profits[at] - tail[at + 1])
  found = Earnings { most, losses }

  prove every taken: List<Size> {
    if is_schedule(lane, taken) { found.cover(profits, taken) }
  } by {
    head_is_most(lane, profits, head, taken, lane.size)
    prove every at in taken { sum_at(profits, taken) <= most - item(found.losses, at) } by {
      split_at(lane, profits, taken, at)
      head_is_most(lane, profits, head, taken, lane[at].before)
      tail_is_most(lane, profits, tail, taken, at + 1)
    }
  }

  found
}

// For each n, the most that the first n slots can earn.
fn heads(lane: [Slot], profits: [Int]) -> List<Int> {
  proved require is_in_order(lane)

  claim are_heads(lane, profits, result)

  var head = List.filled(lane.size + 1, 0)
  for at, slot in lane {
    // Each entry allows both for taking its last slot and for leaving it.
    invariant head[0] == 0 and every done in 0..at { is_head_step(lane, profits, head, done) }

    head[at + 1] = max(head[at], head[slot.before] + profits[at])
  }

  head
}

// For each n, the most that can be earned by the slots that start after the first n have ended.
fn tails(lane: [Slot], profits: [Int]) -> List<Int> {
  proved require is_in_order(lane)

  claim are_tails(lane, profits, result)

  var tail = List.filled(lane.size + 1, 0)
  for at, slot in reverse lane {
    // The entries after `at` are final, since a slot only raises those up to its own.
    invariant tail[lane.size] == 0
      and every done in at..lane.size { is_tail_step(lane, profits, tail, done) }

    tail[slot.before] = max(tail[slot.before], profits[at] + tail[at + 1])
    tail[at] = max(tail[at], tail[at + 1])
  }

  tail
}
