// Turns a market's prices into a ceiling on the points that any plan can get for the market's goal.
//
// Let each stand take its most profitable schedule, and add each limit's price back once. A real
// plan uses no limit twice, so it can't have more points than that total, whatever the prices are.
// The market's floats only suggest the prices. This works in whole numbers, so it's exact.
part proofs/bound

import ./market { Market, Slot, are_limits, has_slot, is_lane }
import ./problem { Problem, Score, goal_count, ties_before }
import ./schedule { Earnings, is_schedule }
import ./sums { has_no_repeat, item, sum_at }

const point = 1 << 20      // the price of one point
const max_price = 1 << 36  // Any price is sound, and this keeps the sums from overflowing.

pub data Bound {
  ceiling: Int,
  hopeless: List<Size>,  // choices that aren't in any plan that beats `best`
}

// The market's prices, and what it pays for a point in each goal, in whole numbers.
type Tariff { prices: List<Int>, rewards: [Int; goal_count] }
  claim every price in @prices { price >= 0 }

// Whether these picks are a legal plan that makes only choices that the market has open.
pub spec fn is_covered(problem: Problem, market: Market, picks: [Size]) -> Bool {
  problem.allows(picks) and every id in picks { has_slot(problem, market.lanes, id) }
}

pub spec fn Bound.is_true_of(self, picks: [Size], points: Int, to_beat: Int) -> Bool {
  points <= @ceiling and every id in @hopeless {
    if picks.has(id) { points <= to_beat }
  }
}

pub fn bound(problem: Problem, market: Market, best: Score) -> Bound {
  proved require market.is_sound(problem)

  // It's true of each plan that makes only open choices, and ties with `best` in the earlier goals.
  claim every picks: List<Size> {
    if is_covered(problem, market, picks)
        and ties_before(problem.score(picks), best, Int(market.goal)) {
      result.is_true_of(picks, problem.total(picks, Int(market.goal)), best[Int(market.goal)])
    }
  }

  goal = Int(market.goal)
  tariff = Tariff.new(market)
  earnings = List.filled_by(market.lanes.size, stand => tariff.earnings(problem, market, stand))
  total =
    tariff.prices.sum() + earnings.sum(earned => earned.most) - tariff.reward_before(goal, best)
  hopeless = too_costly(market.lanes, earnings, total - point * (best[goal] + 1))
  found = Bound { ceiling: total.floor_div(point), hopeless }

  prove every picks: List<Size> {
    if is_covered(problem, market, picks) and ties_before(problem.score(picks), best, goal) {
      found.is_true_of(picks, problem.total(picks, goal), best[goal])
    }
  } by {
    prices_are_paid_once(problem, market, tariff, picks)
    stands_add_up(problem, market, tariff, earnings, picks)
    reward_of_a_tie(tariff, problem.score(picks), best, goal)
  }

  found
}

// The choices that would cost their stand more than `slack`.
fn too_costly(lanes: [List<Slot>], earnings: [Earnings], slack: Int) -> List<Size> {
  claim every id in result { loses_more(lanes, earnings, id, slack) }

  var found = List<Size>()
  for stand, lane in lanes {
    for at, slot in lane {
      if earnings[stand].losses[at] > slack { found.push(slot.id) }
    }
  }

  found
}

fn Tariff.new(market: Market) -> Tariff {
  claim result.prices.size == market.prices.size and result.is_for(Int(market.goal))

  var rewards = [0; goal_count]
  for earlier in 0..Int(market.goal) { rewards[earlier] = exact(market.rewards[earlier]) }
  rewards[Int(market.goal)] = point
  Tariff { prices: market.prices.map(exact), rewards }
}

fn exact(price: F64) -> Int {
  claim result >= 0

  (price * F64(point)).to_int_clamped(0, max_price)
}

// What a score is paid for the goals before this one.
fn Tariff.reward_before(self, goal: Size, score: Score) -> Int {
  require goal < goal_count

  claim result == @reward(score, goal)

  var reward = 0
  for earlier in 0..goal { reward += @rewards[earlier] * score[earlier] }
  reward
}

fn Tariff.earnings(self, _problem: Problem, market: Market, stand: Size) -> Earnings {
  require stand < market.lanes.size
  proved require market.is_sound(_problem)

  claim are_earnings(_problem, market, self, result, stand)

  lane = market.lanes[stand]
  profits = lane.map(slot => @profit(slot, market.limits_of[slot.id]))
  found = schedule.earnings(lane, profits)
  proof plans_are_schedules(_problem, market, self, found, stand, profits)
  found
}

fn Tariff.profit(self, slot: Slot, limits: [u32]) -> Int {
  claim result
    == @reward(
      [slot.points[0], slot.points[1], slot.points[2], slot.points[3], slot.points[4]],
      goal_count,
    )
      - item(@prices, slot.flight)
      - @price_of(limits)

  var profit = -@prices[slot.flight]
  for goal in 0..goal_count { profit += @rewards[goal] * slot.points[goal] }
  profit - limits.sum(limit => @prices[limit])
}
