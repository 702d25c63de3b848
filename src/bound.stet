// Turns a market's prices into a ceiling on the points that any plan can get for the market's goal.
//
// Let each stand take its most profitable schedule, and add each limit's price back once. A real
// plan uses no limit twice, so it can't have more points than that total, whatever the prices are.
// The market's floats only suggest the prices. This works in whole numbers, so it's exact.
import ./market { Market, Slot }
import ./problem { Problem, Score, goal_count }
import ./schedule

const point = 1 << 20      // the price of one point
const max_price = 1 << 36  // Any price is sound, and this keeps the sums from overflowing.

pub data Bound {
  ceiling: Int,
  hopeless: List<Size>,  // choices that aren't in any plan that beats `best`
}

// Covers the plans that make only open choices, and are as good as `best` in each earlier goal.
pub fn bound(_problem: Problem, market: Market, best: Score) -> Bound {
  proved require market.is_sound(_problem)

  goal = Int(market.goal)
  prices = market.prices.map(exact)
  rewards = market.rewards.map(exact)
  var total = prices.sum(), losses = List<List<Int>>()
  for earlier in 0..goal { total -= rewards[earlier] * best[earlier] }
  for lane in market.lanes {
    profits = lane.map(slot => {
      var profit = point * Int(slot.points[goal]) - prices[slot.flight]
      for earlier in 0..goal { profit += rewards[earlier] * slot.points[earlier] }
      profit - market.limits_of[slot.id].sum(limit => prices[limit])
    })

    earnings = schedule.earnings(lane, profits)
    total += earnings.most
    losses.push(earnings.losses)
  }

  var hopeless = List<Size>()
  for stand, lane in market.lanes {
    for at, slot in lane {
      if (total - losses[stand][at]).floor_div(point) <= best[goal] { hopeless.push(slot.id) }
    }
  }

  Bound { ceiling: total.floor_div(point), hopeless }
}

fn exact(price: F64) -> Int { (price * F64(point)).to_int_clamped(0, max_price) }
