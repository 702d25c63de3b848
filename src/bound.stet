// Turns a market's prices into a ceiling on the points that any plan can get for the market's goal.
//
// Let each stand take its most profitable schedule, and add each limit's price back once. A real
// plan uses no limit twice, so it can't have more points than that total, whatever the prices are.
// The market's floats only suggest the prices. This works in whole numbers, so it's exact.
import ./market { Market, Slot }
import ./problem { Score, goal_count }

const point = 1 << 20      // the price of one point
const max_price = 1 << 36  // Any price is sound, and this keeps the sums from overflowing.

pub data Bound {
  ceiling: Int,
  hopeless: List<Size>,  // choices that aren't in any plan that beats `best`
}

// Covers the plans that make only open choices, and are as good as `best` in each earlier goal.
pub fn bound(market: Market, best: Score) -> Bound {
  goal = Int(market.goal)
  prices = market.prices.map(exact)
  rewards = market.rewards.map(exact)
  var total = prices.sum(), losses = List<List<Int>>()
  for earlier in 0..goal { total -= rewards[earlier] * best[earlier] }
  for lane in market.lanes {
    profits = lane.map(slot => {
      var profit = point * Int(slot.points[goal]) - prices[slot.flight]
      for earlier in 0..goal { profit += rewards[earlier] * slot.points[earlier] }
      profit - market.limits_of[slot.id].sum(limit => prices[limit])
    })

    (most, lane_losses) = schedule(lane, profits)
    total += most
    losses.push(lane_losses)
  }

  var hopeless = List<Size>()
  for stand, lane in market.lanes {
    for at, slot in lane {
      if (total - losses[stand][at]).floor_div(point) <= best[goal] { hopeless.push(slot.id) }
    }
  }

  Bound { ceiling: total.floor_div(point), hopeless }
}

fn exact(price: F64) -> Int { (price * F64(point)).to_int_clamped(0, max_price) }

// Returns the most that a stand can earn, and for each slot, how much less it earns with that slot.
fn schedule(lane: [Slot], profits: [Int]) -> (Int, List<Int>) {
  // The most that can be earned by the first i slots, and by those that start after they've ended.
  var head = List.filled(lane.size + 1, 0), tail = List.filled(lane.size + 1, 0)
  for at, slot in lane {
    head[at + 1] = max(head[at], head[slot.before] + profits[at])
  }

  var losses = List.filled(lane.size, 0)
  for at, slot in reverse lane {
    from_here = profits[at] + tail[at + 1]
    losses[at] = head[lane.size] - head[slot.before] - from_here
    tail[slot.before] = max(tail[slot.before], from_here)
    tail[at] = max(tail[at], tail[at + 1])
  }

  (head[lane.size], losses)
}
