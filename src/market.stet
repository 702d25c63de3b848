// A Lagrangian relaxation of the problem, which guides the search and gives it its ceilings.
//
// The only rule that it keeps is that stays on one stand don't overlap, so each stand can be
// scheduled by itself. Every other rule is a limit with a price, which a choice has to pay. Prices
// rise while a limit is overused, and fall while it isn't.
//
// Stands don't just take their most profitable schedule, since then similar stands would all chase
// the same flights. They spread over the good ones, more widely at a higher temperature. That gives
// each choice a share from 0 to 1, which is high if the best plans are likely to make it.
import ./problem { Choice, Goal, Points, Problem, Score, Weights, goal_count, worth }
import ./sums { has_no_repeat }

// These were tuned on made-up days of 50 to 1,400 flights. No values can make a ceiling wrong.
const damping = 0.5
const momentum = 0.9
const rounds_between_limits = 8
const reward_pace = 0.1
const least_reward = 0.01
const most_reward = 10_000.0

// A unit of work is one slot in one round, or this many simpler steps.
const cheap_steps = 4

// Where there are many limits, rounds cost more. Settling is hurried so that it takes at most this
// many times the work of plain rounds.
const overrun = 3

// An open choice. `before` counts the slots on its stand that end before it starts.
pub data Slot { id: Size, flight: Size, before: Size, points: Points }

// A limit is a set of choices of which a plan can make only one. The first limits are the flights.
// The others keep incompatible aircraft apart, and are added once the shares break them.
pub type Market {
  pub readonly goal: Goal,
  pub readonly lanes: List<List<Slot>>,     // for each stand, in order of when they end
  pub readonly limits_of: List<List<u32>>,  // for each choice, apart from its flight
  pub readonly prices: List<F64>,           // for each limit
  pub readonly rewards: Weights,            // for a point in each goal
  pub readonly shares: List<F64>,           // for each choice
  pub readonly work: Int = 0,
  by_end: List<List<Size>>,  // each stand's choices, open or not
  known_limits: Set<(Size, Size, Int, Size)> = Set(),
  next_stand: Size = 0,  // where to look for broken limits next
}

// What the shares add up to on one limit. `overlap` weighs each by the priced limits that it's in.
data Use { amount: F64 = 0, overlap: F64 = 0 }

pub type Snapshot { prices: List<F64>, rewards: Weights }

// All that a ceiling relies on. It doesn't depend on what the prices are.
pub spec fn Market.is_sound(self, problem: Problem) -> Bool {
  are_by_end(problem, @by_end)
    and are_lanes(problem, @lanes)
    and are_limits(problem, @limits_of, @prices.size)
}

spec fn are_by_end(problem: Problem, by_end: [List<Size>]) -> Bool {
  opaque

  by_end.size == problem.neighbors.size
    and every stand, ids in by_end { is_by_end(problem, ids, stand) }
    and every id, choice in problem.choices { by_end[choice.stand].has(id) }
}

spec fn is_by_end(problem: Problem, ids: [Size], stand: Int) -> Bool {
  has_no_repeat(ids)
    and every id in ids {
      id < problem.choices.size and problem.choices[id].stand == stand
    }
    and every j in 0..ids.size {
      every i in 0..j {
        problem.choices[ids[i]].hold.until <= problem.choices[ids[j]].hold.until
      }
    }
}

pub spec fn are_lanes(problem: Problem, lanes: [List<Slot>]) -> Bool {
  opaque

  lanes.size == problem.neighbors.size
    and every stand, lane in lanes { is_lane(problem, lane, stand) }
}

// Each slot is a different choice of this stand, and clashes with the slots from `before` up to it.
pub spec fn is_lane(problem: Problem, lane: [Slot], stand: Int) -> Bool {
  every at, slot in lane {
    problem.choices.get(slot.id) is some(choice)
      and choice.stand == stand
      and choice.flight == slot.flight
      and choice.points == slot.points
      and slot.before <= at
      and every i in 0..at {
        lane[i].id != slot.id and (i < slot.before or problem.clash(lane[i].id, slot.id))
      }
  }
}

pub spec fn has_slot(problem: Problem, lanes: [List<Slot>], id: Int) -> Bool {
  problem.choices.get(id) is some(choice)
    and lanes.get(choice.stand) is some(lane)
    and any slot in lane { slot.id == id }
}

pub spec fn has_open_slots(problem: Problem, lanes: [List<Slot>], is_open: [Bool]) -> Bool {
  is_open.size == problem.choices.size and every id in 0..is_open.size {
    if is_open[id] { has_slot(problem, lanes, id) }
  }
}

// No choice is in a limit twice, and any two that share a limit clash.
pub spec fn are_limits(problem: Problem, limits_of: [List<u32>], limit_count: Int) -> Bool {
  opaque

  limits_of.size == problem.choices.size
    and problem.choices_of.size <= limit_count
    and every id, limits in limits_of {
      has_no_repeat(limits) and every limit in limits {
        problem.choices_of.size <= limit < limit_count and every other, others in limits_of {
          if others.has(limit) { problem.clash(id, other) }
        }
      }
    }
}

// Every choice starts open. A point in `goal` earns 1, and a point in a later goal nothing.
pub fn Market.new(problem: Problem, goal: Goal) -> Market {
  claim result.is_sound(problem) and result.goal == goal
  claim every id in 0..problem.choices.size { has_slot(problem, result.lanes, id) }

  by_end = by_stand_and_end(problem)
  var rewards = problem.weights_for(goal)
  for later in Int(goal) + 1..goal_count { rewards[later] = 0 }
  prices = problem.choices_of.map(ids => {
    ids.map(id => worth(problem.choices[id].points, rewards)).max() else 0.0
  })

  limits_of = List.filled(problem.choices.size, List<u32>())
  shares = List.filled(problem.choices.size, 0.0)
  lanes = List.filled(by_end.size, List<Slot>())
  var market = Market { goal, lanes, limits_of, prices, rewards, shares, by_end }
  market.open_only(problem, List.filled(problem.choices.size, true))
  market
}

fn by_stand_and_end(problem: Problem) -> List<List<Size>> {
  claim are_by_end(problem, result)

  var by_stand = List.filled(problem.neighbors.size, List<Size>())
  for id, choice in problem.choices {
    invariant every done in 0..id { by_stand[problem.choices[done].stand].has(done) }
    invariant every stand, ids in by_stand {
      has_no_repeat(ids)
        and every done in ids { done < id and problem.choices[done].stand == stand }
    }

    by_stand[choice.stand].push(id)
  }

  List.filled_by(by_stand.size, stand => sorted_by_end(problem, by_stand[stand], stand))
}

fn sorted_by_end(problem: Problem, ids: [Size], _stand: Size) -> List<Size> {
  proved require has_no_repeat(ids)
  proved require every id in ids {
    id < problem.choices.size and problem.choices[id].stand == _stand
  }

  claim is_by_end(problem, result, _stand) and every id in ids { result.has(id) }

  var sorted = copy ids
  sorted.sort_by_int(id => problem.choices[id].hold.until)
  sorted
}

// A temperature at which the first prices can move as far as they need to.
pub fn Market.hot(self) -> F64 { max(@rewards[Int(Goal.placed)] / 15.0, 0.5) }

pub fn Market.snapshot(self) -> Snapshot { Snapshot { prices: @prices, rewards: @rewards } }

// Limits that were added since the snapshot stay, with no price.
pub fn Market.restore(edit self, take snapshot: Snapshot) {
  claim every problem: Problem {
    if (old self).is_sound(problem) { @is_sound(problem) }
  }

  limit_count = @prices.size
  Snapshot { prices, rewards } = take snapshot
  (@prices, @rewards) = (prices, rewards)
  @prices.grow_to(limit_count, 0.0)
}

pub fn Market.open_only(edit self, problem: Problem, is_open: [Bool]) {
  require is_open.size == problem.choices.size
  proved require @is_sound(problem)

  claim @is_sound(problem) and has_open_slots(problem, @lanes, is_open)

  @work += problem.choices.size / cheap_steps
  @lanes = List.filled_by(@by_end.size, stand => @open_lane(problem, stand, is_open))
}

fn Market.open_lane(self, problem: Problem, stand: Size, is_open: [Bool]) -> List<Slot> {
  proved require stand < @by_end.size and is_by_end(problem, @by_end[stand], stand)

  claim is_lane(problem, result, stand)
  claim every id in @by_end[stand] {
    if is_open.get(id) == true {
      any slot in result { slot.id == id }
    }
  }

  open = @by_end[stand].filter(id => is_open[id])
  ends = open.map(id => problem.choices[id].hold.until)
  open.map(id => {
    choice = problem.choices[id]
    before = count_ended(ends, choice.hold.from)
    Slot { id, flight: choice.flight, before, points: choice.points }
  })
}

fn count_ended(ends: [Int], minute: Int) -> Size {
  proved require every j in 0..ends.size {
    every i in 0..j { ends[i] <= ends[j] }
  }

  claim result <= ends.size and every at, end in ends { (at < result) == (end <= minute) }

  ends.partition_point(end => end <= minute)
}

// Adjusts the prices while the temperature falls from `hot` to `cold`. With `floors`, it also
// adjusts the rewards for the earlier goals, so that the shares just reach that score in them.
pub fn Market.settle(
  edit self,
  problem: Problem,
  hot: F64,
  cold: F64,
  rounds: Int,
  floors: Score?,
) {
  proved require @is_sound(problem)

  claim @is_sound(problem) and @lanes == old @lanes

  round_work = @lanes.sum(lane => lane.size) + problem.choices_of.size + 1
  (first_work, allowance) = (@work, F64(overrun * rounds * round_work))
  var speeds = List<F64>()
  for round in 0..rounds {
    spent = F64(@work - first_work) / allowance
    if spent >= 1 { break }
    temperature = hot * (cold / hot).pow(max(F64(round + 1) / F64(rounds), spent))
    if round % rounds_between_limits == rounds_between_limits - 1 {
      @add_broken_limits(problem, allowance: rounds_between_limits * round_work)
    }

    var used = List.filled(@prices.size, Use {})
    for stand in 0..@lanes.size { @share_out(stand, temperature, edit used) }

    speeds.grow_to(@prices.size, 0.0)

    // Limits that overlap all push on the same choices, so each pushes less.
    for limit, use in used {
      overlap = if use.amount > 0.001 { use.overlap / use.amount } else { 1.0 }
      push = damping * temperature * use.amount.clamp(0.1, 10.0).ln() / overlap
      speeds[limit] = max(push + momentum * speeds[limit], -@prices[limit])
      @prices[limit] = max(@prices[limit] + speeds[limit], 0.0)
    }

    @work += @prices.size
    if floors is some(score) { @adjust_rewards(score, temperature) }
  }
}

// Works out a stand's shares, and adds them to what's `used` of each limit. A schedule's weight is
// exp(profit / temperature), and a slot's share is that of the schedules that include it.
fn Market.share_out(edit self, stand: Size, temperature: F64, edit used: [Use]) {
  lane = @lanes[stand]
  var limit_count = 0

  // Among schedules of the first i slots: the logarithm of their weight, and how much of it ends
  // with slot i - 1.
  var log_weight = List.filled(lane.size + 1, 0.0), ending = List.filled(lane.size + 1, 0.0)
  for at, slot in lane {
    var profit = worth(slot.points, @rewards) - @prices[slot.flight]
    for limit in @limits_of[slot.id] { profit -= @prices[limit] }
    limit_count += @limits_of[slot.id].size
    log_odds = profit / temperature + log_weight[slot.before] - log_weight[at]
    log_weight[at + 1] = log_weight[at]

    // Most odds are overwhelming one way or the other, and exp and ln are slow.
    if log_odds > 12.0 {
      ending[at + 1] = 1.0
      log_weight[at + 1] += log_odds
    } else if log_odds > -12.0 {
      odds = log_odds.exp()
      ending[at + 1] = odds / (1.0 + odds)
      log_weight[at + 1] += (1.0 + odds).ln()
    }
  }

  @work += lane.size + limit_count / cheap_steps
  var reaching = List.filled(lane.size + 1, 0.0)
  reaching[lane.size] = 1.0
  for at, slot in reverse lane {
    share = reaching[at + 1] * ending[at + 1]
    reaching[slot.before] += share
    reaching[at] += reaching[at + 1] - share
    @shares[slot.id] = share
    if share == 0 { continue }
    priced = 1 + @limits_of[slot.id].count(limit => @prices[limit] > 0)
    used[slot.flight].add(share, priced)
    for limit in @limits_of[slot.id] { used[limit].add(share, priced) }
  }
}

fn Use.add(edit self, share: F64, priced_limits: Int) {
  @amount += share
  @overlap += share * F64(priced_limits)
}

// The prices are scaled along with the rewards, or every limit would have to settle again.
fn Market.adjust_rewards(edit self, floors: Score, temperature: F64) {
  claim @prices.size == old @prices.size

  // The step is measured in the reward for placing a flight, so that has to be an earlier goal.
  // Otherwise there's at most the reward for a fix to adjust, and that keeps its first value.
  if not Goal.placed.comes_before(@goal) { return }

  var earlier = copy @rewards, shortfall = 0.0
  earlier[Int(@goal)] = 0
  for g, floor in floors { shortfall += earlier[g] * F64(floor) }
  for lane in @lanes {
    for slot in lane { shortfall -= @shares[slot.id] * worth(slot.points, earlier) }
  }

  per_flight = earlier[Int(Goal.placed)]
  push = reward_pace * min(temperature, 1.0) * (shortfall / per_flight / 3.0).clamp(-1.0, 1.0)
  scale = (per_flight * push.exp()).clamp(least_reward, most_reward) / per_flight
  for g in 0..Int(@goal) { @rewards[g] *= scale }
  for edit price in @prices { price *= scale }
}

// If it runs out of its allowance of work, the next call carries on from the same stand.
fn Market.add_broken_limits(edit self, problem: Problem, allowance: Int) {
  proved require @is_sound(problem)

  claim @is_sound(problem)

  likely = @lanes.map(lane => {
    ids = lane.filter(slot => @shares[slot.id] > 0.01).map(slot => slot.id)
    ids.filter(id => problem.choices[id].group != 0)
  })

  last_work = @work + allowance
  for _ in likely {
    if @work >= last_work { return }

    // The busiest minute is one at which some stay starts.
    for id in likely[@next_stand] { @add_limits_at_start(problem, problem.choices[id], likely) }
    @next_stand = (@next_stand + 1) % likely.size
  }
}

// A limit covers one minute on two neighboring stands, with one side of a rivalry on each.
fn Market.add_limits_at_start(edit self, problem: Problem, choice: Choice, likely: [List<Size>]) {
  proved require @is_sound(problem)

  claim @is_sound(problem)

  (stand, minute) = (choice.stand, choice.hold.from)
  for rivalry, (here, there) in problem.rivalries {
    if not here[choice.group] { continue }
    used_here = @used_at(problem, likely[stand], here, minute)
    for neighbor in problem.neighbors[stand] {
      @work += 1 + likely[neighbor].size / cheap_steps
      used = used_here + @used_at(problem, likely[neighbor], there, minute)
      if used > 1.02 and @known_limits.add((stand, neighbor, minute, rivalry)) {
        @add_limit(problem, stand, neighbor, minute, rivalry)
      }
    }
  }
}

fn is_among(choice: Choice, groups: [Bool], minute: Int) -> Bool {
  groups[choice.group] and choice.hold.from <= minute < choice.hold.until
}

fn Market.used_at(self, problem: Problem, ids: [Size], groups: [Bool], minute: Int) -> F64 {
  var used = 0.0
  for id in ids {
    if is_among(problem.choices[id], groups, minute) { used += @shares[id] }
  }

  used
}

fn Market.add_limit(
  edit self,
  problem: Problem,
  stand: Size,
  neighbor: Size,
  minute: Int,
  rivalry: Size,
) {
  proved require @is_sound(problem)
  proved require stand < problem.neighbors.size and problem.neighbors[stand].has(neighbor)

  claim @is_sound(problem)

  (here, there) = problem.rivalries[rivalry]
  members = @present(problem, stand, here, minute) + @present(problem, neighbor, there, minute)
  join_limit(edit @limits_of, problem, members, u32(@prices.size))
  @prices.push(0.0)
}

// The choices that put one of these groups on a stand in that minute.
fn Market.present(self, problem: Problem, stand: Size, groups: [Bool], minute: Int) -> List<Size> {
  proved require are_by_end(problem, @by_end)

  claim has_no_repeat(result)
  claim every id in result {
    problem.choices.get(id) is some(choice)
      and choice.stand == stand
      and groups.get(choice.group) == true
      and choice.hold.from <= minute < choice.hold.until
  }

  @by_end[stand].filter(id => is_among(problem.choices[id], groups, minute))
}

fn join_limit(edit limits_of: [List<u32>], _problem: Problem, members: [Size], limit: u32) {
  proved require are_limits(_problem, limits_of, limit) and has_no_repeat(members)
  proved require every a in members {
    every b in members { _problem.clash(a, b) }
  }

  claim are_limits(_problem, limits_of, limit + 1)

  for at, member in members {
    invariant every id, limits in old limits_of {
      limits_of[id] == if members[..at].has(id) { limits + [limit] } else { limits }
    }

    limits_of[member].push(limit)
  }
}
