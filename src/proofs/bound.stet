// Why a bound is true. A plan's reward is its choices' profits plus the prices that they pay. The
// profits are at most what the stands can earn, and no price is paid twice.
part of bound

spec fn Tariff.is_for(self, goal: Int) -> Bool {
  item(@rewards, goal) == point
    and every later in goal + 1..goal_count { item(@rewards, later) == 0 }
}

// What a score is paid for its first `count` goals.
spec fn Tariff.reward(self, score: [Int], count: Int) -> Int {
  (if count > 0 { @rewards[0] * item(score, 0) } else { 0 })
    + (if count > 1 { @rewards[1] * item(score, 1) } else { 0 })
    + (if count > 2 { @rewards[2] * item(score, 2) } else { 0 })
    + (if count > 3 { @rewards[3] * item(score, 3) } else { 0 })
    + (if count > 4 { @rewards[4] * item(score, 4) } else { 0 })
}

spec fn Tariff.price_of(self, limits: [u32]) -> Int { limits.sum(limit => item(@prices, limit)) }

spec fn points_of(problem: Problem, id: Int) -> [Int] {
  [
    problem.points(id, 0),
    problem.points(id, 1),
    problem.points(id, 2),
    problem.points(id, 3),
    problem.points(id, 4),
  ]
}

spec fn reward_of(problem: Problem, tariff: Tariff, id: Int) -> Int {
  tariff.reward(points_of(problem, id), goal_count)
}

// All the limits that a choice is in, starting with its flight.
spec fn limits_used(problem: Problem, market: Market, id: Int) -> [Size] {
  choice = problem.choices.get(id) else return []
  limits = market.limits_of.get(id) else return []
  [choice.flight] + limits.map(limit => Size(limit))
}

spec fn cost_of(problem: Problem, market: Market, tariff: Tariff, id: Int) -> Int {
  claim result == sum_at(tariff.prices, limits_used(problem, market, id))

  choice = problem.choices.get(id) else return 0
  limits = market.limits_of.get(id) else return 0
  item(tariff.prices, choice.flight) + tariff.price_of(limits)
}

spec fn profit_of(problem: Problem, market: Market, tariff: Tariff, id: Int) -> Int {
  opaque

  reward_of(problem, tariff, id) - cost_of(problem, market, tariff, id)
}

spec fn is_on(problem: Problem, id: Int, stand: Int) -> Bool {
  problem.choices.get(id) is some(choice) and choice.stand == stand
}

spec fn plan_profit(problem: Problem, market: Market, tariff: Tariff, picks: [Size]) -> Int {
  picks.sum(id => profit_of(problem, market, tariff, id))
}

spec fn profit_on(problem: Problem, market: Market, tariff: Tariff, id: Int, stand: Int) -> Int {
  if is_on(problem, id, stand) { profit_of(problem, market, tariff, id) } else { 0 }
}

spec fn stand_profit(
  problem: Problem,
  market: Market,
  tariff: Tariff,
  picks: [Size],
  stand: Int,
) -> Int {
  picks.sum(id => profit_on(problem, market, tariff, id, stand))
}

spec fn is_within(profit: Int, earnings: Earnings, lane: [Slot], picks: [Size]) -> Bool {
  profit <= earnings.most and every at, slot in lane {
    if picks.has(slot.id) { profit <= earnings.most - item(earnings.losses, at) }
  }
}

spec fn are_earnings(
  problem: Problem,
  market: Market,
  tariff: Tariff,
  earnings: Earnings,
  stand: Int,
) -> Bool {
  opaque

  market.lanes.get(stand) is some(lane) and every picks: List<Size> {
    if is_covered(problem, market, picks) {
      is_within(stand_profit(problem, market, tariff, picks, stand), earnings, lane, picks)
    }
  }
}

spec fn loses_more(lanes: [List<Slot>], earnings: [Earnings], id: Size, slack: Int) -> Bool {
  any stand in 0..min(lanes.size, earnings.size) {
    any at, slot in lanes[stand] { slot.id == id and item(earnings[stand].losses, at) > slack }
  }
}

// Where a choice is in a lane.
spec fn position(lane: [Slot], id: Size) -> Size {
  Size.of(lane.find_where(slot => slot.id == id) else 0) else 0
}

// What a plan puts on one stand is a schedule of its lane.
proof fn plans_are_schedules(
  problem: Problem,
  market: Market,
  tariff: Tariff,
  earnings: Earnings,
  stand: Size,
  profits: [Int],
) {
  require stand < market.lanes.size, is_lane(problem, market.lanes[stand], stand)
  require every at, slot in market.lanes[stand] {
    item(profits, at) == profit_of(problem, market, tariff, slot.id)
  }

  require every taken: List<Size> {
    if is_schedule(market.lanes[stand], taken) { earnings.cover(profits, taken) }
  }

  claim are_earnings(problem, market, tariff, earnings, stand)

  lane = market.lanes[stand]
  prove every picks: List<Size> {
    if is_covered(problem, market, picks) {
      is_within(stand_profit(problem, market, tariff, picks, stand), earnings, lane, picks)
    }
  } by {
    own = picks.filter(id => is_on(problem, id, stand))
    taken = own.map(id => position(lane, id))
    prove problem.allows(own)

    positions_are_a_schedule(problem, lane, stand, own, taken)
    prove earnings.cover(profits, taken)
    prove sum_at(profits, taken) == stand_profit(problem, market, tariff, picks, stand)
  }
}

proof fn positions_are_a_schedule(
  problem: Problem,
  lane: [Slot],
  stand: Size,
  picks: [Size],
  taken: [Size],
) {
  require is_lane(problem, lane, stand), problem.allows(picks), taken.size == picks.size
  require every i, at in taken { at < lane.size and lane[at].id == picks[i] }

  claim is_schedule(lane, taken)
  claim every at, slot in lane {
    if picks.has(slot.id) {
      any place in taken { place == at }
    }
  }
}

// No two choices of a legal plan are in one limit.
proof fn limits_are_used_once(problem: Problem, market: Market, picks: [Size]) {
  require are_limits(problem, market.limits_of, market.prices.size), problem.allows(picks)
  decreases picks.size

  claim has_no_repeat(picks.flat_map(id => limits_used(problem, market, id)))

  if picks.last() is some(last) {
    earlier = picks[..picks.size - 1]
    limits_are_used_once(problem, market, earlier)
    used = earlier.flat_map(id => limits_used(problem, market, id))
    added = limits_used(problem, market, last)
    prove every id in earlier {
      every limit in limits_used(problem, market, id) { not added.has(limit) }
    }

    prove every limit in used { not added.has(limit) }
  }
}

proof fn costs_add_up(problem: Problem, market: Market, tariff: Tariff, picks: [Size]) {
  claim picks.sum(id => cost_of(problem, market, tariff, id))
    == sum_at(tariff.prices, picks.flat_map(id => limits_used(problem, market, id)))
}

proof fn rewards_add_up(problem: Problem, tariff: Tariff, picks: [Size]) {
  decreases picks.size

  claim picks.sum(id => reward_of(problem, tariff, id))
    == tariff.reward(problem.score(picks), goal_count)

  if picks.last() is some(last) {
    earlier = picks[..picks.size - 1]
    rewards_add_up(problem, tariff, earlier)
  }
}

proof fn prices_are_paid_once(problem: Problem, market: Market, tariff: Tariff, picks: [Size]) {
  require market.is_sound(problem), problem.allows(picks)

  claim tariff.reward(problem.score(picks), goal_count)
    <= plan_profit(problem, market, tariff, picks) + tariff.prices.sum()

  limits_are_used_once(problem, market, picks)
  sums.some_items(tariff.prices, picks.flat_map(id => limits_used(problem, market, id)))
  costs_add_up(problem, market, tariff, picks)
  rewards_add_up(problem, tariff, picks)
  sum_same(
    picks,
    id => profit_of(problem, market, tariff, id),
    id => reward_of(problem, tariff, id) - cost_of(problem, market, tariff, id),
  )
}

// Each choice is on just one stand.
proof fn profit_by_stands(problem: Problem, market: Market, tariff: Tariff, picks: [Size]) {
  require every id in picks { id < problem.choices.size }

  claim plan_profit(problem, market, tariff, picks) == range_list(0, problem.neighbors.size)
    .sum(stand => stand_profit(problem, market, tariff, picks, stand))

  stands = range_list(0, problem.neighbors.size)
  prove every id in picks {
    profit_of(problem, market, tariff, id)
      == stands.sum(stand => profit_on(problem, market, tariff, id, stand))
  } by {
    sum_differs_at(
      stands,
      problem.choices[id].stand,
      stand => profit_on(problem, market, tariff, id, stand),
      _ => 0,
    )
  }

  sum_by_rows_or_columns(
    picks,
    stands,
    (id, stand) => profit_on(problem, market, tariff, id, stand),
    id => profit_of(problem, market, tariff, id),
    stand => stand_profit(problem, market, tariff, picks, stand),
  )
}

// A plan falls short of what the stands could earn by at least the loss of each choice that it
// makes.
proof fn stands_add_up(
  problem: Problem,
  market: Market,
  tariff: Tariff,
  earnings: [Earnings],
  picks: List<Size>,
) {
  require market.is_sound(problem),
    is_covered(problem, market, picks),
    earnings.size == market.lanes.size
  require picks.size <= 1 << 48
  require every stand, earned in earnings { are_earnings(problem, market, tariff, earned, stand) }

  spec shortfall = earnings.sum(earned => earned.most) - plan_profit(problem, market, tariff, picks)
  claim shortfall >= 0
  claim every id in picks { not loses_more(market.lanes, earnings, id, shortfall) }

  profit_by_stands(problem, market, tariff, picks)
  made =
    range_list(0, earnings.size).map(stand => stand_profit(problem, market, tariff, picks, stand))
  most = earnings.map(earned => earned.most)
  prove every stand, earned in earnings {
    is_within(made[stand], earned, market.lanes[stand], picks)
  }

  sums.gaps_add_up(made, most)
}

proof fn reward_of_a_tie(tariff: Tariff, score: [Int], best: [Int], goal: Int) {
  require tariff.is_for(goal), ties_before(score, best, goal)

  claim tariff.reward(score, goal_count) == tariff.reward(best, goal) + point * item(score, goal)
}
