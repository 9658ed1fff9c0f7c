// Compares plans with the best that's possible, found by a linear program that may split trees.
import random
import ./farm { Count, Loss, Order }
import ./harvest { Plan, plan }
import ./seasons {
  Season, choice_met, model_tiers, ordinary_losses, random_season, season_of_few_lines, survivors,
}
import ./simplex { Limit }

// A count that an order accepts. The linear program's amounts are the survivors that come by each.
data Route { order: Int, count: Int, survival: F64 }

fn routes(counts: [Count], orders: [Order]) -> List<Route> {
  var found = List<Route>()
  for at, order in orders {
    for position, count in counts {
      if choice_met(order, count) is none { continue }
      survival = F64(survivors(order, count, 1)) / 1e6
      found.push(Route { order: at, count: position, survival })
    }
  }

  found
}

// The greatest value that a plan could have, where `values` has that of a survivor for each order.
fn best_value(counts: [Count], orders: [Order], values: [F64]) -> F64 {
  all = routes(counts, orders)
  stock = List.filled_by(counts.size, at => Limit {
    weights: all.map(route => if route.count == at { 1.0 / route.survival } else { 0.0 }),
    most: F64(counts[at].trees),
  })

  demand = List.filled_by(orders.size, at => Limit {
    weights: all.map(route => if route.order == at { 1.0 } else { 0.0 }),
    most: F64(orders[at].trees),
  })

  simplex.maximize(all.map(route => values[route.order]), stock + demand)
}

// At these losses, nothing could gain this many trees for one, so the orders ahead are kept full.
const value_ahead = 100.0

// The most trees that any one tier could gain, while those ahead of it keep what the plan gives
// them.
fn gap(season: Season, result: Plan) -> F64 {
  var ahead = List<Order>(), widest = 0.0
  for tier in model_tiers(season) {
    orders = ahead + tier.map(at => result.orders[at])
    values = ahead.map(_ => value_ahead) + tier.map(_ => 1.0)
    kept = value_ahead * F64(ahead.sum(order => order.trees))
    best = best_value(season.farm.counts, orders, values) - kept
    planned = F64(tier.sum(at => result.expected[at]))
    expect planned < best + 0.001  // Otherwise the plan is impossible, or the solver is wrong.

    widest = max(widest, best - planned)
    for at in tier {
      ahead.push(Order { ..result.orders[at], trees: result.expected[at] })
    }
  }

  widest
}

// Requests are only compared where nobody has substitutes. Otherwise the linear program would move
// earlier orders to theirs, which a request mustn't do.
type Orders = contracts_with_substitutes | contracts_and_requests

// Counts and orders have hundreds of trees, so that a real loss stands out from rounding.
fn full_season(edit rng: random.Rng, losses: [Loss], orders: Orders) -> Season {
  has_substitutes = orders is :contracts_with_substitutes
  var season = random_season(edit rng, losses, if has_substitutes { 3 } else { 1 }, size: 3)
  for edit count in season.farm.counts { count.trees = 100 + rng.below(900) }
  for edit order in season.farm.contracts { order.trees = 100 + rng.below(1900) }
  for edit order in season.requests { order.trees = 100 + rng.below(1900) }
  if has_substitutes {
    season.farm.contracts.append(replace(edit season.requests, []))
  }

  season
}

test "with equal losses, each year and standing gets all it could, but for a tree an order" (
  seed: u32,
) {
  var rng = random.new(seed)
  for orders in Orders.all {
    season = full_season(edit rng, [Loss([3, 12, 35][rng.below(3)])], orders)
    result = plan(season.farm, season.requests)
    expect gap(season, result) < F64(result.orders.size)
  }
}

// The farms are always the same ones, so the limits can be close.
test "where losses differ, plans are close to the best" {
  orders = each(Orders.all)
  var rng = random.new(1), gaps = List<F64>(), worst_percent = 0.0
  for _ in 0..300 {
    season = full_season(edit rng, ordinary_losses, orders)
    result = plan(season.farm, season.requests)
    trees = gap(season, result)
    gaps.push(trees)
    worst_percent = max(worst_percent, 100.0 * trees / F64(max(1, result.expected.sum())))
  }

  gaps.sort_by(trees => trees)
  expect gaps[150] < 1.0 and gaps[270] < 3.0
  expect gaps.sum() / 300.0 < if orders is :contracts_with_substitutes { 2.25 } else { 2.7 }
  expect worst_percent < 1.6
}

// An order for each choice that an order has trees from. It's for that many trees, of that choice
// or a better one, so any plan that fills them all leaves the buyer as well off.
fn holdings(result: Plan, at: Int) -> List<Order> {
  order = result.orders[at]
  List.filled_by(order.accepts.size, choice => choice).filter_map(choice => {
    tags = result.tags.filter(tag => tag.order == at and tag.choice == choice)
    trees = tags.sum(tag => survivors(order, result.farm.counts[tag.count], tag.trees)) / 1_000_000
    if trees == 0 { return none }
    Order { ..order, trees, accepts: copy order.accepts[..=choice] }
  })
}

fn can_fill(counts: [Count], orders: [Order]) -> Bool {
  best_value(counts, orders, orders.map(_ => 1.0)) > F64(orders.sum(order => order.trees)) - 0.001
}

// Whether an order could have better trees in place of this many of its substitutes, while the
// `others` are still filled.
fn could_do_better(result: Plan, at: Int, trees: Int, others: [Order]) -> Bool {
  held = holdings(result, at)
  for position, part in held {
    if part.accepts.size == 1 or part.trees < trees { continue }
    better = Order { ..part, trees, accepts: copy part.accepts[..part.accepts.size - 1] }
    var wanted = held + [better]
    wanted[position].trees -= trees
    if can_fill(result.farm.counts, wanted + others) { return true }
  }

  false
}

// The orders that could do better by this many trees. Their equals and those ahead of them have to
// be as well off, and later contracts have to keep their numbers. Later requests don't count.
fn with_needless_substitutes(season: Season, trees: Int) -> List<Int> {
  result = plan(season.farm, season.requests)
  var served = List<Int>(), found = List<Int>()
  for tier in model_tiers(season) {
    served.extend(tier)
    var later = List<Order>()
    for at, contract in season.farm.contracts {
      if not served.has(at) { later.push(Order { ..contract, trees: result.expected[at] }) }
    }

    for at in tier {
      others = served.filter(other => other != at).flat_map(other => holdings(result, other))
      if could_do_better(result, at, trees, others + later) { found.push(at) }
    }
  }

  found
}

test "without losses, nobody has a substitute that another plan would spare them" (seed: u32) {
  var rng = random.new(seed)
  for _ in 0..5 {
    expect with_needless_substitutes(random_season(edit rng, [0], 3, size: 3), 1) == []
  }

  expect with_needless_substitutes(season_of_few_lines(edit rng, [0], 3), 1) == []
}

// That's one farm in twelve.
test "where losses differ, few farms have many needless substitutes" {
  var rng = random.new(1), farms = 0
  for _ in 0..300 {
    season = full_season(edit rng, ordinary_losses, :contracts_with_substitutes)
    if not with_needless_substitutes(season, 10).is_empty() { farms += 1 }
  }

  expect farms <= 25
}
