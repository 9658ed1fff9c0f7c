// Tests that equals get the same fraction of what they ordered. The random farms are checked
// against a model that uses none of the library's own helpers.
import random
import ./farm { Count, Farm, Order, Trees }
import ./harvest { plan }
import ./measures { trees_in }
import ./samples { choice, count, farm_with, order }
import ./seasons { Season, choice_met, model_tiers, random_season }
import ./tagged_seasons { TaggedSeason, with_later_holds, with_tags }

// What orders of these sizes get this year, if they have the same standing and want the same trees.
fn shares_of(trees: Trees, sizes: [Trees]) -> List<Trees> {
  requests =
    List.filled_by(sizes.size, at => order("r{at}", 2027, sizes[at], [choice("fir", 7, 7)]))
  plan(farm_with([count("fir", 7, trees)]), requests).expected
}

test "equals share in proportion to their orders, and an odd tree goes to the first listed" {
  expect shares_of(100, [100, 300]) == [25, 75]
  expect shares_of(217, [200, 100]) == [145, 72]
  expect shares_of(10, [10, 10, 10]) == [4, 3, 3]
  expect shares_of(1, [5, 0, 5]) == [1, 0, 0]
  expect shares_of(1_000_000_000, [1_000_000_000, 1_000_000_000, 500_000_000])
    == [400_000_000, 400_000_000, 200_000_000]
}

test "many small orders aren't all rounded down in favor of a large one that's alike" {
  expect shares_of(48, List.filled(20, Trees(1)) + [Trees(100)])
    == List.filled(8, Trees(1)) + List.filled(12, Trees(0)) + [Trees(40)]
}

test "a shortage of one kind of tree doesn't hold back those who want another" {
  farm = farm_with([count("fir", 7, 20), count("pine", 7, 150), count("spruce", 7, 500)])
  requests = ["fir", "pine", "spruce"].flat_map(species => [
    order("{species} 1", 2027, 100, [choice(species, 7, 7)]),
    order("{species} 2", 2027, 100, [choice(species, 7, 7)]),
  ])
  expect plan(farm, requests).expected == [10, 10, 75, 75, 100, 100]
}

test "substitutes even out the shares, but a first choice comes before another's substitute" {
  farm = farm_with([count("fir", 7, 100), count("pine", 7, 50)])
  flexible = order("flexible", 2027, 100, [choice("fir", 7, 7), choice("pine", 7, 7)])
  firs_only = order("firs only", 2027, 100, [choice("fir", 7, 7)])
  pines_only = order("pines only", 2027, 50, [choice("pine", 7, 7)])
  expect plan(farm, [flexible, firs_only]).expected == [75, 75]
  expect plan(farm, [flexible, firs_only, pines_only]).expected == [50, 50, 50]
}

test "contracts of the same year and standing share a shortage" {
  farm = farm_with(
    [count("fir", 6, 200, loss_percent: 25)],
    [order("a", 2028, 200, [choice("fir", 7, 7)]), order("b", 2028, 100, [choice("fir", 7, 7)])],
  )

  // 100 and 50 would take 134 + 67 trees, which is one too many.
  expect plan(farm, []).expected == [99, 51]
}

test "rounding for many small orders can cost a large equal up to a tree for each" {
  large = order("large", 2027, 1000, [choice("fir", 6, 7)])
  small = List.filled_by(200, at => order("small {at}", 2027, 1, [choice("fir", 6, 8)]))
  expect plan(farm_with([count("fir", 6, 700)]), [large] + small).expected[0] == 500
}

// Hall's condition, for a farm without losses: no set of orders needs more trees than it accepts.
fn can_deliver(counts: [Count], orders: [Order], amounts: [Int]) -> Bool {
  takers = counts.map(count => {
    var set = 0
    for at, order in orders {
      if choice_met(order, count) is not none { set |= 1 << at }
    }

    set
  })

  for set in 0..(1 << orders.size) {
    var spare = 0
    for at, count in counts {
      if (takers[at] & set) != 0 { spare += count.trees }
    }

    for at, amount in amounts {
      if ((1 << at) & set) != 0 { spare -= amount }
    }

    if spare < 0 { return false }
  }

  true
}

// Deals the trees out one at a time, in step, to each order that could still be given one.
fn deal(season: Season) -> List<Int> {
  deal_around(season, List.filled(season.farm.contracts.size + season.requests.size, []))
}

// The same, where each order starts with the trees that it has `kept` on each count.
fn deal_around(season: Season, kept: [List<Int>]) -> List<Int> {
  orders = season.farm.contracts + season.requests
  var amounts = List.filled(orders.size, 0), counts = season.farm.counts
  for theirs in kept {
    for at, trees in theirs { counts[at].trees -= trees }
  }

  for tier in model_tiers(season) {
    if season.is_held(tier[0]) { continue }
    open = tier.filter(at => kept[at].sum() < orders[at].trees)
    rounds = open.map(at => orders[at].trees).max() else continue
    for round in 1..=rounds {
      for at in tier {
        is_due = (2 * (kept[at].sum() + amounts[at]) + 1) * rounds <= 2 * orders[at].trees * round
        if not is_due { continue }
        amounts[at] += 1
        if not can_deliver(counts, orders, amounts) { amounts[at] -= 1 }
      }
    }
  }

  List.filled_by(orders.size, at => kept[at].sum() + amounts[at])
}

test "without losses or substitutes, the shares are those of dealing one tree at a time" (
  seed: u32,
) {
  var rng = random.new(seed)
  for _ in 0..20 {
    season = random_season(edit rng, [0], 1)
    expect plan(season.farm, season.requests).expected.map(trees => Int(trees)) == deal(season)
  }
}

fn check_deal_around(given: TaggedSeason) {
  result = given.plan()
  var kept = given.kept()
  for order, trees in trees_in(result) {
    for at, edit had in kept[order] { had = min(had, trees[at]) }
  }

  expect result.expected.map(trees => Int(trees)) == deal_around(given.season, kept)
}

fn check_deals_around_tags(seed: u32) {
  var rng = random.new(seed)
  for _ in 0..20 {
    season = random_season(edit rng, [0], 1)
    check_deal_around(with_tags(edit rng, season))
  }
}

test "it's the same around old tags, which count toward their orders' shares" (seed: u32) {
  check_deals_around_tags(seed)
}

test "a request on hold takes no part in the deal, whatever tags it has" (seed: u32) {
  var rng = random.new(seed)
  for _ in 0..10 {
    season = random_season(edit rng, [0], 1)
    given = with_tags(edit rng, season)
    check_deal_around(with_later_holds(edit rng, given))
  }
}

// On one of this seed's farms, the largest order is full already, and two others share an odd tree.
test "an order that's full from its old tags takes no part in the deal" {
  check_deals_around_tags(130098)
}

test "without losses, each tier of contracts gets as many trees as any plan could give it" (
  seed: u32,
) {
  var rng = random.new(seed)
  for _ in 0..20 {
    season = Season { ..random_season(edit rng, [0], 3), requests: [] }
    expected = plan(season.farm, []).expected
    dealt = deal(season)
    for tier in model_tiers(season) {
      expect tier.sum(at => expected[at]) == tier.sum(at => dealt[at])
    }
  }
}

fn with_twins(orders: [Order]) -> List<Order> {
  orders.flat_map(order => [order, Order { ..order, id: "twin of {order.id}" }])
}

// Rounding for losses can cost a tree at each move, so the shares needn't be exactly equal.
fn check_twins(seed: u32) {
  var rng = random.new(seed)
  for _ in 0..20 {
    var season = random_season(edit rng, [0, 3, 5, 12, 20], 3)
    for edit count in season.farm.counts { count.trees *= 1000 }
    for edit order in season.farm.contracts { order.trees *= 1000 }
    for edit order in season.requests { order.trees *= 1000 }
    farm = Farm { ..season.farm, contracts: with_twins(season.farm.contracts) }
    for pair in plan(farm, with_twins(season.requests)).expected.chunks(2) {
      expect (pair[0] - pair[1]).abs() <= 5
    }
  }
}

test "identical orders get nearly the same, however large the farm" (seed: u32) {
  check_twins(seed)
}

// On one of this seed's farms, two identical orders were once 416 trees apart.
test "shares stay even when a level that was reached can't be reached again" {
  check_twins(3284189924)
}

// Larger farms have more substitutes to take back, and where losses differ that can free trees.
test "identical contracts share the trees that are freed by taking substitutes back" {
  var rng = random.new(1)
  for _ in 0..300 {
    var season = random_season(edit rng, [2, 3, 5, 8, 12, 20], 3, size: 3)
    for edit count in season.farm.counts { count.trees = 1000 + rng.below(9000) }
    var contracts = season.farm.contracts + season.requests
    for edit order in contracts { order.trees = 1000 + rng.below(9000) }
    for pair in plan(Farm { ..season.farm, contracts: with_twins(contracts) }, []).expected
        .chunks(2) {
      expect (pair[0] - pair[1]).abs() <= 5
    }
  }
}
