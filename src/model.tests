// Checks plans for small random farms against the spec's words, without the library's own helpers.
import random
import ./farm { Count, Farm, Order }
import ./harvest { Plan, plan }
import ./measures { trees_in }
import ./seasons { Season, choice_met, model_tiers, random_season, season_of_few_lines, survivors }
import ./tagged_seasons { TaggedSeason, with_later_holds, with_tags }

// An order's survivors from its first choice, in millionths.
fn first_choice_cover(result: Plan, at: Size) -> Int {
  firsts = result.tags.filter(tag => tag.order == at and tag.choice == 0)
  firsts.sum(tag => survivors(result.orders[at], result.farm.counts[tag.count], tag.trees))
}

fn check_rules(season: Season, result: Plan) {
  counts = season.farm.counts
  reserved = plan(season.farm, [])
  for at, count in counts {
    tagged = result.tags.filter(tag => tag.count == at).sum(tag => tag.trees)
    expect tagged + result.unassigned[at] == count.trees
  }

  expect result.orders == season.farm.contracts + season.requests
  for at, order in result.orders {
    tags = result.tags.filter(tag => tag.order == at)
    cover = tags.sum(tag => survivors(order, counts[tag.count], tag.trees))
    expect result.expected[at] == cover / 1_000_000 and result.expected[at] <= order.trees
    for tag in tags {
      expect choice_met(order, counts[tag.count]) == tag.choice

      // Every tagged tree is needed, for the order's number or to keep a contract's first choices.
      one_tree = survivors(order, counts[tag.count], 1)
      keeps_first_choices = at < reserved.orders.size
        and tag.choice == 0
        and (first_choice_cover(result, at) - one_tree) / 1_000_000
          < first_choice_cover(reserved, at) / 1_000_000 - 1
      expect cover - one_tree < result.expected[at] * 1_000_000 or keeps_first_choices
    }
  }

  for at, without_sales in reserved.expected { expect result.expected[at] >= without_sales }
}

// The survivors that an order could get from untagged trees, in its choices before `choice`.
fn left_standing(result: Plan, order: Order, choice: Size) -> Int {
  var total = 0
  for at, count in result.farm.counts {
    if choice_met(order, count) is some(met) and met < choice {
      total += survivors(order, count, result.unassigned[at])
    }
  }

  total / 1_000_000
}

fn check_nothing_is_wasted(result: Plan) {
  for at, order in result.orders {
    if result.expected[at] < order.trees {
      expect left_standing(result, order, order.accepts.size) == 0
    }
  }

  for tag in result.tags {
    expect left_standing(result, result.orders[tag.order], tag.choice) == 0
  }
}

fn check_seasons(seed: u32) {
  var rng = random.new(seed)
  for _ in 0..50 {
    season = random_season(edit rng, [0, 5, 10, 10, 35, 90, 100], 3)
    result = plan(season.farm, season.requests)
    check_rules(season, result)
    check_nothing_is_wasted(result)
  }
}

test "every plan keeps the rules, and leaves no tree standing that a buyer would rather have" (
  seed: u32,
) {
  check_seasons(seed)
}

test "evening out alike orders keeps the rules too" (seed: u32) {
  var rng = random.new(seed)
  for _ in 0..20 {
    season = season_of_few_lines(edit rng, [0, 5, 10, 10, 35, 90, 100], 3)
    result = plan(season.farm, season.requests)
    check_rules(season, result)
    check_nothing_is_wasted(result)
  }
}

// One of this seed's farms is a rare one where a contract can't both keep its first choices and
// free every tree that its number doesn't need.
test "a contract keeps a spare tree sooner than lose a second first choice" {
  check_seasons(4276007662)
}

// Hall's condition, for a farm without losses: no set of orders needs more trees than it accepts.
fn can_deliver(counts: [Count], orders: [Order], amounts: [Int]) -> Bool {
  takers = counts.map(count => {
    var set = 0
    for at, order in orders {
      if choice_met(order, count) is not none { set |= 1 << at }
    }

    set
  })

  for set in 0..(1 << orders.size) {
    var spare = 0
    for at, count in counts {
      if (takers[at] & set) != 0 { spare += count.trees }
    }

    for at, amount in amounts {
      if ((1 << at) & set) != 0 { spare -= amount }
    }

    if spare < 0 { return false }
  }

  true
}

// Deals the trees out one at a time, in step, to each order that could still be given one.
fn deal(season: Season) -> List<Int> {
  deal_around(season, List.filled(season.farm.contracts.size + season.requests.size, []))
}

// The same, where each order starts with the trees that it has `kept` on each count.
fn deal_around(season: Season, kept: [List<Int>]) -> List<Int> {
  orders = season.farm.contracts + season.requests
  var amounts = List.filled(orders.size, 0), counts = season.farm.counts
  for theirs in kept {
    for at, trees in theirs { counts[at].trees -= trees }
  }

  for tier in model_tiers(season) {
    if season.is_held(tier[0]) { continue }
    open = tier.filter(at => kept[at].sum() < orders[at].trees)
    rounds = open.map(at => orders[at].trees).max() else continue
    for round in 1..=rounds {
      for at in tier {
        is_due = (2 * (kept[at].sum() + amounts[at]) + 1) * rounds <= 2 * orders[at].trees * round
        if not is_due { continue }
        amounts[at] += 1
        if not can_deliver(counts, orders, amounts) { amounts[at] -= 1 }
      }
    }
  }

  List.filled_by(orders.size, at => kept[at].sum() + amounts[at])
}

test "without losses or substitutes, the shares are those of dealing one tree at a time" (
  seed: u32,
) {
  var rng = random.new(seed)
  for _ in 0..20 {
    season = random_season(edit rng, [0], 1)
    expect plan(season.farm, season.requests).expected.map(trees => Int(trees)) == deal(season)
  }
}

fn check_deal_around(given: TaggedSeason) {
  result = given.plan()
  var kept = given.kept()
  for order, trees in trees_in(result) {
    for at, edit had in kept[order] { had = min(had, trees[at]) }
  }

  expect result.expected.map(trees => Int(trees)) == deal_around(given.season, kept)
}

fn check_deals_around_tags(seed: u32) {
  var rng = random.new(seed)
  for _ in 0..20 {
    season = random_season(edit rng, [0], 1)
    check_deal_around(with_tags(edit rng, season))
  }
}

test "it's the same around old tags, which count toward their orders' shares" (seed: u32) {
  check_deals_around_tags(seed)
}

test "a request on hold takes no part in the deal, whatever tags it has" (seed: u32) {
  var rng = random.new(seed)
  for _ in 0..10 {
    season = random_season(edit rng, [0], 1)
    given = with_tags(edit rng, season)
    check_deal_around(with_later_holds(edit rng, given))
  }
}

// On one of this seed's farms, the largest order is full already, and two others share an odd tree.
test "an order that's full from its old tags takes no part in the deal" {
  check_deals_around_tags(130098)
}

test "without losses, each tier of contracts gets as many trees as any plan could give it" (
  seed: u32,
) {
  var rng = random.new(seed)
  for _ in 0..20 {
    season = Season { ..random_season(edit rng, [0], 3), requests: [] }
    expected = plan(season.farm, []).expected
    dealt = deal(season)
    for tier in model_tiers(season) {
      expect tier.sum(at => expected[at]) == tier.sum(at => dealt[at])
    }
  }
}

fn with_twins(orders: [Order]) -> List<Order> {
  orders.flat_map(order => [order, Order { ..order, id: "twin of {order.id}" }])
}

// Rounding for losses can cost a tree at each move, so the shares needn't be exactly equal.
fn check_twins(seed: u32) {
  var rng = random.new(seed)
  for _ in 0..20 {
    var season = random_season(edit rng, [0, 3, 5, 12, 20], 3)
    for edit count in season.farm.counts { count.trees *= 1000 }
    for edit order in season.farm.contracts { order.trees *= 1000 }
    for edit order in season.requests { order.trees *= 1000 }
    farm = Farm { ..season.farm, contracts: with_twins(season.farm.contracts) }
    for pair in plan(farm, with_twins(season.requests)).expected.chunks(2) {
      expect (pair[0] - pair[1]).abs() <= 5
    }
  }
}

test "identical orders get nearly the same, however large the farm" (seed: u32) {
  check_twins(seed)
}

// On one of this seed's farms, two identical orders were once 416 trees apart.
test "shares stay even when a level that was reached can't be reached again" {
  check_twins(3284189924)
}

// Larger farms have more substitutes to take back, and where losses differ that can free trees.
test "identical contracts share the trees that are freed by taking substitutes back" {
  var rng = random.new(1)
  for _ in 0..300 {
    var season = random_season(edit rng, [2, 3, 5, 8, 12, 20], 3, size: 3)
    for edit count in season.farm.counts { count.trees = 1000 + rng.below(9000) }
    var contracts = season.farm.contracts + season.requests
    for edit order in contracts { order.trees = 1000 + rng.below(9000) }
    for pair in plan(Farm { ..season.farm, contracts: with_twins(contracts) }, []).expected
        .chunks(2) {
      expect (pair[0] - pair[1]).abs() <= 5
    }
  }
}
