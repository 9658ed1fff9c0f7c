// Checks that alike orders get the same mix of first choice and substitutes. It follows the owner's
// words, without the library's own helpers.
import random
import ./farm { Grade, Loss, Order }
import ./harvest { Plan, plan }
import ./measures { trees_in }
import ./seasons { Season, choice_met, model_tiers, season_of_few_lines, survivors }
import ./tagged_seasons { TaggedSeason, with_tags }

fn have_same_choices(a: Order, b: Order) -> Bool {
  if a.accepts.size != b.accepts.size { return false }
  for at, ours in a.accepts {
    theirs = b.accepts[at]
    if ours.species != theirs.species
        or ours.min_height != theirs.min_height
        or ours.max_height != theirs.max_height
        or Grade.all.any(grade => ours.grades.has(grade) != theirs.grades.has(grade)) {
      return false
    }
  }

  true
}

// The positions of the orders, in groups that are alike.
fn alike_orders(season: Season) -> List<List<Int>> {
  orders = season.farm.contracts + season.requests
  model_tiers(season).flat_map(tier => tier.filter_map(at => {
    group = tier.filter(other => have_same_choices(orders[at], orders[other]))
    if group[0] == at { group } else { none }
  }))
}

// An order's survivors from one of its choices, in millionths. A last fraction that doesn't make a
// whole tree isn't one that it can expect.
fn survivors_of(result: Plan, at: Int, choice: Int) -> Int {
  expected_before(result, at, choice + 1) - expected_before(result, at, choice)
}

fn expected_before(result: Plan, at: Int, choice: Int) -> Int {
  order = result.orders[at]
  counts = result.farm.counts
  var total = 0
  for tag in result.tags {
    if tag.order == at and choice_met(order, counts[tag.count]) is some(met) and met < choice {
      total += survivors(order, counts[tag.count], tag.trees)
    }
  }

  min(total, result.expected[at] * 1_000_000)
}

// The furthest that any of these orders is from its share of a choice, in trees.
fn furthest_from_share(result: Plan, group: [Int], choice: Int) -> F64 {
  ordered = F64(max(1, group.sum(at => result.orders[at].trees)))
  shared = F64(group.sum(at => survivors_of(result, at, choice)))
  var furthest = 0.0
  for at in group {
    share = shared * F64(result.orders[at].trees) / ordered
    furthest = max(furthest, (F64(survivors_of(result, at, choice)) - share).abs() / 1e6)
  }

  furthest
}

// README.md gives these limits.
fn check_mixes(season: Season) {
  leeway = if season.farm.counts.all(count => count.loss_percent == 0) { 1 } else { 2 }
  result = plan(season.farm, season.requests)
  for group in alike_orders(season) {
    choices = result.orders[group[0]].accepts.size
    for choice in 0..choices {
      expect furthest_from_share(result, group, choice) <= F64(choices + leeway)
    }
  }
}

const kinds_of_losses: List<List<Loss>> = [[0], [10], [2, 3, 5, 8, 12], [0, 5, 35, 60, 90]]

test "alike orders are within rounding of their shares of each choice" (seed: u32) {
  var rng = random.new(seed)
  for losses in kinds_of_losses {
    for _ in 0..5 { check_mixes(season_of_few_lines(edit rng, losses, 4)) }
  }
}

test "without losses, the first listed of two equal orders gets the better trees" (seed: u32) {
  var rng = random.new(seed)
  for _ in 0..10 {
    season = season_of_few_lines(edit rng, [0], 4)
    result = plan(season.farm, season.requests)
    for group in alike_orders(season) {
      choices = List.filled_by(result.orders[group[0]].accepts.size, choice => choice)
      for place, first in group {
        for second in group[place + 1..] {
          if result.orders[first].trees != result.orders[second].trees { continue }
          expect choices.map(choice => survivors_of(result, first, choice))
            >= choices.map(choice => survivors_of(result, second, choice))
        }
      }
    }
  }
}

// The survivors that an order has from one choice on trees that weren't tagged for it, in
// millionths.
fn movable_survivors(result: Plan, kept: [Int], at: Int, choice: Int) -> Int {
  var total = 0
  for position, count in result.farm.counts {
    if choice_met(result.orders[at], count) != choice { continue }
    total += survivors(
      result.orders[at],
      count,
      max(0, trees_in(result)[at][position] - kept[position]),
    )
  }

  total
}

// No two alike orders could come closer to the same mix by trading more than a few new trees. One
// would give trees of a choice, and take trees of a worse one or none.
fn check_mixes_around(given: TaggedSeason) {
  result = given.plan()
  kept = given.kept()
  for group in alike_orders(given.season) {
    choices = result.orders[group[0]].accepts.size
    leeway = (choices + 2) * 1_000_000
    for giver in group {
      for taker in group {
        given_size = i128(result.orders[giver].trees)
        taken_size = i128(result.orders[taker].trees)
        for choice in 0..choices {
          if movable_survivors(result, kept[giver], giver, choice) < leeway { continue }
          expect (result.expected[giver] * 1_000_000 - leeway) * taken_size
            <= (result.expected[taker] * 1_000_000 + leeway) * given_size
          for worse in choice + 1..choices {
            if movable_survivors(result, kept[taker], taker, worse) < leeway { continue }
            expect (survivors_of(result, giver, choice) - leeway) * taken_size
              <= (survivors_of(result, taker, choice) + leeway) * given_size
          }
        }
      }
    }
  }
}

fn check_tagged_seasons(seed: u32, farms: Size) {
  var rng = random.new(seed)
  for losses in kinds_of_losses {
    for _ in 0..farms {
      season = season_of_few_lines(edit rng, losses, 4)
      check_mixes_around(with_tags(edit rng, season))
    }
  }
}

test "around old tags, alike orders are as even as their new trees can make them" (seed: u32) {
  check_tagged_seasons(seed, 5)
}

// On one of this seed's farms, a contract that's a little above its share then gains a tree.
test "a contract's share doesn't rise to what it was promised" { check_tagged_seasons(124401, 3) }
