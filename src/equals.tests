// Checks who may hold the first choice of an order that's short. It follows the owner's words,
// without the library's own helpers.
import random
import ./farm { Loss }
import ./harvest { Plan }
import ./measures { trees_in }
import ./seasons { choice_met, model_tiers, random_season, season_of_few_lines, survivors }
import ./tagged_seasons { TaggedSeason, with_later_holds, with_tags }

const kinds_of_losses: List<List<Loss>> = [[0], [10], [2, 3, 5, 8, 12], [0, 5, 35, 60, 90]]

// Each farm is planned afresh, and then around old tags with some customers on hold.
fn each_season(seed: u32, check: fn(TaggedSeason)) {
  var rng = random.new(seed)
  for losses in kinds_of_losses {
    for season in [crowded_season(edit rng, losses), season_of_few_lines(edit rng, losses, 3)] {
      check(TaggedSeason { season, tags: [] })
      given = with_tags(edit rng, season)
      check(with_later_holds(edit rng, given))
    }
  }
}

// Most orders have equals, and they're large enough for a fault to stand out from rounding.
fn crowded_season(edit rng: random.Rng, losses: [Loss]) -> seasons.Season {
  var season = random_season(edit rng, losses, 3, size: 3)
  for edit count in season.farm.counts { count.trees = rng.below(1000) }
  for edit order in season.requests { order.trees = rng.below(1000) }
  for edit order in season.farm.contracts {
    order.trees = rng.below(1000)
    order.customer = "regular"
  }

  season
}

// The orders that are short and not on hold, each with all the orders of its priority.
fn short_orders(given: TaggedSeason, result: Plan) -> List<(Int, List<Int>)> {
  model_tiers(given.season).flat_map(tier => tier.filter_map(at => {
    if result.expected[at] == result.orders[at].trees or given.season.is_held(at) { return none }
    (at, copy tier)
  }))
}

// The survivors, in millionths, of one order's first choice among the trees that are newly tagged
// for another, as substitutes or not.
fn first_choice_held(
  result: Plan,
  kept: [List<Int>],
  short: Int,
  holder: Int,
  as_substitutes: Bool,
) -> Int {
  var total = 0
  for at, trees in trees_in(result)[holder] {
    count = result.farm.counts[at]
    if trees <= kept[holder][at] or choice_met(result.orders[short], count) != 0 { continue }
    if (choice_met(result.orders[holder], count) != 0) == as_substitutes {
      total += survivors(result.orders[short], count, trees - kept[holder][at])
    }
  }

  total
}

// Rounding for losses can leave a tree or so where it is. Without losses, it can't leave any.
fn check_substitutes(given: TaggedSeason) {
  result = given.plan()
  kept = given.kept()
  leeway = if result.farm.counts.all(count => count.loss_percent == 0) { 0 } else { 1 }
  for (short, equals) in short_orders(given, result) {
    held = equals.sum(holder => first_choice_held(result, kept, short, holder, true))
    expect held / 1_000_000 <= leeway
  }
}

test "no short order's first choice is held by an equal as a substitute" (seed: u32) {
  each_season(seed, given => check_substitutes(given))
}

// No equal could hand a short order two of its first choice, and still have as large a fraction. A
// contract is measured without what the requests' moves gained it, since to hand over its first
// choice for those would break another rule.
fn check_fractions(given: TaggedSeason) {
  result = given.plan()
  reserved = given.plan_without_requests()
  kept = given.kept()
  for (short, equals) in short_orders(given, result) {
    for holder in equals {
      if first_choice_held(result, kept, short, holder, false) < 2_000_000 { continue }
      has = reserved.expected.get(holder) else result.expected[holder]
      expect (has - 2) * result.orders[short].trees
        < (result.expected[short] + 2) * result.orders[holder].trees
    }
  }
}

test "no short order's first choice is held by an equal with a larger fraction" (seed: u32) {
  each_season(seed, given => check_fractions(given))
}

// On one of this seed's farms, an order was once far ahead of an equal whose first choice it held.
test "an order that's ahead hands over a short equal's first choice" {
  each_season(1952196581, given => check_fractions(given))
}
