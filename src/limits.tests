// Checks that any sound records get a plan, however extreme their numbers are.
import random
import ./farm { Loss, Trees }
import ./harvest { plan }
import ./report { Report }
import ./seasons { Season, random_season, season_of_few_lines }
import ./tagged_seasons { with_tags }

const sizes: List<Trees> = [0, 1, 1000, 999_999_999, 1_000_000_000]
const losses: List<Loss> = [0, 0.01, 50, 99, 99.99, 100]
const waits: List<Int> = [0, 1, 2, 4, 29, 7972]

fn extreme_season(edit rng: random.Rng, has_alike_orders: Bool) -> Season {
  var season = if has_alike_orders {
    season_of_few_lines(edit rng, losses, 3)
  } else {
    random_season(edit rng, losses, 3)
  }

  for edit count in season.farm.counts {
    count.trees = sizes[rng.below(sizes.size)]
    count.growth = 0  // So that orders for distant years still accept them.
  }

  for edit order in season.farm.contracts {
    order.trees = sizes[rng.below(sizes.size)]
    if has_alike_orders { continue }
    order.year = 2027 + waits[rng.below(waits.size)]
  }

  for edit order in season.requests { order.trees = sizes[rng.below(sizes.size)] }
  season
}

fn check_limits(seed: u32, has_alike_orders: Bool) {
  var rng = random.new(seed)
  season = extreme_season(edit rng, has_alike_orders)
  result = plan(season.farm, season.requests)
  expect result.tags.sum(tag => Int(tag.trees)) + result.unassigned.sum(trees => Int(trees))
    == season.farm.counts.sum(count => Int(count.trees))
}

test "farms at the limits of their numbers are planned, and no tree goes missing" (seed: u32) {
  check_limits(seed, each(false, true))
}

// On this seed's farm, each trade between alike orders gains a tiny fraction of a survivor.
test "alike orders are evened out on trees that almost all die" { check_limits(112763403, true) }

fn check_limits_with_tags(seed: u32, has_alike_orders: Bool) {
  var rng = random.new(seed)
  var season = extreme_season(edit rng, has_alike_orders)

  // These can have many more trees than they ordered.
  for edit order in season.requests { order.year = 2027 + waits[rng.below(3)] }

  report = Report(with_tags(edit rng, season).plan())
  expect Report(plan(season.farm, season.requests, report.sheet())).changes == []
}

test "they're planned around old tags too, and then stay as they are" (seed: u32) {
  check_limits_with_tags(seed, each(false, true))
}
