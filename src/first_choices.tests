// Tests who may hold the first choice of an order that's short. The random farms are checked
// against rule 15 of NOTES.md, without the library's own helpers.
import random
import server/scenarios
import ./farm { Farm, Loss, Order, Trees }
import ./harvest { Plan, plan }
import ./main { check_plan, check_replan }
import ./measures { tags_in, trees_in }
import ./samples { any_fir, any_of, choice, choices, count, farm_to_print, farm_with, order }
import ./seasons {
  Season, choice_met, each_season, model_tiers, random_season, season_of_few_lines, survivors,
}
import ./tagged_seasons { TaggedSeason, with_later_holds, with_tags }

fn three_who_take_firs() -> List<Order> {
  [
    order("A", 2027, 100, choices(["fir"], 6, 8), "Ann"),
    order("B", 2027, 100, choices(["fir", "pine"], 6, 8), "Bob"),
    order("C", 2027, 100, choices(["spruce", "fir"], 6, 8), "Cy"),
  ]
}

test "a short buyer's first choice doesn't go to an equal as a substitute" with scenarios {
  printed = """
    Hill: tagging list
    species  feet  grade  trees  cut in  order  customer
    fir         6  no. 1    100  2027    A      Ann
    pine        6  no. 1    100  2027    B      Bob       (substitute)

    Requests
    year  order  customer  ordered  tagged  expected  short
    2027  A      Ann           100     100       100      0
    2027  B      Bob           100     100       100      0
    2027  C      Cy            100       0         0    100

    Forecast: there are no signed contracts

    """
  check_plan(
    farm_to_print([count("fir", 6, 100), count("pine", 6, 100)]),
    three_who_take_firs(),
    printed,
  )
}

test "it's the same for a short contract that has substitutes too" with scenarios {
  contracts = [
    order("A", 2028, 200, choices(["fir", "pine"], 6, 8), "Ann"),
    order("C", 2028, 100, choices(["spruce", "fir"], 6, 8), "Cy"),
  ]
  printed = """
    Hill: tagging list
    species  feet  grade  trees  cut in  order  customer
    fir         6  no. 1    100  2028    A      Ann
    pine        6  no. 1     50  2028    A      Ann       (substitute)

    Forecast for signed contracts
    year  order  customer  ordered  tagged  expected  short
    2028  A      Ann           200     150       150     50
    2028  C      Cy            100       0         0    100
    Shortage in 2028: 150 trees

    """
  check_plan(farm_to_print([count("fir", 6, 100), count("pine", 6, 50)], contracts), [], printed)
}

test "an order that ends up full may be moved to a substitute for an equal" with scenarios {
  requests = [
    order("A", 2027, 100, choices(["fir", "pine"], 6, 8), "Ann"),
    order("C", 2027, 100, choices(["spruce", "fir"], 6, 8), "Cy"),
  ]
  printed = """
    Hill: tagging list
    species  feet  grade  trees  cut in  order  customer
    fir         6  no. 1    100  2027    C      Cy        (substitute)
    pine        6  no. 1    100  2027    A      Ann       (substitute)

    Requests
    year  order  customer  ordered  tagged  expected  short
    2027  A      Ann           100     100       100      0
    2027  C      Cy            100     100       100      0

    Forecast: there are no signed contracts

    """
  check_plan(farm_to_print([count("fir", 6, 100), count("pine", 6, 100)]), requests, printed)
}

test "a substitute's tags stay, even on a short equal's first choice" with scenarios {
  printed = """
    Hill: tagging list
    species  feet  grade  trees  cut in  order  customer
    fir         6  no. 1     50  2027    A      Ann
    fir         6  no. 1     50  2027    C      Cy        (substitute)
    pine        6  no. 1    100  2027    B      Bob       (substitute)

    Requests
    year  order  customer  ordered  tagged  expected  short
    2027  A      Ann           100      50        50     50
    2027  B      Bob           100     100       100      0
    2027  C      Cy            100      50        50     50

    Forecast: there are no signed contracts

    Changes to tags
    field  species  feet  grade  order  change  why
    Hill   fir         6  no. 1  A         +50
    Hill   pine        6  no. 1  B        +100

    """
  check_replan(
    farm_to_print([count("fir", 6, 100), count("pine", 6, 100)]),
    three_who_take_firs(),
    [("C", 0, 50)],
    printed,
  )
}

test "an equal can have an order's first choice as a substitute once that order is full" {
  result = plan(farm_with([count("fir", 6, 100), count("pine", 6, 50)]), [
    order("ann", 2027, 120, any_of(["fir", "pine"])),
    order("cy", 2027, 100, any_of(["spruce", "fir"])),
  ])
  expect tags_in(result) == [("ann", 0, 70), ("ann", 1, 50), ("cy", 0, 30)]
}

test "an order that can't have its substitute leaves its equals' shares as they'd be without it" {
  counts = [count("fir", 6, 100), count("pine", 6, 50)]
  orders = [
    order("ann", 2027, 200, any_of(["fir", "pine"])),
    order("cy", 2027, 100, any_of(["spruce", "fir"])),
    order("dee", 2027, 100, any_of(["spruce", "pine"])),
  ]
  expect plan(farm_with(counts), orders).expected == [100, 0, 50]
  expect plan(farm_with(counts, orders), []).expected == [100, 0, 50]
}

// To make room for next year's contracts, "pines now" is moved to firs. When it gets its pines
// back, "pines later" is moved to firs in its place.
test "a short contract gets the trees that an equal was moved to as a substitute" {
  farm = farm_with(
    [count("fir", 6, 800), count("pine", 6, 900), count("spruce", 6, 500)],
    [
      order("firs later", 2028, 700, any_fir),
      order("pines now", 2027, 600, any_of(["pine", "fir"])),
      order("pines later", 2028, 500, any_of(["pine", "fir"])),
      order("firs now", 2027, 300, any_of(["fir", "spruce"])),
    ],
  )
  expect plan(farm, []).expected == [700, 600, 400, 300]
}

// Next year's contracts are each for this many trees.
fn with_equal_contracts(trees: Trees, fir_loss: Loss, pine_loss: Loss) -> Farm {
  farm_to_print(
    [
      count("fir", 6, 1000, loss_percent: fir_loss),
      count("pine", 6, 1000, loss_percent: pine_loss),
    ],
    [
      order("A", 2027, 1000, choices(["fir", "pine"], 6, 8), "Ann"),
      order("B", 2028, trees, choices(["fir", "pine"], 6, 8), "Bob"),
      order("C", 2028, trees, choices(["fir"], 6, 8), "Cy"),
    ],
  )
}

test "equal contracts share the trees that both want first" with scenarios {
  printed = """
    Hill: tagging list
    species  feet  grade  trees  cut in  order  customer
    fir         6  no. 1    500  2028    B      Bob
    fir         6  no. 1    500  2028    C      Cy
    pine        6  no. 1   1000  2027    A      Ann       (substitute)

    Forecast for signed contracts
    year  order  customer  ordered  tagged  expected  short
    2027  A      Ann          1000    1000      1000      0
    2028  B      Bob           760     500       475    285
    2028  C      Cy            760     500       475    285
    Shortage in 2028: 570 trees

    """
  check_plan(with_equal_contracts(760, 5, 8), [], printed)

  expected = harvest.plan(with_equal_contracts(900, 5, 8), []).expected
  expect expected[0] == 1000 and (expected[1] - expected[2]).abs() <= 3
}

test "an earlier contract isn't moved to substitutes only to even out later ones" with scenarios {
  printed = """
    Hill: tagging list
    species  feet  grade  trees  cut in  order  customer
    fir         6  no. 1    900  2027    A      Ann
    fir         6  no. 1    100  2028    C      Cy
    pine        6  no. 1    100  2027    A      Ann       (substitute)
    pine        6  no. 1    900  2028    B      Bob       (substitute)

    Forecast for signed contracts
    year  order  customer  ordered  tagged  expected  short
    2027  A      Ann          1000    1000      1000      0
    2028  B      Bob           900     900       900      0
    2028  C      Cy            900     100       100    800
    Shortage in 2028: 800 trees

    """
  check_plan(with_equal_contracts(900, 0, 0), [], printed)
}

test "a request that gets nothing doesn't cost an equal its first choice" with scenarios {
  farm = farm_to_print(
    [
      count("fir", 7, 400, loss_percent: 4),
      count("fir", 6, 900, loss_percent: 5),
      count("spruce", 6, 100, loss_percent: 4),
    ],
    [order("C", 2028, 476, choices(["spruce", "fir"], 6, 8), "Cy")],
    standings: [1, 1, 2, 2],
  )
  requests = [
    order("A", 2027, 400, [choice("fir", 7, 7), choice("fir", 6, 6)], "Ann"),
    order("B", 2027, 10, choices(["spruce"], 6, 8), "Bob"),
    order("D", 2027, 400, [choice("fir", 7, 7)], "Dee"),
  ]
  printed = """
    Hill: tagging list
    species  feet  grade  trees  cut in  order  customer
    fir         7  no. 1    400  2027    A      Ann
    fir         6  no. 1    400  2028    C      Cy        (substitute)
    fir         6  no. 1    500  no tag
    spruce      6  no. 1    100  2028    C      Cy

    Requests
    year  order  customer  ordered  tagged  expected  short
    2027  A      Ann           400     400       400      0
    2027  B      Bob            10       0         0     10
    2027  D      Dee           400       0         0    400

    Forecast for signed contracts
    year  order  customer  ordered  tagged  expected  short
    2028  C      Cy            476     500       476      0
    No shortages

    """
  check_plan(farm, requests, printed)
  expect harvest.plan(farm, requests[..2]).tags == harvest.plan(farm, requests).tags
}

// The later contract needs all the short firs, so none is left untagged.
test "an order that gets nothing costs an equal no first choice, even if no trees are to spare" {
  counts = [count("fir", 7, 400, 4), count("fir", 6, 400, 5), count("spruce", 6, 100, 4)]
  later = order("later", 2028, 476, any_of(["spruce", "fir"]))
  equals = [
    order("ann", 2027, 400, [choice("fir", 7, 7), choice("fir", 6, 6)]),
    order("bob", 2027, 10, any_of(["spruce"])),
  ]
  expect tags_in(plan(farm_with(counts, [later]), equals))
    == [("later", 1, 400), ("later", 2, 100), ("ann", 0, 400)]
}

// Each farm is planned afresh, and then around old tags with some customers on hold.
fn check_crowded_farms(seed: u32, check: fn(TaggedSeason)) {
  each_season(seed, seasons_with_equals, (edit rng, season) => {
    check(TaggedSeason { season, tags: [] })
    given = with_tags(edit rng, season)
    check(with_later_holds(edit rng, given))
  })
}

fn seasons_with_equals(edit rng: random.Rng, losses: [Loss]) -> List<Season> {
  [crowded_season(edit rng, losses), season_of_few_lines(edit rng, losses, 3)]
}

// Most orders have equals, and they're large enough for a fault to stand out from rounding.
fn crowded_season(edit rng: random.Rng, losses: [Loss]) -> Season {
  var season = random_season(edit rng, losses, 3, size: 3)
  for edit count in season.farm.counts { count.trees = rng.below(1000) }
  for edit order in season.requests { order.trees = rng.below(1000) }
  for edit order in season.farm.contracts {
    order.trees = rng.below(1000)
    order.customer = "regular"
  }

  season
}

// The orders that are short and not on hold, each with all the orders of its priority.
fn short_orders(given: TaggedSeason, result: Plan) -> List<(Int, List<Int>)> {
  model_tiers(given.season).flat_map(tier => tier.filter_map(at => {
    if result.expected[at] == result.orders[at].trees or given.season.is_held(at) { return none }
    (at, copy tier)
  }))
}

// The survivors, in millionths, of one order's first choice among the trees that are newly tagged
// for another, as substitutes or not.
fn first_choice_held(
  result: Plan,
  kept: [List<Int>],
  short: Int,
  holder: Int,
  as_substitutes: Bool,
) -> Int {
  var total = 0
  for at, trees in trees_in(result)[holder] {
    count = result.farm.counts[at]
    if trees <= kept[holder][at] or choice_met(result.orders[short], count) != 0 { continue }
    if (choice_met(result.orders[holder], count) != 0) == as_substitutes {
      total += survivors(result.orders[short], count, trees - kept[holder][at])
    }
  }

  total
}

// Rounding for losses can leave a tree or so where it is. Without losses, it can't leave any.
fn check_substitutes(given: TaggedSeason) {
  result = given.plan()
  kept = given.kept()
  leeway = if result.farm.counts.all(count => count.loss_percent == 0) { 0 } else { 1 }
  for (short, equals) in short_orders(given, result) {
    held = equals.sum(holder => first_choice_held(result, kept, short, holder, true))
    expect held / 1_000_000 <= leeway
  }
}

test "no short order's first choice is held by an equal as a substitute" (seed: u32) {
  check_crowded_farms(seed, given => check_substitutes(given))
}

// No equal could hand a short order two of its first choice, and still have as large a fraction. A
// contract is measured without what the requests' moves gained it, since to hand over its first
// choice for those would break another rule.
fn check_fractions(given: TaggedSeason) {
  result = given.plan()
  reserved = given.plan_without_requests()
  kept = given.kept()
  for (short, equals) in short_orders(given, result) {
    for holder in equals {
      if first_choice_held(result, kept, short, holder, false) < 2_000_000 { continue }
      has = reserved.expected.get(holder) else result.expected[holder]
      expect (has - 2) * result.orders[short].trees
        < (result.expected[short] + 2) * result.orders[holder].trees
    }
  }
}

test "no short order's first choice is held by an equal with a larger fraction" (seed: u32) {
  check_crowded_farms(seed, given => check_fractions(given))
}

// On one of this seed's farms, an order was once far ahead of an equal whose first choice it held.
test "an order that's ahead hands over a short equal's first choice" {
  check_crowded_farms(1952196581, given => check_fractions(given))
}
