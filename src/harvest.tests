// Tests what's true of any plan. The random farms are checked against the spec's words, without the
// library's own helpers.
import random
import ./farm { Choice }
import ./measures { tags_in }
import ./samples { any_fir, choice, count, farm_with, fir_or_pine, order, sheet_for }
import ./seasons { Season, choice_met, random_season, season_of_few_lines, survivors }

test "an empty farm, an empty count and an order for no trees" {
  expect plan(farm_with([]), []).tags.is_empty()
  expect plan(farm_with([count("fir", 7, 0)]), [
    order("a", 2027, 5, [choice("fir", 7, 7)]),
  ]).expected == [0]
  expect plan(farm_with([count("fir", 7, 5)]), [order("a", 2027, 0, [choice("fir", 7, 7)])]).tags
    .is_empty()
}

test "a mistake in the records is refused" {
  expect plan(farm_with([count("fur", 7, 5)]), []) fails problems.Problem.not_listed(
    :species,
    "fur",
  )
}

test "alike requests get the same mix, and an odd tree of the better choice goes to the first" {
  odd = each(0, 1)
  result = plan(farm_with([count("fir", 6, 100 + odd), count("pine", 6, 200)]), [
    order("ann", 2027, 100, fir_or_pine(6)),
    order("bob", 2027, 100, fir_or_pine(6)),
    order("cy", 2027, 60, [choice("fir", 6, 6)]),
  ])
  expect tags_in(result)
    == [("ann", 0, 20 + odd), ("ann", 1, 80 - odd), ("bob", 0, 20), ("bob", 1, 80), ("cy", 0, 60)]
}

test "alike contracts that a later one moves share the survivors in proportion to their sizes" {
  farm = farm_with(
    [count("fir", 6, 160, loss_percent: 10), count("pine", 6, 200, loss_percent: 10)],
    [
      order("ann", 2028, 90, fir_or_pine(7)),
      order("bob", 2028, 45, fir_or_pine(7)),
      order("cy", 2029, 81, [choice("fir", 8, 8)]),
    ],
  )
  result = plan(farm, [order("dee", 2027, 150, [choice("pine", 6, 7)])])
  expect result.expected == [90, 45, 81, 110]
  expect tags_in(result) == [
    ("ann", 0, 40),
    ("ann", 1, 60),
    ("bob", 0, 20),
    ("bob", 1, 30),
    ("cy", 0, 100),
    ("dee", 1, 110),
  ]
}

test "alike orders share each of their substitutes" {
  accepts = fir_or_pine(6) + [choice("spruce", 6, 6)]
  result = plan(farm_with([count("fir", 6, 100), count("pine", 6, 60), count("spruce", 6, 100)]), [
    order("ann", 2027, 60, accepts),
    order("bob", 2027, 60, accepts),
    order("cy", 2027, 60, [choice("fir", 6, 6)]),
    order("dee", 2027, 30, [choice("pine", 6, 6)]),
  ])
  expect tags_in(result) == [
    ("ann", 0, 20),
    ("ann", 1, 15),
    ("ann", 2, 25),
    ("bob", 0, 20),
    ("bob", 1, 15),
    ("bob", 2, 25),
    ("cy", 0, 60),
    ("dee", 1, 30),
  ]
}

test "the same choices aren't shared evenly with a better standing" {
  result = plan(farm_with([count("fir", 6, 140), count("pine", 6, 200)]), [
    order("bob", 2027, 100, fir_or_pine(6)),
    order("ann", 2027, 100, fir_or_pine(6), customer: "loyal"),
    order("cy", 2027, 30, [choice("fir", 6, 6)]),
  ])
  expect tags_in(result) == [("bob", 0, 10), ("bob", 1, 90), ("ann", 0, 100), ("cy", 0, 30)]
}

// The firs that each of two requests gets, once a third has taken all but 40.
fn firs_for(first: Order, second: Order) -> List<Int> {
  cy = order("cy", 2027, 60, [choice("fir", 6, 6)])
  result = plan(farm_with([count("fir", 6, 100), count("pine", 6, 400)]), [first, second, cy])
  [0, 1].map(at => result.tags.sum(tag => if tag.order == at and tag.count == 0 {
    tag.trees
  } else {
    0
  }))
}

test "orders are alike whatever their sizes and the order of their grades" {
  ann = order("ann", 2027, 100, fir_or_pine(6))
  reordered = fir_or_pine(6).map(kind => Choice { ..kind, grades: [:no_1, :premium, :no_1] })
  expect firs_for(ann, order("bob", 2027, 100, reordered)) == [20, 20]
  expect firs_for(ann, order("bob", 2027, 300, reordered)) == [10, 30]
  expect firs_for(ann, order("bob", 2027, 200, reordered)) == [14, 26]  // Ann's share is 13 1/3.
}

// The firs and pines are just enough for Ann and Bob if one of them has all the firs that Cy
// leaves.
test "the tree that an even mix costs in rounding comes from the last contract that has one" {
  farm = farm_with(
    [count("fir", 6, 200), count("pine", 6, 110, loss_percent: 1)],
    [
      order("ann", 2028, 99, fir_or_pine(7)),
      order("bob", 2028, 100, fir_or_pine(7)),
      order("cy", 2029, 100, [choice("fir", 8, 8)]),
      order("dee", 2030, 20, [choice("pine", 9, 9)]),
    ],
  )
  result = plan(farm, [])
  expect result.expected == [99, 100, 100, 8]
  expect tags_in(result)[..4] == [("ann", 0, 50), ("ann", 1, 50), ("bob", 0, 50), ("bob", 1, 51)]
}

test "a tag stays, even against a better standing or when better trees are free" {
  farm = farm_with([count("fir", 6, 10), count("pine", 6, 10)])
  requests = [
    order("new", 2027, 10, fir_or_pine(6), customer: "newcomer"),
    order("old", 2027, 10, [choice("pine", 6, 6)], customer: "loyal"),
  ]
  expect tags_in(plan(farm, requests, sheet_for(farm, [("new", 1, 7)])))
    == [("new", 0, 3), ("new", 1, 7), ("old", 1, 3)]
}

test "a contract's tag stays, even if an earlier contract is short for it" {
  farm = farm_with(
    [count("fir", 6, 10)],
    [order("near", 2028, 10, any_fir), order("far", 2029, 10, any_fir)],
  )
  expect plan(farm, [], sheet_for(farm, [("far", 0, 7)])).expected == [3, 7]
}

test "kept substitutes count toward the mix of alike orders" {
  farm = farm_with([count("fir", 6, 60), count("pine", 6, 200)])
  requests = [order("ann", 2027, 100, fir_or_pine(6)), order("bob", 2027, 100, fir_or_pine(6))]
  expect tags_in(plan(farm, requests, sheet_for(farm, [("ann", 1, 50)])))
    == [("ann", 0, 30), ("ann", 1, 70), ("bob", 0, 30), ("bob", 1, 70)]
}

// An order's survivors from its first choice, in millionths.
fn first_choice_cover(result: Plan, at: Size) -> Int {
  firsts = result.tags.filter(tag => tag.order == at and tag.choice == 0)
  firsts.sum(tag => survivors(result.orders[at], result.farm.counts[tag.count], tag.trees))
}

fn check_rules(season: Season, result: Plan) {
  counts = season.farm.counts
  reserved = plan(season.farm, [])
  for at, count in counts {
    tagged = result.tags.filter(tag => tag.count == at).sum(tag => tag.trees)
    expect tagged + result.unassigned[at] == count.trees
  }

  expect result.orders == season.farm.contracts + season.requests
  for at, order in result.orders {
    tags = result.tags.filter(tag => tag.order == at)
    cover = tags.sum(tag => survivors(order, counts[tag.count], tag.trees))
    expect result.expected[at] == cover / 1_000_000 and result.expected[at] <= order.trees
    for tag in tags {
      expect choice_met(order, counts[tag.count]) == tag.choice

      // Every tagged tree is needed, for the order's number or to keep a contract's first choices.
      one_tree = survivors(order, counts[tag.count], 1)
      keeps_first_choices = at < reserved.orders.size
        and tag.choice == 0
        and (first_choice_cover(result, at) - one_tree) / 1_000_000
          < first_choice_cover(reserved, at) / 1_000_000 - 1
      expect cover - one_tree < result.expected[at] * 1_000_000 or keeps_first_choices
    }
  }

  for at, without_sales in reserved.expected { expect result.expected[at] >= without_sales }
}

// The survivors that an order could get from untagged trees, in its choices before `choice`.
fn left_standing(result: Plan, order: Order, choice: Size) -> Int {
  var total = 0
  for at, count in result.farm.counts {
    if choice_met(order, count) is some(met) and met < choice {
      total += survivors(order, count, result.unassigned[at])
    }
  }

  total / 1_000_000
}

fn check_nothing_is_wasted(result: Plan) {
  for at, order in result.orders {
    if result.expected[at] < order.trees {
      expect left_standing(result, order, order.accepts.size) == 0
    }
  }

  for tag in result.tags {
    expect left_standing(result, result.orders[tag.order], tag.choice) == 0
  }
}

fn check_seasons(seed: u32) {
  var rng = random.new(seed)
  for _ in 0..50 {
    season = random_season(edit rng, [0, 5, 10, 10, 35, 90, 100], 3)
    result = plan(season.farm, season.requests)
    check_rules(season, result)
    check_nothing_is_wasted(result)
  }
}

test "every plan keeps the rules, and leaves no tree standing that a buyer would rather have" (
  seed: u32,
) {
  check_seasons(seed)
}

test "evening out alike orders keeps the rules too" (seed: u32) {
  var rng = random.new(seed)
  for _ in 0..20 {
    season = season_of_few_lines(edit rng, [0, 5, 10, 10, 35, 90, 100], 3)
    result = plan(season.farm, season.requests)
    check_rules(season, result)
    check_nothing_is_wasted(result)
  }
}

// One of this seed's farms is a rare one where a contract can't both keep its first choices and
// free every tree that its number doesn't need.
test "a contract keeps a spare tree sooner than lose a second first choice" {
  check_seasons(4276007662)
}
