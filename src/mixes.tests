// Tests that alike orders get the same mix of first choice and substitutes. The random farms are
// checked against rule 9 of NOTES.md, without the library's own helpers.
import random
import server/scenarios
import ./farm { Choice, Grade, Loss, Order }
import ./harvest { Plan, plan }
import ./main { check_replan }
import ./measures { survivors_among, survivors_within, tags_in, trees_in }
import ./samples { choice, count, farm_to_print, farm_with, fir_or_pine, order, sheet_for }
import ./seasons { Season, each_season, model_tiers, season_of_few_lines }
import ./tagged_seasons { TaggedSeason, with_tags }

test "alike requests get the same mix, and an odd tree of the better choice goes to the first" {
  odd = each(0, 1)
  result = plan(farm_with([count("fir", 6, 100 + odd), count("pine", 6, 200)]), [
    order("ann", 2027, 100, fir_or_pine(6)),
    order("bob", 2027, 100, fir_or_pine(6)),
    order("cy", 2027, 60, [choice("fir", 6, 6)]),
  ])
  expect tags_in(result)
    == [("ann", 0, 20 + odd), ("ann", 1, 80 - odd), ("bob", 0, 20), ("bob", 1, 80), ("cy", 0, 60)]
}

test "alike contracts that a later one moves share the survivors in proportion to their sizes" {
  farm = farm_with(
    [count("fir", 6, 160, loss_percent: 10), count("pine", 6, 200, loss_percent: 10)],
    [
      order("ann", 2028, 90, fir_or_pine(7)),
      order("bob", 2028, 45, fir_or_pine(7)),
      order("cy", 2029, 81, [choice("fir", 8, 8)]),
    ],
  )
  result = plan(farm, [order("dee", 2027, 150, [choice("pine", 6, 7)])])
  expect result.expected == [90, 45, 81, 110]
  expect tags_in(result) == [
    ("ann", 0, 40),
    ("ann", 1, 60),
    ("bob", 0, 20),
    ("bob", 1, 30),
    ("cy", 0, 100),
    ("dee", 1, 110),
  ]
}

test "alike orders share each of their substitutes" {
  accepts = fir_or_pine(6) + [choice("spruce", 6, 6)]
  result = plan(farm_with([count("fir", 6, 100), count("pine", 6, 60), count("spruce", 6, 100)]), [
    order("ann", 2027, 60, accepts),
    order("bob", 2027, 60, accepts),
    order("cy", 2027, 60, [choice("fir", 6, 6)]),
    order("dee", 2027, 30, [choice("pine", 6, 6)]),
  ])
  expect tags_in(result) == [
    ("ann", 0, 20),
    ("ann", 1, 15),
    ("ann", 2, 25),
    ("bob", 0, 20),
    ("bob", 1, 15),
    ("bob", 2, 25),
    ("cy", 0, 60),
    ("dee", 1, 30),
  ]
}

test "the same choices aren't shared evenly with a better standing" {
  result = plan(farm_with([count("fir", 6, 140), count("pine", 6, 200)]), [
    order("bob", 2027, 100, fir_or_pine(6)),
    order("ann", 2027, 100, fir_or_pine(6), customer: "loyal"),
    order("cy", 2027, 30, [choice("fir", 6, 6)]),
  ])
  expect tags_in(result) == [("bob", 0, 10), ("bob", 1, 90), ("ann", 0, 100), ("cy", 0, 30)]
}

// The firs that each of two requests gets, once a third has taken all but 40.
fn firs_for(first: Order, second: Order) -> List<Int> {
  cy = order("cy", 2027, 60, [choice("fir", 6, 6)])
  result = plan(farm_with([count("fir", 6, 100), count("pine", 6, 400)]), [first, second, cy])
  [0, 1].map(at => result.tags.sum(tag => if tag.order == at and tag.count == 0 {
    tag.trees
  } else {
    0
  }))
}

test "orders are alike whatever their sizes and the order of their grades" {
  ann = order("ann", 2027, 100, fir_or_pine(6))
  reordered = fir_or_pine(6).map(kind => Choice { ..kind, grades: [:no_1, :premium, :no_1] })
  expect firs_for(ann, order("bob", 2027, 100, reordered)) == [20, 20]
  expect firs_for(ann, order("bob", 2027, 300, reordered)) == [10, 30]
  expect firs_for(ann, order("bob", 2027, 200, reordered)) == [14, 26]  // Ann's share is 13 1/3.
}

// The firs and pines are just enough for Ann and Bob if one of them has all the firs that Cy
// leaves.
test "the tree that an even mix costs in rounding comes from the last contract that has one" {
  farm = farm_with(
    [count("fir", 6, 200), count("pine", 6, 110, loss_percent: 1)],
    [
      order("ann", 2028, 99, fir_or_pine(7)),
      order("bob", 2028, 100, fir_or_pine(7)),
      order("cy", 2029, 100, [choice("fir", 8, 8)]),
      order("dee", 2030, 20, [choice("pine", 9, 9)]),
    ],
  )
  result = plan(farm, [])
  expect result.expected == [99, 100, 100, 8]
  expect tags_in(result)[..4] == [("ann", 0, 50), ("ann", 1, 50), ("bob", 0, 50), ("bob", 1, 51)]
}

test "kept substitutes count toward the mix of alike orders" {
  farm = farm_with([count("fir", 6, 60), count("pine", 6, 200)])
  requests = [order("ann", 2027, 100, fir_or_pine(6)), order("bob", 2027, 100, fir_or_pine(6))]
  expect tags_in(plan(farm, requests, sheet_for(farm, [("ann", 1, 50)])))
    == [("ann", 0, 30), ("ann", 1, 70), ("bob", 0, 30), ("bob", 1, 70)]
}

test "kept trees count toward shares and mixes" with scenarios {
  counts = [count("fir", 6, 100), count("pine", 6, 200), count("spruce", 6, 120, field: "Vale")]
  requests: List<Order> = [
    order("R-1", 2027, 100, [choice("fir", 6, 6), choice("pine", 6, 6)], "Ann"),
    order("R-2", 2027, 100, [choice("fir", 6, 6), choice("pine", 6, 6)], "Bob"),
    order("R-3", 2027, 100, [choice("spruce", 6, 6)], "Cy"),
    order("R-4", 2027, 100, [choice("spruce", 6, 6)], "Dee"),
    order("R-5", 2027, 100, [choice("spruce", 6, 6)], "Ann"),
  ]
  printed = """
    Hill: tagging list
    species  feet  grade  trees  cut in  order  customer
    fir         6  no. 1     50  2027    R-1    Ann
    fir         6  no. 1     50  2027    R-2    Bob
    pine        6  no. 1     50  2027    R-1    Ann       (substitute)
    pine        6  no. 1     50  2027    R-2    Bob       (substitute)
    pine        6  no. 1    100  no tag

    Vale: tagging list
    species  feet  grade  trees  cut in  order  customer
    spruce      6  no. 1     70  2027    R-3    Cy
    spruce      6  no. 1     25  2027    R-4    Dee
    spruce      6  no. 1     25  2027    R-5    Ann

    Requests
    year  order  customer  ordered  tagged  expected  short
    2027  R-1    Ann           100     100       100      0
    2027  R-2    Bob           100     100       100      0
    2027  R-3    Cy            100      70        70     30
    2027  R-4    Dee           100      25        25     75
    2027  R-5    Ann           100      25        25     75

    Forecast: there are no signed contracts

    Changes to tags
    field  species  feet  grade  order  change  why
    Hill   fir         6  no. 1  R-1       +30
    Hill   fir         6  no. 1  R-2       +50
    Hill   pine        6  no. 1  R-1       +50
    Hill   pine        6  no. 1  R-2       +50
    Vale   spruce      6  no. 1  R-4       +15
    Vale   spruce      6  no. 1  R-5       +25

    """
  farm = farm_to_print(counts)
  check_replan(farm, requests, [("R-1", 0, 20), ("R-3", 2, 70), ("R-4", 2, 10)], printed)
}

fn have_same_choices(a: Order, b: Order) -> Bool {
  if a.accepts.size != b.accepts.size { return false }
  for at, ours in a.accepts {
    theirs = b.accepts[at]
    if ours.species != theirs.species
        or ours.min_height != theirs.min_height
        or ours.max_height != theirs.max_height
        or Grade.all.any(grade => ours.grades.has(grade) != theirs.grades.has(grade)) {
      return false
    }
  }

  true
}

// The positions of the orders, in groups that are alike.
fn alike_orders(season: Season) -> List<List<Int>> {
  orders = season.farm.contracts + season.requests
  model_tiers(season).flat_map(tier => tier.filter_map(at => {
    group = tier.filter(other => have_same_choices(orders[at], orders[other]))
    if group[0] == at { group } else { none }
  }))
}

// An order's survivors from one of its choices, in millionths. A last fraction that doesn't make a
// whole tree isn't one that it can expect.
fn survivors_of(result: Plan, at: Int, choice: Int) -> Int {
  most = result.expected[at] * 1_000_000
  min(survivors_within(result, at, choice + 1), most)
    - min(survivors_within(result, at, choice), most)
}

// The furthest that any of these orders is from its share of a choice, in trees.
fn furthest_from_share(result: Plan, group: [Int], choice: Int) -> F64 {
  ordered = F64(max(1, group.sum(at => result.orders[at].trees)))
  shared = F64(group.sum(at => survivors_of(result, at, choice)))
  var furthest = 0.0
  for at in group {
    share = shared * F64(result.orders[at].trees) / ordered
    furthest = max(furthest, (F64(survivors_of(result, at, choice)) - share).abs() / 1e6)
  }

  furthest
}

// README.md gives these limits.
fn check_mixes(season: Season) {
  leeway = if season.farm.counts.all(count => count.loss_percent == 0) { 1 } else { 2 }
  result = plan(season.farm, season.requests)
  for group in alike_orders(season) {
    choices = result.orders[group[0]].accepts.size
    for choice in 0..choices {
      expect furthest_from_share(result, group, choice) <= F64(choices + leeway)
    }
  }
}

fn season_of_alike_orders(edit rng: random.Rng, losses: [Loss]) -> List<Season> {
  [season_of_few_lines(edit rng, losses, 4)]
}

test "alike orders are within rounding of their shares of each choice" (seed: u32) {
  each_season(seed, season_of_alike_orders, (_, season) => check_mixes(season), times: 5)
}

test "without losses, the first listed of two equal orders gets the better trees" (seed: u32) {
  var rng = random.new(seed)
  for _ in 0..10 {
    season = season_of_few_lines(edit rng, [0], 4)
    result = plan(season.farm, season.requests)
    for group in alike_orders(season) {
      choices = List.filled_by(result.orders[group[0]].accepts.size, choice => choice)
      for place, first in group {
        for second in group[place + 1..] {
          if result.orders[first].trees != result.orders[second].trees { continue }
          expect choices.map(choice => survivors_of(result, first, choice))
            >= choices.map(choice => survivors_of(result, second, choice))
        }
      }
    }
  }
}

// The survivors that an order has from one choice on trees that weren't tagged for it, in
// millionths.
fn movable_survivors(result: Plan, kept: [Int], at: Int, choice: Int) -> Int {
  trees = trees_in(result)[at]
  movable = List.filled_by(kept.size, count => max(0, trees[count] - kept[count]))
  survivors_among(result, at, movable, choice + 1) - survivors_among(result, at, movable, choice)
}

// No two alike orders could come closer to the same mix by trading more than a few new trees. One
// would give trees of a choice, and take trees of a worse one or none.
fn check_mixes_around(given: TaggedSeason) {
  result = given.plan()
  kept = given.kept()
  for group in alike_orders(given.season) {
    choices = result.orders[group[0]].accepts.size
    leeway = (choices + 2) * 1_000_000
    for giver in group {
      for taker in group {
        given_size = i128(result.orders[giver].trees)
        taken_size = i128(result.orders[taker].trees)
        for choice in 0..choices {
          if movable_survivors(result, kept[giver], giver, choice) < leeway { continue }
          expect (result.expected[giver] * 1_000_000 - leeway) * taken_size
            <= (result.expected[taker] * 1_000_000 + leeway) * given_size
          for worse in choice + 1..choices {
            if movable_survivors(result, kept[taker], taker, worse) < leeway { continue }
            expect (survivors_of(result, giver, choice) - leeway) * taken_size
              <= (survivors_of(result, taker, choice) + leeway) * given_size
          }
        }
      }
    }
  }
}

fn check_tagged_seasons(seed: u32, times: Size) {
  each_season(
    seed,
    season_of_alike_orders,
    (edit rng, season) => check_mixes_around(with_tags(edit rng, season)),
    times,
  )
}

test "around old tags, alike orders are as even as their new trees can make them" (seed: u32) {
  check_tagged_seasons(seed, 5)
}

// On one of this seed's farms, a contract that's a little above its share then gains a tree.
test "a contract's share doesn't rise to what it was promised" { check_tagged_seasons(124401, 3) }
