// Tests who goes short: contracts come first, then the earlier year, and then the better standing.
import random
import server/scenarios
import ./farm { Loss }
import ./harvest { Plan, plan }
import ./main { check_plan }
import ./measures { tags_in }
import ./samples { any_fir, any_of, choice, count, farm_to_print, farm_with, order }
import ./seasons { Season, choice_met, model_tiers, random_season, survivors }

test "contracts are served by year, and then by standing" {
  farm = farm_with(
    [count("fir", 6, 100)],
    [
      order("a", 2030, 60, any_fir, customer: "loyal"),
      order("b", 2028, 60, any_fir, customer: "newcomer"),
      order("c", 2028, 60, any_fir, customer: "regular"),
    ],
  )
  expect plan(farm, []).expected == [0, 40, 60]
}

test "the better standing gets the first choice, and the other takes substitutes in order" {
  accepts = [choice("fir", 7, 7), choice("spruce", 7, 7), choice("pine", 7, 7)]
  farm = farm_with([count("pine", 7, 100), count("spruce", 7, 10), count("fir", 7, 60)])
  result = plan(farm, [
    order("new", 2027, 50, accepts, customer: "newcomer"),
    order("old", 2027, 50, accepts, customer: "loyal"),
  ])
  expect tags_in(result) == [("new", 0, 30), ("new", 1, 10), ("new", 2, 10), ("old", 2, 50)]
}

test "this year's request comes before a later one with a better standing" with scenarios {
  requests: List<Order> = [
    order("R-1", 2028, 50, [choice("fir", 7, 7)], "Ann"),
    order("R-2", 2027, 60, [choice("fir", 6, 6)], "Bob"),
  ]
  printed = """
    Hill: tagging list
    species  feet  grade  trees  cut in  order  customer
    fir         6  no. 1     60  2027    R-2    Bob
    fir         6  no. 1     40  2028    R-1    Ann

    Requests
    year  order  customer  ordered  tagged  expected  short
    2028  R-1    Ann            50      40        36     14
    2027  R-2    Bob            60      60        60      0

    Forecast: there are no signed contracts

    """
  check_plan(
    farm_to_print([count("fir", 6, 100, loss_percent: 10)], standings: [1, 3, 1, 1]),
    requests,
    printed,
  )
}

const uneven_losses: List<Loss> = [0, 5, 10, 35, 60, 90]

// What an order would gain if it were also given the untagged trees and those of `others`.
fn gain_from(result: Plan, at: Int, others: [Int]) -> Int {
  wanted = result.orders[at]
  var cover = 0
  for position, stand in result.farm.counts {
    if choice_met(wanted, stand) is none { continue }
    tags = result.tags.filter(
      tag => tag.count == position and (tag.order == at or others.has(tag.order))
    )
    cover += survivors(wanted, stand, result.unassigned[position] + tags.sum(tag => tag.trees))
  }

  min(wanted.trees, cover / 1_000_000) - result.expected[at]
}

// A contract keeps its trees once it's been promised them, so only requests give way if there are
// any.
fn check_nobody_is_passed_over(season: Season) {
  result = plan(season.farm, season.requests)
  tiers = model_tiers(season)
  first_to_give = if season.requests.is_empty() { 0 } else { season.farm.contracts.size }
  for place, tier in tiers {
    later = tiers[place + 1..].flat_map(others => others).filter(other => other >= first_to_give)
    for at in tier { expect gain_from(result, at, later) == 0 }
  }
}

test "no request has trees that a short contract, an earlier year or a better standing could use" (
  seed: u32,
) {
  var rng = random.new(seed)
  for _ in 0..5 {
    check_nobody_is_passed_over(random_season(edit rng, uneven_losses, 3, size: 3))
  }
}

test "no contract is reserved trees that an earlier year or a better standing could use" (
  seed: u32,
) {
  var rng = random.new(seed)
  for _ in 0..5 {
    check_nobody_is_passed_over(Season {
      ..random_season(edit rng, uneven_losses, 3, size: 3),
      requests: [],
    })
  }
}

test "frail trees that are no use to a contract don't keep it from hardy ones" {
  any_pine = any_of(["pine"])
  farm = farm_with(
    [count("pine", 6, 39), count("pine", 5, 41, loss_percent: 90)],
    [order("now", 2027, 31, any_pine), order("later", 2029, 34, any_pine)],
  )
  expect plan(farm, []).expected == [31, 34]
}

// The near contract starts with the hardy tree, and is only moved off it to make room for the sale.
test "a tree that turns up while room is made for a sale goes to a contract that's short" {
  farm = farm_with(
    [count("fir", 5, 6, loss_percent: 10), count("fir", 6, 1)],
    [order("near", 2028, 5, any_fir), order("far", 2029, 9, any_fir)],
  )
  expect plan(farm, [order("sale", 2027, 2, [choice("fir", 6, 6)])]).expected == [5, 1, 0]
}

test "it goes to a request for an earlier year too" {
  farm = farm_with([count("fir", 5, 6, loss_percent: 10), count("fir", 6, 1)])
  expect plan(farm, [
    order("near", 2028, 5, any_fir),
    order("far", 2029, 9, any_fir),
    order("farthest", 2030, 2, [choice("fir", 9, 9)]),
  ]).expected == [5, 1, 0]
}

// As above, the short contract takes the tree that the first sale was given.
test "a request that gives a tree up gets its next choice ahead of a worse standing" {
  farm = farm_with(
    [
      count("fir", 5, 6, loss_percent: 10),
      count("fir", 6, 1),
      count("pine", 6, 1),
      count("spruce", 6, 1),
    ],
    [order("near", 2028, 5, any_fir), order("far", 2029, 9, any_fir)],
  )
  result = plan(farm, [
    order("sale", 2027, 1, [choice("fir", 6, 6), choice("pine", 6, 6), choice("spruce", 6, 6)]),
    order("pine only", 2027, 1, [choice("pine", 6, 6)], customer: "newcomer"),
  ])
  expect result.expected == [5, 1, 1, 0]
  expect result.unassigned[2..] == [0, 1]
}
