// Tests who is given a substitute. Later requests leave the choices of contracts and better
// standings alone, and contracts don't keep a request from its first choice for nothing.
import random
import server/scenarios
import ./farm { Count, Loss, Order }
import ./harvest { Plan, plan }
import ./main { check_plan }
import ./measures { survivors_within, tags_in }
import ./samples {
  any_fir, any_of, choice, choices, count, farm_to_print, farm_with, fir_or_pine, order,
}
import ./seasons {
  Season, choice_met, extreme_losses, model_tiers, ordinary_losses, random_season,
  season_of_few_lines, season_of_picky_requests, survivors,
}
import ./tagged_seasons { TaggedSeason, with_tags }

test "a contract takes a substitute to save another contract, but not to make a sale" {
  counts = [count("fir", 7, 10), count("pine", 7, 10)]
  flexible = order("flexible", 2028, 10, [choice("fir", 8, 8), choice("pine", 8, 8)])
  firs_only = order("firs only", 2029, 10, [choice("fir", 9, 9)])
  expect plan(farm_with(counts, [flexible, firs_only]), []).expected == [10, 10]

  sale = order("sale", 2027, 10, [choice("fir", 7, 7)])
  expect tags_in(plan(farm_with(counts, [flexible]), [sale])) == [("flexible", 0, 10)]
}

test "a contract uses its own substitutes before an earlier one is moved to any" {
  farm = farm_with(
    [count("fir", 7, 10), count("pine", 7, 10), count("spruce", 7, 10)],
    [
      order("a", 2028, 10, [choice("fir", 8, 8), choice("pine", 8, 8)]),
      order("b", 2029, 10, [choice("fir", 9, 9), choice("spruce", 9, 9)]),
    ],
  )
  expect tags_in(plan(farm, [])) == [("a", 0, 10), ("b", 2, 10)]
}

test "if one of two contracts has to take a substitute, it's the worse standing" {
  farm = farm_with(
    [count("fir", 7, 100), count("pine", 7, 100)],
    [
      order("old", 2028, 50, fir_or_pine(8), customer: "loyal"),
      order("new", 2028, 50, fir_or_pine(8), customer: "newcomer"),
      order("firs only", 2029, 50, [choice("fir", 9, 9)]),
    ],
  )
  expect tags_in(plan(farm, [])) == [("old", 0, 50), ("new", 1, 50), ("firs only", 0, 50)]
}

test "a contract keeps its first choice if giving it up wouldn't gain another a whole tree" {
  farm = farm_with(
    [count("fir", 7, 7, loss_percent: 90), count("pine", 7, 7)],
    [
      order("flexible", 2027, 5, [choice("fir", 7, 7), choice("pine", 7, 7)]),
      order("hopeless", 2028, 7, [choice("fir", 8, 8)]),
    ],
  )
  expect tags_in(plan(farm, [])) == [("flexible", 0, 5)]
}

test "a contract can lose all of its first choice to save another a few trees" {
  farm = farm_with(
    [count("fir", 7, 200, 4), count("fir", 6, 300, 8)],
    [
      order("now", 2027, 200, [choice("fir", 7, 7), choice("fir", 6, 6)]),
      order("later", 2028, 300, any_fir),
    ],
  )
  result = plan(farm, [])
  expect result.expected == [200, 284] and tags_in(result)[0] == ("now", 1, 200)
}

test "a contract is given only substitutes, so that a later one has the hardier trees"
    with scenarios {
  farm = farm_to_print(
    [count("fir", 7, 200, loss_percent: 4), count("fir", 6, 300, loss_percent: 8)],
    [
      order("C-1", 2027, 200, [choice("fir", 7, 7), choice("fir", 6, 6)], "Ann"),
      order("C-2", 2028, 300, [choice("fir", 7, 8)], "Bob"),
    ],
  )
  printed = """
    Hill: tagging list
    species  feet  grade  trees  cut in  order  customer
    fir         7  no. 1    200  2028    C-2    Bob
    fir         6  no. 1    200  2027    C-1    Ann       (substitute)
    fir         6  no. 1    100  2028    C-2    Bob

    Forecast for signed contracts
    year  order  customer  ordered  tagged  expected  short
    2027  C-1    Ann           200     200       200      0
    2028  C-2    Bob           300     300       284     16
    Shortage in 2028: 16 trees

    """
  check_plan(farm, [], printed)
}

test "a buyer takes a substitute to help an equal, but not a worse standing" {
  farm = farm_with([count("fir", 7, 10), count("pine", 7, 10)])
  flexible = order("flexible", 2027, 10, [choice("fir", 7, 7), choice("pine", 7, 7)])
  firs_only = order("firs only", 2027, 10, [choice("fir", 7, 7)])
  expect plan(farm, [flexible, firs_only]).expected == [10, 10]
  expect plan(farm, [flexible, Order { ..firs_only, customer: "newcomer" }]).expected == [10, 0]
}

test "a second choice comes before an equal's third" {
  result = plan(farm_with([count("pine", 6, 100)]), [
    order("third", 2027, 100, any_of(["fir", "spruce", "pine"])),
    order("second", 2027, 100, any_of(["fir", "pine"])),
  ])
  expect result.expected == [0, 100]
}

test "an equal's third choice gets what a second choice leaves" with scenarios {
  requests: List<Order> = [
    order("R-1", 2027, 100, choices(["fir", "spruce", "pine"], 6, 6), "Ann"),
    order("R-2", 2027, 100, [choice("fir", 6, 6), choice("pine", 6, 6)], "Bob"),
  ]
  printed = """
    Hill: tagging list
    species  feet  grade  trees  cut in  order  customer
    pine        6  no. 1     30  2027    R-1    Ann       (substitute)
    pine        6  no. 1    100  2027    R-2    Bob       (substitute)

    Requests
    year  order  customer  ordered  tagged  expected  short
    2027  R-1    Ann           100      30        30     70
    2027  R-2    Bob           100     100       100      0

    Forecast: there are no signed contracts

    """
  check_plan(farm_to_print([count("pine", 6, 130)]), requests, printed)
}

test "a contract drops a substitute when a sale's moves leave enough of its first choice free" {
  counts = [
    count("fir", 6, 20, loss_percent: 90),
    count("pine", 7, 9, loss_percent: 5),
    count("pine", 6, 20, loss_percent: 10),
  ]
  contract = order("later", 2028, 10, [choice("fir", 7, 7), choice("pine", 7, 8)])
  sale = order("now", 2027, each(1..=9), [choice("pine", 7, 7)])
  result = plan(farm_with(counts, [contract]), [sale])
  expect result.expected == [10, sale.trees]
  expect result.unassigned[0] < 10  // Ten of these firs would replace a pine.
}

test "first-choice trees that one contract's improvement frees are offered to the others" {
  counts = [count("fir", 6, 3, loss_percent: 35), count("pine", 6, 9, loss_percent: 35)]
  result = plan(
    farm_with(counts, [
      order("a", 2030, 3, any_fir),
      order("b", 2029, 4, any_of(["pine", "fir"])),
      order("c", 2030, 10, any_of(["pine"])),
      order("d", 2029, 11, any_of(["fir", "pine"])),
      order("e", 2027, 5, any_of(["fir", "pine"])),
    ]),
    [],
  )
  expect tags_in(result) == [("b", 1, 5), ("e", 0, 3), ("e", 1, 2)]
}

test "two contracts swap trees if that spares one a substitute and the other doesn't mind" {
  farm = farm_with(
    [count("fir", 5, 627), count("fir", 6, 532), count("fir", 7, 366)],
    [
      order("easy", 2028, 952, [choice("fir", 6, 7)]),
      order("picky", 2028, 792, [choice("fir", 6, 6), choice("fir", 7, 8)]),
    ],
  )
  expect tags_in(plan(farm, []))
    == [("easy", 0, 301), ("easy", 1, 532), ("picky", 0, 326), ("picky", 2, 366)]
}

// "tall only" needs the trees that "flexible" starts with. "flexible" can still have firs, if "any
// fir" takes the short ones.
fn orders_with_room_for_all() -> (List<Count>, List<Order>) {
  (
    [count("fir", 6, 10), count("fir", 7, 10), count("fir", 8, 10), count("pine", 7, 10)],
    [
      order("any fir", 2027, 10, [choice("fir", 6, 7)], customer: "loyal"),
      order("flexible", 2027, 10, [choice("fir", 7, 8), choice("pine", 7, 7)]),
      order("tall only", 2027, 10, [choice("spruce", 8, 8), choice("fir", 8, 8)]),
    ],
  )
}

test "a request isn't given a substitute if moving another order would do" {
  (counts, requests) = orders_with_room_for_all()
  expect tags_in(plan(farm_with(counts), requests))
    == [("any fir", 0, 10), ("flexible", 1, 10), ("tall only", 2, 10)]
}

test "a contract isn't left with a substitute while its first choice is sold" {
  (counts, contracts) = orders_with_room_for_all()
  sale = order("sale", 2027, 10, [choice("fir", 7, 7)])
  expect tags_in(plan(farm_with(counts, contracts), [sale]))
    == [("any fir", 0, 10), ("flexible", 1, 10), ("tall only", 2, 10)]
}

// The search for more pines trades the hardy firs to the contract, which likes them no better.
test "a contract steps aside to untagged trees, so that a request has its first choice" {
  farm = farm_with(
    [
      count("fir", 5, 300, 3),
      count("pine", 6, 100),
      count("fir", 6, 500),
      count("fir", 7, 1800, 3),
    ],
    [order("later", 2029, 400, any_of(["pine", "fir"]))],
  )
  result = plan(farm, [
    order("ann", 2027, 600, [choice("fir", 6, 6), choice("fir", 5, 5)]),
    order("bob", 2027, 500, any_of(["pine"])),
  ])
  expect tags_in(result).last_items(2) == [("ann", 0, 100), ("ann", 2, 500)]
}

// Like `survivors_within`, for plans that don't list the same orders. One that isn't listed has
// none.
fn survivors_by_id(result: Plan, id: Str, choices: Size) -> Int {
  at = result.orders.find_where(order => order.id == id) else return 0
  survivors_within(result, at, choices)
}

fn trees_within(result: Plan, id: Str, choices: Size) -> Int {
  survivors_by_id(result, id, choices) / 1_000_000
}

// The plans without each tier of requests and those after it.
fn plans_before_each_tier(season: Season) -> List<Plan> {
  signed = season.farm.contracts.size
  var plans = List<Plan>(), served = List<Int>()
  for tier in model_tiers(season).filter(tier => tier[0] >= signed) {
    plans.push(plan(season.farm, served.sorted().map(at => season.requests[at - signed])))
    served.extend(tier)
  }

  plans
}

fn check_no_tree_moves(season: Season) {
  after = plan(season.farm, season.requests)
  for before in plans_before_each_tier(season) {
    for order in before.orders {
      for choices in 1..=order.accepts.size {
        expect survivors_by_id(after, order.id, choices)
          >= survivors_by_id(before, order.id, choices)
      }
    }
  }
}

fn check_equal_losses(seed: u32) {
  var rng = random.new(seed)
  for _ in 0..5 {
    loss = Loss([0, 5, 35][rng.below(3)])
    check_no_tree_moves(random_season(edit rng, [loss], 3, size: 2))
  }

  for loss in [0, 5, 35] {
    check_no_tree_moves(season_of_few_lines(edit rng, [Loss(loss)], 3))
  }
}

test "with equal losses, later requests cost nobody a tree of any choice" (seed: u32) {
  check_equal_losses(seed)
}

// One of this seed's farms has alike contracts that are dealt again once the requests are served.
test "an odd tree stays with the contract that was dealt it" { check_equal_losses(100001) }

// The position of the least liked choice that an order has trees from.
fn worst_choice(result: Plan, id: Str) -> Int {
  result.tags.filter(tag => result.orders[tag.order].id == id).map(tag => Int(tag.choice)).max()
    else 0
}

// Whether an order that comes before this request gets more trees `after` than `before`.
fn has_earlier_order_gained(season: Season, before: Plan, after: Plan, id: Str) -> Bool {
  if season.farm.contracts.any(contract => contract.id == id) { return false }
  for tier in model_tiers(season) {
    if tier.any(at => after.orders[at].id == id) { break }
    for at in tier {
      order = after.orders[at]
      if after.expected[at] > trees_within(before, order.id, order.accepts.size) { return true }
    }
  }

  false
}

fn check_choices_are_kept(seed: u32) {
  var rng = random.new(seed)
  for _ in 0..5 {
    season = random_season(edit rng, [0, 3, 5, 12, 35], 3, size: 2)
    after = plan(season.farm, season.requests)
    for before in plans_before_each_tier(season) {
      for order in before.orders {
        for choices in 1..order.accepts.size {
          expect trees_within(after, order.id, choices)
            >= trees_within(before, order.id, choices) - 1
        }

        // An order only gets a worse choice than any that it had if that makes it less short.
        had = trees_within(before, order.id, order.accepts.size)
        has = trees_within(after, order.id, order.accepts.size)
        expect has >= had or has_earlier_order_gained(season, before, after, order.id)
        expect has > had or worst_choice(after, order.id) <= worst_choice(before, order.id)
      }
    }
  }
}

test "where losses differ, later requests shift no more than an odd tree to a substitute" (
  seed: u32,
) {
  check_choices_are_kept(seed)
}

// On one of this seed's farms, a contract takes a tree back from a request, whose next choice has
// gone to a worse standing in the meantime.
test "a request that gives a tree up loses no choice to a later one" {
  check_choices_are_kept(2581780516)
}

// On one of this seed's farms, a later request's moves leave a short contract one tree away from
// another survivor. An earlier request holds that tree, and has to give it up.
test "a request loses a tree to a later one's moves only if an earlier order gains by it" {
  check_choices_are_kept(3224263990)
}

// How many of a count's trees a contract could replace with untagged ones that it likes as much.
fn replaceable(result: Plan, contract: Int, count: Int) -> Int {
  order = result.orders[contract]
  counts = result.farm.counts
  choice = choice_met(order, counts[count]) else panic("it accepts its trees")
  var untagged = 0
  for at, other in counts {
    if at != count and choice_met(order, other) is some(met) and met <= choice {
      untagged += survivors(order, other, result.unassigned[at])
    }
  }

  untagged / survivors(order, counts[count], 1)
}

// No contract could free a whole survivor of the first choice of a request that has a new one as a
// substitute.
fn check_contracts_make_room(given: TaggedSeason) {
  result = given.plan()
  kept = given.kept()
  counts = result.farm.counts
  signed = result.farm.contracts.size
  new_tags = result.tags.filter(tag => tag.trees > kept[tag.order][tag.count])
  for substitute in new_tags.filter(tag => tag.order >= signed and tag.choice > 0) {
    request = result.orders[substitute.order]
    unwanted = substitute.trees - kept[substitute.order][substitute.count]
    if survivors(request, counts[substitute.count], unwanted) < 1_000_000 { continue }
    for held in new_tags {
      if held.order >= signed or choice_met(request, counts[held.count]) != 0 { continue }
      movable = held.trees - kept[held.order][held.count]
      trees = min(movable, replaceable(result, held.order, held.count))
      expect survivors(request, counts[held.count], trees) < 1_000_000
    }
  }
}

fn check_room_is_made(seed: u32) {
  var rng = random.new(seed)
  for losses in [ordinary_losses, extreme_losses] {
    for _ in 0..25 {
      season = season_of_picky_requests(edit rng, losses)
      check_contracts_make_room(TaggedSeason { season, tags: [] })
    }

    for season in [
      season_of_picky_requests(edit rng, losses),
      random_season(edit rng, losses, 3, size: 3),
    ] {
      check_contracts_make_room(TaggedSeason { season, tags: [] })
      check_contracts_make_room(with_tags(edit rng, season))
    }
  }
}

test "no request has a substitute while a contract could leave its first choice for untagged trees" (
  seed: u32,
) {
  check_room_is_made(seed)
}
