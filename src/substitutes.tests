// Checks that later requests leave the choices of contracts and better standings alone, and that
// contracts don't keep a request from its first choice for nothing.
import random
import ./farm { Loss }
import ./harvest { Plan, plan }
import ./seasons {
  Season, choice_met, model_tiers, random_season, season_of_few_lines, season_of_picky_requests,
  survivors,
}
import ./tagged_seasons { TaggedSeason, with_tags }

// An order's survivors from its first `choices` choices, in millionths.
fn survivors_within(result: Plan, id: Str, choices: Size) -> Int {
  var total = 0
  for tag in result.tags {
    order = result.orders[tag.order]
    count = result.farm.counts[tag.count]
    if order.id == id and choice_met(order, count) is some(met) and met < choices {
      total += survivors(order, count, tag.trees)
    }
  }

  total
}

fn trees_within(result: Plan, id: Str, choices: Size) -> Int {
  survivors_within(result, id, choices) / 1_000_000
}

// The plans without each tier of requests and those after it.
fn plans_before_each_tier(season: Season) -> List<Plan> {
  signed = season.farm.contracts.size
  var plans = List<Plan>(), served = List<Int>()
  for tier in model_tiers(season).filter(tier => tier[0] >= signed) {
    plans.push(plan(season.farm, served.sorted().map(at => season.requests[at - signed])))
    served.extend(tier)
  }

  plans
}

fn check_no_tree_moves(season: Season) {
  after = plan(season.farm, season.requests)
  for before in plans_before_each_tier(season) {
    for order in before.orders {
      for choices in 1..=order.accepts.size {
        expect survivors_within(after, order.id, choices)
          >= survivors_within(before, order.id, choices)
      }
    }
  }
}

fn check_equal_losses(seed: u32) {
  var rng = random.new(seed)
  for _ in 0..5 {
    loss = Loss([0, 5, 35][rng.below(3)])
    check_no_tree_moves(random_season(edit rng, [loss], 3, size: 2))
  }

  for loss in [0, 5, 35] {
    check_no_tree_moves(season_of_few_lines(edit rng, [Loss(loss)], 3))
  }
}

test "with equal losses, later requests cost nobody a tree of any choice" (seed: u32) {
  check_equal_losses(seed)
}

// One of this seed's farms has alike contracts that are dealt again once the requests are served.
test "an odd tree stays with the contract that was dealt it" { check_equal_losses(100001) }

// The position of the least liked choice that an order has trees from.
fn worst_choice(result: Plan, id: Str) -> Int {
  result.tags.filter(tag => result.orders[tag.order].id == id).map(tag => Int(tag.choice)).max()
    else 0
}

// Whether an order that comes before this request gets more trees `after` than `before`.
fn has_earlier_order_gained(season: Season, before: Plan, after: Plan, id: Str) -> Bool {
  if season.farm.contracts.any(contract => contract.id == id) { return false }
  for tier in model_tiers(season) {
    if tier.any(at => after.orders[at].id == id) { break }
    for at in tier {
      order = after.orders[at]
      if after.expected[at] > trees_within(before, order.id, order.accepts.size) { return true }
    }
  }

  false
}

fn check_choices_are_kept(seed: u32) {
  var rng = random.new(seed)
  for _ in 0..5 {
    season = random_season(edit rng, [0, 3, 5, 12, 35], 3, size: 2)
    after = plan(season.farm, season.requests)
    for before in plans_before_each_tier(season) {
      for order in before.orders {
        for choices in 1..order.accepts.size {
          expect trees_within(after, order.id, choices)
            >= trees_within(before, order.id, choices) - 1
        }

        // An order only gets a worse choice than any that it had if that makes it less short.
        had = trees_within(before, order.id, order.accepts.size)
        has = trees_within(after, order.id, order.accepts.size)
        expect has >= had or has_earlier_order_gained(season, before, after, order.id)
        expect has > had or worst_choice(after, order.id) <= worst_choice(before, order.id)
      }
    }
  }
}

test "where losses differ, later requests shift no more than an odd tree to a substitute" (
  seed: u32,
) {
  check_choices_are_kept(seed)
}

// On one of this seed's farms, a contract takes a tree back from a request, whose next choice has
// gone to a worse standing in the meantime.
test "a request that gives a tree up loses no choice to a later one" {
  check_choices_are_kept(2581780516)
}

// On one of this seed's farms, a later request's moves leave a short contract one tree away from
// another survivor. An earlier request holds that tree, and has to give it up.
test "a request loses a tree to a later one's moves only if an earlier order gains by it" {
  check_choices_are_kept(3224263990)
}

// How many of a count's trees a contract could replace with untagged ones that it likes as much.
fn replaceable(result: Plan, contract: Int, count: Int) -> Int {
  order = result.orders[contract]
  counts = result.farm.counts
  choice = choice_met(order, counts[count]) else panic("it accepts its trees")
  var untagged = 0
  for at, other in counts {
    if at != count and choice_met(order, other) is some(met) and met <= choice {
      untagged += survivors(order, other, result.unassigned[at])
    }
  }

  untagged / survivors(order, counts[count], 1)
}

// No contract could free a whole survivor of the first choice of a request that has a new one as a
// substitute.
fn check_contracts_make_room(given: TaggedSeason) {
  result = given.plan()
  kept = given.kept()
  counts = result.farm.counts
  signed = result.farm.contracts.size
  new_tags = result.tags.filter(tag => tag.trees > kept[tag.order][tag.count])
  for substitute in new_tags.filter(tag => tag.order >= signed and tag.choice > 0) {
    request = result.orders[substitute.order]
    unwanted = substitute.trees - kept[substitute.order][substitute.count]
    if survivors(request, counts[substitute.count], unwanted) < 1_000_000 { continue }
    for held in new_tags {
      if held.order >= signed or choice_met(request, counts[held.count]) != 0 { continue }
      movable = held.trees - kept[held.order][held.count]
      trees = min(movable, replaceable(result, held.order, held.count))
      expect survivors(request, counts[held.count], trees) < 1_000_000
    }
  }
}

const uneven_losses: List<List<Loss>> = [[2, 3, 5, 8, 12], [0, 5, 35, 60, 90]]

fn check_room_is_made(seed: u32) {
  var rng = random.new(seed)
  for losses in uneven_losses {
    for _ in 0..25 {
      season = season_of_picky_requests(edit rng, losses)
      check_contracts_make_room(TaggedSeason { season, tags: [] })
    }

    for season in [
      season_of_picky_requests(edit rng, losses),
      random_season(edit rng, losses, 3, size: 3),
    ] {
      check_contracts_make_room(TaggedSeason { season, tags: [] })
      check_contracts_make_room(with_tags(edit rng, season))
    }
  }
}

test "no request has a substitute while a contract could leave its first choice for untagged trees" (
  seed: u32,
) {
  check_room_is_made(seed)
}
