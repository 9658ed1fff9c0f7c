// Tests what's true of any plan. The random farms are checked against the spec's words, without the
// library's own helpers.
import random
import ./measures { survivors_among, survivors_within }
import ./samples { choice, count, farm_with, order }
import ./seasons { Season, choice_met, random_season, season_of_few_lines, survivors }

test "an empty farm, an empty count and an order for no trees" {
  expect plan(farm_with([]), []).tags.is_empty()
  expect plan(farm_with([count("fir", 7, 0)]), [
    order("a", 2027, 5, [choice("fir", 7, 7)]),
  ]).expected == [0]
  expect plan(farm_with([count("fir", 7, 5)]), [order("a", 2027, 0, [choice("fir", 7, 7)])]).tags
    .is_empty()
}

test "a mistake in the records is refused" {
  expect plan(farm_with([count("fur", 7, 5)]), []) fails problems.Problem.not_listed(
    :species,
    "fur",
  )
}

fn check_rules(season: Season, result: Plan) {
  counts = season.farm.counts
  reserved = plan(season.farm, [])
  for at, count in counts {
    tagged = result.tags.filter(tag => tag.count == at).sum(tag => tag.trees)
    expect tagged + result.unassigned[at] == count.trees
  }

  expect result.orders == season.farm.contracts + season.requests
  for at, order in result.orders {
    tags = result.tags.filter(tag => tag.order == at)
    cover = tags.sum(tag => survivors(order, counts[tag.count], tag.trees))
    expect result.expected[at] == cover / 1_000_000 and result.expected[at] <= order.trees
    for tag in tags {
      expect choice_met(order, counts[tag.count]) == tag.choice

      // Every tagged tree is needed, for the order's number or to keep a contract's first choices.
      one_tree = survivors(order, counts[tag.count], 1)
      keeps_first_choices = at < reserved.orders.size
        and tag.choice == 0
        and (survivors_within(result, at, 1) - one_tree) / 1_000_000
          < survivors_within(reserved, at, 1) / 1_000_000 - 1
      expect cover - one_tree < result.expected[at] * 1_000_000 or keeps_first_choices
    }
  }

  for at, without_sales in reserved.expected { expect result.expected[at] >= without_sales }
}

// The survivors that an order could get from untagged trees, in its first `choices` choices.
fn left_standing(result: Plan, order: Size, choices: Size) -> Int {
  survivors_among(result, order, result.unassigned.map(trees => Int(trees)), choices) / 1_000_000
}

fn check_nothing_is_wasted(result: Plan) {
  for at, order in result.orders {
    if result.expected[at] < order.trees {
      expect left_standing(result, at, order.accepts.size) == 0
    }
  }

  for tag in result.tags { expect left_standing(result, tag.order, tag.choice) == 0 }
}

fn check_seasons(seed: u32) {
  var rng = random.new(seed)
  for _ in 0..50 {
    season = random_season(edit rng, [0, 5, 10, 10, 35, 90, 100], 3)
    result = plan(season.farm, season.requests)
    check_rules(season, result)
    check_nothing_is_wasted(result)
  }
}

test "every plan keeps the rules, and leaves no tree standing that a buyer would rather have" (
  seed: u32,
) {
  check_seasons(seed)
}

test "evening out alike orders keeps the rules too" (seed: u32) {
  var rng = random.new(seed)
  for _ in 0..20 {
    season = season_of_few_lines(edit rng, [0, 5, 10, 10, 35, 90, 100], 3)
    result = plan(season.farm, season.requests)
    check_rules(season, result)
    check_nothing_is_wasted(result)
  }
}

// One of this seed's farms is a rare one where a contract can't both keep its first choices and
// free every tree that its number doesn't need.
test "a contract keeps a spare tree sooner than lose a second first choice" {
  check_seasons(4276007662)
}
