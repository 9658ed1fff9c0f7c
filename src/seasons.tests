// Small random farms, and what their trees are worth to an order. The latter follows the spec's
// words, without the library's own helpers.
//
// Some tests pin a seed for one farm that it draws. A change to what's drawn here or in
// tagged_seasons.tests, or to the order of the draws, would lose those farms without failing a
// test.
import random
import ./farm { Choice, Count, Farm, Grade, Height, Loss, Order }
import ./samples { any_fir, farm_with, in_separate_rows }

pub data Season { farm: Farm, requests: List<Order> }

// Each list has the yearly losses, in percent, that a farm's counts are drawn from.
pub const ordinary_losses: List<Loss> = [2, 3, 5, 8, 12]
pub const extreme_losses: List<Loss> = [0, 5, 35, 60, 90]
pub const fatal_losses: List<Loss> = [0, 5, 35, 60, 90, 100]

// Add to the end of this, so that pinned seeds still draw their farms.
pub const kinds_of_losses: List<List<Loss>> = [
  [0],              // nothing is rounded
  [10],             // survivors are rounded, but no tree is hardier than another
  ordinary_losses,  // a move changes how many trees are needed
  extreme_losses,   // it can change that many times over
  [35],             // equal again, with much more rounding
  fatal_losses,     // some trees can't survive at all
]

// Checks the seasons that `draw` makes, this many `times` for each kind of losses. The check may go
// on to draw tags or holds for them.
pub fn each_season(
  seed: u32,
  draw: fn(edit random.Rng, [Loss]) -> List<Season>,
  check: fn(edit random.Rng, Season),
  times: Size = 1,
  kinds: [List<Loss>] = kinds_of_losses,
) {
  var rng = random.new(seed)
  for losses in kinds {
    for _ in 0..times {
      for season in draw(edit rng, losses) { check(edit rng, season) }
    }
  }
}

// There are few kinds of tree, so that most orders compete. A larger `size` has more counts and
// orders, which makes for longer chains of moves.
pub fn random_season(
  edit rng: random.Rng,
  losses: [Loss],
  most_choices: Size,
  size: Size = 1,
) -> Season {
  scale = [3, 12, 40][rng.below(3)]
  counts = List.filled_by(2 + rng.below(9 * size), _ => Count {
    field: ["Hill", "Vale", "Hill", "Vale", "Road"][rng.below(5)],
    species: ["fir", "pine"][rng.below(2)],
    height: Height(4 + rng.below(4)),
    grade: Grade.all[rng.below(2)],
    trees: rng.below(scale),
    growth: Height.units(50 * rng.below(3)),
    loss_percent: losses[rng.below(losses.size)],
  })

  var contracts = List<Order>(), requests = List<Order>()
  for number in 0..2 + rng.below(6 * size) {
    is_signed = rng.below(2) == 0
    order = Order {
      id: "order {number}",
      customer: ["loyal", "regular", "regular", "newcomer"][rng.below(4)],
      year: if is_signed or rng.below(8) == 0 { 2027 + rng.below(4) } else { 2027 },
      trees: rng.below(scale),
      accepts: List.filled_by(1 + rng.below(most_choices), _ => random_choice(edit rng)),
    }

    if is_signed { contracts.push(order) } else { requests.push(order) }
  }

  Season { farm: in_separate_rows(farm_with(counts, contracts)), requests }
}

// A season in which most buyers share a standing and order from the same few lines, so that many
// orders are alike. Their sizes differ, and so does the order of their grades.
pub fn season_of_few_lines(
  edit rng: random.Rng,
  losses: [Loss],
  most_choices: Size,
  size: Size = 3,
) -> Season {
  var season = random_season(edit rng, losses, most_choices, size)
  scale = [10, 100, 1000, 100_000][rng.below(4)]
  lines = List.filled_by(
    2 + rng.below(size),
    _ => List.filled_by(1 + rng.below(most_choices), _ => random_choice(edit rng)),
  )
  for edit count in season.farm.counts { count.trees = rng.below(scale) }
  for edit order in season.farm.contracts {
    order.year = 2028 + 2 * rng.below(2)
    order_from(edit rng, edit order, lines, scale)
  }

  for edit order in season.requests {
    order.year = if rng.below(3) == 0 { 2028 } else { 2027 }
    order_from(edit rng, edit order, lines, scale)
  }

  season
}

// A season of either of those kinds, and of any size.
pub fn varied_season(edit rng: random.Rng, losses: [Loss]) -> Season {
  if rng.below(3) == 0 {
    season_of_few_lines(edit rng, losses, 3)
  } else {
    random_season(edit rng, losses, 3, size: 1 + rng.below(3))
  }
}

// A season with a few pines and plenty of firs. Each request names the counts that it wants, and
// later contracts take any fir, so they can often make room.
pub fn season_of_picky_requests(edit rng: random.Rng, losses: [Loss]) -> Season {
  counts = List.filled_by(3 + rng.below(3), at => Count {
    ..samples.count(if at == 0 { "pine" } else { "fir" }, Height(4 + at), 0),
    trees: rng.below(if at == 0 { 200 } else { 2000 }),
    growth: 0,
    loss_percent: losses[rng.below(losses.size)],
  })

  kinds = counts.map(count => samples.choice(count.species, count.height, count.height))
  contracts = List.filled_by(
    1 + rng.below(2),
    number => samples.order("contract {number}", 2028 + rng.below(2), rng.below(1000), [
      kinds[rng.below(2)],
      any_fir[0],
    ]),
  )

  requests = List.filled_by(
    2 + rng.below(4),
    number => samples.order(
      "request {number}",
      if rng.below(6) == 0 { 2028 } else { 2027 },
      rng.below(1000),
      List.filled_by(1 + rng.below(3), _ => kinds[rng.below(kinds.size)]),
      if rng.below(4) == 0 { "newcomer" } else { "regular" },
    ),
  )

  Season { farm: farm_with(counts, contracts), requests }
}

fn order_from(edit rng: random.Rng, edit order: Order, lines: [List<Choice>], scale: Int) {
  if rng.below(4) > 0 { order.customer = "regular" }
  order.trees = if rng.below(3) == 0 { scale / 2 } else { rng.below(scale) }
  order.accepts = lines[rng.below(lines.size)]
  for edit choice in order.accepts { rng.shuffle(edit choice.grades) }
}

fn random_choice(edit rng: random.Rng) -> Choice {
  lowest = 4 + rng.below(4)
  Choice {
    species: ["fir", "pine"][rng.below(2)],
    min_height: Height(lowest),
    max_height: Height(lowest + 1 + rng.below(4)),
    grades: if rng.below(4) == 0 { [Grade.all[rng.below(2)]] } else { [:premium, :no_1] },
  }
}

// The first of the order's choices that the trees meet, if they're for sale.
pub fn choice_met(order: Order, count: Count) -> Size? {
  if count.field.starts_with("Road") { return none }
  var height = count.height.units
  for _ in 2027..order.year { height += count.growth.units }
  order.accepts.find_where(
    choice => choice.species == count.species
      and choice.grades.has(count.grade)
      and choice.min_height.units <= height <= choice.max_height.units
  )
}

// The survivors among some trees, in millionths. That's exact for three years of whole percentages.
pub fn survivors(order: Order, count: Count, trees: Int) -> Int {
  var left = trees * 1_000_000
  for _ in 2027..order.year { left -= left * count.loss_percent.units / 10_000 }
  left
}

// The positions of the orders, in groups of equal priority, with the first to be served first.
// Requests on hold come last.
pub fn model_tiers(season: Season) -> List<List<Int>> {
  var tiers = List<List<Int>>()
  for (is_signed, is_held) in [(true, false), (false, false), (false, true)] {
    for year in 2027..=2030 {
      for customer in ["loyal", "regular", "newcomer"] {
        var tier = List<Int>()
        for at, order in season.farm.contracts + season.requests {
          is_contract = at < season.farm.contracts.size
          if season.is_held(at) != is_held { continue }
          if is_contract == is_signed and order.year == year and order.customer == customer {
            tier.push(at)
          }
        }

        if not tier.is_empty() { tiers.push(tier) }
      }
    }
  }

  tiers
}

// Puts any of the customers on hold, or all of them, or none.
pub fn with_random_holds(edit rng: random.Rng, season: Season) -> Season {
  var held = season
  for edit customer in held.farm.customers { customer.on_hold = rng.below(2) == 0 }
  held
}

// Whether the order at this position is a request on hold.
pub fn Season.is_held(self, at: Int) -> Bool {
  request = @requests.get(at - @farm.contracts.size) else return false
  @farm.customers
    .filter(customer => customer.on_hold)
    .map(customer => customer.name)
    .has(request.customer)
}
