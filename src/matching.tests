import random
import ./ledger { Ledger }
import ./samples { choice, count, farm_with, order }
import ./seasons { extreme_losses, random_season }
import ./upgrades { upgrade }

// "later" and "last" hold all the 5-foot trees. "last" would take 6-foot ones too, of which there
// are three, once "movable" has moved off them.
test "an order takes from the last of the later ones first, which then looks for other trees" {
  var ledger = Ledger.new(farm_with([count("fir", 5, 20), count("fir", 6, 3), count("fir", 7, 50)]))
  ledger.add_order(order("passed over", 2027, 5, [choice("fir", 5, 5)]))
  ledger.add_order(order("later", 2027, 10, [choice("fir", 5, 5)]))
  ledger.add_order(order("last", 2027, 10, [choice("fir", 5, 6)]))
  ledger.add_order(order("movable", 2027, 3, [choice("fir", 6, 7)]))
  for (at, trees) in [(1, 10), (2, 10), (4, 3)] { ledger.tag_free(at, trees) }

  var draft = Draft(ledger)
  take_from_later(edit draft, Allowance(ledger), 0, 5, [1, 2])
  expect List.filled_by(4, at => draft.ledger.expected(at)) == [5, 10, 8, 3]
}

// Once "last" has lost its hardy tree, five of its frail ones no longer add up to a survivor.
test "an order that has trees to spare hands one over without replacing it" {
  var ledger = Ledger.new(farm_with([
    count("fir", 4, 1),
    count("fir", 5, 1, loss_percent: 50),
    count("fir", 6, 15, loss_percent: 90),
    count("fir", 7, 15, loss_percent: 90),
  ]))
  ledger.add_order(order("passed over", 2027, 2, [choice("fir", 4, 5)]))
  ledger.add_order(order("later", 2027, 1, [choice("fir", 4, 4), choice("fir", 6, 6)]))
  ledger.add_order(order("last", 2028, 2, [choice("fir", 7, 8), choice("fir", 6, 6)]))
  for (at, trees) in [(2, 1), (4, 1), (5, 15)] { ledger.tag_free(at, trees) }

  var draft = Draft(ledger)
  take_from_later(edit draft, Allowance(ledger).up_to(1, [1]), 0, 2, [1, 2])
  expect List.filled_by(3, at => draft.ledger.expected(at)) == [2, 1, 2]
}

// Trees are tagged at random, so that orders have too few, too many and the wrong ones.
fn untidy_ledger(edit rng: random.Rng) -> Ledger {
  season = random_season(edit rng, extreme_losses, 3, size: 2)
  var ledger = Ledger.new(season.farm)
  for wanted in season.farm.contracts + season.requests { ledger.add_order(wanted) }
  for at in 0..ledger.tags.size { ledger.tag_free(at, rng.below(8)) }
  ledger
}

fn all_expected(ledger: Ledger) -> List<Int> {
  List.filled_by(ledger.orders.size, at => ledger.expected(at))
}

fn check_making_room(edit rng: random.Rng) {
  var draft = Draft(untidy_ledger(edit rng))
  var allowance = Allowance(draft.ledger)
  for at in 0..draft.ledger.orders.size {
    before = all_expected(draft.ledger)
    allowance = allowance.up_to(rng.below(3), [at])
    if rng.below(2) == 0 {
      var matcher = Matcher(draft, allowance)
      _ = matcher.fill(edit draft, at, before[at] + rng.below(10))
    } else {
      upgrade(edit draft, allowance, at, rng.below(2))
    }

    for other, trees in all_expected(draft.ledger) { expect trees >= before[other] }
  }
}

test "however the trees are tagged, making room for an order costs nobody a tree" (seed: u32) {
  var rng = random.new(seed)
  for _ in 0..50 { check_making_room(edit rng) }
}

test "an order is moved to make room, but only off the trees that it hasn't kept" {
  var ledger = Ledger.new(farm_with([count("fir", 6, 10), count("fir", 7, 10)]))
  ledger.add_order(order("any fir", 2027, 10, [choice("fir", 6, 7)]), Map.of_pairs([(0, 6)]))
  ledger.add_order(order("short only", 2027, 10, [choice("fir", 6, 6)]))
  ledger.tag_free(0, 4)

  var draft = Draft(ledger)
  allowance = Allowance(ledger)
  var matcher = Matcher(draft, allowance)
  _ = matcher.fill(edit draft, 1, 10)
  expect draft.ledger.tags.map(tag => tag.trees) == [6, 4, 4]
}
