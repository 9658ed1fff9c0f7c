// Decides which tagged requests give way to the contracts.
//
// Taking each tree from the last request that holds one that helps comes to the same thing as
// letting the requests reclaim their trees, starting from the first. Equals take turns a tree at a
// time, and as in proportion.stet, a bisection finds where that would end.
import ./farm { Trees }
import ./ledger { Ledger }
import ./matching { Matcher }

data Stake {
  order: Size,
  ordered: Trees,
  trees: Int,      // all that it had
  top_level: Int,  // the level at which a request has as many trees as it ordered
}

// The most trees that it can have without being above a level. With losses, there may be levels
// above the top one.
fn Stake.at_level(self, level: i128) -> Int {
  Int(min(@ordered * level / @top_level, i128(@trees)))
}

// The fraction of an order that some trees make, in units so small that no two fractions round to
// the same number.
fn fraction(trees: Int, ordered: Trees) -> i128 {
  if ordered == 0 { i128.max_value() } else { i128(trees) * 1_000_000_000_000_000_000 / ordered }
}

// Gives the requests back all that the contracts can do without. Its `tiers` are in priority order.
pub fn reclaim_tags(edit ledger: Ledger, tiers: [List<Size>]) {
  if ledger.tags.all(tag => tag.owed() == 0) { return }

  // Most get everything back, and only those that compete for what's missing have to take turns.
  var matcher = Matcher.for_reclaiming(ledger), crowded = Set<Size>()
  for order in tiers.flat_map(tier => tier) {
    crowded.extend(matcher.reclaim(edit ledger, order, matcher.trees_claimed(ledger, order)))
  }

  rivals = tiers.map(tier => tier.filter(order => crowded.has(order)))
  for tier in rivals { matcher.let_go(edit ledger, tier) }
  for tier in rivals { reclaim_evenly(edit ledger, edit matcher, tier) }
}

fn reclaim_evenly(edit ledger: Ledger, edit matcher: Matcher, equals: [Size]) {
  // With as many levels as the largest order has trees, no order gains two trees in one level.
  top_level = equals.map(order => ledger.orders[order].trees).max() else return
  stakes = equals.map(order => Stake {
    order,
    ordered: ledger.orders[order].trees,
    trees: matcher.trees_claimed(ledger, order),
    top_level,
  })

  // An order for no trees is above every level, so it only gets what's left.
  leveled = stakes.filter(stake => stake.ordered > 0)
  if leveled.map(stake => i128(stake.trees) * top_level / stake.ordered + 1).max() is some(high) {
    reclaim_between(edit ledger, edit matcher, leveled, 0, high)
  }

  for stake in stakes { _ = matcher.reclaim(edit ledger, stake.order, stake.trees) }
}

// Gives trees back to requests whose levels are known to be from `low` to `high`.
fn reclaim_between(
  edit ledger: Ledger,
  edit matcher: Matcher,
  stakes: [Stake],
  low: i128,
  high: i128,
) {
  if high - low <= 1 or stakes.size <= 1 {
    _ = raise(edit ledger, edit matcher, stakes, low)

    // On a tie, the last tree goes to the first listed.
    in_turn = stakes.sorted_by(stake => fraction(stake.at_level(high), stake.ordered))
    _ = raise(edit ledger, edit matcher, in_turn, high)
    return
  }

  middle = (low + high) / 2
  crowded = raise(edit ledger, edit matcher, stakes, middle)
  matcher.let_go(edit ledger, stakes.map(stake => stake.order))

  // The crowded ones go first, or the others could take the only trees that they had.
  below = stakes.filter(stake => crowded.has(stake.order))
  above = stakes.filter(stake => not crowded.has(stake.order))
  reclaim_between(edit ledger, edit matcher, below, low, middle)
  reclaim_between(edit ledger, edit matcher, above, middle, high)
}

// Returns the orders that compete for trees that run out by this level.
fn raise(edit ledger: Ledger, edit matcher: Matcher, stakes: [Stake], level: i128) -> Set<Size> {
  var crowded = Set<Size>()
  for stake in stakes {
    crowded.extend(matcher.reclaim(edit ledger, stake.order, stake.at_level(level)))
  }

  crowded
}
