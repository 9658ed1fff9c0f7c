// Decides which tagged requests give way to the contracts.
//
// Taking each tree from the last request that holds one that helps comes to the same thing as
// letting the requests reclaim their trees, starting from the first.
import ./ledger { Ledger }
import ./matching { Matcher }

// Gives the requests back all that the contracts can do without. Its `tiers` are in priority order.
pub fn reclaim_tags(edit ledger: Ledger, tiers: [List<Size>]) {
  if ledger.tags.all(tag => tag.owed() == 0) { return }

  // Most get everything back, and only those that compete for what's missing have to take turns.
  var matcher = Matcher.for_reclaiming(ledger), crowded = Set<Size>()
  for order in tiers.flat_map(tier => tier) {
    crowded.extend(matcher.reclaim(edit ledger, order, matcher.trees_claimed(ledger, order)))
  }

  rivals = tiers.map(tier => tier.filter(order => crowded.has(order)))
  for tier in rivals { matcher.let_go(edit ledger, tier) }
  for tier in rivals {
    for order in tier {
      _ = matcher.reclaim(edit ledger, order, matcher.trees_claimed(ledger, order))
    }
  }
}
