// Contracts are reserved their trees as if there were no requests, so they may take some that are
// tagged for one. A request reclaims those with a chain that moves the contract to other trees.
//
// The rule is that each tree comes from the last request that holds one that helps. That comes to
// the same thing as letting the requests reclaim their trees, starting from the first. Equals take
// turns a tree at a time, and as in proportion.stet, a bisection finds where that would end.
import ./allowance { Allowance, any_choice }
import ./chains { Finder }
import ./draft { Draft, most_steps }
import ./farm { Trees }
import ./growth { certain }
import ./ledger { Ledger }
import ./priority { fraction }
import ./proportion
import ./reclaiming_terms { ReclaimingTerms }
import ./trades

type Reclaimer = Finder<ReclaimingTerms>

// Gives the requests back all that the contracts can do without. Its `tiers` are in priority order.
// Returns false if the contracts had taken none of their trees.
pub fn reclaim_tags(edit ledger: Ledger, tiers: [List<Size>]) -> Bool {
  if ledger.tags.all(tag => tag.owed() == 0) { return false }

  var draft = reclaiming_terms.new_draft(ledger)
  terms = ReclaimingTerms(draft)

  // Most get everything back, and only those that compete for what's missing have to take turns.
  requests = tiers.flat_map(tier => tier)
  var crowded = reclaim_all(edit draft, terms, requests)
  for _ in 0..proportion.most_rounds {
    contracts = crowded.keys().filter(order => ledger.is_contract(order))
    if not trades.trade_for_hardier(edit draft, Allowance(ledger), contracts) { break }
    crowded = reclaim_all(edit draft, terms, requests)
  }

  rivals = tiers.map(tier => tier.filter(order => crowded.has(order)))
  var finder = Finder(terms, draft)
  let_go(edit draft, edit finder, rivals.flat_map(tier => tier))
  for tier in rivals { reclaim_evenly(edit draft, edit finder, tier) }

  // Their numbers are now settled, but they may still keep better choices.
  stricter = terms.without_moving_requests_down()
  for order in rivals.flat_map(tier => tier) { reclaim_better(edit draft, stricter, order) }
  ledger = draft.ledger
  true
}

// Returns the requests that are still owed trees, and the orders that they compete with.
fn reclaim_all(edit draft: Draft, terms: ReclaimingTerms, requests: [Size]) -> Set<Size> {
  var finder = Finder(terms, draft), crowded = Set<Size>()
  for order in requests {
    crowded.extend(reclaim(edit draft, edit finder, order, trees_claimed(draft, order)))
  }

  crowded
}

data Stake {
  order: Size,
  ordered: Trees,
  trees: Int,      // all that it had
  top_level: Int,  // the level at which a request has as many trees as it ordered
}

// The most trees that it can have without being above a level. With losses, there may be levels
// above the top one.
fn Stake.at_level(self, level: i128) -> Int {
  Int(min(@ordered * level / @top_level, i128(@trees)))
}

fn reclaim_evenly(edit draft: Draft, edit finder: Reclaimer, equals: [Size]) {
  // With as many levels as the largest order has trees, no order gains two trees in one level.
  top_level = equals.map(order => draft.ledger.orders[order].trees).max() else return
  stakes = equals.map(order => Stake {
    order,
    ordered: draft.ledger.orders[order].trees,
    trees: trees_claimed(draft, order),
    top_level,
  })

  // An order for no trees is above every level, so it only gets what's left.
  leveled = stakes.filter(stake => stake.ordered > 0)
  if leveled.map(stake => i128(stake.trees) * top_level / stake.ordered + 1).max() is some(high) {
    reclaim_between(edit draft, edit finder, leveled, 0, high)
  }

  for stake in stakes {
    _ = reclaim(edit draft, edit finder, stake.order, stake.trees)
  }
}

// Gives trees back to requests whose levels are known to be from `low` to `high`.
fn reclaim_between(
  edit draft: Draft,
  edit finder: Reclaimer,
  stakes: [Stake],
  low: i128,
  high: i128,
) {
  if high - low <= 1 or stakes.size <= 1 {
    _ = raise(edit draft, edit finder, stakes, low)

    // On a tie, the last tree goes to the first listed.
    in_turn = stakes.sorted_by(stake => fraction(stake.at_level(high), stake.ordered))
    _ = raise(edit draft, edit finder, in_turn, high)
    return
  }

  middle = (low + high) / 2
  crowded = raise(edit draft, edit finder, stakes, middle)
  let_go(edit draft, edit finder, stakes.map(stake => stake.order))

  // The crowded ones go first, or the others could take the only trees that they had.
  below = stakes.filter(stake => crowded.has(stake.order))
  above = stakes.filter(stake => not crowded.has(stake.order))
  reclaim_between(edit draft, edit finder, below, low, middle)
  reclaim_between(edit draft, edit finder, above, middle, high)
}

// Returns the orders that compete for trees that run out by this level.
fn raise(edit draft: Draft, edit finder: Reclaimer, stakes: [Stake], level: i128) -> Set<Size> {
  var crowded = Set<Size>()
  for stake in stakes {
    crowded.extend(reclaim(edit draft, edit finder, stake.order, stake.at_level(level)))
  }

  crowded
}

// All the trees that a request had.
fn trees_claimed(draft: Draft, order: Size) -> Int {
  draft.options[order].sum(at => Int(draft.tag(at).kept))
}

// Gives a request its trees back until it has `target` of them. If it ends up with fewer, this
// returns it along with the rivals that its search met, and otherwise an empty list.
fn reclaim(edit draft: Draft, edit finder: Reclaimer, order: Size, target: Int) -> List<Size> {
  var missing = target - draft.trees_tagged(order).sum()
  for at in copy draft.options[order] {
    tag = draft.tag(at)
    trees = min(missing, min(tag.owed(), draft.ledger.free[tag.count]))
    if trees <= 0 { continue }
    draft.tag_free(at, trees)
    missing -= trees
  }

  for _ in 0..most_steps {
    if missing <= 0 { return [] }
    match finder.find(draft, order, any_choice) {
      :chain(chain) => {
        wanted = min(missing, finder.capacity(draft, chain))
        finder.shift(edit draft, chain, finder.amounts(draft, chain, wanted * certain))
        missing = target - draft.trees_tagged(order).sum()
      }
      :blocked(rivals) => return rivals
    }
  }

  [order]
}

// Frees all of these requests' trees, so that they can be reclaimed in another order.
fn let_go(edit draft: Draft, edit finder: Reclaimer, orders: [Size]) {
  for at in orders.flat_map(order => draft.options[order]) {
    draft.give_way(at, draft.tag(at).trees)
  }

  finder.forget_dead_ends()
}

// Has a request give up its worst choices in place of better ones, where the contracts can do as
// well with no more of those trees.
fn reclaim_better(edit draft: Draft, terms: ReclaimingTerms, order: Size) {
  options = copy draft.options[order]
  for at in reverse options {
    worse = draft.tag(at)
    best_owed = options.first_where(other => draft.tag(other).owed() > 0) else return
    if worse.trees == 0 or draft.tag(best_owed).choice >= worse.choice { continue }

    draft.give_way(at, worse.trees)
    var finder = Finder(terms, draft)
    for _ in 0..most_steps {
      :chain(chain) = finder.find(draft, order, worse.choice - 1) else break
      trees = finder.amounts(draft, chain, finder.capacity(draft, chain) * certain)
      if trees[0] > trees[chain.size - 1] { break }
      finder.shift(edit draft, chain, trees)
    }

    draft.tag_free(at, worse.trees)
  }
}
