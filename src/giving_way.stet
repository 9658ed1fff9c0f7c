// Decides which tagged requests give way to the contracts.
//
// Taking each tree from the last request that holds one that helps comes to the same thing as
// letting the requests reclaim their trees, starting from the first. Equals take turns a tree at a
// time, and as in proportion.stet, a bisection finds where that would end.
import ./allowance { Allowance, any_choice }
import ./draft { Draft }
import ./farm { Trees }
import ./growth { certain }
import ./ledger { Ledger }
import ./loose_trees
import ./matching { Matcher }
import ./priority { PassedOver, Rank, fraction }
import ./proportion
import ./rules
import ./trades

data Stake {
  order: Size,
  ordered: Trees,
  trees: Int,      // all that it had
  top_level: Int,  // the level at which a request has as many trees as it ordered
}

// The most trees that it can have without being above a level. With losses, there may be levels
// above the top one.
fn Stake.at_level(self, level: i128) -> Int {
  Int(min(@ordered * level / @top_level, i128(@trees)))
}

// Gives the requests back all that the contracts can do without. Its `tiers` are in priority order.
// Returns false if the contracts had taken none of their trees.
pub fn reclaim_tags(edit ledger: Ledger, tiers: [List<Size>]) -> Bool {
  if ledger.tags.all(tag => tag.owed() == 0) { return false }

  // Most get everything back, and only those that compete for what's missing have to take turns.
  var draft = matching.draft_for_reclaiming(ledger)
  reserved = matching.reserved_cover(draft)
  requests = tiers.flat_map(tier => tier)
  strict = Allowance(ledger)
  flexible = strict.up_to(any_choice, requests)
  var crowded = reclaim_all(edit draft, Matcher.for_reclaiming(draft, flexible, reserved), requests)
  for _ in 0..proportion.most_rounds {
    contracts = crowded.keys().filter(order => ledger.is_contract(order))
    if not trades.trade_for_hardier(edit draft, strict, contracts) { break }
    crowded = reclaim_all(edit draft, Matcher.for_reclaiming(draft, flexible, reserved), requests)
  }

  var matcher = Matcher.for_reclaiming(draft, flexible, reserved)
  rivals = tiers.map(tier => tier.filter(order => crowded.has(order)))
  for tier in rivals { matcher.let_go(edit draft, tier) }
  for tier in rivals { reclaim_evenly(edit draft, edit matcher, tier) }

  // From here on, nobody is moved to a worse choice.
  matcher = Matcher.for_reclaiming(draft, strict, reserved)
  for order in rivals.flat_map(tier => tier) { matcher.reclaim_better(edit draft, order) }
  ledger = draft.ledger
  true
}

// Returns the requests that are still owed trees, and the orders that they compete with.
fn reclaim_all(edit draft: Draft, take matcher: Matcher, requests: [Size]) -> Set<Size> {
  var crowded = Set<Size>()
  for order in requests {
    crowded.extend(matcher.reclaim(edit draft, order, matching.trees_claimed(draft, order)))
  }

  crowded
}

fn reclaim_evenly(edit draft: Draft, edit matcher: Matcher, equals: [Size]) {
  // With as many levels as the largest order has trees, no order gains two trees in one level.
  top_level = equals.map(order => draft.ledger.orders[order].trees).max() else return
  stakes = equals.map(order => Stake {
    order,
    ordered: draft.ledger.orders[order].trees,
    trees: matching.trees_claimed(draft, order),
    top_level,
  })

  // An order for no trees is above every level, so it only gets what's left.
  leveled = stakes.filter(stake => stake.ordered > 0)
  if leveled.map(stake => i128(stake.trees) * top_level / stake.ordered + 1).max() is some(high) {
    reclaim_between(edit draft, edit matcher, leveled, 0, high)
  }

  for stake in stakes { _ = matcher.reclaim(edit draft, stake.order, stake.trees) }
}

// Gives trees back to requests whose levels are known to be from `low` to `high`.
fn reclaim_between(
  edit draft: Draft,
  edit matcher: Matcher,
  stakes: [Stake],
  low: i128,
  high: i128,
) {
  if high - low <= 1 or stakes.size <= 1 {
    _ = raise(edit draft, edit matcher, stakes, low)

    // On a tie, the last tree goes to the first listed.
    in_turn = stakes.sorted_by(stake => fraction(stake.at_level(high), stake.ordered))
    _ = raise(edit draft, edit matcher, in_turn, high)
    return
  }

  middle = (low + high) / 2
  crowded = raise(edit draft, edit matcher, stakes, middle)
  matcher.let_go(edit draft, stakes.map(stake => stake.order))

  // The crowded ones go first, or the others could take the only trees that they had.
  below = stakes.filter(stake => crowded.has(stake.order))
  above = stakes.filter(stake => not crowded.has(stake.order))
  reclaim_between(edit draft, edit matcher, below, low, middle)
  reclaim_between(edit draft, edit matcher, above, middle, high)
}

// Returns the orders that compete for trees that run out by this level.
fn raise(edit draft: Draft, edit matcher: Matcher, stakes: [Stake], level: i128) -> Set<Size> {
  var crowded = Set<Size>()
  for stake in stakes {
    crowded.extend(matcher.reclaim(edit draft, stake.order, stake.at_level(level)))
  }

  crowded
}

// Where losses differ, moves can turn up trees for a contract that's short. If it needs kept ones
// too, this returns how many have to come off each of the requests' tags.
pub fn trees_for(ledger: Ledger, ranks: [Rank], passed: PassedOver) -> Map<Size, Int> {
  var given_up = Map<Size, Int>()
  if not ledger.is_contract(passed.order) or not ledger.has_tagged_requests() { return given_up }

  var survival = List.filled(ledger.free.size, 0)
  for tag in ledger.tags {
    if tag.order == passed.order { survival[tag.count] = tag.survival }
  }

  var missing = i128(passed.due * certain - ledger.cover[passed.order])
  for count, trees in loose_trees.by_count(ledger) { missing -= trees * survival[count] }

  var helpful = List<Size>(), held = kept_by_order(ledger)
  for at, tag in ledger.tags {
    if not ledger.is_contract(tag.order) and survival[tag.count] > 0 and tag.still_kept() > 0 {
      helpful.push(at)
    }
  }

  while missing > 0 {
    at = helpful.max_by(at => turn(ledger, ranks, at, held[ledger.tags[at].order]))
      else panic("the requests had enough trees")
    tag = ledger.tags[at]
    left = tag.still_kept() - (given_up.get(at) else 0)
    trees = min(left, step(Int(missing / survival[tag.count]), helpful.size))
    given_up.get_or_insert(at, 0) += trees
    held[tag.order] -= trees
    missing -= trees * survival[tag.count]
    if trees == left { helpful.retain(other => other != at) }
  }

  given_up
}

// Where losses differ, later moves can leave a contract without some trees that it took, or with
// others that would do as well. This gives some of those back, or returns false if there are none.
pub fn give_back(edit draft: Draft, allowance: Allowance, ranks: [Rank]) -> Bool {
  claim result or identical(draft.ledger, old draft.ledger)
  claim result
    or rules.are_losses_to_contracts(draft.ledger.farm, draft.ledger.tags, draft.ledger.free)

  if not draft.ledger.has_tagged_requests() { return false }

  owed = owed_tags(draft.ledger)
  if owed.is_empty() { return false }

  loose = loose_trees.by_count(draft.ledger)
  if owed.any(at => loose[draft.tag(at).count] > 0) {
    give_back_in_turn(edit draft, ranks, owed)
    return true
  }

  for at in owed.sorted_by(at => ranks[draft.tag(at).order]) {
    tag = draft.tag(at)
    if loose_trees.step_aside(edit draft, allowance, tag.count, 1, tag.owed(), loose) {
      give_back_in_turn(edit draft, ranks, owed)
      return true
    }
  }

  false
}

fn owed_tags(ledger: Ledger) -> List<Size> {
  claim every at, tag in ledger.tags {
    if tag.trees < tag.kept { result.has(at) }
  }

  var owed = List<Size>()
  for at, tag in ledger.tags {
    if tag.owed() > 0 { owed.push(at) }
  }

  owed
}

// Gives these tags the loose trees on their counts. Their orders then free any that they had in
// place of those.
fn give_back_in_turn(edit draft: Draft, ranks: [Rank], tags: [Size]) {
  var loose = loose_trees.by_count(draft.ledger), held = kept_by_order(draft.ledger)
  var owed = tags.filter(at => loose[draft.tag(at).count] > 0)
  while owed.min_by(at => turn(draft.ledger, ranks, at, held[draft.tag(at).order] + 1))
      is some(at) {
    tag = draft.tag(at)
    trees = min(min(tag.owed(), loose[tag.count]), step(loose[tag.count], owed.size))
    loose_trees.tag(edit draft, at, trees)
    ordered = draft.ledger.orders[tag.order].trees
    draft.trim(tag.order, min(draft.ledger.expected(tag.order), ordered))
    loose[tag.count] -= trees
    held[tag.order] += trees
    if trees == 0 { owed.retain(other => other != at) }
  }
}

// The lowest is the first to have a tree, if it would then hold this many, and the last to give
// way.
fn turn(ledger: Ledger, ranks: [Rank], at: Size, held: Int) -> (Rank, i128, Size, Size) {
  tag = ledger.tags[at]
  (ranks[tag.order], fraction(held, ledger.orders[tag.order].trees), tag.order, tag.choice)
}

// How many trees to move in one turn. There are usually only a few in all, and they go one by one.
fn step(trees: Int, takers: Size) -> Int { max(1, trees / (2 * takers)) }

fn kept_by_order(ledger: Ledger) -> List<Int> {
  var trees = List.filled(ledger.orders.size, 0)
  for tag in ledger.tags { trees[tag.order] += tag.still_kept() }
  trees
}
