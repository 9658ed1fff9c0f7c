// Moves kept trees between requests and contracts while priority is being restored. Most of that
// was decided by reclaiming.stet, before any request was served. But where losses differ, later
// moves can change what a contract needs.
import ./allowance { Allowance }
import ./draft { Draft }
import ./growth { certain }
import ./ledger { Ledger }
import ./loose_trees
import ./priority { PassedOver, Rank, fraction }
import ./rules

// Moves can turn up trees for a contract that's short. If it needs kept ones too, this returns how
// many have to come off each of the requests' tags.
pub fn trees_for(ledger: Ledger, ranks: [Rank], passed: PassedOver) -> Map<Size, Int> {
  var given_up = Map<Size, Int>()
  if not ledger.is_contract(passed.order) or not ledger.has_tagged_requests() { return given_up }

  var survival = List.filled(ledger.free.size, 0)
  for tag in ledger.tags {
    if tag.order == passed.order { survival[tag.count] = tag.survival }
  }

  var missing = i128(passed.due * certain - ledger.cover[passed.order])
  for count, trees in loose_trees.by_count(ledger) { missing -= trees * survival[count] }

  var helpful = List<Size>(), held = kept_by_order(ledger)
  for at, tag in ledger.tags {
    if not ledger.is_contract(tag.order) and survival[tag.count] > 0 and tag.still_kept() > 0 {
      helpful.push(at)
    }
  }

  while missing > 0 {
    at = helpful.max_by(at => turn(ledger, ranks, at, held[ledger.tags[at].order]))
      else panic("the requests had enough trees")
    tag = ledger.tags[at]
    left = tag.still_kept() - (given_up.get(at) else 0)
    trees = min(left, step(Int(missing / survival[tag.count]), helpful.size))
    given_up.get_or_insert(at, 0) += trees
    held[tag.order] -= trees
    missing -= trees * survival[tag.count]
    if trees == left { helpful.retain(other => other != at) }
  }

  given_up
}

// Moves can also leave a contract without some trees that it took, or with others that would do as
// well. This gives some of those back, or returns false if there are none.
pub fn give_back(edit draft: Draft, allowance: Allowance, ranks: [Rank]) -> Bool {
  claim result or identical(draft.ledger, old draft.ledger)
  claim result
    or rules.are_losses_to_contracts(draft.ledger.farm, draft.ledger.tags, draft.ledger.free)

  if not draft.ledger.has_tagged_requests() { return false }

  owed = owed_tags(draft.ledger)
  if owed.is_empty() { return false }

  loose = loose_trees.by_count(draft.ledger)
  if owed.any(at => loose[draft.tag(at).count] > 0) {
    give_back_in_turn(edit draft, ranks, owed)
    return true
  }

  for at in owed.sorted_by(at => ranks[draft.tag(at).order]) {
    tag = draft.tag(at)
    if loose_trees.step_aside(edit draft, allowance, tag.count, 1, tag.owed(), loose) {
      give_back_in_turn(edit draft, ranks, owed)
      return true
    }
  }

  false
}

fn owed_tags(ledger: Ledger) -> List<Size> {
  claim every at, tag in ledger.tags {
    if tag.trees < tag.kept { result.has(at) }
  }

  var owed = List<Size>()
  for at, tag in ledger.tags {
    if tag.owed() > 0 { owed.push(at) }
  }

  owed
}

// Gives these tags the loose trees on their counts. Their orders then free any that they had in
// place of those.
fn give_back_in_turn(edit draft: Draft, ranks: [Rank], tags: [Size]) {
  var loose = loose_trees.by_count(draft.ledger), held = kept_by_order(draft.ledger)
  var owed = tags.filter(at => loose[draft.tag(at).count] > 0)
  while owed.min_by(at => turn(draft.ledger, ranks, at, held[draft.tag(at).order] + 1))
      is some(at) {
    tag = draft.tag(at)
    trees = min(min(tag.owed(), loose[tag.count]), step(loose[tag.count], owed.size))
    loose_trees.add_to_tag(edit draft, at, trees)
    ordered = draft.ledger.orders[tag.order].trees
    draft.trim(tag.order, min(draft.ledger.expected(tag.order), ordered))
    loose[tag.count] -= trees
    held[tag.order] += trees
    if trees == 0 { owed.retain(other => other != at) }
  }
}

// The lowest is the first to have a tree, if it would then hold this many, and the last to give
// way.
fn turn(ledger: Ledger, ranks: [Rank], at: Size, held: Int) -> (Rank, i128, Size, Size) {
  tag = ledger.tags[at]
  (ranks[tag.order], fraction(held, ledger.orders[tag.order].trees), tag.order, tag.choice)
}

// How many trees to move in one turn. There are usually only a few in all, and they go one by one.
fn step(trees: Int, takers: Size) -> Int { max(1, trees / (2 * takers)) }

fn kept_by_order(ledger: Ledger) -> List<Int> {
  var trees = List.filled(ledger.orders.size, 0)
  for tag in ledger.tags { trees[tag.order] += tag.still_kept() }
  trees
}
