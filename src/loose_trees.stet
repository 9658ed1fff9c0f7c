// A tree is loose if it's free, or if a request has been given it in this plan and could give it
// up. Either way, it can go to another order without a tag coming off.
import ./allowance { Allowance }
import ./draft { Draft }
import ./free_trees
import ./ledger { Ledger }

// For each count, the trees that are loose.
pub fn by_count(ledger: Ledger) -> List<Int> {
  claim result.size == ledger.free.size
  claim every count, free in ledger.free { result[count] >= free }
  claim every tag in ledger.tags {
    if tag.order >= ledger.farm.contracts.size { result[tag.count] >= tag.trees - tag.kept }
  }

  var trees = ledger.free.map(free => Int(free))
  for tag in ledger.tags {
    if not ledger.is_contract(tag.order) { trees[tag.count] += tag.movable() }
  }

  trees
}

// Adds up to this many trees to a tag: free ones, and then those that requests could give up.
pub fn add_to_tag(edit draft: Draft, at: Size, most: Int) {
  count = draft.tag(at).count
  requests =
    draft.holders[count].filter(theirs => not draft.ledger.is_contract(draft.tag(theirs).order))
  for theirs in reverse requests {
    draft.release(theirs, max(0, most - draft.ledger.free[count]))
  }

  draft.tag_free(at, most)
}

// Moves a contract off `least` to `most` of a count's trees, to loose ones that it likes as much.
// `on_offer` has how many of those each count may supply. Unlike a chain, this can add up trees
// from several counts. Returns whether it freed any.
pub fn step_aside(
  edit draft: Draft,
  allowance: Allowance,
  count: Size,
  least: Int,
  most: Int,
  on_offer: [Int],
) -> Bool {
  claim result or identical(draft.ledger, old draft.ledger)

  for at in copy draft.holders[count] {
    held = draft.tag(at)
    if not draft.ledger.is_contract(held.order) { continue }
    as_good = draft.options[held.order].filter(
      other => draft.tag(other).choice <= held.choice and on_offer[draft.tag(other).count] > 0
    )
    offered =
      as_good.sum(other => i128(on_offer[draft.tag(other).count]) * draft.tag(other).survival)
    trees = Int(min(offered / held.survival, i128(min(most, held.movable()))))
    if trees < least { continue }

    expected = draft.ledger.expected(held.order)
    cover = draft.ledger.cover[held.order] + trees * held.survival
    free_trees.add_to_order(edit draft, allowance, held.order, cover, held.choice)
    for other in as_good {
      missing = max(0, cover - draft.ledger.cover[held.order])
      add_to_tag(edit draft, other, missing.ceil_div(draft.tag(other).survival))
    }

    draft.release(at, trees)
    draft.trim(held.order, expected)
    return true
  }

  false
}
