// A chain is chosen to waste few trees and to disturb few orders, so it can leave a buyer with a
// substitute where a longer one wouldn't have. This takes such substitutes back.
import ./allowance { Allowance }
import ./chains { Finder, Move }
import ./draft { Draft, most_steps }
import ./free_trees
import ./growth { certain }
import ./ledger { Tag }
import ./loose_trees

// Replaces an order's later choices with those up to `choice`, as far as other orders can be moved
// to make room. No order loses a tree.
pub fn upgrade(edit draft: Draft, allowance: Allowance, order: Size, choice: Size) {
  unwanted =
    draft.options[order].filter(at => draft.tag(at).choice > choice and draft.tag(at).movable() > 0)
  worst = unwanted.map(at => draft.tag(at).choice).max() else return
  expected = draft.ledger.expected(order)

  // They're freed first, so that other orders can be moved to them.
  for at in unwanted { draft.release(at, draft.tag(at).trees) }

  var finder = Finder(allowance, draft)
  for _ in 0..most_steps {
    if draft.ledger.expected(order) >= expected { break }
    :chain(chain) = finder.find(draft, order, choice) else break
    trees = affordable_amounts(draft, finder, chain, expected * certain, worst) else break
    finder.shift(edit draft, chain, trees)
  }

  free_trees.add_to_order(edit draft, allowance, order, expected * certain, worst)
  if draft.ledger.expected(order) < expected {
    panic("enough trees were left to make up its number")
  }

  draft.trim(order, expected)
}

// Where losses differ, a chain can use up more of its first order's substitutes than it replaces.
// Returns amounts for it that leave the order enough free trees, in its choices up to `worst`, to
// reach `cover`. Returns none if even one tree would be too many.
fn affordable_amounts(
  draft: Draft,
  finder: Finder<Allowance>,
  chain: [Move],
  cover: Int,
  worst: Size,
) -> List<Int>? {
  first = chain.size - 1
  gaining = draft.tag(chain[first].takes)
  source = draft.tag(chain[0].takes).count
  var missing = cover - draft.ledger.cover[gaining.order]
  var spare = i128(-missing), source_survival = 0
  for at in draft.options[gaining.order] {
    tag = draft.tag(at)
    if tag.choice > worst { break }
    spare += draft.ledger.free[tag.count] * tag.survival
    if tag.count == source { source_survival = tag.survival }
  }

  while missing > 0 {
    trees = finder.amounts(draft, chain, missing)
    if trees[0] * source_survival - trees[first] * gaining.survival <= spare { return trees }
    missing = trees[first] / 2 * gaining.survival
  }

  none
}

// Replaces a request's substitutes with its first choice, as far as the contracts that hold those
// trees can step aside to untagged ones. Returns whether any did.
pub fn upgrade_from_contracts(edit draft: Draft, allowance: Allowance, order: Size) -> Bool {
  claim result or identical(draft.ledger, old draft.ledger)

  var has_changed = false
  for _ in 0..most_steps {
    if not free_first_choice(edit draft, allowance, order) { break }
    while free_trees.improve(edit draft, allowance, order) {}
    has_changed = true
  }

  has_changed
}

// Has one contract free enough of an order's first choice to replace a substitute, if any can.
fn free_first_choice(edit draft: Draft, allowance: Allowance, order: Size) -> Bool {
  claim result or identical(draft.ledger, old draft.ledger)

  substitutes = draft.options[order]
    .map(at => draft.tag(at))
    .filter(tag => tag.choice > 0 and tag.movable() > 0)
  one = substitutes.map(tag => Int(tag.survival)).min() else return false
  all = substitutes.sum(tag => tag.movable() * tag.survival)
  untagged = draft.ledger.free.map(trees => Int(trees))
  for at in draft.first_options(order) {
    Tag { count, survival, .. } = draft.tag(at)
    least = one.ceil_div(survival)
    most = all.ceil_div(survival)
    if loose_trees.step_aside(edit draft, allowance, count, least, most, untagged) { return true }
  }

  false
}
