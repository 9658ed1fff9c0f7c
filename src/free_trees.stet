// Gives orders the trees that have no tag, without moving any other order.
import ./allowance { Allowance, any_choice }
import ./draft { Draft, most_steps }
import ./farm { Trees }
import ./growth { certain }
import ./ledger { Ledger, Tag }

// Tags free trees for an order, the best liked first, until it has this much cover.
pub fn add_to_order(
  edit draft: Draft,
  allowance: Allowance,
  order: Size,
  cover: Int,
  last_choice: Size,
) {
  for option in 0..draft.options[order].size {
    at = draft.options[order][option]
    ours = draft.tag(at)
    missing = cover - draft.ledger.cover[order]
    if missing <= 0 or ours.choice > last_choice { break }
    if draft.ledger.free[ours.count] == 0 or must_leave(draft.ledger, allowance, ours) { continue }
    draft.tag_free(at, missing.ceil_div(ours.survival))
  }
}

// Free trees that are saved for an equal are only left if they'd give it a survivor that it lacks.
fn must_leave(ledger: Ledger, allowance: Allowance, ours: Tag) -> Bool {
  equal = allowance.saved_for(ours) else return false
  ledger.is_short(equal) and ledger.free[ours.count] * ours.survival >= certain
}

// Uses free trees to make up an order's shortage, and in place of its least liked substitute, by up
// to `most` trees each. Returns whether its tags changed. They only change for the better, so
// repeating this comes to an end.
pub fn improve(
  edit draft: Draft,
  allowance: Allowance,
  order: Size,
  most: Trees = 1_000_000_000,
) -> Bool {
  before = draft.trees_tagged(order)
  target = min(draft.ledger.orders[order].trees, draft.ledger.expected(order) + most)
  add_to_order(edit draft, allowance, order, target * certain, any_choice)
  expected = draft.ledger.expected(order)
  draft.trim(order, expected)

  if draft.options[order].last_where(at => draft.tag(at).movable() > 0) is some(at)
      and draft.tag(at).choice > 0 {
    worst = draft.tag(at)
    cover = draft.ledger.cover[order] + min(worst.movable(), most) * worst.survival
    add_to_order(edit draft, allowance, order, cover, worst.choice - 1)
    draft.trim(order, expected)
  }

  draft.trees_tagged(order) != before
}

// An order frees any trees that don't add up to a whole survivor, and those may be the very trees
// that an order served before it went without.
pub fn offer_leftovers(edit draft: Draft, allowance: Allowance, orders: [Size]) {
  for _ in 0..most_steps {
    var is_improving = false
    for order in orders {
      while improve(edit draft, allowance, order) { is_improving = true }
    }

    if not is_improving { break }
  }
}

// Offers free trees to some alike orders in turn, a survivor at a time, so that they share them.
pub fn improve_in_step(edit draft: Draft, allowance: Allowance, alike: [Size]) {
  for _ in 0..most_steps {
    var is_improving = false
    for order in alike {
      if improve(edit draft, allowance, order, most: 1) { is_improving = true }
    }

    if not is_improving { break }
  }
}
