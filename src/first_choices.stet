// Among equals, a short order has first claim on the trees of its first choice. Chains and trades
// only see to it that nobody loses a tree, so this keeps them off those trees, or takes them back.
import ./allowance { Allowance, Saved }
import ./draft { Draft, most_steps }
import ./growth { certain }
import ./ledger { Ledger, Tag, Transfer }
import ./priority

// Rounding alone can put an order up to this many survivors ahead of an equal.
const leeway = 2

// Trees are misplaced if an order has them as substitutes, or although they were saved for an
// equal. It hands those over first, since a contract may have no more to spare from its promise.
type Dues = misplaced | all_that_are_due

fn fraction_filled(ledger: Ledger, order: Size) -> i128 {
  priority.fraction(ledger.expected(order), ledger.orders[order].trees)
}

// The survivors that an order could hand to a short equal, and still have as large a fraction.
fn lead(ledger: Ledger, order: Size, short: Size) -> Int {
  ours = ledger.orders[order].trees
  theirs = ledger.orders[short].trees
  (ledger.expected(order) * theirs - ledger.expected(short) * ours) / (ours + theirs)
}

// While these equals are being served, none is given the first choice of one of the `short` ones as
// a substitute.
pub fn saved_while_serving(
  draft: Draft,
  allowance: Allowance,
  equals: [Size],
  short: [Size],
) -> Allowance {
  var saving = copy allowance
  save(draft, edit saving, equals, short, (tag, _) => tag.choice > 0)
  saving
}

// Once these equals' shares are settled, a short one's first choice is saved from those that have
// it as a substitute, and also from those that are ahead of it. Later requests then can't move them
// onto it. Handing those trees back would cost an order its own, which a sale must never do to a
// contract.
pub fn save_once_settled(draft: Draft, edit allowance: Allowance, equals: [Size]) {
  save(
    draft,
    edit allowance,
    equals,
    equals.filter(order => draft.ledger.is_short(order)),
    (tag, short) => tag.choice > 0 or lead(draft.ledger, tag.order, short) >= leeway,
  )
}

// Saves each count of a first choice for the neediest of the `short` orders that wants it. It's
// saved from an equal whose tag on it `must_leave` the trees to that order.
fn save(
  draft: Draft,
  edit allowance: Allowance,
  equals: [Size],
  short: [Size],
  must_leave: fn(Tag, Size) -> Bool,
) {
  if short.is_empty() { return }

  var neediest = Saved()
  for order in short.sorted_by(order => fraction_filled(draft.ledger, order)) {
    for at in draft.first_options(order) { _ = neediest.get_or_insert(draft.tag(at).count, order) }
  }

  for order in equals {
    var saved = Saved()
    for at in draft.options[order] {
      tag = draft.tag(at)
      if neediest.get(tag.count) is some(needy) and must_leave(tag, needy) {
        saved[tag.count] = needy
      }
    }

    allowance.save_from(order, saved)
  }
}

// Those of these equals that are short, while another has their first choice as a substitute.
pub fn displaced(draft: Draft, allowance: Allowance, equals: [Size]) -> List<Size> {
  members = Set.of(equals)
  equals.filter(order => not transfers_due(draft, allowance, order, members, :misplaced).is_empty())
}

// The trees of a short order's first choice that its equals should hand over: their substitutes,
// and as many others as put them ahead of it. They keep what they were promised.
fn transfers_due(
  draft: Draft,
  allowance: Allowance,
  order: Size,
  equals: Set<Size>,
  dues: Dues,
) -> List<Transfer> {
  var due = List<Transfer>()
  if not draft.ledger.is_short(order) { return due }
  for to in draft.first_options(order) {
    for from in draft.holders[draft.tag(to).count] {
      held = draft.tag(from)
      if not equals.has(held.order) { continue }
      var cover = draft.ledger.spare_cover(held)
      if held.choice == 0 {
        ahead = lead(draft.ledger, held.order, order)
        if ahead < leeway or (dues is :misplaced and not allowance.is_saved(held)) { continue }
        cover = min(cover, ahead * certain)
      }

      trees = min(held.movable(), cover / held.survival)
      if trees > 0 { due.push(Transfer { from, to, trees }) }
    }
  }

  due
}

// Has these equals hand over the trees that are due to the short ones. Returns whether any did.
pub fn hand_over(edit draft: Draft, allowance: Allowance, equals: [Size]) -> Bool {
  claim result or identical(draft.ledger, old draft.ledger)

  members = Set.of(equals)
  var has_changed = false
  for dues in Dues.all {
    for _ in 0..most_steps {
      var is_changing = false
      for order in equals.sorted_by(order => fraction_filled(draft.ledger, order)) {
        if take_some_due(edit draft, allowance, order, members, dues) { is_changing = true }
      }

      if not is_changing { break }
      has_changed = true
    }
  }

  has_changed
}

// Gives an order some of the trees that it's due, or returns false if they don't make a survivor.
// They come a part at a time, so that those who hold them give them up evenly.
fn take_some_due(
  edit draft: Draft,
  allowance: Allowance,
  order: Size,
  equals: Set<Size>,
  dues: Dues,
) -> Bool {
  claim result or identical(draft.ledger, old draft.ledger)

  // The worst choice is given up first, then the largest fraction's, and then the last listed's.
  in_turn = transfers_due(draft, allowance, order, equals, dues).sorted_by(due => {
    held = draft.tag(due.from)
    (-held.choice, -fraction_filled(draft.ledger, held.order), -held.order)
  })

  covers = in_turn.map(due => i128(due.trees * draft.tag(due.to).survival))
  expected = draft.ledger.expected(order)
  most = min(
    (draft.ledger.cover[order] + covers.sum()) / certain,
    i128(draft.ledger.orders[order].trees),
  )
  if most <= expected { return false }

  gain = max(1, Int(min(covers[0] / certain, (most - expected) / in_turn.size)))
  for due in in_turn {
    missing = (expected + gain) * certain - draft.ledger.cover[order]
    if missing <= 0 { break }
    trees = min(due.trees, missing.ceil_div(draft.tag(due.to).survival))
    draft.release(due.from, trees)
    draft.tag_free(due.to, trees)
  }

  true
}
