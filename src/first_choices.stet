// Among equals, a short order has first claim on the trees of its first choice. Chains and trades
// only see to it that nobody loses a tree, so this keeps them off those trees, or takes them back.
part of matching

// Rounding alone can put an order up to this many survivors ahead of an equal.
const leeway = 2

// Trees are misplaced if an order has them as substitutes, or although they were saved for an
// equal. It hands those over first, since a contract may have no more to spare from its promise.
type Dues = misplaced | all_that_are_due

fn fraction_filled(ledger: Ledger, order: Size) -> i128 {
  priority.fraction(ledger.expected(order), ledger.orders[order].trees)
}

// The survivors that an order could hand to a short equal, and still have as large a fraction.
fn lead(ledger: Ledger, order: Size, short: Size) -> Int {
  ours = ledger.orders[order].trees
  theirs = ledger.orders[short].trees
  (ledger.expected(order) * theirs - ledger.expected(short) * ours) / (ours + theirs)
}

// Stops these equals from being given the first choice of a `guarded` one that's short now, as a
// substitute. Once their shares are settled, it stops those with a larger fraction too.
pub fn Matcher.guard(
  edit self,
  draft: Draft,
  equals: [Size],
  guarded: [Size],
  is_settled: Bool = false,
) {
  var neediest = Map<Size, Size>()  // by count
  for order in guarded.sorted_by(order => fraction_filled(draft.ledger, order)) {
    if not draft.ledger.is_short(order) { continue }
    for at in draft.first_options(order) { _ = neediest.get_or_insert(draft.tag(at).count, order) }
  }

  for order in equals {
    for at in draft.options[order] {
      tag = draft.tag(at)
      @saved_for[at] = none
      short = neediest.get(tag.count) else continue
      if tag.choice > 0 or (is_settled and lead(draft.ledger, order, short) >= leeway) {
        @saved_for[at] = short
      }
    }
  }
}

// Whether the free trees on a tag's count would give a survivor to the equal they're saved for.
fn Matcher.is_spoken_for(self, draft: Draft, at: Size) -> Bool {
  tag = draft.tag(at)
  short = @saved_for[at] else return false
  draft.ledger.is_short(short) and draft.ledger.free[tag.count] * tag.survival >= certain
}

// Those of these equals that are short, while another has their first choice as a substitute.
pub fn Matcher.displaced(self, draft: Draft, equals: [Size]) -> List<Size> {
  members = Set.of(equals)
  equals.filter(order => not @trees_due(draft, order, members, :misplaced).is_empty())
}

// The trees of a short order's first choice that its equals should hand over: their substitutes,
// and as many others as put them ahead of it. They keep what they were promised.
fn Matcher.trees_due(
  self,
  draft: Draft,
  order: Size,
  equals: Set<Size>,
  dues: Dues,
) -> List<Transfer> {
  var due = List<Transfer>()
  if not draft.ledger.is_short(order) { return due }
  for to in draft.first_options(order) {
    for from in draft.holders[draft.tag(to).count] {
      held = draft.tag(from)
      if not equals.has(held.order) { continue }
      var cover = draft.ledger.spare_cover(held)
      if held.choice == 0 {
        ahead = lead(draft.ledger, held.order, order)
        if ahead < leeway or (dues is :misplaced and @saved_for[from] is none) { continue }
        cover = min(cover, ahead * certain)
      }

      trees = min(held.movable(), cover / held.survival)
      if trees > 0 { due.push(Transfer { from, to, trees }) }
    }
  }

  due
}

// Has these equals hand over the trees that are due to the short ones. Returns whether any did.
pub fn Matcher.return_first_choices(edit self, edit draft: Draft, equals: [Size]) -> Bool {
  claim result or identical(draft.ledger, old draft.ledger)

  members = Set.of(equals)
  var has_changed = false
  for dues in Dues.all {
    for _ in 0..most_steps {
      var is_changing = false
      for order in equals.sorted_by(order => fraction_filled(draft.ledger, order)) {
        if @take_some_due(edit draft, order, members, dues) { is_changing = true }
      }

      if not is_changing { break }
      has_changed = true
    }
  }

  has_changed
}

// Gives an order some of the trees that it's due, or returns false if they don't make a survivor.
// They come a part at a time, so that those who hold them give them up evenly.
fn Matcher.take_some_due(
  edit self,
  edit draft: Draft,
  order: Size,
  equals: Set<Size>,
  dues: Dues,
) -> Bool {
  claim result or identical(draft.ledger, old draft.ledger)

  // The worst choice is given up first, then the largest fraction's, and then the last listed's.
  in_turn = @trees_due(draft, order, equals, dues).sorted_by(due => {
    held = draft.tag(due.from)
    (-held.choice, -fraction_filled(draft.ledger, held.order), -held.order)
  })

  covers = in_turn.map(due => i128(due.trees * draft.tag(due.to).survival))
  expected = draft.ledger.expected(order)
  most = min(
    (draft.ledger.cover[order] + covers.sum()) / certain,
    i128(draft.ledger.orders[order].trees),
  )
  if most <= expected { return false }

  gain = max(1, Int(min(covers[0] / certain, (most - expected) / in_turn.size)))
  for due in in_turn {
    missing = (expected + gain) * certain - draft.ledger.cover[order]
    if missing <= 0 { break }
    trees = min(due.trees, missing.ceil_div(draft.tag(due.to).survival))
    draft.release(due.from, trees)
    draft.tag_free(due.to, trees)
  }

  true
}
