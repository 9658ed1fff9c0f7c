// Finds trees for one order at a time.
import ./allowance { Allowance, any_choice }
import ./chains { Finder }
import ./draft { Draft, most_steps }
import ./free_trees
import ./growth { certain }

// Fills a run of orders under one allowance. Like its Finder, it's only good for as long as nothing
// else changes the draft.
pub type Matcher { finder: Finder<Allowance> }

pub fn Matcher.new(draft: Draft, allowance: read Allowance) -> Matcher {
  from allowance

  Matcher { finder: Finder(allowance, draft) }
}

// The survivors that an order should have.
pub data Target { order: Size, number: Int }

// Tags trees for an order until it can expect `target` of them, or no more can be found. Other
// orders may be moved to make room, but none of them loses a tree. If the order ends up short,
// this returns it along with the rivals that its search met, and otherwise an empty list.
pub fn Matcher.fill(edit self, edit draft: Draft, order: Size, target: Int) -> List<Size> {
  last_choice = @finder.terms.last_choice[order]
  free_trees.add_to_order(edit draft, @finder.terms, order, target * certain, last_choice)
  var rivals = List<Size>(), has_retried = false, chains_left = most_steps
  while draft.ledger.expected(order) < target and rivals.is_empty() {
    match @finder.find(draft, order, last_choice) {
      :chain(_) if chains_left == 0 => rivals = [order]
      :chain(chain) => {
        chains_left -= 1
        missing = target * certain - draft.ledger.cover[order]
        @finder.shift(edit draft, chain, @finder.amounts(draft, chain, missing))
      }
      :blocked(orders) => {
        // Frail trees that don't add up to a survivor may be just what a rival could be moved to.
        // Trying more than once could go on for minutes, gaining a few trees each time.
        if not has_retried and free_several(edit draft, order) {
          has_retried = true
          @finder.forget_dead_ends()
        } else {
          rivals = orders
        }
      }
    }
  }

  draft.trim(order, draft.ledger.expected(order))
  rivals
}

// Finds out which orders compete for trees that would run out before these targets were met. It
// fills them on trial, and then trims them to the numbers that they should be left with.
pub fn Matcher.crowded_at(
  edit self,
  edit draft: Draft,
  targets: [Target],
  left_with: [Target],
) -> Set<Size> {
  before = @finder.dead_ends(draft)
  var crowded = Set<Size>()
  for target in targets {
    if crowded.has(target.order) { continue }
    crowded.extend(@fill(edit draft, target.order, target.number))
  }

  // The trees are much as they were before the trial, and so are the dead ends.
  for target in left_with { draft.trim(target.order, target.number) }
  @finder.restore_dead_ends(draft, before)
  crowded
}

// Frees the trees that these orders have beyond their targets, so that they can be filled again.
pub fn Matcher.cut_back(edit self, edit draft: Draft, targets: [Target]) {
  for target in targets { draft.trim(target.order, target.number) }
  @finder.forget_dead_ends()
}

// Frees the trees that an order doesn't need, and returns whether there was more than one. An odd
// tree is so common that searching again for each would slow down a crowded farm.
fn free_several(edit draft: Draft, order: Size) -> Bool {
  before = draft.trees_tagged(order).sum()
  draft.trim(order, draft.ledger.expected(order))
  before - draft.trees_tagged(order).sum() > 1
}

// Brings an order up to `target` with free trees, and then with those of the `later` orders,
// starting from the last. Together they must have enough, once the `given_up` trees have come off
// their tags. An order that loses trees looks for others.
pub fn take_from_later(
  edit draft: Draft,
  allowance: Allowance,
  order: Size,
  target: Int,
  later: [Size],
  given_up: Map<Size, Int> = Map(),
) {
  had = later.map(other => draft.ledger.expected(other))
  for at, trees in given_up { draft.give_way(at, draft.tag(at).movable() + trees) }

  // It may have even the free trees that are saved for an equal, since the target counts on them.
  free_trees.add_to_order(edit draft, Allowance(draft.ledger), order, target * certain, any_choice)
  for other in reverse later { take_from(edit draft, order, target * certain, other) }
  if draft.ledger.expected(order) < target { panic("the later orders had enough trees") }

  draft.trim(order, target)
  make_up(edit draft, allowance, later, had)
}

// Looks for other trees for each order that can expect fewer than it had.
pub fn make_up(edit draft: Draft, allowance: Allowance, orders: [Size], had: [Int]) {
  for at, order in orders {
    if draft.ledger.expected(order) >= had[at] { continue }
    var matcher = Matcher(draft, allowance)
    _ = matcher.fill(edit draft, order, had[at])
  }
}

// Moves another order's trees to this one, the best liked first, until it has this much cover.
fn take_from(edit draft: Draft, order: Size, cover: Int, other: Size) {
  for at in copy draft.options[order] {
    tag = draft.tag(at)
    missing = cover - draft.ledger.cover[order]
    if missing <= 0 { break }
    theirs =
      draft.holders[tag.count].first_where(held => draft.tag(held).order == other) else continue
    trees = missing.ceil_div(tag.survival)
    draft.release(theirs, trees)
    draft.tag_free(at, trees)
  }
}
