// Finds trees for one order at a time.
part chains, evening, first_choices, reclaiming, trades, upgrades

import ./dealing
import ./draft { Draft }
import ./farm { Trees }
import ./growth { certain }
import ./hands { Hand, Lot }
import ./ledger { Ledger, Tag, Transfer }
import ./priority

// One step can free the few trees that the next one uses, and that can go on until a whole count
// has changed hands. With millions of trees it would take minutes, so such loops stop here.
pub const most_steps = 100_000

pub type Matcher {
  // For each order, the last of its choices that it may now be given.
  last_choice: List<Size>,
  // For each tag, any short equal that its count's trees are saved for. No search or trade adds to
  // it.
  saved_for: List<Size?>,
  // For each order, whether its needless substitutes have been taken back.
  is_upgraded: List<Bool>,
  // What failed searches have learned, which saves most of the time on a crowded farm. It's only
  // true until trees are freed or more choices are allowed, so the caller has to reset it then.
  pub dead_ends: DeadEnds,
  // Orders from this position on are claimants, which only look for trees that they had.
  first_claimant: Size,
  // While there are claimants, the cover that each contract was reserved up to each of its choices.
  reserved: List<List<Int>> = [],
}

// For each count, the fewest trees that a search has failed to get from it. That's only known until
// the count's tags are edited, since a search has to meet its new holders.
pub type DeadEnds { fewest: List<Int>, edits: List<Int> }

pub fn DeadEnds.new(draft: Draft) -> DeadEnds {
  DeadEnds { fewest: List.filled(draft.edits.size, Int.max_value()), edits: draft.edits }
}

fn DeadEnds.fewest_for(self, draft: Draft, count: Size) -> Int {
  if @edits[count] == draft.edits[count] { @fewest[count] } else { Int.max_value() }
}

// Runs a trial that leaves the trees much as it found them, and then goes back to what was known
// before it.
pub fn Matcher.on_trial(edit self, edit draft: Draft, trial: fn(edit Matcher, edit Draft)) {
  fewest = List.filled_by(draft.edits.size, count => @dead_ends.fewest_for(draft, count))
  trial(edit self, edit draft)
  @dead_ends = DeadEnds { fewest, edits: draft.edits }
}

pub fn Matcher.new(draft: Draft) -> Matcher {
  Matcher {
    last_choice: List.filled(draft.ledger.orders.size, 0),
    saved_for: List.filled(draft.ledger.tags.size, none),
    is_upgraded: List.filled(draft.ledger.orders.size, false),
    dead_ends: DeadEnds(draft),
    first_claimant: draft.ledger.orders.size,
  }
}

// Lets these orders be given any of their choices up to `last_choice`, where 0 is the first.
pub fn Matcher.allow(edit self, orders: [Size], last_choice: Size) {
  for order in orders { @last_choice[order] = last_choice }
}

// The last choice that a tag's trees may be replaced from. An order can always be moved to trees
// that it likes as much.
fn Matcher.last_choice_for(self, held: Tag) -> Size { max(held.choice, @last_choice[held.order]) }

// Tags trees for an order until it can expect `target` of them, or no more can be found. Other
// orders may be moved to make room, but none of them loses a tree. If the order ends up short,
// this returns it along with the rivals that its search met, and otherwise an empty list.
pub fn Matcher.fill(edit self, edit draft: Draft, order: Size, target: Int) -> List<Size> {
  @take_free(edit draft, order, target * certain, @last_choice[order])
  var rivals = List<Size>(), has_retried = false, chains_left = most_steps
  while draft.ledger.expected(order) < target and rivals.is_empty() {
    match @find_chain(draft, order) {
      :chain(_) if chains_left == 0 => rivals = [order]
      :chain(chain) => {
        chains_left -= 1
        @shift(
          edit draft,
          chain,
          @amounts(draft, chain, target * certain - draft.ledger.cover[order]),
        )
      }
      :blocked(orders) => {
        // Frail trees that don't add up to a survivor may be just what a rival could be moved to.
        // Trying more than once could go on for minutes, gaining a few trees each time.
        if not has_retried and @free_several(edit draft, order) {
          has_retried = true
          @dead_ends = DeadEnds(draft)
        } else {
          rivals = orders
        }
      }
    }
  }

  draft.trim(order, draft.ledger.expected(order))
  rivals
}

// Frees the trees that an order doesn't need, and returns whether there was more than one. An odd
// tree is so common that searching again for each would slow down a crowded farm.
fn Matcher.free_several(edit self, edit draft: Draft, order: Size) -> Bool {
  before = draft.trees_tagged(order).sum()
  draft.trim(order, draft.ledger.expected(order))
  before - draft.trees_tagged(order).sum() > 1
}

// Brings an order up to `target` with free trees, and then with those of the `later` orders,
// starting from the last. Together they must have enough, once the `given_up` trees have come off
// their tags. An order that loses trees looks for others.
pub fn Matcher.take_from_later(
  edit self,
  edit draft: Draft,
  order: Size,
  target: Int,
  later: [Size],
  given_up: Map<Size, Int> = Map(),
) {
  had = later.map(other => draft.ledger.expected(other))
  for at, trees in given_up { draft.give_way(at, draft.tag(at).movable() + trees) }

  last_choice = draft.ledger.orders[order].accepts.size - 1
  @take_free(edit draft, order, target * certain, last_choice, takes_saved: true)
  for other in reverse later { @take_from(edit draft, order, target * certain, other) }
  if draft.ledger.expected(order) < target { panic("the later orders had enough trees") }

  draft.trim(order, target)
  @make_up(edit draft, later, had)
}

// Looks for other trees for each order that can expect fewer than it had.
fn Matcher.make_up(edit self, edit draft: Draft, orders: [Size], had: [Int]) {
  for at, order in orders {
    if draft.ledger.expected(order) >= had[at] { continue }
    @dead_ends = DeadEnds(draft)
    _ = @fill(edit draft, order, had[at])
  }
}

// Moves another order's trees to this one, the best liked first, until it has this much cover.
fn Matcher.take_from(edit self, edit draft: Draft, order: Size, cover: Int, other: Size) {
  for at in copy draft.options[order] {
    tag = draft.tag(at)
    missing = cover - draft.ledger.cover[order]
    if missing <= 0 { break }
    theirs =
      draft.holders[tag.count].first_where(held => draft.tag(held).order == other) else continue
    trees = missing.ceil_div(tag.survival)
    draft.release(theirs, trees)
    draft.tag_free(at, trees)
  }
}

// Uses free trees to make up an order's shortage, and in place of its least liked substitute, by up
// to `most` trees each. Returns whether its tags changed. They only change for the better, so
// repeating this comes to an end.
pub fn Matcher.improve(
  edit self,
  edit draft: Draft,
  order: Size,
  most: Trees = 1_000_000_000,
) -> Bool {
  before = draft.trees_tagged(order)
  wanted = draft.ledger.orders[order]
  target = min(wanted.trees, draft.ledger.expected(order) + most)
  @take_free(edit draft, order, target * certain, wanted.accepts.size - 1)
  expected = draft.ledger.expected(order)
  draft.trim(order, expected)

  if draft.options[order].last_where(at => draft.tag(at).movable() > 0) is some(at)
      and draft.tag(at).choice > 0 {
    worst = draft.tag(at)
    @take_free(
      edit draft,
      order,
      draft.ledger.cover[order] + min(worst.movable(), most) * worst.survival,
      worst.choice - 1,
    )
    draft.trim(order, expected)
  }

  draft.trees_tagged(order) != before
}

// Tags free trees, the best liked first, until the order has this much cover. Unless it
// `takes_saved`, it leaves those that a short equal is about to have.
fn Matcher.take_free(
  edit self,
  edit draft: Draft,
  order: Size,
  cover: Int,
  last_choice: Size,
  takes_saved: Bool = false,
) {
  for at in copy draft.options[order] {
    tag = draft.tag(at)
    missing = cover - draft.ledger.cover[order]
    if missing <= 0 or tag.choice > last_choice { break }
    if draft.ledger.free[tag.count] == 0 or (not takes_saved and @is_spoken_for(draft, at)) {
      continue
    }

    draft.tag_free(at, missing.ceil_div(tag.survival))
  }
}
