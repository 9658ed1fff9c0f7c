// Finds trees for one order at a time.
part chains, evening, first_choices, reclaiming, trades, upgrades

import ./dealing
import ./farm { Trees }
import ./growth { certain }
import ./hands { Hand, Lot }
import ./ledger { Ledger, Tag, Transfer }
import ./priority

// One step can free the few trees that the next one uses, and that can go on until a whole count
// has changed hands. With millions of trees it would take minutes, so such loops stop here.
pub const most_steps = 100_000

pub type Matcher {
  // For each order, the positions of its tags, in the order that it would like to fill them.
  options: List<List<Size>>,
  // For each count, the positions of its tags that have movable trees, which few of them do.
  holders: List<List<Size>>,
  // For each order, the last of its choices that it may now be given.
  last_choice: List<Size>,
  // For each tag, any short equal that its count's trees are saved for. No search or trade adds to
  // it.
  saved_for: List<Size?>,
  // For each order, whether its needless substitutes have been taken back.
  is_upgraded: List<Bool>,
  // What failed searches have learned, which saves most of the time on a crowded farm. It's only
  // true until trees are freed or more choices are allowed, so the caller has to reset it then.
  pub dead_ends: DeadEnds,
  // Orders from this position on are claimants, which only look for trees that they had.
  first_claimant: Size,
  // While there are claimants, the cover that each contract was reserved up to each of its choices.
  reserved: List<List<Int>> = [],
}

// For each count, the fewest trees that a search has failed to get from it.
pub type DeadEnds { fewest: List<Int> }

pub fn DeadEnds.new(ledger: Ledger) -> DeadEnds {
  DeadEnds { fewest: List.filled(ledger.free.size, Int.max_value()) }
}

// Make a new Matcher after adding an order to the ledger.
pub fn Matcher.new(ledger: Ledger) -> Matcher { Matcher.with_claimants(ledger, ledger.orders.size) }

fn Matcher.with_claimants(ledger: Ledger, first_claimant: Size) -> Matcher {
  var options = List.filled(ledger.orders.size, List<Size>())
  var holders = List.filled(ledger.free.size, List<Size>())
  for at, tag in ledger.tags {
    is_claim = tag.order >= first_claimant
    if (is_claim and tag.kept == 0) or (not is_claim and tag.survival == 0) { continue }
    options[tag.order].push(at)
    if tag.movable() > 0 or (is_claim and tag.trees > 0) { holders[tag.count].push(at) }
  }

  for edit tags in options { tags.sort_by(at => preference(ledger, ledger.tags[at])) }
  Matcher {
    options,
    holders,
    last_choice: List.filled(ledger.orders.size, 0),
    saved_for: List.filled(ledger.tags.size, none),
    is_upgraded: List.filled(ledger.orders.size, false),
    dead_ends: DeadEnds(ledger),
    first_claimant,
  }
}

// Lower is better. Within one of the buyer's choices, use the trees that are likeliest to survive,
// since fewer are needed, and then the lowest grade. Cut the tallest now and reserve the shortest,
// which leaves the most to sell in the years between.
fn preference(ledger: Ledger, tag: Tag) -> (Int, Int, Int, Int) {
  count = ledger.farm.counts[tag.count]
  is_cut_now = ledger.orders[tag.order].year == ledger.farm.year
  height = if is_cut_now { -count.height.units } else { count.height.units }
  (tag.choice, -tag.survival, -Int(count.grade), height)
}

// Lets these orders be given any of their choices up to `last_choice`, where 0 is the first.
pub fn Matcher.allow(edit self, orders: [Size], last_choice: Size) {
  for order in orders { @last_choice[order] = last_choice }
}

// The last choice that a tag's trees may be replaced from. An order can always be moved to trees
// that it likes as much.
fn Matcher.last_choice_for(self, held: Tag) -> Size { max(held.choice, @last_choice[held.order]) }

// Tags trees for an order until it can expect `target` of them, or no more can be found. Other
// orders may be moved to make room, but none of them loses a tree. If the order ends up short,
// this returns it along with the rivals that its search met, and otherwise an empty list.
pub fn Matcher.fill(edit self, edit ledger: Ledger, order: Size, target: Int) -> List<Size> {
  @take_free(edit ledger, order, target * certain, @last_choice[order])
  var rivals = List<Size>(), has_retried = false, chains_left = most_steps
  while ledger.expected(order) < target and rivals.is_empty() {
    match @find_chain(ledger, order) {
      :chain(_) if chains_left == 0 => rivals = [order]
      :chain(chain) => {
        chains_left -= 1
        @shift(edit ledger, chain, @amounts(ledger, chain, target * certain - ledger.cover[order]))
      }
      :blocked(orders) => {
        // Frail trees that don't add up to a survivor may be just what a rival could be moved to.
        // Trying more than once could go on for minutes, gaining a few trees each time.
        if not has_retried and @free_several(edit ledger, order) {
          has_retried = true
          @dead_ends = DeadEnds(ledger)
        } else {
          rivals = orders
        }
      }
    }
  }

  @trim(edit ledger, order, ledger.expected(order))
  rivals
}

// Frees the trees that an order doesn't need, and returns whether there was more than one. An odd
// tree is so common that searching again for each would slow down a crowded farm.
fn Matcher.free_several(edit self, edit ledger: Ledger, order: Size) -> Bool {
  before = @trees_tagged(ledger, order).sum()
  @trim(edit ledger, order, ledger.expected(order))
  before - @trees_tagged(ledger, order).sum() > 1
}

// Brings an order up to `target` with free trees, and then with those of the `later` orders,
// starting from the last. Together they must have enough, once the `given_up` trees have come off
// their tags. An order that loses trees looks for others.
pub fn Matcher.take_from_later(
  edit self,
  edit ledger: Ledger,
  order: Size,
  target: Int,
  later: [Size],
  given_up: Map<Size, Int> = Map(),
) {
  had = later.map(other => ledger.expected(other))
  for at, trees in given_up {
    ledger.give_way(at, ledger.tags[at].movable() + trees)
    @note_change(ledger, at)
  }

  last_choice = ledger.orders[order].accepts.size - 1
  @take_free(edit ledger, order, target * certain, last_choice, takes_saved: true)
  for other in reverse later { @take_from(edit ledger, order, target * certain, other) }
  if ledger.expected(order) < target { panic("the later orders had enough trees") }

  @trim(edit ledger, order, target)
  @make_up(edit ledger, later, had)
}

// Looks for other trees for each order that can expect fewer than it had.
fn Matcher.make_up(edit self, edit ledger: Ledger, orders: [Size], had: [Int]) {
  for at, order in orders {
    if ledger.expected(order) >= had[at] { continue }
    @dead_ends = DeadEnds(ledger)
    _ = @fill(edit ledger, order, had[at])
  }
}

// Moves another order's trees to this one, the best liked first, until it has this much cover.
fn Matcher.take_from(edit self, edit ledger: Ledger, order: Size, cover: Int, other: Size) {
  for at in copy @options[order] {
    tag = ledger.tags[at]
    missing = cover - ledger.cover[order]
    if missing <= 0 { break }
    theirs = @holders[tag.count].first_where(held => ledger.tags[held].order == other) else continue
    trees = missing.ceil_div(tag.survival)
    ledger.release(theirs, trees)
    ledger.tag_free(at, trees)
    for changed in [theirs, at] { @note_change(ledger, changed) }
  }
}

// Uses free trees to make up an order's shortage, and in place of its least liked substitute, by up
// to `most` trees each. Returns whether its tags changed. They only change for the better, so
// repeating this comes to an end.
pub fn Matcher.improve(
  edit self,
  edit ledger: Ledger,
  order: Size,
  most: Trees = 1_000_000_000,
) -> Bool {
  before = @trees_tagged(ledger, order)
  wanted = ledger.orders[order]
  target = min(wanted.trees, ledger.expected(order) + most)
  @take_free(edit ledger, order, target * certain, wanted.accepts.size - 1)
  expected = ledger.expected(order)
  @trim(edit ledger, order, expected)

  if @options[order].last_where(at => ledger.tags[at].movable() > 0) is some(at)
      and ledger.tags[at].choice > 0 {
    worst = ledger.tags[at]
    @take_free(
      edit ledger,
      order,
      ledger.cover[order] + min(worst.movable(), most) * worst.survival,
      worst.choice - 1,
    )
    @trim(edit ledger, order, expected)
  }

  @trees_tagged(ledger, order) != before
}

fn Matcher.trees_tagged(self, ledger: Ledger, order: Size) -> List<Int> {
  @options[order].map(at => Int(ledger.tags[at].trees))
}

// Tags free trees, the best liked first, until the order has this much cover. Unless it
// `takes_saved`, it leaves those that a short equal is about to have.
fn Matcher.take_free(
  edit self,
  edit ledger: Ledger,
  order: Size,
  cover: Int,
  last_choice: Size,
  takes_saved: Bool = false,
) {
  for at in copy @options[order] {
    tag = ledger.tags[at]
    missing = cover - ledger.cover[order]
    if missing <= 0 or tag.choice > last_choice { break }
    if ledger.free[tag.count] == 0 or (not takes_saved and @is_spoken_for(ledger, at)) { continue }
    ledger.tag_free(at, missing.ceil_div(tag.survival))
    @note_change(ledger, at)
  }
}

// Frees every tree that the order doesn't need in order to expect `kept`, its least liked first.
pub fn Matcher.trim(edit self, edit ledger: Ledger, order: Size, kept: Int) {
  for at in reverse copy @options[order] {
    tag = ledger.tags[at]
    if tag.movable() > 0 {
      ledger.release(at, (ledger.cover[order] - kept * certain) / tag.survival)
      @note_change(ledger, at)
    }
  }
}

// Call this after changing a tag.
fn Matcher.note_change(edit self, ledger: Ledger, at: Size) {
  tag = ledger.tags[at]
  @dead_ends.fewest[tag.count] = Int.max_value()  // A search has to meet the count's new holders.
  if @movable(tag) > 0 {
    _ = @holders[tag.count].push_unique(at)
  } else {
    @holders[tag.count].retain(other => other != at)
  }
}
