// A plan that's being worked on: a ledger, with its tags indexed by order and by count. The planner
// can only change the ledger through a Draft's methods, so the indexes are never out of date.
import ./growth { certain }
import ./ledger { Ledger, Most, Tag, Transfer }

// One step can free the few trees that the next one uses, and that can go on until a whole count
// has changed hands. With millions of trees it would take minutes, so such loops stop here.
pub const most_steps = 100_000

pub type Draft {
  pub readonly ledger: Ledger,
  // For each order, the positions of the tags that it may fill, the best liked first.
  pub readonly options: List<List<Size>>,
  // For each count, the positions of the tags that have trees to give, which few of them do.
  pub readonly holders: List<List<Size>>,
  // For each count, how often its tags have been edited.
  pub readonly edits: List<Int>,
  is_holder: fn(Ledger, Tag) -> Bool,
}

// An order may fill any tag whose trees could survive, and give any trees that aren't kept.
pub fn Draft.new(take ledger: Ledger) -> Draft {
  Draft.indexed_by(ledger, tag => tag.survival > 0, has_movable_trees)
}

fn has_movable_trees(_ledger: Ledger, tag: Tag) -> Bool { tag.movable() > 0 }

pub fn Draft.indexed_by(
  take ledger: Ledger,
  is_option: fn(Tag) -> Bool,
  take is_holder: fn(Ledger, Tag) -> Bool,
) -> Draft {
  var options = List.filled(ledger.orders.size, List<Size>())
  var holders = List.filled(ledger.free.size, List<Size>())
  for at, tag in ledger.tags {
    if not is_option(tag) { continue }
    options[tag.order].push(at)
    if is_holder(ledger, tag) { holders[tag.count].push(at) }
  }

  for edit tags in options { tags.sort_by(at => preference(ledger, ledger.tags[at])) }
  edits = List.filled(ledger.free.size, 0)
  Draft { ledger, options, holders, edits, is_holder }
}

// Lower is better. Within one of the buyer's choices, use the trees that are likeliest to survive,
// since fewer are needed, and then the lowest grade. Cut the tallest now and reserve the shortest,
// which leaves the most to sell in the years between.
fn preference(ledger: Ledger, tag: Tag) -> (Int, Int, Int, Int) {
  count = ledger.farm.counts[tag.count]
  is_cut_now = ledger.orders[tag.order].year == ledger.farm.year
  height = if is_cut_now { -count.height.units } else { count.height.units }
  (tag.choice, -tag.survival, -Int(count.grade), height)
}

pub fn Draft.tag(self, at: Size) -> Tag { @ledger.tags[at] }

// The options of an order's first choice.
pub fn Draft.first_options(self, order: Size) -> List<Size> {
  @options[order].filter(at => @tag(at).choice == 0)
}

// The trees that an order has on each of its options.
pub fn Draft.trees_tagged(self, order: Size) -> List<Int> {
  @options[order].map(at => Int(@tag(at).trees))
}

// Frees every tree that an order doesn't need in order to expect `number`, its least liked first.
pub fn Draft.trim(edit self, order: Size, number: Int) {
  for option in reverse 0..@options[order].size {
    at = @options[order][option]
    tag = @tag(at)
    if tag.movable() == 0 { continue }

    // There's usually nothing to free. It still counts as an edit, as releasing no trees would.
    spare = (@ledger.cover[order] - number * certain) / tag.survival
    if spare == 0 { @edits[tag.count] += 1 } else { @release(at, spare) }
  }
}

// The rest are the Ledger's edits, which ledger.stet describes.
pub fn Draft.tag_free(edit self, at: Size, most: Most) {
  @ledger.tag_free(at, most)
  @reindex(at)
}

pub fn Draft.release(edit self, at: Size, most: Most) {
  @ledger.release(at, most)
  @reindex(at)
}

pub fn Draft.give_way(edit self, at: Size, most: Most) {
  @ledger.give_way(at, most)
  @reindex(at)
}

pub fn Draft.swap(edit self, there: Transfer, back: Transfer) -> Bool {
  is_swapped = @ledger.swap(there, back)
  for at in [there.from, there.to, back.from, back.to] { @reindex(at) }
  is_swapped
}

pub fn Draft.retag(edit self, wanted: Map<Size, Int>) -> Bool {
  claim result or identical(@ledger, old @ledger)

  if not @ledger.retag(wanted) { return false }
  for at, _ in wanted { @reindex(at) }
  true
}

fn Draft.reindex(edit self, at: Size) {
  tag = @tag(at)
  @edits[tag.count] += 1
  if @is_holder(@ledger, tag) {
    _ = @holders[tag.count].push_unique(at)
  } else {
    @holders[tag.count].retain(other => other != at)
  }
}
