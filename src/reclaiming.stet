// Contracts are reserved their trees as if there were no requests, so they may take some that are
// tagged for one. A request reclaims those with a chain that moves the contract to other trees.
//
// What matters here is how many tags stay on. So each of a request's trees counts as one, whatever
// its losses, and a request only moves among the trees that it had.
part of matching

// A request's options are the tags that it had, and it may give any of their trees.
pub fn draft_for_reclaiming(take ledger: Ledger) -> Draft {
  first_claimant = ledger.promised.size
  Draft.indexed_by(
    ledger,
    tag => if tag.order >= first_claimant { tag.kept > 0 } else { tag.survival > 0 },
    has_trees_to_give(first_claimant, _),
  )
}

fn has_trees_to_give(first_claimant: Size, tag: Tag) -> Bool {
  if tag.order >= first_claimant { tag.trees > 0 } else { tag.movable() > 0 }
}

// For each contract, the cover that it has now up to each of its choices.
pub fn reserved_cover(draft: Draft) -> List<List<Int>> {
  List.filled_by(draft.ledger.promised.size, order => {
    List.filled_by(
      draft.ledger.orders[order].accepts.size,
      choice => cover_up_to(draft, order, choice),
    )
  })
}

// A Matcher in which the orders that aren't confirmed yet reclaim the trees that they're owed.
pub fn Matcher.for_reclaiming(
  draft: Draft,
  allowance: read Allowance,
  reserved: [List<Int>],
) -> Matcher {
  from allowance

  Matcher {
    allowance,
    dead_ends: DeadEnds(draft),
    first_claimant: reserved.size,
    reserved: copy reserved,
  }
}

fn cover_up_to(draft: Draft, order: Size, choice: Size) -> Int {
  draft.options[order].sum(at => {
    tag = draft.tag(at)
    if tag.choice <= choice { tag.trees * tag.survival } else { 0 }
  })
}

// How many of a contract's trees may be replaced from a worse choice. One claimant's chain can give
// it a better choice than it was reserved, and that mustn't stand in the way of the next.
fn Matcher.trees_above(self, draft: Draft, held: Tag, worse: Size) -> Int {
  var trees: Int = held.trees
  for choice in held.choice..worse {
    gained = cover_up_to(draft, held.order, choice) - @reserved[held.order][choice]
    trees = min(trees, gained / held.survival)
  }

  trees
}

// The worst choice that this many of a contract's trees may be replaced from.
fn Matcher.last_choice_back(self, draft: Draft, held: Tag, trees: Int) -> Size {
  var choice = held.choice
  while choice + 1 < @reserved[held.order].size and @trees_above(draft, held, choice + 1) >= trees {
    choice += 1
  }

  choice
}

fn Matcher.is_claimant(self, order: Size) -> Bool { order >= @first_claimant }

// The trees that a chain may take from a tag.
fn Matcher.movable(self, tag: Tag) -> Trees {
  if @is_claimant(tag.order) { tag.trees } else { tag.movable() }
}

// The trees that a chain may add to a tag.
fn Matcher.room(self, tag: Tag) -> Int {
  if @is_claimant(tag.order) { tag.owed() } else { Int.max_value() }
}

// What one of a tag's trees counts for, in billionths.
fn Matcher.worth(self, tag: Tag) -> growth.Survival {
  if @is_claimant(tag.order) { certain } else { tag.survival }
}

// All the trees that a claimant had.
pub fn trees_claimed(draft: Draft, order: Size) -> Int {
  draft.options[order].sum(at => Int(draft.tag(at).kept))
}

// Gives a claimant its trees back until it has `target` of them. If it ends up with fewer, this
// returns it along with the rivals that its search met, and otherwise an empty list.
pub fn Matcher.reclaim(edit self, edit draft: Draft, order: Size, target: Int) -> List<Size> {
  var missing = target - draft.trees_tagged(order).sum()
  for at in copy draft.options[order] {
    tag = draft.tag(at)
    trees = min(missing, min(tag.owed(), draft.ledger.free[tag.count]))
    if trees <= 0 { continue }
    draft.tag_free(at, trees)
    missing -= trees
  }

  for _ in 0..most_steps {
    if missing <= 0 { return [] }
    match @find_chain(draft, order, any_choice) {
      :chain(chain) => {
        wanted = min(missing, @capacity(draft, chain))
        @shift(edit draft, chain, @amounts(draft, chain, wanted * certain))
        missing = target - draft.trees_tagged(order).sum()
      }
      :blocked(rivals) => return rivals
    }
  }

  [order]
}

// Has a claimant give up its worst choices in place of better ones, where the contracts can do as
// well with no more of those trees.
pub fn Matcher.reclaim_better(edit self, edit draft: Draft, order: Size) {
  options = copy draft.options[order]
  for at in reverse options {
    worse = draft.tag(at)
    best_owed = options.first_where(other => draft.tag(other).owed() > 0) else return
    if worse.trees == 0 or draft.tag(best_owed).choice >= worse.choice { continue }

    draft.give_way(at, worse.trees)
    @dead_ends = DeadEnds(draft)
    for _ in 0..most_steps {
      :chain(chain) = @find_chain(draft, order, worse.choice - 1) else break
      trees = @amounts(draft, chain, @capacity(draft, chain) * certain)
      if trees[0] > trees[chain.size - 1] { break }
      @shift(edit draft, chain, trees)
    }

    draft.tag_free(at, worse.trees)
  }
}

// Frees all of these claimants' trees, so that they can be reclaimed in another order.
pub fn Matcher.let_go(edit self, edit draft: Draft, orders: [Size]) {
  for at in orders.flat_map(order => draft.options[order]) {
    draft.give_way(at, draft.tag(at).trees)
  }

  @dead_ends = DeadEnds(draft)
}
