// Contracts are reserved their trees as if there were no requests, so they may take some that are
// tagged for one. A request reclaims those with a chain that moves the contract to other trees.
//
// What matters here is how many tags stay on. So each of a request's trees counts as one, whatever
// its losses, and a request only moves among the trees that it had.
part of matching

// A Matcher in which the orders that aren't confirmed yet reclaim the trees that they're owed.
pub fn Matcher.for_reclaiming(ledger: Ledger) -> Matcher {
  var matcher = Matcher.with_claimants(ledger, ledger.promised.size)
  for order in ledger.promised.size..ledger.orders.size {
    matcher.last_choice[order] = ledger.orders[order].accepts.size - 1
  }

  matcher.reserved = List.filled_by(ledger.promised.size, order => {
    List.filled_by(
      ledger.orders[order].accepts.size,
      choice => matcher.cover_up_to(ledger, order, choice),
    )
  })

  matcher
}

fn Matcher.cover_up_to(self, ledger: Ledger, order: Size, choice: Size) -> Int {
  @options[order].sum(at => {
    tag = ledger.tags[at]
    if tag.choice <= choice { tag.trees * tag.survival } else { 0 }
  })
}

// How many of a contract's trees may be replaced from a worse choice. One claimant's chain can give
// it a better choice than it was reserved, and that mustn't stand in the way of the next.
fn Matcher.trees_above(self, ledger: Ledger, held: Tag, worse: Size) -> Int {
  var trees: Int = held.trees
  for choice in held.choice..worse {
    gained = @cover_up_to(ledger, held.order, choice) - @reserved[held.order][choice]
    trees = min(trees, gained / held.survival)
  }

  trees
}

// The worst choice that this many of a contract's trees may be replaced from.
fn Matcher.last_choice_back(self, ledger: Ledger, held: Tag, trees: Int) -> Size {
  var choice = held.choice
  while choice + 1 < @reserved[held.order].size
      and @trees_above(ledger, held, choice + 1) >= trees {
    choice += 1
  }

  choice
}

fn Matcher.is_claimant(self, order: Size) -> Bool { order >= @first_claimant }

// The trees that a chain may take from a tag.
fn Matcher.movable(self, tag: Tag) -> Trees {
  if @is_claimant(tag.order) { tag.trees } else { tag.movable() }
}

// The trees that a chain may add to a tag.
fn Matcher.room(self, tag: Tag) -> Int {
  if @is_claimant(tag.order) { tag.owed() } else { Int.max_value() }
}

// What one of a tag's trees counts for, in billionths.
fn Matcher.worth(self, tag: Tag) -> growth.Survival {
  if @is_claimant(tag.order) { certain } else { tag.survival }
}

// All the trees that a claimant had.
pub fn Matcher.trees_claimed(self, ledger: Ledger, order: Size) -> Int {
  @options[order].sum(at => Int(ledger.tags[at].kept))
}

// Gives a claimant its trees back until it has `target` of them. If it ends up with fewer, this
// returns it along with the rivals that its search met, and otherwise an empty list.
pub fn Matcher.reclaim(edit self, edit ledger: Ledger, order: Size, target: Int) -> List<Size> {
  var missing = target - @trees_tagged(ledger, order).sum()
  for at in copy @options[order] {
    tag = ledger.tags[at]
    trees = min(missing, min(tag.owed(), ledger.free[tag.count]))
    if trees <= 0 { continue }
    ledger.tag_free(at, trees)
    @note_change(ledger, at)
    missing -= trees
  }

  for _ in 0..most_steps {
    if missing <= 0 { return [] }
    match @find_chain(ledger, order) {
      :chain(chain) => {
        wanted = min(missing, @capacity(ledger, chain))
        @shift(edit ledger, chain, @amounts(ledger, chain, wanted * certain))
        missing = target - @trees_tagged(ledger, order).sum()
      }
      :blocked(rivals) => return rivals
    }
  }

  [order]
}

// Has a claimant give up its worst choices in place of better ones, where the contracts can do as
// well with no more of those trees.
pub fn Matcher.reclaim_better(edit self, edit ledger: Ledger, order: Size) {
  options = copy @options[order]
  for at in reverse options {
    worse = ledger.tags[at]
    best_owed = options.first_where(other => ledger.tags[other].owed() > 0) else return
    if worse.trees == 0 or ledger.tags[best_owed].choice >= worse.choice { continue }

    ledger.give_way(at, worse.trees)
    @note_change(ledger, at)
    @last_choice[order] = worse.choice - 1
    @dead_ends = DeadEnds(ledger)
    for _ in 0..most_steps {
      :chain(chain) = @find_chain(ledger, order) else break
      trees = @amounts(ledger, chain, @capacity(ledger, chain) * certain)
      if trees[0] > trees[chain.size - 1] { break }
      @shift(edit ledger, chain, trees)
    }

    @last_choice[order] = 0
    ledger.tag_free(at, worse.trees)
    @note_change(ledger, at)
  }
}

// Frees all of these claimants' trees, so that they can be reclaimed in another order.
pub fn Matcher.let_go(edit self, edit ledger: Ledger, orders: [Size]) {
  for at in orders.flat_map(order => @options[order]) {
    ledger.give_way(at, ledger.tags[at].trees)
    @note_change(ledger, at)
  }

  @dead_ends = DeadEnds(ledger)
}

// A count's free trees, and those that requests have been given and could give up.
pub fn Matcher.loose_trees(self, ledger: Ledger, count: Size) -> Int {
  ledger.free[count] + @requests_on(ledger, count).sum(at => Int(ledger.tags[at].movable()))
}

// Gives a tag back some loose trees. Its order then frees any that it had in their place.
pub fn Matcher.give_back(edit self, edit ledger: Ledger, at: Size, trees: Int) {
  order = ledger.tags[at].order
  @take_loose(edit ledger, at, trees)
  @trim(edit ledger, order, min(ledger.expected(order), ledger.orders[order].trees))
}

// Moves a contract off `least` to `most` of a count's trees, to `loose` ones that it likes as much.
// Unlike a chain, this can add up trees from several counts. Returns whether it freed any.
pub fn Matcher.step_aside(
  edit self,
  edit ledger: Ledger,
  count: Size,
  least: Int,
  most: Int,
  loose: [Int],
) -> Bool {
  claim result or identical(ledger, old ledger)

  for at in copy @holders[count] {
    held = ledger.tags[at]
    if held.order >= ledger.farm.contracts.size { continue }
    as_good = @options[held.order].filter(
      other => ledger.tags[other].choice <= held.choice and loose[ledger.tags[other].count] > 0
    )
    on_offer =
      as_good.sum(other => i128(loose[ledger.tags[other].count]) * ledger.tags[other].survival)
    trees = Int(min(on_offer / held.survival, i128(min(most, held.movable()))))
    if trees < least { continue }

    expected = ledger.expected(held.order)
    cover = ledger.cover[held.order] + trees * held.survival
    @take_free(edit ledger, held.order, cover, held.choice)
    for other in as_good {
      missing = max(0, cover - ledger.cover[held.order])
      @take_loose(edit ledger, other, missing.ceil_div(ledger.tags[other].survival))
    }

    ledger.release(at, trees)
    @note_change(ledger, at)
    @trim(edit ledger, held.order, expected)
    return true
  }

  false
}

// Adds up to this many trees to a tag: free ones, and then those that requests could give up.
fn Matcher.take_loose(edit self, edit ledger: Ledger, at: Size, most: Int) {
  count = ledger.tags[at].count
  for theirs in reverse @requests_on(ledger, count) {
    ledger.release(theirs, max(0, most - ledger.free[count]))
    @note_change(ledger, theirs)
  }

  ledger.tag_free(at, most)
  @note_change(ledger, at)
}

fn Matcher.requests_on(self, ledger: Ledger, count: Size) -> List<Size> {
  @holders[count].filter(at => ledger.tags[at].order >= ledger.farm.contracts.size)
}
