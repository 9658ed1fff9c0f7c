// Which trees are tagged for which order. Every change to a tag goes through the Ledger, so the
// farm's rules hold however cleverly, or badly, the rest of the program chooses the trees.
import ./farm { Count, Farm, Order, Trees }
import ./growth { Survival, certain }
import ./rules

// Trees from one count that are set aside for one order.
pub data Tag {
  count: Size,  // a position in the farm's counts
  order: Size,  // a position in the ledger's orders
  choice: Size,  // a position in the order's `accepts`, so 0 unless the trees are a substitute
  survival: Survival,  // each tree's chance of lasting until the order's year
  trees: Trees,
}

pub type Ledger {
  pub readonly farm: Farm,
  pub readonly orders: List<Order>,
  // There's a tag, empty at first, for each order and each count that could go to it.
  pub readonly tags: List<Tag>,
  // For each count, the trees that have no tag.
  pub readonly free: List<Trees>,
  // For each order, how many of its tagged trees should survive, in billionths of a tree.
  pub readonly cover: List<Int>,
  // For each order that has been confirmed, the trees that it can count on. These never fall.
  pub readonly promised: List<Trees>,
}
  claim @free.size == @farm.counts.size, @cover.size == @orders.size, @promised.size <= @orders.size
  claim every tag in @tags { rules.is_proper(tag, @farm, @orders) }
  claim every count in 0..@free.size {
    rules.trees_tagged(@tags, count) + @free[count] == @farm.counts[count].trees
  }
  claim every order in 0..@cover.size { @cover[order] == rules.survivors(@tags, order) }
  claim every order in 0..@promised.size {
    @promised[order] * certain <= @cover[order] and @promised[order] <= @orders[order].trees
  }

pub fn Ledger.new(farm: Farm) -> Ledger {
  free = farm.counts.map(count => count.trees)
  Ledger { farm, orders: [], tags: [], free, cover: [], promised: [] }
}

// Adds an order, with an empty tag for each count that its buyer accepts and that's for sale.
pub fn Ledger.add_order(edit self, order: Order) {
  require order.year >= @farm.year

  position = @orders.size
  @orders.push(order)
  @cover.push(0)
  for at, count in @farm.counts {
    choice = growth.best_choice(order, count, @farm.year) else continue
    survival = growth.survival_after(count, order.year - @farm.year)
    if survival == 0 or @farm.is_cut_your_own(count.field) { continue }
    @tags.push(Tag { count: at, order: position, choice, survival, trees: 0 })
  }
}

// The whole trees that should survive, of those tagged for an order.
pub fn Ledger.expected(self, order: Size) -> Int { @cover[order] / certain }

pub fn Ledger.is_short(self, order: Size) -> Bool { @expected(order) < @orders[order].trees }

// Adds up to `most` trees to a tag, as far as its count has trees free.
pub fn Ledger.tag_free(edit self, at: Size, most: Size) {
  tag = @tags[at]
  trees = min(most, @free[tag.count])
  @tags[at].trees += trees
  @free[tag.count] -= trees
  @cover[tag.order] += trees * tag.survival
}

// Frees up to `most` of a tag's trees, but none that its order needs for a promise.
pub fn Ledger.release(edit self, at: Size, most: Size) {
  tag = @tags[at]
  promised = if tag.order < @promised.size { @promised[tag.order] } else { 0 }
  spare = (@cover[tag.order] - promised * certain) / tag.survival
  trees = min(most, min(tag.trees, spare))
  @tags[at].trees -= trees
  @free[tag.count] += trees
  @cover[tag.order] -= trees * tag.survival
}

// Trees that go from one tag to another on the same count.
pub data Transfer { from: Size, to: Size, trees: Trees }

// Makes two transfers between two orders at once. If either order would lose by it, this changes
// nothing and returns false.
pub fn Ledger.swap(edit self, there: Transfer, back: Transfer) -> Bool {
  require @can_transfer(there), @can_transfer(back)
  require @tags[there.from].order == @tags[back.to].order,
    @tags[there.to].order == @tags[back.from].order

  sender_gain = back.trees * @tags[back.to].survival - there.trees * @tags[there.from].survival
  receiver_gain = there.trees * @tags[there.to].survival - back.trees * @tags[back.from].survival
  if sender_gain < 0 or receiver_gain < 0 { return false }

  @cover[@tags[there.from].order] += sender_gain
  @cover[@tags[there.to].order] += receiver_gain
  @tags[there.from].trees -= there.trees
  @tags[there.to].trees += there.trees
  @tags[back.from].trees -= back.trees
  @tags[back.to].trees += back.trees
  true
}

pub fn Ledger.can_transfer(self, transfer: Transfer) -> Bool {
  from = @tags[transfer.from]
  from.count == @tags[transfer.to].count and transfer.trees <= from.trees
}

// Promises each order the trees that it can now expect. Its tags may still move to other trees
// afterward, but they always cover the promise.
pub fn Ledger.confirm(edit self) {
  @promised = List.filled_by(@orders.size, order => min(@orders[order].trees, @expected(order)))
}
