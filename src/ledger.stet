// Which trees are tagged for which order. Every change to a tag goes through the Ledger, so the
// farm's rules hold however cleverly, or badly, the rest of the program chooses the trees.
import ./farm { Count, Farm, Order, Trees }
import ./growth { Survival, certain }
import ./rules

// Like a Survival, this takes 32 bits, since a search spends much of its time waiting to read tags.
pub type Kept = u32 where it <= 1_000_000_000

// Trees from one count that are set aside for one order.
pub data Tag {
  count: Size,  // a position in the farm's counts
  order: Size,  // a position in the ledger's orders
  choice: Size,  // a position in the order's `accepts`, so 0 unless the trees are a substitute
  survival: Survival,  // each tree's chance of lasting until the order's year
  trees: Trees,
  // The trees that already had this tag, and may keep it. There are fewer `trees` than this only if
  // a request has given way to a contract.
  kept: Kept = 0,
}

// The trees that the crew hasn't tagged yet, which the planner may still move.
pub fn Tag.movable(self) -> Trees { max(0, @trees - @kept) }

pub fn Tag.still_kept(self) -> Trees { min(@trees, @kept) }

// The kept trees that a contract has taken.
pub fn Tag.owed(self) -> Trees { max(0, @kept - @trees) }

// What some of a tag's trees add to its order's cover from its first choice.
fn Tag.first_cover_of(self, trees: Int) -> Int {
  if @choice == 0 { trees * @survival } else { 0 }
}

// A cap on the trees to move. It's far more than a count holds if few of them would survive.
pub type Most = Int where it >= 0

pub type Ledger {
  pub readonly farm: Farm,
  pub readonly orders: List<Order>,
  // There's a tag, empty at first, for each order and each count that could go to it.
  pub readonly tags: List<Tag>,
  // For each order, the trees that were tagged for it already and may stay so, by count.
  pub readonly kept: List<Map<Size, Trees>>,
  // For each order, whether it's a request whose customer is on hold.
  pub readonly on_hold: List<Bool>,
  // For each count, the trees that have no tag.
  pub readonly free: List<Trees>,
  // For each order, how many of its tagged trees should survive, in billionths of a tree.
  pub readonly cover: List<Int>,
  // For each order that has been confirmed, the trees that it can count on. These never fall.
  pub readonly promised: List<Trees>,
  // For each order, the part of its cover that's from its first choice.
  pub readonly first_cover: List<Int>,
  // For each order, the trees of its first choice that it can count on. These never fall either.
  pub readonly first_promised: List<Int>,
}
  claim @free.size == @farm.counts.size, @cover.size == @orders.size, @promised.size <= @orders.size
  claim every tag in @tags { rules.is_proper(tag, @farm, @orders) }
  claim every count in 0..@free.size {
    rules.trees_tagged(@tags, count) + @free[count] == @farm.counts[count].trees
  }
  claim every order in 0..@cover.size { @cover[order] == rules.survivors(@tags, order) }
  claim every order in 0..@promised.size {
    @promised[order] * certain <= @cover[order] and @promised[order] <= @orders[order].trees
  }
  claim @first_cover.size == @orders.size, @first_promised.size == @orders.size
  claim every order in 0..@orders.size {
    @first_cover[order] == rules.first_choice_survivors(@tags, order)
      and @first_promised[order] * certain <= @first_cover[order]
  }
  claim @on_hold.size == @orders.size
  claim every order, is_held in @on_hold { is_held == rules.is_on_hold(@farm, @orders, order) }
  claim every tag in @tags {
    if @on_hold[tag.order] { tag.trees <= tag.kept }
  }
  claim @kept.size == @orders.size
  claim every tag in @tags {
    if tag.order < @farm.contracts.size { tag.trees >= tag.kept }
  }
  claim every order in 0..@orders.size {
    every count: Size {
      rules.kept_on(@tags, order, count)
        == if rules.can_have(@farm, @orders[order], count) {
          @kept[order].get(count) else 0
        } else {
          0
        }
    }
  }

pub fn Ledger.new(farm: Farm) -> Ledger {
  free = farm.counts.map(count => count.trees)
  Ledger {
    farm,
    orders: [],
    tags: [],
    kept: [],
    on_hold: [],
    free,
    cover: [],
    promised: [],
    first_cover: [],
    first_promised: [],
  }
}

// The farm's contracts are added first, and all the orders after them are requests.
pub fn Ledger.is_contract(self, order: Size) -> Bool { order < @farm.contracts.size }

// Whether an order has been promised its trees. The contracts are, by the time a request is added.
pub fn Ledger.is_confirmed(self, order: Size) -> Bool { order < @promised.size }

// Adds an order, with a tag for each count that its buyer accepts and that's for sale. Each starts
// with the trees that the order has `kept` on that count, as far as they're free.
pub fn Ledger.add_order(edit self, order: Order, kept: Map<Size, Trees> = Map()) {
  require order.year >= @farm.year

  position = @orders.size
  is_contract = @is_contract(position)
  @orders.push(order)
  @kept.push(kept)
  @on_hold.push(not is_contract and @farm.is_on_hold(order.customer))
  @cover.push(0)
  @first_cover.push(0)
  @first_promised.push(0)
  for at, count in @farm.counts {
    invariant every other in 0..position {
      every place: Size {
        rules.kept_on(@tags, other, place) == rules.kept_on(old @tags, other, place)
      }
    }

    invariant every place: Size {
      rules.kept_on(@tags, position, place)
        == if place < at and rules.can_have(@farm, order, place) {
          kept.get(place) else 0
        } else {
          0
        }
    }

    choice = growth.best_choice(order, count, @farm.year) else continue
    survival = growth.survival_after(count, order.year - @farm.year)
    had = kept.get(at) else 0
    if (survival == 0 and had == 0) or @farm.is_cut_your_own(count.field) { continue }
    trees = min(had, @free[at])
    if trees < had and is_contract { panic("the tags fit their counts") }

    tag = Tag { count: at, order: position, choice, survival, trees, kept: Kept(had) }
    @tags.push(tag)
    @free[at] -= trees
    @cover[position] += trees * survival
    @first_cover[position] += tag.first_cover_of(trees)
  }
}

// The whole trees that should survive, of those tagged for an order.
pub fn Ledger.expected(self, order: Size) -> Int { @cover[order] / certain }

pub fn Ledger.has_tagged_requests(self) -> Bool {
  @kept[@farm.contracts.size..].any(kept => not kept.is_empty())
}

pub fn Ledger.is_short(self, order: Size) -> Bool { @expected(order) < @orders[order].trees }

// Adds up to `most` trees to a tag, as far as its count has trees free. A request on hold only gets
// back those that it's owed.
pub fn Ledger.tag_free(edit self, at: Size, most: Most) {
  tag = @tags[at]
  var trees = min(most, @free[tag.count])
  if @on_hold[tag.order] { trees = min(trees, tag.owed()) }
  @tags[at].trees += trees
  @free[tag.count] -= trees
  @cover[tag.order] += trees * tag.survival
  @first_cover[tag.order] += tag.first_cover_of(trees)
}

// The cover that a tag's order can do without, if it's taken from that tag and not replaced.
pub fn Ledger.spare_cover(self, tag: Tag) -> Int {
  promised = if @is_confirmed(tag.order) { @promised[tag.order] } else { 0 }
  spare = @cover[tag.order] - promised * certain
  if tag.choice == 0 { min(spare, @spare_first_cover(tag.order)) } else { spare }
}

// The part of that which is only a fraction of a survivor, so that the order would expect no fewer.
pub fn Ledger.spare_fraction(self, tag: Tag) -> Int {
  min(@cover[tag.order] % certain, @spare_cover(tag))
}

fn Ledger.spare_first_cover(self, order: Size) -> Int {
  @first_cover[order] - @first_promised[order] * certain
}

// Frees up to `most` of a tag's trees, but none that are kept or that its order needs for a
// promise.
pub fn Ledger.release(edit self, at: Size, most: Most) {
  @untag(at, min(most, @tags[at].movable()))
}

// Frees up to `most` of a request's trees for a contract, even if they're kept.
pub fn Ledger.give_way(edit self, at: Size, most: Most) {
  require not @is_contract(@tags[at].order)

  @untag(at, most)
}

fn Ledger.untag(edit self, at: Size, most: Most) {
  proved require at < @tags.size
  proved require not @is_contract(@tags[at].order) or most <= @tags[at].movable()

  tag = @tags[at]
  var trees = min(most, tag.trees)
  if tag.survival > 0 { trees = min(trees, @spare_cover(tag) / tag.survival) }
  @tags[at].trees -= trees
  @free[tag.count] += trees
  @cover[tag.order] -= trees * tag.survival
  @first_cover[tag.order] -= tag.first_cover_of(trees)
}

// Trees that go from one tag to another on the same count.
pub data Transfer { from: Size, to: Size, trees: Trees }

// Makes two transfers between two orders at once. If either order would lose by it, or be moved off
// a first choice that it was promised, this changes nothing and returns false.
pub fn Ledger.swap(edit self, there: Transfer, back: Transfer) -> Bool {
  require @can_transfer(there), @can_transfer(back), there.from != back.from
  require @tags[there.from].order == @tags[back.to].order,
    @tags[there.to].order == @tags[back.from].order

  sender = @tags[there.from].order
  receiver = @tags[there.to].order
  sender_gain = back.trees * @tags[back.to].survival - there.trees * @tags[there.from].survival
  receiver_gain = there.trees * @tags[there.to].survival - back.trees * @tags[back.from].survival
  if sender_gain < 0 or receiver_gain < 0 { return false }

  sender_first_gain =
    @tags[back.to].first_cover_of(back.trees) - @tags[there.from].first_cover_of(there.trees)
  receiver_first_gain =
    @tags[there.to].first_cover_of(there.trees) - @tags[back.from].first_cover_of(back.trees)
  if sender_first_gain < 0 and @first_promised[sender] > 0 { return false }
  if receiver_first_gain < 0 and @first_promised[receiver] > 0 { return false }

  @cover[sender] += sender_gain
  @cover[receiver] += receiver_gain
  @first_cover[sender] += sender_first_gain
  @first_cover[receiver] += receiver_first_gain
  @tags[there.from].trees -= there.trees
  @tags[there.to].trees += there.trees
  @tags[back.from].trees -= back.trees
  @tags[back.to].trees += back.trees
  true
}

pub fn Ledger.can_transfer(self, transfer: Transfer) -> Bool {
  from = @tags[transfer.from]
  to = @tags[transfer.to]
  from.count == to.count and transfer.trees <= from.movable() and not @on_hold[to.order]
}

// Frees the movable trees of the tags at these positions, and then gives each in turn its new
// number of them, as far as its count has them. If that would break a promise, this changes nothing
// and returns false.
pub fn Ledger.retag(edit self, wanted: Map<Size, Int>) -> Bool {
  claim result or identical(self, old self)

  // The draft has no promises, as they needn't be kept along the way.
  var draft = Ledger { ..self, promised: [], first_promised: List.filled(@orders.size, 0) }
  for at, _ in wanted { draft.release(at, draft.tags[at].trees) }
  for at, trees in wanted { draft.tag_free(at, trees) }
  for order, trees in @promised {
    if draft.cover[order] < trees * certain { return false }
  }

  for order, trees in @first_promised {
    if draft.first_cover[order] < trees * certain { return false }
  }

  @tags = draft.tags
  @free = draft.free
  @cover = draft.cover
  @first_cover = draft.first_cover
  true
}

// Promises each order the trees that it can now expect. Its tags may still move to other trees
// afterward, but they always cover the promise.
pub fn Ledger.confirm(edit self) {
  @promised = List.filled_by(@orders.size, order => min(@orders[order].trees, @expected(order)))

  // One tree is left out, since a move among substitutes can round up and make that one needless.
  @first_promised = List.filled_by(
    @orders.size,
    order => max(@first_promised[order], @first_cover[order] / certain - 1),
  )
}
