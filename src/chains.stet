// Makes room for an order whose trees are all taken. An order that holds some of them moves to
// other trees that it accepts, whose holder may move in turn, until one reaches free trees. This is
// an augmenting path, except that a move to trees with other losses changes how many are needed.
import ./draft { Draft }
import ./farm { Trees }
import ./growth { Survival }
import ./ledger { Ledger, Tag }

// What a chain may do. An Allowance has the terms for finding an order new trees, and
// reclaiming_terms.stet has those for getting a request's old ones back.
pub trait Terms {
  // What one of a tag's trees counts for, in billionths. An order that's moved keeps its total.
  worth(self, ledger: Ledger, tag: Tag) -> Survival

  // How much of that total a tag's order has to spare, and needn't replace.
  slack(self, ledger: Ledger, held: Tag) -> Int

  // Whether a chain may move an order onto a tag at all, and how many trees it may add.
  is_open(self, tag: Tag) -> Bool
  room(self, ledger: Ledger, tag: Tag) -> Int

  // The trees that a chain may take from a tag, and how they're freed.
  available(self, ledger: Ledger, held: Tag) -> Trees
  free(self, edit draft: Draft, at: Size, trees: Int)

  // The last choice that this many of a tag's trees may be replaced from, given whether it's the
  // search's first move of that order.
  last_choice_instead(self, draft: Draft, held: Tag, trees: Int, is_first_move: Bool) -> Size

  // How many of a tag's trees may be replaced from one of those choices.
  replaceable(self, draft: Draft, held: Tag, choice: Size) -> Int
}

// Finds chains on the same terms, one after another. It remembers where its searches have failed,
// which saves most of the time on a crowded farm. Trees that other code frees could open those dead
// ends, so each run of searches has a Finder of its own.
pub type Finder<T: Terms> {
  pub readonly terms: read T,
  // For each count, the fewest trees that a search has failed to get from it.
  fewest: List<Int>,
  // For each count, the draft's edits at that time. Another edit may bring holders that can move.
  as_of: List<Int>,
}

pub fn Finder.new(terms: read T, draft: Draft) -> Finder<T> {
  from terms

  Finder { terms, fewest: List.filled(draft.edits.size, Int.max_value()), as_of: draft.edits }
}

fn Finder.dead_end(self, draft: Draft, count: Size) -> Int {
  if @as_of[count] == draft.edits[count] { @fewest[count] } else { Int.max_value() }
}

// What a Finder knew at one time.
pub type DeadEnds { fewest: List<Int> }

pub fn Finder.dead_ends(self, draft: Draft) -> DeadEnds {
  DeadEnds { fewest: List.filled_by(@fewest.size, count => @dead_end(draft, count)) }
}

// Goes back to what it knew before some moves that have since been undone.
pub fn Finder.restore_dead_ends(edit self, draft: Draft, take known: DeadEnds) {
  @fewest = known.fewest
  @as_of = draft.edits
}

// Lets a run go on after it has freed trees.
pub fn Finder.forget_dead_ends(edit self) { @fewest.fill(Int.max_value()) }

// One order's part in a chain. The first order in a chain gives nothing up.
pub data Move {
  takes: Size,  // the tag that gains trees
  gives: Handover?,
  least: Int,  // the trees that it has to take for the chain's first order to gain one
  cost: F64,   // in proportion to the trees that it takes for each one gained, before rounding
}

pub data Handover {
  tag: Size,   // the tag that loses trees
  to: Size,    // the position in the search of the move that takes them
  slack: Int,  // the fraction of a tree that the order has to spare, and needn't replace
}

// The search tries the cheapest move first, since moving a reserve to trees with heavy losses could
// use up many trees to gain one. Among equals it goes breadth first, to disturb the fewest orders.
data Search {
  moves: List<Move>,
  waiting: Heap<(F64, Size)>,     // the cost and position of each move that's yet to be followed
  best_move: List<(F64, Size)?>,  // for each count, the same of the cheapest move into it
  is_followed: List<Bool>,        // for each count, so that no chain passes through one twice
  options_tried: List<Size>,      // for each order
}

pub type Finding =
  | chain(List<Move>)  // gains the order at least one tree, and starts with the move to free trees
  | blocked(List<Size>)  // the order, and the others that it tried to move

// Looks for a chain that brings an order a tree from its choices up to `last_choice`.
pub fn Finder.find(edit self, draft: Draft, order: Size, last_choice: Size) -> Finding {
  var search = Search {
    moves: [],
    waiting: Heap(),
    best_move: List.filled(draft.ledger.free.size, none),
    is_followed: List.filled(draft.ledger.free.size, false),
    options_tried: List.filled(draft.ledger.orders.size, 0),
  }

  @try_options(draft, edit search, order, last_choice, none)
  while search.waiting.pop((a, b) => a < b) is some((_, position)) {
    move = search.moves[position]
    count = draft.tag(move.takes).count
    if search.best_move[count] is some((_, best)) and best != position { continue }
    if draft.ledger.free[count] >= move.least { return :chain(search.chain(position)) }

    search.is_followed[count] = true
    if move.least >= @dead_end(draft, count) { continue }
    for at in draft.holders[count] {
      held = draft.tag(at)
      if @terms.available(draft.ledger, held) < move.least or held.order == order { continue }
      tried = search.options_tried[held.order]
      if tried == draft.options[held.order].size { continue }

      // An order can be in a chain twice, but may only spend its slack once.
      is_first_move = tried == 0
      slack = if is_first_move { @terms.slack(draft.ledger, held) } else { 0 }
      last_instead = @terms.last_choice_instead(draft, held, move.least, is_first_move)
      handover = Handover { tag: at, to: position, slack }
      @try_options(draft, edit search, held.order, last_instead, handover)
    }
  }

  @learn_from(draft, search)
  :blocked(search.orders_met(order))
}

// Adds a move to each count that the order may take from, unless a cheaper move leads there.
fn Finder.try_options(
  self,
  draft: Draft,
  edit search: Search,
  order: Size,
  last_choice: Size,
  gives: Handover?,
) {
  var cover_cost = 1.0
  if gives is some(given) {
    cover_cost = search.moves[given.to].cost * F64(@worth(draft, draft.tag(given.tag)))
  }

  var tried: Int = search.options_tried[order]
  for at in draft.options[order][tried..] {
    tag = draft.tag(at)
    if tag.choice > last_choice { break }
    tried += 1
    if search.is_followed[tag.count] { continue }

    cost = cover_cost / F64(@worth(draft, tag))
    if search.best_move[tag.count] is some((best_cost, _)) and best_cost <= cost { continue }

    least = if gives is some(given) {
      @replacements(draft, given, search.moves[given.to].least, tag)
    } else {
      1
    }

    if least > @terms.room(draft.ledger, tag) or not @terms.is_open(tag) { continue }
    search.best_move[tag.count] = (cost, search.moves.size)
    search.waiting.push((cost, search.moves.size), (a, b) => a < b)
    search.moves.push(Move { takes: at, gives, least, cost })
  }

  search.options_tried[order] = tried
}

fn Finder.learn_from(edit self, draft: Draft, failed: Search) {
  for count, best in failed.best_move {
    if best is some((_, position)) {
      @fewest[count] = min(@dead_end(draft, count), failed.moves[position].least)
      @as_of[count] = draft.edits[count]
    }
  }
}

fn Search.orders_met(self, first_order: Size) -> List<Size> {
  var orders = List<Size>()
  for order, tried in @options_tried {
    if tried > 0 or order == first_order { orders.push(order) }
  }

  orders
}

fn Finder.worth(self, draft: Draft, tag: Tag) -> Survival { @terms.worth(draft.ledger, tag) }

// The trees that have to be added to `replacement` to make up for handing over `trees`. That's
// none if the order's slack covers them.
fn Finder.replacements(self, draft: Draft, given: Handover, trees: Int, replacement: Tag) -> Int {
  max(0, trees * @worth(draft, draft.tag(given.tag)) - given.slack)
    .ceil_div(@worth(draft, replacement))
}

// Follows a move back to the first order.
fn Search.chain(self, position: Size) -> List<Move> {
  var chain: List<Move> = [@moves[position]]
  while chain[chain.size - 1].gives is some(given) { chain.push(@moves[given.to]) }
  chain
}

// The most trees that a chain can bring to its first order.
pub fn Finder.capacity(self, draft: Draft, chain: [Move]) -> Int {
  var trees: Int = draft.ledger.free[draft.tag(chain[0].takes).count]
  for move in chain {
    taken = draft.tag(move.takes)
    trees = min(trees, @terms.room(draft.ledger, taken))
    given = move.gives else break
    held = draft.tag(given.tag)
    trees = min(
      @terms.available(draft.ledger, held),
      (trees * @worth(draft, taken) + given.slack) / @worth(draft, held),
    )
    trees = min(trees, @terms.replaceable(draft, held, taken.choice))
  }

  trees
}

// The trees that each move takes, to add up to `missing` billionths of a tree to the first order.
pub fn Finder.amounts(self, draft: Draft, chain: [Move], missing: Int) -> List<Int> {
  first = chain.size - 1
  wanted = missing.ceil_div(@worth(draft, draft.tag(chain[first].takes)))
  var trees = List.filled(chain.size, min(wanted, @capacity(draft, chain)))
  for at in reverse 0..first {
    given = chain[at].gives else panic("only the first order gives nothing up")
    trees[at] = @replacements(draft, given, trees[at + 1], draft.tag(chain[at].takes))
  }

  trees
}

// Moves these amounts of trees along a chain. The orders that make room lose nothing by it, and
// free any movable trees that rounding leaves them with no need of.
pub fn Finder.shift(self, edit draft: Draft, chain: [Move], trees: [Int]) {
  moved = chain[..chain.size - 1].map(move => draft.tag(move.takes).order)
  expected = moved.map(order => draft.ledger.expected(order))

  // Each order takes its new trees first, or the ledger wouldn't let the old ones go.
  for at, move in chain {
    draft.tag_free(move.takes, trees[at])
    given = move.gives else break
    @terms.free(edit draft, given.tag, trees[at + 1])
  }

  for at, order in moved { draft.trim(order, expected[at]) }
}
