// Makes room for an order whose trees are all taken. An order that holds some of them moves to
// other trees that it accepts, whose holder may move in turn, until one reaches free trees. This is
// an augmenting path, except that a move to trees with other losses changes how many are needed.
part of matching

// One order's part in a chain. The first order in a chain gives nothing up.
data Move {
  takes: Size,  // the tag that gains trees
  gives: Handover?,
  least: Int,  // the trees that it has to take for the chain's first order to gain one
  cost: F64,   // in proportion to the trees that it takes for each one gained, before rounding
}

data Handover {
  tag: Size,   // the tag that loses trees
  to: Size,    // the position in the search of the move that takes them
  slack: Int,  // the fraction of a tree that the order has to spare, and needn't replace
}

// The search tries the cheapest move first, since moving a reserve to trees with heavy losses could
// use up many trees to gain one. Among equals it goes breadth first, to disturb the fewest orders.
data Search {
  moves: List<Move>,
  waiting: Heap<(F64, Size)>,     // the cost and position of each move that's yet to be followed
  best_move: List<(F64, Size)?>,  // for each count, the same of the cheapest move into it
  is_followed: List<Bool>,        // for each count, so that no chain passes through one twice
  options_tried: List<Size>,      // for each order
}

type Finding =
  | chain(List<Move>)  // gains the order at least one tree, and starts with the move to free trees
  | blocked(List<Size>)  // the order, and the others that it tried to move

fn Matcher.find_chain(edit self, draft: Draft, order: Size, last_choice: Size) -> Finding {
  var search = Search {
    moves: [],
    waiting: Heap(),
    best_move: List.filled(draft.ledger.free.size, none),
    is_followed: List.filled(draft.ledger.free.size, false),
    options_tried: List.filled(draft.ledger.orders.size, 0),
  }

  @try_options(draft, edit search, order, last_choice, none)
  while search.waiting.pop((a, b) => a < b) is some((_, position)) {
    move = search.moves[position]
    count = draft.tag(move.takes).count
    if search.best_move[count] is some((_, best)) and best != position { continue }
    if draft.ledger.free[count] >= move.least { return :chain(search.chain(position)) }

    search.is_followed[count] = true
    if move.least >= @dead_ends.fewest_for(draft, count) { continue }
    for at in draft.holders[count] {
      held = draft.tag(at)
      if @movable(held) < move.least or held.order == order { continue }

      // An order can be in a chain twice, but may only spend its slack once.
      is_new = search.options_tried[held.order] == 0
      slack = if is_new and not @is_claimant(held.order) {
        min(draft.ledger.cover[held.order] % certain, draft.ledger.spare_cover(held))
      } else {
        0
      }

      // Like its slack, what a contract has gained may only be spent once in a chain.
      last_instead = if held.order < @reserved.size and is_new {
        @last_choice_back(draft, held, move.least)
      } else {
        @allowance.last_choice_for(held)
      }

      handover = Handover { tag: at, to: position, slack }
      @try_options(draft, edit search, held.order, last_instead, handover)
    }
  }

  @dead_ends.learn_from(draft, search)
  :blocked(search.orders_met(order))
}

// Adds a move to each count that the order may take from, unless a cheaper move leads there.
fn Matcher.try_options(
  self,
  draft: Draft,
  edit search: Search,
  order: Size,
  last_choice: Size,
  gives: Handover?,
) {
  var cover_cost = 1.0
  if gives is some(given) {
    cover_cost = search.moves[given.to].cost * F64(@worth(draft.tag(given.tag)))
  }

  for at in draft.options[order][search.options_tried[order]..] {
    tag = draft.tag(at)
    if tag.choice > last_choice { break }
    search.options_tried[order] += 1
    if search.is_followed[tag.count] { continue }

    cost = cover_cost / F64(@worth(tag))
    if search.best_move[tag.count] is some((best_cost, _)) and best_cost <= cost { continue }

    least = if gives is some(given) {
      @replacements(draft, given, search.moves[given.to].least, tag)
    } else {
      1
    }

    if least > @room(tag) or @allowance.is_saved(tag) { continue }
    search.best_move[tag.count] = (cost, search.moves.size)
    search.waiting.push((cost, search.moves.size), (a, b) => a < b)
    search.moves.push(Move { takes: at, gives, least, cost })
  }
}

fn DeadEnds.learn_from(edit self, draft: Draft, failed: Search) {
  for count, best in failed.best_move {
    if best is some((_, position)) {
      @fewest[count] = min(@fewest_for(draft, count), failed.moves[position].least)
      @edits[count] = draft.edits[count]
    }
  }
}

fn Search.orders_met(self, first_order: Size) -> List<Size> {
  var orders = List<Size>()
  for order, tried in @options_tried {
    if tried > 0 or order == first_order { orders.push(order) }
  }

  orders
}

// The trees that have to be added to `replacement` to make up for handing over `trees`. That's
// none if the order's slack covers them.
fn Matcher.replacements(self, draft: Draft, given: Handover, trees: Int, replacement: Tag) -> Int {
  max(0, trees * @worth(draft.tag(given.tag)) - given.slack).ceil_div(@worth(replacement))
}

// Follows a move back to the first order.
fn Search.chain(self, position: Size) -> List<Move> {
  var chain: List<Move> = [@moves[position]]
  while chain[chain.size - 1].gives is some(given) { chain.push(@moves[given.to]) }
  chain
}

// The most trees that a chain can bring to its first order.
fn Matcher.capacity(self, draft: Draft, chain: [Move]) -> Int {
  var trees: Int = draft.ledger.free[draft.tag(chain[0].takes).count]
  for move in chain {
    taken = draft.tag(move.takes)
    trees = min(trees, @room(taken))
    given = move.gives else break
    held = draft.tag(given.tag)
    trees = min(@movable(held), (trees * @worth(taken) + given.slack) / @worth(held))
    if held.order < @reserved.size { trees = min(trees, @trees_above(draft, held, taken.choice)) }
  }

  trees
}

// The trees that each move takes, to add up to `missing` billionths of a tree to the first order.
fn Matcher.amounts(self, draft: Draft, chain: [Move], missing: Int) -> List<Int> {
  first = chain.size - 1
  wanted = missing.ceil_div(@worth(draft.tag(chain[first].takes)))
  var trees = List.filled(chain.size, min(wanted, @capacity(draft, chain)))
  for at in reverse 0..first {
    given = chain[at].gives else panic("only the first order gives nothing up")
    trees[at] = @replacements(draft, given, trees[at + 1], draft.tag(chain[at].takes))
  }

  trees
}

// Moves these amounts of trees along a chain. Each order but the first can expect just as many
// trees afterward, or if it's a claimant, has just as many.
fn Matcher.shift(edit self, edit draft: Draft, chain: [Move], trees: [Int]) {
  moved = chain[..chain.size - 1]
    .map(move => draft.tag(move.takes).order)
    .filter(order => not @is_claimant(order))
  expected = moved.map(order => draft.ledger.expected(order))

  // Each order takes its new trees first, or the ledger wouldn't let the old ones go.
  for at, move in chain {
    draft.tag_free(move.takes, trees[at])
    given = move.gives else break
    if @is_claimant(draft.tag(given.tag).order) {
      draft.give_way(given.tag, trees[at + 1])
    } else {
      draft.release(given.tag, trees[at + 1])
    }
  }

  for at, order in moved { draft.trim(order, expected[at]) }
}
