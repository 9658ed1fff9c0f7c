// Divides scarce trees among orders of equal priority, so that those who compete for the same trees
// each get the same fraction of what they ordered.
//
// Picture one level that rises for every order at once, where an order stops as its trees run out.
// Raising it a tree at a time would be slow, so each order's level is found by bisection.
import ./farm { Trees }
import ./ledger { Ledger }
import ./matching { DeadEnds, Matcher }

// Nearly all that trading can free comes in the first few rounds. Without an end, a trade and a
// chain that undoes it can take turns for hours, gaining a few trees each time.
const trading_rounds = 8

data Portion {
  order: Size,
  ordered: Trees,
  already_has: Int,  // what it could expect before this division, which it never drops below
  top_level: Int,    // the level at which every order is full
}

// The order's share at a level, to the nearest tree.
fn Portion.at_level(self, level: Int) -> Int { (@ordered * level + @top_level / 2) / @top_level }

pub fn divide(edit ledger: Ledger, edit matcher: Matcher, orders: [Size]) {
  var rivals = divide_once(edit ledger, edit matcher, orders)
  for _ in 0..trading_rounds {
    if not matcher.trade_for_hardier(edit ledger, rivals) { break }
    before = orders.sum(order => ledger.expected(order))
    rivals = divide_once(edit ledger, edit matcher, orders)
    if orders.sum(order => ledger.expected(order)) == before { break }
  }
}

// Returns the orders that are still short, and those that they compete with.
fn divide_once(edit ledger: Ledger, edit matcher: Matcher, orders: [Size]) -> List<Size> {
  short = orders.filter(order => ledger.is_short(order))

  // With as many levels as the largest order has trees, no order gains two trees in one level.
  top_level = short.map(order => ledger.orders[order].trees).max() else return []
  portions = short.map(order => Portion {
    order,
    ordered: ledger.orders[order].trees,
    already_has: ledger.expected(order),
    top_level,
  })

  matcher.dead_ends = DeadEnds(ledger)
  (crowded, _) = try_level(edit ledger, edit matcher, portions, top_level)
  divide_between(edit ledger, edit matcher, crowded, 0, top_level)

  // This fills the orders that have room. It also offers the others any last trees, which a search
  // on a rival's behalf can miss when it has to round for losses.
  matcher.dead_ends = DeadEnds(ledger)
  var rivals = Set<Size>()
  for portion in portions {
    rivals.extend(matcher.fill(edit ledger, portion.order, portion.ordered))
  }

  rivals.keys()
}

// Fills orders whose fair levels are known to be from `low` to `high`.
fn divide_between(
  edit ledger: Ledger,
  edit matcher: Matcher,
  portions: [Portion],
  low: Int,
  high: Int,
) {
  if high - low <= 1 or portions.size <= 1 {
    raise(edit ledger, edit matcher, portions, low)
    raise(edit ledger, edit matcher, portions, high)  // An odd tree goes to the order listed first.
    return
  }

  // The crowded orders go first, or the others could take the only trees that they accept.
  middle = (low + high) / 2
  (crowded, roomy) = try_level(edit ledger, edit matcher, portions, middle)
  divide_between(edit ledger, edit matcher, crowded, low, middle)
  divide_between(edit ledger, edit matcher, roomy, middle, high)
}

fn raise(edit ledger: Ledger, edit matcher: Matcher, portions: [Portion], level: Int) {
  for portion in portions {
    _ = matcher.fill(edit ledger, portion.order, portion.at_level(level))
  }
}

// Splits orders into those that compete for trees that run out by this level, and the rest. It
// finds out by filling them, and then frees those trees again.
fn try_level(
  edit ledger: Ledger,
  edit matcher: Matcher,
  portions: [Portion],
  level: Int,
) -> (List<Portion>, List<Portion>) {
  dead_ends = matcher.dead_ends
  var crowded = Set<Size>()
  for portion in portions {
    if crowded.has(portion.order) { continue }
    crowded.extend(matcher.fill(edit ledger, portion.order, portion.at_level(level)))
  }

  for portion in portions {
    matcher.trim(edit ledger, portion.order, portion.already_has)
  }

  matcher.dead_ends = dead_ends

  (
    portions.filter(portion => crowded.has(portion.order)),
    portions.filter(portion => not crowded.has(portion.order)),
  )
}
