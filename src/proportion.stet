// Divides scarce trees among orders of equal priority, so that those who compete for the same trees
// each get the same fraction of what they ordered.
//
// Picture one level that rises for every order at once, where an order stops as its trees run out.
// Raising it a tree at a time would be slow, so each order's level is found by bisection.
import ./allowance { Allowance }
import ./draft { Draft }
import ./farm { Trees }
import ./ledger { Ledger }
import ./matching { Matcher, Target }
import ./trades

// Where losses differ, sharing again can find more trees, and nearly all come in the first few
// rounds. Without an end, it could go on for hours, gaining a few trees each time.
pub const most_rounds = 8

// How often a level is looked for again, if it turns out to be too high.
const most_retries = 2

data Portion {
  order: Size,
  ordered: Trees,
  already_has: Int,  // what it could expect before this division, which it never drops below
  top_level: Int,    // the level at which every order is full
}

// The order's share at a level, to the nearest tree.
fn Portion.at_level(self, level: Int) -> Int { (@ordered * level + @top_level / 2) / @top_level }

// Whether the order has less than its share at a level, by more than rounding would explain.
fn Portion.is_well_below(self, ledger: Ledger, level: Int) -> Bool {
  ledger.expected(@order) < @at_level(level) - 3
}

// Fills these equals as far as the allowance lets it, and trades trees if that finds them more.
pub fn fill_equals(edit draft: Draft, allowance: Allowance, orders: [Size]) {
  var rivals = fill_without_trades(edit draft, allowance, orders)
  for _ in 0..most_rounds {
    if not trades.trade_for_hardier(edit draft, allowance, rivals) { break }
    before = orders.sum(order => draft.ledger.expected(order))
    rivals = fill_without_trades(edit draft, allowance, orders)
    if orders.sum(order => draft.ledger.expected(order)) == before { break }
  }
}

// Returns the orders that are still short, and those that they compete with.
fn fill_without_trades(edit draft: Draft, allowance: Allowance, orders: [Size]) -> List<Size> {
  var open = orders.filter(order => draft.ledger.is_short(order)), rivals = Set<Size>()
  for round in 1..=most_rounds {
    if open.is_empty() { break }
    fill_evenly(edit draft, allowance, open)

    // Where losses differ, an order can seem crowded when it still has room. So each one is offered
    // another tree, and those that get it share again.
    var matcher = Matcher(draft, allowance), with_room = List<Size>()
    for order in open {
      if not draft.ledger.is_short(order) { continue }
      blocked = matcher.fill(edit draft, order, draft.ledger.expected(order) + 1)
      if blocked.is_empty() and draft.ledger.is_short(order) { with_room.push(order) }
      rivals.extend(blocked)
    }

    open = with_room
    if round < most_rounds { continue }

    // After the last round, they take what they can in turn.
    for order in open {
      rivals.extend(matcher.fill(edit draft, order, draft.ledger.orders[order].trees))
    }
  }

  rivals.keys()
}

// One round, in which each order is filled to its level.
fn fill_evenly(edit draft: Draft, allowance: Allowance, orders: [Size]) {
  // With as many levels as the largest order has trees, no order gains two trees in one level.
  top_level = orders.map(order => draft.ledger.orders[order].trees).max() else return
  portions = orders.map(order => Portion {
    order,
    ordered: draft.ledger.orders[order].trees,
    already_has: draft.ledger.expected(order),
    top_level,
  })

  var matcher = Matcher(draft, allowance)
  (crowded, roomy) = try_level(edit draft, edit matcher, portions, top_level)
  fill_between(edit draft, edit matcher, crowded, 0, top_level)
  raise(edit draft, edit matcher, roomy, top_level)
}

// Fills orders whose fair levels are known to be from `low` to `high`.
fn fill_between(
  edit draft: Draft,
  edit matcher: Matcher,
  portions: [Portion],
  low: Int,
  high: Int,
  retries: Size = most_retries,
) {
  if high - low <= 1 or portions.size <= 1 {
    raise(edit draft, edit matcher, portions, low)

    // Where losses differ, trying a higher level can make wasteful moves that put `low` out of
    // reach. The orders listed last would bear all of that, so the level is looked for again.
    if retries > 0
        and portions.size > 1
        and portions.any(portion => portion.is_well_below(draft.ledger, low)) {
      matcher.cut_back(edit draft, starting_points(portions))
      fill_between(edit draft, edit matcher, portions, 0, low, retries - 1)
      return
    }

    raise(edit draft, edit matcher, portions, high)  // An odd tree goes to the order listed first.
    return
  }

  // The crowded orders go first, or the others could take the only trees that they accept.
  middle = (low + high) / 2
  (crowded, roomy) = try_level(edit draft, edit matcher, portions, middle)
  fill_between(edit draft, edit matcher, crowded, low, middle, retries)
  fill_between(edit draft, edit matcher, roomy, middle, high, retries)
}

fn raise(edit draft: Draft, edit matcher: Matcher, portions: [Portion], level: Int) {
  for portion in portions {
    _ = matcher.fill(edit draft, portion.order, portion.at_level(level))
  }
}

// Splits orders into those that compete for trees that run out by this level, and the rest. It
// finds out by filling them, and then frees those trees again.
fn try_level(
  edit draft: Draft,
  edit matcher: Matcher,
  portions: [Portion],
  level: Int,
) -> (List<Portion>, List<Portion>) {
  targets =
    portions.map(portion => Target { order: portion.order, number: portion.at_level(level) })
  crowded = matcher.crowded_at(edit draft, targets, left_with: starting_points(portions))
  (
    portions.filter(portion => crowded.has(portion.order)),
    portions.filter(portion => not crowded.has(portion.order)),
  )
}

fn starting_points(portions: [Portion]) -> List<Target> {
  portions.map(portion => Target { order: portion.order, number: portion.already_has })
}
