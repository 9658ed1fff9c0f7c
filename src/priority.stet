// Who comes before whom, and whether anyone has been passed over for an order that comes later.
import ./farm { Farm, Order, Standing, Trees }
import ./growth { certain }
import ./ledger { Ledger, Tag }
import ./rules

// Lower goes first: contracts, then the earlier year, and then the better standing. The year
// matters more than the standing, as there's more time to make up for a later shortage. Requests
// on hold come last of all, so they're the first to give up old tags to a contract. The fields are
// only for comparing ranks, so ask the ledger what kind an order is.
pub data Rank { is_request: Bool, is_on_hold: Bool, year: Int, standing: Int }

pub Rank is Ordered

// An order that's short, although it could expect `due` trees if later orders gave way.
pub data PassedOver { order: Size, due: Int }

pub spec fn are_ranks_of(ranks: [Rank], farm: Farm, orders: [Order]) -> Bool {
  ranks.size == orders.size and every at, rank in ranks {
    rank.is_request == (at >= farm.contracts.size)
      and rank.is_on_hold == rules.is_on_hold(farm, orders, at)
      and rank.year == orders[at].year
      and rank.standing == rules.standing_of(farm, orders[at])
  }
}

pub spec fn is_served_in_turn(ledger: Ledger, order: Int) -> Bool {
  rules.could_expect(
    ledger.farm, ledger.orders, ledger.tags, ledger.free, ledger.promised.size, order,
  ) <= rules.survivors(ledger.tags, order) / 1_000_000_000
}

pub fn ranks(ledger: Ledger) -> List<Rank> {
  claim are_ranks_of(result, ledger.farm, ledger.orders)

  List.filled_by(ledger.orders.size, at => Rank {
    is_request: not ledger.is_contract(at),
    is_on_hold: ledger.on_hold[at],
    year: ledger.orders[at].year,
    standing: standing_of(ledger.farm, ledger.orders[at]),
  })
}

fn standing_of(farm: Farm, order: Order) -> Standing {
  customer = farm.customers.first_where(customer => customer.name == order.customer)
    else panic("the customers' names were checked")
  customer.standing
}

// The fraction of an order that some trees make, in units so small that no two fractions round to
// the same number.
pub fn fraction(trees: Int, ordered: Trees) -> i128 {
  if ordered == 0 { i128.max_value() } else { i128(trees) * 1_000_000_000_000_000_000 / ordered }
}

// An order that has been confirmed keeps its trees, whoever comes before it.
pub fn gives_way(ledger: Ledger, ranks: [Rank], other: Size, order: Size) -> Bool {
  not ledger.is_confirmed(other) and ranks[other] > ranks[order]
}

// Of the orders that have been passed over, returns the one that comes first. Those that come after
// `last` are left out, as their turn is yet to come.
pub fn first_passed_over(ledger: Ledger, ranks: [Rank], last: Rank?) -> PassedOver? {
  proved require are_ranks_of(ranks, ledger.farm, ledger.orders)
  claim if result is none and last is none {
    every order in 0..ledger.orders.size { is_served_in_turn(ledger, order) }
  }

  held = ledger.tags.filter(tag => tag.trees > 0)
  var first: PassedOver? = none
  for order in 0..ledger.orders.size {
    invariant if first is none and last is none {
      every done in 0..order { is_served_in_turn(ledger, done) }
    }

    if ledger.on_hold[order] { continue }
    if not ledger.is_short(order) or (last is some(rank) and ranks[order] > rank) { continue }
    if first is some(found) and ranks[found.order] <= ranks[order] { continue }
    due = expected_with(ledger, order, within_reach(ledger, ranks, held, order))
    proof rules.empty_tags_add_nothing(
      ledger.farm, ledger.orders, ledger.tags, ledger.free, ledger.promised.size, order,
    )
    if due > ledger.expected(order) { first = PassedOver { order, due } }
  }

  first
}

// For each count, the trees that are free or that a later order has to give up for this one.
fn within_reach(ledger: Ledger, ranks: [Rank], held: [Tag], order: Size) -> List<Int> {
  proved require are_ranks_of(ranks, ledger.farm, ledger.orders)
  claim result.size == ledger.free.size
  claim every count, trees in result {
    trees
      == ledger.free[count]
        + rules.held_by_later(ledger.farm, ledger.orders, held, ledger.promised.size, order, count)
  }

  var trees = ledger.free.map(free => Int(free))
  for tag in held {
    if not gives_way(ledger, ranks, tag.order, order) { continue }
    is_for_a_contract = ledger.is_contract(order) and not ledger.is_contract(tag.order)
    trees[tag.count] += if is_for_a_contract { tag.trees } else { tag.movable() }
  }

  trees
}

// What an order could expect if it were also given these trees from each count.
fn expected_with(ledger: Ledger, order: Size, extra: [Int]) -> Int {
  claim result == min(
    ledger.orders[order].trees,
    (
      ledger.cover[order] + range_list(0, ledger.farm.counts.size).sum(
        count => (extra.get(count) else 0) * rules.worth(ledger.farm, ledger.orders[order], count)
      )
    ) / 1_000_000_000,
  )

  wanted = ledger.orders[order]
  var cover = i128(ledger.cover[order])
  for at, count in ledger.farm.counts {
    invariant cover
      == ledger.cover[order] + range_list(0, at).sum(
        done => (extra.get(done) else 0) * rules.worth(ledger.farm, ledger.orders[order], done)
      )

    if extra[at] == 0 or growth.best_choice(wanted, count, ledger.farm.year) is none { continue }
    if ledger.farm.is_cut_your_own(count.field) { continue }
    cover += extra[at] * growth.survival_after(count, wanted.year - ledger.farm.year)
  }

  Int(min(cover / certain, i128(wanted.trees)))
}
