// Decides who is served first.
import ./farm { Farm, Order }
import ./ledger { Ledger }
import ./matching { Matcher }

// Finds trees for the orders that the ledger hasn't confirmed yet.
pub fn serve_new_orders(edit ledger: Ledger) {
  var matcher = Matcher.new(ledger)
  for tier in tiers(ledger) {
    // Everyone in a tier is offered their first choice before anyone is offered a substitute.
    choices = tier.map(order => ledger.orders[order].accepts.size).max() else panic("an empty tier")
    for choice in 0..choices {
      matcher.allow(tier, choice)
      for order in tier { matcher.fill(edit ledger, order, ledger.orders[order].trees) }
    }
  }
}

// Groups the unconfirmed orders that have equal priority, with the first to be served first.
fn tiers(ledger: Ledger) -> List<List<Size>> {
  var by_priority = Map<(Int, Int), List<Size>>()
  for order in ledger.promised.size..ledger.orders.size {
    by_priority.get_or_insert(priority(ledger.farm, ledger.orders[order]), []).push(order)
  }

  by_priority.entry_list().sorted_by(entry => entry.key).map(entry => entry.value)
}

// Lower goes first. The year matters most, as there's more time to make up for a later shortage.
fn priority(farm: Farm, order: Order) -> (Int, Int) {
  customer = farm.customers.first_where(customer => customer.name == order.customer)
    else panic("the customers' names were checked")
  (order.year, customer.standing)
}
