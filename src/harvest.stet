// The library's way in: `plan` shares a farm's trees among its contracts and this year's requests.
import ./farm { Farm, Order, Trees }
import ./ledger { Ledger, Tag }
import ./problems
import ./sharing

pub data Plan {
  farm: Farm,
  orders: List<Order>,      // the farm's contracts, and then the requests
  expected: List<Trees>,    // for each order, the trees that it should get after losses
  tags: List<Tag>,          // the trees to tag, by order
  unassigned: List<Trees>,  // for each of the farm's counts, the trees that have no tag
}

pub fn Plan.shortage(self, order: Size) -> Int { @orders[order].trees - @expected[order] }

// Reserves trees for the farm's signed contracts, and then divides the rest among the requests.
// Fails with a problems.Problem if the records have a mistake. A shortage isn't a failure.
pub fn plan(farm: Farm, requests: [Order]) -> Plan {
  problems.check(farm, requests)

  // The contracts get their promises before the ledger has heard of any request.
  var ledger = Ledger.new(farm)
  serve(edit ledger, farm.contracts, :signed)
  serve(edit ledger, requests, :uncommitted)

  Plan {
    farm,
    orders: ledger.orders,
    expected: ledger.promised,
    tags: ledger.tags.filter(tag => tag.trees > 0),
    unassigned: ledger.free,
  }
}

fn serve(edit ledger: Ledger, orders: [Order], commitment: sharing.Commitment) {
  for order in orders { ledger.add_order(order) }
  sharing.serve_new_orders(edit ledger, commitment)
  ledger.confirm()
}
