// The library's way in: `plan` shares a farm's trees among its contracts and this year's requests.
// plan_rules.stet has the terms that its claims are written in.
import ./farm { Farm, Order, Trees }
import ./ledger { Tag }
import ./plan_rules
import ./problems
import ./rounds
import ./rules
import ./sheet { OldTag, Sheet }

pub data Plan {
  farm: Farm,
  orders: List<Order>,      // the farm's contracts, and then the requests
  expected: List<Trees>,    // for each order, the trees that it should get after losses
  tags: List<Tag>,          // the trees to tag, by order
  unassigned: List<Trees>,  // for each of the farm's counts, the trees that have no tag
  old_tags: List<OldTag>?,  // those that were on the trees, if the plan was made around any
}

pub fn Plan.shortage(self, order: Size) -> Int { @orders[order].trees - @expected[order] }

// Whether an order is a request whose customer is on hold.
pub fn Plan.is_on_hold(self, order: Size) -> Bool {
  order >= @farm.contracts.size and @farm.is_on_hold(@orders[order].customer)
}

// Reserves trees for the farm's signed contracts, and then divides the rest among the requests.
// If some trees are `tagged` already, their tags stay unless there's a keeping.Reason. Fails with a
// problems.Problem if the records have a mistake. A shortage isn't a failure.
pub fn plan(farm: Farm, requests: [Order], tagged: Sheet? = none) -> Plan {
  claim if succeeds { plan_rules.is_plan_for(result, farm, requests) }
  claim if succeeds { plan_rules.has_old_tags_of(result, tagged) }
  claim if succeeds { plan_rules.has_each_tree_once(result) }
  claim if succeeds { plan_rules.are_tags_proper(result) }
  claim if succeeds { plan_rules.expects_whole_survivors(result) }
  claim if succeeds { plan_rules.passes_nobody_over(result) }
  claim if succeeds { plan_rules.keeps_old_tags(result) }
  claim if succeeds { plan_rules.keeps_holds(result) }
  claim if succeeds and tagged is none { plan_rules.has_no_tags_on_hold(result) }
  claim if succeeds {
    plan_rules.keeps_reserves(result, rounds.reserve(farm, result.old_tags else []))
  }

  claim if succeeds and requests.is_empty() {
    plan_rules.is_just_reserves(result, rounds.reserve(farm, result.old_tags else []))
  }

  // So in a report, which goes by names, a line can mean only one count and one order.
  claim if succeeds { rules.are_names_clear(farm, result.orders) }
  claim if succeeds { rules.are_counts_distinct(farm.counts) }

  problems.check(farm, requests)
  old_tags = if tagged is some(given) { problems.check_tags(farm, given) } else { [] }
  var ledger = rounds.reserve(farm, old_tags)
  if not requests.is_empty() { rounds.serve(edit ledger, requests, old_tags, :uncommitted) }

  Plan {
    farm,
    orders: ledger.orders,
    expected: ledger.promised,
    tags: rounds.tags_with_trees(ledger, old_tags),
    unassigned: ledger.free,
    old_tags: if tagged is none { none } else { old_tags },
  }
}
