// The library's way in: `plan` shares a farm's trees among its contracts and this year's requests.
import ./farm { Farm, Order, Trees }
import ./keeping
import ./ledger { Ledger, Tag }
import ./problems
import ./rules
import ./sharing
import ./sheet { OldTag, Sheet }

pub data Plan {
  farm: Farm,
  orders: List<Order>,      // the farm's contracts, and then the requests
  expected: List<Trees>,    // for each order, the trees that it should get after losses
  tags: List<Tag>,          // the trees to tag, by order
  unassigned: List<Trees>,  // for each of the farm's counts, the trees that have no tag
  old_tags: List<OldTag>?,  // those that were on the trees, if the plan was made around any
}

pub fn Plan.shortage(self, order: Size) -> Int { @orders[order].trees - @expected[order] }

// Whether an order is a request whose customer is on hold.
pub fn Plan.is_on_hold(self, order: Size) -> Bool {
  order >= @farm.contracts.size and @farm.is_on_hold(@orders[order].customer)
}

// Reserves trees for the farm's signed contracts, and then divides the rest among the requests.
// If some trees are `tagged` already, their tags stay unless there's a keeping.Reason. Fails with a
// problems.Problem if the records have a mistake. A shortage isn't a failure.
pub fn plan(farm: Farm, requests: [Order], tagged: Sheet? = none) -> Plan {
  claim if succeeds {
    result.farm == farm
      and result.orders == farm.contracts + requests
      and result.expected.size == result.orders.size
      and result.unassigned.size == farm.counts.size
  }

  // So a report, which goes by names, has each count in just one list and no two orders alike.
  claim if succeeds { rules.are_names_clear(farm, result.orders) }

  // So a line on a tagging list can mean only one count.
  claim if succeeds { rules.are_counts_distinct(farm.counts) }

  // No tree has two tags, and none goes missing.
  claim if succeeds {
    every at, count in farm.counts {
      rules.trees_tagged(result.tags, at) + result.unassigned[at] == count.trees
    }
  }

  // Buyers get only what they accept, and nothing from a cut-your-own field.
  claim if succeeds {
    every tag in result.tags { rules.is_proper(tag, farm, result.orders) }
  }

  // An order expects its tags' whole survivors, up to what it asked for.
  claim if succeeds {
    every at, order in result.orders {
      result.expected[at] == min(order.trees, rules.survivors(result.tags, at) / 1_000_000_000)
    }
  }

  // No order is short of a tree that it could have from the untagged ones and those of later
  // orders. If there are requests, a contract keeps what was reserved for it, so only requests give
  // way. A request on hold is due no more than it has.
  claim if succeeds {
    every at, expected in result.expected {
      expected >= rules.could_expect(
        farm,
        result.orders,
        result.tags,
        result.unassigned,
        if requests.is_empty() { 0 } else { farm.contracts.size },
        at,
      )
    }
  }

  // Each contract keeps what was reserved for it.
  claim if succeeds {
    every at in 0..farm.contracts.size {
      result.expected[at] >= reserve(farm, result.old_tags else []).promised[at]
    }
  }

  claim if succeeds and requests.is_empty() {
    result.expected == reserve(farm, result.old_tags else []).promised
  }

  // It keeps its first choice too, all but an odd tree.
  claim if succeeds {
    every at in 0..farm.contracts.size {
      rules.first_choices(result.tags, at)
        >= rules.first_choices(reserve(farm, result.old_tags else []).tags, at) - 1
    }
  }

  claim if succeeds and requests.is_empty() {
    every at in 0..farm.contracts.size {
      rules.first_choices(result.tags, at)
        == rules.first_choices(reserve(farm, result.old_tags else []).tags, at)
    }
  }

  claim if succeeds {
    match tagged {
      some(given) => result.old_tags is some(old_tags) and rules.are_tags_of(old_tags, farm, given)
      none => result.old_tags is none
    }
  }

  // A tag only comes off for a reason.
  claim if succeeds and result.old_tags is some(old_tags) {
    rules.have_tags_stayed(farm, result.orders, old_tags, result.tags, result.unassigned)
  }

  // A request on hold has no tree that wasn't tagged for it already.
  claim if succeeds {
    rules.are_holds_kept(farm, result.orders, result.old_tags else [], result.tags)
  }

  // So in a fresh plan, the crew tags nothing for a customer who hasn't paid, except on a contract.
  claim if succeeds and tagged is none {
    every tag in result.tags { not rules.is_on_hold(farm, result.orders, tag.order) }
  }

  problems.check(farm, requests)
  old_tags = if tagged is some(given) { problems.check_tags(farm, given) } else { [] }
  var ledger = reserve(farm, old_tags)
  if not requests.is_empty() { serve(edit ledger, requests, old_tags, :uncommitted) }
  spec first_open = if requests.is_empty() { 0 } else { farm.contracts.size }
  prove every at, promised in ledger.promised {
    promised >= rules.could_expect(farm, ledger.orders, ledger.tags, ledger.free, first_open, at)
  }

  prove every at, promised in ledger.promised {
    promised >= rules.could_expect(
      farm,
      ledger.orders,
      ledger.tags.filter(tag => tag.trees > 0),
      ledger.free,
      first_open,
      at,
    )
  } by {
    rules.empty_tags_add_nothing(farm, ledger.orders, ledger.tags, ledger.free, first_open, at)
  }

  proof tags_have_stayed(ledger, old_tags)
  proof holds_are_kept(ledger, old_tags)
  Plan {
    farm,
    orders: ledger.orders,
    expected: ledger.promised,
    tags: ledger.tags.filter(tag => tag.trees > 0),
    unassigned: ledger.free,
    old_tags: if tagged is none { none } else { old_tags },
  }
}

proof fn tags_have_stayed(ledger: Ledger, old_tags: [OldTag]) {
  require rules.are_losses_to_contracts(ledger.farm, ledger.tags, ledger.free)
  require every at, order in ledger.orders {
    rules.is_kept_of(ledger.kept[at], ledger.farm, order, old_tags)
  }

  spec held = ledger.tags.filter(tag => tag.trees > 0)
  claim rules.have_tags_stayed(ledger.farm, ledger.orders, old_tags, held, ledger.free)

  prove every at, order in ledger.orders {
    every count in 0..ledger.farm.counts.size {
      rules.trees_on(held, at, count) == rules.trees_on(ledger.tags, at, count)
        and rules.kept_on(ledger.tags, at, count) <= rules.old_trees_on(old_tags, order.id, count)
    }
  }

  prove every at in 0..ledger.orders.size {
    every count in 0..ledger.farm.counts.size {
      rules.is_loss_to_contracts(ledger.farm, ledger.tags, ledger.free, at, count)
    }
  }
}

proof fn holds_are_kept(ledger: Ledger, old_tags: [OldTag]) {
  require every at, order in ledger.orders {
    rules.is_kept_of(ledger.kept[at], ledger.farm, order, old_tags)
  }

  spec held = ledger.tags.filter(tag => tag.trees > 0)
  claim rules.are_holds_kept(ledger.farm, ledger.orders, old_tags, held)
  claim if old_tags.is_empty() {
    every tag in held { not rules.is_on_hold(ledger.farm, ledger.orders, tag.order) }
  }

  prove every at, order in ledger.orders {
    every count in 0..ledger.farm.counts.size {
      rules.trees_on(held, at, count) == rules.trees_on(ledger.tags, at, count)
        and rules.kept_on(ledger.tags, at, count) <= rules.old_trees_on(old_tags, order.id, count)
    }
  }
}

// No requests, whatever they are, leave a contract shorter than it would be with none.
pub proof fn sales_never_deepen_a_shortage(farm: Farm, requests: [Order], tagged: Sheet?) {
  claim if try_plan(farm, requests, tagged) is some(with_sales)
      and try_plan(farm, [], tagged) is some(without) {
    every contract in 0..farm.contracts.size {
      with_sales.expected[contract] >= without.expected[contract]
    }
  }
}

// No requests, whatever they are, move more than an odd tree of a contract to a substitute.
pub proof fn sales_leave_first_choices_alone(farm: Farm, requests: [Order], tagged: Sheet?) {
  claim if try_plan(farm, requests, tagged) is some(with_sales)
      and try_plan(farm, [], tagged) is some(without) {
    every contract in 0..farm.contracts.size {
      rules.first_choices(with_sales.tags, contract)
        >= rules.first_choices(without.tags, contract) - 1
    }
  }
}

// A claim can't call a function that fails, so those above call this.
fn try_plan(farm: Farm, requests: [Order], tagged: Sheet?) -> Plan? {
  plan(farm, requests, tagged) catch _ { none }
}

// The contracts get their promises before the ledger has heard of any request, or of its tags.
fn reserve(farm: Farm, old_tags: [OldTag]) -> Ledger {
  var ledger = Ledger.new(farm)
  serve(edit ledger, farm.contracts, old_tags, :signed)
  ledger
}

type Commitment = signed | uncommitted

fn serve(edit ledger: Ledger, orders: [Order], old_tags: [OldTag], commitment: Commitment) {
  claim identical(ledger.farm, old ledger.farm), ledger.orders == old ledger.orders + orders
  claim ledger.promised.size == ledger.orders.size
  claim every at, before in old ledger.kept { identical(ledger.kept[at], before) }
  claim every at in (old ledger.orders).size..ledger.orders.size {
    rules.is_kept_of(ledger.kept[at], ledger.farm, ledger.orders[at], old_tags)
  }

  claim rules.are_losses_to_contracts(ledger.farm, ledger.tags, ledger.free)
  claim every at, order in ledger.orders {
    ledger.promised[at] == min(order.trees, ledger.cover[at] / 1_000_000_000)
  }

  claim every at, before in old ledger.promised { ledger.promised[at] >= before }
  claim every at, before in old ledger.first_promised { ledger.first_promised[at] >= before }
  claim every at, trees in ledger.first_promised {
    trees >= ledger.first_cover[at] / 1_000_000_000 - 1
  }

  claim every at, promised in ledger.promised {
    promised >= rules.could_expect(
      ledger.farm,
      ledger.orders,
      ledger.tags,
      ledger.free,
      old ledger.promised.size,
      at,
    )
  }

  for at, order in orders {
    invariant ledger.orders == old ledger.orders + orders[..at]

    ledger.add_order(order, keeping.trees_kept(ledger.farm, order, old_tags))
  }

  match commitment {
    :signed => sharing.serve_contracts(edit ledger)
    :uncommitted => sharing.serve_requests(edit ledger)
  }

  ledger.confirm()
}
