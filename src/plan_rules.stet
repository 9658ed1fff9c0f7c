// What's proved of every plan. Like rules.stet, whose terms it uses, this shares no code with the
// planner and isn't built into the program.
import ./farm { Farm, Order }
import ./harvest { Plan, plan }
import ./ledger { Ledger }
import ./rules
import ./sheet { Sheet }

pub spec fn is_plan_for(made: Plan, farm: Farm, requests: [Order]) -> Bool {
  made.farm == farm
    and made.orders == farm.contracts + requests
    and made.expected.size == made.orders.size
    and made.unassigned.size == farm.counts.size
}

pub spec fn has_old_tags_of(made: Plan, tagged: Sheet?) -> Bool {
  match tagged {
    some(given) => made.old_tags is some(old_tags) and rules.are_tags_of(old_tags, made.farm, given)
    none => made.old_tags is none
  }
}

// No tree has two tags, and none goes missing.
pub spec fn has_each_tree_once(made: Plan) -> Bool {
  made.unassigned.size == made.farm.counts.size and every at, count in made.farm.counts {
    rules.trees_tagged(made.tags, at) + made.unassigned[at] == count.trees
  }
}

// Buyers get only what they accept, and nothing from a cut-your-own field.
pub spec fn are_tags_proper(made: Plan) -> Bool {
  every tag in made.tags { rules.is_proper(tag, made.farm, made.orders) }
}

// An order expects its tags' whole survivors, up to what it asked for.
pub spec fn expects_whole_survivors(made: Plan) -> Bool {
  made.expected.size == made.orders.size and every at, order in made.orders {
    made.expected[at] == min(order.trees, rules.survivors(made.tags, at) / 1_000_000_000)
  }
}

// No order is short of a tree that it could have from the untagged ones and those of later orders.
// If there are requests, a contract keeps what was reserved for it, so only requests give way. A
// request on hold is due no more than it has.
pub spec fn passes_nobody_over(made: Plan) -> Bool {
  contracts = made.farm.contracts.size
  first_open = if made.orders.size == contracts { 0 } else { contracts }
  every at, expected in made.expected {
    expected
      >= rules.could_expect(made.farm, made.orders, made.tags, made.unassigned, first_open, at)
  }
}

// A tag only comes off for a reason.
pub spec fn keeps_old_tags(made: Plan) -> Bool {
  if made.old_tags is some(old_tags) {
    rules.have_tags_stayed(made.farm, made.orders, old_tags, made.tags, made.unassigned)
  }
}

// A request on hold has no tree that wasn't tagged for it already.
pub spec fn keeps_holds(made: Plan) -> Bool {
  rules.are_holds_kept(made.farm, made.orders, made.old_tags else [], made.tags)
}

// The crew tags nothing for a customer who hasn't paid, except on a contract.
pub spec fn has_no_tags_on_hold(made: Plan) -> Bool {
  every tag in made.tags { not rules.is_on_hold(made.farm, made.orders, tag.order) }
}

// Each contract keeps what was reserved for it. It keeps its first choice too, all but an odd tree.
pub spec fn keeps_reserves(made: Plan, reserved: Ledger) -> Bool {
  contracts = made.farm.contracts.size
  contracts <= min(made.expected.size, reserved.promised.size) and every at in 0..contracts {
    made.expected[at] >= reserved.promised[at]
      and rules.first_choices(made.tags, at) >= rules.first_choices(reserved.tags, at) - 1
  }
}

// Each contract has just what was reserved for it, and just as much of its first choice.
pub spec fn is_just_reserves(made: Plan, reserved: Ledger) -> Bool {
  made.expected == reserved.promised and every at in 0..made.farm.contracts.size {
    rules.first_choices(made.tags, at) == rules.first_choices(reserved.tags, at)
  }
}

// No requests, whatever they are, leave a contract shorter than it would be with none.
pub proof fn sales_never_deepen_a_shortage(farm: Farm, requests: [Order], tagged: Sheet?) {
  claim if try_plan(farm, requests, tagged) is some(with_sales)
      and try_plan(farm, [], tagged) is some(without) {
    every contract in 0..farm.contracts.size {
      with_sales.expected[contract] >= without.expected[contract]
    }
  }
}

// No requests, whatever they are, move more than an odd tree of a contract to a substitute.
pub proof fn sales_leave_first_choices_alone(farm: Farm, requests: [Order], tagged: Sheet?) {
  claim if try_plan(farm, requests, tagged) is some(with_sales)
      and try_plan(farm, [], tagged) is some(without) {
    every contract in 0..farm.contracts.size {
      rules.first_choices(with_sales.tags, contract)
        >= rules.first_choices(without.tags, contract) - 1
    }
  }
}

// A claim can't call a function that fails, so those above call this.
fn try_plan(farm: Farm, requests: [Order], tagged: Sheet?) -> Plan? {
  plan(farm, requests, tagged) catch _ { none }
}
