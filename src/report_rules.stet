// What it means for a report to be true to its plan. Like rules.stet, this shares no code with what
// it describes, and isn't built into the program.
import ./changes { Change, Net }
import ./farm { Order }
import ./harvest { Plan }
import ./ledger { Tag }
import ./report { Outcome, TagLine, TaggedCount, TaggingList, YearForecast }
import ./rules

spec fn line_for(tag: Tag, order: Order) -> TagLine {
  TagLine {
    order: order.id,
    customer: order.customer,
    cut_in: order.year,
    trees: tag.trees,
    is_substitute: tag.choice != 0,
  }
}

// One line for each of these tags that's on a count.
pub spec fn lines_for(tags: [Tag], orders: [Order], count: Int) -> [TagLine] {
  tags.flat_map(tag => if tag.count == count and orders.get(tag.order) is some(order) {
    [line_for(tag, order)]
  } else {
    []
  })
}

spec fn shows_count(shown: TaggedCount, plan: Plan, at: Int) -> Bool {
  count = plan.farm.counts.get(at) else return false
  shown.species == count.species
    and shown.height == count.height
    and shown.grade == count.grade
    and plan.unassigned.get(at) == shown.untagged
    and is_permutation(shown.tags, lines_for(plan.tags, plan.orders, at))
}

// The positions of a field's counts, among the farm's first `end`.
pub spec fn counts_in(plan: Plan, field: Str, end: Int) -> [Int] {
  range_list(0, end).filter(at => plan.farm.counts.get(at) is some(count) and count.field == field)
}

pub spec fn shows_counts(shown: [TaggedCount], plan: Plan, positions: [Int]) -> Bool {
  shown.size == positions.size and every row, at in positions { shows_count(shown[row], plan, at) }
}

// Each field has a list, which has that field's counts and no others.
pub spec fn shows_fields(lists: [TaggingList], plan: Plan) -> Bool {
  lists.size == plan.farm.fields.size and every at, field in plan.farm.fields {
    lists[at].field == field.name
      and lists[at].cut_your_own == field.cut_your_own
      and shows_counts(lists[at].counts, plan, counts_in(plan, field.name, plan.farm.counts.size))
  }
}

// A crew finds a line's trees by its field, species, height and grade, so no two of a field's
// counts are shown with the same ones.
pub spec fn are_lines_clear(lists: [TaggingList]) -> Bool {
  every list in lists {
    every row, shown in list.counts {
      every other in 0..row {
        list.counts[other].species != shown.species
          or list.counts[other].height != shown.height
          or list.counts[other].grade != shown.grade
      }
    }
  }
}

pub spec fn shows_order(shown: Outcome, plan: Plan, at: Int) -> Bool {
  order = plan.orders.get(at) else return false
  shown.order == order.id
    and shown.customer == order.customer
    and shown.year == order.year
    and shown.ordered == order.trees
    and shown.tagged == plan.tags.sum(tag => if tag.order == at { tag.trees } else { 0 })
    and plan.expected.get(at) == shown.expected
    and shown.short == order.trees - shown.expected
    and shown.on_hold == rules.is_on_hold(plan.farm, plan.orders, at)
}

// The years are in order. Each contract is listed once, under its own year, whose shortage is the
// sum of its contracts'.
pub spec fn is_forecast_of(years: [YearForecast], contracts: [Outcome]) -> Bool {
  (every at in 1..years.size { years[at - 1].year < years[at].year })
    and (every contract in contracts {
      any due in years { due.year == contract.year }
    })
    and every due in years {
      due.contracts == contracts.filter(contract => contract.year == due.year)
        and due.short == due.contracts.sum(contract => contract.short)
    }
}

// The trees on a count that are tagged for the order with this id.
pub spec fn trees_on(tags: [Tag], orders: [Order], id: Str, count: Int) -> Int {
  tags.sum(
    tag => if tag.count == count and orders.get(tag.order) is some(order) and order.id == id {
      tag.trees
    } else {
      0
    }
  )
}

pub spec fn change_on(nets: [Net], id: Str, count: Int) -> Int {
  nets.sum(net => if net.count == count and net.order == id { net.change } else { 0 })
}

// There's a line for each net change, which names its count and order.
pub spec fn shows_changes(lines: [Change], nets: [Net], plan: Plan) -> Bool {
  lines.size == nets.size and every at, net in nets {
    plan.farm.counts.get(net.count) is some(count)
      and lines[at].field == count.field
      and lines[at].species == count.species
      and lines[at].height == count.height
      and lines[at].grade == count.grade
      and lines[at].order == net.order
      and lines[at].change == net.change
  }
}
