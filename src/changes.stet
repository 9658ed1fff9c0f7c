// What the crew has to do to turn the tags that are on the trees into a plan's.
import json { Json }
import ./farm { Count, Grade, Height, Name, Order, Trees }
import ./harvest { Plan }
import ./keeping { Reason }
import ./report_rules
import ./rules
import ./sheet { OldTag }

// The net change for one count and order.
pub data Change {
  field: Name,
  species: Name,
  height: Height,
  grade: Grade,
  order: Name,
  change: Int,   // negative for a removal
  why: Reason?,  // none for an addition
}

pub Change is Json { writes_null = true }

// A change before it has been put in the crew's words.
pub data Net { count: Size, order: Name, change: Int }

// They go by field and then by count. A count's removals come first, in the order of the old tags,
// and then its additions, in the order of the tagging list.
pub fn since(old_tags: [OldTag], plan: Plan) -> List<Change> {
  claim report_rules.shows_changes(result, net_changes(old_tags, plan), plan)

  var staying = Map<Text, (Order, Map<Size, Trees>)>()
  for order in plan.orders {
    staying[order.id] = (order, keeping.trees_kept(plan.farm, order, old_tags))
  }

  before = Map.of(old_tags, tag => ((tag.count, tag.order), tag.trees))
  net_changes(old_tags, plan).map(net => {
    count = plan.farm.counts[net.count]
    why: Reason? = if net.change > 0 {
      none
    } else if staying.get(net.order) is some((order, kept)) {
      is_owed = before[(net.count, net.order)] + net.change < (kept.get(net.count) else 0)
      keeping.refusal(plan.farm, order, count) else if is_owed { :for_a_contract } else { :spare }
    } else {
      :no_order
    }

    Count { field, species, height, grade, .. } = count
    Change { field, species, height, grade, order: net.order, change: net.change, why }
  })
}

pub fn net_changes(old_tags: [OldTag], plan: Plan) -> List<Net> {
  // The old tags plus the changes are exactly the new plan.
  claim every count: Size, id: Name {
    rules.old_trees_on(old_tags, id, count) + report_rules.change_on(result, id, count)
      == report_rules.trees_on(plan.tags, plan.orders, id, count)
  }

  nets = without_zeros(differences(old_tags, plan))

  // The sort is stable, so removals stay in the order of the old tags.
  fields =
    Map.of_pairs(List.filled_by(plan.farm.fields.size, at => (plan.farm.fields[at].name, at)))
  places = Map.of_pairs(
    List.filled_by(
      plan.orders.size,
      at => (plan.orders[at].id, (Int(plan.orders[at].year), Int(at))),
    )
  )
  nets.sorted_by(
    net => (
      fields[plan.farm.counts[net.count].field],
      net.count,
      if net.change < 0 { (0, 0) } else { places[net.order] },
    )
  )
}

// For each count and order, the trees that it gains. Those of the old tags come first.
fn differences(old_tags: [OldTag], plan: Plan) -> Map<(Size, Name), Int> {
  claim every count: Size, id: Name {
    (result.get((count, id)) else 0)
      == report_rules.trees_on(plan.tags, plan.orders, id, count)
        - rules.old_trees_on(old_tags, id, count)
  }

  var gains = Map<(Size, Name), Int>()
  for tag in old_tags { gains.get_or_insert((tag.count, tag.order), 0) -= tag.trees }
  for tag in plan.tags {
    gains.get_or_insert((tag.count, plan.orders[tag.order].id), 0) += tag.trees
  }

  gains
}

fn without_zeros(gains: Map<(Size, Name), Int>) -> List<Net> {
  claim every count: Size, id: Name {
    report_rules.change_on(result, id, count) == (gains.get((count, id)) else 0)
  }

  var nets = List<Net>()
  for key, change in gains {
    invariant every count: Size, id: Name {
      report_rules.change_on(nets, id, count)
        == if _rest.has((count, id)) { 0 } else { gains.get((count, id)) else 0 }
    }

    if change != 0 { nets.push(Net { count: key.0, order: key.1, change }) }
  }

  nets
}
