// What the crew has to do to turn the tags that are on the trees into a plan's.
import json { Json }
import ./farm { Count, Grade, Height, Name }
import ./harvest { Plan }
import ./keeping { Reason }
import ./sheet { OldTag }

// The net change for one count and order.
pub data Change {
  field: Name,
  species: Name,
  height: Height,
  grade: Grade,
  order: Name,
  change: Int,   // negative for a removal
  why: Reason?,  // none for an addition
}

pub Change is Json { writes_null = true }

fn Change.new(count: Count, order: Name, change: Int, why: Reason?) -> Change {
  Count { field, species, height, grade, .. } = count
  Change { field, species, height, grade, order, change, why }
}

// They go by field and then by count. A count's removals come first, in the order of the old tags,
// and then its additions, in the order of the tagging list.
pub fn since(old_tags: [OldTag], plan: Plan) -> List<Change> {
  before = Map.of(old_tags, tag => ((tag.count, tag.order), tag.trees))
  now = Map.of(plan.tags, tag => ((tag.count, plan.orders[tag.order].id), tag.trees))
  orders = Map.of(plan.orders, order => (order.id, order))
  kept = Map.of(plan.orders, order => (order.id, keeping.trees_kept(plan.farm, order, old_tags)))

  var by_count = List.filled(plan.farm.counts.size, List<Change>())
  for tag in old_tags {
    count = plan.farm.counts[tag.count]
    trees = now.get((tag.count, tag.order)) else 0
    if trees >= tag.trees { continue }
    why = if orders.get(tag.order) is some(order) {
      is_owed = trees < (kept[tag.order].get(tag.count) else 0)
      keeping.refusal(plan.farm, order, count) else if is_owed { :for_a_contract } else { :spare }
    } else {
      Reason.no_order
    }

    by_count[tag.count].push(Change(count, tag.order, trees - tag.trees, why))
  }

  for tag in plan.tags.sorted_by(tag => plan.orders[tag.order].year) {
    id = plan.orders[tag.order].id
    added = tag.trees - (before.get((tag.count, id)) else 0)
    if added > 0 {
      by_count[tag.count].push(Change(plan.farm.counts[tag.count], id, added, none))
    }
  }

  by_field = by_count.flat_map(changes => changes).group_by(change => change.field)
  plan.farm.fields.flat_map(field => by_field.get(field.name) else [])
}
