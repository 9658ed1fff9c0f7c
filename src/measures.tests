// Ways to read a plan in tests, which use none of the library's own helpers.
import ./harvest { Plan }

// Each of the plan's tags, as (order, position of the count, trees).
pub fn tags_in(plan: Plan) -> List<(Text, Int, Int)> {
  plan.tags.map(tag => (Text(plan.orders[tag.order].id), Int(tag.count), Int(tag.trees)))
}

// For each order and count, the trees that a plan tags.
pub fn trees_in(plan: Plan) -> List<List<Int>> {
  var trees = List.filled(plan.orders.size, List.filled(plan.farm.counts.size, 0))
  for tag in plan.tags { trees[tag.order][tag.count] += tag.trees }
  trees
}
