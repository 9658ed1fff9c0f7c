// Ways to read a plan in tests, which use none of the library's own helpers.
import ./harvest { Plan }
import ./seasons { choice_met, survivors }

// Each of the plan's tags, as (order, position of the count, trees).
pub fn tags_in(plan: Plan) -> List<(Text, Int, Int)> {
  plan.tags.map(tag => (Text(plan.orders[tag.order].id), Int(tag.count), Int(tag.trees)))
}

// For each order and count, the trees that a plan tags.
pub fn trees_in(plan: Plan) -> List<List<Int>> {
  List.filled_by(plan.orders.size, order => trees_for(plan, order))
}

fn trees_for(plan: Plan, order: Int) -> List<Int> {
  var trees = List.filled(plan.farm.counts.size, 0)
  for tag in plan.tags {
    if tag.order == order { trees[tag.count] += tag.trees }
  }

  trees
}

// An order's survivors among these trees of each count, in millionths. Only the trees of its first
// `choices` choices are counted.
pub fn survivors_among(plan: Plan, order: Int, trees: [Int], choices: Int) -> Int {
  var total = 0
  for at, count in plan.farm.counts {
    if trees[at] > 0 and choice_met(plan.orders[order], count) is some(met) and met < choices {
      total += survivors(plan.orders[order], count, trees[at])
    }
  }

  total
}

// The same, among the trees that the plan tags for it.
pub fn survivors_within(plan: Plan, order: Int, choices: Int) -> Int {
  survivors_among(plan, order, trees_for(plan, order), choices)
}
