// Which of the tags that are on the trees an order may keep. This only looks at one order, so it
// leaves out the last reason, that a contract needs a request's trees.
import json { Json }
import ./farm { Count, Farm, Order, Trees }
import ./growth { Survival, certain }
import ./rules
import ./sheet { OldTag }

// Why a tag comes off, in the order that they're applied.
pub table Reason | label: Str {
  no_order       | "no order"
  cut_your_own   | "cut-your-own"
  not_accepted   | "not accepted"
  spare          | "spare"
  for_a_contract | "for a contract"
}

pub Reason is Json {
  no_order as "no order"
  cut_your_own as "cut-your-own"
  not_accepted as "not accepted"
  for_a_contract as "for a contract"
}

// An old tag that its order can use.
data Usable { count: Size, choice: Size, survival: Survival, trees: Trees }

// Why an order can't have any of a count's trees, or none if it can.
pub fn refusal(farm: Farm, order: Order, count: Count) -> Reason? {
  if farm.is_cut_your_own(count.field) { return :cut_your_own }
  if growth.best_choice(order, count, farm.year) is none { return :not_accepted }
  none
}

// The trees that an order keeps on each count. Other orders' tags are passed over.
pub fn trees_kept(farm: Farm, order: Order, tagged: [OldTag]) -> Map<Size, Trees> {
  claim rules.is_kept_of(result, farm, order, tagged)

  var usable = usable_tags(farm, order, tagged).sorted_by(tag => tag.choice)
  take_off_spares(edit usable, order.trees)
  by_count(usable)
}

spec fn trees_on(tags: [Usable], count: Int) -> Int {
  tags.sum(tag => if tag.count == count { tag.trees } else { 0 })
}

spec fn survivors(tags: [Usable]) -> Int { tags.sum(tag => tag.trees * tag.survival) }

fn usable_tags(farm: Farm, order: Order, tagged: [OldTag]) -> List<Usable> {
  claim survivors(result) == rules.old_survivors(farm, order, tagged)
  claim every count: Size {
    trees_on(result, count)
      == if rules.can_have(farm, order, count) {
        rules.old_trees_on(tagged, order.id, count)
      } else {
        0
      }
  }

  var usable = List<Usable>()
  for at, tag in tagged {
    invariant survivors(usable) == rules.old_survivors(farm, order, tagged[..at])

    if tag.order != order.id { continue }
    count = farm.counts[tag.count]
    if farm.is_cut_your_own(count.field) { continue }
    choice = growth.best_choice(order, count, farm.year) else continue
    survival = growth.survival_after(count, order.year - farm.year)
    usable.push(Usable { count: tag.count, choice, survival, trees: tag.trees })
  }

  usable
}

// If the tags give a whole survivor more than was ordered, takes trees off while the order stays
// full, starting from the last tag.
fn take_off_spares(edit tags: [Usable], ordered: Trees) {
  claim every count: Size { trees_on(tags, count) <= trees_on(old tags, count) }
  claim if survivors(old tags) < (ordered + 1) * certain {
    identical(tags, old tags)
  } else {
    survivors(tags) >= ordered * certain
  }

  var spare = tags.sum(tag => i128(tag.trees * tag.survival)) - ordered * certain
  if spare < certain { return }
  for at in reverse 0..tags.size {
    invariant spare == survivors(tags) - ordered * certain and spare >= 0

    tag = tags[at]
    trees = if tag.trees * tag.survival <= spare { tag.trees } else { Int(spare / tag.survival) }
    tags[at].trees -= trees
    spare -= trees * tag.survival
  }
}

fn by_count(tags: [Usable]) -> Map<Size, Trees> {
  claim every count: Size { (result.get(count) else 0) == trees_on(tags, count) }

  var trees = Map<Size, Trees>()
  for at, tag in tags {
    invariant every count: Size { (trees.get(count) else 0) == trees_on(tags[..at], count) }

    trees.get_or_insert(tag.count, 0) += tag.trees
  }

  trees
}
