// The terms that the claims are written in. They follow the spec's words and share no code with the
// planner, so that one slip can't change both. None of this is built into the program.
import ./farm { Choice, Count, Farm, Order, Trees }
import ./ledger { Tag }
import ./sheet { Entry, OldTag, Sheet }

// Whether these trees will be what a choice asks for after this many years.
pub spec fn meets(count: Count, years: Int, choice: Choice) -> Bool {
  height = count.height.units + count.growth.units * years
  choice.species == count.species
    and choice.grades.has(count.grade)
    and choice.min_height.units <= height <= choice.max_height.units
}

pub spec fn is_accepted(order: Order, count: Count, years: Int) -> Bool {
  any choice in order.accepts { meets(count, years, choice) }
}

// Whether the trees meet the buyer's choice at this position, and none that the buyer likes better.
pub spec fn is_best_choice(order: Order, count: Count, years: Int, position: Int) -> Bool {
  0 <= position < order.accepts.size
    and meets(count, years, order.accepts[position])
    and every better in 0..position { not meets(count, years, order.accepts[better]) }
}

pub spec fn is_for_sale(farm: Farm, count: Count) -> Bool {
  every field in farm.fields {
    if field.cut_your_own { field.name != count.field }
  }
}

// A tree's chance, in billionths, of lasting this many years.
pub spec fn chance_of_lasting(count: Count, years: Int) -> Int {
  if years <= 0 { return 1_000_000_000 }
  chance_of_lasting(count, years - 1) * (10_000 - count.loss_percent.units) / 10_000
}

// Rounding never makes that chance better than the exact one, which is (1 - loss) ^ years.
pub proof fn chance_is_never_hopeful(count: Count, years: Int) {
  require years >= 0
  claim chance_of_lasting(count, years) * power(10_000, years)
    <= 1_000_000_000 * power(10_000 - count.loss_percent.units, years)

  if years > 0 { chance_is_never_hopeful(count, years - 1) }
}

spec fn power(base: Int, exponent: Int) -> Int {
  claim if base >= 0 { result >= 0 }

  if exponent <= 0 { 1 } else { power(base, exponent - 1) * base }
}

// A tag is for real trees that are for sale, and that its buyer accepts in the order's year. It
// names the best choice that they meet, and has their true chance of lasting until then.
pub spec fn is_proper(tag: Tag, farm: Farm, orders: [Order]) -> Bool {
  if tag.count >= farm.counts.size or tag.order >= orders.size { return false }
  count = farm.counts[tag.count]
  years = orders[tag.order].year - farm.year
  years >= 0
    and is_for_sale(farm, count)
    and is_accepted(orders[tag.order], count, years)
    and is_best_choice(orders[tag.order], count, years, tag.choice)
    and tag.survival == chance_of_lasting(count, years)
}

pub spec fn trees_tagged(tags: [Tag], count: Int) -> Int {
  tags.sum(tag => if tag.count == count { tag.trees } else { 0 })
}

// How many of an order's tagged trees should survive, in billionths.
pub spec fn survivors(tags: [Tag], order: Int) -> Int {
  tags.sum(tag => if tag.order == order { tag.trees * tag.survival } else { 0 })
}

// Each count's field is exactly one of the farm's, and an id means just one order.
pub spec fn are_names_clear(farm: Farm, orders: [Order]) -> Bool {
  (every count in farm.counts {
    any field in farm.fields { field.name == count.field }
  })
    and (every at, field in farm.fields {
      every other in 0..at { farm.fields[other].name != field.name }
    })
    and every at, order in orders {
      every other in 0..at { orders[other].id != order.id }
    }
}

// No two counts have the same field, species, height and grade.
pub spec fn are_counts_distinct(counts: [Count]) -> Bool {
  every at, count in counts {
    every other in 0..at {
      counts[other].field != count.field
        or counts[other].species != count.species
        or counts[other].height != count.height
        or counts[other].grade != count.grade
    }
  }
}

// Like `survivors`, for just the trees that aren't substitutes.
pub spec fn first_choice_survivors(tags: [Tag], order: Int) -> Int {
  tags.sum(tag => if tag.order == order and tag.choice == 0 { tag.trees * tag.survival } else { 0 })
}

// The whole trees of its first choice that an order can expect.
pub spec fn first_choices(tags: [Tag], order: Int) -> Int {
  first_choice_survivors(tags, order) / 1_000_000_000
}

pub spec fn standing_of(farm: Farm, order: Order) -> Int {
  customer = farm.customers.first_where(customer => customer.name == order.customer) else return 0
  customer.standing
}

// Whether the order at this position is a request, from a customer who's on hold.
pub spec fn is_on_hold(farm: Farm, orders: [Order], at: Int) -> Bool {
  order = orders.get(at) else return false
  at >= farm.contracts.size
    and any customer in farm.customers { customer.on_hold and customer.name == order.customer }
}

// Contracts come before requests, and those on hold come last. Within each, the earlier year goes
// first, and then the better standing.
pub spec fn comes_before(farm: Farm, orders: [Order], first: Int, second: Int) -> Bool {
  a = orders.get(first) else return false
  b = orders.get(second) else return false
  if (first < farm.contracts.size) != (second < farm.contracts.size) { return first < second }
  if is_on_hold(farm, orders, first) != is_on_hold(farm, orders, second) {
    return is_on_hold(farm, orders, second)
  }

  if a.year != b.year { return a.year < b.year }
  standing_of(farm, a) < standing_of(farm, b)
}

// The trees on a count that are tagged for orders that come after this one. Those before the
// position `first_open` are left out, and so are kept trees, unless a request holds them and this
// order is a contract.
pub spec fn held_by_later(
  farm: Farm,
  orders: [Order],
  tags: [Tag],
  first_open: Int,
  order: Int,
  count: Int,
) -> Int {
  tags.sum(
    tag => if tag.count == count
        and tag.order >= first_open
        and comes_before(farm, orders, order, tag.order) {
      if order < farm.contracts.size <= tag.order {
        tag.trees
      } else {
        max(0, tag.trees - tag.kept)
      }
    } else {
      0
    }
  )
}

// What one of a count's trees is worth to an order, in billionths of a survivor.
pub spec fn worth(farm: Farm, order: Order, at: Int) -> Int {
  count = farm.counts.get(at) else return 0
  years = order.year - farm.year
  if is_for_sale(farm, count) and is_accepted(order, count, years) {
    chance_of_lasting(count, years)
  } else {
    0
  }
}

// What an order could expect if it had its own trees, all the untagged ones, and all those of later
// orders. A request on hold can have only its own.
pub spec fn could_expect(
  farm: Farm,
  orders: [Order],
  tags: [Tag],
  untagged: [Trees],
  first_open: Int,
  at: Int,
) -> Int {
  order = orders.get(at) else return 0
  if is_on_hold(farm, orders, at) { return min(order.trees, survivors(tags, at) / 1_000_000_000) }
  extra = range_list(0, farm.counts.size).sum(
    count => (
      (untagged.get(count) else 0) + held_by_later(farm, orders, tags, first_open, at, count)
    ) * worth(farm, order, count)
  )
  min(order.trees, (survivors(tags, at) + extra) / 1_000_000_000)
}

pub proof fn empty_tags_add_nothing(
  farm: Farm,
  orders: [Order],
  tags: [Tag],
  untagged: [Trees],
  first_open: Int,
  at: Int,
) {
  spec held = tags.filter(tag => tag.trees > 0)
  claim survivors(held, at) == survivors(tags, at)
  claim could_expect(farm, orders, held, untagged, first_open, at)
    == could_expect(farm, orders, tags, untagged, first_open, at)

  prove every count in 0..farm.counts.size {
    held_by_later(farm, orders, held, first_open, at, count)
      == held_by_later(farm, orders, tags, first_open, at, count)
  }
}

// The old tags are the sheet's, each on the count that it names.
pub spec fn are_tags_of(old_tags: [OldTag], farm: Farm, tagged: Sheet) -> Bool {
  old_tags.size == tagged.tags.size
    and every at, entry in tagged.tags { is_tag_of(old_tags[at], farm, entry) }
}

pub spec fn is_tag_of(tag: OldTag, farm: Farm, entry: Entry) -> Bool {
  count = farm.counts.get(tag.count) else return false
  tag.order == entry.order
    and tag.trees == entry.trees
    and count.field == entry.field
    and count.species == entry.species
    and count.height == entry.height
    and count.grade == entry.grade
}

pub spec fn old_trees_on(old_tags: [OldTag], id: Str, count: Int) -> Int {
  old_tags.sum(tag => if tag.order == id and tag.count == count { tag.trees } else { 0 })
}

pub spec fn trees_on(tags: [Tag], order: Int, count: Int) -> Int {
  tags.sum(tag => if tag.order == order and tag.count == count { tag.trees } else { 0 })
}

pub spec fn kept_on(tags: [Tag], order: Int, count: Int) -> Int {
  tags.sum(tag => if tag.order == order and tag.count == count { Int(tag.kept) } else { 0 })
}

// Whether a count is for sale, and its buyer accepts it in the order's year.
pub spec fn can_have(farm: Farm, order: Order, at: Int) -> Bool {
  count = farm.counts.get(at) else return false
  is_for_sale(farm, count) and is_accepted(order, count, order.year - farm.year)
}

// Whether the old tags that an order can have give a whole survivor more than it ordered.
pub spec fn has_spares(farm: Farm, order: Order, old_tags: [OldTag]) -> Bool {
  old_survivors(farm, order, old_tags) >= (order.trees + 1) * 1_000_000_000
}

pub spec fn old_survivors(farm: Farm, order: Order, old_tags: [OldTag]) -> Int {
  old_tags.sum(tag => if tag.order == order.id {
    tag.trees * worth(farm, order, tag.count)
  } else {
    0
  })
}

// All that an order may keep of its old tags, apart from what it has to spare, and nothing more.
pub spec fn is_kept_of(
  kept: Map<Size, Trees>,
  farm: Farm,
  order: Order,
  old_tags: [OldTag],
) -> Bool {
  every count: Size {
    (kept.get(count) else 0) <= old_trees_on(old_tags, order.id, count)
      and if can_have(farm, order, count) and not has_spares(farm, order, old_tags) {
        (kept.get(count) else 0) == old_trees_on(old_tags, order.id, count)
      }
  }
}

// Wherever a tag has lost kept trees, none is untagged and no request has any new ones.
pub spec fn are_losses_to_contracts(farm: Farm, tags: [Tag], untagged: [Trees]) -> Bool {
  every tag in tags {
    if tag.trees < tag.kept {
      untagged.get(tag.count) == 0 and every other in tags {
        if other.count == tag.count and other.order >= farm.contracts.size {
          other.trees <= other.kept
        }
      }
    }
  }
}

// The same, for all of an order's trees on a count.
pub spec fn is_loss_to_contracts(
  farm: Farm,
  tags: [Tag],
  untagged: [Trees],
  order: Int,
  count: Int,
) -> Bool {
  if trees_on(tags, order, count) < kept_on(tags, order, count) {
    order >= farm.contracts.size and untagged.get(count) == 0 and every other: Int {
      if other >= farm.contracts.size {
        trees_on(tags, other, count) <= kept_on(tags, other, count)
      }
    }
  }
}

// An order with none to spare loses a tag that it can have only if it's a request, and contracts
// get the trees. None of that count's is untagged, and no request gains one.
pub spec fn have_tags_stayed(
  farm: Farm,
  orders: [Order],
  old_tags: [OldTag],
  tags: [Tag],
  untagged: [Trees],
) -> Bool {
  every at, order in orders {
    every count in 0..farm.counts.size {
      if can_have(farm, order, count)
          and not has_spares(farm, order, old_tags)
          and trees_on(tags, at, count) < old_trees_on(old_tags, order.id, count) {
        at >= farm.contracts.size and untagged.get(count) == 0 and every other, request in orders {
          other < farm.contracts.size
            or trees_on(tags, other, count) <= old_trees_on(old_tags, request.id, count)
        }
      }
    }
  }
}

// On each count, a request on hold has no more trees than its old tags gave it.
pub spec fn are_holds_kept(farm: Farm, orders: [Order], old_tags: [OldTag], tags: [Tag]) -> Bool {
  every at, order in orders {
    every count in 0..farm.counts.size {
      if is_on_hold(farm, orders, at) {
        trees_on(tags, at, count) <= old_trees_on(old_tags, order.id, count)
      }
    }
  }
}
