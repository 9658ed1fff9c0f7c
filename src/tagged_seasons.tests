// Random farms whose trees are already tagged, and which of those tags may stay. The latter follows
// README.md and NOTES.md, without the library's own helpers.
import random
import ./farm { Farm, Name, Order, Trees }
import ./harvest { Plan }
import ./samples { sheet_for }
import ./seasons { Season, choice_met, survivors, with_random_holds }

// Each tag is (order, position of the count, trees).
pub data TaggedSeason { season: Season, tags: List<(Name, Size, Trees)> }

pub fn TaggedSeason.orders(self) -> List<Order> { @season.farm.contracts + @season.requests }

pub fn TaggedSeason.plan(self) -> Plan {
  harvest.plan(@season.farm, @season.requests, sheet_for(@season.farm, @tags))
}

pub fn TaggedSeason.plan_without_requests(self) -> Plan {
  harvest.plan(@season.farm, [], sheet_for(@season.farm, @tags))
}

// The tags come from an earlier plan with other orders, or are put on at random.
pub fn with_tags(edit rng: random.Rng, season: Season) -> TaggedSeason {
  var tags = if rng.below(3) == 0 {
    scattered_tags(edit rng, season)
  } else {
    earlier_tags(edit rng, season)
  }

  rng.shuffle(edit tags)
  TaggedSeason { season, tags }
}

// The same season, if customers were put on hold after the trees were tagged.
pub fn with_later_holds(edit rng: random.Rng, given: TaggedSeason) -> TaggedSeason {
  TaggedSeason { ..given, season: with_random_holds(edit rng, given.season) }
}

fn earlier_tags(edit rng: random.Rng, season: Season) -> List<(Name, Size, Trees)> {
  var contracts = List<Order>(), requests = List<Order>()
  for at, order in season.farm.contracts + season.requests {
    is_signed = at < season.farm.contracts.size
    if rng.below(if is_signed { 2 } else { 5 }) == 0 { continue }
    var then = order
    if rng.below(4) == 0 {
      then.trees = rng.below(min(2 * order.trees, 1_000_000_000) + 1)
    }

    if rng.below(12) == 0 { then.id = "canceled {order.id}" }
    if is_signed and rng.below(5) > 0 { contracts.push(then) } else { requests.push(then) }
  }

  earlier = harvest.plan(Farm { ..season.farm, contracts }, requests)
  earlier.tags.map(tag => (earlier.orders[tag.order].id, tag.count, tag.trees))
}

fn scattered_tags(edit rng: random.Rng, season: Season) -> List<(Name, Size, Trees)> {
  var tags = List<(Name, Size, Trees)>()
  for at, count in season.farm.counts {
    var left: Int = count.trees, orders = season.farm.contracts + season.requests
    rng.shuffle(edit orders)
    for order in orders {
      if rng.below(if choice_met(order, count) is none { 20 } else { 2 }) > 0 { continue }
      trees = rng.below(left + 1)
      tags.push((order.id, at, trees))
      left -= trees
    }
  }

  tags
}

// For each order and count, the trees that are still tagged after the first four reasons.
pub fn TaggedSeason.kept(self) -> List<List<Int>> {
  counts = @season.farm.counts
  @orders().map(order => {
    ours =
      @tags.filter(((id, at, _)) => id == order.id and choice_met(order, counts[at]) is not none)
    var kept = List.filled(counts.size, 0), cover = 0
    for (_, at, trees) in ours {
      kept[at] = trees
      cover += survivors(order, counts[at], trees)
    }

    if cover / 1_000_000 <= order.trees { return kept }
    for choice in reverse 0..order.accepts.size {
      for (_, at, _) in reverse ours {
        if choice_met(order, counts[at]) != choice { continue }
        one_tree = survivors(order, counts[at], 1)
        while kept[at] > 0 and (cover - one_tree) / 1_000_000 >= order.trees {
          kept[at] -= 1
          cover -= one_tree
        }
      }
    }

    kept
  })
}
