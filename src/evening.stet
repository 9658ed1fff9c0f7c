// A chain moves one order as far as it can go before it moves the next, and freed trees go to the
// first that can use them. So orders that are alike come to have different mixes, until this evens
// them out.
import ./allowance { Allowance }
import ./dealing
import ./draft { Draft }
import ./hands { Hand, Lot }
import ./ledger { Tag }
import ./matching

// Trees that a later order holds, and that would do for the alike orders.
data RivalLot { tag: Size, lot: Lot }

// Shares the trees of some alike orders evenly among them, or returns false if it leaves them. If
// rounding takes trees from the `later` orders, it starts from the last. Whoever it costs a tree
// looks for another.
pub fn even_out(edit draft: Draft, allowance: Allowance, alike: [Size], later: [Size]) -> Bool {
  claim result or identical(draft.ledger, old draft.ledger)

  held = alike.map(order => hand_of(draft, order))
  untagged = lots_of(draft, alike[0], tag => draft.ledger.free[tag.count])
  rivals = rival_lots(draft, alike[0], later)
  tagged = rivals.map(rival => rival.lot)
  dealt = dealing.even_hands(held, untagged, tagged) else return false

  var wanted = Map<Size, Int>()
  for place, order in alike {
    tags = draft.options[order]
    for lot in held[place].lots { wanted[tags[lot.option]] = 0 }
    for lot in dealt[place].lots { wanted.get_or_insert(tags[lot.option], 0) += lot.trees }
  }

  // These are filled last, so they keep whatever the deal has left them.
  for rival in reverse rivals { wanted[rival.tag] = rival.lot.trees }

  had = later.map(other => draft.ledger.expected(other))
  if not draft.retag(wanted) { return false }
  for place, order in alike {
    draft.trim(order, min(draft.ledger.expected(order), dealt[place].number))
  }

  matching.make_up(edit draft, allowance, alike + later, dealt.map(hand => hand.number) + had)
  true
}

fn hand_of(draft: Draft, order: Size) -> Hand {
  Hand {
    ordered: draft.ledger.orders[order].trees,
    number: draft.ledger.expected(order),
    promised: draft.ledger.promised.get(order) else 0,
    first_promised: draft.ledger.first_promised[order],
    lots: lots_of(draft, order, tag => tag.movable()),
    kept: lots_of(draft, order, tag => tag.still_kept()),
  }
}

// A lot for each of an order's options that has any of these trees.
fn lots_of(draft: Draft, order: Size, trees_of: fn(Tag) -> Int) -> List<Lot> {
  var lots = List<Lot>()
  for option, at in draft.options[order] {
    tag = draft.tag(at)
    trees = trees_of(tag)
    if trees > 0 {
      lots.push(Lot { option, choice: tag.choice, survival: tag.survival, trees })
    }
  }

  lots
}

// Those of the last order come first.
fn rival_lots(draft: Draft, order: Size, later: [Size]) -> List<RivalLot> {
  places = Map.of_pairs(List.filled_by(later.size, place => (later[place], place)))
  var rivals = List<RivalLot>()
  for option, at in draft.options[order] {
    ours = draft.tag(at)
    for tag in draft.holders[ours.count] {
      if not places.has(draft.tag(tag).order) { continue }
      trees = draft.tag(tag).movable()
      rivals.push(RivalLot {
        tag,
        lot: Lot { option, choice: ours.choice, survival: ours.survival, trees },
      })
    }
  }

  rivals.sorted_by(rival => -places[draft.tag(rival.tag).order])
}
