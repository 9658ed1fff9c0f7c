// A chain moves one order as far as it can go before it moves the next, and freed trees go to the
// first that can use them. So orders that are alike come to have different mixes, until this evens
// them out.
part of matching

// Trees that a later order holds, and that would do for the alike orders.
data RivalLot { tag: Size, lot: Lot }

// Shares the trees of some alike orders evenly among them, or returns false if it leaves them. If
// rounding takes trees from the `later` orders, it starts from the last. Whoever it costs a tree
// looks for another.
pub fn Matcher.even_out(edit self, edit ledger: Ledger, alike: [Size], later: [Size]) -> Bool {
  claim result or identical(ledger, old ledger)

  held = alike.map(order => @hand(ledger, order))
  untagged = @lots(ledger, alike[0], tag => ledger.free[tag.count])
  rivals = @rival_lots(ledger, alike[0], later)
  tagged = rivals.map(rival => rival.lot)
  dealt = dealing.even_hands(held, untagged, tagged) else return false

  var wanted = Map<Size, Int>()
  for place, order in alike {
    tags = @options[order]
    for lot in held[place].lots { wanted[tags[lot.option]] = 0 }
    for lot in dealt[place].lots { wanted.get_or_insert(tags[lot.option], 0) += lot.trees }
  }

  // These are filled last, so they keep whatever the deal has left them.
  for rival in reverse rivals { wanted[rival.tag] = rival.lot.trees }

  had = later.map(other => ledger.expected(other))
  if not ledger.retag(wanted) { return false }
  for at, _ in wanted { @note_change(ledger, at) }
  for place, order in alike {
    @trim(edit ledger, order, min(ledger.expected(order), dealt[place].number))
  }

  @make_up(edit ledger, alike + later, dealt.map(hand => hand.number) + had)
  true
}

// Offers free trees to some alike orders in turn, a survivor at a time, so that they share them.
pub fn Matcher.improve_in_step(edit self, edit ledger: Ledger, alike: [Size]) {
  for _ in 0..most_steps {
    var is_improving = false
    for order in alike {
      if @improve(edit ledger, order, most: 1) { is_improving = true }
    }

    if not is_improving { break }
  }
}

fn Matcher.hand(self, ledger: Ledger, order: Size) -> Hand {
  Hand {
    ordered: ledger.orders[order].trees,
    number: ledger.expected(order),
    promised: ledger.promised.get(order) else 0,
    first_promised: ledger.first_promised[order],
    lots: @lots(ledger, order, tag => tag.movable()),
    kept: @lots(ledger, order, tag => tag.still_kept()),
  }
}

// A lot for each of an order's options that has any of these trees.
fn Matcher.lots(self, ledger: Ledger, order: Size, trees_of: fn(Tag) -> Int) -> List<Lot> {
  var lots = List<Lot>()
  for option, at in @options[order] {
    tag = ledger.tags[at]
    trees = trees_of(tag)
    if trees > 0 {
      lots.push(Lot { option, choice: tag.choice, survival: tag.survival, trees })
    }
  }

  lots
}

// Those of the last order come first.
fn Matcher.rival_lots(self, ledger: Ledger, order: Size, later: [Size]) -> List<RivalLot> {
  places = Map.of_pairs(List.filled_by(later.size, place => (later[place], place)))
  var rivals = List<RivalLot>()
  for option, at in @options[order] {
    ours = ledger.tags[at]
    for tag in @holders[ours.count] {
      if not places.has(ledger.tags[tag].order) { continue }
      trees = ledger.tags[tag].movable()
      rivals.push(RivalLot {
        tag,
        lot: Lot { option, choice: ours.choice, survival: ours.survival, trees },
      })
    }
  }

  rivals.sorted_by(rival => -places[ledger.tags[rival.tag].order])
}
