// A plan is made in two rounds, one for the contracts and then one for the requests. This has what
// each round guarantees, which is what `harvest.plan` proves its claims from.
import ./farm { Farm, Order }
import ./keeping
import ./ledger { Ledger, Tag }
import ./rules
import ./sharing
import ./sheet { OldTag }

pub type Commitment = signed | uncommitted

// The contracts get their promises before the ledger has heard of any request, or of its tags.
pub fn reserve(farm: Farm, old_tags: [OldTag]) -> Ledger {
  var ledger = Ledger.new(farm)
  serve(edit ledger, farm.contracts, old_tags, :signed)
  ledger
}

// Adds these orders to the ledger with the old tags that they may keep, finds them trees, and
// promises them those.
pub fn serve(edit ledger: Ledger, orders: [Order], old_tags: [OldTag], commitment: Commitment) {
  claim identical(ledger.farm, old ledger.farm), ledger.orders == old ledger.orders + orders
  claim ledger.promised.size == ledger.orders.size
  claim every at, before in old ledger.kept { identical(ledger.kept[at], before) }
  claim every at in (old ledger.orders).size..ledger.orders.size {
    rules.is_kept_of(ledger.kept[at], ledger.farm, ledger.orders[at], old_tags)
  }

  claim rules.are_losses_to_contracts(ledger.farm, ledger.tags, ledger.free)
  claim every at, order in ledger.orders {
    ledger.promised[at] == min(order.trees, ledger.cover[at] / 1_000_000_000)
  }

  claim every at, before in old ledger.promised { ledger.promised[at] >= before }
  claim every at, before in old ledger.first_promised { ledger.first_promised[at] >= before }
  claim every at, trees in ledger.first_promised {
    trees >= ledger.first_cover[at] / 1_000_000_000 - 1
  }

  claim every at, promised in ledger.promised {
    promised >= rules.could_expect(
      ledger.farm,
      ledger.orders,
      ledger.tags,
      ledger.free,
      old ledger.promised.size,
      at,
    )
  }

  for at, order in orders {
    invariant ledger.orders == old ledger.orders + orders[..at]

    ledger.add_order(order, keeping.trees_kept(ledger.farm, order, old_tags))
  }

  match commitment {
    :signed => sharing.serve_contracts(edit ledger)
    :uncommitted => sharing.serve_requests(edit ledger)
  }

  ledger.confirm()
}

// The ledger's tags, without the empty ones. Leaving those out breaks no rule. Only the claims use
// `old_tags`, which are those that the ledger's orders were served around.
pub fn tags_with_trees(ledger: Ledger, old_tags: [OldTag]) -> List<Tag> {
  proved require rules.are_losses_to_contracts(ledger.farm, ledger.tags, ledger.free)
  proved require every at, order in ledger.orders {
    rules.is_kept_of(ledger.kept[at], ledger.farm, order, old_tags)
  }

  claim every first_open: Int, at: Int {
    rules.could_expect(ledger.farm, ledger.orders, result, ledger.free, first_open, at)
      == rules.could_expect(ledger.farm, ledger.orders, ledger.tags, ledger.free, first_open, at)
  } by {
    rules.empty_tags_add_nothing(
      ledger.farm, ledger.orders, ledger.tags, ledger.free, first_open, at,
    )
  }

  claim rules.are_holds_kept(ledger.farm, ledger.orders, old_tags, result)
  claim if old_tags.is_empty() {
    every tag in result { not rules.is_on_hold(ledger.farm, ledger.orders, tag.order) }
  }

  claim rules.have_tags_stayed(ledger.farm, ledger.orders, old_tags, result, ledger.free)

  tags = ledger.tags.filter(tag => tag.trees > 0)
  prove every at, order in ledger.orders {
    every count in 0..ledger.farm.counts.size {
      rules.trees_on(tags, at, count) == rules.trees_on(ledger.tags, at, count)
        and rules.kept_on(ledger.tags, at, count) <= rules.old_trees_on(old_tags, order.id, count)
    }
  }

  prove every at in 0..ledger.orders.size {
    every count in 0..ledger.farm.counts.size {
      rules.is_loss_to_contracts(ledger.farm, ledger.tags, ledger.free, at, count)
    }
  }

  tags
}
