// The planner's steps, in order: first for the contracts, and then for the requests.
//
// A tier is a group of equals, which are orders with the same rank. Tiers are served in turn.
import ./allowance { Allowance, any_choice }
import ./draft { Draft }
import ./first_choices
import ./free_trees { offer_leftovers }
import ./ledger { Ledger }
import ./priority { Rank }
import ./proportion
import ./reclaiming
import ./rules
import ./settling { Queue }
import ./upgrades

// Finds trees for the contracts. The ledger has no requests yet.
pub fn serve_contracts(edit ledger: Ledger) {
  claim every order in 0..ledger.orders.size { priority.is_served_in_turn(ledger, order) }
  claim rules.are_losses_to_contracts(ledger.farm, ledger.tags, ledger.free)

  var queue = Queue { ranks: priority.ranks(ledger), served: [] }
  tiers = tiers_where(queue.ranks, order => ledger.is_contract(order))
  var draft = Draft(ledger)
  allowance = Allowance(ledger)
  for tier in tiers {
    serve_contract_tier(edit draft, allowance, tier, earlier: queue.served)
    queue.served.extend(tier)
    offer_leftovers(edit draft, allowance, queue.served)
  }

  // Any contract can move another to a substitute, so none is settled until all are served.
  take_back_substitutes(edit draft, allowance, tiers)
  offer_leftovers(edit draft, allowance, queue.served)

  // A contract takes a substitute sooner than let an even mix leave another short.
  flexible = allowance.up_to(any_choice, queue.served)
  settling.settle(edit draft, allowance, queue, queue.served, when_evening: flexible)
  ledger = draft.ledger
}

// Finds trees for the requests. The contracts have been promised theirs.
pub fn serve_requests(edit ledger: Ledger) {
  claim every order in 0..ledger.orders.size { priority.is_served_in_turn(ledger, order) }
  claim rules.are_losses_to_contracts(ledger.farm, ledger.tags, ledger.free)

  ranks = priority.ranks(ledger)
  contract_tiers = tiers_where(ranks, order => ledger.is_contract(order))
  var queue = Queue { ranks, served: contract_tiers.flat_map(tier => tier) }
  var tiers = tiers_where(ranks, order => not ledger.is_contract(order))
  has_reclaimed = reclaiming.reclaim_tags(edit ledger, tiers)

  var draft = Draft(ledger), allowance = Allowance(ledger)
  for tier in contract_tiers { first_choices.save_once_settled(draft, edit allowance, tier) }

  // Requests on hold keep their old tags, and take no further part. If that leaves nothing that
  // moves the contracts, they aren't settled again, since it could shift an odd tree.
  tiers.retain(tier => not ledger.on_hold[tier[0]])
  if tiers.is_empty() and not has_reclaimed {
    settling.restore_priority(edit draft, allowance, queue)
    ledger = draft.ledger
    return
  }

  // A request never costs an order with a higher priority its better choice. So each tier is
  // settled, even if it has to give trees back, before the next is served.
  for tier in tiers {
    serve_request_tier(edit draft, allowance, tier, earlier: queue.served)
    queue.served.extend(tier)
    take_back_substitutes(edit draft, allowance, [tier])
    offer_leftovers(edit draft, allowance, queue.served)
    settling.settle(
      edit draft,
      allowance,
      queue,
      tier,
      when_evening: allowance,
      last: ranks[tier[0]],
    )
    first_choices.save_once_settled(draft, edit allowance, tier)
  }

  // The requests' moves can have upset the contracts' mixes, and each other's.
  settling.settle(edit draft, allowance, queue, queue.served, when_evening: allowance)
  ledger = draft.ledger
}

// Contracts try their own choices first. Then any contract so far may be moved to a substitute,
// sooner than let one of these go short.
fn serve_contract_tier(edit draft: Draft, allowance: Allowance, tier: [Size], earlier: [Size]) {
  flexible = allowance.up_to(any_choice, earlier + tier)
  var saved_for = List<Size>()
  loop {
    offer_each_choice(edit draft, allowance, tier, saved_for)
    offer_allowed_trees(edit draft, flexible, tier, saved_for)
    saved_for = undo_if_displaced(edit draft, allowance, tier, earlier, saved_for) else break
  }
}

// Requests only move each other to substitutes.
fn serve_request_tier(edit draft: Draft, allowance: Allowance, tier: [Size], earlier: [Size]) {
  var saved_for = List<Size>()
  loop {
    offer_each_choice(edit draft, allowance, tier, saved_for)
    saved_for = undo_if_displaced(edit draft, allowance, tier, earlier, saved_for) else break
  }
}

// An order's first choice can go to an equal as a substitute, but only if it ends up full. That
// isn't known until the tier has been served. So if it doesn't, this takes the tier's trees back,
// and returns the orders that first choices should be saved for when it's served again.
fn undo_if_displaced(
  edit draft: Draft,
  allowance: Allowance,
  tier: [Size],
  earlier: [Size],
  saved_for: [Size],
) -> List<Size>? {
  displaced = first_choices.displaced(draft, allowance, tier)
  if displaced.all(order => saved_for.has(order)) { return none }

  to_save_for = tier.filter(order => saved_for.has(order) or draft.ledger.is_short(order))
  for order in tier { draft.trim(order, 0) }
  offer_leftovers(edit draft, allowance, earlier)
  to_save_for
}

// Everyone in a tier is offered their first choice, then their second, and so on.
fn offer_each_choice(edit draft: Draft, allowance: Allowance, tier: [Size], saved_for: [Size]) {
  for choice in 0..most_choices(draft.ledger, tier) {
    offer_allowed_trees(edit draft, allowance.up_to(choice, tier), tier, saved_for)
  }
}

// Fills a tier as far as the allowance lets it. A first choice that's saved for an order is only
// offered as a substitute once that order is full.
fn offer_allowed_trees(edit draft: Draft, allowance: Allowance, tier: [Size], saved_for: [Size]) {
  loop {
    short = saved_for.filter(order => draft.ledger.is_short(order))
    saving = first_choices.saved_while_serving(draft, allowance, tier, short)
    proportion.fill_equals(edit draft, saving, tier)
    if short.all(order => draft.ledger.is_short(order)) { break }
  }
}

// Takes back the substitutes that these tiers needn't have. Each may move the later ones to
// substitutes in its place, and first choices are seen to before second ones.
fn take_back_substitutes(edit draft: Draft, allowance: Allowance, tiers: [List<Size>]) {
  for place, tier in tiers {
    moving_later = allowance.up_to(any_choice, tiers[place + 1..].flat_map(later => later))
    for choice in 0..most_choices(draft.ledger, tier) - 1 {
      for order in tier { upgrades.upgrade(edit draft, moving_later, order, choice) }
    }
  }

  // Where losses differ, that can free trees, which equals have to share. A trade is made before
  // anyone is known to want the trees that it frees, so it mustn't hand out substitutes again.
  stricter = allowance.without_trading_down()
  for tier in tiers { offer_each_choice(edit draft, stricter, tier, saved_for: []) }
}

fn most_choices(ledger: Ledger, orders: [Size]) -> Size {
  orders.map(order => ledger.orders[order].accepts.size).max() else panic("a tier has an order")
}

// Groups the orders that pass a test into tiers, with the first to be served first.
fn tiers_where(ranks: [Rank], is_included: fn(Size) -> Bool) -> List<List<Size>> {
  var by_rank = Map<Rank, List<Size>>()
  for order, rank in ranks {
    if is_included(order) { by_rank.get_or_insert(rank, []).push(order) }
  }

  by_rank.entry_list().sorted_by(entry => entry.key).map(entry => entry.value)
}
