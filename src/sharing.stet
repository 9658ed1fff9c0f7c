// Decides who is served first.
import ./allowance { Allowance, any_choice }
import ./draft { Draft }
import ./evening
import ./farm { Choice, Grade }
import ./first_choices
import ./free_trees { offer_leftovers }
import ./giving_way
import ./ledger { Ledger }
import ./matching
import ./priority { Rank }
import ./proportion
import ./reclaiming
import ./rules
import ./upgrades

pub type Commitment = signed | uncommitted

// Evening out nearly always settles in a turn or two, but odd trees can go back and forth for ever.
const most_turns = 8

// Finds trees for the orders that the ledger hasn't confirmed yet.
pub fn serve_new_orders(edit ledger: Ledger, commitment: Commitment) {
  claim every order in 0..ledger.orders.size { priority.is_served_in_turn(ledger, order) }
  claim rules.are_losses_to_contracts(ledger.farm, ledger.tags, ledger.free)

  ranks = priority.ranks(ledger)
  old_tiers = tiers(ranks, 0, ledger.promised.size)
  var served = old_tiers.flat_map(tier => tier)
  var new_tiers = tiers(ranks, ledger.promised.size, ledger.orders.size)
  has_reclaimed = commitment is :uncommitted and reclaiming.reclaim_tags(edit ledger, new_tiers)

  // Requests on hold keep their old tags, and take no further part.
  new_tiers.retain(tier => not ledger.on_hold[tier[0]])

  var draft = Draft(ledger)
  var allowance = Allowance(ledger)
  for tier in old_tiers { first_choices.save_once_settled(draft, edit allowance, tier) }

  for tier in new_tiers {
    serve_tier(edit draft, allowance, tier, served, commitment)
    served.extend(tier)
    match commitment {
      :signed => offer_leftovers(edit draft, allowance, served)
      // A request never costs an order with a higher priority its better choice. So each tier is
      // settled, even if it has to give trees back, before the next is served.
      :uncommitted => {
        upgrade(edit draft, allowance, [tier])
        offer_leftovers(edit draft, allowance, served)
        settle(edit draft, allowance, ranks, served, tier, ranks[tier[0]])
        first_choices.save_once_settled(draft, edit allowance, tier)
      }
    }
  }

  // Any contract can move another to a substitute, so theirs aren't settled until all are served.
  if commitment is :signed {
    upgrade(edit draft, allowance, new_tiers)
    offer_leftovers(edit draft, allowance, served)
  }

  // If every request is on hold, the contracts may not have been moved at all. They're left as they
  // are then, since evening them out again could shift an odd tree.
  unsettled = if has_reclaimed or not new_tiers.is_empty() { served[..] } else { [] }
  settle(edit draft, allowance, ranks, served, unsettled, none)
  ledger = draft.ledger
}

// An order's first choice can go to an equal as a substitute, but only if it ends up full. That
// isn't known until the tier has been served. So if it doesn't, the tier is served again, with the
// first choices of its short orders guarded.
fn serve_tier(
  edit draft: Draft,
  allowance: Allowance,
  tier: [Size],
  earlier: [Size],
  commitment: Commitment,
) {
  var guarded = List<Size>()
  loop {
    share(edit draft, allowance, tier, guarded)

    // A contract is given a substitute sooner than let another go short.
    if commitment is :signed {
      divide(edit draft, allowance.up_to(any_choice, earlier + tier), tier, guarded)
    }

    if first_choices.displaced(draft, allowance, tier).all(order => guarded.has(order)) { break }
    guarded = tier.filter(order => guarded.has(order) or draft.ledger.is_short(order))
    for order in tier { draft.trim(order, 0) }
    offer_leftovers(edit draft, allowance, earlier)
  }
}

// Everyone in a tier is offered their first choice before anyone is offered a substitute.
fn share(edit draft: Draft, allowance: Allowance, tier: [Size], guarded: [Size] = []) {
  for choice in 0..most_choices(draft.ledger, tier) {
    divide(edit draft, allowance.up_to(choice, tier), tier, guarded)
  }
}

// The first choice of a `guarded` order is only offered as a substitute once that order is full.
fn divide(edit draft: Draft, allowance: Allowance, tier: [Size], guarded: [Size]) {
  loop {
    short = guarded.filter(order => draft.ledger.is_short(order))
    saving = first_choices.saved_while_serving(draft, allowance, tier, short)
    proportion.divide(edit draft, saving, tier)
    if short.all(order => draft.ledger.is_short(order)) { break }
  }
}

// Takes back the substitutes that these tiers needn't have. Each may move the later ones to
// substitutes in its place, and first choices are seen to before second ones.
fn upgrade(edit draft: Draft, allowance: Allowance, in_turn: [List<Size>]) {
  for place, tier in in_turn {
    moving_later = allowance.up_to(any_choice, in_turn[place + 1..].flat_map(later => later))
    for choice in 0..most_choices(draft.ledger, tier) - 1 {
      for order in tier { upgrades.upgrade(edit draft, moving_later, order, choice) }
    }
  }

  // Where losses differ, that can free trees, which equals have to share. A trade is made before
  // anyone is known to want the trees that it frees, so it mustn't hand out substitutes again.
  for tier in in_turn { share(edit draft, allowance.without_trading_down(), tier) }
}

// Restores priority, gives those of these `orders` that are alike the same mix, and returns their
// first choices. Each of the three can upset the others, so they take turns.
fn settle(
  edit draft: Draft,
  allowance: Allowance,
  ranks: [Rank],
  served: [Size],
  orders: [Size],
  last: Rank?,
) {
  proved require priority.are_ranks_of(ranks, draft.ledger.farm, draft.ledger.orders)
  claim rules.are_losses_to_contracts(draft.ledger.farm, draft.ledger.tags, draft.ledger.free)
  claim if last is none {
    every order in 0..draft.ledger.orders.size { priority.is_served_in_turn(draft.ledger, order) }
  }

  groups = alike_groups(draft.ledger, ranks, orders)
  restore_priority(edit draft, allowance, ranks, served, last)
  for _ in 0..most_turns {
    has_returned = return_first_choices(edit draft, allowance, ranks, orders)
    has_evened = even_out(edit draft, allowance, ranks, served, groups)
    if not (has_returned or has_evened) { break }
    offer_leftovers(edit draft, allowance, served)
    restore_priority(edit draft, allowance, ranks, served, last)
  }
}

// Gives these orders the trees of their first choices that others shouldn't be holding. Returns
// whether there were any.
fn return_first_choices(
  edit draft: Draft,
  allowance: Allowance,
  ranks: [Rank],
  orders: [Size],
) -> Bool {
  claim result or identical(draft.ledger, old draft.ledger)

  var has_changed = false
  for request in orders.filter(order => not draft.ledger.is_contract(order)) {
    if upgrades.upgrade_from_contracts(edit draft, allowance, request) { has_changed = true }
  }

  for equals in orders.chunks_by(order => ranks[order]) {
    if first_choices.hand_over(edit draft, allowance, equals) { has_changed = true }
  }

  has_changed
}

// Gives the orders in each group the same mix, and returns whether any was dealt again.
fn even_out(
  edit draft: Draft,
  allowance: Allowance,
  ranks: [Rank],
  served: [Size],
  groups: [List<Size>],
) -> Bool {
  claim result or identical(draft.ledger, old draft.ledger)

  if groups.is_empty() { return false }

  // Until there are requests, a contract takes a substitute sooner than let another go short.
  making_up =
    allowance.up_to(any_choice, if ranks.any(rank => rank.is_request) { [] } else { served })

  var has_changed = false
  for alike in groups {
    later = served.filter(other => priority.gives_way(draft.ledger, ranks, other, alike[0]))
    if evening.even_out(edit draft, making_up, alike, later) { has_changed = true }
  }

  // Otherwise the first in a group would get all the trees that rounding has freed.
  if has_changed {
    for alike in groups { free_trees.improve_in_step(edit draft, allowance, alike) }
  }

  has_changed
}

// Each group of two or more orders that have the same rank and the same choices.
fn alike_groups(ledger: Ledger, ranks: [Rank], orders: [Size]) -> List<List<Size>> {
  var groups = Map<(Rank, List<Choice>), List<Size>>()
  for order in orders {
    choices = ledger.orders[order].accepts.map(choice => Choice {
      ..choice,
      grades: Grade.all.filter(grade => choice.grades.has(grade)),
    })

    groups.get_or_insert((ranks[order], choices), []).push(order)
  }

  groups.values().filter(group => group.size > 1)
}

// Where losses differ, making room for a later order can turn up trees that an earlier one couldn't
// get. The earlier one then takes them. Each time it gains a tree and only later orders lose any,
// so this comes to an end. Orders that come after `last` haven't been served, and are left out.
//
// Before that, a request that has given way gets back any of its trees that no contract needs. It
// only loses those again to a contract that gains by it.
fn restore_priority(
  edit draft: Draft,
  allowance: Allowance,
  ranks: [Rank],
  served: [Size],
  last: Rank?,
) {
  proved require priority.are_ranks_of(ranks, draft.ledger.farm, draft.ledger.orders)
  claim rules.are_losses_to_contracts(draft.ledger.farm, draft.ledger.tags, draft.ledger.free)
  claim if last is none {
    every order in 0..draft.ledger.orders.size { priority.is_served_in_turn(draft.ledger, order) }
  }

  loop {
    if not giving_way.give_back(edit draft, allowance, ranks) {
      passed = priority.first_passed_over(draft.ledger, ranks, last) else break
      later = served.filter(other => priority.gives_way(draft.ledger, ranks, other, passed.order))
      given_up = giving_way.trees_for(draft.ledger, ranks, passed)
      matching.take_from_later(edit draft, allowance, passed.order, passed.due, later, given_up)
    }

    offer_leftovers(edit draft, allowance, served)
  }
}

fn most_choices(ledger: Ledger, orders: [Size]) -> Size {
  orders.map(order => ledger.orders[order].accepts.size).max() else panic("a tier has an order")
}

// Groups a range of the ledger's orders by their priority, with the first to be served first.
fn tiers(ranks: [Rank], from: Size, to: Size) -> List<List<Size>> {
  var by_rank = Map<Rank, List<Size>>()
  for order in from..to { by_rank.get_or_insert(ranks[order], []).push(order) }
  by_rank.entry_list().sorted_by(entry => entry.key).map(entry => entry.value)
}
