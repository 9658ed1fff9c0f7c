// Puts right what serving orders has upset: priority, first choices, and the mixes of alike orders.
import ./allowance { Allowance }
import ./draft { Draft }
import ./evening
import ./farm { Choice, Grade }
import ./first_choices
import ./free_trees { offer_leftovers }
import ./giving_way
import ./ledger { Ledger }
import ./matching
import ./priority { Rank }
import ./rules
import ./upgrades

// Evening out nearly always settles in a turn or two, but odd trees can go back and forth for ever.
const most_turns = 8

// The rank of every order, and those that have been served so far, the first to be served first.
pub data Queue { ranks: List<Rank>, served: List<Size> }

// The orders that have been served, and that would have to give their trees up to this one.
fn Queue.giving_way_to(self, ledger: Ledger, order: Size) -> List<Size> {
  @served.filter(other => priority.gives_way(ledger, @ranks, other, order))
}

// Restores priority, gives those of these `orders` that are alike the same mix, and returns their
// first choices. Each of the three can upset the others, so they take turns. An order that an even
// mix costs a tree looks for another under the allowance `when_evening`.
pub fn settle(
  edit draft: Draft,
  allowance: Allowance,
  queue: Queue,
  orders: [Size],
  when_evening: Allowance,
  last: Rank? = none,
) {
  proved require priority.are_ranks_of(queue.ranks, draft.ledger.farm, draft.ledger.orders)
  claim rules.are_losses_to_contracts(draft.ledger.farm, draft.ledger.tags, draft.ledger.free)
  claim if last is none {
    every order in 0..draft.ledger.orders.size { priority.is_served_in_turn(draft.ledger, order) }
  }

  groups = alike_groups(draft.ledger, queue.ranks, orders)
  restore_priority(edit draft, allowance, queue, last)
  for _ in 0..most_turns {
    has_returned = return_first_choices(edit draft, allowance, queue.ranks, orders)
    has_evened = even_out_groups(edit draft, when_evening, queue, groups)
    if not (has_returned or has_evened) { break }
    offer_leftovers(edit draft, allowance, queue.served)
    restore_priority(edit draft, allowance, queue, last)
  }
}

// Where losses differ, making room for a later order can turn up trees that an earlier one couldn't
// get. The earlier one then takes them. Each time it gains a tree and only later orders lose any,
// so this comes to an end. Orders that come after `last` haven't been served, and are left out.
//
// Before that, a request that has given way gets back any of its trees that no contract needs. It
// only loses those again to a contract that gains by it.
pub fn restore_priority(edit draft: Draft, allowance: Allowance, queue: Queue, last: Rank? = none) {
  proved require priority.are_ranks_of(queue.ranks, draft.ledger.farm, draft.ledger.orders)
  claim rules.are_losses_to_contracts(draft.ledger.farm, draft.ledger.tags, draft.ledger.free)
  claim if last is none {
    every order in 0..draft.ledger.orders.size { priority.is_served_in_turn(draft.ledger, order) }
  }

  loop {
    if not giving_way.give_back(edit draft, allowance, queue.ranks) {
      passed = priority.first_passed_over(draft.ledger, queue.ranks, last) else break
      later = queue.giving_way_to(draft.ledger, passed.order)
      given_up = giving_way.trees_for(draft.ledger, queue.ranks, passed)
      matching.take_from_later(edit draft, allowance, passed.order, passed.due, later, given_up)
    }

    offer_leftovers(edit draft, allowance, queue.served)
  }
}

// Gives these orders the trees of their first choices that others shouldn't be holding. Returns
// whether there were any.
fn return_first_choices(
  edit draft: Draft,
  allowance: Allowance,
  ranks: [Rank],
  orders: [Size],
) -> Bool {
  claim result or identical(draft.ledger, old draft.ledger)

  var has_changed = false
  for request in orders.filter(order => not draft.ledger.is_contract(order)) {
    if upgrades.upgrade_from_contracts(edit draft, allowance, request) { has_changed = true }
  }

  for equals in orders.chunks_by(order => ranks[order]) {
    if first_choices.hand_over(edit draft, allowance, equals) { has_changed = true }
  }

  has_changed
}

// Gives the orders in each group the same mix, and returns whether any was dealt again.
fn even_out_groups(
  edit draft: Draft,
  allowance: Allowance,
  queue: Queue,
  groups: [List<Size>],
) -> Bool {
  claim result or identical(draft.ledger, old draft.ledger)

  var has_changed = false
  for alike in groups {
    later = queue.giving_way_to(draft.ledger, alike[0])
    if evening.even_out(edit draft, allowance, alike, later) { has_changed = true }
  }

  // Otherwise the first in a group would get all the trees that rounding has freed.
  if has_changed {
    for alike in groups { free_trees.improve_in_step(edit draft, allowance, alike) }
  }

  has_changed
}

// Each group of two or more orders that have the same rank and the same choices.
fn alike_groups(ledger: Ledger, ranks: [Rank], orders: [Size]) -> List<List<Size>> {
  var groups = Map<(Rank, List<Choice>), List<Size>>()
  for order in orders {
    choices = ledger.orders[order].accepts.map(choice => Choice {
      ..choice,
      grades: Grade.all.filter(grade => choice.grades.has(grade)),
    })

    groups.get_or_insert((ranks[order], choices), []).push(order)
  }

  groups.values().filter(group => group.size > 1)
}
