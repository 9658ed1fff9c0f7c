// Losses compound, so hardy trees save the most in the hands of the order that waits longest. When
// two orders hold them the other way around, a trade frees trees that no chain could.
import ./allowance { Allowance }
import ./draft { Draft }
import ./ledger { Transfer }

// Makes each trade that saves a tree, between one of these orders and an order for an earlier year.
// Every order can expect just as many trees afterward. Returns whether there were any.
pub fn trade_for_hardier(edit draft: Draft, allowance: Allowance, orders: [Size]) -> Bool {
  var has_traded = false
  for order in orders {
    options = draft.options[order]
    for frail in options {
      for hardy in options {
        if draft.tag(frail).movable() == 0
            or draft.tag(hardy).choice > allowance.last_choice_in_trade(draft.tag(frail)) {
          break
        }

        if draft.tag(hardy).survival <= draft.tag(frail).survival { continue }
        for theirs in copy draft.holders[draft.tag(hardy).count] {
          if try_trade(edit draft, allowance, frail, hardy, theirs) { has_traded = true }
        }
      }
    }
  }

  has_traded
}

// `frail` and `hardy` are one order's tags, and `theirs` is another order's on the hardy trees.
fn try_trade(
  edit draft: Draft,
  allowance: Allowance,
  frail: Size,
  hardy: Size,
  theirs: Size,
) -> Bool {
  ours = draft.tag(frail)
  held = draft.tag(theirs)
  if held.movable() == 0 { return false }
  if draft.ledger.orders[held.order].year >= draft.ledger.orders[ours.order].year { return false }

  // Their options go by choice, so there's no need to look beyond the last that they may have.
  last_choice = allowance.last_choice_in_trade(held)
  replacement = draft.options[held.order].first_where(
    at => draft.tag(at).count == ours.count or draft.tag(at).choice > last_choice
  ) else return false
  if draft.tag(replacement).choice > last_choice { return false }
  if [hardy, replacement].any(at => allowance.is_saved(draft.tag(at))) { return false }

  // Trade as many as possible. They come out even, and what we gain is freed for whoever needs it.
  frail_for_them = draft.tag(replacement).survival
  taken = min(held.movable(), ours.movable() * frail_for_them / held.survival)
  given = (taken * held.survival).ceil_div(frail_for_them)
  gain = taken * draft.tag(hardy).survival - given * ours.survival
  if gain < ours.survival { return false }

  we_expect = draft.ledger.expected(ours.order)
  they_expect = draft.ledger.expected(held.order)
  is_swapped = draft.swap(
    Transfer { from: frail, to: replacement, trees: given },
    Transfer { from: theirs, to: hardy, trees: taken },
  )
  draft.trim(ours.order, we_expect)
  draft.trim(held.order, they_expect)
  is_swapped
}
