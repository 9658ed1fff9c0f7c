// Which trees the orders may be given during one step of the planner. A step that allows more, or
// saves trees for someone, makes its own copy and passes that down, so there's nothing to undo.
import ./chains { Terms }
import ./draft { Draft }
import ./farm { Trees }
import ./growth { Survival }
import ./ledger { Ledger, Tag }

// A last choice that leaves none out. The first choice is 0.
pub const any_choice = 1 << 56

// For some counts, the short order that their trees are saved for.
pub type Saved = Map<Size, Size>

pub type Allowance {
  // For each order, the last of its choices that it may be given.
  pub readonly last_choice: List<Size>,
  // For each order, the counts that it has to leave to an equal.
  saved: List<Frozen<Saved>?>,
  // Whether a trade may move an order to a worse choice, as a chain may.
  trades_down: Bool = true,
}

// Nobody may be moved to a worse choice, and no trees are saved.
pub fn Allowance.new(ledger: Ledger) -> Allowance {
  Allowance {
    last_choice: List.filled(ledger.orders.size, 0),
    saved: List.filled(ledger.orders.size, none),
  }
}

// A copy in which these orders may be given any of their choices up to `last_choice`.
pub fn Allowance.up_to(self, last_choice: Size, orders: [Size]) -> Allowance {
  var wider = copy self
  for order in orders { wider.last_choice[order] = last_choice }
  wider
}

pub fn Allowance.without_trading_down(self) -> Allowance {
  Allowance { ..self, trades_down: false }
}

// Keeps an order from being given any more of the trees that are `saved`.
pub fn Allowance.save_from(edit self, order: Size, take saved: Saved) {
  @saved[order] = if saved.is_empty() { none } else { Frozen.of(saved) }
}

// The last choice that a tag's trees may be replaced from. An order can always be moved to trees
// that it likes as much.
fn Allowance.last_choice_for(self, held: Tag) -> Size { max(held.choice, @last_choice[held.order]) }

pub fn Allowance.last_choice_in_trade(self, held: Tag) -> Size {
  if @trades_down { @last_choice_for(held) } else { held.choice }
}

// The short equal that a tag's order has to leave that count's trees to, if there is one.
pub fn Allowance.saved_for(self, tag: Tag) -> Size? {
  saved = try @saved[tag.order]
  saved.get(tag.count)
}

pub fn Allowance.is_saved(self, tag: Tag) -> Bool { @saved_for(tag) is not none }

// A chain keeps up each order's survivors, and leaves kept trees where they are.
pub Allowance is Terms {
  fn worth(self, _ledger: Ledger, tag: Tag) -> Survival { tag.survival }

  fn slack(self, ledger: Ledger, held: Tag) -> Int { ledger.spare_fraction(held) }

  fn is_open(self, tag: Tag) -> Bool { not @is_saved(tag) }
  fn room(self, _ledger: Ledger, _tag: Tag) -> Int { Int.max_value() }

  fn available(self, _ledger: Ledger, held: Tag) -> Trees { held.movable() }
  fn free(self, edit draft: Draft, at: Size, trees: Int) { draft.release(at, trees) }

  fn last_choice_instead(self, _draft: Draft, held: Tag, _trees: Int, _is_first: Bool) -> Size {
    @last_choice_for(held)
  }

  fn replaceable(self, _draft: Draft, held: Tag, _choice: Size) -> Int { held.trees }
}
