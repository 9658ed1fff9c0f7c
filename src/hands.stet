// The trees that one order holds, apart from the ledger, so that they can be dealt out on trial.
import ./farm { Trees }
import ./growth { Survival, certain }

// Trees from one count. Alike orders have the same options, and the lower option is better liked.
pub data Lot { option: Size, choice: Size, survival: Survival, trees: Int }

pub data Hand {
  ordered: Trees,
  number: Int,          // the whole survivors that its trees should come to
  promised: Int,        // the survivors that it can count on
  first_promised: Int,  // the survivors of its first choice that it can count on
  lots: List<Lot>,
  kept: List<Lot> = [],  // already tagged, so they count toward its mix but can't be dealt
}

pub type Rounding = down | up

// How far to look for trades that pass a fraction of a survivor from one hand to another. Trades of
// up to this size can usually pass any fraction, to within a thousandth.
const largest_trade = 1000
const most_rounds = 8

fn Lot.cover(self) -> Int { @trees * @survival }

// The cover from those of the lots whose choice passes a test.
fn cover_where(lots: [Lot], is_counted: fn(Size) -> Bool) -> Int {
  lots.sum(lot => if is_counted(lot.choice) { lot.cover() } else { 0 })
}

pub fn Hand.cover_of(self, choice: Size) -> Int {
  cover_where(@lots, other => other == choice) + @kept_cover_of(choice)
}

// The same, without any fraction that's beyond the hand's number. That comes off its worst choice.
pub fn Hand.counted_cover_of(self, choice: Size) -> Int {
  min(@cover_of(choice), @room_for(choice))
}

// The part of its number that's left for a choice, after better ones and kept trees of worse ones.
pub fn Hand.room_for(self, choice: Size) -> Int {
  better = cover_where(@lots, other => other < choice)
  max(0, @number * certain - better - cover_where(@kept, other => other != choice))
}

pub fn Hand.kept_cover_of(self, choice: Size) -> Int {
  cover_where(@kept, other => other == choice)
}

fn Hand.kept_cover(self) -> Int { @kept.sum(lot => lot.cover()) }

// Its number can't be less than what it was promised, or than what its kept trees come to.
pub fn Hand.least_number(self) -> Int { max(@promised, @kept_number()) }

pub fn Hand.kept_number(self) -> Int { @kept_cover() / certain }

// This is negative if the hand is short of its number.
fn Hand.slack(self) -> Int {
  @lots.sum(lot => lot.cover()) + @kept_cover() - @number * certain
}

pub fn Hand.missing_cover(self) -> Int { max(0, -@slack()) }

fn Hand.spare_cover_of(self, choice: Size) -> Int {
  if choice == 0 { min(@slack(), @cover_of(0) - @first_promised * certain) } else { @slack() }
}

// Takes trees from these lots, in their order, to add this much cover.
pub fn Hand.draw(edit self, edit lots: [Lot], cover: Int, rounding: Rounding) {
  var missing = cover
  for edit lot in lots {
    if missing <= 0 { break }
    wanted = if rounding is :up { missing.ceil_div(lot.survival) } else { missing / lot.survival }
    trees = min(wanted, lot.trees)
    if trees == 0 { continue }
    lot.trees -= trees
    missing -= trees * lot.survival
    @add(lot, trees)
  }
}

// A hand has only one lot from each count, or trades could split them without end.
fn Hand.add(edit self, like: Lot, trees: Int) {
  if edit @lots.first_where(lot => lot.option == like.option) is some(lot) {
    lot.trees += trees
  } else {
    @lots.push(Lot { ..like, trees })
  }
}

// Lets the hands that are short have the fractions of a survivor that others can spare. One trade
// can open the way for another, so they go round while that helps.
pub fn pass_slack(edit hands: [Hand]) {
  for _ in 0..most_rounds {
    before = hands.map(hand => hand.missing_cover())
    for short in 0..hands.size {
      for other in 0..hands.size {
        if hands[short].missing_cover() == 0 { break }
        if other == short { continue }
        hands.edit_two(short, other, (hand, giver) => hand.trade_with(edit giver))
      }
    }

    if hands.map(hand => hand.missing_cover()) == before { break }
  }
}

// Only trees of the same choice are traded, so the mix stays as it is.
fn Hand.trade_with(edit self, edit giver: Hand) {
  for theirs in 0..giver.lots.size {
    for ours in 0..@lots.size {
      wanted = giver.lots[theirs]
      offered = @lots[ours]
      if wanted.choice != offered.choice { continue }
      spare = giver.spare_cover_of(wanted.choice)
      (taken, given) = best_trade(wanted, offered, @missing_cover(), spare) else continue
      giver.lots[theirs].trees -= taken
      giver.add(offered, given)
      @lots[ours].trees -= given
      @add(wanted, taken)
    }
  }
}

// How many trees to take and to give, so as to gain all that can be had of the `missing` cover, and
// no more than is `spare`.
fn best_trade(wanted: Lot, offered: Lot, missing: Int, spare: Int) -> (Int, Int)? {
  var best: (Int, Int)? = none, best_gain = 0
  period = offered.survival / offered.survival.gcd(wanted.survival)  // The gains then repeat.
  for taken in 1..=min(wanted.trees, min(period, largest_trade)) {
    given = max(0, taken * wanted.survival - spare).ceil_div(offered.survival)
    if best_gain >= min(missing, spare) or given > offered.trees { break }
    gain = taken * wanted.survival - given * offered.survival
    if gain > best_gain {
      best = (taken, given)
      best_gain = gain
    }
  }

  best
}
