// Pools the trees of orders that are alike and deals them out again, so that each order gets the
// same mix of first choice and substitutes. This only works out the numbers, and changes no tag.
import ./growth { certain }
import ./hands { Hand, Lot, Rounding, pass_slack }

// How many trees rounding can explain, between an order and its share of all the trees or of any
// one choice. Evening out less than that could cost a survivor each time, and never settle.
const leeway_in_number = 2
const leeway_in_mix = 3

// Returns the hands with their trees shared evenly, or none if they should stay as they are.
//
// Each order rounds its survivors down, so where losses differ an even mix can take a few more
// trees. It may have `untagged` ones. Only a mix that's too uneven for rounding to explain is worth
// a worse choice or the trees that later orders have `tagged`. If those aren't enough either, some
// hands come back short of their numbers, though never of their promises.
pub fn even_hands(held: [Hand], untagged: [Lot], tagged: [Lot]) -> List<Hand>? {
  worst = try choices_held(held).last()
  numbers = fair_numbers(held)
  var dealt = deal(held, numbers)
  if unevenness(held) <= max(leeway_in_mix * certain, unevenness(dealt) + certain) {
    if is_same_mix(held, dealt) { return none }
    if not top_up(edit dealt, untagged.filter(lot => lot.choice <= worst)) { return none }
    return dealt
  }

  while not top_up(edit dealt, untagged + tagged) {
    var fewer = dealt.map(hand => hand.number)
    fewer[try best_off(dealt)] -= 1
    dealt = deal(held, fewer)
  }

  for at, edit hand in dealt { hand.number = numbers[at] }
  dealt
}

// The whole survivors to deal to each hand. They add up to what the hands have now.
fn fair_numbers(hands: [Hand]) -> List<Int> {
  now = hands.map(hand => hand.number)
  covers = now.map(number => number * certain)
  fair = shares_of_numbers(hands)
  if widest_gap(covers, fair) <= leeway_in_number * certain { return now }

  due = limited_shares(
    fair,
    total(covers),
    hands.map(hand => hand.least_number() * certain),
    hands.map(hand => hand.ordered * certain),
  )
  var numbers = due.map(cover => cover / certain)
  var odd_trees = now.sum() - numbers.sum()
  for at, cover in due {
    if odd_trees > 0 and cover % certain > 0 {
      numbers[at] += 1
      odd_trees -= 1
    }
  }

  numbers
}

fn deal(held: [Hand], numbers: [Int]) -> List<Hand> {
  even = deal_choices(held, numbers, held.map(_ => 0))
  if even.all(hand => hand.cover_of(0) >= hand.first_promised * certain) { return even }

  // A share may be rounded down, so this aims for a tree more than was promised.
  least_first = held.map(hand => min(hand.cover_of(0), (hand.first_promised + 1) * certain))
  deal_choices(held, numbers, least_first)
}

// Shares each choice in proportion to what was ordered, and gives odd trees to the first listed.
// Where losses differ, that can leave a hand a fraction short of its number, or leave a tree over.
fn deal_choices(held: [Hand], numbers: [Int], least_first: [Int]) -> List<Hand> {
  var hands = List.filled_by(held.size, at => Hand { ..held[at], number: numbers[at], lots: [] })
  for choice in choices_held(held) {
    var lots = pool(held, choice)
    cover = total(held.map(hand => hand.cover_of(choice)))
    due = limited_shares(
      shares_of_choice(hands, choice, cover),
      cover,
      List.filled_by(
        hands.size,
        at => max(hands[at].cover_of(choice), if choice == 0 { least_first[at] } else { 0 }),
      ),
      hands.map(hand => hand.cover_of(choice) + hand.missing_cover()),
    )
    for rounding in Rounding.all {
      for at, edit hand in hands {
        hand.draw(edit lots, due[at] - hand.cover_of(choice), rounding)
      }
    }
  }

  pass_slack(edit hands)
  hands
}

// Brings the hands up to their numbers from these lots, and returns whether they were enough.
fn top_up(edit hands: [Hand], take spare: List<Lot>) -> Bool {
  var lots = spare
  for edit hand in hands { hand.draw(edit lots, hand.missing_cover(), :up) }
  hands.all(hand => hand.missing_cover() == 0)
}

// Of the hands that could have fewer trees, the one that's furthest above its share, and
// then the last listed.
fn best_off(hands: [Hand]) -> Size? {
  due = shares_of_numbers(hands)
  positions = List.filled_by(hands.size, at => Size(at))
  positions
    .filter(at => hands[at].number > hands[at].least_number())
    .max_by(at => (hands[at].number * certain - due[at], at))
}

// The furthest that any hand is from its share of a choice.
fn unevenness(hands: [Hand]) -> Int {
  numbers = fair_numbers(hands)
  fair = List.filled_by(hands.size, at => Hand { ..hands[at], number: numbers[at] })
  var widest = 0
  for choice in choices_held(hands) {
    covers = hands.map(hand => hand.counted_cover_of(choice))
    widest = max(widest, widest_gap(covers, shares_of_choice(fair, choice, total(covers))))
  }

  widest
}

// Whether a deal changes no number, and moves no whole tree between choices. The last choice only
// makes up the number, so it's left out.
fn is_same_mix(held: [Hand], dealt: [Hand]) -> Bool {
  choices = choices_held(held)
  for choice in choices[..choices.size - 1] {
    before = held.map(hand => hand.cover_of(choice))
    after = dealt.map(hand => hand.cover_of(choice))
    if widest_gap(before, after) >= pool(held, choice)[0].survival { return false }
  }

  held.map(hand => hand.number) == dealt.map(hand => hand.number)
}

// The choices that any of the hands has trees to deal from, the best first.
fn choices_held(hands: [Hand]) -> List<Size> {
  Set.of(hands.flat_map(hand => hand.lots.map(lot => lot.choice))).keys().sorted()
}

// All the hands' trees of one choice, the hardiest first.
fn pool(hands: [Hand], choice: Size) -> List<Lot> {
  var by_option = Map<Size, Lot>()
  for hand in hands {
    for lot in hand.lots {
      if lot.choice != choice { continue }
      by_option.get_or_insert(lot.option, Lot { ..lot, trees: 0 }).trees += lot.trees
    }
  }

  by_option.values().sorted_by(lot => lot.option)
}

// Each hand's share of all their survivors.
fn shares_of_numbers(hands: [Hand]) -> List<Int> {
  shares(
    hands,
    total(hands.map(hand => hand.number * certain)),
    hands.map(hand => hand.kept_number() * certain),
    hands.map(hand => hand.ordered * certain),
  )
}

// Each hand's share of this much cover from one choice.
fn shares_of_choice(hands: [Hand], choice: Size, cover: i128) -> List<Int> {
  most = hands.map(hand => hand.room_for(choice))
  least = List.filled_by(hands.size, at => min(hands[at].kept_cover_of(choice), most[at]))
  shares(hands, cover, least, most)
}

// Divides cover in proportion to what was ordered. Kept trees can put a share far outside `least`
// to `most`. It then stops at that limit, and the other hands divide the rest in proportion.
fn shares(hands: [Hand], cover: i128, least: [Int], most: [Int]) -> List<Int> {
  var due = List.filled(hands.size, 0), left = cover
  var open = List.filled_by(hands.size, at => Size(at))
  loop {
    ordered = open.sum(at => hands[at].ordered)
    for at in open {
      due[at] = if ordered == 0 { 0 } else { Int(left * hands[at].ordered / ordered) }
    }

    if hands.all(hand => hand.kept.is_empty()) { return due }
    under = open.sum(at => i128(max(0, least[at] - due[at])))
    over = open.sum(at => i128(max(0, due[at] - most[at])))
    if under == 0 and over == 0 { return due }

    // Those on the side that's further out in all would still be out once the rest had moved.
    stopped =
      open.filter(at => if under >= over { due[at] < least[at] } else { due[at] > most[at] })
    for at in stopped {
      due[at] = if under >= over { least[at] } else { most[at] }
      left -= due[at]
    }

    open.retain(at => not stopped.has(at))
  }
}

// Keeps each of these shares of some cover from `least` to `most`. The others all rise or fall by
// the same amount to make up for that, so that no one order bears it alone.
fn limited_shares(exact: List<Int>, cover: i128, least: [Int], most: [Int]) -> List<Int> {
  if shifted(exact, 0, least, most) == exact { return exact }

  var low = -total(exact), high = total(most) + 1
  while high - low > 1 {
    middle = (low + high) / 2
    if total(shifted(exact, middle, least, most)) <= cover { low = middle } else { high = middle }
  }

  shifted(exact, low, least, most)
}

fn shifted(covers: [Int], shift: i128, least: [Int], most: [Int]) -> List<Int> {
  List.filled_by(
    covers.size,
    at => Int(min(max(covers[at] + shift, i128(least[at])), i128(most[at]))),
  )
}

fn total(covers: [Int]) -> i128 { covers.sum(cover => i128(cover)) }

fn widest_gap(covers: [Int], others: [Int]) -> Int {
  var widest = 0
  for at, cover in covers { widest = max(widest, (cover - others[at]).abs()) }
  widest
}
