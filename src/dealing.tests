import ./farm { Trees }

// The option is made from the other two, so that better and hardier trees come first.
fn lot(choice: Size, percent_surviving: Int, trees: Int) -> Lot {
  option = 100 * choice + 100 - percent_surviving
  Lot { option, choice, survival: growth.Survival(percent_surviving * 10_000_000), trees }
}

// A filled order that hasn't been promised anything yet.
fn open(ordered: Trees, lots: [Lot]) -> Hand {
  Hand { ordered, number: ordered, promised: 0, first_promised: 0, lots: copy lots }
}

fn promised(ordered: Trees, lots: [Lot]) -> Hand {
  Hand { ..open(ordered, lots), promised: ordered }
}

// Each hand's trees of the first two choices.
fn mixes(dealt: List<Hand>?) -> List<(Int, Int)> {
  hands = dealt else return []
  hands.map(hand => (trees_of(hand, 0), trees_of(hand, 1)))
}

fn trees_of(hand: Hand, choice: Size) -> Int {
  hand.lots.sum(lot => if lot.choice == choice { lot.trees } else { 0 })
}

test "hands that are even, or empty, are left alone" {
  even = open(10, [lot(0, 100, 4), lot(1, 100, 6)])
  expect even_hands([even, even], [], []) is none
  expect even_hands([open(0, []), open(0, [])], [], []) is none
}

// No other split of these trees leaves both orders full.
test "an uneven mix takes a spare tree, or else a survivor, but never breaks a promise" {
  firs = [lot(0, 100, 100)]
  pines = [lot(1, 99, 100)]
  signed = [promised(100, firs), promised(99, pines)]
  expect mixes(even_hands(signed, [lot(1, 99, 5)], [])) == [(51, 50), (49, 51)]
  expect mixes(even_hands(signed, [], [lot(1, 99, 5)])) == [(51, 50), (49, 51)]
  expect even_hands(signed, [], []) is none
  expect mixes(even_hands([open(100, firs), open(99, pines)], [], [])) == [(51, 50), (49, 50)]
}

test "a mix that's within rounding takes only untagged trees, and of no worse a choice" {
  held = [open(100, [lot(0, 100, 1), lot(1, 99, 100)]), open(3, [lot(0, 100, 3)])]
  expect mixes(even_hands(held, [lot(1, 99, 5)], [])) == [(4, 97), (0, 4)]
  expect even_hands(held, [lot(2, 99, 5)], [lot(1, 99, 5)]) is none
}

// Between them, these have less than one survivor to spare.
test "hands pass fractions to each other, so that promised orders are evened with no spare tree" {
  held = [
    promised(951, [lot(0, 92, 1), lot(1, 95, 864), lot(1, 92, 23), lot(1, 88, 1), lot(2, 98, 110)]),
    promised(1100, [lot(1, 95, 998), lot(2, 98, 155)]),
    promised(343, [lot(1, 95, 311), lot(1, 88, 1), lot(2, 98, 48)]),
    promised(2391, [lot(1, 95, 312), lot(1, 92, 65), lot(1, 88, 1937), lot(2, 98, 337)]),
  ]
  dealt = even_hands(held, [], []) else panic("they can be evened")
  expect unevenness(held) > 18 * certain and unevenness(dealt) < certain
  expect dealt.all(hand => hand.missing_cover() == 0)
  for choice in 0..3 { expect pool(dealt, choice) == pool(held, choice) }
}

test "a hand keeps the first choices that it was promised, and the rest are shared" {
  first = Hand { ..promised(100, [lot(0, 100, 13), lot(1, 100, 87)]), first_promised: 12 }
  second = promised(100, [lot(0, 100, 17), lot(1, 100, 83)])
  third = promised(100, [lot(1, 100, 100)])
  expect mixes(even_hands([first, second, third], [], [])) == [(13, 87), (9, 91), (8, 92)]
}

fn keeping(ordered: Trees, kept: [Lot], lots: [Lot]) -> Hand {
  Hand { ..open(ordered, lots), kept: copy kept }
}

test "kept trees count toward a hand's share" {
  held = [keeping(100, [lot(0, 100, 20)], [lot(1, 100, 80)]), open(100, [lot(0, 100, 100)])]
  expect mixes(even_hands(held, [], [])) == [(40, 40), (60, 40)]
}

test "a hand that keeps more than its share gets no more, and the rest are in proportion" {
  first = keeping(100, [lot(0, 100, 100)], [])
  others = [open(100, [lot(0, 100, 40), lot(1, 100, 60)]), open(300, [lot(1, 100, 300)])]
  expect mixes(even_hands([first] + others, [], [])) == [(0, 0), (10, 90), (30, 270)]
}

test "kept substitutes leave a hand less room for its first choice" {
  first = keeping(100, [lot(1, 100, 90)], [lot(1, 100, 10)])
  others = [open(100, [lot(1, 100, 100)]), open(300, [lot(0, 100, 210), lot(1, 100, 90)])]
  expect mixes(even_hands([first] + others, [], [])) == [(10, 0), (50, 50), (150, 150)]
}

test "a hand's number isn't shared below what it keeps" {
  first = Hand { ..keeping(100, [lot(0, 100, 70)], []), number: 70 }
  second = Hand { ..open(100, [lot(0, 100, 40)]), number: 40 }
  third = Hand { ..open(300, []), number: 0 }
  expect mixes(even_hands([first, second, third], [], [])) == [(0, 0), (10, 0), (30, 0)]
}

// The first hand's kept trees end in a fraction of a survivor, which is lost once it has no others.
test "new trees that put a hand far above its share are dealt, though it costs a survivor" {
  first = Hand { ..keeping(100, [lot(0, 90, 65)], [lot(0, 90, 15)]), number: 72 }
  second = Hand { ..open(100, []), number: 0 }
  expect mixes(even_hands([first, second], [], [])) == [(0, 0), (15, 0)]
}
