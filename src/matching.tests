import ./samples { choice, count, farm_with, order }

// "later" and "last" hold all the 5-foot trees. "last" would take 6-foot ones too, of which there
// are three, once "movable" has moved off them.
test "an order takes from the last of the later ones first, which then looks for other trees" {
  var ledger = Ledger.new(farm_with([count("fir", 5, 20), count("fir", 6, 3), count("fir", 7, 50)]))
  ledger.add_order(order("passed over", 2027, 5, [choice("fir", 5, 5)]))
  ledger.add_order(order("later", 2027, 10, [choice("fir", 5, 5)]))
  ledger.add_order(order("last", 2027, 10, [choice("fir", 5, 6)]))
  ledger.add_order(order("movable", 2027, 3, [choice("fir", 6, 7)]))
  for (at, trees) in [(1, 10), (2, 10), (4, 3)] { ledger.tag_free(at, trees) }

  var matcher = Matcher.new(ledger)
  matcher.take_from_later(edit ledger, 0, 5, [1, 2])
  expect List.filled_by(4, at => ledger.expected(at)) == [5, 10, 8, 3]
}

// Once "last" has lost its hardy tree, five of its frail ones no longer add up to a survivor.
test "an order that has trees to spare hands one over without replacing it" {
  var ledger = Ledger.new(farm_with([
    count("fir", 4, 1),
    count("fir", 5, 1, loss_percent: 50),
    count("fir", 6, 15, loss_percent: 90),
    count("fir", 7, 15, loss_percent: 90),
  ]))
  ledger.add_order(order("passed over", 2027, 2, [choice("fir", 4, 5)]))
  ledger.add_order(order("later", 2027, 1, [choice("fir", 4, 4), choice("fir", 6, 6)]))
  ledger.add_order(order("last", 2028, 2, [choice("fir", 7, 8), choice("fir", 6, 6)]))
  for (at, trees) in [(2, 1), (4, 1), (5, 15)] { ledger.tag_free(at, trees) }

  var matcher = Matcher.new(ledger)
  matcher.allow([1], 1)
  matcher.take_from_later(edit ledger, 0, 2, [1, 2])
  expect List.filled_by(3, at => ledger.expected(at)) == [2, 1, 2]
}
