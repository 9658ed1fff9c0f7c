import ./samples { choice, count, farm_with, order, with_hold }

// One contract for 90 firs next year. Tag 0 is for a count that loses 10%, and tag 1 loses none.
fn one_contract() -> Ledger {
  var ledger = Ledger.new(farm_with([count("fir", 6, 120, loss_percent: 10), count("fir", 7, 50)]))
  ledger.add_order(order("a", 2028, 90, [choice("fir", 7, 8)]))
  ledger
}

test "an order has tags only for trees that it accepts, that will survive and that are for sale" {
  var ledger = Ledger.new(farm_with([
    count("fir", 5, 10),
    count("fir", 6, 10, field: "Road"),
    count("fir", 6, 10, loss_percent: 100),
    count("pine", 6, 10, loss_percent: 25),
  ]))
  ledger.add_order(order("a", 2028, 5, [choice("fir", 7, 8), choice("pine", 7, 8)]))
  expect ledger.tags == [Tag { count: 3, order: 0, choice: 1, survival: 750_000_000, trees: 0 }]
}

test "a tree that has a tag can't get another" {
  var ledger = one_contract()
  ledger.add_order(order("b", 2027, 50, [choice("fir", 7, 7)]))
  ledger.tag_free(1, 30)
  ledger.tag_free(2, 50)
  expect ledger.tags.map(tag => tag.trees) == [0, 30, 20]
  expect ledger.free == [120, 0]
}

test "a promise is for whole trees, and no more than were ordered" {
  var short = one_contract(), ample = one_contract()
  short.tag_free(0, 11)
  short.confirm()
  expect short.promised == [9]

  ample.tag_free(0, 120)
  ample.confirm()
  expect ample.promised == [90]
}

test "trees that cover a promise are only released once others have taken their place" {
  var ledger = one_contract()
  ledger.tag_free(0, 100)
  ledger.confirm()
  ledger.release(0, 100)
  expect ledger.free == [20, 50]

  ledger.tag_free(1, 45)
  ledger.release(0, 100)
  expect ledger.free == [70, 5]
  expect ledger.expected(0) == 90
}

test "two orders may swap trees only if neither loses by it" {
  var ledger = one_contract()
  ledger.add_order(order("b", 2027, 50, [choice("fir", 6, 7)]))
  ledger.tag_free(0, 100)
  ledger.tag_free(3, 50)
  ledger.confirm()
  there = Transfer { from: 0, to: 2, trees: 20 }
  expect not ledger.swap(there, Transfer { from: 3, to: 1, trees: 17 })
  expect not ledger.swap(there, Transfer { from: 3, to: 1, trees: 21 })
  expect ledger.swap(there, Transfer { from: 3, to: 1, trees: 18 })
  expect ledger.tags.map(tag => tag.trees) == [80, 18, 20, 32]
  expect ledger.expected(0) == 90 and ledger.expected(1) == 52
}

// A contract that has been promised 50 firs, with a tag for them and one for its substitute.
fn flexible_contract() -> Ledger {
  var ledger = Ledger.new(farm_with([count("fir", 7, 50), count("pine", 7, 100)]))
  ledger.add_order(order("a", 2027, 50, [choice("fir", 7, 7), choice("pine", 7, 7)]))
  ledger.tag_free(0, 50)
  ledger.confirm()
  ledger
}

test "substitutes can take the place of only one promised tree of a first choice" {
  var ledger = flexible_contract()
  ledger.tag_free(1, 50)
  ledger.release(0, 50)
  ledger.confirm()
  ledger.release(0, 50)
  expect ledger.tags[0].trees == 49
}

test "tags can be rearranged in any way that keeps the promises in the end" {
  var ledger = one_contract()
  ledger.add_order(order("b", 2027, 70, [choice("fir", 6, 7)]))
  for (at, trees) in [(0, 100), (2, 20), (3, 50)] { ledger.tag_free(at, trees) }
  ledger.confirm()
  before = ledger
  expect not ledger.retag(Map.of_pairs([(0, 80), (1, 17), (2, 40), (3, 33)]))
  expect ledger == before

  // The last tag gets what's left of its count.
  expect ledger.retag(Map.of_pairs([(0, 80), (1, 18), (2, 40), (3, 50)]))
  expect ledger.tags.map(tag => tag.trees) == [80, 18, 40, 32]
}

test "new tags can't move an order off a first choice that it was promised" {
  var ledger = flexible_contract()
  expect not ledger.retag(Map.of_pairs([(0, 48), (1, 2)]))
  expect ledger.retag(Map.of_pairs([(0, 49), (1, 1)]))
}

test "a swap can't move an order off a first choice that it was promised" {
  var ledger = flexible_contract()
  ledger.add_order(order("b", 2027, 50, [choice("fir", 7, 7), choice("pine", 7, 7)]))
  ledger.tag_free(3, 50)
  firs = Transfer { from: 0, to: 2, trees: 20 }
  pines = Transfer { from: 3, to: 1, trees: 20 }
  expect not ledger.swap(firs, pines)
  expect not ledger.swap(pines, firs)
}

// Two orders for this year's firs. The first keeps 10 of the 6-foot ones, and has been given 5
// more.
fn with_kept_trees() -> Ledger {
  var ledger = Ledger.new(farm_with([count("fir", 6, 20), count("fir", 7, 20)]))
  ledger.add_order(order("a", 2027, 15, [choice("fir", 6, 7)]), Map.of_pairs([(0, 10)]))
  ledger.add_order(order("b", 2027, 15, [choice("fir", 6, 7)]))
  ledger.tag_free(0, 5)
  ledger.tag_free(3, 15)
  ledger
}

test "kept trees aren't released, retagged or swapped" {
  var released = with_kept_trees(), retagged = with_kept_trees()
  released.release(0, 15)
  expect released.tags[0].trees == 10

  expect retagged.retag(Map.of_pairs([(0, 1), (2, 15)]))
  expect retagged.tags.map(tag => tag.trees) == [11, 0, 9, 15]

  expect with_kept_trees().can_transfer(Transfer { from: 0, to: 2, trees: 5 })
  expect not with_kept_trees().can_transfer(Transfer { from: 0, to: 2, trees: 6 })
}

test "trees that won't survive have a tag if they're kept" {
  var ledger = Ledger.new(farm_with([count("fir", 6, 10, loss_percent: 100)]))
  ledger.add_order(order("a", 2028, 5, [choice("fir", 7, 7)]), Map.of_pairs([(0, 4)]))
  ledger.release(0, 4)
  expect ledger.free == [6] and ledger.expected(0) == 0
}

test "a request on hold gets no trees but those that it had" {
  var ledger =
    Ledger.new(with_hold(farm_with([count("fir", 6, 50), count("fir", 7, 50)]), ["regular"]))
  ledger.add_order(order("a", 2027, 90, [choice("fir", 6, 7)]), Map.of_pairs([(0, 10)]))
  ledger.give_way(0, 4)
  for at in 0..2 { ledger.tag_free(at, 30) }
  expect ledger.tags.map(tag => tag.trees) == [10, 0]
}
