// Tests that orders are moved to other trees that they accept, or trade trees, to make room.
import ./harvest { plan }
import ./measures { tags_in }
import ./samples { any_fir, choice, count, farm_with, order }

test "reserves move along a chain to make room for a sale" {
  farm = farm_with(
    [count("fir", 5, 10), count("fir", 6, 10), count("fir", 7, 10)],
    [order("a", 2028, 10, [choice("fir", 6, 7)]), order("b", 2029, 10, [choice("fir", 8, 9)])],
  )
  result = plan(farm, [order("now", 2027, 10, [choice("fir", 5, 5)])])
  expect tags_in(result) == [("a", 1, 10), ("b", 2, 10), ("now", 0, 10)]
}

test "a reserve that moves to trees with heavier losses grows to match" {
  farm = farm_with(
    [count("fir", 6, 100, loss_percent: 10), count("fir", 5, each(100, 99), loss_percent: 15)],
    [order("later", 2028, 85, [choice("fir", 6, 7)])],
  )
  result = plan(farm, [order("now", 2027, 100, [choice("fir", 6, 6)])])
  expect tags_in(result)
    == if farm.counts[1].trees == 100 {
      [("later", 1, 100), ("now", 0, 100)]
    } else {
      [("later", 0, 1), ("later", 1, 99), ("now", 0, 99)]
    }
}

test "room is made by the move that wastes the fewest trees" {
  farm = farm_with(
    [count("fir", 7, 200), count("fir", 6, 100, loss_percent: 90)],
    [order("later", 2028, 100, [choice("fir", 7, 8)])],
  )
  result = plan(farm, [
    order("any fir", 2027, 100, [choice("fir", 6, 7)], customer: "loyal"),
    order("tall only", 2027, 100, [choice("fir", 7, 7)]),
  ])
  expect tags_in(result) == [("later", 0, 100), ("any fir", 1, 100), ("tall only", 0, 100)]
}

test "the contract that waits longer gets the hardier trees, if it would be short otherwise" {
  farm = farm_with(
    [count("fir", 6, 100), count("fir", 6, 110, loss_percent: 20, field: "Vale")],
    [order("near", 2028, 80, any_fir), order("far", 2032, 100, any_fir)],
  )
  expect plan(farm, []).expected == [80, 100]  // Without a trade, the far one would expect 56.
}

test "frail trees are sold now and hardy ones reserved, if that leaves more to sell" {
  farm = farm_with(
    [count("fir", 6, 100), count("fir", 6, 200, loss_percent: 50, field: "Vale")],
    [order("near", 2028, 50, any_fir), order("far", 2029, 50, any_fir)],
  )
  expect plan(farm, [order("now", 2027, 500, any_fir)]).expected == [50, 50, 200]
}
