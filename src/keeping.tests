import ./samples { choice, count, farm_with, in_separate_rows, order }

// What an order for next year keeps of each count, if all their trees are tagged for it and the
// tags are listed in the same order. It prefers firs to pines.
fn kept_of(ordered: Trees, counts: [Count]) -> List<Int> {
  wanted = order("a", 2028, ordered, [choice("fir", 7, 7), choice("pine", 7, 7)])
  tags =
    List.filled_by(counts.size, at => OldTag { count: at, order: "a", trees: counts[at].trees })
  kept = trees_kept(in_separate_rows(farm_with(counts)), wanted, tags)
  List.filled_by(counts.size, at => Int(kept.get(at) else 0))
}

test "an order keeps only its own tags" {
  wanted = order("a", 2027, 50, [choice("fir", 6, 6)])
  tags = [OldTag { count: 0, order: "a ", trees: 3 }, OldTag { count: 0, order: "a", trees: 4 }]
  expect trees_kept(farm_with([count("fir", 6, 10)]), wanted, tags).values() == [4]
}

test "trees that it can't have come off first, and don't make others spare" {
  roadside = count("fir", 6, 10, field: "Road")
  expect kept_of(10, [count("pine", 6, 10), roadside, count("fir", 7, 10)]) == [10, 0, 0]
}

test "a cut-your-own field is the reason, even if the trees aren't accepted either" {
  wanted = order("a", 2028, 5, [choice("fir", 7, 7)])
  too_tall = count("fir", 7, 10)
  expect refusal(farm_with([]), wanted, Count { ..too_tall, field: "Road" }) == :cut_your_own
  expect refusal(farm_with([]), wanted, too_tall) == :not_accepted
  expect refusal(farm_with([]), wanted, count("fir", 6, 10)) is none
}

test "spare trees come off the worst choice, and then the tag that's listed last" {
  counts = [count("pine", 6, 10), count("fir", 6, 10), count("fir", 6, 10)]
  expect kept_of(29, counts) == [9, 10, 10]
  expect kept_of(15, counts) == [0, 10, 5]
  expect kept_of(0, counts) == [0, 0, 0]
}

test "nothing is spare until there's a whole survivor too many" {
  expect kept_of(1, [count("fir", 6, 19, loss_percent: 90)]) == [19]
  expect kept_of(1, [count("fir", 6, 20, loss_percent: 90)]) == [10]
}

test "a fraction that the worst choice can't spare comes off a better one" {
  expect kept_of(5, [count("fir", 6, 15, loss_percent: 90), count("pine", 6, 10)]) == [10, 4]
}

test "trees that won't survive stay tagged, unless the order has some to spare" {
  counts = [count("fir", 6, 10, loss_percent: 100), count("pine", 6, 10)]
  expect kept_of(10, counts) == [10, 10]
  expect kept_of(9, counts) == [0, 9]
}

test "an order may have many times the most that can be ordered" {
  expect kept_of(1_000_000_000, List.filled(20, count("fir", 6, 1_000_000_000))).sum()
    == 1_000_000_000
}
