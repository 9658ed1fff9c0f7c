import ./farm { Choice, Count, Customer, Field, Trees }
import ./samples { choice, count, farm_with, order }

fn fir_order(id: Name) -> Order { order(id, 2027, 5, [choice("fir", 6, 6)]) }

test "sound records pass, and so does a farm with no trees" {
  check(farm_with([count("fir", 6, 10)], [fir_order("a")]), [fir_order("b")])
  check(farm_with([]), [])
}

test "a name can't be listed twice" {
  farm = farm_with([], [fir_order("a")])
  expect check(farm, [fir_order("a")]) fails Problem.listed_twice(:order, "a")
  expect check(Farm { ..farm, species: ["fir", "fir"] }, []) fails Problem.listed_twice(
    :species,
    "fir",
  )
  expect check(
    Farm { ..farm, fields: farm.fields + [Field { name: "Road" }] },
    [],
  ) fails Problem.listed_twice(:field, "Road")

  customers = farm.customers + [Customer { name: "loyal", standing: 9 }]
  expect check(Farm { ..farm, customers }, []) fails Problem.listed_twice(:customer, "loyal")
}

test "a misspelled name is refused" {
  expect check(farm_with([count("fir", 6, 1, field: "road")]), []) fails Problem.not_listed(
    :field,
    "road",
  )
  expect check(farm_with([count("fur", 6, 1)]), []) fails Problem.not_listed(:species, "fur")
  expect check(
    farm_with([], [order("a", 2030, 1, [choice("fur", 6, 7)])]),
    [],
  ) fails Problem.not_listed(:species, "fur")
  expect check(farm_with([]), [
    Order { ..fir_order("a"), customer: "stranger" },
  ]) fails Problem.not_listed(:customer, "stranger")
}

test "an order that no tree could ever fill is refused" {
  farm = farm_with([])
  expect check(farm, [Order { ..fir_order("a"), year: 2026 }]) fails Problem.year_has_passed("a")
  expect check(farm, [order("a", 2027, 1, [])]) fails Problem.accepts_nothing("a")
  expect check(farm, [
    order("a", 2027, 1, [Choice { ..choice("fir", 6, 7), grades: [] }]),
  ]) fails Problem.choice_has_no_grades("a")
  expect check(farm, [order("a", 2027, 1, [choice("fir", 7, 6)])]) fails Problem.heights_reversed(
    "a"
  )
}

test "two counts that would look the same on a tagging list are refused" {
  fast = Count { ..count("fir", 6, 100), field: each("Hill", "Road") }
  other = each(fast, Count { ..fast, growth: 0.5 }, Count { ..fast, trees: 0, loss_percent: 5 })
  expect check(farm_with([fast, count("pine", 6, 40), other]), []) fails Problem.count_listed_twice(
    fast.field,
    "fir",
    6,
    :no_1,
  )
}

test "counts that differ in field, species, height or grade pass" {
  first = count("fir", 6, 100)
  others = [
    Count { ..first, field: "Vale" },
    Count { ..first, species: "pine" },
    Count { ..first, height: 6.01 },
    Count { ..first, grade: :premium },
  ]
  expect check(farm_with([first] + others), []) succeeds
}

fn fir_tag(order: Name, trees: Trees) -> Entry {
  Entry { field: "Hill", species: "fir", height: 6, grade: :no_1, order, trees }
}

fn check_on_ten_firs(tags: List<Entry>, year: Year = 2027) -> List<OldTag> {
  check_tags(farm_with([count("pine", 6, 50), count("fir", 6, 10)]), Sheet { year, tags })
}

test "tags may cover a whole count, whatever their orders" {
  expect check_on_ten_firs([fir_tag("a", 10), fir_tag("a ", 0)])
    == [OldTag { count: 1, order: "a", trees: 10 }, OldTag { count: 1, order: "a ", trees: 0 }]
}

test "tags for another year are refused, even if there are none" {
  year = each(2026, 2028)
  expect check_on_ten_firs([], year) fails Problem.tags_for_another_year(year, 2027)
}

test "a tag has to be on a count that's listed" {
  tag = fir_tag("a", 1)
  stray = each(
    Entry { ..tag, field: "Vale" },
    Entry { ..tag, species: "fir " },
    Entry { ..tag, height: 6.01 },
    Entry { ..tag, grade: :premium },
  )
  expect check_on_ten_firs([tag, stray]) fails Problem.tag_on_unknown_count(stray)
}

test "a count can't have two tags for one order, or more tags than trees" {
  again = fir_tag("a", 2)
  expect check_on_ten_firs([fir_tag("a", 1), again]) fails Problem.tag_listed_twice(again)

  too_many = Problem.more_tags_than_trees(count("fir", 6, 10), 11)
  expect check_on_ten_firs([fir_tag("a", 5), fir_tag("b", 6)]) fails too_many
}
