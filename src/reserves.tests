// Tests which trees are set aside for contracts, for cut-your-own and for a sale.
import server/scenarios
import ./farm { Count, Field, Grade, Height }
import ./harvest { plan }
import ./main { check_plan }
import ./measures { tags_in }
import ./samples { choice, count, farm_to_print, farm_with, in_separate_rows, order }

test "a short tree isn't sold today if a contract needs it tall later" {
  farm = farm_with([count("fir", 6, 100)], [order("later", 2029, 70, [choice("fir", 8, 9)])])
  result = plan(farm, [order("now", 2027, 100, [choice("fir", 6, 7)], customer: "loyal")])
  expect result.expected == [70, 30]
  expect result.shortage(0) == 0 and result.shortage(1) == 70
}

test "a reserve includes the trees that will be lost on the way" {
  contract = order("later", 2029, 81, [choice("fir", 8, 9)])
  result = plan(farm_with([count("fir", 6, 150, loss_percent: 10)], [contract]), [])
  expect tags_in(result) == [("later", 0, 100)]
  expect result.unassigned == [50]
}

test "a contract that's short keeps all that helps it, and no tree that doesn't" {
  contract = order("later", 2028, 50, [choice("fir", 7, 7)])
  farm = farm_with([count("fir", 6, 11, loss_percent: 50)], [contract])
  result = plan(farm, [order("now", 2027, 10, [choice("fir", 6, 6)])])
  expect result.expected == [5, 1]
}

test "chances of survival add up over small counts" {
  counts = List.filled(10, count("fir", 6, 1, loss_percent: 10))
  farm = in_separate_rows(farm_with(counts, [order("a", 2028, 20, [choice("fir", 7, 7)])]))
  expect plan(farm, []).expected == [9]
}

// Each of these trees has ten chances in a billion of lasting two years.
test "the largest order is planned on trees that almost all die" {
  counts = [count("fir", 6, 1_000_000_000, loss_percent: 99.99)]
  contract = order("later", 2029, 1_000_000_000, [choice("fir", 8, 8)])
  expect plan(farm_with(counts, [contract]), []).expected == [10]
}

test "a cut-your-own field is left alone, even for a contract that's short" {
  counts = [count("fir", 7, 100, field: "Road"), count("fir", 7, 10)]
  farm = farm_with(counts, [order("signed", 2027, 50, [choice("fir", 7, 7)])])
  result = plan(farm, [order("now", 2027, 50, [choice("fir", 7, 7)])])
  expect result.expected == [10, 0]
  expect result.unassigned == [100, 0]
}

test "survivors add up over fields, but not from a cut-your-own one" with scenarios {
  var farm = farm_to_print(
    [
      count("fir", 6, 5, loss_percent: 10),
      Count { ..count("fir", 6.25, 5, loss_percent: 10, field: "Vale"), growth: 0.75 },
      count("fir", 6, 50, field: "Road"),
    ],
    [order("C-1", 2028, 10, [choice("fir", 7, 7)], "Ann")],
  )
  farm.fields.push(Field { name: "Creek" })
  printed = """
    Hill: tagging list
    species  feet  grade  trees  cut in  order  customer
    fir         6  no. 1      5  2028    C-1    Ann

    Vale: tagging list
    species  feet  grade  trees  cut in  order  customer
    fir      6.25  no. 1      5  2028    C-1    Ann

    Road: 50 trees set aside for cut-your-own

    Creek: no trees counted

    Forecast for signed contracts
    year  order  customer  ordered  tagged  expected  short
    2028  C-1    Ann            10      10         9      1
    Shortage in 2028: 1 tree

    """
  check_plan(farm, [], printed)
}

test "within a choice, the lowest grade goes first, and the tallest are cut now" {
  farm = farm_with(
    [6, 7, 8].map(feet => count("fir", Height(feet), 10, grade: :premium)) + [count("fir", 7, 2)],
    [order("later", 2028, 3, [choice("fir", 7, 9)])],
  )
  result = plan(farm, [order("now", 2027, 4, [choice("fir", 6, 8)])])
  expect tags_in(result) == [("later", 0, 1), ("later", 3, 2), ("now", 2, 4)]
}

test "a contract takes the lowest grade and then the shortest, and a sale the tallest"
    with scenarios {
  grades: List<Grade> = [:premium, :no_1, :cull]
  premium = count("fir", 6, 10, grade: :premium)
  farm = farm_to_print(
    [
      premium,
      Count { ..premium, height: 7 },
      Count { ..premium, height: 8 },
      Count { ..premium, height: 7, grade: :cull, trees: 2 },
    ],
    [order("C-1", 2028, 5, [choice("fir", 7, 9, grades)], "Ann")],
  )
  request = order("R-1", 2027, 4, [choice("fir", 6, 8, grades)], "Bob")
  printed = """
    Hill: tagging list
    species  feet  grade    trees  cut in  order  customer
    fir         6  premium      3  2028    C-1    Ann
    fir         6  premium      7  no tag
    fir         7  premium     10  no tag
    fir         8  premium      4  2027    R-1    Bob
    fir         8  premium      6  no tag
    fir         7  cull         2  2028    C-1    Ann

    Requests
    year  order  customer  ordered  tagged  expected  short
    2027  R-1    Bob             4       4         4      0

    Forecast for signed contracts
    year  order  customer  ordered  tagged  expected  short
    2028  C-1    Ann             5       5         5      0
    No shortages

    """
  check_plan(farm, [request], printed)
}
