// Tests which requests give their tagged trees up to a contract, and how many.
import server/scenarios
import ./farm { Choice, Farm, Loss, Name, Order, Trees }
import ./harvest
import ./main { check_replan }
import ./measures { trees_in }
import ./samples { any_fir, choice, count, farm_to_print, farm_with, order, sheet_for }

// The trees that each order ends up with on each count. A tag is (order, count's position, trees).
fn replanned(farm: Farm, requests: [Order], tags: [(Name, Size, Trees)]) -> List<List<Int>> {
  trees_in(harvest.plan(farm, requests, sheet_for(farm, tags)))
}

fn sale(id: Name, trees: Trees, accepts: [Choice], customer: Name = "regular") -> Order {
  order(id, 2027, trees, accepts, customer)
}

fn short_firs() -> List<Choice> { [choice("fir", 6, 6)] }
fn tall_firs() -> List<Choice> { [choice("fir", 7, 7)] }

test "a contract takes untagged trees that do as well, even if it needs more of them" {
  farm = farm_with(
    [count("fir", 6, 10), count("fir", 7, 30, loss_percent: 50)],
    [order("signed", 2028, 10, any_fir)],
  )
  expect replanned(farm, [sale("a", 10, short_firs())], [("a", 0, 10)]) == [[0, 20], [10, 0]]
}

test "it takes them even if they have to be added up from several counts" {
  frail = [count("fir", 7, 1, loss_percent: 50), count("fir", 8, 1, loss_percent: 50)]
  farm = farm_with([count("fir", 6, 1)] + frail, [order("signed", 2028, 1, any_fir)])
  expect replanned(farm, [sale("a", 1, short_firs()), sale("new", 1, tall_firs())], [("a", 0, 1)])
    == [[0, 1, 1], [1, 0, 0], [0, 0, 0]]
}

test "another contract is moved so that a request can keep its tags" {
  farm = farm_with(
    [count("fir", 5, 10), count("fir", 6, 10), count("fir", 7, 10)],
    [sale("low", 10, [choice("fir", 5, 6)]), sale("high", 10, [choice("fir", 6, 7)])],
  )
  expect replanned(farm, [sale("a", 10, any_fir)], [("a", 1, 10)])
    == [[10, 0, 0], [0, 0, 10], [0, 10, 0]]
}

// With no requests, the near contract has the hardy trees, and the far one needs 100 frail ones.
test "contracts trade trees so that a request can keep its tags" {
  farm = farm_with(
    [count("fir", 6, 25), count("fir", 7, 100, loss_percent: 50)],
    [order("near", 2028, 25, any_fir), order("far", 2029, 25, any_fir)],
  )
  expect replanned(farm, [sale("a", 50, tall_firs())], [("a", 1, 50)])
    == [[0, 50], [25, 0], [0, 50]]
}

test "a contract isn't given a substitute to spare a request's tags" {
  accepts = short_firs() + [choice("pine", 6, 6)]
  farm = farm_with([count("fir", 6, 10), count("pine", 6, 10)], [sale("signed", 4, accepts)])
  expect replanned(farm, [sale("a", 10, accepts)], [("a", 0, 10)]) == [[4, 0], [6, 4]]
}

test "the last request gives way, even if the contract would rather have another's trees" {
  farm = farm_with([count("fir", 6, 10), count("fir", 7, 10)], [sale("signed", 12, any_fir)])
  requests = [sale("new", 10, short_firs(), "newcomer"), sale("old", 10, tall_firs(), "loyal")]
  expect replanned(farm, requests, [("new", 0, 10), ("old", 1, 10)]) == [[10, 2], [0, 0], [0, 8]]
}

test "a request whose trees wouldn't help keeps them" {
  farm = farm_with([count("fir", 6, 10), count("fir", 7, 10)], [sale("signed", 4, tall_firs())])
  requests = [sale("new", 10, short_firs(), "newcomer"), sale("old", 10, any_fir, "loyal")]
  expect replanned(farm, requests, [("new", 0, 10), ("old", 1, 10)]) == [[0, 4], [10, 0], [0, 6]]
}

test "a request keeps trees that won't last until its year, if a contract has others" {
  farm = farm_with(
    [count("fir", 6, 10), count("fir", 7, 10, loss_percent: 100)],
    [sale("signed", 12, any_fir)],
  )
  expect replanned(farm, [order("a", 2028, 5, any_fir)], [("a", 1, 10)]) == [[10, 2], [0, 8]]
}

test "a request gives up its worse choice first, unless more tags would come off" {
  loss = each(0, 50)
  farm = farm_with(
    [count("fir", 6, 10), count("fir", 7, 10, loss_percent: Loss(loss))],
    [order("signed", 2028, 4, any_fir)],
  )
  expect replanned(
    farm,
    [sale("a", 20, short_firs() + tall_firs())],
    [("a", 0, 10), ("a", 1, 10)],
  )[1] == if loss == 0 { [10, 6] } else { [6, 10] }
}

// What equal requests keep of one count when a contract takes some. Each is (ordered, tagged).
fn kept_after(taken: Trees, equals: [(Trees, Trees)]) -> List<Int> {
  farm = farm_with(
    [count("fir", 6, equals.sum(equal => Int(equal.1)))],
    [sale("signed", taken, short_firs())],
  )
  requests = List.filled_by(equals.size, at => sale("r{at}", equals[at].0, short_firs()))
  tags = List.filled_by(equals.size, at => (requests[at].id, Size(0), equals[at].1))
  replanned(farm, requests, tags)[1..].map(trees => trees[0])
}

test "among equals, each tree comes from the largest fraction tagged, and then the last listed" {
  expect kept_after(40, [(50, 50), (100, 50)]) == [20, 40]
  expect kept_after(1, [(10, 10), (3, 3), (7, 7)]) == [10, 3, 6]
  expect kept_after(2, [(10, 10), (3, 3), (7, 7)]) == [10, 2, 6]
  expect kept_after(4, [(10, 10), (3, 3), (7, 7)]) == [8, 2, 6]
  expect kept_after(500_000_001, [(1_000_000_000, 500_000_000), (1_000_000_000, 500_000_000)])
    == [250_000_000, 249_999_999]
}

test "trees that wouldn't help still count toward a request's fraction" {
  farm = farm_with([count("fir", 6, 20), count("fir", 7, 10)], [sale("signed", 6, short_firs())])
  requests = [sale("a", 20, any_fir), sale("b", 10, short_firs())]
  expect replanned(farm, requests, [("a", 0, 10), ("a", 1, 10), ("b", 0, 10)])
    == [[6, 0], [6, 10], [8, 0]]
}

test "an order for no trees gives way before its equals" {
  farm = farm_with([count("fir", 6, 30, loss_percent: 90)], [sale("signed", 7, any_fir)])
  requests = [order("none", 2028, 0, any_fir), order("some", 2028, 2, any_fir)]
  expect replanned(farm, requests, [("none", 0, 5), ("some", 0, 25)]) == [[7], [0], [23]]
}

// With no requests, the near contract has the hardy tree and the far one gets nothing. The sale's
// tag moves the near one off it, and then it's a survivor for the far one.
test "a short contract takes a tagged tree that turns up while the requests reclaim theirs" {
  farm = farm_with(
    [count("fir", 5, 6, loss_percent: 10), count("fir", 6, 1)],
    [order("near", 2028, 5, any_fir), order("far", 2029, 9, any_fir)],
  )
  expect harvest.plan(farm, []).expected == [5, 0]
  expect replanned(farm, [sale("a", 2, short_firs())], [("a", 1, 1)]) == [[6, 0], [0, 1], [0, 0]]
}

test "requests give way to a new contract, and then share what's left" with scenarios {
  farm = farm_to_print(
    [count("fir", 6, 120), count("fir", 6, 30, field: "Vale"), count("pine", 6, 15, field: "Vale")],
    [order("C-1", 2029, 90, [choice("fir", 8, 8)], "Dee")],
    standings: [1, 1, 2, 3],
  )
  requests: List<Order> = [
    order("R-1", 2027, 50, [choice("fir", 6, 6)], "Ann"),
    order("R-2", 2027, 100, [choice("fir", 6, 6)], "Bob"),
    order("R-3", 2027, 20, [choice("fir", 6, 6), choice("pine", 6, 6)], "Cy"),
  ]
  printed = """
    Hill: tagging list
    species  feet  grade  trees  cut in  order  customer
    fir         6  no. 1     20  2027    R-1    Ann
    fir         6  no. 1     40  2027    R-2    Bob
    fir         6  no. 1     60  2029    C-1    Dee

    Vale: tagging list
    species  feet  grade  trees  cut in  order  customer
    fir         6  no. 1     30  2029    C-1    Dee
    pine        6  no. 1     15  2027    R-3    Cy        (substitute)

    Requests
    year  order  customer  ordered  tagged  expected  short
    2027  R-1    Ann            50      20        20     30
    2027  R-2    Bob           100      40        40     60
    2027  R-3    Cy             20      15        15      5

    Forecast for signed contracts
    year  order  customer  ordered  tagged  expected  short
    2029  C-1    Dee            90      90        90      0
    No shortages

    Changes to tags
    field  species  feet  grade  order  change  why
    Hill   fir         6  no. 1  R-1       -30  for a contract
    Hill   fir         6  no. 1  R-2       -10  for a contract
    Hill   fir         6  no. 1  R-3       -20  for a contract
    Hill   fir         6  no. 1  C-1       +60
    Vale   fir         6  no. 1  C-1       +30
    Vale   pine        6  no. 1  R-3       +15

    """
  check_replan(farm, requests, [("R-1", 0, 50), ("R-2", 0, 50), ("R-3", 0, 20)], printed)
}

test "a contract takes its first choice from a request, but nothing from a contract"
    with scenarios {
  farm = farm_to_print(
    [
      count("fir", 6, 100, grade: :no_2),
      count("spruce", 6, 50),
      count("fir", 6, 60, field: "Vale"),
      count("pine", 6, 100, field: "Vale"),
    ],
    [
      order("C-1", 2029, 80, [choice("fir", 8, 8, [:no_1, :no_2]), choice("pine", 8, 8)], "Ann"),
      order("C-2", 2030, 40, [choice("spruce", 9, 9)], "Cy"),
      order("C-3", 2028, 30, [choice("spruce", 7, 7)], "Dee"),
    ],
  )
  request = order("R-1", 2027, 100, [choice("fir", 6, 6, [:no_1, :no_2])], "Bob")
  printed = """
    Hill: tagging list
    species  feet  grade  trees  cut in  order  customer
    fir         6  no. 2     80  2027    R-1    Bob
    fir         6  no. 2     20  2029    C-1    Ann
    spruce      6  no. 1     10  2028    C-3    Dee
    spruce      6  no. 1     40  2030    C-2    Cy

    Vale: tagging list
    species  feet  grade  trees  cut in  order  customer
    fir         6  no. 1     60  2029    C-1    Ann
    pine        6  no. 1    100  no tag

    Requests
    year  order  customer  ordered  tagged  expected  short
    2027  R-1    Bob           100      80        80     20

    Forecast for signed contracts
    year  order  customer  ordered  tagged  expected  short
    2028  C-3    Dee            30      10        10     20
    2029  C-1    Ann            80      80        80      0
    2030  C-2    Cy             40      40        40      0
    Shortage in 2028: 20 trees

    Changes to tags
    field  species  feet  grade  order  change  why
    Hill   fir         6  no. 2  R-1       -20  for a contract
    Hill   fir         6  no. 2  C-1       +20
    Hill   spruce      6  no. 1  C-3       +10
    Vale   fir         6  no. 1  C-1       +60

    """
  check_replan(farm, [request], [("C-2", 1, 40), ("R-1", 0, 100)], printed)
}

// A short contract for next year, and requests that have tags on all the trees that it accepts.
fn ledger_of_tagged_sales(sales: [(Order, Trees)]) -> Ledger {
  signed = order("signed", 2028, 100, any_fir)
  trees = sales.sum(((_, kept)) => Int(kept))
  var ledger = Ledger.new(farm_with([count("fir", 6, trees, loss_percent: 50)], [signed]))
  ledger.add_order(signed)
  for (wanted, kept) in sales { ledger.add_order(wanted, Map.of_pairs([(0, kept)])) }
  ledger
}

test "such trees come from the last request too, and then from the largest fraction tagged" {
  ledger = ledger_of_tagged_sales([
    (sale("a", 10, any_fir), 10),
    (sale("b", 10, any_fir), 8),
    (sale("new", 10, any_fir, "newcomer"), 1),
    (sale("old", 10, any_fir, "loyal"), 10),
  ])
  expect trees_for(ledger, priority.ranks(ledger), PassedOver { order: 0, due: 3 })
    == Map.of_pairs([(1, 3), (2, 2), (3, 1)])
}

test "trees that a contract lets go are given back in turn, even if another request has them" {
  signed = sale("signed", 10, any_fir)
  var ledger = Ledger.new(farm_with([count("fir", 6, 10)], [signed]))
  ledger.add_order(signed)
  ledger.tag_free(0, 10)
  ledger.add_order(sale("new", 2, any_fir, "newcomer"), Map.of_pairs([(0, 2)]))
  ledger.add_order(sale("a", 4, any_fir), Map.of_pairs([(0, 4)]))
  ledger.add_order(sale("b", 4, any_fir), Map.of_pairs([(0, 4)]))
  ledger.add_order(sale("untagged", 4, any_fir, "loyal"))
  ledger.release(0, 5)
  ledger.tag_free(4, 3)
  ranks = priority.ranks(ledger)
  var draft = Draft(ledger)
  expect give_back(edit draft, Allowance(ledger), ranks)
  expect draft.ledger.tags.map(tag => tag.trees) == [5, 0, 3, 2, 0]
  expect not give_back(edit draft, Allowance(ledger), ranks)
}
