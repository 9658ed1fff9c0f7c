// Tests plans in which some customers are on hold.
import random
import server/scenarios { run_command }
import ./farm { Farm, Field, Loss, Order }
import ./harvest { Plan, plan }
import ./main { check_plan, check_replan, refusal, with_season }
import ./measures { trees_in }
import ./problems
import ./report { Report }
import ./samples { any_fir, choice, count, farm_to_print, farm_with, order, sheet_for, with_hold }
import ./seasons {
  Season, each_season, fatal_losses, ordinary_losses, random_season, season_of_few_lines,
  varied_season, with_random_holds,
}
import ./tagged_seasons { TaggedSeason, with_later_holds, with_tags }

// Ann's standing is the best, then Bob's, and then Cy's.
fn farm_of_100_firs() -> Farm {
  farm_to_print([count("fir", 6, 100)], standings: [1, 2, 3, 1])
}

fn three_requests() -> List<Order> {
  [
    order("R-1", 2027, 80, [choice("fir", 6, 7)], "Ann"),
    order("R-2", 2027, 60, [choice("fir", 6, 7)], "Bob"),
    order("R-3", 2027, 60, [choice("fir", 6, 7)], "Cy"),
  ]
}

test "a request on hold gets nothing, whatever its standing, and still has its line"
    with scenarios {
  printed = """
    Hill: tagging list
    species  feet  grade  trees  cut in  order  customer
    fir         6  no. 1     60  2027    R-2    Bob
    fir         6  no. 1     40  2027    R-3    Cy

    Requests
    year  order  customer  ordered  tagged  expected  short
    2027  R-1    Ann            80       0         0     80  (on hold)
    2027  R-2    Bob            60      60        60      0
    2027  R-3    Cy             60      40        40     20

    Forecast: there are no signed contracts

    """
  check_plan(with_hold(farm_of_100_firs(), ["Ann"]), three_requests(), printed)
}

test "a request on hold has no part in a mix, even if trees are left" with scenarios {
  var farm = farm_to_print([count("fir", 6, 60), count("pine", 6, 200, field: "Creek")])
  farm.fields.push(Field { name: "Creek" })
  accepts = [choice("fir", 6, 7), choice("pine", 6, 7)]
  requests: List<Order> = [
    order("R-1", 2027, 100, accepts, "Ann"),
    order("R-2", 2027, 100, accepts, "Bob"),
    order("R-3", 2027, 50, accepts, "Cy"),
  ]
  printed = """
    Hill: tagging list
    species  feet  grade  trees  cut in  order  customer
    fir         6  no. 1     40  2027    R-1    Ann
    fir         6  no. 1     20  2027    R-3    Cy

    Creek: tagging list
    species  feet  grade  trees  cut in  order  customer
    pine        6  no. 1     60  2027    R-1    Ann       (substitute)
    pine        6  no. 1     30  2027    R-3    Cy        (substitute)
    pine        6  no. 1    110  no tag

    Requests
    year  order  customer  ordered  tagged  expected  short
    2027  R-1    Ann           100     100       100      0
    2027  R-2    Bob           100       0         0    100  (on hold)
    2027  R-3    Cy             50      50        50      0

    Forecast: there are no signed contracts

    """
  check_plan(with_hold(farm, ["Bob"]), requests, printed)
}

test "a hold covers requests for any year, and no contract" with scenarios {
  var farm = with_hold(
    farm_to_print([count("fir", 6, 150, loss_percent: 10)], standings: [1, 2, 3, 1]),
    ["Ann"],
  )
  farm.contracts = [order("C-1", 2029, 81, [choice("fir", 8, 8)], "Ann")]
  requests: List<Order> = [
    order("R-1", 2027, 70, [choice("fir", 6, 7)], "Ann"),
    order("R-2", 2027, 30, [choice("fir", 6, 7)], "Bob"),
    order("R-3", 2028, 9, [choice("fir", 6, 7)], "Ann"),
  ]
  printed = """
    Hill: tagging list
    species  feet  grade  trees  cut in  order  customer
    fir         6  no. 1     30  2027    R-2    Bob
    fir         6  no. 1    100  2029    C-1    Ann
    fir         6  no. 1     20  no tag

    Requests
    year  order  customer  ordered  tagged  expected  short
    2027  R-1    Ann            70       0         0     70  (on hold)
    2027  R-2    Bob            30      30        30      0
    2028  R-3    Ann             9       0         0      9  (on hold)

    Forecast for signed contracts
    year  order  customer  ordered  tagged  expected  short
    2029  C-1    Ann            81     100        81      0
    No shortages

    """
  check_plan(farm, requests, printed)
}

test "in JSON only a request on hold has on_hold, as its last member" with scenarios {
  printed = """
    \{
      "year": 2027,
      "tagging_lists": [
        \{
          "field": "Hill",
          "cut_your_own": false,
          "counts": [
            \{
              "species": "fir",
              "height": 6.00,
              "grade": "no_1",
              "tags": [
                \{
                  "order": "R-2",
                  "customer": "Bob",
                  "cut_in": 2027,
                  "trees": 60,
                  "is_substitute": false
                }
              ],
              "untagged": 40
            }
          ]
        }
      ],
      "requests": [
        \{
          "order": "R-1",
          "customer": "Ann",
          "year": 2027,
          "ordered": 80,
          "tagged": 0,
          "expected": 0,
          "short": 80,
          "on_hold": true
        },
        \{
          "order": "R-2",
          "customer": "Bob",
          "year": 2027,
          "ordered": 60,
          "tagged": 60,
          "expected": 60,
          "short": 0
        }
      ],
      "forecast": []
    }

    """
  check_plan(with_hold(farm_of_100_firs(), ["Ann"]), copy three_requests()[..2], printed, " --json")
}

test "--print-tags has no tag for a request on hold" with scenarios {
  printed = """
    \{
      "year": 2027,
      "tags": [
        \{
          "field": "Hill",
          "species": "fir",
          "height": 6.00,
          "grade": "no_1",
          "order": "R-2",
          "trees": 60
        },
        \{
          "field": "Hill",
          "species": "fir",
          "height": 6.00,
          "grade": "no_1",
          "order": "R-3",
          "trees": 40
        }
      ]
    }

    """
  check_plan(with_hold(farm_of_100_firs(), ["Ann"]), three_requests(), printed, " --print-tags")
}

test "once a hold is lifted, the request is served around the others' tags" with scenarios {
  requests = copy three_requests()[..2] + [order("R-4", 2027, 50, [choice("fir", 6, 7)], "Dee")]
  printed = """
    Hill: tagging list
    species  feet  grade  trees  cut in  order  customer
    fir         6  no. 1     40  2027    R-1    Ann
    fir         6  no. 1     60  2027    R-2    Bob

    Requests
    year  order  customer  ordered  tagged  expected  short
    2027  R-1    Ann            80      40        40     40
    2027  R-2    Bob            60      60        60      0
    2027  R-4    Dee            50       0         0     50  (on hold)

    Forecast: there are no signed contracts

    Changes to tags
    field  species  feet  grade  order  change  why
    Hill   fir         6  no. 1  R-1       +40

    """
  check_replan(with_hold(farm_of_100_firs(), ["Dee"]), requests, [("R-2", 0, 60)], printed)
}

test "a request on hold gives way to a contract first, and gets no substitutes for it"
    with scenarios {
  farm = farm_to_print(
    [count("fir", 6, 110), count("pine", 6, 40)],
    [order("C-1", 2029, 30, [choice("fir", 8, 8)], "Dee")],
    standings: [1, 3, 1, 1],
  )
  requests: List<Order> = [
    order("R-1", 2027, 80, [choice("fir", 6, 6), choice("pine", 6, 6)], "Ann"),
    order("R-2", 2027, 50, [choice("fir", 6, 6)], "Bob"),
  ]
  printed = """
    Hill: tagging list
    species  feet  grade  trees  cut in  order  customer
    fir         6  no. 1     30  2027    R-1    Ann
    fir         6  no. 1     50  2027    R-2    Bob
    fir         6  no. 1     30  2029    C-1    Dee
    pine        6  no. 1     40  no tag

    Requests
    year  order  customer  ordered  tagged  expected  short
    2027  R-1    Ann            80      30        30     50  (on hold)
    2027  R-2    Bob            50      50        50      0

    Forecast for signed contracts
    year  order  customer  ordered  tagged  expected  short
    2029  C-1    Dee            30      30        30      0
    No shortages

    Changes to tags
    field  species  feet  grade  order  change  why
    Hill   fir         6  no. 1  R-1       -20  for a contract
    Hill   fir         6  no. 1  C-1       +30

    """
  check_replan(with_hold(farm, ["Ann"]), requests, [("R-1", 0, 50), ("R-2", 0, 50)], printed)
}

test "a mistake in a request on hold is refused" with scenarios {
  with_season(
    with_hold(farm_of_100_firs(), ["Ann"]),
    [order("R-1", 2027, 80, [choice("larch", 6, 7)], "Ann")],
    () => {
      expect run_command("farm requests")
        == refusal(`species "larch" isn't one that the farm lists`)
    },
  )
}

test "a request on hold gets nothing in any year, even if trees are left, until the hold is lifted" {
  farm = farm_with([count("fir", 6, 100)], [order("signed", 2029, 20, any_fir, "loyal")])
  requests = [
    order("now", 2027, 50, any_fir, "loyal"),
    order("later", 2028, 10, any_fir, "loyal"),
    order("other", 2027, 40, any_fir, "newcomer"),
  ]
  held = plan(with_hold(farm, ["loyal"]), requests)
  expect held.expected == [20, 0, 0, 40] and held.unassigned == [40]
  expect plan(with_hold(held.farm, []), requests).expected == [20, 50, 0, 30]
}

test "a request on hold is still checked for mistakes" {
  farm = with_hold(farm_with([]), ["loyal"])
  expect plan(farm, [
    order("late", 2026, 5, any_fir, "loyal"),
  ]) fails problems.Problem.year_has_passed("late")
}

// The same season with nobody on hold, and with the requests that were on hold deleted.
fn without_held(season: Season) -> Season {
  var requests = List<Order>()
  for at, request in season.requests {
    if not season.is_held(season.farm.contracts.size + at) { requests.push(request) }
  }

  Season { farm: with_hold(season.farm, []), requests }
}

// Every other order has just the trees that it has in the plan `without`.
fn check_is_as_if_unlisted(season: Season, result: Plan, without: Plan) {
  var others = List<(Int, List<Int>)>()
  for at, trees in trees_in(result) {
    if season.is_held(at) {
      expect trees.sum() == 0 and result.expected[at] == 0
    } else {
      others.push((result.expected[at], trees))
    }
  }

  theirs = trees_in(without)
  expect others == List.filled_by(theirs.size, at => (Int(without.expected[at]), theirs[at]))
  expect result.unassigned == without.unassigned
}

fn seasons_to_hold(edit rng: random.Rng, losses: [Loss]) -> List<Season> {
  [random_season(edit rng, losses, 3, size: 3), season_of_few_lines(edit rng, losses, 3)]
}

fn check_unlisted(edit rng: random.Rng, unheld: Season) {
  season = with_random_holds(edit rng, unheld)
  rest = without_held(season)
  check_is_as_if_unlisted(
    season,
    plan(season.farm, season.requests),
    plan(rest.farm, rest.requests),
  )
}

test "everyone else is served as if the requests on hold weren't listed" (seed: u32) {
  each_season(seed, seasons_to_hold, (edit rng, season) => check_unlisted(edit rng, season))
}

// On one of this seed's farms, evening out the contracts once more would have two of them swap a
// tree. It's only drawn with these losses, in this order.
test "if every request is on hold, the contracts have just the trees that they'd have with none" {
  kinds: List<List<Loss>> = [[0], [35], ordinary_losses, fatal_losses]
  each_season(
    8877,
    seasons_to_hold,
    (edit rng, season) => check_unlisted(edit rng, season),
    kinds: kinds,
  )
}

fn check_unlisted_around_tags(edit rng: random.Rng, unheld: Season) {
  season = with_random_holds(edit rng, unheld)
  given = with_tags(edit rng, without_held(season))
  check_is_as_if_unlisted(season, TaggedSeason { ..given, season }.plan(), given.plan())
}

test "it's the same around the tags of other orders" (seed: u32) {
  each_season(
    seed,
    seasons_to_hold,
    (edit rng, season) => check_unlisted_around_tags(edit rng, season),
  )
}

// The changes to the tags once "loyal" is on hold. A tag is (order, position of the count, trees).
fn changes_on_hold(
  farm: Farm,
  requests: [Order],
  tags: [(farm.Name, Size, farm.Trees)],
) -> List<Text> {
  report = Report(plan(with_hold(farm, ["loyal"]), requests, sheet_for(farm, tags)))
  (report.changes else []).map(line => "{line.order} {line.change} {line.why?.label else "-"}")
}

test "a hold takes no tag off, and adds none" {
  farm = farm_with([count("fir", 6, 100)])
  held = order("held", 2027, 80, any_fir, "loyal")
  expect changes_on_hold(farm, [held], [("held", 0, 50)]).is_empty()
  expect changes_on_hold(
    farm,
    [held, order("other", 2027, 60, any_fir, "newcomer")],
    [("held", 0, 50)],
  ) == ["other 50 -"]
}

test "the tags of a request on hold come off for the usual reasons" {
  farm = farm_with([count("fir", 6, 100), count("pine", 6, 10)])
  expect changes_on_hold(
    farm,
    [order("held", 2027, 80, any_fir, "loyal")],
    [("held", 0, 90), ("held", 1, 5)],
  ) == ["held -10 spare", "held -5 not accepted"]
}

test "it gives way to a contract before any other request, and gets nothing in return" {
  farm =
    farm_with([count("fir", 6, 100), count("pine", 6, 100)], [order("signed", 2028, 30, any_fir)])
  held = order("held", 2027, 50, [choice("fir", 6, 6), choice("pine", 6, 6)], "loyal")
  requests = [held, order("other", 2029, 50, any_fir, "newcomer")]
  expect changes_on_hold(farm, requests, [("held", 0, 50), ("other", 0, 50)])
    == ["held -30 for a contract", "signed 30 -"]
}

test "it doesn't give way to a contract that has other trees as good" {
  farm = farm_with([count("fir", 6, 50), count("fir", 7, 50)], [order("signed", 2028, 30, any_fir)])
  expect changes_on_hold(farm, [order("held", 2027, 80, any_fir, "loyal")], [("held", 0, 50)])
    == ["signed 30 -"]
}

// For each order, by its id, how many of the trees that it may keep it still has.
fn trees_still_tagged(given: TaggedSeason) -> Map<Text, Int> {
  trees = trees_in(given.plan())
  var totals = Map<Text, Int>()
  orders = given.orders()
  for at, kept in given.kept() {
    totals[orders[at].id] =
      List.filled_by(kept.size, count => min(kept[count], trees[at][count])).sum()
  }

  totals
}

fn check_costs_nobody_a_tag(seed: u32) {
  var rng = random.new(seed)
  for loss in [0, 0, 10, 35] {
    season = varied_season(edit rng, [Loss(loss)])
    before = with_tags(edit rng, season)
    given = with_later_holds(edit rng, before)
    totals = trees_still_tagged(given)
    for id, without in trees_still_tagged(TaggedSeason {
      ..given,
      season: without_held(given.season),
    }) {
      expect totals[id] >= without
    }
  }
}

// Where losses differ, the planner can miss a way for a contract to use the trees that are on hold.
test "with equal losses, nobody loses more tags than if the requests on hold weren't listed" (
  seed: u32,
) {
  check_costs_nobody_a_tag(seed)
}

test "spare trees that come off aren't given back, even if a contract then leaves it short" {
  farm = farm_with([count("fir", 6, 10), count("pine", 6, 10)], [order("signed", 2028, 4, any_fir)])
  held = order("held", 2027, 10, [choice("fir", 6, 6), choice("pine", 6, 6)], "loyal")
  expect changes_on_hold(farm, [held], [("held", 0, 10), ("held", 1, 4)])
    == ["held -4 for a contract", "signed 4 -", "held -4 spare"]
}
