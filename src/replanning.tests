// Tests planning again around old tags. giving_way.tests has the tags that come off for a contract.
import random
import server/scenarios { CommandResult, run_command, write_file }
import ./farm { Loss, Order }
import ./harvest { Plan, plan }
import ./keeping { Reason }
import ./main { check_replan, with_season }
import ./measures { survivors_among, survivors_within, tags_in, trees_in }
import ./report { Report }
import ./samples { any_fir, choice, count, farm_to_print, farm_with, fir_or_pine, order, sheet_for }
import ./seasons { Season, choice_met, each_season, survivors, varied_season }
import ./tagged_seasons { TaggedSeason, with_later_holds, with_tags }

fn with_firs_and_pines(scene: fn()) {
  farm = farm_to_print(
    [count("fir", 6, 150, loss_percent: 10), count("pine", 6.5, 30, field: "Vale")],
    [order("C-1", 2029, 81, [choice("fir", 8, 8)], "Ann")],
  )
  accepts = [choice("fir", 6, 6), choice("pine", 6, 7)]
  with_season(farm, [order("R-1", 2027, 70, accepts, "Bob")], scene)
}

test "--print-tags prints only the tags, in the order of the tagging lists" with scenarios {
  with_firs_and_pines(() => {
    expect run_command("farm requests --print-tags" + each("", " --json")) == CommandResult {
      stdout: """
        \{
          "year": 2027,
          "tags": [
            \{
              "field": "Hill",
              "species": "fir",
              "height": 6.00,
              "grade": "no_1",
              "order": "R-1",
              "trees": 50
            },
            \{
              "field": "Hill",
              "species": "fir",
              "height": 6.00,
              "grade": "no_1",
              "order": "C-1",
              "trees": 100
            },
            \{
              "field": "Vale",
              "species": "pine",
              "height": 6.50,
              "grade": "no_1",
              "order": "R-1",
              "trees": 20
            }
          ]
        }

        """,
    }
  })
}

test "planning again from a plan's own tags changes none" with scenarios {
  with_firs_and_pines(() => {
    write_file("tags", run_command("farm requests --print-tags").stdout)
    expect run_command("farm requests --tagged tags") == CommandResult {
      stdout: """
        Hill: tagging list
        species  feet  grade  trees  cut in  order  customer
        fir         6  no. 1     50  2027    R-1    Bob
        fir         6  no. 1    100  2029    C-1    Ann

        Vale: tagging list
        species  feet  grade  trees  cut in  order  customer
        pine      6.5  no. 1     20  2027    R-1    Bob       (substitute)
        pine      6.5  no. 1     10  no tag

        Requests
        year  order  customer  ordered  tagged  expected  short
        2027  R-1    Bob            70      70        70      0

        Forecast for signed contracts
        year  order  customer  ordered  tagged  expected  short
        2029  C-1    Ann            81     100        81      0
        No shortages

        No changes to tags

        """,
    }

    expect run_command("farm requests --tagged tags --json").stdout
      .ends_with(`"changes": []` + "\n}\n")
    expect not run_command("farm requests --json").stdout.contains("changes")
  })
}

test "tags stay against a better standing, and when better trees are free" with scenarios {
  counts = [
    count("fir", 6, 100),
    count("fir", 6, 40, grade: :no_2),
    count("pine", 6, 50, field: "Vale"),
  ]
  requests: List<Order> = [
    order("R-1", 2027, 80, [choice("fir", 6, 6, [:no_1, :no_2]), choice("pine", 6, 6)], "Bob"),
    order("R-2", 2027, 100, [choice("fir", 6, 6)], "Ann"),
  ]
  printed = """
    Hill: tagging list
    species  feet  grade  trees  cut in  order  customer
    fir         6  no. 1     30  2027    R-1    Bob
    fir         6  no. 1     70  2027    R-2    Ann
    fir         6  no. 2     40  no tag

    Vale: tagging list
    species  feet  grade  trees  cut in  order  customer
    pine        6  no. 1     50  2027    R-1    Bob       (substitute)

    Requests
    year  order  customer  ordered  tagged  expected  short
    2027  R-1    Bob            80      80        80      0
    2027  R-2    Ann           100      70        70     30

    Forecast: there are no signed contracts

    Changes to tags
    field  species  feet  grade  order  change  why
    Hill   fir         6  no. 1  R-2       +70

    """
  farm = farm_to_print(counts, standings: [1, 2, 1, 1])
  check_replan(farm, requests, [("R-1", 0, 30), ("R-1", 2, 50)], printed)
}

test "a tag stays, even against a better standing or when better trees are free" {
  farm = farm_with([count("fir", 6, 10), count("pine", 6, 10)])
  requests = [
    order("new", 2027, 10, fir_or_pine(6), customer: "newcomer"),
    order("old", 2027, 10, [choice("pine", 6, 6)], customer: "loyal"),
  ]
  expect tags_in(plan(farm, requests, sheet_for(farm, [("new", 1, 7)])))
    == [("new", 0, 3), ("new", 1, 7), ("old", 1, 3)]
}

test "a contract's tag stays, even if an earlier contract is short for it" {
  farm = farm_with(
    [count("fir", 6, 10)],
    [order("near", 2028, 10, any_fir), order("far", 2029, 10, any_fir)],
  )
  expect plan(farm, [], sheet_for(farm, [("far", 0, 7)])).expected == [3, 7]
}

// Most farms are planned around old tags, and the rest also have some customers on hold.
fn check_tagged_farms(seed: u32, check: fn(TaggedSeason)) {
  each_season(seed, one_season, (edit rng, season) => check(with_tags(edit rng, season)), times: 4)
  each_season(seed +% 1, one_season, (edit rng, season) => {
    given = with_tags(edit rng, season)
    check(with_later_holds(edit rng, given))
  })
}

fn one_season(edit rng: random.Rng, losses: [Loss]) -> List<Season> {
  [varied_season(edit rng, losses)]
}

// The contract couldn't replace one of a count's trees from those that are untagged or newly sold.
fn check_has_no_others(result: Plan, kept: [List<Int>], contract: Size, count: Size) {
  trees = trees_in(result)
  others = List.filled_by(result.farm.counts.size, at => {
    var loose: Int = result.unassigned[at]
    for request in result.farm.contracts.size..kept.size {
      loose += max(0, trees[request][at] - kept[request][at])
    }

    loose
  })

  order = result.orders[contract]
  choice = choice_met(order, result.farm.counts[count]) else panic("it accepts its trees")
  expect survivors_among(result, contract, others, choice + 1)
    < survivors(order, result.farm.counts[count], 1)
}

// Only a request loses kept trees, and only on a count where every other tree is kept or has gone
// to a contract.
fn check_tags_stay(given: TaggedSeason) {
  result = given.plan()
  kept = given.kept()
  trees = trees_in(result)
  signed = given.season.farm.contracts.size
  for order in 0..kept.size {
    expect result.expected[order] <= result.orders[order].trees
    for count, had in kept[order] {
      if given.season.is_held(order) { expect trees[order][count] <= had }
      if trees[order][count] >= had { continue }
      expect order >= signed and result.unassigned[count] == 0
      for other in signed..kept.size { expect trees[other][count] <= kept[other][count] }
      for contract in 0..signed {
        if trees[contract][count] > kept[contract][count] {
          check_has_no_others(result, kept, contract, count)
        }
      }
    }
  }
}

test "a tag that may stay comes off only if it's a request's, and a contract needs the trees" (
  seed: u32,
) {
  check_tagged_farms(seed, given => check_tags_stay(given))
}

fn model_reason(given: TaggedSeason, result: Plan, id: Str, count: Size) -> Reason {
  order = result.orders.find_where(order => order.id == id) else return :no_order
  if result.farm.counts[count].field.starts_with("Road") { return :cut_your_own }
  if choice_met(result.orders[order], result.farm.counts[count]) is none { return :not_accepted }
  if trees_in(result)[order][count] < given.kept()[order][count] { :for_a_contract } else { :spare }
}

fn check_changes(given: TaggedSeason) {
  result = given.plan()
  var on_trees = Map.of(given.tags, ((id, count, trees)) => ((id, count), Int(trees)))
  var seen = Set<(farm.Name, Size)>()
  for line in Report(result).changes else panic("there were old tags") {
    count = result.farm.counts.find_where(
      count => (count.field, count.species, count.height, count.grade)
        == (line.field, line.species, line.height, line.grade)
    ) else panic("a change is on a count")
    expect seen.add((line.order, count)) and line.change != 0
    expect line.why
      == if line.change > 0 { none } else { model_reason(given, result, line.order, count) }
    on_trees.get_or_insert((line.order, count), 0) += line.change
  }

  on_trees.retain((_, trees) => trees != 0)
  expect on_trees
    == Map.of(result.tags, tag => ((result.orders[tag.order].id, tag.count), Int(tag.trees)))
}

test "the old tags plus the changes are the new plan, and each removal has its reason" (seed: u32) {
  check_tagged_farms(seed, given => check_changes(given))
}

fn check_is_settled(given: TaggedSeason, first: Plan) {
  report = Report(first)
  again = Report(harvest.plan(given.season.farm, given.season.requests, report.sheet()))
  expect again == Report { ..report, changes: [] }
}

test "planning again from a plan's own tags changes nothing" (seed: u32) {
  check_tagged_farms(seed, given => {
    check_is_settled(given, given.plan())
    check_is_settled(given, harvest.plan(given.season.farm, given.season.requests))
  })
}

test "a sheet with no tags gives the same plan as no sheet" (seed: u32) {
  check_tagged_farms(seed, given => {
    expect TaggedSeason { ..given, tags: [] }.plan().tags
      == harvest.plan(given.season.farm, given.season.requests).tags
  })
}

fn check_contracts(given: TaggedSeason) {
  result = given.plan()
  without = given.plan_without_requests()
  trees = trees_in(result)
  farm = given.season.farm
  has_equal_losses = farm.counts.all(count => count.loss_percent == farm.counts[0].loss_percent)
  for at, contract in farm.contracts {
    expect result.expected[at] >= without.expected[at]
    for choices in 1..contract.accepts.size {
      has = survivors_within(result, at, choices) / 1_000_000
      had = survivors_within(without, at, choices) / 1_000_000
      if has_equal_losses { expect has >= had } else if choices == 1 { expect has >= had - 1 }
    }

    // All the trees that no other contract holds wouldn't give it one more survivor.
    within_reach = List.filled_by(farm.counts.size, count => {
      taken = trees[..farm.contracts.size].sum(theirs => theirs[count]) - trees[at][count]
      farm.counts[count].trees - taken
    })

    most = survivors_among(result, at, within_reach, contract.accepts.size) / 1_000_000
    expect result.expected[at] == min(contract.trees, most)
  }
}

test "no request, tagged or not, costs a contract a tree or a choice" (seed: u32) {
  check_tagged_farms(seed, given => check_contracts(given))
}
