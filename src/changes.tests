// Tests the list of changes to tags, and the reason that's shown for each removal.
import server/scenarios { CommandResult, run_command, write_file }
import ./farm { Farm }
import ./main { with_season }
import ./samples { any_fir, choice, count, farm_to_print, farm_with, order, sheet_for }
import ./sheet { Sheet }

// A line for each change. A tag is (order, position of the count, trees).
fn changes_for(farm: Farm, requests: [Order], tags: [(Name, Size, Trees)]) -> List<Text> {
  plan = harvest.plan(farm, requests, sheet_for(farm, tags))
  since(plan.old_tags else [], plan).map(
    line => "{line.field} {line.species} {line.order} {line.change} {line.why?.label else "-"}"
  )
}

test "changes go by field and count, with removals as filed and then additions by year" {
  farm = farm_with(
    [count("pine", 6, 5, field: "Vale"), count("fir", 6, 10), count("pine", 6, 5)],
    [order("later", 2029, 4, any_fir)],
  )
  tags: List<(Name, Size, Trees)> = [
    ("x", 0, 5),
    ("x", 2, 1),
    ("z", 1, 2),
    ("y", 1, 3),
    ("w", 1, 0),
  ]
  expect changes_for(farm, [order("now", 2027, 6, any_fir)], tags) == [
    "Hill fir z -2 no order",
    "Hill fir y -3 no order",
    "Hill fir now 6 -",
    "Hill fir later 4 -",
    "Hill pine x -1 no order",
    "Vale pine x -5 no order",
  ]
}

test "a removal for two reasons shows the later" {
  farm = farm_with([count("fir", 6, 10)], [order("signed", 2028, 5, any_fir)])
  expect changes_for(farm, [order("sale", 2027, 5, any_fir)], [("sale", 0, 10)])
    == ["Hill fir sale -5 spare", "Hill fir signed 5 -"]
  expect changes_for(farm, [order("sale", 2027, 6, any_fir)], [("sale", 0, 10)])
    == ["Hill fir sale -5 for a contract", "Hill fir signed 5 -"]
}

test "spare trees that an order turns out to need are no change" {
  farm = farm_with([count("fir", 6, 10), count("pine", 6, 10)], [order("signed", 2028, 4, any_fir)])
  sale = order("sale", 2027, 10, [choice("fir", 6, 6), choice("pine", 6, 6)])
  expect changes_for(farm, [sale], [("sale", 0, 10), ("sale", 1, 4)])
    == ["Hill fir sale -4 for a contract", "Hill fir signed 4 -"]
}

test "an order that isn't listed is the reason, even in a cut-your-own field" {
  farm = farm_with([count("pine", 6, 10, field: "Road")])
  expect changes_for(farm, [order("sale", 2027, 5, any_fir)], [("gone", 0, 1), ("sale", 0, 2)])
    == ["Road pine gone -1 no order", "Road pine sale -2 cut-your-own"]
}

fn with_stale_tags(scene: fn()) {
  farm = farm_to_print(
    [
      count("fir", 6, 150, loss_percent: 10),
      Count { ..count("spruce", 6, 40), growth: 0.5 },
      count("pine", 6, 10, field: "Vale"),
      count("spruce", 6, 25, field: "Vale"),
      count("spruce", 6, 15, field: "Road"),
    ],
    [
      order("C-1", 2029, 81, [choice("fir", 8, 8), choice("pine", 8, 8)], "Ann"),
      order("C-2", 2029, 55, [choice("spruce", 8, 8)], "Cy"),
    ],
  )
  tagged = sheet_for(farm, [
    ("C-1", 2, 10),
    ("R-9", 0, 30),
    ("C-1", 0, 120),
    ("C-2", 1, 40),
    ("C-2", 4, 15),
  ])
  with_season(farm, [order("R-1", 2027, 60, [choice("fir", 6, 6)], "Bob")], () => {
    write_file("tags", json.encode(tagged))
    scene()
  })
}

test "each removal shows its reason" with scenarios {
  with_stale_tags(() => {
    expect run_command("farm requests --tagged tags") == CommandResult {
      stdout: """
        Hill: tagging list
        species  feet  grade  trees  cut in  order  customer
        fir         6  no. 1     50  2027    R-1    Bob
        fir         6  no. 1    100  2029    C-1    Ann
        spruce      6  no. 1     40  no tag

        Vale: tagging list
        species  feet  grade  trees  cut in  order  customer
        pine        6  no. 1     10  no tag
        spruce      6  no. 1     25  2029    C-2    Cy

        Road: 15 trees set aside for cut-your-own

        Requests
        year  order  customer  ordered  tagged  expected  short
        2027  R-1    Bob            60      50        50     10

        Forecast for signed contracts
        year  order  customer  ordered  tagged  expected  short
        2029  C-1    Ann            81     100        81      0
        2029  C-2    Cy             55      25        25     30
        Shortage in 2029: 30 trees

        Changes to tags
        field  species  feet  grade  order  change  why
        Hill   fir         6  no. 1  R-9       -30  no order
        Hill   fir         6  no. 1  C-1       -20  spare
        Hill   fir         6  no. 1  R-1       +50
        Hill   spruce      6  no. 1  C-2       -40  not accepted
        Vale   pine        6  no. 1  C-1       -10  spare
        Vale   spruce      6  no. 1  C-2       +25
        Road   spruce      6  no. 1  C-2       -15  cut-your-own

        """,
    }
  })
}

test "in JSON a reason has the same words, and an addition has null" with scenarios {
  with_stale_tags(() => {
    printed = json.parse(run_command("farm requests --tagged tags --json").stdout)
    expect printed.at("changes").items().map(line => Text(line.at("why").json()))
      == [`"no order"`, `"spare"`, "null", `"not accepted"`, `"spare"`, "null", `"cut-your-own"`]
    expect json.encode(printed.at("changes").item(0).tree())
      == `{"field":"Hill","species":"fir","height":6.00,"grade":"no_1","order":"R-9",`
        + `"change":-30,"why":"no order"}`
  })
}

test "both options together print the new plan's tags" with scenarios {
  with_stale_tags(() => {
    tagged = json.decode<Sheet>(run_command("farm requests --tagged tags --print-tags").stdout)
    expect tagged.tags.map(tag => "{tag.order} {tag.trees}") == ["R-1 50", "C-1 100", "C-2 25"]
  })
}
