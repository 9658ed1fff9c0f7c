// Tests the command line and its files, by running the real main on a simulated machine. The tests
// of each rule are under its own subject, and use the helpers here to see what the command prints.
import server/scenarios { CommandResult, run_command, write_file }
import ./farm { Field, Name, Trees }
import ./samples { choice, count, farm_to_print, order, sheet_for, with_hold }

const demo_farm: [u8] = embed "../demo/farm.json"
const demo_requests: [u8] = embed "../demo/requests.json"
const demo_plan: [u8] = embed "../demo/plan.txt"

fn with_demo(scene: fn()) {
  files = [("farm", demo_farm.utf8_lossy()), ("requests", demo_requests.utf8_lossy())]
  scenarios.run(main, autostart: false, files: files.map(((name, text)) => (name, text[..])), scene)
}

// Runs the command on the demo's farm, with one piece of its text replaced.
fn run_changed(before: Str, after: Str) -> CommandResult {
  write_file("changed", demo_farm.replace(before, after))
  run_command("changed requests")
}

pub fn refusal(message: Str) -> CommandResult {
  CommandResult { exit_code: 2, stderr: "harvest-shares: {message}\n" }
}

// Runs a scene with these in the files "farm" and "requests".
pub fn with_season(farm: Farm, requests: List<Order>, scene: fn()) {
  scenarios.run(main, autostart: false, () => {
    write_file("farm", json.encode(farm))
    write_file("requests", json.encode(requests))
    scene()
  })
}

pub fn check_plan(farm: Farm, requests: List<Order>, printed: Str, options: Str = "") {
  with_season(farm, requests, () => {
    expect run_command("farm requests" + options) == CommandResult { stdout: printed }
  })
}

// Each tag is (order, position of the count, trees).
pub fn check_replan(farm: Farm, requests: List<Order>, tags: [(Name, Size, Trees)], printed: Str) {
  with_season(farm, requests, () => {
    write_file("tags", json.encode(sheet_for(farm, tags)))
    expect run_command("farm requests --tagged tags") == CommandResult { stdout: printed }
  })
}

test "the demo prints its plan" with scenarios {
  with_demo(() => {
    expect run_command("farm requests") == CommandResult { stdout: demo_plan.utf8_lossy() }
    expect run_changed(`"trees": 250, "accepts"`, `"trees": 9, "accepts"`).stdout
      .ends_with("No shortages\n")
  })
}

test "with no requests, the untagged trees are what's left to sell" with scenarios {
  with_demo(() => {
    report = json.decode<Report>(run_command("farm --json").stdout)
    expect report.tagging_lists[0].counts.map(count => count.untagged) == [167, 200]
    expect report.requests.is_empty()
    expect report.forecast.map(due => due.short) == [0, 54]
  })
}

test "a farm with nothing on it, and a name that would clear the screen" with scenarios {
  with_demo(() => {
    write_file(
      "bare",
      `{"year":2027,"species":[],"fields":[{"name":"\u001b[2J"}],"counts":[],"customers":[]}`,
    )
    expect run_command("bare").stdout
      == "\u{fffd}[2J: no trees counted\n\nForecast: there are no signed contracts\n"
  })
}

test "bad input is refused, and the message says where it is" with scenarios {
  with_demo(() => {
    expect run_command("missing") == refusal(`"missing": no such file or folder`)
    expect run_command("farm farm") == refusal("farm: must be a list")
    expect run_changed("500", "500.5")
      == refusal(`changed: "counts[0].trees": must be a whole number`)
    expect run_changed("500", "-1")
      == refusal(`changed: "counts[0].trees": must be 0 to 1000000000`)
    expect run_changed(`"loss_percent": 10`, `"loss_percent": 101`)
      == refusal(`changed: "counts[2].loss_percent": must be 0 to 100`)
    expect run_changed("cut_your_own", "cut_own")
      == refusal(`changed: "fields[2]": line 7: the name at column 26 isn't allowed here`)
    expect run_changed("2029", "2026") == refusal(`order "C-1" is for a year that has passed`)
    expect run_changed("C-1", "R-1") == refusal(`order "R-1" is listed twice`)
  })
}

test "a count that's listed twice gets no plan, however its height is written" with scenarios {
  with_demo(() => {
    expect run_changed(`"height": 7, "grade": "no_1"`, `"height": 6.0, "grade": "premium"`)
      == refusal(`the count of "Fraser fir", 6 feet, premium, in field "Hilltop" is listed twice`)
  })
}

test "a damaged farm is planned or refused, and never crashes the command" (position: u16, byte: u8)
    with scenarios {
  var damaged = copy demo_farm
  damaged[Int(position) % damaged.size] = byte
  with_demo(() => {
    write_file("damaged", damaged)
    result = run_command("damaged requests")
    expect result.exit_code == if result.stdout.is_empty() { 2 } else { 0 }
  })
}

test "tags that don't fit the farm are refused, and the message says why" with scenarios {
  var farm =
    farm_to_print([count("fir", 6, 99)], [order("C-1", 2029, 60, [choice("fir", 8, 8)], "Ann")])
  farm.fields.push(Field { name: "Vale" })
  tags = json.encode(sheet_for(farm, [("R-1", 0, 40), ("C-1", 0, 60)]))
  firs = `the count of "fir", 6 feet, no. 1, in field`
  (given, message) = each(
    (tags, "{firs} \"Hill\" has more tags than trees: 100 for 99"),
    (tags.replace("2027", "2026"), Text("the tags are for 2026, but the farm's year is 2027")),
    (
      tags.replace("Hill", "Vale"),
      "order \"R-1\" has a tag on {firs} \"Vale\", which isn't listed",
    ),
    (tags.replace("R-1", "C-1"), "the tag for order \"C-1\" on {firs} \"Hill\" is listed twice"),
    (tags.replace("40", "-1"), Text(`tags: "tags[0].trees": must be 0 to 1000000000`)),
  )
  with_season(farm, [order("R-1", 2027, 40, [choice("fir", 6, 6)], "Bob")], () => {
    write_file("tags", given)
    expect run_command("farm requests --tagged tags") == refusal(message)
  })
}

test "--tagged is refused if it's given twice, even for the same file" with scenarios {
  farm = farm_to_print([count("fir", 6, 100)])
  firs = [choice("fir", 6, 7)]
  with_season(farm, [order("A", 2027, 60, firs, "Ann"), order("B", 2027, 100, firs, "Bob")], () => {
    write_file("north", json.encode(sheet_for(farm, [("A", 0, 60)])))
    write_file("south", json.encode(sheet_for(farm, [("B", 0, 20)])))
    second = each(" --tagged south", " --tagged north", " --tagged=south --print-tags")
    expect run_command("farm requests --tagged north" + second)
      == refusal("--tagged was given twice (see --help)")
  })
}

test "a flag may be given twice, since nothing is lost by it" with scenarios {
  with_demo(() => {
    expect run_command("farm --json --json") == run_command("farm --json")
  })
}

// Ann's standing is the best, then Bob's, and then Cy's.
fn farm_of_100_firs() -> Farm {
  farm_to_print([count("fir", 6, 100)], standings: [1, 2, 3, 1])
}

fn three_requests() -> List<Order> {
  [
    order("R-1", 2027, 80, [choice("fir", 6, 7)], "Ann"),
    order("R-2", 2027, 60, [choice("fir", 6, 7)], "Bob"),
    order("R-3", 2027, 60, [choice("fir", 6, 7)], "Cy"),
  ]
}

test "a request on hold gets nothing, whatever its standing, and still has its line"
    with scenarios {
  printed = """
    Hill: tagging list
    species  feet  grade  trees  cut in  order  customer
    fir         6  no. 1     60  2027    R-2    Bob
    fir         6  no. 1     40  2027    R-3    Cy

    Requests
    year  order  customer  ordered  tagged  expected  short
    2027  R-1    Ann            80       0         0     80  (on hold)
    2027  R-2    Bob            60      60        60      0
    2027  R-3    Cy             60      40        40     20

    Forecast: there are no signed contracts

    """
  check_plan(with_hold(farm_of_100_firs(), ["Ann"]), three_requests(), printed)
}

test "a request on hold has no part in a mix, even if trees are left" with scenarios {
  var farm = farm_to_print([count("fir", 6, 60), count("pine", 6, 200, field: "Creek")])
  farm.fields.push(Field { name: "Creek" })
  accepts = [choice("fir", 6, 7), choice("pine", 6, 7)]
  requests: List<Order> = [
    order("R-1", 2027, 100, accepts, "Ann"),
    order("R-2", 2027, 100, accepts, "Bob"),
    order("R-3", 2027, 50, accepts, "Cy"),
  ]
  printed = """
    Hill: tagging list
    species  feet  grade  trees  cut in  order  customer
    fir         6  no. 1     40  2027    R-1    Ann
    fir         6  no. 1     20  2027    R-3    Cy

    Creek: tagging list
    species  feet  grade  trees  cut in  order  customer
    pine        6  no. 1     60  2027    R-1    Ann       (substitute)
    pine        6  no. 1     30  2027    R-3    Cy        (substitute)
    pine        6  no. 1    110  no tag

    Requests
    year  order  customer  ordered  tagged  expected  short
    2027  R-1    Ann           100     100       100      0
    2027  R-2    Bob           100       0         0    100  (on hold)
    2027  R-3    Cy             50      50        50      0

    Forecast: there are no signed contracts

    """
  check_plan(with_hold(farm, ["Bob"]), requests, printed)
}

test "a hold covers requests for any year, and no contract" with scenarios {
  var farm = with_hold(
    farm_to_print([count("fir", 6, 150, loss_percent: 10)], standings: [1, 2, 3, 1]),
    ["Ann"],
  )
  farm.contracts = [order("C-1", 2029, 81, [choice("fir", 8, 8)], "Ann")]
  requests: List<Order> = [
    order("R-1", 2027, 70, [choice("fir", 6, 7)], "Ann"),
    order("R-2", 2027, 30, [choice("fir", 6, 7)], "Bob"),
    order("R-3", 2028, 9, [choice("fir", 6, 7)], "Ann"),
  ]
  printed = """
    Hill: tagging list
    species  feet  grade  trees  cut in  order  customer
    fir         6  no. 1     30  2027    R-2    Bob
    fir         6  no. 1    100  2029    C-1    Ann
    fir         6  no. 1     20  no tag

    Requests
    year  order  customer  ordered  tagged  expected  short
    2027  R-1    Ann            70       0         0     70  (on hold)
    2027  R-2    Bob            30      30        30      0
    2028  R-3    Ann             9       0         0      9  (on hold)

    Forecast for signed contracts
    year  order  customer  ordered  tagged  expected  short
    2029  C-1    Ann            81     100        81      0
    No shortages

    """
  check_plan(farm, requests, printed)
}

test "in JSON only a request on hold has on_hold, as its last member" with scenarios {
  printed = """
    \{
      "year": 2027,
      "tagging_lists": [
        \{
          "field": "Hill",
          "cut_your_own": false,
          "counts": [
            \{
              "species": "fir",
              "height": 6.00,
              "grade": "no_1",
              "tags": [
                \{
                  "order": "R-2",
                  "customer": "Bob",
                  "cut_in": 2027,
                  "trees": 60,
                  "is_substitute": false
                }
              ],
              "untagged": 40
            }
          ]
        }
      ],
      "requests": [
        \{
          "order": "R-1",
          "customer": "Ann",
          "year": 2027,
          "ordered": 80,
          "tagged": 0,
          "expected": 0,
          "short": 80,
          "on_hold": true
        },
        \{
          "order": "R-2",
          "customer": "Bob",
          "year": 2027,
          "ordered": 60,
          "tagged": 60,
          "expected": 60,
          "short": 0
        }
      ],
      "forecast": []
    }

    """
  check_plan(with_hold(farm_of_100_firs(), ["Ann"]), copy three_requests()[..2], printed, " --json")
}

test "--print-tags has no tag for a request on hold" with scenarios {
  printed = """
    \{
      "year": 2027,
      "tags": [
        \{
          "field": "Hill",
          "species": "fir",
          "height": 6.00,
          "grade": "no_1",
          "order": "R-2",
          "trees": 60
        },
        \{
          "field": "Hill",
          "species": "fir",
          "height": 6.00,
          "grade": "no_1",
          "order": "R-3",
          "trees": 40
        }
      ]
    }

    """
  check_plan(with_hold(farm_of_100_firs(), ["Ann"]), three_requests(), printed, " --print-tags")
}

test "once a hold is lifted, the request is served around the others' tags" with scenarios {
  requests = copy three_requests()[..2] + [order("R-4", 2027, 50, [choice("fir", 6, 7)], "Dee")]
  printed = """
    Hill: tagging list
    species  feet  grade  trees  cut in  order  customer
    fir         6  no. 1     40  2027    R-1    Ann
    fir         6  no. 1     60  2027    R-2    Bob

    Requests
    year  order  customer  ordered  tagged  expected  short
    2027  R-1    Ann            80      40        40     40
    2027  R-2    Bob            60      60        60      0
    2027  R-4    Dee            50       0         0     50  (on hold)

    Forecast: there are no signed contracts

    Changes to tags
    field  species  feet  grade  order  change  why
    Hill   fir         6  no. 1  R-1       +40

    """
  check_replan(with_hold(farm_of_100_firs(), ["Dee"]), requests, [("R-2", 0, 60)], printed)
}

fn run_with_hold(value: Str) -> CommandResult {
  run_changed(`"standing": 1`, `"standing": 1, "on_hold": ` + value)
}

test "on_hold is true or false, and false is the same as leaving it out" with scenarios {
  with_demo(() => {
    expect run_with_hold("false") == CommandResult { stdout: demo_plan.utf8_lossy() }
    expect run_with_hold(each(`"yes"`, `"true"`, "1"))
      == refusal(`changed: "customers[0].on_hold": must be true or false`)
    expect run_with_hold("null") == refusal(`changed: "customers[0].on_hold": is null`)
  })
}

test "a mistake in a request on hold is refused" with scenarios {
  with_season(
    with_hold(farm_of_100_firs(), ["Ann"]),
    [order("R-1", 2027, 80, [choice("larch", 6, 7)], "Ann")],
    () => {
      expect run_command("farm requests")
        == refusal(`species "larch" isn't one that the farm lists`)
    },
  )
}

test "a request on hold gives way to a contract first, and gets no substitutes for it"
    with scenarios {
  farm = farm_to_print(
    [count("fir", 6, 110), count("pine", 6, 40)],
    [order("C-1", 2029, 30, [choice("fir", 8, 8)], "Dee")],
    standings: [1, 3, 1, 1],
  )
  requests: List<Order> = [
    order("R-1", 2027, 80, [choice("fir", 6, 6), choice("pine", 6, 6)], "Ann"),
    order("R-2", 2027, 50, [choice("fir", 6, 6)], "Bob"),
  ]
  printed = """
    Hill: tagging list
    species  feet  grade  trees  cut in  order  customer
    fir         6  no. 1     30  2027    R-1    Ann
    fir         6  no. 1     50  2027    R-2    Bob
    fir         6  no. 1     30  2029    C-1    Dee
    pine        6  no. 1     40  no tag

    Requests
    year  order  customer  ordered  tagged  expected  short
    2027  R-1    Ann            80      30        30     50  (on hold)
    2027  R-2    Bob            50      50        50      0

    Forecast for signed contracts
    year  order  customer  ordered  tagged  expected  short
    2029  C-1    Dee            30      30        30      0
    No shortages

    Changes to tags
    field  species  feet  grade  order  change  why
    Hill   fir         6  no. 1  R-1       -20  for a contract
    Hill   fir         6  no. 1  C-1       +30

    """
  check_replan(with_hold(farm, ["Ann"]), requests, [("R-1", 0, 50), ("R-2", 0, 50)], printed)
}

test "last season's tags are refused, even if they fit the counts" with scenarios {
  farm = farm_to_print([count("fir", 6, 100)])
  with_season(farm, [order("R-1", 2027, 60, [choice("fir", 6, 6)], "Ann")], () => {
    write_file("tags", json.encode(Sheet { ..sheet_for(farm, [("R-1", 0, 60)]), year: 2026 }))
    expect run_command("farm requests --tagged tags")
      == refusal("the tags are for 2026, but the farm's year is 2027")
  })
}

test "a misspelled cut_your_own doesn't put a field's only trees up for sale" with scenarios {
  farm = farm_to_print([count("fir", 6, 100, field: "Road")])
  with_season(farm, [order("R-1", 2027, 60, [choice("fir", 6, 6)], "Ann")], () => {
    write_file("farm", json.encode(farm).replace("cut_your_own", "cut_own"))
    expect run_command("farm requests")
      == refusal(`farm: "fields[0]": line 1: the name at column 73 isn't allowed here`)
  })
}
