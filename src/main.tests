// These tests run the real main on a simulated machine.
import server/scenarios { CommandResult, run_command, write_file }
import ./farm { Choice, Count, Customer, Field, Grade, Height, Loss, Name, Trees, Year }

const demo_farm: [u8] = embed "../demo/farm.json"
const demo_requests: [u8] = embed "../demo/requests.json"
const demo_plan: [u8] = embed "../demo/plan.txt"

fn with_demo(scene: fn()) {
  files = [("farm", demo_farm.utf8_lossy()), ("requests", demo_requests.utf8_lossy())]
  scenarios.run(main, autostart: false, files: files.map(((name, text)) => (name, text[..])), scene)
}

// Runs the command on the demo's farm, with one piece of its text replaced.
fn run_changed(before: Str, after: Str) -> CommandResult {
  write_file("changed", demo_farm.replace(before, after))
  run_command("changed requests")
}

fn refusal(message: Str) -> CommandResult {
  CommandResult { exit_code: 2, stderr: "harvest-shares: {message}\n" }
}

test "the demo prints its plan" with scenarios {
  with_demo(() => {
    expect run_command("farm requests") == CommandResult { stdout: demo_plan.utf8_lossy() }
    expect run_changed(`"trees": 250, "accepts"`, `"trees": 9, "accepts"`).stdout
      .ends_with("No shortages\n")
  })
}

test "with no requests, the untagged trees are what's left to sell" with scenarios {
  with_demo(() => {
    report = json.decode<Report>(run_command("farm --json").stdout)
    expect report.tagging_lists[0].counts.map(count => count.untagged) == [167, 200]
    expect report.requests.is_empty()
    expect report.forecast.map(due => due.short) == [0, 54]
  })
}

test "a farm with nothing on it, and a name that would clear the screen" with scenarios {
  with_demo(() => {
    write_file(
      "bare",
      `{"year":2027,"species":[],"fields":[{"name":"\u001b[2J"}],"counts":[],"customers":[]}`,
    )
    expect run_command("bare").stdout
      == "\u{fffd}[2J: no trees counted\n\nForecast: there are no signed contracts\n"
  })
}

test "bad input is refused, and the message says where it is" with scenarios {
  with_demo(() => {
    expect run_command("missing") == refusal(`"missing": no such file or folder`)
    expect run_command("farm farm") == refusal("farm: must be a list")
    expect run_changed("500", "500.5")
      == refusal(`changed: "counts[0].trees": must be a whole number`)
    expect run_changed("500", "-1")
      == refusal(`changed: "counts[0].trees": must be 0 to 1000000000`)
    expect run_changed(`"loss_percent": 10`, `"loss_percent": 101`)
      == refusal(`changed: "counts[2].loss_percent": must be 0 to 100`)
    expect run_changed("cut_your_own", "cut_own")
      == refusal(`changed: "fields[2]": line 7: the name at column 26 isn't allowed here`)
    expect run_changed("2029", "2026") == refusal(`order "C-1" is for a year that has passed`)
    expect run_changed("C-1", "R-1") == refusal(`order "R-1" is listed twice`)
  })
}

test "a count that's listed twice gets no plan, however its height is written" with scenarios {
  with_demo(() => {
    expect run_changed(`"height": 7, "grade": "no_1"`, `"height": 6.0, "grade": "premium"`)
      == refusal(`the count of "Fraser fir", 6 feet, premium, in field "Hilltop" is listed twice`)
  })
}

test "a damaged farm is planned or refused, and never crashes the command" (position: u16, byte: u8)
    with scenarios {
  var damaged = copy demo_farm
  damaged[Int(position) % damaged.size] = byte
  with_demo(() => {
    write_file("damaged", damaged)
    result = run_command("damaged requests")
    expect result.exit_code == if result.stdout.is_empty() { 2 } else { 0 }
  })
}

// The owner's cases for planning around tags. Trees are 6 feet tall, and grow a foot a year.
fn stand(field: Name, species: Name, trees: Trees, loss_percent: Loss = 0) -> Count {
  Count { field, species, height: 6, grade: :no_1, trees, growth: 1, loss_percent }
}

fn kind(species: Name, height: Height, grades: [Grade] = [:no_1]) -> Choice {
  Choice { species, min_height: height, max_height: height, grades: copy grades }
}

fn wants(id: Name, customer: Name, year: Year, trees: Trees, accepts: [Choice]) -> Order {
  Order { id, customer, year, trees, accepts: copy accepts }
}

// The standings are Ann's, Bob's, Cy's and Dee's.
fn hill_and_vale(counts: [Count], contracts: [Order], standings: [Int] = [1, 1, 1, 1]) -> Farm {
  names: List<Name> = ["Ann", "Bob", "Cy", "Dee"]
  Farm {
    year: 2027,
    species: ["fir", "pine", "spruce"],
    fields: [Field { name: "Hill" }, Field { name: "Vale" }],
    counts: copy counts,
    customers: List.filled_by(4, at => Customer { name: names[at], standing: standings[at] }),
    contracts: copy contracts,
  }
}

fn with_season(farm: Farm, requests: List<Order>, scene: fn()) {
  scenarios.run(main, autostart: false, () => {
    write_file("farm", json.encode(farm))
    write_file("requests", json.encode(requests))
    scene()
  })
}

fn with_firs_and_pines(scene: fn()) {
  farm = hill_and_vale(
    [stand("Hill", "fir", 150, 10), Count { ..stand("Vale", "pine", 30), height: 6.5 }],
    [wants("C-1", "Ann", 2029, 81, [kind("fir", 8)])],
  )
  accepts = [kind("fir", 6), Choice { ..kind("pine", 6), max_height: 7 }]
  with_season(farm, [wants("R-1", "Bob", 2027, 70, accepts)], scene)
}

test "--print-tags prints only the tags, in the order of the tagging lists" with scenarios {
  with_firs_and_pines(() => {
    expect run_command("farm requests --print-tags" + each("", " --json")) == CommandResult {
      stdout: """
        \{
          "year": 2027,
          "tags": [
            \{
              "field": "Hill",
              "species": "fir",
              "height": 6.00,
              "grade": "no_1",
              "order": "R-1",
              "trees": 50
            },
            \{
              "field": "Hill",
              "species": "fir",
              "height": 6.00,
              "grade": "no_1",
              "order": "C-1",
              "trees": 100
            },
            \{
              "field": "Vale",
              "species": "pine",
              "height": 6.50,
              "grade": "no_1",
              "order": "R-1",
              "trees": 20
            }
          ]
        }

        """,
    }
  })
}
