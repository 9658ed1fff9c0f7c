// Tests the command line and its files, by running the real main on a simulated machine. The tests
// of each rule are under its own subject, and use the helpers here to see what the command prints.
import server/scenarios { CommandResult, run_command, write_file }
import ./farm { Field, Name, Trees }
import ./samples { choice, count, farm_to_print, order, sheet_for }

const demo_farm: [u8] = embed "../demo/farm.json"
const demo_requests: [u8] = embed "../demo/requests.json"
const demo_plan: [u8] = embed "../demo/plan.txt"

fn with_demo(scene: fn()) {
  files = [("farm", demo_farm.utf8_lossy()), ("requests", demo_requests.utf8_lossy())]
  scenarios.run(main, autostart: false, files: files.map(((name, text)) => (name, text[..])), scene)
}

// Runs the command on the demo's farm, with one piece of its text replaced.
fn run_changed(before: Str, after: Str) -> CommandResult {
  write_file("changed", demo_farm.replace(before, after))
  run_command("changed requests")
}

pub fn refusal(message: Str) -> CommandResult {
  CommandResult { exit_code: 2, stderr: "harvest-shares: {message}\n" }
}

// Runs a scene with these in the files "farm" and "requests".
pub fn with_season(farm: Farm, requests: List<Order>, scene: fn()) {
  scenarios.run(main, autostart: false, () => {
    write_file("farm", json.encode(farm))
    write_file("requests", json.encode(requests))
    scene()
  })
}

pub fn check_plan(farm: Farm, requests: List<Order>, printed: Str, options: Str = "") {
  with_season(farm, requests, () => {
    expect run_command("farm requests" + options) == CommandResult { stdout: printed }
  })
}

// Each tag is (order, position of the count, trees).
pub fn check_replan(farm: Farm, requests: List<Order>, tags: [(Name, Size, Trees)], printed: Str) {
  with_season(farm, requests, () => {
    write_file("tags", json.encode(sheet_for(farm, tags)))
    expect run_command("farm requests --tagged tags") == CommandResult { stdout: printed }
  })
}

test "the demo prints its plan" with scenarios {
  with_demo(() => {
    expect run_command("farm requests") == CommandResult { stdout: demo_plan.utf8_lossy() }
    expect run_changed(`"trees": 250, "accepts"`, `"trees": 9, "accepts"`).stdout
      .ends_with("No shortages\n")
  })
}

test "with no requests, the untagged trees are what's left to sell" with scenarios {
  with_demo(() => {
    report = json.decode<Report>(run_command("farm --json").stdout)
    expect report.tagging_lists[0].counts.map(count => count.untagged) == [167, 200]
    expect report.requests.is_empty()
    expect report.forecast.map(due => due.short) == [0, 54]
  })
}

test "a farm with nothing on it, and a name that would clear the screen" with scenarios {
  with_demo(() => {
    write_file(
      "bare",
      `{"year":2027,"species":[],"fields":[{"name":"\u001b[2J"}],"counts":[],"customers":[]}`,
    )
    expect run_command("bare").stdout
      == "\u{fffd}[2J: no trees counted\n\nForecast: there are no signed contracts\n"
  })
}

test "bad input is refused, and the message says where it is" with scenarios {
  with_demo(() => {
    expect run_command("missing") == refusal(`"missing": no such file or folder`)
    expect run_command("farm farm") == refusal("farm: must be a list")
    expect run_changed("500", "500.5")
      == refusal(`changed: "counts[0].trees": must be a whole number`)
    expect run_changed("500", "-1")
      == refusal(`changed: "counts[0].trees": must be 0 to 1000000000`)
    expect run_changed(`"loss_percent": 10`, `"loss_percent": 101`)
      == refusal(`changed: "counts[2].loss_percent": must be 0 to 100`)
    expect run_changed("cut_your_own", "cut_own")
      == refusal(`changed: "fields[2]": line 7: the name at column 26 isn't allowed here`)
    expect run_changed("2029", "2026") == refusal(`order "C-1" is for a year that has passed`)
    expect run_changed("C-1", "R-1") == refusal(`order "R-1" is listed twice`)
  })
}

test "a count that's listed twice gets no plan, however its height is written" with scenarios {
  with_demo(() => {
    expect run_changed(`"height": 7, "grade": "no_1"`, `"height": 6.0, "grade": "premium"`)
      == refusal(`the count of "Fraser fir", 6 feet, premium, in field "Hilltop" is listed twice`)
  })
}

test "a damaged farm is planned or refused, and never crashes the command" (position: u16, byte: u8)
    with scenarios {
  var damaged = copy demo_farm
  damaged[Int(position) % damaged.size] = byte
  with_demo(() => {
    write_file("damaged", damaged)
    result = run_command("damaged requests")
    expect result.exit_code == if result.stdout.is_empty() { 2 } else { 0 }
  })
}

test "tags that don't fit the farm are refused, and the message says why" with scenarios {
  var farm =
    farm_to_print([count("fir", 6, 99)], [order("C-1", 2029, 60, [choice("fir", 8, 8)], "Ann")])
  farm.fields.push(Field { name: "Vale" })
  tags = json.encode(sheet_for(farm, [("R-1", 0, 40), ("C-1", 0, 60)]))
  firs = `the count of "fir", 6 feet, no. 1, in field`
  (given, message) = each(
    (tags, "{firs} \"Hill\" has more tags than trees: 100 for 99"),
    (tags.replace("2027", "2026"), Text("the tags are for 2026, but the farm's year is 2027")),
    (
      tags.replace("Hill", "Vale"),
      "order \"R-1\" has a tag on {firs} \"Vale\", which isn't listed",
    ),
    (tags.replace("R-1", "C-1"), "the tag for order \"C-1\" on {firs} \"Hill\" is listed twice"),
    (tags.replace("40", "-1"), Text(`tags: "tags[0].trees": must be 0 to 1000000000`)),
  )
  with_season(farm, [order("R-1", 2027, 40, [choice("fir", 6, 6)], "Bob")], () => {
    write_file("tags", given)
    expect run_command("farm requests --tagged tags") == refusal(message)
  })
}

test "--tagged is refused if it's given twice, even for the same file" with scenarios {
  farm = farm_to_print([count("fir", 6, 100)])
  firs = [choice("fir", 6, 7)]
  with_season(farm, [order("A", 2027, 60, firs, "Ann"), order("B", 2027, 100, firs, "Bob")], () => {
    write_file("north", json.encode(sheet_for(farm, [("A", 0, 60)])))
    write_file("south", json.encode(sheet_for(farm, [("B", 0, 20)])))
    second = each(" --tagged south", " --tagged north", " --tagged=south --print-tags")
    expect run_command("farm requests --tagged north" + second)
      == refusal("--tagged was given twice (see --help)")
  })
}

test "a flag may be given twice, since nothing is lost by it" with scenarios {
  with_demo(() => {
    expect run_command("farm --json --json") == run_command("farm --json")
  })
}

fn run_with_hold(value: Str) -> CommandResult {
  run_changed(`"standing": 1`, `"standing": 1, "on_hold": ` + value)
}

test "on_hold is true or false, and false is the same as leaving it out" with scenarios {
  with_demo(() => {
    expect run_with_hold("false") == CommandResult { stdout: demo_plan.utf8_lossy() }
    expect run_with_hold(each(`"yes"`, `"true"`, "1"))
      == refusal(`changed: "customers[0].on_hold": must be true or false`)
    expect run_with_hold("null") == refusal(`changed: "customers[0].on_hold": is null`)
  })
}

test "last season's tags are refused, even if they fit the counts" with scenarios {
  farm = farm_to_print([count("fir", 6, 100)])
  with_season(farm, [order("R-1", 2027, 60, [choice("fir", 6, 6)], "Ann")], () => {
    write_file("tags", json.encode(Sheet { ..sheet_for(farm, [("R-1", 0, 60)]), year: 2026 }))
    expect run_command("farm requests --tagged tags")
      == refusal("the tags are for 2026, but the farm's year is 2027")
  })
}

test "a misspelled cut_your_own doesn't put a field's only trees up for sale" with scenarios {
  farm = farm_to_print([count("fir", 6, 100, field: "Road")])
  with_season(farm, [order("R-1", 2027, 60, [choice("fir", 6, 6)], "Ann")], () => {
    write_file("farm", json.encode(farm).replace("cut_your_own", "cut_own"))
    expect run_command("farm requests")
      == refusal(`farm: "fields[0]": line 1: the name at column 73 isn't allowed here`)
  })
}
