// Reads what's printed for random farms, as the crew and the grower would.
import random
import ./harvest
import ./seasons { random_season, with_random_holds }

fn random_report(edit rng: random.Rng) -> Report {
  var season = random_season(edit rng, [0, 5, 10, 35], 3)
  if rng.below(3) == 0 { season = with_random_holds(edit rng, season) }
  Report(harvest.plan(season.farm, season.requests))
}

// The lines of each section, with one space between words however the columns were padded.
fn sections_of(printed: Str) -> List<List<Text>> {
  printed.split_text("\n\n")
    .map(section => section.lines().map(line => line.words().map(word => Text(word)).join(" ")))
}

fn in_words(trees: Int) -> Text {
  if trees == 1 { "1 tree" } else { "{trees} trees" }
}

fn field_lines(list: TaggingList) -> List<Text> {
  if list.cut_your_own {
    trees = list.counts.sum(count => count.untagged)
    return ["{list.field}: {in_words(trees)} set aside for cut-your-own"]
  }

  if list.counts.is_empty() { return ["{list.field}: no trees counted"] }

  var lines: List<Text> = [
    "{list.field}: tagging list",
    "species feet grade trees cut in order customer",
  ]
  for count in list.counts {
    grade = if count.grade is :premium { "premium" } else { "no. 1" }
    kind = "{count.species} {count.height.units / 100} {grade}"
    for tag in count.tags {
      mark = if tag.is_substitute { " (substitute)" } else { "" }
      lines.push("{kind} {tag.trees} {tag.cut_in} {tag.order} {tag.customer}{mark}")
    }

    if count.untagged > 0 { lines.push("{kind} {count.untagged} no tag") }
  }

  lines
}

fn order_lines(title: Str, orders: [Outcome]) -> List<Text> {
  var lines: List<Text> = [title, "year order customer ordered tagged expected short"]
  for row in orders {
    numbers = "{row.ordered} {row.tagged} {row.expected} {row.short}"
    mark = if row.on_hold { " (on hold)" } else { "" }
    lines.push("{row.year} {row.order} {row.customer} {numbers}{mark}")
  }

  lines
}

fn forecast_lines(years: [YearForecast]) -> List<Text> {
  if years.is_empty() { return ["Forecast: there are no signed contracts"] }

  shortages = years.filter(due => due.contracts.any(row => row.expected < row.ordered))
  var lines = order_lines("Forecast for signed contracts", years.flat_map(due => due.contracts))
  for due in shortages { lines.push("Shortage in {due.year}: {in_words(due.short)}") }
  if shortages.is_empty() { lines.push("No shortages") }
  lines
}

test "the tables have each of the report's rows once, under its field or heading" (seed: u32) {
  var rng = random.new(seed)
  for _ in 0..5 {
    report = random_report(edit rng)
    var sections = report.tagging_lists.map(list => field_lines(list))
    if not report.requests.is_empty() { sections.push(order_lines("Requests", report.requests)) }
    sections.push(forecast_lines(report.forecast))
    expect sections_of(text(report)) == sections
  }
}

test "the JSON reads back as the same report" (seed: u32) {
  var rng = random.new(seed)
  report = random_report(edit rng)
  expect json.decode_strict<Report>(json_text(report)) == report
}
