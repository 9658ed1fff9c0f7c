// Lays out a report as tables of plain text, or as JSON.
import json
import printf
import unicode
import ./changes { Change }
import ./report { Outcome, Report, TaggingList, YearForecast }

pub fn json_text(report: Report) -> Text { json.pretty(json.encode(report)) + "\n" }

pub fn tags_text(report: Report) -> Text { json.pretty(json.encode(report.sheet())) + "\n" }

pub fn text(report: Report) -> Text {
  var sections = report.tagging_lists.map(list => tagging_list(list))
  if not report.requests.is_empty() { sections.push("Requests\n" + outcomes(report.requests)) }
  sections.push(forecast(report.forecast))
  if report.changes is some(lines) { sections.push(changes_to_tags(lines)) }
  sections.join("\n")
}

fn tagging_list(list: TaggingList) -> Text {
  field = printf.replace_control_chars(list.field)
  if list.cut_your_own {
    trees = list.counts.sum(count => count.untagged)
    return "{field}: {trees.with_noun("tree", "trees")} set aside for cut-your-own\n"
  }

  if list.counts.is_empty() { return "{field}: no trees counted\n" }

  var rows: List<List<Text>> = [
    ["species", "feet", "grade", "trees", "cut in", "order", "customer"],
  ]
  for count in list.counts {
    kind: List<Text> = [
      count.species,
      count.height.text().without_trailing_zeros(),
      count.grade.label,
    ]
    for tag in count.tags {
      var row = kind + ["{tag.trees}", "{tag.cut_in}", tag.order, tag.customer]
      if tag.is_substitute { row.push("(substitute)") }
      rows.push(row)
    }

    if count.untagged > 0 { rows.push(kind + ["{count.untagged}", "no tag"]) }
  }

  "{field}: tagging list\n" + unicode.format_table(rows, [:left, :right, :left, :right])
}

fn forecast(years: [YearForecast]) -> Text {
  if years.is_empty() { return "Forecast: there are no signed contracts\n" }

  var section = "Forecast for signed contracts\n" + outcomes(years.flat_map(due => due.contracts))
  for due in years {
    if due.short > 0 {
      section.add("Shortage in {due.year}: {due.short.with_noun("tree", "trees")}\n")
    }
  }

  if years.all(due => due.short == 0) { section.add("No shortages\n") }
  section
}

fn outcomes(orders: [Outcome]) -> Text {
  var rows: List<List<Text>> = [
    ["year", "order", "customer", "ordered", "tagged", "expected", "short"],
  ]
  for outcome in orders {
    numbers: List<Int> = [outcome.ordered, outcome.tagged, outcome.expected, outcome.short]
    labels: List<Text> = ["{outcome.year}", outcome.order, outcome.customer]
    var row = labels + numbers.map(number => "{number}")
    if outcome.on_hold { row.push("(on hold)") }
    rows.push(row)
  }

  unicode.format_table(rows, [:left, :left, :left, :right, :right, :right, :right])
}

fn changes_to_tags(lines: [Change]) -> Text {
  if lines.is_empty() { return "No changes to tags\n" }

  var rows: List<List<Text>> = [["field", "species", "feet", "grade", "order", "change", "why"]]
  for line in lines {
    feet = line.height.text().without_trailing_zeros()
    var row: List<Text> = [line.field, line.species, feet, line.grade.label, line.order]
    row.push(if line.change > 0 { "+{line.change}" } else { "{line.change}" })
    if line.why is some(reason) { row.push(reason.label) }
    rows.push(row)
  }

  "Changes to tags\n" + unicode.format_table(rows, [:left, :left, :right, :left, :left, :right])
}
