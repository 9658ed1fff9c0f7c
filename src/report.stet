// A plan as the grower uses it: a tagging list for each field, and a forecast of shortages.
import json { Json }
import ./changes { Change }
import ./farm { Grade, Height, Name, Trees, Year }
import ./harvest { Plan }
import ./report_rules
import ./rules
import ./sheet { Entry, Sheet }

pub data Report {
  year: Year,
  tagging_lists: List<TaggingList>,
  requests: List<Outcome>,
  forecast: List<YearForecast>,  // each year that has a contract, the earliest first
  changes: List<Change>?,        // none unless the plan was made around old tags
}

pub data TaggingList { field: Name, cut_your_own: Bool, counts: List<TaggedCount> }

// The height is the one that the crew will measure this year.
pub data TaggedCount {
  species: Name,
  height: Height,
  grade: Grade,
  tags: List<TagLine>,
  untagged: Trees,
}

pub data TagLine { order: Name, customer: Name, cut_in: Year, trees: Trees, is_substitute: Bool }

pub data YearForecast { year: Year, short: Int, contracts: List<Outcome> }

// For a later year, `tagged` is more than `expected` by the trees that will be lost.
pub data Outcome {
  order: Name,
  customer: Name,
  year: Year,
  ordered: Trees,
  tagged: Int,
  expected: Trees,
  short: Int,
  on_hold: Bool = false,  // never true of a contract
}

pub Report is Json
pub Outcome is Json { omits_defaults = true }

pub fn Report.new(plan: Plan) -> Report {
  claim report_rules.shows_fields(result.tagging_lists, plan)

  // `harvest.plan` claims that its counts are distinct.
  claim if rules.are_counts_distinct(plan.farm.counts) {
    report_rules.are_lines_clear(result.tagging_lists)
  }

  // `outcomes` claims that there's one for each order, with the plan's own numbers.
  claim report_rules.is_forecast_of(result.forecast, outcomes(plan)[..plan.farm.contracts.size])
  claim result.requests == outcomes(plan)[plan.farm.contracts.size..]
  claim result.year == plan.farm.year

  // `changes.net_changes` claims that they turn the old tags into the plan's.
  claim match plan.old_tags {
    some(old_tags) => result.changes is some(lines)
      and report_rules.shows_changes(lines, changes.net_changes(old_tags, plan), plan)
    none => result.changes is none
  }

  all = outcomes(plan)
  contracts = plan.farm.contracts.size
  Report {
    year: plan.farm.year,
    tagging_lists: tagging_lists(plan),
    requests: copy all[contracts..],
    forecast: forecast(all[..contracts]),
    changes: plan.old_tags.map(old_tags => changes.since(old_tags, plan)),
  }
}

// The plan's tags, in the order of the tagging lists.
pub fn Report.sheet(self) -> Sheet {
  var tags = List<Entry>()
  for list in @tagging_lists {
    for count in list.counts {
      for line in count.tags {
        tags.push(Entry {
          field: list.field,
          species: count.species,
          height: count.height,
          grade: count.grade,
          order: line.order,
          trees: line.trees,
        })
      }
    }
  }

  Sheet { year: @year, tags }
}

fn tagging_lists(plan: Plan) -> List<TaggingList> {
  claim report_rules.shows_fields(result, plan)

  lines = lines_by_count(plan)
  var by_field = Map<Text, List<TaggedCount>>()
  for at, count in plan.farm.counts {
    invariant every field: Text {
      report_rules.shows_counts(
        by_field.get(field) else [],
        plan,
        report_rules.counts_in(plan, field, at),
      )
    }

    by_field.get_or_insert(count.field, []).push(TaggedCount {
      species: count.species,
      height: count.height,
      grade: count.grade,
      tags: lines[at].sorted_by(line => line.cut_in),
      untagged: plan.unassigned[at],
    })
  }

  plan.farm.fields.map(field => TaggingList {
    field: field.name,
    cut_your_own: field.cut_your_own,
    counts: by_field.get(field.name) else [],
  })
}

fn lines_by_count(plan: Plan) -> List<List<TagLine>> {
  claim result.size == plan.farm.counts.size
  claim every count, lines in result {
    lines == report_rules.lines_for(plan.tags, plan.orders, count)
  }

  var lines = List.filled(plan.farm.counts.size, List<TagLine>())
  for at, tag in plan.tags {
    invariant every count, so_far in lines {
      so_far == report_rules.lines_for(plan.tags[..at], plan.orders, count)
    }

    order = plan.orders[tag.order]
    lines[tag.count].push(TagLine {
      order: order.id,
      customer: order.customer,
      cut_in: order.year,
      trees: tag.trees,
      is_substitute: tag.choice > 0,
    })
  }

  lines
}

fn outcomes(plan: Plan) -> List<Outcome> {
  claim result.size == plan.orders.size
  claim every at, outcome in result { report_rules.shows_order(outcome, plan, at) }

  var tagged = List.filled(plan.orders.size, 0)
  for tag in plan.tags { tagged[tag.order] += tag.trees }

  List.filled_by(plan.orders.size, at => Outcome {
    order: plan.orders[at].id,
    customer: plan.orders[at].customer,
    year: plan.orders[at].year,
    ordered: plan.orders[at].trees,
    tagged: tagged[at],
    expected: plan.expected[at],
    short: plan.shortage(at),
    on_hold: plan.is_on_hold(at),
  })
}

fn forecast(contracts: [Outcome]) -> List<YearForecast> {
  claim report_rules.is_forecast_of(result, contracts)

  var years = contracts.map(contract => contract.year)
  years.sort()
  years.dedup()
  years.map(year => {
    due = contracts.filter(contract => contract.year == year)
    YearForecast { year, short: due.sum(contract => contract.short), contracts: due }
  })
}
