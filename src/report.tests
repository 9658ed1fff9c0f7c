import random
import ./samples { choice, count, farm_with, order }
import ./seasons { Season, choice_met, random_season, with_random_holds }

fn sample_report() -> Report {
  farm = farm_with(
    [count("pine", 7, 40, field: "Road"), count("fir", 6, 100, loss_percent: 50)],
    [
      order("far", 2029, 30, [choice("fir", 8, 8)]),
      order("near", 2028, 10, [choice("pine", 7, 8), choice("fir", 7, 7)], customer: "loyal"),
      order("also far", 2029, 4, [choice("spruce", 8, 8)]),
    ],
  )
  Report(harvest.plan(farm, [order("now", 2027, 5, [choice("pine", 7, 7)])]))
}

test "every field has a tagging list, with the tags of each count in order of their years" {
  [hill, vale, road] = sample_report().tagging_lists else panic("there are three fields")
  expect hill.counts.map(count => count.untagged) == [0]
  expect hill.counts[0].tags == [
    TagLine { order: "near", customer: "loyal", cut_in: 2028, trees: 20, is_substitute: true },
    TagLine { order: "far", customer: "regular", cut_in: 2029, trees: 80, is_substitute: false },
  ]
  expect vale == TaggingList { field: "Vale", cut_your_own: false, counts: [] }
  expect road.cut_your_own
  expect road.counts
    == [TaggedCount { species: "pine", height: 7, grade: :no_1, tags: [], untagged: 40 }]
}

test "the forecast adds up the contracts' shortages by year, and leaves out the requests'" {
  report = sample_report()
  expect report.forecast.map(due => (Int(due.year), due.short)) == [(2028, 0), (2029, 14)]
  expect report.forecast[1].contracts[0] == Outcome {
    order: "far",
    customer: "regular",
    year: 2029,
    ordered: 30,
    tagged: 80,
    expected: 20,
    short: 10,
  }

  expect report.requests.map(request => request.short) == [5]
}

// The lines for one count, found by asking of each year and each order what the plan gives it.
fn model_lines(plan: Plan, count: Size) -> List<TagLine> {
  var lines = List<TagLine>()
  for year in 2027..=2030 {
    for at, order in plan.orders {
      trees = plan.tags.filter(tag => tag.count == count and tag.order == at).sum(tag => tag.trees)
      if order.year != year or trees == 0 { continue }
      is_substitute = choice_met(order, plan.farm.counts[count]) != 0
      lines.push(TagLine {
        order: order.id,
        customer: order.customer,
        cut_in: year,
        trees,
        is_substitute,
      })
    }
  }

  lines
}

fn model_lists(plan: Plan) -> List<TaggingList> {
  plan.farm.fields.map(field => {
    var counts = List<TaggedCount>()
    for at, count in plan.farm.counts {
      if count.field != field.name { continue }
      tags = model_lines(plan, at)
      counts.push(TaggedCount {
        species: count.species,
        height: count.height,
        grade: count.grade,
        tags,
        untagged: count.trees - tags.sum(line => line.trees),
      })
    }

    TaggingList { field: field.name, cut_your_own: field.name.starts_with("Road"), counts }
  })
}

// What an order comes to if the crew tags just what the lists say.
fn model_outcome(plan: Plan, lists: [TaggingList], at: Size) -> Outcome {
  order = plan.orders[at]
  lines = lists.flat_map(list => list.counts).flat_map(count => count.tags)
  Outcome {
    order: order.id,
    customer: order.customer,
    year: order.year,
    ordered: order.trees,
    tagged: lines.filter(line => line.order == order.id).sum(line => line.trees),
    expected: plan.expected[at],
    short: order.trees - plan.expected[at],
    on_hold: Season {
      farm: plan.farm,
      requests: copy plan.orders[plan.farm.contracts.size..],
    }.is_held(at),
  }
}

fn model_report(plan: Plan) -> Report {
  lists = model_lists(plan)
  outcomes = List.filled_by(plan.orders.size, at => model_outcome(plan, lists, at))
  signed = plan.farm.contracts.size
  var years = List<YearForecast>()
  for year in 2027..=2030 {
    contracts = outcomes[..signed].filter(contract => contract.year == year)
    short = contracts.sum(contract => contract.ordered - contract.expected)
    if not contracts.is_empty() { years.push(YearForecast { year, short, contracts }) }
  }

  Report {
    year: 2027,
    tagging_lists: lists,
    requests: copy outcomes[signed..],
    forecast: years,
    changes: none,
  }
}

test "a report has each of the plan's trees once, in its field, for its order and year" (
  seed: u32,
) {
  var rng = random.new(seed)
  for _ in 0..10 {
    season = random_season(edit rng, [0, 5, 10, 35], 3)
    for farm in [season.farm, with_random_holds(edit rng, season).farm] {
      plan = harvest.plan(farm, season.requests)
      expect Report(plan) == model_report(plan)
    }
  }
}
