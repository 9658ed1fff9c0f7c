import ./farm { Count }
import ./samples { choice, count, farm_with, order }

fn sample_report() -> Report {
  farm = farm_with(
    [Count { ..count("pine", 7, 40), field: "roadside" }, count("fir", 6, 100, loss_percent: 50)],
    [
      order("far", 2029, 30, [choice("fir", 8, 8)]),
      order("near", 2028, 10, [choice("pine", 7, 8), choice("fir", 7, 7)], customer: "loyal"),
      order("also far", 2029, 4, [choice("spruce", 8, 8)]),
    ],
  )
  Report(harvest.plan(farm, [order("now", 2027, 5, [choice("pine", 7, 7)])]))
}

test "every field has a tagging list, with the tags of each count in order of their years" {
  [north, south, roadside] = sample_report().tagging_lists else panic("there are three fields")
  expect north.counts.map(count => count.untagged) == [0]
  expect north.counts[0].tags == [
    TagLine { order: "near", customer: "loyal", cut_in: 2028, trees: 20, is_substitute: true },
    TagLine { order: "far", customer: "regular", cut_in: 2029, trees: 80, is_substitute: false },
  ]
  expect south == TaggingList { field: "south", cut_your_own: false, counts: [] }
  expect roadside.cut_your_own
  expect roadside.counts
    == [TaggedCount { species: "pine", height: 7, grade: :premium, tags: [], untagged: 40 }]
}

test "the forecast adds up the contracts' shortages by year, and leaves out the requests'" {
  report = sample_report()
  expect report.forecast.map(due => (Int(due.year), due.short)) == [(2028, 0), (2029, 14)]
  expect report.forecast[1].contracts[0] == Outcome {
    order: "far",
    customer: "regular",
    year: 2029,
    ordered: 30,
    tagged: 80,
    expected: 20,
    short: 10,
  }

  expect report.requests.map(request => request.short) == [5]
}
