import ./farm { Farm }
import ./samples { any_fir, choice, count, farm_with, order, sheet_for }

// A line for each change. A tag is (order, position of the count, trees).
fn changes_for(farm: Farm, requests: [Order], tags: [(Name, Size, Trees)]) -> List<Text> {
  plan = harvest.plan(farm, requests, sheet_for(farm, tags))
  since(plan.old_tags else [], plan).map(
    line => "{line.field} {line.species} {line.order} {line.change} {line.why?.label else "-"}"
  )
}

test "changes go by field and count, with removals as filed and then additions by year" {
  farm = farm_with(
    [count("pine", 6, 5, field: "Vale"), count("fir", 6, 10), count("pine", 6, 5)],
    [order("later", 2029, 4, any_fir)],
  )
  tags: List<(Name, Size, Trees)> = [
    ("x", 0, 5),
    ("x", 2, 1),
    ("z", 1, 2),
    ("y", 1, 3),
    ("w", 1, 0),
  ]
  expect changes_for(farm, [order("now", 2027, 6, any_fir)], tags) == [
    "Hill fir z -2 no order",
    "Hill fir y -3 no order",
    "Hill fir now 6 -",
    "Hill fir later 4 -",
    "Hill pine x -1 no order",
    "Vale pine x -5 no order",
  ]
}

test "a removal for two reasons shows the later" {
  farm = farm_with([count("fir", 6, 10)], [order("signed", 2028, 5, any_fir)])
  expect changes_for(farm, [order("sale", 2027, 5, any_fir)], [("sale", 0, 10)])
    == ["Hill fir sale -5 spare", "Hill fir signed 5 -"]
  expect changes_for(farm, [order("sale", 2027, 6, any_fir)], [("sale", 0, 10)])
    == ["Hill fir sale -5 for a contract", "Hill fir signed 5 -"]
}

test "spare trees that an order turns out to need are no change" {
  farm = farm_with([count("fir", 6, 10), count("pine", 6, 10)], [order("signed", 2028, 4, any_fir)])
  sale = order("sale", 2027, 10, [choice("fir", 6, 6), choice("pine", 6, 6)])
  expect changes_for(farm, [sale], [("sale", 0, 10), ("sale", 1, 4)])
    == ["Hill fir sale -4 for a contract", "Hill fir signed 4 -"]
}

test "an order that isn't listed is the reason, even in a cut-your-own field" {
  farm = farm_with([count("pine", 6, 10, field: "Road")])
  expect changes_for(farm, [order("sale", 2027, 5, any_fir)], [("gone", 0, 1), ("sale", 0, 2)])
    == ["Road pine gone -1 no order", "Road pine sale -2 cut-your-own"]
}
