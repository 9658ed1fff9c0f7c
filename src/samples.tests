// Short ways to write farms and orders in tests. The season is always 2027.
import ./farm {
  Choice, Count, Customer, Farm, Field, Grade, Height, Loss, Name, Order, Trees, Year,
}
import ./sheet { Entry, Sheet }

// The trees grow a foot a year.
pub fn count(
  species: Name,
  height: Height,
  trees: Trees,
  loss_percent: Loss = 0,
  field: Name = "Hill",
  grade: Grade = :no_1,
) -> Count {
  Count { field, species, height, grade, trees, growth: 1, loss_percent }
}

pub fn choice(
  species: Name,
  min_height: Height,
  max_height: Height,
  grades: List<Grade> = [:premium, :no_1],
) -> Choice {
  Choice { species, min_height, max_height, grades }
}

// Each of these species in turn, within the same heights.
pub fn choices(species: [Name], min_height: Height, max_height: Height) -> List<Choice> {
  species.map(name => choice(name, min_height, max_height))
}

// The same, of any height.
pub fn any_of(species: [Name]) -> List<Choice> { choices(species, 1, 20) }

pub const any_fir: List<Choice> = any_of(["fir"])

pub fn fir_or_pine(height: Height) -> List<Choice> { choices(["fir", "pine"], height, height) }

pub fn order(
  id: Name,
  year: Year,
  trees: Trees,
  accepts: [Choice],
  customer: Name = "regular",
) -> Order {
  Order { id, customer, year, trees, accepts: copy accepts }
}

pub fn farm_with(counts: [Count], contracts: [Order] = []) -> Farm {
  Farm {
    year: 2027,
    species: ["fir", "pine", "spruce"],
    fields: [
      Field { name: "Hill" },
      Field { name: "Vale" },
      Field { name: "Road", cut_your_own: true },
    ],
    counts: copy counts,
    customers: [
      Customer { name: "newcomer", standing: 3 },
      Customer { name: "loyal", standing: 1 },
      Customer { name: "regular", standing: 2 },
    ],
    contracts: copy contracts,
  }
}

// For a test that compares what's printed. The farm lists only the fields that its counts are in,
// and its customers are Ann, Bob, Cy and Dee, with these standings.
pub fn farm_to_print(
  counts: [Count],
  contracts: [Order] = [],
  standings: [Int] = [1, 1, 1, 1],
) -> Farm {
  var farm = farm_with(counts, contracts)
  farm.fields.retain(field => counts.any(count => count.field == field.name))
  names: List<Name> = ["Ann", "Bob", "Cy", "Dee"]
  farm.customers = List.filled_by(4, at => Customer { name: names[at], standing: standings[at] })
  farm
}

// Moves each count that looks like an earlier one to a new field of the same kind, such as
// "Hill, row 3". The counts keep their order, so the plan is the same.
pub fn in_separate_rows(farm: Farm) -> Farm {
  var separate = farm, seen = Set<(Text, Text, Height, Grade)>()
  for at, count in farm.counts {
    if seen.add((count.field, count.species, count.height, count.grade)) { continue }
    name: Name = "{count.field}, row {at}"
    separate.fields.push(Field { name, cut_your_own: count.field == "Road" })
    separate.counts[at].field = name
  }

  separate
}

// Each tag is (order, position of the count, trees).
pub fn sheet_for(farm: Farm, tags: [(Name, Size, Trees)]) -> Sheet {
  entries = tags.map(((id, at, trees)) => {
    Count { field, species, height, grade, .. } = farm.counts[at]
    Entry { field, species, height, grade, order: id, trees }
  })

  Sheet { year: farm.year, tags: entries }
}

pub fn with_hold(farm: Farm, names: [Name]) -> Farm {
  customers =
    farm.customers.map(customer => Customer { ..customer, on_hold: names.has(customer.name) })
  Farm { ..farm, customers }
}
