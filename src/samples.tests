// Short ways to write farms and orders in tests. The season is always 2027.
import ./farm { Choice, Count, Customer, Farm, Field, Height, Loss, Name, Order, Trees, Year }

// Premium trees in the north field, which grow a foot a year.
pub fn count(species: Name, height: Height, trees: Trees, loss_percent: Loss = 0) -> Count {
  Count { field: "north", species, height, grade: :premium, trees, growth: 1, loss_percent }
}

pub fn choice(species: Name, min_height: Height, max_height: Height) -> Choice {
  Choice { species, min_height, max_height, grades: [:premium, :no_1] }
}

pub fn order(
  id: Name,
  year: Year,
  trees: Trees,
  accepts: [Choice],
  customer: Name = "regular",
) -> Order {
  Order { id, customer, year, trees, accepts: copy accepts }
}

pub fn farm_with(counts: [Count], contracts: [Order] = []) -> Farm {
  Farm {
    year: 2027,
    species: ["fir", "pine", "spruce"],
    fields: [
      Field { name: "north" },
      Field { name: "south" },
      Field { name: "roadside", cut_your_own: true },
    ],
    counts: copy counts,
    customers: [
      Customer { name: "newcomer", standing: 3 },
      Customer { name: "loyal", standing: 1 },
      Customer { name: "regular", standing: 2 },
    ],
    contracts: copy contracts,
  }
}
