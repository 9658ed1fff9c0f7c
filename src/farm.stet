// What the grower knows before the season: the trees, the customers and their orders.
import json { Json }

// Chances of survival are kept in billionths, so the limit on a number of trees keeps the product
// of the two within an Int. The other limits are far beyond any real farm's.
pub type Trees = Int where 0 <= it <= 1_000_000_000
pub type Year = Int where 1 <= it <= 9999
pub type Feet = Decimal(2)
pub type Height = Feet where 0 <= it <= 1000
pub type Percent = Decimal(2)
pub type Loss = Percent where 0 <= it <= 100
pub type Name = Text where not it.is_blank(), "can't be blank"

// Standing 1 is served first, then 2, and so on.
pub type Standing = Int where it >= 1

// The usual grades for Christmas trees, from the best to the worst.
pub table Grade | label: Str {
  premium       | "premium"
  no_1          | "no. 1"
  no_2          | "no. 2"
  cull          | "cull"
}

pub data Field { name: Name, cut_your_own: Bool = false }

// The standing trees of one species, height and grade in one field, as counted this year.
pub data Count {
  field: Name,
  species: Name,
  height: Height,
  grade: Grade,
  trees: Trees,
  growth: Height,      // feet gained each year
  loss_percent: Loss,  // the share of the trees still standing that's lost each year
}

// While a customer is on hold, their requests are given no trees. Their contracts still are.
pub data Customer { name: Name, standing: Standing, on_hold: Bool = false }

// One kind of tree that a buyer will take. Both heights are included.
pub data Choice { species: Name, min_height: Height, max_height: Height, grades: List<Grade> }

// Trees to be cut in one year, for a signed contract or for a request that's still uncommitted.
pub data Order {
  id: Name,
  customer: Name,
  year: Year,
  trees: Trees,
  accepts: List<Choice>,  // the first choice, and then the substitutes in order of preference
}

pub data Farm {
  year: Year,  // the season being planned, when the counts were taken
  species: List<Name>,
  fields: List<Field>,
  counts: List<Count>,
  customers: List<Customer>,
  contracts: List<Order> = [],  // the signed ones only
}

pub Farm is Json
pub Order is Json
pub Customer is Json { omits_defaults = true }

pub fn Farm.is_cut_your_own(self, field_name: Str) -> Bool {
  @fields.any(field => field.name == field_name and field.cut_your_own)
}

pub fn Farm.is_on_hold(self, customer_name: Str) -> Bool {
  @customers.any(customer => customer.name == customer_name and customer.on_hold)
}
