// What a count of trees will be like in a later year, and whether a buyer will take it then.
import ./farm { Choice, Count, Order, Year }
import ./rules

// A chance of survival is a whole number of billionths, so that forecasts are exact and repeatable.
pub const certain = 1_000_000_000
pub type Survival = u32 where it <= certain

pub type Years = Int where 0 <= it < 9999

pub fn height_after(count: Count, years: Years) -> farm.Feet { count.height + count.growth * years }

// Losses compound. Each year rounds down, so that the forecast never errs on the hopeful side.
pub fn survival_after(count: Count, years: Years) -> Survival {
  claim result == rules.chance_of_lasting(count, years)

  var survival: Survival = certain
  for year in 0..years {
    invariant survival == rules.chance_of_lasting(count, year)

    survival = Survival(survival * (10_000 - count.loss_percent.units) / 10_000)
  }

  survival
}

fn fits(count: Count, years: Years, choice: Choice) -> Bool {
  choice.species == count.species
    and choice.grades.has(count.grade)
    and choice.min_height <= height_after(count, years) <= choice.max_height
}

// Returns the position of the order's best choice that the trees will fit in the order's year, or
// none if the buyer won't take them.
pub fn best_choice(order: Order, count: Count, this_year: Year) -> Size? {
  require order.year >= this_year
  claim (result is not none) == rules.is_accepted(order, count, order.year - this_year)
  claim if result is some(position) {
    rules.is_best_choice(order, count, order.year - this_year, position)
  }

  order.accepts.find_where(choice => fits(count, order.year - this_year, choice))
}
