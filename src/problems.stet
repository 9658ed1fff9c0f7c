// Mistakes in a farm's records. A misspelled name is refused rather than matched with nothing,
// since it could release trees that were meant for a contract or for a cut-your-own field.
import ./farm { Count, Farm, Grade, Height, Name, Order, Year }
import ./rules
import ./sheet { Entry, OldTag, Sheet }

pub type Kind = species | field | customer | order

pub type Problem =
  | listed_twice(kind: Kind, name: Text)
  | count_listed_twice(field: Text, species: Text, height: Height, grade: Grade)
  | not_listed(kind: Kind, name: Text)
  | year_has_passed(order: Text)
  | accepts_nothing(order: Text)
  | choice_has_no_grades(order: Text)
  | heights_reversed(order: Text)
  | tags_for_another_year(theirs: Year, farms: Year)
  | tag_on_unknown_count(Entry)
  | tag_listed_twice(Entry)
  | more_tags_than_trees(count: Count, tags: Int)

pub Problem is Shown {
  fn text(self) -> Text {
    match self {
      :listed_twice(kind, name) => "{kind.name} \"{name}\" is listed twice"
      :count_listed_twice(field, species, height, grade) => {
        "{count_text(field, species, height, grade)} is listed twice"
      }
      :not_listed(kind, name) => "{kind.name} \"{name}\" isn't one that the farm lists"
      :year_has_passed(order) => "order \"{order}\" is for a year that has passed"
      :accepts_nothing(order) => "order \"{order}\" accepts no trees"
      :choice_has_no_grades(order) => "order \"{order}\" has a choice with no grades"
      :heights_reversed(order) => "order \"{order}\" has a min_height above its max_height"
      :tags_for_another_year(theirs, farms) => {
        "the tags are for {theirs}, but the farm's year is {farms}"
      }
      :tag_on_unknown_count(tag) => {
        count = count_text(tag.field, tag.species, tag.height, tag.grade)
        "order \"{tag.order}\" has a tag on {count}, which isn't listed"
      }
      :tag_listed_twice(tag) => {
        count = count_text(tag.field, tag.species, tag.height, tag.grade)
        "the tag for order \"{tag.order}\" on {count} is listed twice"
      }
      :more_tags_than_trees(count, tags) => {
        name = count_text(count.field, count.species, count.height, count.grade)
        "{name} has more tags than trees: {tags} for {count.trees}"
      }
    }
  }
}

fn count_text(field: Str, species: Str, height: Height, grade: Grade) -> Text {
  trees = "\"{species}\", {height.text().without_trailing_zeros()} feet, {grade.label}"
  "the count of {trees}, in field \"{field}\""
}

// Fails with the first Problem in the farm or the requests.
pub fn check(farm: Farm, requests: [Order]) {
  claim if succeeds { rules.are_names_clear(farm, farm.contracts + requests) }
  claim if succeeds { rules.are_counts_distinct(farm.counts) }

  orders = farm.contracts + requests
  species = distinct_names(:species, farm.species)
  fields = distinct_names(:field, farm.fields.map(field => field.name))
  customers = distinct_names(:customer, farm.customers.map(customer => customer.name))
  _ = distinct_names(:order, orders.map(order => order.id))

  for count in farm.counts {
    check_listed(:field, count.field, fields)
    check_listed(:species, count.species, species)
  }

  for order in orders {
    check_listed(:customer, order.customer, customers)
    if order.year < farm.year { fail Problem.year_has_passed(order.id) }
    if order.accepts.is_empty() { fail Problem.accepts_nothing(order.id) }
    for choice in order.accepts {
      check_listed(:species, choice.species, species)
      if choice.grades.is_empty() { fail Problem.choice_has_no_grades(order.id) }
      if choice.min_height > choice.max_height { fail Problem.heights_reversed(order.id) }
    }
  }

  check_distinct(farm.counts)
}

// Finds the count that each of a sheet's tags is on, or fails with the first Problem in the sheet.
pub fn check_tags(farm: Farm, tagged: Sheet) -> List<OldTag> {
  claim if succeeds { rules.are_tags_of(result, farm, tagged) }

  if tagged.year != farm.year { fail Problem.tags_for_another_year(tagged.year, farm.year) }

  var positions = Map<(Text, Text, Height, Grade), Size>()
  for at, count in farm.counts {
    invariant every key, position in positions {
      farm.counts.get(position) is some(listed)
        and key == (listed.field, listed.species, listed.height, listed.grade)
    }

    positions[(count.field, count.species, count.height, count.grade)] = at
  }

  var found = List<OldTag>(), seen = Set<(Size, Text)>()
  var totals = List.filled(farm.counts.size, 0)
  for at, tag in tagged.tags {
    invariant found.size == at
      and every done in 0..at { rules.is_tag_of(found[done], farm, tagged.tags[done]) }

    count = positions.get((tag.field, tag.species, tag.height, tag.grade))
      else fail Problem.tag_on_unknown_count(tag)
    if not seen.add((count, tag.order)) { fail Problem.tag_listed_twice(tag) }
    totals[count] += tag.trees
    found.push(OldTag { count, order: tag.order, trees: tag.trees })
  }

  for at, count in farm.counts {
    if totals[at] > count.trees { fail Problem.more_tags_than_trees(count, totals[at]) }
  }

  found
}

// A tagging list shows only these four things about a count, so a crew has nothing else to go by.
fn check_distinct(counts: [Count]) {
  claim succeeds == rules.are_counts_distinct(counts)

  var seen = Set<(Text, Text, Height, Grade)>()
  for count in counts {
    if not seen.add((count.field, count.species, count.height, count.grade)) {
      fail Problem.count_listed_twice(count.field, count.species, count.height, count.grade)
    }
  }
}

fn distinct_names(kind: Kind, names: [Name]) -> Set<Text> {
  claim if succeeds {
    every name: Text {
      result.has(name) == any listed in names { listed == name }
    }
  }

  claim if succeeds {
    every at in 0..names.size {
      every other in 0..at { names[other] != names[at] }
    }
  }

  var seen = Set<Text>()
  for name in names {
    if not seen.add(name) { fail Problem.listed_twice(kind, name) }
  }

  seen
}

fn check_listed(kind: Kind, name: Str, listed: Set<Text>) {
  if not listed.has(name) { fail Problem.not_listed(kind, name) }
}
