// A plain solver of linear programs, which tests use to find the best that any plan could do.

// A limit on the amounts: their sum, each times its weight, may be at most `most`.
pub data Limit { weights: List<F64>, most: F64 }

const tiny = 1e-9

// The largest total of `values` times amounts, over the amounts that aren't negative and keep every
// limit. Amounts of zero have to keep them, and the total has to be bounded.
pub fn maximize(values: [F64], limits: [Limit]) -> F64 {
  // Each row has the weights, a column for each limit's slack, and last the room that's left.
  var rows = List.filled_by(limits.size, row => {
    slacks = List.filled_by(limits.size, column => if column == row { 1.0 } else { 0.0 })
    limits[row].weights + slacks + [limits[row].most]
  })

  rows.push(values.map(value => -value) + List.filled(limits.size + 1, 0.0))

  // Taking the first column, and the first variable among ties, is Bland's rule. It can't cycle.
  last = values.size + limits.size
  var basis = List.filled_by(limits.size, row => values.size + row)
  while rows[limits.size][..last].find_where(cost => cost < -tiny) is some(column) {
    row = List
        .filled_by(limits.size, at => at)
        .filter(at => rows[at][column] > tiny)
        .min_by(at => (max(rows[at][last], 0.0) / rows[at][column], basis[at]))
      else panic("the total is bounded")
    pivot(edit rows, row, column)
    basis[row] = column
  }

  rows[limits.size][last]
}

fn pivot(edit rows: List<List<F64>>, row: Size, column: Size) {
  scaled = rows[row].map(weight => weight / rows[row][column])
  for edit other in rows {
    factor = other[column]
    if factor == 0.0 { continue }
    for at, weight in scaled { other[at] -= factor * weight }
  }

  rows[row] = scaled
}

test "the best corner is found" {
  limits = [
    Limit { weights: [1.0, 0.0], most: 4.0 },
    Limit { weights: [0.0, 2.0], most: 12.0 },
    Limit { weights: [3.0, 2.0], most: 18.0 },
  ]
  expect (maximize([3.0, 5.0], limits) - 36.0).abs() < tiny
  expect maximize([], []) == 0.0
}
