// The plain way to fit data that's too large to give every group a column. It subtracts group means
// from one variable at a time, row by row, and calls nothing in the package.

import ./plain { Row }

// Removes every lone row, until there are none.
pub fn informative_rows(rows: [Row]) -> List<Size> {
  var left = List.filled_by(rows.size, row => Size(row))
  loop {
    var sizes = Map<(Int, Int), Int>()
    for row in left {
      for at, group in rows[row].groups { sizes.increment((at, group)) }
    }

    before = left.size
    for at in 0..rows[0].groups.size { left.retain(row => sizes[(at, rows[row].groups[at])] > 1) }
    if left.size == before { return left }
  }
}

// Numbers the groups of all the groupings together.
pub data Groups { numbers: Map<(Int, Int), Int>, of_row: List<List<Int>>, sizes: List<F64> }

pub fn Groups.new(rows: [Row]) -> Groups {
  var numbers = Map<(Int, Int), Int>(), of_row = List<List<Int>>(), sizes = List<F64>()
  for row in rows {
    of_row.push(List.filled_by(row.groups.size, at => {
      number = numbers.get_or_insert((at, row.groups[at]), sizes.size)
      sizes.grow_to(number + 1, 0.0)
      sizes[number] += 1.0
      number
    }))
  }

  Groups { numbers, of_row, sizes }
}

// Returns what's left of each row, and each group's effect. The steps are conjugate gradients.
pub fn Groups.demean(self, values: [F64]) -> (List<F64>, List<F64>) {
  var rest = copy values, effects = @sizes.map(_ => 0.0), direction = @sizes.map(_ => 0.0)
  var last_gain = 1.0
  loop {
    var means = @sizes.map(_ => 0.0), gain = 0.0, squares = 0.0
    for row, groups in @of_row {
      for group in groups { means[group] += rest[row] / @sizes[group] }
    }

    if means.all(mean => mean.abs() < 1e-12) { return (rest, effects) }
    for group, mean in means { gain += @sizes[group] * mean * mean }
    for group, mean in means {
      direction[group] = mean + gain / last_gain * direction[group]
    }

    last_gain = gain

    changes = @of_row.map(groups => groups.sum(group => direction[group]))
    for change in changes { squares += change * change }
    for row, change in changes { rest[row] -= gain / squares * change }
    for group, change in direction { effects[group] += gain / squares * change }
  }
}

// The variance of a sum of `pulls`, where two rows are related if they share any of their first
// `ways` clusters. Each choice of ways adds or subtracts the pairs that share all of those.
pub fn variance(rows: [Row], ways: Size, pulls: [F64]) -> F64 {
  var sum = 0.0
  for choice in 1..(1 << ways) {
    chosen = List.filled_by(ways, way => way).filter(way => ((choice >> way) & 1) == 1)
    var totals = Map<List<Int>, F64>()
    for at, pull in pulls {
      totals.get_or_insert(chosen.map(way => rows[at].clusters[way]), 0.0) += pull
    }

    sign = if chosen.size % 2 == 1 { 1.0 } else { -1.0 }
    sum += sign * totals.values().sum(total => total * total)
  }

  sum
}
