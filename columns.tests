import random
import ./connections { Connections }
import ./subtracted { Effects }
import ./tests/samples { Sample, labeled }
import ./weighting { Weighting }

// In each row, `rest` plus the effects of the row's groups makes the original number.
data Split { rest: List<F64>, effects: Effects }

fn variable_of(values: [F64]) -> Variable {
  Variable {
    values,
    scale: 1.0,
    low: values.min() else 0.0,
    high: values.max() else 0.0,
    negligible: 0.0,
  }
}

fn demeaned(
  values: [F64],
  labels: [List<Size>],
  max_sweeps: Int,
  take weights: List<F64>? = none,
) -> Split {
  sample = Sample.new(labels)
  weighting = Weighting { weights }
  layout = sample.layout().weighted(weighting)
  var sweeper = Sweeper.new(layout, Connections.new(layout))
  columns = Columns.new(layout, [variable_of(values)], edit sweeper, max_sweeps)
  Split { rest: columns.sum_by_row([1.0]), effects: columns.subtracted_from([1.0]).effects }
}

// Stores and products alternate around a ring, which is the worst case for plain sweeps.
fn ring(rows: Size) -> List<List<Size>> {
  [labeled(rows, row => row / 2), labeled(rows, row => (row + 1) % rows / 2)]
}

test "one grouping takes one sweep" {
  split = demeaned([1.0, 3.0, 10.0, 20.0], [[0, 0, 1, 1]], 1)
  expect split.rest == [-1.0, 1.0, -5.0, 5.0] and split.effects == [[2.0, 15.0]]
}

test "a weighted mean is subtracted, whatever the weights' units" {
  unit = 1.0.ldexp(each(-1074, 0, 1020))
  weights = [3.0, 1.0, 1.0, 7.0].map(weight => unit * weight)
  split = demeaned([1.0, 5.0, 10.0, 18.0], [[0, 0, 1, 1]], 1, weights)
  expect split.rest == [-1.0, 3.0, -7.0, 1.0] and split.effects == [[2.0, 17.0]]
}

test "a weighted ring converges in few sweeps too" {
  var rng = random.new(3)
  weights = List.filled_by(1000, _ => 1.0 + 9.0 * rng.float())
  values = List.filled_by(1000, row => if row == 0 { 1000.0 } else { 0.0 })
  pull = 1000.0 / weights.sum(weight => 1.0 / weight)
  for row, value in demeaned(values, ring(1000), 25, copy weights).rest {
    expect (value * weights[row]).is_near(if row % 2 == 0 { pull } else { -pull }, 1e-8)
  }
}

// Without longer steps for the groups that those rows weigh down, this takes over 10.
test "a few heavy rows don't take many more sweeps" {
  var rng = random.new(4)
  labels = [400, 30].map(span => labeled(8000, _ => rng.below(span)))
  weights = List.filled_by(8000, _ => if rng.chance(0.004) { 1000.0 } else { 1.0 })
  expect demeaned(weights.map(_ => rng.normal()), labels, 8, copy weights) succeeds
}

test "a ring converges in far fewer sweeps than it has groups" {
  // All that a ring's groups can't explain is a pattern of alternating signs.
  values = List.filled_by(1000, row => if row == 0 { 1000.0 } else { 0.0 })
  for row, value in demeaned(values, ring(1000), 20).rest {
    expect value.is_near(if row % 2 == 0 { 1.0 } else { -1.0 }, 1e-9)
  }

  expect demeaned(values, ring(1000), 2) fails NotConverged {}
}

test "a column that the groups explain leaves only rounding error" {
  var rng = random.new(1)
  labels = ring(400)
  effects = labels.map(_ => List.filled_by(200, _ => rng.normal()))
  values = List.filled_by(400, row => effects[0][labels[0][row]] + effects[1][labels[1][row]])
  expect demeaned(values, labels, 400).rest.all(value => value.abs() < 1e-13)
}

test "means vanish even beside a large offset" {
  values = [0.1, 0.2, 0.7, 0.3, 0.9, 0.4].map(value => 1e9 + value)
  rest = demeaned(values, [[0, 0, 0, 1, 1, 1], [0, 0, 1, 0, 1, 1]], 10).rest
  expect (rest[0] + rest[1] + rest[2]).abs() < 1e-12 and (rest[0] + rest[1] + rest[3]).abs() < 1e-12
}

test "means vanish even beside one group's large effect" {
  values = [0.1, 0.2, 0.7, 1e9 + 0.3, 1e9 + 0.9, 1e9 + 0.4]
  rest = demeaned(values, [[0, 0, 0, 1, 1, 1], [0, 0, 1, 0, 1, 1]], 10).rest
  expect (rest[0] + rest[1] + rest[2]).abs() < 1e-12 and (rest[0] + rest[1] + rest[3]).abs() < 1e-12
}

test "a long sorted group's mean vanishes" {
  values = List.filled_by(800_000, row => if row < 300_000 { 0.1 } else { -0.06 })
  rest = demeaned(values, [labeled(values.size, _ => 0)], 1).rest
  expect rest[0].is_near(0.1, 1e-13)
}

type Label = Int where 0 <= it < 6

test "the means vanish, and the parts add up" (rows: List<([Label; 3], i16)>) {
  if rows.is_empty() { return }
  labels = List.filled_by(each(1, 2, 3), at => rows.map(row => Size(row.0[at])))
  split = demeaned(rows.map(row => F64(row.1)), labels, 100)
  sample = Sample.new(labels)
  for row, (keys, value) in rows {
    var total = split.rest[row]
    for at, groups in sample.layout().groupings {
      total += split.effects[at][groups.group_of[row]]

      var in_group = 0.0
      for other, (other_keys, _) in rows {
        if other_keys[at] == keys[at] { in_group += split.rest[other] }
      }

      expect in_group.abs() < 1e-5
    }

    expect total.is_near(F64(value), 1e-8)
  }
}

test "weighted means vanish" (rows: List<([Label; 4], i16, u8)>) {
  if rows.is_empty() { return }
  labels = List.filled_by(each(1, 2, 3, 4), at => rows.map(row => Size(row.0[at])))
  weights = rows.map(row => F64(row.2) + 1.0)
  rest = demeaned(rows.map(row => F64(row.1)), labels, 100, copy weights).rest
  for keys in labels {
    var totals = [0.0; 6]
    for row, key in keys { totals[key] += weights[row] * rest[row] }
    expect totals.all(total => total.abs() <= 1e-7 * weights.sum())
  }
}

test "a replaced column has its products with those of every batch" {
  var rng = random.new(2)
  sample = Sample.new([labeled(40, row => row / 5), labeled(40, row => row % 3)])
  layout = sample.layout()
  values = List.filled_by(11, _ => List.filled_by(40, _ => rng.normal()))
  var sweeper = Sweeper.new(layout, Connections.new(layout))
  var columns = Columns.new(layout, values.map(each => variable_of(each)), edit sweeper, 100)
  before = copy columns.products
  multiples = List.filled_by(11, at => if at == 1 or at == 9 { 2.0 } else { 0.0 })
  columns.replace([Change { at: 1, multiples }], edit sweeper)
  for other in [0, 10] {
    expect columns.products[other][1].is_near(2.0 * (before[1][other] + before[9][other]), 1e-12)
  }
}

test "each of several changes sees those before it, and all the products follow" {
  var rng = random.new(5)
  heavy = each(1.0, 1e4)
  sample = Sample.new([labeled(40, row => row / 5), labeled(40, row => row % 3)])
  weighting = Weighting { weights: List.filled_by(40, _ => heavy.pow(rng.float())) }
  layout = sample.layout().weighted(weighting)
  values = List.filled_by(26, _ => List.filled_by(40, _ => rng.normal()))
  var sweeper = Sweeper.new(layout, Connections.new(layout))
  var columns = Columns.new(layout, values.map(each => variable_of(each)), edit sweeper, 100)
  var expected = List.filled_by(26, at => columns.sum_by_row(columns.only(at)))
  var changes = List<Change>()
  for (at, other) in [(1, 0), (3, 1), (17, 3)] {
    var multiples = columns.only(at)
    multiples[other] = -2.0
    changes.push(Change { at, multiples })
    for row in 0..40 { expected[at][row] -= 2.0 * expected[other][row] }
  }

  columns.replace(changes, edit sweeper)
  for a, one in expected {
    for b, other in expected {
      product = List.filled_by(40, row => one[row] * other[row] * layout.masses.of_rows[row]).sum()
      expect columns.products[a][b].is_near(product, 1e-10 * layout.masses.total)
    }
  }
}

test "a column of a later batch can be summed without the earlier ones" {
  sample = Sample.new([[0, 0]])
  layout = sample.layout()
  values = List.filled_by(9, at => [F64(at), 0.0])
  var sweeper = Sweeper.new(layout, Connections.new(layout))
  columns = Columns.new(layout, values.map(each => variable_of(each)), edit sweeper, 1)
  expect columns.sum_by_row(List.filled_by(9, at => F64(Int(at == 8)))) == [4.0, -4.0]
}

// A plain sum's rounding keeps the first of these from ever vanishing, so it takes exact sums. For
// the second, that rounding hides a mean that's a little over the limit.
test "the means of two long groups that take turns vanish" {
  set_time_limit(120s)
  (size, error) = each((3.0 / 41.0, 1e-13), (0.7, 2e-12))
  values = List.filled_by(2_000_000, row => if row < 750_000 { size } else { -0.6 * size })
  rest = demeaned(values, [labeled(values.size, row => row % 2)], 1).rest
  expect rest[0].is_near(size, error * size)
}
