import random
import ./grouping { Grouping, by_label }

fn demeaned(values: [F64], groupings: [Grouping], max_sweeps: Int) -> Split {
  cells = Cells.new(groupings)
  var split = Split.new(copy values, cells)
  split.demean(cells, max_sweeps)
  split
}

// Stores and products alternate around a ring, which is the worst case for plain sweeps.
fn ring(rows: Size) -> List<Grouping> {
  [
    by_label(List.filled_by(rows, row => Size(row / 2))),
    by_label(List.filled_by(rows, row => Size((row + 1) % rows / 2))),
  ]
}

test "one grouping takes one sweep" {
  split = demeaned([1.0, 3.0, 10.0, 20.0], [by_label([0, 0, 1, 1])], 1)
  expect split.rest == [-1.0, 1.0, -5.0, 5.0] and split.effects == [[2.0, 15.0]]
}

test "a ring converges in fewer sweeps than it has groups" {
  // All that a ring's groups can't explain is a pattern of alternating signs.
  values = List.filled_by(1000, row => if row == 0 { 1000.0 } else { 0.0 })
  for row, value in demeaned(values, ring(1000), 500).rest {
    expect value.is_near(if row % 2 == 0 { 1.0 } else { -1.0 }, 1e-9)
  }

  expect demeaned(values, ring(1000), 20) fails NotConverged {}
}

test "a column that the groups explain leaves only rounding error" {
  var rng = random.new(1)
  groupings = ring(400)
  values = Cells.new(groupings).by_row(groupings.map(each => each.sizes.map(_ => rng.normal())))
  expect largest(demeaned(values, groupings, 400).rest) < 1e-13
}

test "means vanish even beside a large offset" {
  values = [0.1, 0.2, 0.7, 0.3, 0.9, 0.4].map(value => 1e9 + value)
  rest = demeaned(values, [by_label([0, 0, 0, 1, 1, 1]), by_label([0, 0, 1, 0, 1, 1])], 10).rest
  expect (rest[0] + rest[1] + rest[2]).abs() < 1e-12 and (rest[0] + rest[1] + rest[3]).abs() < 1e-12
}

type Label = Int where 0 <= it < 6

test "the means vanish, and the parts add up" (rows: List<([Label; 3], i16)>) {
  groupings = List.filled_by(each(1, 2, 3), at => by_label(rows.map(row => Size(row.0[at]))))
  split = demeaned(rows.map(row => F64(row.1)), groupings, 100)
  for row, (labels, value) in rows {
    var total = split.rest[row]
    for at, grouping in groupings {
      total += split.effects[at][grouping.group_of[row]]

      var in_group = 0.0
      for other, (other_labels, _) in rows {
        if other_labels[at] == labels[at] { in_group += split.rest[other] }
      }

      expect in_group.abs() < 1e-5
    }

    expect total.is_near(F64(value), 1e-8)
  }
}
