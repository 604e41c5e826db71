// Compares the blocks with those of exact arithmetic, where the groups are barely linked.

import random
import within { Model }
import ./plain_shifts

type Shape = sparse | banded | ages | paired_ages

// There are about as many different rows as groups, so some differences are only just fixed.
fn draw_rows(shape: Shape, seed: Int) -> List<List<Int>> {
  var rng = random.new(seed)
  (span, width) = (rng.between(5, 90), rng.between(3, 4))
  rows = List.filled_by(span * width * rng.between(70, 130) / 100, _ => {
    (age, gap) = (rng.below(span), rng.below(4))
    match shape {
      :sparse => List.filled_by(width, _ => rng.below(span))
      :banded => List.filled_by(width, _ => age + rng.below(4))
      :ages => [age, age + gap, 2 * age + gap]
      :paired_ages => [2 * age + rng.below(2), age + gap, 2 * age + gap]
    }
  })

  rows + rows
}

test "the blocks match" {
  set_time_limit(120s)
  rows = draw_rows(each(Shape.all), each(0..40))
  var model = Model<List<Int>, Int>.new(rows, _ => 0.0)
  for at in 0..rows[0].size { model.add_grouping("g{at}", row => row[at]) }
  fit = model.fit()

  var numbers = Map<(Int, Int), Int>()
  numbered = rows.map(row => {
    List.filled_by(row.size, at => numbers.get_or_insert((at, row[at]), numbers.size))
  })

  shifts = [1, 2].map(seed => plain_shifts.random_shift(numbered, numbers.size, seed))
  for at in 0..rows[0].size {
    keys = Set.of(rows.map(row => row[at])).keys()
    expected = keys.group_by(key => shifts.map(shift => shift[numbers[(at, key)]])).values()
    expect fit.effects("g{at}").map(block => block.groups.map(group => group.key)) == expected
  }
}
