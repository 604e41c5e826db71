// Compares the blocks and the refusals with exact arithmetic, where the groups are barely linked.

import random
import within { Model }
import ../testing/numbered { add_groupings, predict }
import ./plain_shifts { Shifts }

type Shape = sparse | banded | ages | paired_ages

// There are about as many different rows as groups, so some differences are only just fixed.
fn draw_rows(shape: Shape, seed: Int) -> List<List<Int>> {
  var rng = random.new(seed)
  (span, width) = (rng.between(5, 90), rng.between(3, 4))
  rows = List.filled_by(span * width * rng.between(70, 130) / 100, _ => {
    (age, gap) = (rng.below(span), rng.below(4))
    match shape {
      :sparse => List.filled_by(width, _ => rng.below(span))
      :banded => List.filled_by(width, _ => age + rng.below(4))
      :ages => [age, age + gap, 2 * age + gap]
      :paired_ages => [2 * age + rng.below(2), age + gap, 2 * age + gap]
    }
  })

  rows + rows
}

test "the blocks match" {
  set_time_limit(120s)
  rows = draw_rows(each(Shape.all), each(0..40))
  var model = Model<List<Int>, Int>.new(rows, _ => 0.0)
  add_groupings(edit model, rows[0].size, (row, at) => row[at])
  (fit, shifts) = (model.fit(), Shifts.new(rows))
  for at in 0..rows[0].size {
    keys = Set.of(rows.map(row => row[at])).keys()
    expected = keys.group_by(key => shifts.moves(at, key)).values()
    expect fit.effects("g{at}").map(block => block.groups.map(group => group.key)) == expected
  }
}

fn planted(keys: [Int]) -> F64 { F64(keys.sum(key => key * key % 11)) }

// Keys that are near a row's are the likeliest to be only just fixed.
test "a prediction is given exactly if the rows fix it" {
  set_time_limit(120s)
  seed = each(0..25)
  rows = draw_rows(each(Shape.all), seed)
  var model = Model<List<Int>, Int>.new(rows, row => planted(row))
  add_groupings(edit model, rows[0].size, (row, at) => row[at])
  (fit, shifts) = (model.fit(), Shifts.new(rows))

  known = List.filled_by(rows[0].size, at => Set.of(rows.map(row => row[at])))
  var rng = random.new(seed)
  for row in rows {
    expect predict(fit, row, []).is_near(planted(row), 1e-9)
    keys = List.filled_by(row.size, at => {
      near = row[at] + rng.between(-2, 2)
      if known[at].has(near) { near } else { row[at] }
    })

    if shifts.leave_alone(keys) {
      expect predict(fit, keys, []).is_near(planted(keys), 1e-7)
    } else if Set.of(List.filled_by(keys.size, at => fit.set_of("g{at}", keys[at]))).size > 1 {
      expect predict(fit, keys, []) fails :disconnected
    } else {
      expect predict(fit, keys, []) fails :confounded
    }
  }
}
