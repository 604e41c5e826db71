// Fits models of odd shapes and sizes, to reach the guards that aren't proved. Any answer is right
// if its parts add up to the outcome, and its residuals are at right angles to every column.

import random
import within { Fit, Model }
import ../testing/numbered { add_groupings, add_predictors, predict }
import ./plain { Row }
import ./plain_sweeps
import ./row_models { model_of_rows }
import ./weight_schemes { WeightScheme }

type Keys =
  | constant
  | scattered
  | skewed
  | sorted
  | in_turn
  | same
  | coarser
  | chained
  | summed
  | rare

type Numbers = noise | zeros | far_from_zero | by_group | repeated | nearly_repeated | spikes

fn draw_keys(edit rng: random.Rng, count: Size, earlier: [List<Int>]) -> List<Int> {
  kind = rng.choice(Keys.all) else panic("there are kinds")
  span = rng.choice([2, 7, 33, 200, count / 3 + 1]) else panic("there are spans")
  spread = List.filled_by(count, _ => rng.below(span))
  (last, first) = (earlier.last() else spread, earlier.first() else spread)
  List.filled_by(count, row => match kind {
    :constant => 0
    :scattered => spread[row]
    :skewed => rng.below(1 << rng.below(12))
    :sorted => row * span / count
    :in_turn => row % span
    :same => last[row]
    :coarser => last[row] / 3
    :chained => last[row] + rng.below(3)
    :summed => first[row] % 40 + last[row] % 40
    :rare => if rng.chance(0.02) { rng.below(span) } else { last[row] / 2 }
  })
}

fn draw_numbers(edit rng: random.Rng, keys: [Int], earlier: [List<F64>]) -> List<F64> {
  kind = rng.choice(Numbers.all) else panic("there are kinds")
  noise = keys.map(_ => rng.normal())
  last = earlier.last() else noise
  List.filled_by(keys.size, row => match kind {
    :noise => noise[row]
    :zeros => 0.0
    :far_from_zero => 100.0 + noise[row]
    :by_group => F64(keys[row] % 5)
    :repeated => last[row]
    :nearly_repeated => last[row] + 1e-2 * noise[row]
    :spikes => if row % 97 == 0 { 10.0 * noise[row] } else { 0.0 }
  })
}

fn draw_rows(edit rng: random.Rng) -> List<Row> {
  most = rng.choice([6, 70, 600, 2_000, 2_000, 12_000]) else panic("there are sizes")
  count = rng.between(most / 2, most)
  var keys = List<List<Int>>(), numbers = List<List<F64>>()
  width = rng.between(1, 5)
  for _ in 0..width + 4 { keys.push(draw_keys(edit rng, count, keys)) }

  predictor_count = rng.choice([0, 1, 2, 3, 7, 8, 9, 16]) else panic("there are counts")
  for _ in 0..=predictor_count { numbers.push(draw_numbers(edit rng, keys[0], numbers)) }

  // A long stretch of lone rows can leave a core's share of the rows with nothing in it.
  lone = if rng.chance(0.2) { rng.below(count) } else { 0 }
  List.filled_by(count, row => Row {
    groups: keys[..width].map(each => if row < lone { -1 - row } else { each[row] }),
    predictors: numbers[..predictor_count].map(each => each[row]),
    clusters: [keys[width][row], keys[width + 1][row], keys[width + 2][row], keys[width + 3][row]],
    outcome: numbers[predictor_count][row],
  })
}

// `weight_of` gives a row's weight, which is at most 1.
fn expect_a_solution(rows: [Row], fit: Fit<Int>, weight_of: fn(Int) -> F64) {
  used = fit.used_rows.map(row => rows[row])
  weighted = List.filled_by(used.size, at => weight_of(fit.used_rows[at]) * fit.residuals[at])
  var rests = List.filled_by(used.size, at => used[at].outcome - fit.residuals[at]), size = 1.0
  for at in 0..rows[0].predictors.size {
    values = used.map(row => row.predictors[at])
    slope = fit.slope("x{at}")?.estimate else 0.0
    size += slope.abs() * (values.map(value => value.abs()).max() else panic("there are rows"))
    for row, value in values { rests[row] -= slope * value }
    product = List.filled_by(used.size, row => values[row] * weighted[row]).sum()
    expect product.abs() < 1e-9 * F64(used.size)
  }

  // Up to 200 of the rows have to predict what's been fitted to them.
  for at in 0..used.size by used.size.ceil_div(200) {
    prediction = predict(fit, used[at].groups, used[at].predictors)
    expect prediction.is_near(used[at].outcome - fit.residuals[at], 1e-10 * (size + 100.0))
  }

  // A baseline is its set's weighted average of what the slopes leave.
  rest_of = Map.of_pairs(List.filled_by(used.size, at => (fit.used_rows[at], rests[at])))
  for set in fit.sets {
    average =
      set.rows.sum(row => weight_of(row) * rest_of[row]) / set.rows.sum(row => weight_of(row))
    expect set.baseline.is_near(average, 1e-10 * (size + 100.0))
  }

  // What the slopes and the effects leave is the same throughout a cell of blocks.
  var cells = used.map(_ => List<Int>())
  for at in 0..rows[0].groups.size {
    var effects = Map<Int, (Int, F64)>(), totals = Map<Int, F64>()
    for number, block in fit.effects("g{at}") {
      for group in block.groups { effects[group.key] = (number, group.effect) }
    }

    for row, record in used {
      (block, effect) = effects[record.groups[at]]
      cells[row].push(block)
      rests[row] -= effect
      totals.get_or_insert(record.groups[at], 0.0) += weighted[row]
    }

    expect totals.size == effects.size and totals.all((_, total) => total.abs() < 1e-7)
  }

  var levels = Map<List<Int>, F64>()
  for row, rest in rests {
    expect levels.get_or_insert(cells[row], rest).is_near(rest, 1e-10 * (size + 100.0))
  }
}

test "a model of any shape is fitted" {
  set_time_limit(120s)
  var rng = random.new(each(0..150))
  rows = draw_rows(edit rng)
  model = model_of_rows(rows, ways: rng.below(5))
  informative = plain_sweeps.informative_rows(rows)
  if informative.is_empty() {
    expect model.fit() fails :no_rows_left
  } else {
    fit = model.fit(max_sweeps: if rng.chance(0.5) { 10_000 } else { Int.max_value() })
    expect fit.used_rows == informative
    expect_a_solution(rows, fit, _ => 1.0)
  }
}

test "so is one with weights or counts" {
  set_time_limit(480s)

  // In the last two, the sweeps shift confounded effects by over 1e8.
  seed = each(List.filled_by(60, at => at) + [556, 751])
  var rng = random.new(seed)
  (rows, scheme) = (draw_rows(edit rng), WeightScheme.all[1 + seed % 3])
  numbers = List.filled_by(rows.size, row => row)
  var model = Model<Int, Int>.new(numbers, row => rows[row].outcome)
  add_predictors(edit model, rows[0].predictors.size, (row, at) => rows[row].predictors[at])
  add_groupings(edit model, rows[0].groups.size, (row, at) => rows[row].groups[at])
  for way in 0..rng.below(5) { model.cluster_by(row => rows[row].clusters[way]) }
  scheme.add_to(edit model)

  fit = model.fit() catch :no_rows_left {
    expect plain_sweeps.informative_rows(rows).is_empty()
    return
  }

  most = scheme.most_weight * scheme.most_count
  expect_a_solution(rows, fit, row => scheme.weight(row) * F64(scheme.count(row)) / most)
}
