import random
import ./connections { Connections }
import ./tests/samples { Sample }

const rows = 600

// A ring converges slowly, so it leaves the most error to be mistaken for a real predictor.
fn layout(is_ring: Bool) -> List<List<Size>> {
  var rng = random.new(1)
  [0, 1].map(shift => List.filled_by(rows, row => {
    Size(if is_ring { (row + shift) % rows / 2 % 150 } else { rng.below(20) })
  }))
}

fn draw(edit rng: random.Rng) -> List<F64> { List.filled_by(rows, _ => rng.normal()) }

fn draw_by_groups(edit rng: random.Rng, groupings: [List<Size>]) -> List<F64> {
  effects = groupings.map(_ => List.filled_by(150, _ => rng.normal()))
  List.filled_by(rows, row => effects[0][groupings[0][row]] + effects[1][groupings[1][row]])
}

fn plus(a: [F64], factor: F64, b: [F64]) -> List<F64> {
  List.filled_by(rows, row => a[row] + factor * b[row])
}

// Returns the solution with each row's residual in place of their multiples.
fn solved(outcome: [F64], predictors: [List<F64>], groupings: [List<Size>]) -> Solution {
  sample = Sample.new(groupings)
  used = sample.layout()
  variables = (predictors.map(each => each[..]) + [outcome]).map(values => {
    Variable { values, scale: 1.0, low: values.min() else 0.0, high: values.max() else 0.0 }
  })

  var sweeper = Sweeper.new(used, Connections.new(used))
  var columns = Columns.new(used, variables, edit sweeper, 1000)
  solution =
    solve(edit columns, variables[..predictors.size].map(each => noise_level(each)), edit sweeper)
  Solution { ..solution, residuals: columns.sum_by_row(solution.residuals) }
}

test "an exact outcome gives back its slopes" {
  var rng = random.new(2)
  groupings = layout(each(false, true))
  a = draw(edit rng)
  b = plus(draw(edit rng), 5.0, a)
  outcome = plus(plus(draw_by_groups(edit rng, groupings), 2.0, a), -3.0, b)
  solution = solved(outcome, [a, b], groupings)
  expect solution.verdicts[0] is :slope(first) and first.is_near(2.0, 1e-10)
  expect solution.verdicts[1] is :slope(second) and second.is_near(-3.0, 1e-10)
  expect solution.residuals.all(residual => residual.abs() < 1e-10)
}

test "a predictor that the groups explain is dropped" {
  var rng = random.new(3)
  groupings = layout(each(false, true))
  constant = List.filled(rows, each(0.0, 0.1, 1e9))
  explained = plus(constant, each(0.0, 1e-6, 1.0, 1e6), draw_by_groups(edit rng, groupings))
  solution = solved(draw(edit rng), [explained, draw(edit rng)], groupings)
  expect solution.verdicts[0] == :dropped(:explained_by_groups)
  expect solution.verdicts[1] is :slope(_)
}

test "a predictor that the groups nearly explain is kept" {
  var rng = random.new(4)
  groupings = layout(each(false, true))
  small = draw(edit rng)
  predictor = plus(small, 1e7, draw_by_groups(edit rng, groupings))
  solution = solved(small, [predictor], groupings)
  expect solution.verdicts[0] is :slope(slope) and slope.is_near(1.0, 1e-7)
}

test "a mix of earlier predictors and groups is dropped" {
  var rng = random.new(5)
  groupings = layout(each(false, true))
  a = draw(edit rng)
  b = draw(edit rng)
  mixed = plus(plus(draw_by_groups(edit rng, groupings), 0.3, a), 7.0, b)
  solution = solved(draw(edit rng), [a, b, mixed], groupings)
  expect solution.verdicts[..2].all(verdict => verdict is :slope(_))
  expect solution.verdicts[2] == :dropped(:explained_by_predictors)
}

test "a duration is dropped after its start and end, despite their rounding" {
  var rng = random.new(6)
  start = plus(List.filled(rows, 1.8e9), 1e4, draw(edit rng))
  duration = draw(edit rng)
  end = plus(start, 1.0, duration)
  solution = solved(draw(edit rng), [start, end, duration], layout(each(false, true)))
  expect solution.verdicts[..2].all(verdict => verdict is :slope(_))
  expect solution.verdicts[2] == :dropped(:explained_by_predictors)
}

test "a year, its square and its cube are all kept" {
  var rng = random.new(7)
  years = List.filled_by(rows, _ => F64(rng.between(2000, 2020)))
  powers = [1, 2, 3].map(power => years.map(year => year.powi(power)))
  solution = solved(years.map(year => (year - 2010.0).powi(3)), powers, layout(false))
  expect solution.verdicts[2] is :slope(slope) and slope.is_near(1.0, 1e-6)
}
