import ./connections { Connections }
import ./regression
import ./tests/samples { Sample, labeled }
import ./variables { Values }

// Two stores and three products, whose outcomes are `unit` times 10 × store + product + 2 × step.
fn formula_of(unit: F64, price_at: fn(F64) -> F64) -> Formula {
  rows = labeled(24, row => row)
  sample = Sample.new([rows.map(row => Size(row % 2)), rows.map(row => Size(row % 3))])
  prices = Values.read(rows, row => price_at(F64(row % 5)))
  outcome = Values.read(rows, row => unit * F64(10 * (row % 2) + row % 3 + 2 * (row % 5)))
  layout = sample.layout()
  values: List<read Values> = [prices, outcome]
  regression.regress(layout, Connections.new(layout), values, [], 100).formula
}

test "a predictor that's far from 0 costs no digits" {
  start = each(0.0, 1.7e12, -1.7e12)
  formula = formula_of(1.1, step => start + step)
  expect formula.value_at([1, 2], [start + 7.0]).is_near(1.1 * 26.0, 1e-12)
}

test "the units don't matter, even if the slope is too small for an F64" {
  (unit, step_size) = (each(1e-300, 1.0, 1e300), each(1e-300, 1.0, 1e300))
  formula = formula_of(unit, step => step * step_size)
  expect (formula.value_at([1, 2], [7.0 * step_size]) / unit).is_near(26.0, 1e-12)
  expect (formula.value_at([1, 2], [0.0]) / unit).is_near(12.0, 1e-12)
}

test "a value may be any distance from the fitted ones" {
  formula = formula_of(1e-300, step => step * 1e-300)
  expect (formula.value_at([1, 2], [-1e300]) / 1e300).is_near(-2.0, 1e-12)
  expect formula.value_at([1, 2], [F64.max_value()]) == F64.infinity()
}

test "a slope of 0 adds nothing, however large the value" {
  terms: List<Term> = [Term { slope: 0.0, center: 0.5, exponent: -1000 }]
  formula = Formula { center: 0.5, effects: [[0.25]], terms, exponent: 2 }
  expect formula.value_at([0], [1e300]) == 3.0
}
