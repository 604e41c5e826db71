// Many predictors that nearly explain each other, beside exact arithmetic.

import random
import ./exact { Record }
import ./plain { Row, Term }
import ./row_models { model_of_records }

const predictor_count = 18

// Most predictors are within a few units of an earlier one, and the rest are sums of two, or new.
fn draw_records(seed: Int, size: Int, most_weight: F64) -> List<Record> {
  var rng = random.new(seed)
  var columns: List<List<Int>> = [List.filled_by(50, _ => rng.below(size))]
  for at in 1..predictor_count {
    (kind, one, other) = (rng.below(8), copy columns[at - 1], copy columns[rng.below(at)])
    columns.push(List.filled_by(50, row => match kind {
      0 => rng.below(size)
      1 => one[row] - other[row] + row % 3
      2..=4 => one[row] + rng.below(5)
      else => other[row] + rng.below(5)
    }))
  }

  List.filled_by(50, at => {
    row = Row {
      groups: [at % 3, rng.below(4)],
      predictors: columns.map(column => F64(column[at])),
      clusters: [0, 0, 0, 0],
      outcome: F64(columns[2][at] - columns[11][at] + rng.below(7)),
    }

    Record { row, weight: most_weight.pow(rng.float()).round(), count: 1 }
  })
}

test "each keeps as many digits as its own rounding allows, and the same ones are dropped" {
  set_time_limit(120s)
  (size, most_weight) = (each(100, 10_000, 1_000_000), each(1.0, 1e4))
  records = draw_records(each(0..6), size, most_weight)
  var model = model_of_records(records)
  model.weight_by(each => each.weight)
  fit = model.fit()

  groups = plain.group_terms(records.map(each => each.row), [0, 1])
  expected =
    exact.regress(records, groups + List.filled_by(predictor_count, at => Term.predictor(at)))
  tolerance = 1e-14 * F64(size)
  for at, residual in fit.residuals { expect residual.is_near(expected.residual(at), tolerance) }
  expect fit.slopes.size == expected.terms.count(term => term is :predictor(_))
  for column, term in expected.terms {
    :predictor(at) = term else continue
    slope = try fit.slope("x{at}")
    expect slope.estimate.is_near(expected.coefficient(term), tolerance)

    variance = expected.variance(records, column, []) * 50.0 / F64(fit.degrees_of_freedom)
    expect ((try slope.standard_error) / variance.sqrt()).is_near(1.0, tolerance)
  }
}
