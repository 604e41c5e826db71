// Rounding must never be given as a standard error.

import random
import within { Fit }
import ./exact { Record }
import ./plain { Row, Term }
import ./row_models { model_of_records }

fn fit_of(records: [Record], ways: [Int]) -> Fit<Int> {
  var model = model_of_records(records, ways)
  if records.any(each => each.weight != 1.0) { model.weight_by(each => each.weight) }
  if records.any(each => each.count != 1) { model.count_by(each => each.count) }
  model.fit()
}

const mill = 0
const park = 1

fn sale(store: Int, predictors: [F64], outcome: F64, a: Int, b: Int, weight: F64 = 1.0) -> Record {
  Record {
    row: Row { groups: [store], predictors, clusters: [a, b, 0, 0], outcome },
    weight,
    count: 1,
  }
}

test "two clusterings that cancel exactly give no error" {
  sales = [
    sale(park, [4001.0, 0.0], 4.0, 0, 4),
    sale(mill, [0.0, 0.0], -2.0, 0, 0),
    sale(park, [4002.0, 1.0], -2.0, 4, 1),
    sale(park, [4001.0, 0.0], 6.0, 0, 1),
    sale(mill, [1.0, 0.0], 0.0, 4, 0),
  ]

  slopes = fit_of(sales, [0, 1]).slopes
  expect slopes[0].estimate.is_near(2.0, 1e-9) and slopes[1].estimate.is_near(-9.0, 1e-9)
  expect slopes.all(slope => slope.standard_error is none)
}

// With a billion, the exact error is a hair under 1e-6 of the unclustered one.
test "nor do two that cancel to just under the limit, though they do just over it" {
  heavy = each(1e9, 0.9e9)
  sales = [
    sale(mill, [2.0], -6.0, 0, 2, weight: 10.0),
    sale(mill, [4.0], -9.0, 0, 0, weight: 1e7),
    sale(park, [4.0], -2.0, 0, 0, weight: 1e3),
    sale(park, [5.0], 6.0, 1, 1, weight: heavy),
  ]

  slope = fit_of(sales, [0, 1]).slopes[0]
  expect slope.estimate.is_near(7.634615, 1e-6)
  expect (slope.standard_error is none) == (heavy == 1e9)
}

// So few rows often cancel exactly. Some groups, or an earlier predictor, add a large number to
// each variable, which changes no variance but makes for more rounding.
fn draw_records(edit rng: random.Rng) -> List<Record> {
  (width, predictor_count) = (rng.between(1, 2), rng.between(1, 3))
  [in_predictors, in_outcome, of_first] = List.filled_by(3, _ => {
    if rng.chance(0.5) { 0.0 } else { 1e7.pow(rng.float()).round() }
  }) else panic("there are three")

  (most_weight, most_count) = [(1.0, 1.0), (1e3, 1.0), (1e9, 1.0), (1.0, 1e3)][rng.below(4)]
  List.filled_by(width + predictor_count + rng.between(2, 5), _ => {
    groups = List.filled_by(width, _ => rng.below(2))
    var predictors = List.filled_by(predictor_count, _ => F64(rng.below(2)))
    predictors[predictor_count - 1] += of_first * predictors[0] * F64(Int(predictor_count > 1))
    predictors[0] += if of_first == 0.0 { in_predictors * F64(groups.sum()) } else { 0.0 }
    outcome = F64(rng.below(4)) + in_outcome * (F64(groups[0]) + predictors[0] % 2.0)
    row = Row {
      groups,
      predictors,
      clusters: [rng.below(2), rng.below(3), rng.below(3), 0],
      outcome,
    }

    (weight, count) = (most_weight.pow(F64(rng.below(4)) / 3.0), most_count.pow(F64(rng.below(2))))
    Record { row, weight: weight.round(), count: count.to_int() else panic("it's whole") }
  })
}

test "a variance of exactly 0 gives no error, and one that's over the limits gives the right one" {
  set_time_limit(120s)
  var rng = random.new(each(0..20)), zeros = 0
  for _ in 0..300 {
    (records, ways) = (draw_records(edit rng), [0, 1, 2][..rng.between(1, 3)])
    fit = fit_of(records, ways) catch :no_rows_left | :outcome_too_large(_) { continue }
    used = fit.used_rows.map(row => records[row])
    groupings = List.filled_by(used[0].row.groups.size, at => at)
    predictors = List.filled_by(used[0].row.predictors.size, at => Term.predictor(at))
    expected =
      exact.regress(used, plain.group_terms(used.map(each => each.row), groupings) + predictors)
    is_perfect = List.filled_by(used.size, at => expected.residual(at)).all(each => each == 0.0)
    if is_perfect or fit.degrees_of_freedom == 0 { continue }

    for column, term in expected.terms {
      :predictor(at) = term else continue
      error = (try fit.slope("x{at}")).standard_error
      variance = expected.variance(used, column, ways)
      zeros += Int(variance == 0.0)
      if variance <= 0.0 { expect error is none }

      // The small-sample correction is from 1 to twice the number of rows.
      if error is some(given) {
        expect 0.999 < given * given / variance < 2.0 * F64(used.size)
      } else if used.all(each => each.count == 1 and each.weight <= 1e3) {
        expect variance <= 1.1e-12 * expected.variance(used, column, [])
      }
    }
  }

  expect zeros > 0
}
