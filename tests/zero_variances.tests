// Rounding must never be given as a standard error.

import within { Fit, Model }
import ./exact { Record }
import ./plain { Row }

fn fit_of(records: [Record], ways: [Int]) -> Fit<Int> {
  var model = Model<Record, Int>.new(records, each => each.row.outcome)
  for at in 0..records[0].row.predictors.size {
    model.add_predictor("x{at}", each => each.row.predictors[at])
  }

  for at in 0..records[0].row.groups.size {
    model.add_grouping("g{at}", each => each.row.groups[at])
  }

  for way in ways { model.cluster_by(each => each.row.clusters[way]) }
  if records.any(each => each.weight != 1.0) { model.weight_by(each => each.weight) }
  if records.any(each => each.count != 1) { model.count_by(each => each.count) }
  model.fit()
}

const mill = 0
const park = 1

fn sale(store: Int, predictors: [F64], outcome: F64, a: Int, b: Int, weight: F64 = 1.0) -> Record {
  Record {
    row: Row { groups: [store], predictors, clusters: [a, b, 0, 0], outcome },
    weight,
    count: 1,
  }
}

test "two clusterings that cancel exactly give no error" {
  sales = [
    sale(park, [4001.0, 0.0], 4.0, 0, 4),
    sale(mill, [0.0, 0.0], -2.0, 0, 0),
    sale(park, [4002.0, 1.0], -2.0, 4, 1),
    sale(park, [4001.0, 0.0], 6.0, 0, 1),
    sale(mill, [1.0, 0.0], 0.0, 4, 0),
  ]

  slopes = fit_of(sales, [0, 1]).slopes
  expect slopes[0].estimate.is_near(2.0, 1e-9) and slopes[1].estimate.is_near(-9.0, 1e-9)
  expect slopes.all(slope => slope.standard_error is none)
}

// With a billion, the exact error is a hair under 1e-6 of the unclustered one.
test "nor do two that cancel to just under the limit, though they do just over it" {
  heavy = each(1e9, 0.9e9)
  sales = [
    sale(mill, [2.0], -6.0, 0, 2, weight: 10.0),
    sale(mill, [4.0], -9.0, 0, 0, weight: 1e7),
    sale(park, [4.0], -2.0, 0, 0, weight: 1e3),
    sale(park, [5.0], 6.0, 1, 1, weight: heavy),
  ]

  slope = fit_of(sales, [0, 1]).slopes[0]
  expect slope.estimate.is_near(7.634615, 1e-6)
  expect (slope.standard_error is none) == (heavy == 1e9)
}
