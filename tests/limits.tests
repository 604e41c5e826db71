// Cases just inside and just outside each limit that README.md or NOTES.md gives.

import random
import within { Fit, Model }

// Two stores of four rows each. In a store, `up`, `across` and their product are at right angles.
data Cell { store: Int, up: F64, across: F64 }

fn cells() -> List<Cell> {
  List.filled_by(8, row => Cell {
    store: row / 4,
    up: if row % 2 == 0 { 1.0 } else { -1.0 },
    across: if row % 4 < 2 { 1.0 } else { -1.0 },
  })
}

fn by_store(records: [Cell], outcome: fn(Cell) -> F64) -> Model<Cell, Int> {
  var model = Model<Cell, Int>.new(records, outcome)
  model.add_grouping("store", cell => cell.store)
  model
}

fn fit_with(predictor: fn(Cell) -> F64) -> Fit<Int> {
  records = cells()
  var model = by_store(records, cell => cell.up + cell.across)
  model.add_predictor("x", predictor)
  model.fit()
}

test "a predictor is explained if what's left is within 1e-9 of its range" {
  unit = each(1e-200, 1.0, -3.0, 1e200)
  expect fit_with(cell => unit * (F64(cell.store) + 0.9e-9 * cell.up)).dropped.size == 1
  kept = fit_with(cell => unit * (F64(cell.store) + 1.1e-9 * cell.up)).slopes[0]
  expect (kept.estimate * unit * 1.1e-9).is_near(1.0, 1e-6)
}

test "a predictor is explained if what's left is within 1e-13 of its largest value" {
  unit = each(1e-200, 1.0, -3.0, 1e200)
  expect fit_with(cell => unit * (1.0 + 0.9e-13 * cell.up)).dropped.size == 1
  expect fit_with(cell => unit * (1.0 + 1.1e-13 * cell.up)).slopes.size == 1
}

test "the same limit holds for what the earlier predictors leave" {
  (left, is_dropped) = each((0.9e-9, true), (1.1e-9, false))
  records = cells()
  var model = by_store(records, cell => cell.across)
  model.add_predictor("up", cell => cell.up)
  model.add_predictor("x", cell => F64(cell.store) + 2e-9 * cell.up + left * cell.across)
  reasons = model.fit().dropped.map(each => each.reason)
  expect reasons == if is_dropped { [:explained_by_predictors] } else { [] }
}

// Stores 0 and 1 are ordinary, and store 2 has the code in rows 8 to 11.
fn is_refused(code: F64, ordinary: fn(Cell) -> F64) -> Bool {
  records = cells() + cells()[..4].map(cell => Cell { ..cell, store: 2 })
  var model = by_store(records, cell => cell.up + cell.across)
  model.add_predictor("x", cell => if cell.store == 2 { code } else { ordinary(cell) })
  fit = model.fit() catch :predictor_too_large("x", 8) { return true }
  expect fit.dropped.size == 1
  false
}

test "a code is only refused beyond a million" {
  (size, sign) = (each(1e6, 1_000_000.001), each(1.0, -1.0))
  expect is_refused(sign * size, cell => 1e-4 * cell.up) == (size > 1e6)
}

test "beside a code, the limit on what's explained comes from the other values" {
  (left, unit) = (each(0.9e-9, 1.1e-9), each(1e-3, 1e100))
  expect is_refused(1e200, cell => unit * (F64(cell.store) + left * cell.up)) == (left > 1e-9)
}

test "other values that are all within 1e-13 of each other are taken for rounding" {
  spread = each(0.9e-13, 1.1e-13)
  expect is_refused(1e20, cell => spread / 2.0 * cell.up) == (spread > 1e-13)
}

test "a code has to be ten ranges away from the other values" {
  (ranges, sign) = (each(9.9, 10.1), each(1.0, -1.0))
  expect is_refused(
    sign * (2.0 + ranges) * 1e9,
    cell => sign * 1e9 * F64(cell.store + 1) + 5.0 * cell.up,
  ) == (ranges > 10.0)
}

test "huge numbers that differ are refused if they're all ten ranges from the others" {
  ranges = each(9.9, 10.1)
  records = cells() + cells()[..4].map(cell => Cell { ..cell, store: 2 })
  var model = by_store(records, cell => cell.up + cell.across)
  model.add_predictor(
    "x",
    cell => [0.0, 1e6 - 1.0, 1e6 * (1.0 + ranges)][cell.store] + 5e-3 * cell.up,
  )
  expect (model.fit().dropped.size catch :predictor_too_large("x", 8) { 0 }) == Int(ranges < 10.0)
}

test "a code is seen beside timestamps, which are huge too" {
  expect is_refused(9999999999.0, cell => 1.8e9 + cell.up)
}

test "predictors that nearly explain each other keep their slopes' digits" {
  var rng = random.new(1)
  gap = each(1e-2, 1e-3, 1e-4, 1e-5)
  records = List.filled_by(200, row => {
    up = rng.normal()
    Cell { store: row % 7, up, across: up + gap * rng.normal() }
  })

  var model = by_store(records, cell => 3.0 * cell.up - 2.0 * cell.across + F64(cell.store))
  model.add_predictor("up", cell => cell.up)
  model.add_predictor("across", cell => cell.across)
  expect model.fit().slopes[1].estimate.is_near(-2.0, 1e-14 / gap)
}

test "they keep their standard errors' digits too" {
  var rng = random.new(2)
  gap = each(1e-2, 1e-3, 1e-4, 1e-5)
  records = List.filled_by(200, row => {
    up = rng.normal()
    Cell { store: row % 7, up, across: up + gap * rng.normal() }
  })

  // Taking one predictor out of the other doesn't change the second's slope or its error.
  errors = [0.0, 1.0].map(share => {
    var model = by_store(records, cell => (9.0 * cell.up).sin())
    model.add_predictor("up", cell => cell.up)
    model.add_predictor("across", cell => cell.across - share * cell.up)
    model.fit().slopes[1].standard_error else panic("there are rows to spare")
  })

  expect (errors[0] / errors[1]).is_near(1.0, 1e-14 / gap)
}

test "the residuals' means vanish beside a predictor that's only just kept" {
  var rng = random.new(3)
  records =
    List.filled_by(60, row => Cell { store: row % 6, up: rng.normal(), across: rng.normal() })
  var model = by_store(records, cell => cell.up + cell.across)
  model.add_predictor("x", cell => F64(cell.store).sqrt() + 1e-8 * cell.up)
  fit = model.fit()
  for store in 0..6 {
    expect List.filled_by(10, at => fit.residuals[6 * at + store]).sum().abs() < 1e-10
  }
}

// The stores' own slopes are `gap` and `-gap`, so the clustered variance is gap^2 of the other.
test "clusters that nearly cancel give a standard error, until it's 1e-6 of the unclustered one" {
  gap = each(0.4e-6, 0.6e-6)
  records = cells()
  var model = by_store(records, cell => cell.across + F64(2 * cell.store - 1) * gap * cell.up)
  model.add_predictor("up", cell => cell.up)
  model.cluster_by(cell => cell.store)
  expect (model.fit().slopes[0].standard_error is none) == (gap < 0.5e-6)
}

// The predictor varies only in store 0, and the fit's typical residual is 1.
test "a slope has a standard error until its rows' residuals are 1e-8 of the whole fit's" {
  (residual, unit) = (each(0.9e-8, 1.1e-8), each(1e-100, 3.0))
  records = cells()
  var model = by_store(records, cell => cell.across * [residual, 2.0.sqrt()][cell.store])
  model.add_predictor("up", cell => unit * F64(1 - cell.store) * cell.up)
  expect (model.fit().slopes[0].standard_error is none) == (residual < 1e-8)
}

test "a perfect fit has a standard error of 0" {
  records = cells()
  var model = by_store(records, cell => 2.0 * cell.up)
  model.add_predictor("up", cell => cell.up)
  expect model.fit().slopes[0].standard_error == 0.0
}

// A power of two that's beyond a million, so that it changes no rounding.
const huge = 1_048_576.0

// Store 3 sets the range, and the other three stores' outcomes are spread over `gap`.
test "outcomes within 1e-9 of the range are swamped if the residuals are within 1e-13 of it" {
  (gap, residual, is_swamped) =
    each((0.9e-9, 0.9e-13, true), (1.1e-9, 0.0, false), (0.9e-9, 1.1e-13, false))
  records = cells() + cells().map(cell => Cell { ..cell, store: cell.store + 2 })
  model = by_store(records, cell => {
    huge * if cell.store == 3 { 1.0 } else { F64(cell.store) * gap / 2.0 + residual * cell.up }
  })

  expect (model.fit().sets.size catch :outcome_too_large(12) { 0 }) == Int(not is_swamped)
}

test "they're also swamped if most residuals are within 1e-10 of the largest" {
  residual = each(0.9e-10, 1.1e-10)
  records = cells() + cells().map(cell => Cell { ..cell, store: cell.store + 2 })
  model = by_store(records, cell => {
    huge * if cell.store == 3 { cell.up } else { F64(cell.store) * 1e-10 + residual * cell.up }
  })

  expect (model.fit().sets.size catch :outcome_too_large(_) { 0 }) == Int(residual > 1e-10)
}

test "a residual that's too large for an F64 is refused" {
  size = each(1e308, 1.7e308)
  records = cells()
  fit = by_store(records, cell => if cell.up + cell.across > 0.0 { size } else { -size })
      .fit() catch e {
    expect e is :overflow and size > 1e308
    return
  }

  expect size == 1e308 and (fit.residuals[0] / size).is_near(1.5, 1e-12)
}

test "a standard error that's too large for an F64 is refused, though its slope isn't" {
  records = cells()
  var model = by_store(records, cell => 1e300 * cell.across)
  model.add_predictor("up", cell => 1e-300 * cell.up)
  expect model.fit() fails :overflow
}

test "a baseline that's too large for an F64 is refused, though the slope and effects aren't" {
  records = cells()
  var model = by_store(records, cell => 1e305 * cell.up)
  model.add_predictor("up", cell => 1e6 + cell.up)
  expect model.fit() fails :overflow
}

data Link { store: Int, product: Int, outcome: F64 }

// The groups nearly explain the outcome, so it's swept again with a new allowance.
test "whatever the limit on sweeps, a fit is refused or its means have vanished" {
  var rng = random.new(each(0..4))
  noise = each(1.0, 1e-6, 1e-10)
  records = List.filled_by(300, row => {
    (store, product) = (row / 3, (row + 1) % 300 / 3)
    Link { store, product, outcome: F64(store + product % 2) / 100.0 + noise * rng.normal() }
  })

  var model = Model<Link, Int>.new(records, link => link.outcome)
  model.add_grouping("store", link => link.store)
  model.add_grouping("product", link => link.product)
  var fitted = 0
  for limit in 1..=25 {
    fit = model.fit(max_sweeps: limit) catch e {
      expect e == :not_converged(limit)
      continue
    }

    fitted += 1
    largest = try fit.residuals.map(each => each.abs()).max()
    rest = fit.residuals
    for start in 0..300 by 3 {
      expect rest[start..start + 3].sum().abs() / 3.0 <= 1e-12 * largest
      expect (rest[start] + rest[start + 1] + rest[(start + 299) % 300]).abs() / 3.0
        <= 1e-12 * largest
    }
  }

  expect 0 < fitted < 25
}
