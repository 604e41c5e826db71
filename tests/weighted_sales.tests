// Nine sales, each of which has a number `n` to use as its weight or its count.

import within { Fit, Model }

data Sale { store: Text, product: Text, price: F64, units: F64, n: F64 }

fn sale(store: Str, product: Str, price: F64, units: F64, n: F64) -> Sale {
  Sale { store, product, price, units, n }
}

fn sales() -> List<Sale> {
  [
    sale("mill", "tea", 2.0, 31.0, 3.0),
    sale("mill", "tea", 3.0, 26.0, 1.0),
    sale("mill", "jam", 5.0, 12.0, 2.0),
    sale("park", "tea", 2.0, 40.0, 1.0),
    sale("park", "jam", 4.0, 27.0, 4.0),
    sale("park", "jam", 6.0, 15.0, 1.0),
    sale("quay", "tea", 4.0, 14.0, 2.0),
    sale("quay", "jam", 5.0, 7.0, 1.0),
    sale("quay", "figs", 9.0, 2.0, 5.0),
  ]
}

fn model_of(records: [Sale]) -> Model<Sale, Text> {
  var model = Model<Sale, Text>.new(records, each => each.units)
  model.add_predictor("price", each => each.price)
  model.add_grouping("store", each => each.store)
  model.add_grouping("product", each => each.product)
  model
}

fn weighted(records: [Sale], factor: F64 = 1.0, is_clustered: Bool = false) -> Fit<Text> {
  var model = model_of(records)
  model.weight_by(each => factor * each.n)
  if is_clustered { model.cluster_by(each => each.store) }
  model.fit()
}

// The slope, its error and the degrees of freedom.
fn summary(fit: Fit<Text>, places: Size = 5) -> Text {
  error = fit.slopes[0].standard_error else panic("there are rows to spare")
  "{fit.slopes[0].estimate.to_fixed(4)} {error.to_fixed(places)} {fit.degrees_of_freedom}"
}

test "weights of any size give the same answers, but for their totals" {
  factor = each(1.0, 1e-200, 1e200, 5e-324, 1e307)
  fit = weighted(sales(), factor)
  expect fit.removed_rows == [8] and summary(fit) == "-5.8917 0.17406 3"
  expect fit.residuals[1].to_fixed(4) == "0.7315" and fit.sets[0].baseline.to_fixed(4) == "44.7292"

  // These are from exact fractions. The ticket has -7.8036 for the last.
  stores = fit.effects("store")[0].groups
  expect stores.map(each => each.effect.to_fixed(7)) == ["-2.5105810", "6.4123547", "-7.8035474"]
  expect stores.map(each => each.row_count) == [3, 3, 2]
  for at, total in [6.0, 6.0, 3.0] {
    expect (stores[at].total_weight / factor).is_near(total, 1e-14)
  }

  expect summary(weighted(sales(), factor, is_clustered: true)) == "-5.8917 0.18090 2"
}

test "with no weights, each record weighs 1" {
  fit = model_of(sales()).fit()
  expect fit.effects("store")[0].groups.map(each => each.total_weight) == [3.0, 3.0, 2.0]
}

test "a total weight that's too large for an F64 is refused" {
  expect weighted(sales(), 3e307) fails :total_weight_overflow
}

fn with_no_jam_at_the_quay(number: F64) -> List<Sale> {
  var records = sales()
  records[7] = sale("quay", "jam", number, number, 0.0)
  records
}

test "a record with a weight of 0 may hold anything, and keeps no row company" {
  records = with_no_jam_at_the_quay(each(F64.nan(), F64.infinity(), 1e300))
  fit = weighted(records, is_clustered: true)
  expect fit.removed_rows == [6, 7, 8] and summary(fit) == "-5.8243 0.38394 1"
  expect fit.set_of("store", "quay") fails :unknown_group
}

test "elsewhere, a number that isn't finite is still refused" {
  var records = with_no_jam_at_the_quay(F64.nan())
  records[8].price = F64.nan()
  expect weighted(records) fails :predictor_not_finite("price", 8)
  records[8].units = F64.infinity()
  expect weighted(records) fails :outcome_not_finite(8)
}

// Only the last row connects the quay to the other stores.
fn linked_by(weight: F64) -> List<Sale> {
  sales()[..6] + [
    sale("quay", "figs", 9.0, 2.0, 5.0),
    sale("quay", "figs", 8.0, 6.0, 1.0),
    sale("quay", "figs", 6.0, 19.0, 2.0),
    sale("quay", "tea", 4.0, 14.0, weight),
  ]
}

test "a row connects two sets, unless its weight is 0" {
  fit = weighted(linked_by(1.0))
  expect fit.sets.size == 1 and summary(fit) == "-5.6918 0.14020 4"
  expect fit.compare("store", "quay", "mill").to_fixed(4) == "-5.7435"

  apart = weighted(linked_by(0.0))
  expect apart.removed_rows == [9]
    and apart.sets.size == 2
    and summary(apart) == "-5.6918 0.13301 4"
  expect apart.compare("store", "quay", "mill") fails :disconnected
}

test "a bad weight is refused, even in a row that would have been removed" {
  var records = sales()
  records[8].n = -1.0
  expect weighted(records) fails e
    and e == :weight_negative(8)
    and "{e}" == "the weight is negative in row 8"
  records[8].n = each(F64.nan(), F64.infinity(), -F64.infinity())
  expect weighted(records) fails e
    and e == :weight_not_finite(8)
    and "{e}" == "the weight isn't finite in row 8"
  records[3].n = -5e-324
  expect weighted(records) fails :weight_negative(3)
}

test "if every weight is 0, no rows are left" { expect weighted(sales(), 0.0) fails :no_rows_left }

test "weights can't be given twice" {
  records = sales()
  var model = model_of(records)
  for _ in 0..each(2, 3) { model.weight_by(each => each.n) }
  expect model.fit() fails e
    and e == :weights_given_twice
    and "{e}" == "the weights were given twice"
}

test "a store whose outcomes are all 1e20 is refused with weights too" {
  records =
    sales().map(each => if each.store == "quay" { Sale { ..each, units: 1e20 } } else { each })
  expect weighted(records) fails :outcome_too_large(6)
}
