// Weights and counts, on nine sales.

import within { Fit, Model }
import ./sales { Sale, model_of, nine_sales, sale }

fn weighted(records: [Sale], factor: F64 = 1.0, is_clustered: Bool = false) -> Fit<Text> {
  var model = model_of(records)
  model.weight_by(each => factor * each.n)
  if is_clustered { model.cluster_by(each => each.store) }
  model.fit()
}

fn counted(records: [Sale], factor: Int = 1, is_clustered: Bool = false) -> Fit<Text> {
  var model = model_of(records)
  model.count_by(each => factor * each.count())
  if is_clustered { model.cluster_by(each => each.store) }
  model.fit()
}

// The slope, its error and the degrees of freedom.
fn summary(fit: Fit<Text>, places: Size = 5) -> Text {
  error = fit.slopes[0].standard_error else panic("there are rows to spare")
  "{fit.slopes[0].estimate.to_fixed(4)} {error.to_fixed(places)} {fit.degrees_of_freedom}"
}

test "weights of any size give the same answers, but for their totals" {
  factor = each(1.0, 1e-200, 1e200, 5e-324, 1e307)
  fit = weighted(nine_sales(), factor)
  expect fit.removed_rows == [8] and summary(fit) == "-5.8917 0.17406 3"
  expect fit.observation_count == 8
  expect fit.residuals[1].to_fixed(4) == "0.7315" and fit.sets[0].baseline.to_fixed(4) == "44.7292"

  // These are from exact fractions.
  stores = fit.effects("store")[0].groups
  expect stores.map(each => each.effect.to_fixed(7)) == ["-2.5105810", "6.4123547", "-7.8035474"]
  expect stores.map(each => each.row_count) == [3, 3, 2]
  for at, total in [6.0, 6.0, 3.0] {
    expect (stores[at].total_weight / factor).is_near(total, 1e-14)
  }

  expect summary(weighted(nine_sales(), factor, is_clustered: true)) == "-5.8917 0.18090 2"
}

test "with no weights, each record weighs 1" {
  fit = model_of(nine_sales()).fit()
  expect fit.effects("store")[0].groups.map(each => each.total_weight) == [3.0, 3.0, 2.0]
}

test "a total weight that's too large for an F64 is refused" {
  expect weighted(nine_sales(), 3e307) fails :total_weight_overflow
}

fn with_no_jam_at_the_quay(number: F64) -> List<Sale> {
  var records = nine_sales()
  records[7] = sale("quay", "jam", number, number, 0.0)
  records
}

test "a record with a weight of 0 may hold anything, and keeps no row company" {
  records = with_no_jam_at_the_quay(each(F64.nan(), F64.infinity(), 1e300))
  fit = weighted(records, is_clustered: true)
  expect fit.removed_rows == [6, 7, 8] and summary(fit) == "-5.8243 0.38394 1"
  expect fit.set_of("store", "quay") fails :unknown_group
}

test "elsewhere, a number that isn't finite is still refused" {
  var records = with_no_jam_at_the_quay(F64.nan())
  records[8].price = F64.nan()
  expect weighted(records) fails :predictor_not_finite("price", 8)
  records[8].units = F64.infinity()
  expect weighted(records) fails :outcome_not_finite(8)
}

// Only the last row connects the quay to the other stores.
fn linked_by(weight: F64) -> List<Sale> {
  nine_sales()[..6] + [
    sale("quay", "figs", 9.0, 2.0, 5.0),
    sale("quay", "figs", 8.0, 6.0, 1.0),
    sale("quay", "figs", 6.0, 19.0, 2.0),
    sale("quay", "tea", 4.0, 14.0, weight),
  ]
}

test "a row connects two sets however light it is, unless its weight is 0" {
  fit = weighted(linked_by(each(1.0, 1e-8)))
  expect fit.sets.size == 1 and summary(fit) == "-5.6918 0.14020 4"
  expect fit.compare("store", "quay", "mill").to_fixed(4) == "-5.7435"

  apart = weighted(linked_by(0.0))
  expect apart.removed_rows == [9]
    and apart.sets.size == 2
    and summary(apart) == "-5.6918 0.13301 4"
  expect apart.compare("store", "quay", "mill") fails :disconnected
}

test "a bad weight is refused, even in a row that would have been removed" {
  var records = nine_sales()
  records[8].n = -1.0
  expect weighted(records) fails e
    and e == :weight_negative(8)
    and "{e}" == "the weight is negative in row 8"
  records[8].n = each(F64.nan(), F64.infinity(), -F64.infinity())
  expect weighted(records) fails e
    and e == :weight_not_finite(8)
    and "{e}" == "the weight isn't finite in row 8"
  records[3].n = -5e-324
  expect weighted(records) fails :weight_negative(3)
}

test "if every weight is 0, no rows are left" {
  expect weighted(nine_sales(), 0.0) fails :no_rows_left
}

test "weights can't be given twice" {
  records = nine_sales()
  var model = model_of(records)
  for _ in 0..each(2, 3) { model.weight_by(each => each.n) }
  expect model.fit() fails e
    and e == :weights_given_twice
    and "{e}" == "the weights were given twice"
}

test "a store whose outcomes are all 1e20 is refused with weights too" {
  records =
    nine_sales().map(each => if each.store == "quay" { Sale { ..each, units: 1e20 } } else { each })
  expect weighted(records) fails :outcome_too_large(6)
}

test "each copy is an observation, but each record is listed once" {
  fit = counted(nine_sales())
  expect fit.removed_rows.is_empty() and fit.residuals.size == 9 and fit.observation_count == 20
  expect summary(fit) == "-5.8917 0.11940 14" and fit.sets[0].baseline.to_fixed(4) == "47.3033"

  figs = fit.effects("product")[0].groups[2]
  expect figs.effect.to_fixed(4) == "13.5750" and figs.row_count == 1 and figs.total_weight == 5.0
  expect summary(counted(nine_sales(), is_clustered: true)) == "-5.8917 0.16660 2"
}

test "counts can be in the trillions" {
  fit = counted(nine_sales(), 1_000_000_000_000)
  expect summary(fit, places: 12) == "-5.8917 0.000000099898 19999999999994"
}

test "a record can have both a weight and a count" {
  records = nine_sales()
  var model = model_of(records)
  model.weight_by(each => each.n)
  model.count_by(_ => 2)
  fit = model.fit()
  expect fit.removed_rows.is_empty() and fit.observation_count == 18
  expect summary(fit, places: 6) == "-5.8917 0.092309 12"

  quay = fit.effects("store")[0].groups[2]
  expect quay.row_count == 3 and quay.total_weight == 16.0
}

test "a record with a count of 0 may hold anything" {
  fit = counted(with_no_jam_at_the_quay(each(F64.nan(), F64.infinity(), 1e300)))
  expect fit.removed_rows == [7] and summary(fit) == "-5.8243 0.18653 13"
}

test "a negative count is refused, with its first row" {
  var records = nine_sales()
  (records[2].n, records[8].n) = (-1.0, -1.0)
  expect counted(records) fails e
    and e == :count_negative(2)
    and "{e}" == "the count is negative in row 2"
}

// A change is a row, its weight and its count. The other rows have 1 for both.
fn fit_with(changes: [(Int, F64, Int)]) -> Fit<Text> {
  records = nine_sales()
  rows = List.filled_by(
    records.size,
    row => changes.first_where(each => each.0 == row) else (row, 1.0, 1),
  )
  var model = Model<(Int, F64, Int), Text>.new(rows, row => records[row.0].units)
  model.add_grouping("store", row => records[row.0].store)
  model.weight_by(row => row.1)
  model.count_by(row => row.2)
  model.fit()
}

test "the first row with a bad weight or count is named, even if its other one is 0" {
  expect fit_with([(2, 0.0, -1), (5, -1.0, 0)]) fails :count_negative(2)
  expect fit_with([(2, F64.nan(), 0), (5, 0.0, -1)]) fails :weight_not_finite(2)
  expect fit_with([(2, -1.0, -1)]) fails :weight_negative(2)
}

test "the used counts can add up to 10^15, and no more" {
  (most, huge) = (1_000_000_000_000_000, Int.max_value())
  expect fit_with([(0, 1.0, most - 7), (1, 0.0, huge)]).observation_count == most
  expect fit_with([(0, 1.0, most - 7)]) fails :too_many_observations
  expect fit_with([(0, 1.0, huge), (1, 1.0, huge)]) fails :too_many_observations
  expect counted(nine_sales(), most / 10) fails e
    and "{e}" == "the counts of the used rows add up to more than 10^15"
}

test "counts can't be given twice" {
  records = nine_sales()
  var model = model_of(records)
  for _ in 0..2 { model.count_by(_ => 1) }
  expect model.fit() fails e and e == :counts_given_twice and "{e}" == "the counts were given twice"
}

test "the copies of a slope's only cluster give it no standard error, however many they are" {
  records = nine_sales()
  var model = Model<Sale, Text>.new(records, each => each.units / 7.0)
  model.add_predictor("price at the mill", each => F64(Int(each.store == "mill")) * each.price)
  model.add_grouping("store", each => each.store)
  count = each(1, 999_999, 77_777_777_777_777)
  model.count_by(_ => count)
  model.cluster_by(each => each.store)
  if each(false, true) { model.cluster_by(each => each.store == "quay") }
  expect model.fit().slopes[0].standard_error is none
}

test "used weights can be two billion to one, and beyond that the lightest is named" {
  expect fit_with([(1, 1e-9, 1), (4, 2.0, 1)]) succeeds
  (light, heavy) = each((0.99e-9, 2.0), (5e-324, 1.0), (1e-300, 1e300))
  expect fit_with([(1, 2.0 * light, 1), (2, light, 9), (4, heavy, 1), (5, light, 1)]) fails e
    and e == :weight_too_light(2)
    and "{e}" == "the weight in row 2 is too light beside the heaviest"
}

test "a row that's removed is never too light or too heavy" {
  var records = nine_sales()
  records[8].n = each(1e-300, 1e308)
  expect summary(weighted(records)) == "-5.8917 0.17406 3"
  expect fit_with([(1, each(1e-300, 1e300), 0)]).removed_rows == [1]
}

// The quay's effect and the slope fit its two rows exactly, whatever their outcomes are.
test "a slope that rests on one pair of rows has no standard error, however light or heavy" {
  records = nine_sales()[..8]
  var model = Model<Sale, Text>.new(records, each => each.units / 7.0)
  model.add_predictor("price at the quay", each => F64(Int(each.store == "quay")) * each.price)
  model.add_grouping("store", each => each.store)
  factor = each(1e-8, 1e-2, 1.0, 1e2, 1e8)
  model.weight_by(each => each.n * if each.store == "quay" { factor } else { 1.0 })
  slope = model.fit().slopes[0]
  expect slope.estimate.is_near(-1.0, 1e-12) and slope.standard_error is none
}
