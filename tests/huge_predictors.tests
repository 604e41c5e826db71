// Tests in which a predictor has huge numbers, which mustn't get it or a later one dropped.
//
// A predictor can have a code for missing data throughout some groups. Their effects take it up, so
// the right answers are those of the plain regression with 0 in its place.

import random
import within { Dropped, Fit, Model }
import ../testing/numbered { add_groupings, add_predictors }
import ./plain { Row, Term }
import ./sales { Sale, model_of, nine_sales, promoted_sales }
import ./weight_schemes { WeightScheme }

// `area` has a number for each row, or is empty to leave that predictor out.
fn fit_promoted(records: [Sale], area: [F64] = []) -> Fit<Text> {
  rows = List.filled_by(records.size, row => row)
  var model = Model<Int, Text>.new(rows, row => records[row].units)
  model.add_predictor("price", row => records[row].price)
  model.add_predictor("promo", row => records[row].promo)
  if not area.is_empty() { model.add_predictor("area", row => area[row]) }
  model.add_grouping("store", row => records[row].store)
  model.add_grouping("product", row => records[row].product)
  model.fit()
}

fn expect_the_right_answer(fit: Fit<Text>) {
  listed = fit.slopes.map(slope => {
    error = slope.standard_error else panic("there are rows to spare")
    "{slope.name}: {slope.estimate.to_fixed(4)}, error {error.to_fixed(4)}"
  })

  expect listed == ["price: -4.1045, error 0.4087", "promo: 3.9552, error 0.9333"]
  expect fit.degrees_of_freedom == 4
}

test "a code that would get the price dropped is refused, with its first row" {
  expect fit_promoted(promoted_sales(each(9999999999.0, 1e20, -1e20))) fails e
    and e == :predictor_too_large("price", 6)
    and "{e}" == "the predictor \"price\" in row 6 is so large that it swamps the others"
}

test "a code that does no harm gives the right answer" {
  expect_the_right_answer(fit_promoted(promoted_sales(each(4.0, 1e6, -1e6, 99999999.0))))
}

test "an area that the stores explain is dropped, whether it's huge or has dust" {
  area: List<F64> = each(
    [2.0, 2.0, 2.0, 3.0, 3.0, 3.0, 1e20, 1e20, 1e20, 1e20],
    [0.0, 1.1e-16, 0.0, 2.2e-16, 0.0, 0.0, 0.1, 0.1, 0.1, 0.1],
    [0.0, 1.1e-16, 0.0, 2.2e-16, 0.0, 0.0, 1e20, 1e20, 1e20, 1e20],
  )

  fit = fit_promoted(promoted_sales(4.0), area)
  expect_the_right_answer(fit)
  expect fit.dropped == [Dropped { name: "area", reason: :explained_by_groups }]
}

test "a code is refused though rounding or a subtraction has made its rows differ" {
  var records = promoted_sales(each(9999999999.0, 1e20))
  is_rounding = each(true, false)
  records[6].price += if is_rounding { 1e-15 * records[6].price } else { 2.0 }
  expect fit_promoted(records) fails :predictor_too_large("price", 6)
}

test "with a code in both the price and the outcome, it's the outcome that's named" {
  var records = nine_sales()
  for row in 6..9 { records[row].price = 1e20 }
  expect model_of(records).fit() fails e
    and "{e}" == "the predictor \"price\" in row 6 is so large that it swamps the others"
  for row in 6..9 { records[row].units = 1e20 }
  expect model_of(records).fit() fails e
    and "{e}" == "the outcome in row 6 is so large that it swamps the others"
}

// The groups are a store and a product. Only store 0 sells product 8, and it never sells product 7.
// The predictors are a price and a promotion that goes with it.
fn draw_rows(edit rng: random.Rng, is_list_price: Bool = false) -> List<Row> {
  rows = List.filled_by(120, row => {
    (store, drawn) = (row % 6, rng.below(8))
    product = if store == 0 and drawn == 7 { 8 } else { drawn }
    price = F64(product % 5) + if is_list_price { 0.0 } else { F64(rng.below(4)) }
    promo = F64(Int(price < 3.0 or rng.chance(0.2)))
    outcome = F64(store + product % 3) - 2.0 * price + 3.0 * promo + rng.normal()
    Row { groups: [store, product], predictors: [price, promo], clusters: [0; 4], outcome }
  })

  plain.informative_rows(rows).map(row => rows[row])
}

fn fit_of(rows: [Row], are_products_first: Bool = false) -> Fit<Int> {
  var model = Model<Row, Int>.new(rows, row => row.outcome)
  add_predictors(edit model, rows[0].predictors.size, (row, at) => row.predictors[at])
  add_groupings(
    edit model,
    2,
    (row, at) => row.groups[if are_products_first { 1 - at } else { at }],
  )
  model.fit()
}

fn with_predictors(rows: [Row], predictors: fn(Row) -> List<F64>) -> List<Row> {
  rows.map(row => Row { ..row, predictors: predictors(row) })
}

type Missing = store | product | most_stores | store_and_product

// How many times the code the row holds, if its price is missing.
fn Missing.share(self, row: Row) -> F64? {
  (store, product) = (row.groups[0], row.groups[1])
  match self {
    :store if store == 0 => 1.0
    :product if product == 2 => 1.0
    :most_stores if store < 4 => [1.0, 1.0, -1.0, 1e-3][store]
    :store_and_product if store == 0 or product == 7 => 1.0
    else => none
  }
}

const codes: List<F64> = [1e6, 2e6, 1e8, 1e9, 2e9, 3e9, 9999999999.0, 1e13, 1e16, 1e20, 1e308]

test "a code gets no predictor dropped: the answers are right, or the fit says where to look" {
  set_time_limit(120s)
  var rng = random.new(each(0..2))
  (missing, rows) = (each(Missing.all), draw_rows(edit rng, is_list_price: each(false, true)))
  (level, unit) = each((0.0, 1.0), (0.0, 0.01), (5e6, 1e5))
  zeroed = with_predictors(rows, row => {
    [if missing.share(row) is none { row.predictors[0] } else { 0.0 }, row.predictors[1]]
  })

  terms = plain.group_terms(rows, [0, 1]) + [Term.predictor(0), Term.predictor(1)]
  expected = plain.regress(zeroed, terms)
  is_explained = not expected.terms.has(:predictor(0))
  for code in codes + codes.map(code => -code) {
    coded = with_predictors(rows, row => {
      price = missing.share(row).map(share => share * code) else (level + unit * row.predictors[0])
      [price, row.predictors[1]]
    })

    fit = fit_of(coded, are_products_first: rng.chance(0.5)) catch e {
      expect not is_explained
      expect e is :predictor_too_large("x0", row)
        and missing.share(rows[row]) is some(share)
        and (share * code).abs() > 1e6
      continue
    }

    expect fit.dropped.map(each => each.name) == if is_explained { ["x0"] } else { [] }
    slope = fit.slope("x0")?.estimate else 0.0
    expect (slope * unit).is_near(expected.coefficient(:predictor(0)), 1e-5)
    expect (try fit.slope("x1")).estimate.is_near(expected.coefficient(:predictor(1)), 1e-5)
    for at, residual in expected.residuals { expect fit.residuals[at].is_near(residual, 1e-5) }
  }
}

// The last record has a weight of 0, and a NaN that mustn't hide the codes.
fn weighted_fit_of(rows: [Row], scheme: WeightScheme) -> Fit<Int> {
  all = rows + [Row { ..rows[0], predictors: [F64.nan(), 0.0] }]
  numbers = List.filled_by(all.size, row => row)
  var model = Model<Int, Int>.new(numbers, row => all[row].outcome)
  add_predictors(edit model, 2, (row, at) => all[row].predictors[at])
  add_groupings(edit model, 2, (row, at) => all[row].groups[at])
  model.weight_by(row => if row < rows.size { scheme.weight(row) } else { 0.0 })
  model.count_by(row => scheme.count(row))
  model.fit()
}

test "nor does a code get one dropped beside weights or counts" {
  set_time_limit(120s)
  var rng = random.new(0)
  (missing, scheme, rows) = (each(Missing.all), each(WeightScheme.all), draw_rows(edit rng))
  blur = each(0.0, F64.epsilon())
  expected = weighted_fit_of(
    with_predictors(rows, row => {
      [if missing.share(row) is none { row.predictors[0] } else { 0.0 }, row.predictors[1]]
    }),
    scheme,
  )

  for code in codes {
    coded = with_predictors(rows, row => {
      blurred = code * (1.0 - row.predictors[0] * blur)
      [missing.share(row).map(share => share * blurred) else row.predictors[0], row.predictors[1]]
    })

    fit = weighted_fit_of(coded, scheme) catch e {
      expect e is :predictor_too_large("x0", row) and coded[row].predictors[0].abs() > 1e6
      continue
    }

    expect fit.dropped.is_empty()
    for at, slope in fit.slopes {
      expect slope.estimate.is_near(expected.slopes[at].estimate, 1e-5)
    }
  }
}

// These groups cross, so their effects can't take up the code, and the first predictor is kept.
test "nor is a predictor dropped because an earlier one is missing in the same rows" {
  var rng = random.new(each(0..3))
  (code, is_flag) = (each(1e13, 1e20, -1e300), each(false, true))
  rows = with_predictors(draw_rows(edit rng), row => {
    is_missing = row.groups[0] == 1 or row.groups[1] == 2
    values = if is_missing { [code, code] } else { row.predictors }
    [values[0], if is_flag { F64(Int(is_missing)) } else { values[1] }]
  })

  expect fit_of(rows) fails :predictor_too_large(name, row)
    and rows[row].predictors[Int(name == "x1")] == code
}

// Few rows, so that many groups have one value throughout by chance.
test "a predictor that the groups explain is dropped, however large some of their parts are" {
  var rng = random.new(each(0..200))
  (stores, products) = (draw_parts(edit rng), draw_parts(edit rng))
  is_sum = rng.chance(0.7)
  scale = if is_sum { 1.0 } else { 10.0.powi(rng.below(290)) }
  rows = List.filled_by(rng.between(8, 30), _ => {
    (store, product) = (rng.below(6), rng.below(6))
    area = scale * stores[store] + if is_sum { products[product] } else { 0.0 }
    Row { groups: [store, product], predictors: [area], clusters: [0; 4], outcome: rng.normal() }
  })

  fit = fit_of(rows, are_products_first: rng.chance(0.5)) catch :no_rows_left { return }
  expect fit.dropped == [Dropped { name: "x0", reason: :explained_by_groups }]
}

// The tenths round when they're added to the larger parts.
fn draw_parts(edit rng: random.Rng) -> List<F64> {
  huge = rng.choice([2e6, 1e7, -1e10, 1e14]) else panic("there are sizes")
  List.filled_by(6, _ => if rng.chance(0.3) { huge } else { F64(rng.below(3)) / 10.0 })
}

test "one that earlier predictors explain is dropped, beside a code that does no harm" {
  var rng = random.new(each(0..3))
  missing = each(Missing.all)
  rows = with_predictors(draw_rows(edit rng), row => {
    price = missing.share(row).map(share => share * 1e7) else row.predictors[0]
    promo = row.predictors[1]
    [price, promo, 100.0 * price, price + promo, 1.0 - promo]
  })

  expect fit_of(rows).dropped
    == ["x2", "x3", "x4"].map(name => Dropped { name, reason: :explained_by_predictors })
}

// How a price that was worked out from a code can come to differ within its group.
type Blur = averaged | less_a_price | in_both_groupings

test "nor does a code whose rows differ get a predictor dropped" {
  var rng = random.new(each(0..3))
  (blur, drawn) = (each(Blur.all), draw_rows(edit rng))
  for code in codes + codes.map(code => -code) {
    rows = with_predictors(drawn, row => {
      (price, count) = (row.predictors[0], Int(row.groups[0] == 1))
      shares = F64(count + Int(blur is :in_both_groupings and row.groups[1] == 2))
      blurred = match blur {
        :averaged => code * (1.0 - price * F64.epsilon())
        :less_a_price => code - price
        :in_both_groupings => code / 2.0 * shares
      }

      [if shares > 0.0 { blurred } else { price }, row.predictors[1]]
    })

    fit = fit_of(rows) catch e {
      expect e is :predictor_too_large("x0", row) and rows[row].predictors[0].abs() > 1e6
      continue
    }

    expect fit.dropped.is_empty()
  }
}

// There's no bad row to look for here, so the limit on what's explained stays as it is.
test "a total that's rounded to cents is dropped, where stores come in all sizes" {
  var rng = random.new(each(0..3))
  rows = with_predictors(draw_rows(edit rng), row => {
    (a, b) = (10.0.powi(row.groups[0] + 4) * (1.0 + 9.0 * rng.float()), rng.normal())
    [a, 1e4 * b, ((a + 1e4 * b) * 100.0).round() / 100.0]
  })

  expect fit_of(rows).dropped == [Dropped { name: "x2", reason: :explained_by_predictors }]
}
