// The quay's prices are missing, and each of its rows has a code instead.

import within { Dropped, Fit, Model }
import ./sales as nine

data Sale { store: Text, product: Text, price: F64, promo: F64, units: F64 }

fn sale(store: Str, product: Str, price: F64, promo: F64, units: F64) -> Sale {
  Sale { store, product, price, promo, units }
}

fn sales(code: F64) -> List<Sale> {
  [
    sale("mill", "tea", 2.0, 1.0, 35.0),
    sale("mill", "tea", 3.0, 0.0, 26.0),
    sale("mill", "jam", 5.0, 0.0, 12.0),
    sale("park", "tea", 2.0, 1.0, 43.0),
    sale("park", "jam", 4.0, 1.0, 29.0),
    sale("park", "jam", 6.0, 0.0, 15.0),
    sale("quay", "tea", code, 0.0, 14.0),
    sale("quay", "tea", code, 1.0, 18.0),
    sale("quay", "jam", code, 0.0, 7.0),
    sale("quay", "jam", code, 1.0, 9.0),
  ]
}

// `area` has a number for each row, or is empty to leave that predictor out.
fn fit_of(records: [Sale], area: [F64] = []) -> Fit<Text> {
  rows = List.filled_by(records.size, row => row)
  var model = Model<Int, Text>.new(rows, row => records[row].units)
  model.add_predictor("price", row => records[row].price)
  model.add_predictor("promo", row => records[row].promo)
  if not area.is_empty() { model.add_predictor("area", row => area[row]) }
  model.add_grouping("store", row => records[row].store)
  model.add_grouping("product", row => records[row].product)
  model.fit()
}

fn expect_the_right_answer(fit: Fit<Text>) {
  listed = fit.slopes.map(slope => {
    error = slope.standard_error else panic("there are rows to spare")
    "{slope.name}: {slope.estimate.to_fixed(4)}, error {error.to_fixed(4)}"
  })

  expect listed == ["price: -4.1045, error 0.4087", "promo: 3.9552, error 0.9333"]
  expect fit.degrees_of_freedom == 4
}

test "a code that would get the price dropped is refused, with its first row" {
  expect fit_of(sales(each(9999999999.0, 1e20, -1e20))) fails e
    and e == :predictor_too_large("price", 6)
    and "{e}" == "the predictor \"price\" in row 6 is so large that it swamps the others"
}

test "a code that does no harm gives the right answer" {
  expect_the_right_answer(fit_of(sales(each(4.0, 1e6, -1e6, 99999999.0))))
}

test "an area that the stores explain is dropped, whether it's huge or has dust" {
  area: List<F64> = each(
    [2.0, 2.0, 2.0, 3.0, 3.0, 3.0, 1e20, 1e20, 1e20, 1e20],
    [0.0, 1.1e-16, 0.0, 2.2e-16, 0.0, 0.0, 0.1, 0.1, 0.1, 0.1],
    [0.0, 1.1e-16, 0.0, 2.2e-16, 0.0, 0.0, 1e20, 1e20, 1e20, 1e20],
  )

  fit = fit_of(sales(4.0), area)
  expect_the_right_answer(fit)
  expect fit.dropped == [Dropped { name: "area", reason: :explained_by_groups }]
}

test "a code in the outcome is refused too" {
  records =
    sales(4.0).map(each => if each.store == "quay" { Sale { ..each, units: 1e20 } } else { each })
  expect fit_of(records) fails :outcome_too_large(6)
}

test "a code is refused though rounding or a subtraction has made its rows differ" {
  var records = sales(each(9999999999.0, 1e20))
  is_rounding = each(true, false)
  records[6].price += if is_rounding { 1e-15 * records[6].price } else { 2.0 }
  expect fit_of(records) fails :predictor_too_large("price", 6)
}

test "with a code in both the price and the outcome, it's the outcome that's named" {
  var records = nine.nine_sales()
  for row in 6..9 { records[row].price = 1e20 }
  expect nine.model_of(records).fit() fails e
    and "{e}" == "the predictor \"price\" in row 6 is so large that it swamps the others"
  for row in 6..9 { records[row].units = 1e20 }
  expect nine.model_of(records).fit() fails e
    and "{e}" == "the outcome in row 6 is so large that it swamps the others"
}
