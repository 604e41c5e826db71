// An outcome that's worked out by subtraction has rounding dust where it should be 0.

import within { Fit, Model }

data Sale { product: Text, holiday: F64, discount: F64 }

fn sale(product: Str, holiday: F64, discount: F64) -> Sale { Sale { product, holiday, discount } }

fn fit_discounts(factor: F64) -> Fit<Text> {
  sales = [
    sale("tea", 0.0, 0.0),
    sale("tea", 0.0, 1.1e-16),
    sale("jam", 0.0, 0.0),
    sale("jam", 0.0, 2.2e-16),
    sale("figs", 0.0, 0.0),
    sale("figs", 0.0, 0.0),
    sale("rice", 0.0, 0.0),
    sale("rice", 1.0, 0.1),
    sale("rice", 1.0, 0.2),
  ]

  var model = Model<Sale, Text>.new(sales, each => factor * each.discount)
  model.add_predictor("holiday", each => each.holiday)
  model.add_grouping("product", each => each.product)
  model.fit()
}

test "discounts with dust are fitted, up to exactly a million" {
  factor = each(1.0, 5e6, -5e6)
  fit = fit_discounts(factor)
  expect (fit.slopes[0].estimate / factor).is_near(0.15, 1e-12)
  expect ((try fit.slopes[0].standard_error) / factor.abs()).is_near(0.053033, 1e-6)
  expect fit.degrees_of_freedom == 4
}

test "beyond a million, they can't be told from small outcomes that are swamped" {
  expect fit_discounts(each(5.000001e6, 1e7, -1e7)) fails :outcome_too_large(8)
}
