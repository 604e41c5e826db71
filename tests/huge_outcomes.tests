// Tests in which a few outcomes are far larger than the rest, as when a file has 1e20 where data is
// missing. Those whose groups are only weakly linked are in huge_outcomes_with_weak_links.tests.

import random
import within { Fit, Model }
import ./sales as written
import ./weight_schemes { WeightScheme }

data Sale { store: Int, product: Int, price: F64, units: F64 }

fn draw_sales(seed: Int) -> List<Sale> {
  var rng = random.new(seed)
  List.filled_by(600, _ => {
    (store, product, price) = (rng.below(20), rng.below(30), rng.normal())
    Sale { store, product, price, units: F64(store + product % 3) + 2.0 * price + rng.normal() }
  })
}

fn fit_of(sales: [Sale]) -> Fit<Int> {
  var model = Model<Sale, Int>.new(sales, sale => sale.units)
  model.add_predictor("price", sale => sale.price)
  model.add_grouping("store", sale => sale.store)
  model.add_grouping("product", sale => sale.product)
  model.fit()
}

fn with_store_at(units: F64, sales: [Sale]) -> List<Sale> {
  sales.map(sale => if sale.store == 7 { Sale { ..sale, units } } else { sale })
}

test "a store whose outcomes are all 1e20 is refused, with its first row" {
  sales = with_store_at(each(1e20, -1e20), draw_sales(1))
  first = try sales.find_where(sale => sale.store == 7)
  expect fit_of(sales) fails :outcome_too_large(row) and row == first
}

test "a code in the outcome is refused too" {
  var records = written.promoted_sales(4.0)
  for row in 6..10 { records[row].units = 1e20 }
  var model = written.model_of(records)
  model.add_predictor("promo", each => each.promo)
  expect model.fit() fails :outcome_too_large(6)
}

test "it's refused even if most stores are like that, or the other outcomes are only 0 or 1" {
  (huge_stores, levels) = each((15, 1000), (1, 2))
  sales = draw_sales(1).map(sale => Sale {
    ..sale,
    units: if sale.store < huge_stores { 1e20 } else { F64(sale.product % levels) },
  })

  expect fit_of(sales) fails :outcome_too_large(row) and sales[row].units == 1e20
}

test "a huge outcome in a row that's removed does no harm" {
  sales = draw_sales(1)
  lone = Sale { store: -1, product: 0, price: 0.0, units: 1e20 }
  expect fit_of(sales + [lone]).slopes == fit_of(sales).slopes
}

test "a perfect fit isn't refused, nor are outcomes of all sizes" {
  sales = draw_sales(1)
  outcomes = each(
    sales.map(_ => 5.0),
    sales.map(sale => F64(sale.store % 2) * 1e20),
    sales.map(sale => [0.3, 0.1 + 0.2, 0.7][sale.store % 3]),
    sales.map(sale => F64(sale.store % 3) / 10.0 + F64(sale.product % 4) / 10.0 - 0.3),
    sales.map(sale => F64(sale.store).exp() + 2.0 * sale.price),
    sales.map(sale => (20.0 * sale.price).exp()),
  )

  fit = fit_of(List.filled_by(sales.size, row => Sale { ..sales[row], units: outcomes[row] }))
  expect fit.slopes.size == 1
}

// Each of these is soaked up by one effect or one slope, or lies in a set of its own.
type Culprit = store | product | flagged_rows | own_set | outlier_in_own_set

fn with_huge(culprit: Culprit, units: F64, sales: [Sale]) -> List<Sale> {
  apart = Sale { store: -1, product: -1, price: 0.0, units }
  match culprit {
    :store => with_store_at(units, sales)
    :product => sales.map(sale => if sale.product == 7 { Sale { ..sale, units } } else { sale })
    :flagged_rows => sales + sales[..3].map(sale => Sale { ..sale, units: sale.units + units })
    :own_set => sales + [apart, apart]
    :outlier_in_own_set => sales + [apart, Sale { ..apart, units: 0.0 }]
  }
}

// The flag is for the rows after those that were drawn.
fn flagged_fit(sales: [Sale], scheme: WeightScheme = :plain) -> Fit<Int> {
  rows = List.filled_by(sales.size, row => row)
  var model = Model<Int, Int>.new(rows, row => sales[row].units)
  model.add_predictor("price", row => sales[row].price)
  model.add_predictor("flag", row => F64(Int(row >= 600)))
  model.add_grouping("store", row => sales[row].store)
  model.add_grouping("product", row => sales[row].product)
  scheme.add_to(edit model)
  model.fit()
}

test "outcomes that have no bearing on an answer don't change it, or else the fit is refused" {
  (culprit, seed) = (each(Culprit.all), each(0..3))
  units = each(1.0, -1.0) * 10.0.powi(each(3, 6, 9, 10, 11, 12, 13, 14, 15, 16, 17, 20, 37, 300))
  sales = draw_sales(seed)
  expected = flagged_fit(with_huge(culprit, 0.0, sales))

  // An outlier stays in the residuals, and a mean has vanished at 1e-12 of the largest of those.
  (share, must_fit) = if culprit is :outlier_in_own_set { (1e-12, 1e9) } else { (1e-14, 1e12) }
  fit = flagged_fit(with_huge(culprit, units, sales)) catch e {
    expect e is :outcome_too_large(_) and units.abs() > must_fit
    return
  }

  // Rounding costs some digits, but never all of them.
  error = min(1e-9 + share * units.abs(), 0.02)
  expect fit.slopes[0].estimate.is_near(expected.slopes[0].estimate, error)
  expect fit.compare("store", 19, 0).is_near(expected.compare("store", 19, 0), error)
  for at in 0..sales.size {
    expect fit.residuals[at].is_near(expected.residuals[at], error)
  }
}

test "with weights or counts too, they don't change it, or else the fit is refused" {
  set_time_limit(120s)
  (culprit, scheme) = (each(Culprit.all), each(WeightScheme.all[1..]))
  units = 10.0.powi(each(6, 9, 11, 12, 13, 14, 15, 16, 20, 300))
  sales = draw_sales(1)
  expected = flagged_fit(with_huge(culprit, 0.0, sales), scheme)
  fit = flagged_fit(with_huge(culprit, units, sales), scheme) catch e {
    expect e is :outcome_too_large(_) and units > 1e9
    return
  }

  error = min(1e-9 + 1e-12 * units, 0.02)
  expect fit.slopes[0].estimate.is_near(expected.slopes[0].estimate, error)
  expect fit.compare("store", 19, 0).is_near(expected.compare("store", 19, 0), error)
  for at in 0..sales.size {
    expect fit.residuals[at].is_near(expected.residuals[at], error)
  }
}

test "outcomes within a million get their slope, however little most of them differ" {
  var rng = random.new(each(0..3))
  (size, share) = (each(1e-100, 0.2, -1e3, 1e6, -1e6), each(1e-10, 1e-14, 1e-16, 1e-100))
  sales = draw_sales(1).map(sale => Sale { ..sale, units: size * share * rng.normal() })
  lone = Sale { store: -2, product: 0, price: 0.0, units: 1e20 }
  culprit = each(Culprit.store, :product, :own_set, :outlier_in_own_set)
  expected = flagged_fit(with_huge(culprit, 0.0, sales)).slopes[0].estimate
  fit = flagged_fit(with_huge(culprit, size, sales) + [lone])
  expect fit.slopes[0].estimate.is_near(expected, 1e-12 * size.abs())
}

test "if the outcome that's furthest out is a small one, a huge one is named instead" {
  level = each(1e12, -1e12)
  sales = draw_sales(1).map(sale => Sale { ..sale, units: level + F64(sale.store) })
  mixed = with_store_at(each(0.0, 1e6, -1e6), sales)
  expect fit_of(mixed) fails :outcome_too_large(row) and mixed[row].units.abs() > 1e6
}

// Most records have a huge residual, but most copies are the ordinary ones that those swamp.
test "the check counts copies, so it refuses just what they would get refused" {
  count = each(1, 2, 3)
  huge = List.filled_by(900, row => Sale {
    store: -1,
    product: -1,
    price: 0.0,
    units: [1e20, -1e20][row % 2],
  })

  records = draw_sales(1) + huge
  var model = Model<Sale, Int>.new(records, sale => sale.units)
  model.add_predictor("price", sale => sale.price)
  model.add_grouping("store", sale => sale.store)
  model.add_grouping("product", sale => sale.product)
  model.count_by(sale => if sale.store < 0 { 1 } else { count })
  copies = List.filled(count, draw_sales(1)).flatten() + huge
  expect (model.fit() fails :outcome_too_large(_)) == (count > 1)
  expect (fit_of(copies) fails :outcome_too_large(_)) == (count > 1)
}

data Offer { product: Text, holiday: F64, discount: F64 }

fn offer(product: Str, holiday: F64, discount: F64) -> Offer {
  Offer { product, holiday, discount }
}

// An outcome that's worked out by subtraction has rounding dust where it should be 0.
fn fit_discounts(factor: F64) -> Fit<Text> {
  offers = [
    offer("tea", 0.0, 0.0),
    offer("tea", 0.0, 1.1e-16),
    offer("jam", 0.0, 0.0),
    offer("jam", 0.0, 2.2e-16),
    offer("figs", 0.0, 0.0),
    offer("figs", 0.0, 0.0),
    offer("rice", 0.0, 0.0),
    offer("rice", 1.0, 0.1),
    offer("rice", 1.0, 0.2),
  ]

  var model = Model<Offer, Text>.new(offers, each => factor * each.discount)
  model.add_predictor("holiday", each => each.holiday)
  model.add_grouping("product", each => each.product)
  model.fit()
}

test "discounts with dust are fitted, up to exactly a million" {
  factor = each(1.0, 5e6, -5e6)
  fit = fit_discounts(factor)
  expect (fit.slopes[0].estimate / factor).is_near(0.15, 1e-12)
  expect ((try fit.slopes[0].standard_error) / factor.abs()).is_near(0.053033, 1e-6)
  expect fit.degrees_of_freedom == 4
}

test "beyond a million, they can't be told from small outcomes that are swamped" {
  expect fit_discounts(each(5.000001e6, 1e7, -1e7)) fails :outcome_too_large(8)
}
