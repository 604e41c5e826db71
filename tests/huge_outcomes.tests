// A few outcomes can be far larger than the rest, as when a file has 1e20 where data is missing.

import random
import within { Fit, Model }

data Sale { store: Int, product: Int, price: F64, units: F64 }

fn draw_sales(seed: Int) -> List<Sale> {
  var rng = random.new(seed)
  List.filled_by(600, _ => {
    (store, product, price) = (rng.below(20), rng.below(30), rng.normal())
    Sale { store, product, price, units: F64(store + product % 3) + 2.0 * price + rng.normal() }
  })
}

fn fit_of(sales: [Sale]) -> Fit<Int> {
  var model = Model<Sale, Int>.new(sales, sale => sale.units)
  model.add_predictor("price", sale => sale.price)
  model.add_grouping("store", sale => sale.store)
  model.add_grouping("product", sale => sale.product)
  model.fit()
}

fn with_store_at(units: F64, sales: [Sale]) -> List<Sale> {
  sales.map(sale => if sale.store == 7 { Sale { ..sale, units } } else { sale })
}

test "a store whose outcomes are all 1e20 doesn't spoil the other stores' effects" {
  sales = draw_sales(1)
  expected = fit_of(with_store_at(0.0, sales)).compare("store", 19, 0)
  fit = fit_of(with_store_at(1e20, sales)) catch _ { return }
  expect fit.compare("store", 19, 0).is_near(expected, 1e-6)
}

// Each of these is soaked up by one effect or one slope, or lies in a set of its own.
type Culprit = store | product | flagged_rows | own_set | outlier_in_own_set

fn with_huge(culprit: Culprit, units: F64, sales: [Sale]) -> List<Sale> {
  apart = Sale { store: -1, product: -1, price: 0.0, units }
  match culprit {
    :store => with_store_at(units, sales)
    :product => sales.map(sale => if sale.product == 7 { Sale { ..sale, units } } else { sale })
    :flagged_rows => sales + sales[..3].map(sale => Sale { ..sale, units: sale.units + units })
    :own_set => sales + [apart, apart]
    :outlier_in_own_set => sales + [apart, Sale { ..apart, units: 0.0 }]
  }
}

// The flag is for the rows after those that were drawn.
fn flagged_fit(sales: [Sale]) -> Fit<Int> {
  rows = List.filled_by(sales.size, row => row)
  var model = Model<Int, Int>.new(rows, row => sales[row].units)
  model.add_predictor("price", row => sales[row].price)
  model.add_predictor("flag", row => F64(Int(row >= 600)))
  model.add_grouping("store", row => sales[row].store)
  model.add_grouping("product", row => sales[row].product)
  model.fit()
}

test "outcomes that have no bearing on an answer don't change it, or else the fit is refused" {
  (culprit, seed) = (each(Culprit.all), each(0..3))
  units = each(1.0, -1.0) * 10.0.powi(each(3, 6, 9, 11, 12, 13, 14, 15, 16, 17, 20, 37, 300))
  sales = draw_sales(seed)
  expected = flagged_fit(with_huge(culprit, 0.0, sales))
  fit = flagged_fit(with_huge(culprit, units, sales)) catch _ {
    expect units.abs() > 1e12
    return
  }

  // Rounding costs some digits, but never all of them.
  error = min(1e-9 + 1e-14 * units.abs(), 0.02)
  expect fit.slopes[0].estimate.is_near(expected.slopes[0].estimate, error)
  expect fit.compare("store", 19, 0).is_near(expected.compare("store", 19, 0), error)
  for at in 0..sales.size {
    expect fit.residuals[at].is_near(expected.residuals[at], error)
  }
}
