// A few outcomes can be far larger than the rest, as when a file has 1e20 where data is missing.

import random
import within { Fit, Model }

data Sale { store: Int, product: Int, price: F64, units: F64 }

fn draw_sales(seed: Int) -> List<Sale> {
  var rng = random.new(seed)
  List.filled_by(600, _ => {
    (store, product, price) = (rng.below(20), rng.below(30), rng.normal())
    Sale { store, product, price, units: F64(store + product % 3) + 2.0 * price + rng.normal() }
  })
}

fn fit_of(sales: [Sale]) -> Fit<Int> {
  var model = Model<Sale, Int>.new(sales, sale => sale.units)
  model.add_predictor("price", sale => sale.price)
  model.add_grouping("store", sale => sale.store)
  model.add_grouping("product", sale => sale.product)
  model.fit()
}

fn with_store_at(units: F64, sales: [Sale]) -> List<Sale> {
  sales.map(sale => if sale.store == 7 { Sale { ..sale, units } } else { sale })
}

test "a store whose outcomes are all 1e20 doesn't spoil the other stores' effects" {
  sales = draw_sales(1)
  expected = fit_of(with_store_at(0.0, sales)).compare("store", 19, 0)
  fit = fit_of(with_store_at(1e20, sales)) catch _ { return }
  expect fit.compare("store", 19, 0).is_near(expected, 1e-6)
}
