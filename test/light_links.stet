// Fits a million rows whose weights and counts go up to their limits, and checks that the planted
// slope and effects come back.

import random
import within { Model }
import ../testing/checks { verify }

fn store_effect(store: Int) -> F64 { F64(store % 17) }

fn main() {
  for (weight, count) in [(1e3, 1), (1e9, 1), (1.0, 999_999_999), (1e9, 999_999_999)] {
    fit_lightly_linked_regions(weight, count)
  }
}

data Order { store: Int, product: Int, price: F64, is_light: Bool }

// Three pairs of stores share products only in light rows. The rows are sorted, and the regions are
// confounded with the stores, so the rounding of long sums could shift their effects.
fn fit_lightly_linked_regions(weight: F64, count: Int) {
  var rng = random.new(6), orders = List<Order>()
  for at in 0..500_000 {
    (store, is_light) = (at * 6 / 500_000, at % 1000 == 0)
    product = if is_light { rng.below(9) } else { store / 2 * 3 + rng.below(3) }
    orders.push(Order { store, product, price: F64(rng.below(7)), is_light })
  }

  // Each order has two rows, whose residuals cancel.
  rows = List.filled_by(2 * orders.size, row => row)
  start = Clock.monotonic()
  var model = Model<Int, Int>.new(rows, row => {
    Order { store, product, price, .. } = orders[row / 2]
    store_effect(store) + F64(product) - 2.0 * price + F64((row / 2 % 5) * (row % 2 * 2 - 1))
  })

  model.add_predictor("price", row => orders[row / 2].price)
  model.add_grouping("store", row => orders[row / 2].store)
  model.add_grouping("product", row => orders[row / 2].product)
  model.add_grouping("region", row => orders[row / 2].store / 3)
  model.weight_by(row => if orders[row / 2].is_light { 1.0 } else { weight })
  model.count_by(row => if orders[row / 2].is_light { 1 } else { count })
  fit = model.fit()
  Console.print("fitted {fit.observation_count} observations in {Clock.monotonic() - start}")

  verify("slope beside light rows", fit.slopes[0].estimate.is_near(-2.0, 1e-9))
  verify("effect across light rows", fit.compare("store", 2, 0).is_near(store_effect(2), 1e-6))
}
