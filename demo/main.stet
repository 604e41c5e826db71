// How much does a higher price cut sales? This makes up a year of sales in which each extra dollar
// costs 3 units, and sees whether the fit can find that beneath the stores' and products' effects.

import random
import within { Fit, Model }

data Sale { store: Text, product: Text, floor_area: F64, price: F64, units: F64 }

data Store { name: Text, is_on_island: Bool, floor_area: F64, effect: F64 }

// The island's stores sell their own products, so nothing connects them with the mainland's.
fn made_up_sales() -> List<Sale> {
  var rng = random.new(1), sales = List<Sale>()
  for store in made_up_stores() {
    for number in 0..6 {
      // Popular products cost more, which would fool a fit that ignored the groups.
      popularity = 8.0 * F64(number)
      for _ in 0..52 {
        price = 3.0 + popularity / 8.0 + rng.float()
        sales.push(Sale {
          store: store.name,
          product: if store.is_on_island { "fish {number}" } else { "bread {number}" },
          floor_area: store.floor_area,
          price,
          units: 40.0 + store.effect + popularity - 3.0 * price + rng.normal(),
        })
      }
    }
  }

  // One sale of a product says nothing about the slope, so it'll be removed.
  sales.push(Sale { ..sales[0], product: "wedding cake", price: 90.0, units: 1.0 })
  sales
}

fn made_up_stores() -> List<Store> {
  [
    Store { name: "Mill", is_on_island: false, floor_area: 80.0, effect: 0.0 },
    Store { name: "Park", is_on_island: false, floor_area: 140.0, effect: 5.0 },
    Store { name: "Station", is_on_island: false, floor_area: 60.0, effect: 12.0 },
    Store { name: "Market", is_on_island: false, floor_area: 95.0, effect: 7.0 },
    Store { name: "Harbor", is_on_island: true, floor_area: 45.0, effect: 3.0 },
    Store { name: "Lighthouse", is_on_island: true, floor_area: 30.0, effect: -4.0 },
  ]
}

fn main() {
  sales = made_up_sales()
  var model = Model<Sale, Text>.new(sales, sale => sale.units)
  model.add_predictor("price", sale => sale.price)
  model.add_predictor("floor area", sale => sale.floor_area)
  model.add_grouping("store", sale => sale.store)
  model.add_grouping("product", sale => sale.product)
  model.cluster_by(sale => sale.product)
  fit = model.fit()

  Console.print("Used {fit.used_rows.size} sales, and removed {fit.removed_rows.size}.")
  print_predictors(fit)
  print_store_effects(fit)
  Console.print("")
  print_comparison(fit, "Park", "Mill")
  print_comparison(fit, "Park", "Harbor")
}

fn print_predictors(fit: Fit<Text>) {
  for slope in fit.slopes {
    error = slope.standard_error.map(each => each.to_fixed(2)) else "unknown"
    Console.print("{slope.name}: slope {slope.estimate.to_fixed(2)}, standard error {error}")
  }

  for each in fit.dropped { Console.print("{each.name}: dropped, {each.reason.name}") }
}

fn print_store_effects(fit: Fit<Text>) {
  for block in fit.effects("store") {
    Console.print("\nStores in connected set {block.set}, against its average:")
    for store in block.groups {
      Console.print("  {store.key.pad_end(10)} {store.effect.to_fixed(1).pad_start(5)}")
    }
  }
}

fn print_comparison(fit: Fit<Text>, a: Str, b: Str) {
  answer = fit.compare("store", a, b).to_fixed(1) catch why { "not comparable, since {why}" }
  Console.print("{a} less {b}: {answer}")
}
