// A huge outcome mustn't hide a difference that only a few rows show.

import within { Fit, Model }

data Sale { store: Text, product: Text, units: F64, weight: F64 = 1.0 }

fn fit_of(sales: [Sale]) -> Fit<Text> {
  var model = Model<Sale, Text>.new(sales, sale => sale.units)
  model.add_grouping("store", sale => sale.store)
  model.add_grouping("product", sale => sale.product)
  if sales[0].weight != 1.0 { model.weight_by(sale => sale.weight) }
  model.fit()
}

// Only one sale links mill to park, and quay has the code.
test "a code in one store doesn't erase the difference between two others" {
  set_time_limit(120s)
  (count, weight, link, code) = each(
    (1_000_000, 1.0, 23.0, 9999999999.0),
    (1_000, 1e3, 23.0, 9999999999.0),
    (1_000_000, 1e3, 20.5, 999999.0),
  )

  var sales = List.filled_by(count, row => {
    (store, product) = if row < count / 2 { ("mill", "tea") } else { ("park", "jam") }
    Sale { store, product, units: [19.0, 21.0][row % 2], weight }
  })

  sales.push(Sale { store: "mill", product: "jam", units: link })
  product = each("figs", "tea")
  for units in [20.0, code] { sales.push(Sale { store: "quay", product, units }) }

  fit = fit_of(sales)
  expect fit.compare("store", "mill", "park").is_near(link - 20.0, 1e-6)
  expect fit.predict([("store", "mill"), ("product", "jam")]).is_near(link, 1e-6)
  expect fit.residuals[count].is_near(0.0, 1e-6)
}

test "nor does it bend a long chain of stores" {
  var sales = List.filled_by(200_000, row => {
    (store, product) = (row / 4, row / 4 + row / 2 % 2)
    units = F64(store % 7 + product % 5 + row % 2 * 2 - 1)
    Sale { store: "{store}", product: "{product}", units }
  })

  for units in [20.0, 2e9] { sales.push(Sale { store: "quay", product: "figs", units }) }
  expect fit_of(sales).predict([("store", "0"), ("product", "49999")]).is_near(4.0, 1e-6)
}
