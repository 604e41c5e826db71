// Predicts each of a million fitted records, which has to give its outcome less its residual.

import random
import within { Model }

data Sale { store: Text, product: Text, week: Text, predictors: [F64; 6], units: F64 }

const names = ["price", "promotion", "shelf", "stock", "rain", "heat"]

fn main() {
  predict_sales(has_regions: false)
  predict_sales(has_regions: true)
}

fn draw_sales() -> List<Sale> {
  var rng = random.new(1)
  List.filled_by(1_000_000, row => {
    (store, product, week) = (rng.below(5_000), rng.below(50_000), row * 104 / 1_000_000)
    effects = F64(store % 17) + F64(product % 11) + F64(week) / 10.0
    var predictors = [0.0, 0.1, 0.2, 0.3, 0.4, 0.5]
    for edit each in predictors { each = each * effects + rng.normal() }
    units = effects - 2.0 * predictors[0] + predictors[1] + 0.5 * predictors[5] + rng.normal()
    Sale { store: "store {store}", product: "product {product}", week: "{week}", predictors, units }
  })
}

// A region's weeks are confounded with both the stores and the weeks, which takes random shifts.
fn region_week_of(sale: Sale) -> Text { "{sale.store.last_bytes(1)} in {sale.week}" }

fn predict_sales(has_regions: Bool) {
  sales = draw_sales()
  var model = Model<Sale, Text>.new(sales, sale => sale.units)
  for at, name in names { model.add_predictor(name, sale => sale.predictors[at]) }
  model.add_grouping("store", sale => sale.store)
  model.add_grouping("product", sale => sale.product)
  model.add_grouping("week", sale => sale.week)
  if has_regions {
    model.add_grouping("region's week", sale => region_week_of(sale))
  }

  fit = model.fit()
  if fit.used_rows.size < 999_000 or fit.slopes.size != 6 { panic("too little was fitted") }

  // Other scripts share the machine, so it's the fastest 10,000 predictions that are timed.
  var start = Clock.monotonic(), fastest = 1h
  for at, row in fit.used_rows {
    sale = sales[row]
    var keys: List<(Str, Text)> = [
      ("store", sale.store),
      ("product", sale.product),
      ("week", sale.week),
    ]
    if has_regions { keys.push(("region's week", region_week_of(sale))) }
    prediction = fit.predict(keys, List.filled_by(6, each => (names[each], sale.predictors[each])))
    if not prediction.is_near(sale.units - fit.residuals[at], 1e-6) { panic("row {row} is wrong") }
    if at % 10_000 == 9_999 {
      now = Clock.monotonic()
      (fastest, start) = (min(fastest, now - start), now)
    }
  }

  Console.print("predicted {fit.used_rows.size} rows, at best a million in {fastest * 100}")
  if fastest * 100 > 5s { panic("the predictions were slow") }
}
