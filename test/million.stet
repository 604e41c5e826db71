// Fits a million made-up sales, and checks that the planted slopes and effects come back.

import random
import within { Model }
import ../testing/checks { verify }

const store_count = 5_000
const product_count = 20_000
const week_count = 104

data Sale { store: Int, product: Int, week: Int, price: F64, is_promoted: F64, units: F64 }

fn store_effect(store: Int) -> F64 { F64(store % 17) }

// Prices follow the group effects, and each store has its own slope, which relates its rows.
fn draw_sales(count: Size) -> List<Sale> {
  var rng = random.new(1)
  List.filled_by(count, row => {
    store = rng.below(store_count)
    product = if row % 1000 == 0 { product_count + row } else { rng.below(product_count) }
    week = row * week_count / count
    effects = store_effect(store) + F64(product % 11) + F64(week) / 10.0
    price = effects / 2.0 + rng.normal()
    is_promoted = if rng.chance(0.1) { 1.0 } else { 0.0 }
    lift = if store % 2 == 0 { 2.0 } else { 4.0 }
    units = effects - 2.0 * price + lift * is_promoted + rng.normal()
    Sale { store, product, week, price, is_promoted, units }
  })
}

fn main() {
  fit_well_linked_sales()
  refuse_a_coded_price()
  fit_discounts()
  fit_a_chain_of_stores(has_weeks: false)
  fit_a_chain_of_stores(has_weeks: true)
  fit_workers_who_seldom_move()
  fit_workers_and_managers()
  fit_averages()
}

fn fit_well_linked_sales() {
  sales = draw_sales(1_000_000)
  start = Clock.monotonic()
  var model = Model<Sale, Int>.new(sales, sale => sale.units)
  model.add_predictor("price", sale => sale.price)
  model.add_predictor("promotion", sale => sale.is_promoted)
  model.add_predictor("age", sale => F64(sale.week) / 52.0 + F64(sale.store % 30))
  model.add_grouping("store", sale => sale.store)
  model.add_grouping("product", sale => sale.product)
  model.add_grouping("week", sale => sale.week)
  model.cluster_by(sale => sale.store)
  fit = model.fit()
  Console.print("fitted {fit.used_rows.size} rows in {Clock.monotonic() - start}")

  verify("rows", fit.used_rows.size == 999_000 and fit.removed_rows.size == 1000)
  verify("dropped predictors", fit.dropped.map(each => each.name) == ["age"])
  verify("sets", fit.sets.size == 1 and fit.effects("product").size == 1)
  verify("price slope", fit.slopes[0].estimate.is_near(-2.0, 0.005))
  verify("promotion slope", fit.slopes[1].estimate.is_near(3.0, 0.06))

  // The stores' own slopes add 1 / sqrt(5000) to this error. Unclustered, it would be 0.005.
  verify(
    "clustered error",
    fit.slopes[1].standard_error is some(error) and error.is_near(0.0149, 0.001),
  )
  verify("store effect", fit.compare("store", 16, 0).is_near(store_effect(16), 0.5))
}

fn refuse_a_coded_price() {
  sales = draw_sales(1_000_000)
  var model = Model<Sale, Int>.new(sales, sale => sale.units)
  model.add_predictor("price", sale => if sale.store == 7 { 9999999999.0 } else { sale.price })
  model.add_predictor("promotion", sale => sale.is_promoted)
  model.add_grouping("store", sale => sale.store)
  model.add_grouping("product", sale => sale.product)
  _ = model.fit() catch :predictor_too_large("price", row) {
    verify("row with a code", sales[row].store == 7)
    return
  }

  panic("the coded price wasn't refused")
}

// Most discounts are rounding dust, since few products are ever promoted.
fn fit_discounts() {
  sales = draw_sales(1_000_000).map(sale => {
    is_promoted = if sale.product % 5 == 0 { sale.is_promoted } else { 0.0 }
    share = 1.0 - is_promoted * F64(sale.store % 2 + 1) / 10.0
    paid = share * sale.price * 3.0 / 10.0 / 0.3
    Sale { ..sale, is_promoted, units: 1.0 - paid / sale.price }
  })

  var model = Model<Sale, Int>.new(sales, sale => sale.units)
  model.add_predictor("promotion", sale => sale.is_promoted)
  model.add_grouping("product", sale => sale.product)
  verify("discount", model.fit().slopes[0].estimate.is_near(0.15, 0.002))
}

// Each store shares products only with its neighbors, so plain sweeps would take thousands.
fn fit_a_chain_of_stores(has_weeks: Bool) {
  var rng = random.new(2)
  sales = draw_sales(1_000_000).map(sale => {
    price = store_effect(sale.store) + rng.normal()
    units = store_effect(sale.store) - 2.0 * price
    Sale { ..sale, product: sale.store + rng.below(3), price, units }
  })

  start = Clock.monotonic()
  var model = Model<Sale, Int>.new(sales, sale => sale.units)
  model.add_predictor("price", sale => sale.price)
  model.add_grouping("store", sale => sale.store)
  model.add_grouping("product", sale => sale.product)
  if has_weeks { model.add_grouping("week", sale => sale.week) }
  fit = model.fit(max_sweeps: 50)
  Console.print("fitted the chain in {Clock.monotonic() - start}")

  verify("slope in the chain", fit.slopes[0].estimate.is_near(-2.0, 1e-9))
  last = store_count - 1
  verify("effect across the chain", fit.compare("store", last, 0).is_near(store_effect(last), 1e-6))
}

data Wage { worker: Text, firm: Text, year: Text, tenure: F64, pay: F64 }

// Workers move only to a nearby firm, and never between odd and even ones. The years connect those
// two halves, but can't make them comparable.
fn fit_workers_who_seldom_move() {
  var rng = random.new(3), wages = List<Wage>()
  for worker in 0..100_000 {
    var firm = worker % 2_000
    for year in 0..10 {
      if rng.chance(0.03) { firm = (firm + 2 * rng.between(-20, 20)).floor_mod(2_000) }
      tenure = F64(firm % 3) + rng.normal()
      pay = F64(worker % 7) + store_effect(firm) + F64(year) + 0.5 * tenure
      wages.push(Wage { worker: "{worker}", firm: "{firm}", year: "{year}", tenure, pay })
    }
  }

  start = Clock.monotonic()
  var model = Model<Wage, Text>.new(wages, wage => wage.pay)
  model.add_predictor("tenure", wage => wage.tenure)
  model.add_grouping("worker", wage => wage.worker)
  model.add_grouping("firm", wage => wage.firm)
  model.add_grouping("year", wage => wage.year)
  fit = model.fit(max_sweeps: 50)
  Console.print("fitted the wages in {Clock.monotonic() - start}")

  verify("slope of tenure", fit.slopes[0].estimate.is_near(0.5, 1e-9))
  verify("blocks of firms", fit.sets.size == 1 and fit.effects("firm").size == 2)
  verify("firm effect", fit.compare("firm", "1000", "0").is_near(store_effect(1000), 1e-8))
  verify("year effect", fit.compare("year", "9", "0").is_near(9.0, 1e-9))
}

data Stint { worker: Int, firm: Int, manager: Int, year: Int, tenure: F64, pay: F64 }

// Managers move to the next firm every eight years, so each two of three groupings are weakly
// linked. The neighborhoods gain only slowly here, but sweeps without them take thousands.
fn fit_workers_and_managers() {
  var rng = random.new(4), stints = List<Stint>()
  for worker in 0..200_000 {
    var firm = rng.below(10_000)
    first_year = rng.below(20)
    for year in first_year..first_year + 5 {
      if rng.chance(0.03) { firm = max(0, firm + rng.between(-5, 5)) }
      (manager, tenure) = (firm + (year + firm * 7 % 11) / 8, F64(firm % 3) + rng.normal())
      pay = F64(worker % 7 + manager % 5) + store_effect(firm) + 0.5 * tenure + rng.normal()
      stints.push(Stint { worker, firm, manager, year, tenure, pay })
    }
  }

  start = Clock.monotonic()
  var model = Model<Stint, Int>.new(stints, stint => stint.pay)
  model.add_predictor("tenure", stint => stint.tenure)
  model.add_grouping("worker", stint => stint.worker)
  model.add_grouping("firm", stint => stint.firm)
  model.add_grouping("manager", stint => stint.manager)
  model.add_grouping("year", stint => stint.year)
  fit = model.fit(max_sweeps: 300)
  Console.print("fitted the managers in {Clock.monotonic() - start}")

  verify("slope beside managers", fit.slopes[0].estimate.is_near(0.5, 0.005))
}

// Each record is the average of 1 to 1,000 sales, or of none.
fn fit_averages() {
  var rng = random.new(5)
  averages = draw_sales(1_000_000).map(sale => {
    size = F64(Int(sale.week != 7)) * 1000.0.pow(rng.float()).round()
    noise = rng.normal() * size.sqrt() / size
    (Sale { ..sale, units: store_effect(sale.store) - 2.0 * sale.price + noise }, size)
  })

  start = Clock.monotonic()
  var model = Model<(Sale, F64), Int>.new(averages, each => each.0.units)
  model.add_predictor("price", each => each.0.price)
  model.add_grouping("store", each => each.0.store)
  model.add_grouping("product", each => each.0.product)
  model.add_grouping("week", each => each.0.week)
  model.weight_by(each => each.1)
  fit = model.fit(max_sweeps: 20)
  Console.print("fitted the averages in {Clock.monotonic() - start}")

  verify("weeks with sales", fit.effects("week")[0].groups.size == week_count - 1)
  verify("weighted slope", fit.slopes[0].estimate.is_near(-2.0, 0.0004))

  // That's one over the root of the 140 million sales. Without weights it would be 0.0004.
  verify(
    "weighted error",
    fit.slopes[0].standard_error is some(error) and error.is_near(0.000085, 0.000005),
  )
}
