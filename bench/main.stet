// Times three fits of a million made-up records, from building the model to listing its effects.
//
//     stet build bench/main.stet -o tmp/bench && tmp/bench [--weighted] [LOAD…]
//
// With --weighted, the records have weights from 1 to 1,000.
// The times go to standard error, so that the answers of two builds can be compared.

import random
import within { Model }
import ../testing/draws { skewed }

const row_count = 1_000_000
const week_count = 104

table Load | is_default: Bool {
  skewed   | true
  line     | true
  wages    | true
  tiny     | false
  unusual  | false
}

data Sale { store: Text, product: Text, week: Text, predictors: [F64; 6], units: F64 }
data Wage { worker: Text, firm: Text, year: Text, predictors: [F64; 4], pay: F64 }

fn main() {
  named = Env.args()
    .filter(arg => arg != "--weighted")
    .map(arg => Load.from_name(arg) else panic("there's no such load"))
  for load in if named.is_empty() { Load.all.filter(each => each.is_default) } else { named } {
    match load {
      :skewed => fit_skewed_sales()
      :line => fit_stores_in_a_line()
      :wages => fit_wages()
      :tiny => fit_tiny_models()
      :unusual => fit_an_unusual_model()
    }
  }
}

// A few stores and products have most of the sales, and some products sell only once.
fn fit_skewed_sales() {
  var rng = random.new(1)
  sales = List.filled_by(row_count, row => {
    draw_sale(edit rng, skewed(edit rng, 5_000), skewed(edit rng, 50_000), week_of(row))
  })

  start = Clock.monotonic()
  var model = model_of(sales)
  model.cluster_by(sale => sale.store)
  model.cluster_by(sale => sale.product)
  finish("skewed", model, ["store", "product", "week"], start)
}

// Each store sells 40 products, and shares them only with its near neighbors.
fn fit_stores_in_a_line() {
  var rng = random.new(2)
  sales = List.filled_by(row_count, row => {
    store = rng.below(5_000)
    draw_sale(edit rng, store, 4 * store + rng.below(40), week_of(row))
  })

  start = Clock.monotonic()
  var model = model_of(sales)
  model.cluster_by(sale => sale.store)
  finish("line", model, ["store", "product", "week"], start)
}

// Each year 3% of the workers move, 19 in 20 of them to one of the nearest 100 firms.
fn fit_wages() {
  firm_count = 10_000
  var rng = random.new(3), wages = List<Wage>(), firm = 0
  wages.reserve(row_count)
  for worker in 0..row_count / 10 {
    firm = rng.below(firm_count)
    for year in 0..10 {
      if year > 0 and rng.chance(0.03) {
        step = if rng.chance(0.95) { rng.between(1, 50) } else { rng.below(firm_count) }
        firm = (firm + if rng.chance(0.5) { step } else { -step }).floor_mod(firm_count)
      }

      effects = F64(worker % 13) / 4.0 + F64(firm % 17) / 8.0 + F64(year) / 10.0
      predictors = draw_predictors(edit rng, [0.1, 0.2, 0.3, 0.4], effects)
      wages.push(Wage {
        worker: "worker {worker}",
        firm: "firm {firm}",
        year: "{2015 + year}",
        predictors,
        pay: effects + predictors[0] - 0.5 * predictors[3] + rng.normal(),
      })
    }
  }

  start = Clock.monotonic()
  var model = Model<Wage, Text>.new(wages, wage => wage.pay)
  for at in 0..4 { model.add_predictor("x{at}", wage => wage.predictors[at]) }
  model.add_grouping("worker", wage => wage.worker)
  model.add_grouping("firm", wage => wage.firm)
  model.add_grouping("year", wage => wage.year)
  model.cluster_by(wage => wage.firm)
  if is_weighted() { model.weight_by(wage => weight_from(wage.pay)) }
  finish("wages", model, ["worker", "firm", "year"], start)
}

// The cost of starting a fit is all that counts here.
fn fit_tiny_models() {
  var rng = random.new(4), total = 0.0
  sales = List.filled_by(40, _ => draw_sale(edit rng, rng.below(4), rng.below(5), rng.below(3)))
  start = Clock.monotonic()
  for _ in 0..1000 {
    var model = model_of(sales)
    model.cluster_by(sale => sale.store)
    total += model.fit().slopes[0].estimate
  }

  Log.line("tiny, 1,000 times: {(Clock.monotonic() - start).ms()} ms")
  Console.print("tiny: {total.to_fixed(6)}")
}

// Many predictors, of which some explain each other, and a grouping that's confounded with another.
fn fit_an_unusual_model() {
  var rng = random.new(5)
  sales = List.filled_by(row_count, _ => {
    draw_sale(edit rng, rng.below(5_000), rng.below(20_000), rng.below(week_count))
  })

  start = Clock.monotonic()
  var model = model_of(sales)
  for power in 1..=3 {
    model.add_predictor("year^{power}", sale => (2000.0 + sale.predictors[0].exp()).powi(power))
  }

  model.add_predictor("sum", sale => sale.predictors[1] + sale.predictors[2])
  model.add_predictor("name size", sale => F64(sale.store.size))
  model.add_grouping("region", sale => sale.store.last_bytes(1))
  finish("unusual", model, ["store", "product", "week", "region"], start)
}

fn is_weighted() -> Bool { Env.args().any(arg => arg == "--weighted") }

// The outcome's last bits are as good as random. Most weights are small, as a survey's are.
fn weight_from(outcome: F64) -> F64 { 1.0 + 999.0 * (F64(outcome.bits() % 1024) / 1023.0).powi(4) }

fn week_of(row: Int) -> Int { row * week_count / row_count }

fn draw_sale(edit rng: random.Rng, store: Int, product: Int, week: Int) -> Sale {
  effects = F64(store % 17) / 4.0 + F64(product % 11) / 2.0 + F64(week) / 50.0
  predictors = draw_predictors(edit rng, [0.0, 0.1, 0.2, 0.3, 0.4, 0.5], effects)
  Sale {
    store: "store {store}",
    product: "product {product}",
    week: "week {week}",
    predictors,
    units: effects - 2.0 * predictors[0] + predictors[1] + 0.5 * predictors[5] + rng.normal(),
  }
}

// Each predictor follows a share of the row's effects.
fn draw_predictors<n>(edit rng: random.Rng, shares: [F64; n], effects: F64) -> [F64; n] {
  var predictors = shares
  for edit each in predictors { each = each * effects + rng.normal() }
  predictors
}

fn model_of(sales: [Sale]) -> Model<Sale, Text> {
  var model = Model<Sale, Text>.new(sales, sale => sale.units)
  for at in 0..6 { model.add_predictor("x{at}", sale => sale.predictors[at]) }
  model.add_grouping("store", sale => sale.store)
  model.add_grouping("product", sale => sale.product)
  model.add_grouping("week", sale => sale.week)
  if is_weighted() { model.weight_by(sale => weight_from(sale.units)) }
  model
}

fn finish<Record: Any>(
  load: Str,
  model: Model<Record, Text>,
  groupings: [Str],
  start: MonotonicTime,
) {
  built = Clock.monotonic()
  fit = model.fit()
  effects = groupings.map(name => fit.effects(name))
  end = Clock.monotonic()
  Log.line("{(end - start).ms()} ms, with {(built - start).ms()} to build the model: {load}")

  Console.print("{load}: {fit.removed_rows.size} rows removed, {fit.sets.size} sets")
  for slope in fit.slopes {
    error = slope.standard_error.map(each => each.to_fixed(10)) else "none"
    Console.print("  {slope.name}: {slope.estimate.to_fixed(9)}, error {error}")
  }

  for each in fit.dropped { Console.print("  {each.name}: {each.reason.name}") }
  for at, blocks in effects {
    first = blocks[0].groups[0]
    Console.print(
      "  {groupings[at]}: {blocks.size} blocks, {first.key} has {first.effect.to_fixed(7)}"
    )
  }
}
