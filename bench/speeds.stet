// Fits that should take about as long as each other have to, and have to give the planted slopes.
// test/speeds.sh runs this.

import random
import within { Fit, Model }
import ../testing/checks { verify }
import ../testing/draws { skewed }

data Sale { buyer: Int, seller: Int, predictors: List<F64>, units: F64, weight: F64? = none }

// README.md says about three times as long, and this leaves room for a busy machine.
const about_three = 4
const about_twenty = 20

fn main() {
  fit_scattered_sales_with_a_chain()
  fit_mixtures()
  fit_weighted_sales()
  fit_weighted_markets()
  fit_temperatures()
  fit_correlated_predictors()
}

// Other scripts share the machine, so a fit gets several tries.
fn verify_time(what: Str, limit: Int, usual: fn() -> Duration, tested: fn() -> Duration) {
  for _ in 0..6 {
    (expected, taken) = (usual(), tested())
    Console.print("{what}: {taken.ms()} ms beside {expected.ms()}")
    if taken <= expected * limit { return }
  }

  panic("{what} took over {limit} times as long as it should")
}

// Like the times in README.md, it includes building the model.
fn timed(sales: [Sale], check: fn(Fit<Int>)) -> Duration {
  start = Clock.monotonic()
  fit = model_of(sales).fit() catch e { panic("{e}") }
  taken = Clock.monotonic() - start
  check(fit)
  taken
}

fn model_of(sales: [Sale]) -> Model<Sale, Int> {
  var model = Model<Sale, Int>.new(sales, sale => sale.units)
  for at in 0..sales[0].predictors.size {
    model.add_predictor("x{at}", sale => sale.predictors[at])
  }

  model.add_grouping("buyer", sale => sale.buyer)
  model.add_grouping("seller", sale => sale.seller)
  if sales[0].weight is not none {
    model.weight_by(sale => sale.weight else panic("every sale has one"))
  }

  model
}

// The first predictor is the price.
fn draw_sales(traders: [(Int, Int)], predictor_count: Size = 1) -> List<Sale> {
  var rng = random.new(traders.size)
  traders.map(((buyer, seller)) => {
    predictors = List.filled_by(predictor_count, _ => rng.normal())
    units = F64(buyer % 11 + seller % 11) - 2.0 * predictors[0] + rng.normal()
    Sale { buyer, seller, predictors, units }
  })
}

fn time_sales(sales: [Sale], error: F64) -> Duration {
  timed(sales, fit => verify("price slope", fit.slopes[0].estimate.is_near(-2.0, error)))
}

fn scattered(count: Size, span: Int) -> List<(Int, Int)> {
  var rng = random.new(1)
  List.filled_by(count, _ => (rng.below(span), rng.below(span)))
}

// Each buyer has `each` sales, with the next `reach` sellers.
fn chain(count: Size, first: Int, each: Int = 10, reach: Int = 4) -> List<(Int, Int)> {
  var rng = random.new(2)
  List.filled_by(count, at => (first + at / each, first + at / each + rng.below(reach)))
}

fn verify_together(what: Str, one: [Sale], other: [Sale], error: F64) {
  both = one + other
  verify_time(
    what,
    about_three,
    () => time_sales(one, error) + time_sales(other, 0.2),
    () => time_sales(both, error),
  )
}

fn fit_scattered_sales_with_a_chain() {
  for (length, predictor_count) in [(100_000, 1), (100_000, 20), (1_000, 1)] {
    verify_together(
      "a chain of {length} with {predictor_count.with_noun("predictor", "predictors")}",
      draw_sales(scattered(900_000, 200_000), predictor_count),
      draw_sales(chain(length, 199_990), predictor_count),
      error: 0.01,
    )
  }
}

// In `repeated`, each two traders have five sales. In `skewed`, a few traders have most of them.
// `towns` are linked only to the next, by one sale each.
type Market = sparse | dense | repeated | skewed | towns

fn draw_market(market: Market, count: Size) -> List<(Int, Int)> {
  var rng = random.new(3)
  span = count / 5
  match market {
    :sparse => scattered(count, span)
    :dense => scattered(count, span / 4)
    :repeated => List.filled(5, scattered(count / 5, span / 5)).flatten()
    :skewed => List.filled_by(count, _ => (skewed(edit rng, span), skewed(edit rng, span)))
    :towns => List.filled_by(count, at => {
      town = at % 4 * span / 4
      (
        town + rng.below(span / 4),
        if at < 3 { town + span / 4 } else { town + rng.below(span / 4) },
      )
    })
  }
}

// Each market is beside a chain of any length and width, which may or may not be linked to it.
fn fit_mixtures() {
  var rng = random.new(4)
  for market in Market.all {
    sales = draw_sales(draw_market(market, 300_000))
    for first in [0, 1_000_000] {
      (length, reach) = (rng.between(1_000, 30_000), rng.between(2, 10))
      links = chain(length, 1_000_000, 3 * reach, reach) + List.filled(3, (1_000_000, first))
      verify_together("{market.name} with a chain of {length}", sales, draw_sales(links), 0.02)
    }
  }
}

// A share of the sales weigh `heavy`. With none, the weights are spread over all sizes up to that.
fn verify_weighted(what: Str, sales: [Sale], heavy: F64, share: F64?) {
  var rng = random.new(5)
  weighted = sales.map(sale => {
    power = if share is some(chance) { F64(Int(rng.chance(chance))) } else { rng.float() }
    Sale { ..sale, weight: heavy.pow(power) }
  })

  // Other weights can leave the slope to a handful of rows, and then it's far from the planted one.
  error = if sales.size == 1_000_000 and heavy == 1e3 { 0.02 } else { F64.infinity() }
  verify_time(
    "{what} with weights of {heavy} on {share.map(each => "{each}") else "some"} of them",
    if heavy <= 1e3 { about_three } else { about_twenty },
    () => time_sales(sales, 0.02),
    () => time_sales(weighted, error),
  )
}

fn fit_weighted_sales() {
  sales = draw_sales(scattered(1_000_000, 200_000))
  for heavy in [1e3, 1e6, 1e9] { verify_weighted("a million sales", sales, heavy, 0.2) }
  verify_weighted("a million sales", sales, 1e6, none)
  verify_weighted("100,000 sales", draw_sales(scattered(100_000, 20_000)), 1e9, 0.2)
}

fn fit_weighted_markets() {
  var rng = random.new(6)
  for market in Market.all {
    sales = draw_sales(draw_market(market, 300_000))
    for heavy in [1e3, 1e9] {
      verify_weighted(market.name, sales, heavy, F64(rng.between(1, 20)) / 100.0)
      verify_weighted(market.name, sales, heavy, none)
    }
  }
}

// Each sale has a level, which `predictor` turns into each of the numbers. It's also given those so
// far.
fn draw_readings(
  count: Size,
  predictor_count: Size,
  is_weighted: Bool,
  predictor: fn(edit random.Rng, F64, [F64]) -> F64,
) -> List<Sale> {
  var rng = random.new(7)
  List.filled_by(count, _ => {
    (buyer, seller, level) = (rng.below(count / 200), rng.below(count / 50), rng.normal())
    var predictors = List<F64>()
    predictors.reserve_exact(predictor_count)
    for _ in 0..predictor_count { predictors.push(predictor(edit rng, level, predictors)) }
    effects = F64(buyer % 11 + seller % 7)
    units = effects + predictors[0] - 2.0 * predictors[predictor_count - 1] + rng.normal()
    weight: F64? = if is_weighted { F64(1 + (7 * buyer + seller) % 5_000) } else { none }
    Sale { buyer, seller, predictors, units, weight }
  })
}

fn time_readings(sales: [Sale], error: F64) -> Duration {
  timed(sales, fit => {
    verify("drops", fit.dropped.is_empty())
    verify("first slope", fit.slopes[0].estimate.is_near(1.0, error))
    verify("last slope", fit.slopes[fit.slopes.size - 1].estimate.is_near(-2.0, error))
  })
}

fn time_temperatures(spread: F64, is_weighted: Bool) -> Duration {
  sales = draw_readings(1_000_000, 100, is_weighted, (edit rng, level, _) => {
    level + spread * rng.normal()
  })

  time_readings(sales, 0.15)
}

fn fit_temperatures() {
  for is_weighted in [false, true] {
    verify_time(
      if is_weighted { "weighted temperatures" } else { "temperatures" },
      about_three,
      () => time_temperatures(1.0, is_weighted),
      () => time_temperatures(0.05, is_weighted),
    )
  }
}

// Each predictor is near the level, the last predictor, or the one a few places before it.
type Likeness = level | last | cycle

fn fit_correlated_predictors() {
  var rng = random.new(8)
  for is_weighted in [false, true] {
    loose = draw_readings(100_000, 64, is_weighted, (edit each, _, _) => each.normal())
    for likeness in Likeness.all {
      (spread, period) = (0.05 * 1e-3.pow(rng.float()), rng.between(2, 24))
      close = draw_readings(100_000, 64, is_weighted, (edit each, level, earlier) => {
        spread * each.normal() + match likeness {
          :level => level
          :last => earlier.last() else level
          :cycle => earlier.get(earlier.size - period) else each.normal()
        }
      })

      verify_time(
        "predictors within {spread.to_fixed(5)} of the {likeness.name}",
        about_three,
        () => time_readings(loose, 0.03),
        () => time_readings(close, 0.03 / spread),
      )
    }
  }
}
