// However the heavy rows lie, two groupings take about as many sweeps as they do with no weights.

import random
import within { Model }

data Sale { buyer: Int, seller: Int, noise: F64, weight: F64 }

// In each, a trader has about five sales. A `mixture` is half scattered and half a chain.
type Market = scattered | chain | map | mixture

const sale_count = 6_000
const trader_count = 1_200

fn draw_traders(edit rng: random.Rng, market: Market) -> (Int, Int) {
  buyer = rng.below(trader_count)
  seller = match market {
    :scattered => rng.below(trader_count)
    :map => buyer + rng.below(2) + 35 * rng.below(2)
    :mixture if buyer < trader_count / 2 => rng.below(trader_count / 2 + 3)
    :chain | :mixture => buyer + rng.below(3)
  }

  (buyer, seller)
}

// With a share of 1, the weights are spread over all sizes.
test "weights of up to a billion never take over 60 sweeps" {
  set_time_limit(120s)
  (market, heavy, share) = (each(Market.all), each(1e3, 1e6, 1e9), each(0.05, 0.2, 0.3, 0.6, 1.0))
  var rng = random.new(Int(market))
  sales = List.filled_by(sale_count, _ => {
    (buyer, seller) = draw_traders(edit rng, market)
    power = if share == 1.0 { rng.float() } else { F64(Int(rng.chance(share))) }
    Sale { buyer, seller, noise: rng.normal(), weight: heavy.pow(power) }
  })

  // Each sale has a twin with the opposite noise, so the right answers are known.
  twins = sales + sales.map(sale => Sale { ..sale, noise: -sale.noise })
  var model =
    Model<Sale, Int>.new(twins, sale => { F64(sale.buyer % 11 + sale.seller % 7) + sale.noise })

  model.add_grouping("buyer", sale => sale.buyer)
  model.add_grouping("seller", sale => sale.seller)
  model.weight_by(sale => sale.weight)
  fit = model.fit(max_sweeps: 60)
  for at, residual in fit.residuals { expect residual.is_near(twins[at].noise, 1e-7) }
  for block in fit.effects("buyer") {
    first = block.groups[0]
    for group in block.groups {
      expect (group.effect - first.effect).is_near(F64(group.key % 11 - first.key % 11), 1e-7)
    }
  }
}
