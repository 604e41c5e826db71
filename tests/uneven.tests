// Uneven masses on thousands of rows, which are planted so that the right answers are known.

import random
import within { Model }
import ../testing/numbered { add_groupings }

data Sale { groups: [Int; 3], price: F64, rebate: F64, residual: F64, weight: F64, count: Int }

// Each has rows that link its parts. In `cohorts`, the third group is the sum of the other two.
type Shape = islands | ring | workers | cohorts

// Which rows are light.
type Pattern = links | a_fifth | nearly_all | all_sizes

const pair_count = 2_000

fn draw_groups(edit rng: random.Rng, shape: Shape, at: Int) -> ([Int; 3], Bool) {
  match shape {
    :islands if at < 40 => ([at * 3, (at + 1) % 40 * 5, 0], true)
    :islands => ([at % 40 * 3 + rng.below(3), at % 40 * 5 + rng.below(5), rng.below(4)], false)
    :ring => ([at / 4, (at + 2) % pair_count / 4, 0], at % 100 < 2)
    :workers => {
      is_away = rng.chance(0.05)
      ([(at / 5 + Int(is_away) * rng.below(4)) % 60, at / 5, at % 5], is_away)
    }

    :cohorts => ([at / 500, at / 125 % 4, at / 500 + at / 125 % 4], at / 500 == 2)
  }
}

// The two rows of a pair are alike, and their weighted residuals cancel. Only light rows have a
// rebate that the groups don't explain.
fn draw_sales(shape: Shape, pattern: Pattern, most_weight: F64, most_count: F64) -> List<Sale> {
  var rng = random.new(Int(shape)), sales = List<Sale>()
  for at in 0..pair_count {
    (groups, is_link) = draw_groups(edit rng, shape, at)
    power = match pattern {
      :links => F64(Int(not is_link))
      :a_fifth => F64(Int(rng.chance(0.8)))
      :nearly_all => F64(Int(rng.chance(0.05)))
      :all_sizes => rng.float()
    }

    is_light = power < 0.2 or at % 100 == 50
    (weight, count) = if is_light {
      (1.0, 1.0)
    } else {
      ((most_weight.pow(power) / 3.0).ceil(), most_count.pow(power))
    }

    sale = Sale {
      groups,
      price: F64(groups[0] % 5 + rng.below(7)),
      rebate: F64(groups[1] % 3 + Int(is_light) * rng.below(3)),
      residual: F64(rng.between(-4, 4)),
      weight: 3.0 * weight,
      count: count.to_int() else panic("it's under 10^15"),
    }

    sales.extend([sale, Sale { ..sale, residual: -3.0 * sale.residual, weight }])
  }

  sales
}

test "the planted answers come back, however the light rows lie" {
  set_time_limit(120s)
  (most_weight, most_count) = each((999.0, 1.0), (0.999e9, 1.0), (1.0, 1e11), (1e6, 1e10))
  sales = draw_sales(each(Shape.all), each(Pattern.all), most_weight, most_count)
  var model = Model<Sale, Int>.new(sales, sale => {
    F64(sale.groups[0] % 17 + sale.groups[1] % 11) + 2.0 * sale.price - sale.rebate + sale.residual
  })

  model.add_predictor("price", sale => sale.price)
  model.add_predictor("rebate", sale => sale.rebate)
  add_groupings(edit model, 3, (sale, at) => sale.groups[at])
  model.weight_by(sale => sale.weight)
  model.count_by(sale => sale.count)
  fit = model.fit(max_sweeps: 300)

  expect fit.slopes[0].estimate.is_near(2.0, 1e-9) and fit.slopes[1].estimate.is_near(-1.0, 1e-9)
  expect fit.slopes.all(slope => slope.standard_error is not none)
  for at, row in fit.used_rows { expect fit.residuals[at].is_near(sales[row].residual, 1e-8) }
  for block in fit.effects("g0") {
    first = block.groups[0]
    for group in block.groups {
      expect (group.effect - first.effect).is_near(F64(group.key % 17 - first.key % 17), 1e-7)
    }
  }
}
