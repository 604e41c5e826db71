// Tests in which a few outcomes are huge, and a few rows are all that link some groups. The first
// mustn't hide the differences that the second show.

import random
import within { Fit, Model }
import ../testing/numbered { add_groupings, predict }

data Sale { store: Text, product: Text, units: F64, weight: F64 = 1.0, count: Int = 1 }

fn fit_of(sales: [Sale]) -> Fit<Text> {
  var model = Model<Sale, Text>.new(sales, sale => sale.units)
  model.add_grouping("store", sale => sale.store)
  model.add_grouping("product", sale => sale.product)
  if sales[0].weight != 1.0 { model.weight_by(sale => sale.weight) }
  if sales[0].count != 1 { model.count_by(sale => sale.count) }
  model.fit()
}

// Only one sale links mill to park, and quay has the code.
test "a code in one store doesn't erase the difference between two others" {
  set_time_limit(120s)
  (count, weight, link, code) = each(
    (1_000_000, 1.0, 23.0, 9999999999.0),
    (1_000, 1e3, 23.0, 9999999999.0),
    (1_000_000, 1e3, 20.5, 999999.0),
  )

  var sales = List.filled_by(count, row => {
    (store, product) = if row < count / 2 { ("mill", "tea") } else { ("park", "jam") }
    Sale { store, product, units: [19.0, 21.0][row % 2], weight }
  })

  sales.push(Sale { store: "mill", product: "jam", units: link })
  product = each("figs", "tea")
  for units in [20.0, code] { sales.push(Sale { store: "quay", product, units }) }

  fit = fit_of(sales)
  expect fit.compare("store", "mill", "park").is_near(link - 20.0, 1e-6)
  expect fit.predict([("store", "mill"), ("product", "jam")]).is_near(link, 1e-6)
  expect fit.residuals[count].is_near(0.0, 1e-6)
}

test "nor does it where counts stand for the many rows" {
  fit = fit_of([
    Sale { store: "mill", product: "tea", units: 19.0, count: 250_000 },
    Sale { store: "mill", product: "tea", units: 21.0, count: 250_000 },
    Sale { store: "park", product: "jam", units: 19.0, count: 250_000 },
    Sale { store: "park", product: "jam", units: 21.0, count: 250_000 },
    Sale { store: "mill", product: "jam", units: 23.0 },
    Sale { store: "quay", product: "figs", units: 20.0 },
    Sale { store: "quay", product: "figs", units: 9999999999.0 },
  ])

  expect fit.observation_count == 1_000_003 and fit.sets.size == 2
  expect fit.compare("store", "mill", "park").is_near(3.0, 1e-6)
  expect fit.predict([("store", "mill"), ("product", "jam")]).is_near(23.0, 1e-6)
}

test "nor does it bend a long chain of stores" {
  var sales = List.filled_by(200_000, row => {
    (store, product) = (row / 4, row / 4 + row / 2 % 2)
    units = F64(store % 7 + product % 5 + row % 2 * 2 - 1)
    Sale { store: "{store}", product: "{product}", units }
  })

  for units in [20.0, 2e9] { sales.push(Sale { store: "quay", product: "figs", units }) }
  expect fit_of(sales).predict([("store", "0"), ("product", "49999")]).is_near(4.0, 1e-6)
}

data Row { groups: [Int; 3], price: F64, is_flagged: Bool = false, noise: F64, weight: F64 = 1.0 }

// `towns` are each linked to the next by one light pair of rows. `weeks` adds a third grouping.
type Shape = towns | chain | weeks

// Where the huge outcomes are. None has any bearing on the other rows' answers. `most_rows` is a
// set of its own, whose outcomes are of all sizes up to the code.
type Place = own_set | same_set | store | product | flagged_rows | most_rows

// Each row has a twin with the opposite noise, so the right answers are known.
fn draw_rows(edit rng: random.Rng, shape: Shape, noise: F64, heavy: F64) -> List<Row> {
  drawn = List.filled_by(600, at => {
    is_link = at < 3
    groups = match shape {
      :chain => [at / 4, (at + 2) / 4, 0]
      _ if is_link => [2 * at, 2 * at + 2, 0]
      else => [at % 4 * 2 + rng.below(2), at % 4 * 2 + rng.below(2), rng.below(3)]
    }

    weight = if is_link or at % 100 == 50 { 1.0 } else { heavy }
    Row { groups, price: F64(rng.below(4)), noise, weight }
  })

  drawn + drawn.map(row => Row { ..row, noise: -row.noise })
}

// Their noise is the huge outcome.
fn coded_rows(edit rng: random.Rng, place: Place, code: F64, beside: Row) -> List<Row> {
  [store, product, week] = beside.groups
  (groups, noises): ([Int; 3], List<F64>) = match place {
    :own_set => ([-1, -1, -1], [0.0, code])
    :same_set => ([-1, product, week], [0.0, code])
    :store => ([-1, product, week], [code, code])
    :product => ([store, -1, week], [code, code])
    :flagged_rows => (beside.groups, [code, code])
    :most_rows => ([-1, -1, -1], List.filled_by(6_000, _ => code * rng.float()))
  }

  noises.map(noise => Row { groups, price: 1.0, is_flagged: place is :flagged_rows, noise })
}

// The limit is that of README.md.
test "whatever doesn't depend on a huge outcome is right, or the fit fails and names its row" {
  set_time_limit(120s)
  (shape, place) = (each(Shape.all), each(Place.all))
  heavy = each(1.0, 1e3, 1e9)
  var rng = random.new(each(0..12) + 100 * (Int(shape) + 10 * Int(place)))
  code = try rng.choice([9999.0, 999999.0, -1e6, 99999999.0, -9999999999.0, 1e12, 1e15])
  (unit, step) = (try rng.choice([1.0, 1.0, 1e-12]), try rng.choice([3.0, 1.0.ldexp(-12)]))
  noise = try rng.choice([0.0, 1.0, 1.0])
  ordinary = draw_rows(edit rng, shape, noise, heavy)
  rows = ordinary + coded_rows(edit rng, place, code, ordinary[100])
  outcomes = rows.map(row => {
    unit * (20.0 + step * F64(row.groups[0] / 2 % 3) - 2.0 * row.price + row.noise)
  })

  numbers = List.filled_by(rows.size, row => row)
  var model = Model<Int, Int>.new(numbers, row => outcomes[row])
  model.add_predictor("x0", row => rows[row].price)
  model.add_predictor("x1", row => F64(Int(rows[row].is_flagged)))
  width = if shape is :weeks { 3 } else { 2 }
  add_groupings(edit model, width, (row, at) => rows[row].groups[at])
  if heavy > 1.0 { model.weight_by(row => rows[row].weight) }
  fit = model.fit() catch e {
    expect e is :outcome_too_large(row) and row >= ordinary.size and outcomes[row].abs() > 1e6
    return
  }

  limit = unit * (1e-7 + 4e-15 * code.abs())
  for at, row in ordinary {
    expect fit.residuals[at].is_near(unit * row.noise, limit)
    if at % 20 > 2 { continue }
    store = row.groups[0]
    expect fit.compare("g0", store, 0).is_near(unit * step * F64(store / 2 % 3), limit)
    prediction = predict(fit, [store, 0, 0][..width], [0.0, 0.0])
    expect prediction.is_near(unit * (20.0 + step * F64(store / 2 % 3)), limit)
  }
}
