import ./tests/sales { Sale, model_of, nine_sales, sale }

// Row 9 is the only sale of figs, and without it row 8 is the only sale at the pier.
fn ten_sales() -> List<Sale> {
  nine_sales()[..8] + [sale("pier", "tea", 3.0, 50.0), sale("pier", "figs", 9.0, 2.0)]
}

test "lone rows are removed, and have no say in the slope" {
  var records = ten_sales()
  records[9].price = each(9.0, 1e300)
  fit = model_of(records).fit()
  expect fit.used_rows == [0, 1, 2, 3, 4, 5, 6, 7] and fit.removed_rows == [8, 9]
  expect fit.slopes == model_of(records[..8]).fit().slopes
}

test "dropped predictors are named, and don't change the other slopes" {
  records = ten_sales()
  var model = model_of(records)
  model.add_predictor("floor area", each => if each.store == "mill" { 80.5 } else { 120.1 })
  model.add_predictor("price in cents", each => each.price * 100.0)
  fit = model.fit()
  expect fit.dropped == [
    Dropped { name: "floor area", reason: :explained_by_groups },
    Dropped { name: "price in cents", reason: :explained_by_predictors },
  ]

  expect fit.slope("floor area") is none
  expect fit.slopes == model_of(records).fit().slopes
}

test "the units don't matter, however large or small" {
  plain = model_of(ten_sales()).fit().slopes[0]
  factor = each(1e-300, 1e300)
  records =
    ten_sales().map(each => Sale { ..each, price: each.price * factor, units: each.units * factor })
  expect model_of(records).fit().slopes[0].estimate.is_near(plain.estimate, 1e-10)
}

test "a slope that's too large for an F64 is refused" {
  records =
    ten_sales().map(each => Sale { ..each, price: each.price / 1e300, units: each.units * 1e300 })
  expect model_of(records).fit() fails :overflow
}

test "a number that isn't finite is refused, with its row" {
  bad = each(F64.nan(), F64.infinity(), -F64.infinity())
  var records = ten_sales()
  records[9].price = bad
  expect model_of(records).fit() fails :predictor_not_finite("price", 9)
  records[2].units = bad
  expect model_of(records).fit() fails :outcome_not_finite(2)
}

test "a model needs a grouping, distinct names and some rows" {
  records = ten_sales()
  expect Model<Sale, Text>.new(records, each => each.units).fit() fails :no_groupings
  expect model_of(records[8..each(8, 9, 10)]).fit() fails :no_rows_left

  var model = model_of(records)
  model.add_grouping("store", each => each.product)
  expect model.fit() fails :duplicate_name("store")
  model.add_predictor("price", each => each.units)
  expect model.fit() fails :duplicate_name("price")
}

test "an unfinished fit is refused" {
  expect model_of(ten_sales()).fit(max_sweeps: 1) fails :not_converged(1)
}

// Two more stores share two products with each other, and none with the rest.
fn sales_in_two_towns() -> List<Sale> {
  ten_sales() + [
    sale("hill", "oats", 1.0, 70.0),
    sale("hill", "rice", 2.0, 61.0),
    sale("vale", "oats", 2.0, 55.0),
    sale("vale", "rice", 2.0, 52.0),
  ]
}

test "the connected sets list their rows and groups" {
  fit = model_of(sales_in_two_towns()).fit()
  expect fit.sets.map(set => set.rows) == [[0, 1, 2, 3, 4, 5, 6, 7], [10, 11, 12, 13]]
  expect fit.sets[1].groups.map(group => "{group.grouping} {group.key}")
    == ["store hill", "store vale", "product oats", "product rice"]
}

test "one store that sells in both towns connects them" {
  expect model_of(sales_in_two_towns() + [sale("pier", "oats", 3.0, 9.0)]).fit().sets.size == 1
}

fn clustered_slope(records: [Sale]) -> Slope {
  var model = model_of(records)
  model.cluster_by(each => each.store)
  model.fit().slopes[0]
}

test "copies of the same sales don't make a clustered slope more certain" {
  once = ten_sales()[..8]
  copies = List.filled(100, copy once).flatten()

  // Only the small-sample correction differs: (rows - 1) / (rows - 3).
  ratio = (try clustered_slope(copies).standard_error) / (try clustered_slope(once).standard_error)
  expect ratio.is_near((799.0 / 797.0 / (7.0 / 5.0)).sqrt(), 1e-10)
}

test "a predictor that varies in only one cluster has no standard error" {
  records = ten_sales()
  var model = Model<Sale, Text>.new(records, each => each.units)
  model.add_predictor("price at the mill", each => if each.store == "mill" {
    each.price
  } else {
    0.0
  })

  model.add_grouping("store", each => each.store)
  expect model.fit().slopes[0].standard_error is not none
  model.cluster_by(each => each.store)
  expect model.fit().slopes[0].standard_error is none
}

// The quay's effect and the slope fit its two rows exactly, whatever their outcomes are.
test "a predictor that varies in only one pair of rows has no standard error" {
  records = ten_sales()[..8]
  var model = Model<Sale, Text>.new(records, each => each.units)
  model.add_predictor("price at the quay", each => F64(Int(each.store == "quay")) * each.price)
  model.add_grouping("store", each => each.store)
  if each(true, false) { model.cluster_by(each => each.store) }
  slope = model.fit().slopes[0]
  expect slope.estimate.is_near(-7.0, 1e-10) and slope.standard_error is none
}

test "a fit with no rows to spare has a slope, but no standard error" {
  slope = model_of(sales_in_two_towns()[10..]).fit().slopes[0]
  expect slope.estimate.is_near(-6.0, 1e-10) and slope.standard_error is none
}

test "groups are compared only within a connected set" {
  fit = model_of(sales_in_two_towns()).fit()
  expect fit.compare("store", "park", "mill") > 0.0 and fit.compare("store", "mill", "mill") == 0.0
  expect fit.compare("store", "hill", "vale") == -fit.compare("store", "vale", "hill")
  expect fit.compare("store", "mill", "hill") fails :disconnected
  expect fit.compare("product", "rice", "tea") fails :disconnected
  expect fit.set_of("store", "mill") == 0 and fit.set_of("product", "rice") == 1
  expect fit.effects("store").map(block => (block.set, block.groups.size)) == [(0, 3), (1, 2)]
}

test "a removed or unknown group has no effect" {
  fit = model_of(ten_sales()).fit()
  expect fit.compare("store", "mill", each("pier", "tea")) fails :unknown_group
  expect fit.compare("shop", "mill", "park") fails :unknown_grouping
  expect fit.effects("shop") fails :unknown_grouping
}

test "stores in different regions are connected, but confounded" {
  records = ten_sales()
  var model = model_of(records)
  model.add_grouping("region", each => if each.store == "quay" { "coast" } else { "inland" })
  fit = model.fit()
  expect fit.sets.size == 1
  expect fit.compare("store", "mill", "quay") fails :confounded
  expect fit.compare("region", "coast", "inland") fails :confounded

  without = model_of(records).fit().compare("store", "mill", "park")
  expect fit.compare("store", "mill", "park").is_near(without, 1e-9)
}

test "baseline, slopes, effects and residual add up to the outcome" {
  records = sales_in_two_towns()
  fit = model_of(records).fit()
  for at, row in fit.used_rows {
    record = records[row]
    var total = fit.sets[fit.set_of("store", record.store)].baseline
    total += fit.slopes[0].estimate * record.price + fit.residuals[at]
    for (name, key) in [("store", record.store), ("product", record.product)] {
      groups = fit.effects(name).flat_map(block => block.groups)
      total += (try groups.first_where(group => group.key == key)).effect
    }

    expect total.is_near(record.units, 1e-9)
  }
}

test "effects whose difference would overflow are refused" {
  records = ten_sales()
    .map(each => Sale { ..each, units: if each.store == "mill" { 1e308 } else { -1e308 } })
  expect model_of(records).fit() fails :overflow
}

test "groups are listed in order of their first used rows" {
  records = [sale("quay", "figs", 9.0, 2.0)] + ten_sales()[..8]
  fit = model_of(records).fit()
  expect fit.effects("store")[0].groups.map(group => group.key) == ["mill", "park", "quay"]
  expect fit.sets[0].groups.map(group => group.key) == ["mill", "park", "quay", "tea", "jam"]
}

test "a fit outlives its model, and can be made on another core" {
  fits = parallel.filled_by(2, _ => model_of(ten_sales()).fit())
  expect fits[0].compare("store", "park", "mill") == fits[1].compare("store", "park", "mill")
}

fn has_slope(fit: Fit<Text>, error: Str, degrees_of_freedom: Size) -> Bool {
  slope = fit.slopes[0]
  slope.estimate.to_fixed(6) == "-5.885246"
    and slope.standard_error?.to_fixed(6) == error
    and fit.degrees_of_freedom == degrees_of_freedom
}

test "a model can be added to after a fit" {
  records = nine_sales()
  var model = model_of(records)
  first = model.fit()
  expect has_slope(first, "0.164326", 3)
  model.cluster_by(each => each.store)
  expect has_slope(model.fit(), "0.187599", 2)
  expect has_slope(first, "0.164326", 3)
}

test "an earlier fit doesn't see a later grouping" {
  records = nine_sales()
  var model = model_of(records)
  first = model.fit()
  model.add_grouping("region", each => each.region())
  second = model.fit()
  expect second.compare("store", "quay", "mill") fails e
    and e == :confounded
    and "{e}" == "the two groups' difference can't be told apart from other groupings' effects"
  expect first.compare("store", "quay", "mill").to_fixed(6) == "-5.393443"
  expect first.set_of("region", "north") fails e
    and "{e}" == "the model has no grouping of that name"
}

test "a row may be alone in its cluster" {
  records = nine_sales()
  var model = model_of(records)
  model.cluster_by(each => (each.store, each.product, each.day))
  fit = model.fit()
  expect fit.removed_rows == [8] and has_slope(fit, "0.164326", 7)
}

test "of a fit's faults, a repeated name comes first, then a weight, and then the outcome" {
  var records = nine_sales().map(each => Sale { ..each, n: 1.0 })
  (records[0].units, records[5].n) = (F64.nan(), -1.0)
  var model = model_of(records)
  expect model.fit() fails e and "{e}" == "the outcome isn't finite in row 0"
  model.weight_by(each => each.n)
  expect model.fit() fails e and "{e}" == "the weight is negative in row 5"
  model.add_predictor("price", each => each.price)
  expect model.fit() fails e and "{e}" == "the name \"price\" was added twice"
}
