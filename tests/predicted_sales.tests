// Predictions from nine sales, each of which has a number `n` to use as its weight or its count.

import within { Fit, Model }

data Sale { store: Text, product: Text, day: Text, price: F64, units: F64, n: Int }

fn sale(store: Str, product: Str, day: Str, price: F64, units: F64, n: Int) -> Sale {
  Sale { store, product, day, price, units, n }
}

fn sales() -> List<Sale> {
  [
    sale("mill", "tea", "mon", 2.0, 31.0, 3),
    sale("mill", "tea", "sat", 3.0, 26.0, 1),
    sale("mill", "jam", "mon", 5.0, 12.0, 2),
    sale("park", "tea", "sat", 2.0, 40.0, 1),
    sale("park", "jam", "mon", 4.0, 27.0, 4),
    sale("park", "jam", "sat", 6.0, 15.0, 1),
    sale("quay", "tea", "sat", 4.0, 14.0, 2),
    sale("quay", "jam", "mon", 5.0, 7.0, 1),
    sale("quay", "figs", "mon", 9.0, 2.0, 5),
  ]
}

fn model_of(records: [Sale]) -> Model<Sale, Text> {
  var model = Model<Sale, Text>.new(records, each => each.units)
  model.add_predictor("price", each => each.price)
  model.add_grouping("store", each => each.store)
  model.add_grouping("product", each => each.product)
  model
}

fn units(fit: Fit<Text>, store: Text, product: Text, price: F64) -> Text {
  fit.predict([("store", store), ("product", product)], [("price", price)]).to_fixed(6)
}

test "a record is predicted whether or not it was fitted, and its keys may be in any order" {
  fit = model_of(sales()).fit()
  expect units(fit, "mill", "tea", 2.0) == "31.327869"
  expect fit.residuals[0].to_fixed(6) == "-0.327869"
  expect units(fit, "park", "tea", 3.5) == "31.237705"
  expect units(fit, "quay", "jam", 10.0) == "-22.590164"
  expect fit.predict([("product", "tea"), ("store", "park")], [("price", 3.5)])
    == fit.predict([("store", "park"), ("product", "tea")], [("price", 3.5)])
}

test "with counts, figs are predicted for a store that never sold them" {
  records = sales()
  var model = model_of(records)
  model.count_by(each => each.n)
  fit = model.fit()
  expect units(fit, "park", "figs", 8.0) == "22.107645"
  expect units(fit, "quay", "figs", 9.0) == "2.000000"
}

test "with weights, figs have no used row" {
  records = sales()
  var model = model_of(records)
  model.weight_by(each => F64(each.n))
  fit = model.fit()
  expect units(fit, "park", "tea", 3.5) == "31.245566"
  expect units(fit, "quay", "figs", 9.0) fails :unknown_group("product")
}

fn with_regions_and_areas() -> Fit<Text> {
  records = sales()
  var model = model_of(records)
  model.add_grouping("region", each => if each.store == "quay" { "south" } else { "north" })
  model.add_predictor("area", each => match each.store {
    "mill" => 100.0
    "park" => 250.0
    else => 80.0
  })

  model.fit()
}

fn tea_at(store: Text, region: Text) -> List<(Str, Text)> {
  [("store", store), ("product", "tea"), ("region", region)]
}

test "a dropped predictor may be left out, and its value is ignored" {
  fit = with_regions_and_areas()
  expect fit.dropped.map(each => each.name) == ["area"]

  at_the_quay = fit.predict(tea_at("quay", "south"), [("price", 4.0)])
  expect at_the_quay.to_fixed(6) == "14.163934"
  area = each(80.0, 500.0, F64.nan(), F64.infinity())
  expect fit.predict(tea_at("quay", "south"), [("area", area), ("price", 4.0)]) == at_the_quay
  expect fit.predict(tea_at("park", "north"), [("price", 3.5)]).to_fixed(6) == "31.237705"
  expect fit.predict(tea_at("park", "north"), [
    ("price", 3.5),
    ("area", area),
    ("area", area),
  ]) fails :value_given_twice("area")
}

test "a store isn't predicted in a region that it isn't in" {
  keys = each(tea_at("park", "south"), tea_at("quay", "north"))
  expect with_regions_and_areas().predict(keys, [("price", 4.0)]) fails :confounded
}

test "a store isn't predicted to sell a product of another set" {
  ferry = [sale("ferry", "cod", "mon", 3.0, 9.0, 1), sale("ferry", "cod", "sat", 3.0, 5.0, 1)]
  fit = model_of(sales() + ferry).fit()
  expect units(fit, "ferry", "cod", 3.0) == "7.000000"
  expect units(fit, "park", "cod", 3.0) fails :disconnected
  expect units(fit, "ferry", "tea", 3.0) fails :disconnected
}

test "three groupings' keys needn't have appeared together" {
  records = sales()
  var model = model_of(records)
  model.add_grouping("day", each => each.day)
  (store, product, day, expected) = each(("park", "tea", "mon", 26.0), ("mill", "jam", "sat", 20.0))
  keys: List<(Str, Text)> = [("store", store), ("product", product), ("day", day)]
  expect model.fit().predict(keys, [("price", 4.0)]).is_near(expected, 1e-9)
}

test "with one grouping and no predictors, a prediction is its group's mean" {
  records = sales()
  var model = Model<Sale, Text>.new(records, each => each.units)
  model.add_grouping("store", each => each.store)
  fit = model.fit()
  expect fit.predict([("store", "mill")]).to_fixed(6) == "23.000000"
  expect fit.predict([("store", "quay")]).to_fixed(6) == "7.666667"
}

test "a bad key is refused, with the grouping's name" {
  fit = model_of(sales()).fit()
  price: List<(Str, F64)> = [("price", 2.0)]
  expect units(fit, "dock", "tea", 2.0) fails :unknown_group("store")
  expect fit.predict([("store", "mill")], price) fails :missing_key("product")
  expect fit.predict(
    [("store", "mill"), ("product", "tea"), ("store", "mill")],
    price,
  ) fails :key_given_twice("store")
  expect fit.predict(
    [("store", "mill"), ("product", "tea"), ("week", "1")],
    price,
  ) fails :unknown_grouping("week")
  expect fit.predict([("store", "mill"), ("price", "2")], price) fails :unknown_grouping("price")
}

test "a bad value is refused, with the predictor's name" {
  fit = model_of(sales()).fit()
  keys: List<(Str, Text)> = [("store", "mill"), ("product", "tea")]
  expect fit.predict(keys) fails :missing_value("price")
  expect fit.predict(keys, [
    ("price", each(F64.nan(), F64.infinity(), -F64.infinity())),
  ]) fails :value_not_finite("price")
  expect fit.predict(keys, [("price", 2.0), ("price", 2.0)]) fails :value_given_twice("price")
  expect fit.predict(keys, [("price", 2.0), ("cost", 1.0)]) fails :unknown_predictor("cost")
  expect fit.predict(keys, [("cost", 1.0)]) fails :unknown_predictor("cost")
}

test "a grouping and a predictor may share a name" {
  records = sales()
  var model = Model<Sale, Text>.new(records, each => each.units)
  model.add_predictor("store", each => each.price)
  model.add_grouping("store", each => each.store)
  model.add_grouping("product", each => each.product)
  expect model.fit().predict([("store", "park"), ("product", "tea")], [("store", 3.5)]).to_fixed(6)
    == "31.237705"
}

test "a prediction that's too large for an F64 is refused" {
  expect units(model_of(sales()).fit(), "mill", "tea", each(1e308, -1e308)) fails :overflow
}

test "a failure's message has the name" {
  message = units(model_of(sales()).fit(), "dock", "tea", 2.0) catch why { "{why}" }
  expect message == "no used row has that key in the grouping \"store\""
}
