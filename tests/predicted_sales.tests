// Predictions from nine sales.

import within { Fit, Model }
import ./sales { Sale, model_of, nine_sales, sale }

fn units(fit: Fit<Text>, store: Text, product: Text, price: F64) -> Text {
  fit.predict([("store", store), ("product", product)], [("price", price)]).to_fixed(6)
}

test "a record is predicted whether or not it was fitted, and its keys may be in any order" {
  fit = model_of(nine_sales()).fit()
  expect units(fit, "mill", "tea", 2.0) == "31.327869"
  expect fit.residuals[0].to_fixed(6) == "-0.327869"
  expect units(fit, "park", "tea", 3.5) == "31.237705"
  expect units(fit, "quay", "jam", 10.0) == "-22.590164"
  expect fit.predict([("product", "tea"), ("store", "park")], [("price", 3.5)])
    == fit.predict([("store", "park"), ("product", "tea")], [("price", 3.5)])
}

test "with counts, figs are predicted for a store that never sold them" {
  records = nine_sales()
  var model = model_of(records)
  model.count_by(each => each.count())
  fit = model.fit()
  expect units(fit, "park", "figs", 8.0) == "22.107645"
  expect units(fit, "quay", "figs", 9.0) == "2.000000"
}

test "with weights, figs have no used row" {
  records = nine_sales()
  var model = model_of(records)
  model.weight_by(each => each.n)
  fit = model.fit()
  expect units(fit, "park", "tea", 3.5) == "31.245566"
  expect units(fit, "quay", "figs", 9.0) fails :unknown_group("product")
}

fn with_regions_and_areas() -> Fit<Text> {
  records = nine_sales()
  var model = model_of(records)
  model.add_grouping("region", each => each.region())
  model.add_predictor("area", each => match each.store {
    "mill" => 100.0
    "park" => 250.0
    else => 80.0
  })

  model.fit()
}

fn tea_at(store: Text, region: Text) -> List<(Str, Text)> {
  [("store", store), ("product", "tea"), ("region", region)]
}

test "a dropped predictor may be left out, and its value is ignored" {
  fit = with_regions_and_areas()
  expect fit.dropped.map(each => each.name) == ["area"]

  at_the_quay = fit.predict(tea_at("quay", "south"), [("price", 4.0)])
  expect at_the_quay.to_fixed(6) == "14.163934"
  area = each(80.0, 500.0, F64.nan(), F64.infinity())
  expect fit.predict(tea_at("quay", "south"), [("area", area), ("price", 4.0)]) == at_the_quay
  expect fit.predict(tea_at("park", "north"), [("price", 3.5)]).to_fixed(6) == "31.237705"
  expect fit.predict(tea_at("park", "north"), [
    ("price", 3.5),
    ("area", area),
    ("area", area),
  ]) fails :value_given_twice("area")
}

test "a store isn't predicted in a region that it isn't in" {
  keys = each(tea_at("park", "south"), tea_at("quay", "north"))
  expect with_regions_and_areas().predict(keys, [("price", 4.0)]) fails :confounded
}

fn with_the_ferry() -> Fit<Text> {
  model_of(nine_sales() + [sale("ferry", "cod", 3.0, 9.0), sale("ferry", "cod", 3.0, 5.0)]).fit()
}

test "a store isn't predicted to sell a product of another set" {
  fit = with_the_ferry()
  expect units(fit, "ferry", "cod", 3.0) == "7.000000"
  expect units(fit, "park", "cod", 3.0) fails :disconnected
  expect units(fit, "ferry", "tea", 3.0) fails :disconnected
}

test "three groupings' keys needn't have appeared together" {
  records = nine_sales()
  var model = model_of(records)
  model.add_grouping("day", each => each.day)
  (store, product, day, expected) = each(("park", "tea", "mon", 26.0), ("mill", "jam", "sat", 20.0))
  keys: List<(Str, Text)> = [("store", store), ("product", product), ("day", day)]
  expect model.fit().predict(keys, [("price", 4.0)]).is_near(expected, 1e-9)
}

test "with one grouping and no predictors, a prediction is its group's mean" {
  records = nine_sales()
  var model = Model<Sale, Text>.new(records, each => each.units)
  model.add_grouping("store", each => each.store)
  fit = model.fit()
  expect fit.predict([("store", "mill")]).to_fixed(6) == "23.000000"
  expect fit.predict([("store", "quay")]).to_fixed(6) == "7.666667"
}

test "a bad key is refused, with the grouping's name" {
  fit = model_of(nine_sales()).fit()
  price: List<(Str, F64)> = [("price", 2.0)]
  expect units(fit, "dock", "tea", 2.0) fails :unknown_group("store")
  expect fit.predict([("store", "mill")], price) fails :missing_key("product")
  expect fit.predict(
    [("store", "mill"), ("product", "tea"), ("store", "mill")],
    price,
  ) fails :key_given_twice("store")
  expect fit.predict(
    [("store", "mill"), ("product", "tea"), ("week", "1")],
    price,
  ) fails :unknown_grouping("week")
  expect fit.predict([("store", "mill"), ("price", "2")], price) fails :unknown_grouping("price")
}

test "a bad value is refused, with the predictor's name" {
  fit = model_of(nine_sales()).fit()
  keys: List<(Str, Text)> = [("store", "mill"), ("product", "tea")]
  expect fit.predict(keys) fails :missing_value("price")
  expect fit.predict(keys, [
    ("price", each(F64.nan(), F64.infinity(), -F64.infinity())),
  ]) fails :value_not_finite("price")
  expect fit.predict(keys, [("price", 2.0), ("price", 2.0)]) fails :value_given_twice("price")
  expect fit.predict(keys, [("price", 2.0), ("cost", 1.0)]) fails :unknown_predictor("cost")
  expect fit.predict(keys, [("cost", 1.0)]) fails :unknown_predictor("cost")
}

test "a grouping and a predictor may share a name" {
  records = nine_sales()
  var model = Model<Sale, Text>.new(records, each => each.units)
  model.add_predictor("store", each => each.price)
  model.add_grouping("store", each => each.store)
  model.add_grouping("product", each => each.product)
  expect model.fit().predict([("store", "park"), ("product", "tea")], [("store", 3.5)]).to_fixed(6)
    == "31.237705"
}

test "a prediction that's too large for an F64 is refused" {
  expect units(model_of(nine_sales()).fit(), "mill", "tea", each(1e308, -1e308)) fails :overflow
}

test "a failure's message has the name" {
  message = units(model_of(nine_sales()).fit(), "dock", "tea", 2.0) catch why { "{why}" }
  expect message == "no used row has that key in the grouping \"store\""
}

test "of a prediction's faults, a name comes first, then a key, then a value, and then its sets" {
  fit = with_the_ferry()
  expect fit.predict([("store", "dock")], [("cost", 1.0)]) fails e
    and "{e}" == "the model has no predictor \"cost\""
  expect fit.predict([("store", "dock"), ("product", "tea")]) fails e
    and "{e}" == "no used row has that key in the grouping \"store\""
  expect units(fit, "park", "cod", F64.nan()) fails e
    and "{e}" == "the value of the predictor \"price\" isn't finite"
  expect units(fit, "park", "cod", 1e308) fails e
    and "{e}" == "no chain of shared rows connects the groups"
}
