// A generic function is only proved for the types that it's called with. These calls cover numbers
// and text as keys, and the last two state the rule about disconnected sets from a user's side.

must terminate

import ./connections { Island }
import ./grouping
import ./within { Block, Fit, Model }

pub data Record { outcome: F64, id: Int, name: Text, weight: F64, count: Int }

pub fn fit_by_id(model: Model<Record, Int>, max_sweeps: Int) -> Fit<Int> { model.fit(max_sweeps) }

pub fn fit_by_name(model: Model<Record, Text>, max_sweeps: Int) -> Fit<Text> {
  model.fit(max_sweeps)
}

pub fn compare_ids(fit: Fit<Int>, grouping: Str, a: Int, b: Int) -> F64 {
  fit.compare(grouping, a, b)
}

pub fn compare_names(fit: Fit<Text>, grouping: Str, a: Text, b: Text) -> F64 {
  fit.compare(grouping, a, b)
}

pub fn predict_by_id(fit: Fit<Int>, keys: [(Str, Int)], values: [(Str, F64)]) -> F64 {
  fit.predict(keys, values)
}

pub fn predict_by_name(fit: Fit<Text>, keys: [(Str, Text)], values: [(Str, F64)]) -> F64 {
  fit.predict(keys, values)
}

pub fn effects_by_id(fit: Fit<Int>, grouping: Str) -> List<Block<Int>> { fit.effects(grouping) }

pub fn effects_by_name(fit: Fit<Text>, grouping: Str) -> List<Block<Text>> { fit.effects(grouping) }

pub fn model_by_id(records: [Record]) -> Model<Record, Int> {
  claim never panics except [grouping.too_many_groups]

  var model = Model<Record, Int>.new(records, record => record.outcome)
  model.add_predictor("id", record => F64(record.id))
  model.add_grouping("id", record => record.id)
  model.cluster_by(record => record.name)
  model.weight_by(record => record.weight)
  model.count_by(record => record.count)
  model
}

pub fn model_by_name(records: [Record]) -> Model<Record, Text> {
  claim never panics except [grouping.too_many_groups]

  var model = Model<Record, Text>.new(records, record => record.outcome)
  model.add_grouping("name", record => record.name)
  model.cluster_by(record => record.id)
  model
}

pub data Sale { store: Int, product: Int, price: F64, units: F64 }

fn model_of(sales: [Sale]) -> Model<Sale, Int> {
  claim result.grouping_names() == ["store", "product"] and result.row_count() == sales.size
  claim every row, sale in sales {
    result.key_of(0, row) == sale.store and result.key_of(1, row) == sale.product
  }

  var model = Model<Sale, Int>.new(sales, sale => sale.units)
  model.add_predictor("price", sale => sale.price)
  model.add_grouping("store", sale => sale.store)
  model.add_grouping("product", sale => sale.product)
  model.cluster_by(sale => sale.store)
  model
}

// If some stores sell only some products, which no other store sells, then none of those stores is
// ever compared with one of the others. This is in terms of the records alone.
pub fn compare_stores(sales: [Sale], a: Int, b: Int, stores: [Int], products: [Int]) -> F64 {
  spec are_apart = stores.has(a)
    and not stores.has(b)
    and every sale in sales { stores.has(sale.store) == products.has(sale.product) }

  claim if are_apart { fails }

  model = model_of(sales)
  fit = model.fit()
  spec island = Island { rows: fit.used_rows.filter(row => stores.has(sales[row].store)) }
  prove if are_apart {
    fit.set_number("store", a) is none or fit.set_number("store", a) != fit.set_number("store", b)
  } by {
    model.islands_stay_apart(fit, island, 0, a, 0, b)
  }

  fit.compare("store", a, b)
}

// Nor is one of those stores ever predicted to sell one of the other products, or the reverse.
pub fn predict_sale(sales: [Sale], sale: Sale, stores: [Int], products: [Int]) -> F64 {
  spec are_apart = stores.has(sale.store) != products.has(sale.product)
    and every each in sales { stores.has(each.store) == products.has(each.product) }

  claim if are_apart { fails }

  model = model_of(sales)
  fit = model.fit()
  spec island = Island { rows: fit.used_rows.filter(row => stores.has(sales[row].store)) }
  prove if are_apart {
    fit.set_number("store", sale.store) is none
      or fit.set_number("store", sale.store) != fit.set_number("product", sale.product)
  } by {
    if stores.has(sale.store) {
      model.islands_stay_apart(fit, island, 0, sale.store, 1, sale.product)
    } else {
      model.islands_stay_apart(fit, island, 1, sale.product, 0, sale.store)
    }
  }

  fit.predict([("store", sale.store), ("product", sale.product)], [("price", sale.price)])
}
