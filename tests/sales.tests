// A few sales that are written out, for tests whose answers are too.

import within { Model }

// `n` is a number to use as the sale's weight or its count.
pub data Sale {
  store: Text,
  product: Text,
  price: F64,
  units: F64,
  n: F64 = 1.0,
  day: Text = "mon",
  promo: F64 = 0.0,
}

pub fn sale(
  store: Str,
  product: Str,
  price: F64,
  units: F64,
  n: F64 = 1.0,
  day: Str = "mon",
) -> Sale {
  Sale { store, product, price, units, n, day }
}

// Those of README.md. Row 8 is the only sale of figs.
pub fn nine_sales() -> List<Sale> {
  [
    sale("mill", "tea", 2.0, 31.0, n: 3.0, day: "mon"),
    sale("mill", "tea", 3.0, 26.0, n: 1.0, day: "sat"),
    sale("mill", "jam", 5.0, 12.0, n: 2.0, day: "mon"),
    sale("park", "tea", 2.0, 40.0, n: 1.0, day: "sat"),
    sale("park", "jam", 4.0, 27.0, n: 4.0, day: "mon"),
    sale("park", "jam", 6.0, 15.0, n: 1.0, day: "sat"),
    sale("quay", "tea", 4.0, 14.0, n: 2.0, day: "sat"),
    sale("quay", "jam", 5.0, 7.0, n: 1.0, day: "mon"),
    sale("quay", "figs", 9.0, 2.0, n: 5.0, day: "mon"),
  ]
}

// The quay's prices are missing, and each of its rows has a code instead.
pub fn promoted_sales(code: F64) -> List<Sale> {
  [
    Sale { store: "mill", product: "tea", price: 2.0, promo: 1.0, units: 35.0 },
    Sale { store: "mill", product: "tea", price: 3.0, promo: 0.0, units: 26.0 },
    Sale { store: "mill", product: "jam", price: 5.0, promo: 0.0, units: 12.0 },
    Sale { store: "park", product: "tea", price: 2.0, promo: 1.0, units: 43.0 },
    Sale { store: "park", product: "jam", price: 4.0, promo: 1.0, units: 29.0 },
    Sale { store: "park", product: "jam", price: 6.0, promo: 0.0, units: 15.0 },
    Sale { store: "quay", product: "tea", price: code, promo: 0.0, units: 14.0 },
    Sale { store: "quay", product: "tea", price: code, promo: 1.0, units: 18.0 },
    Sale { store: "quay", product: "jam", price: code, promo: 0.0, units: 7.0 },
    Sale { store: "quay", product: "jam", price: code, promo: 1.0, units: 9.0 },
  ]
}

pub fn Sale.count(self) -> Int { @n.to_int() else panic("it's a small whole number") }

pub fn Sale.region(self) -> Text {
  if @store == "quay" { "south" } else { "north" }
}

pub fn model_of(records: [Sale]) -> Model<Sale, Text> {
  var model = Model<Sale, Text>.new(records, each => each.units)
  model.add_predictor("price", each => each.price)
  model.add_grouping("store", each => each.store)
  model.add_grouping("product", each => each.product)
  model
}
