#!/bin/sh
# Adds the package to a new program, and releases that. A release proves some of the package's
# claims again for the program's own types, and that can fail even though the package's proofs pass.
set -eu

package=$PWD
program=$(mktemp -d)
trap 'rm -rf "$program"' EXIT
cd "$program"
stet new . tool empty
stet add "$package" stats/within
rm -f src/main.tests

# First the README's example, which has no claims.
sed -n '/^```stet$/,/^```$/p' "$package/README.md" | grep -v '^```' > src/main.stet
stet release
test "$(out/main)" = 'price: -5.89
removed rows: [8]
park less mill: 8.74
tea in the park at 3.5: 31.24'

# Then a program that relies on one of the package's claims, with keys of its own type.
cat > src/main.stet <<'PROGRAM'
import stats/within { Fit, Model }

type Key = store(Int) | product(Text)
data Sale { store: Int, product: Text, units: F64 }

fn fit_sales(sales: [Sale]) -> Fit<Key> {
  claim if succeeds { result.used_rows.size + result.removed_rows.size == sales.size }

  var model = Model<Sale, Key>.new(sales, sale => sale.units)
  model.add_grouping("store", sale => :store(sale.store))
  model.add_grouping("product", sale => :product(sale.product))
  model.cluster_by(sale => (sale.store, sale.product.size))
  model.fit()
}

fn main() {
  sales = List.filled_by(40, at => Sale { store: at % 4, product: "{at % 5}", units: F64(at % 4) })
  fit = fit_sales(sales)
  Console.print(fit.compare("store", :store(3), :store(1)).to_fixed(2))
  Console.print(fit.predict([("product", :product("4")), ("store", :store(3))]).to_fixed(2))
}
PROGRAM
stet release
test "$(out/main)" = '2.00
3.00'
