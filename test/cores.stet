// Fits the same records beside other fits, and then on fewer and fewer cores, and checks that no
// bit of an answer changes.

import cores
import parallel
import random
import within { Model }
import ../testing/numbered { add_groupings, add_predictors }

// Each takes another path through the work that's divided among cores.
type Shape = well_linked | chain | stayers | islands | confounded | weighted | uneven

data Row {
  groups: List<Int>,
  clusters: List<Int>,
  predictors: List<F64>,
  outcome: F64,
  weight: F64?,
}

const row_count = 50_000
const predictor_count = 10

fn main() {
  var cases: List<(Text, List<Row>)> = Shape.all.map(shape => ("{shape.name}", draw_rows(shape)))
  cases.push(("a coded market", draw_coded_market(is_weighted: false)))
  cases.push(("a weighted coded market", draw_coded_market(is_weighted: true)))

  expected = cases.map(each => answers(each.1))
  if parallel.map(cases, each => answers(each.1)) != expected { panic("fits made at once differ") }
  for count in [3, 2, 1] {
    cores.at_most(count)
    for at, (name, rows) in cases {
      if answers(rows) != expected[at] { panic("{name} differs on {count} cores") }
    }
  }
}

fn draw_groups(edit rng: random.Rng, shape: Shape, row: Int) -> List<Int> {
  store = rng.below(6_000)
  match shape {
    :well_linked | :weighted => [store, rng.below(1 << rng.below(17)), row / 3_000]
    :chain | :uneven => [store, 2 * store + rng.below(8), rng.below(12)]
    :stayers => [row / 6, (row / 6 + Int(rng.chance(0.03)) * rng.below(9)) % 6_000, row % 6]
    :islands => [store, store % 7 + 7 * rng.below(900), store % 7 + 7 * rng.below(5)]
    :confounded => [store % 60, store / 60, store % 60 + store / 60]
  }
}

// One predictor is nearly the sum of two others, and the groups explain another.
fn draw_rows(shape: Shape) -> List<Row> {
  var rng = random.new(Int(shape))
  List.filled_by(row_count, row => {
    groups = draw_groups(edit rng, shape, row)
    effects = F64(groups.sum(group => group % 7))
    var predictors = List.filled_by(predictor_count, _ => effects / 3.0 + rng.normal())
    predictors[2] = predictors[0] + predictors[1] + 1e-4 * rng.normal()
    predictors[9] = effects
    outcome = effects + predictors.sum() + rng.normal()
    weight: F64? = match shape {
      :weighted => F64(rng.below(1000))
      :uneven => 1e9.pow(rng.float())
      else => none
    }

    Row { groups, clusters: [groups[1], row % 40, rng.below(500)], predictors, outcome, weight }
  })
}

// Scattered sales and a chain, beside two traders of their own who have a code for missing data.
fn draw_coded_market(is_weighted: Bool) -> List<Row> {
  var rng = random.new(8)
  var rows = List.filled_by(row_count, row => {
    buyer = if row < 45_000 { rng.below(9_000) } else { 8_990 + (row - 45_000) / 10 }
    seller = if row < 45_000 { rng.below(9_000) } else { buyer + rng.below(4) }
    price = rng.normal()
    outcome = F64(buyer % 11 + seller % 11) - 2.0 * price + rng.normal()
    Row { groups: [buyer, seller], clusters: [], predictors: [price], outcome, weight: none }
  })

  for outcome in [20.0, 9999999999.0] {
    rows.push(Row {
      groups: [20_000, 20_000],
      clusters: [],
      predictors: [0.0],
      outcome,
      weight: none,
    })
  }

  if is_weighted {
    for edit row in rows {
      row.weight = if rng.chance(0.2) { 1000.0 } else { 1.0 }
    }
  }

  rows
}

// The bits of every number that a fit gives.
fn answers(rows: [Row]) -> List<u64> {
  var model = Model<Row, Int>.new(rows, row => row.outcome)
  add_predictors(edit model, rows[0].predictors.size, (row, at) => row.predictors[at])
  add_groupings(edit model, rows[0].groups.size, (row, at) => row.groups[at])
  for at in 0..rows[0].clusters.size { model.cluster_by(row => row.clusters[at]) }
  if rows[0].weight is not none {
    model.weight_by(row => row.weight else panic("every row has one"))
  }

  fit = model.fit()
  var numbers = copy fit.residuals, counts: List<Int> = [fit.degrees_of_freedom, fit.dropped.size]
  for row in fit.used_rows { counts.push(row) }
  for slope in fit.slopes {
    numbers.extend([slope.estimate, slope.standard_error else -1.0])
  }

  for set in fit.sets {
    numbers.push(set.baseline)
    for row in set.rows { counts.push(row) }
    for group in set.groups { counts.push(group.key) }
  }

  for at in 0..rows[0].groups.size {
    for block in fit.effects("g{at}") {
      counts.extend([block.set, block.groups.size])
      for group in block.groups {
        numbers.extend([group.effect, group.total_weight])
        counts.extend([group.key, group.row_count])
      }
    }
  }

  numbers.map(number => number.bits()) + counts.map(count => u64(count))
}
