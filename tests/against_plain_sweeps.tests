// Compares the package with plain sweeps, on data that's large enough to be divided among cores,
// and linked weakly enough to take many sweeps.

import random
import ./plain { Row, Term }
import ./plain_sweeps { Groups }
import ./row_models { model_of_rows }

type Shape = skewed | line | wide_line | wages | regions | line_beside_customers

const row_count = 9_000

fn draw_groups(edit rng: random.Rng, shape: Shape, row: Int, before: [Row]) -> List<Int> {
  store = rng.below(150)
  match shape {
    :skewed => [rng.below(store + 1), rng.below(1 << rng.below(12)), row / 900]
    :line => [store, 2 * store + rng.below(8), rng.below(12)]
    :wide_line => [store, 2 * store + rng.below(50)]
    :wages => {
      firm = if row % 6 == 0 { store } else { before[row - 1].groups[1] }
      [row / 6, if rng.chance(0.03) { (firm + rng.below(6)) % 150 } else { firm }, row % 6]
    }

    :regions => [store / 30, store, store / 90 * 1000 + rng.below(300), store / 90 * 9 + row % 7]
    :line_beside_customers => [store / 3, rng.below(900), store / 3 + rng.below(3)]
  }
}

fn draw_rows(shape: Shape, predictor_count: Size) -> List<Row> {
  var rng = random.new(Int(shape)), rows = List<Row>()
  for row in 0..row_count {
    groups = draw_groups(edit rng, shape, row, rows)
    by_groups = F64(groups.sum(group => group % 7))
    predictors = List.filled_by(predictor_count, at => F64(at) * by_groups / 9.0 + rng.normal())
    outcome = by_groups + predictors.sum() + rng.normal()
    clusters = [groups[1], row % 40, row / 150, row * row % 101]
    rows.push(Row { groups, predictors, clusters, outcome })
  }

  rows
}

fn expect_a_match(rows: [Row], ways: Size = 2) {
  fit = model_of_rows(rows, ways).fit()
  expect fit.used_rows == plain_sweeps.informative_rows(rows)

  used = fit.used_rows.map(row => rows[row])
  groups = Groups.new(used)
  count = rows[0].predictors.size
  predictors = List.filled_by(count, at => groups.demean(used.map(row => row.predictors[at])))
  (outcome, outcome_effects) = groups.demean(used.map(row => row.outcome))
  demeaned = List.filled_by(used.size, at => Row {
    ..used[at],
    predictors: predictors.map(each => each.0[at]),
    outcome: outcome[at],
  })

  expected = plain.regress(demeaned, List.filled_by(count, at => Term.predictor(at)))
  for at, residual in expected.residuals { expect fit.residuals[at].is_near(residual, 1e-8) }

  // against_plain.tests checks the small-sample correction, which is the same for every slope.
  var corrections = List<F64>()
  for at, line in expected.inverse {
    expect fit.slopes[at].estimate.is_near(expected.coefficients[at], 1e-10)
    pulls = List.filled_by(used.size, row => {
      List.filled_by(count, k => line[k] * demeaned[row].predictors[k]).sum()
        * expected.residuals[row]
    })

    error = fit.slopes[at].standard_error else panic("there are clusters to spare")
    corrections.push(error * error / plain_sweeps.variance(used, ways, pulls))
  }

  expect corrections.all(each => 1.0 < each < 1.3 and each.is_near(corrections[0], 1e-8))

  var effects = copy outcome_effects
  for at, slope in expected.coefficients {
    for group, effect in predictors[at].1 { effects[group] -= slope * effect }
  }

  for at in 0..rows[0].groups.size {
    for block in fit.effects("g{at}") {
      first = block.groups[0]
      for group in block.groups {
        number = groups.numbers[(at, group.key)]
        difference = effects[number] - effects[groups.numbers[(at, first.key)]]
        expect (group.effect - first.effect).is_near(difference, 1e-7)
        expect F64(group.row_count) == groups.sizes[number]
      }
    }
  }
}

test "slopes, residuals, errors and effects match" {
  set_time_limit(120s)
  expect_a_match(draw_rows(each(Shape.all), 2))
}

test "they match with many predictors" {
  set_time_limit(120s)
  expect_a_match(draw_rows(:skewed, each(7, 8, 17)))
}

test "they match with one, three and four ways of clustering" {
  set_time_limit(120s)
  expect_a_match(draw_rows(each(:skewed, :wages), each(2, 9)), ways: each(1, 3, 4))
}

test "groups that many links connect are all comparable" {
  fit = model_of_rows(draw_rows(each(:skewed, :line, :line_beside_customers), 1), ways: 2).fit()
  expect fit.sets.size == 1 and ["g0", "g1", "g2"].all(name => fit.effects(name).size == 1)
}

test "stores are comparable only within their region" {
  fit = model_of_rows(draw_rows(:regions, 1), ways: 2).fit()
  expect fit.effects("g1").map(block => block.groups.size).sorted() == [30, 30, 30, 30, 30]
}

// Rows and groups are taken 64, 512 or 8,192 at a time, so these counts end just around an edge.
test "they match at each edge of a batch of rows" {
  set_time_limit(120s)
  rows = draw_rows(:wages, 2)[..each(8191, 8192, 8193, 8194, 8256, 8703, 8704, 8705)]
  expect_a_match(rows, ways: 3)
}
