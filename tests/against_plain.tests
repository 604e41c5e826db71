// Compares the package with the plain version, on small random data sets.

import math
import random
import within { Group, Model }
import ../testing/numbered { add_groupings, add_predictors }
import ./plain { Row, Term, counted_effects, is_inside_clusters }

// Sparse enough that lone rows, disconnected sets and confounded groups are all common.
fn draw_rows(seed: Int) -> List<Row> {
  var rng = random.new(seed)
  spans = List.filled_by(rng.between(1, 4), _ => rng.between(1, 4))
  islands = rng.between(1, 3)
  is_nested = rng.chance(0.3)
  List.filled_by(rng.below(45), _ => {
    island = rng.below(islands)
    var groups = spans.map(span => 10 * island + rng.below(span))
    if is_nested { groups[0] = groups[groups.size - 1] / 2 }

    free_number = rng.below(9)
    free = F64(free_number)
    by_groups = F64(groups[0] % 3 - groups[groups.size - 1] % 4)
    predictors: List<F64> = [by_groups, free, F64(rng.below(3)) + free, 2.0 * free - by_groups]
    clusters = [groups[0], rng.below(5), rng.below(7), (groups[0] + free_number) % 8]
    Row { groups, predictors, clusters, outcome: free + by_groups + rng.normal() }
  })
}

// There may be no rows.
fn model_of(rows: [Row]) -> Model<Row, Int> {
  var model = Model<Row, Int>.new(rows, row => row.outcome)
  add_predictors(edit model, 4, (row, at) => row.predictors[at])
  add_groupings(edit model, groupings_of(rows).size, (row, at) => row.groups[at])
  model
}

fn groupings_of(rows: [Row]) -> List<Int> {
  List.filled_by(rows.first()?.groups.size else 1, at => at)
}

fn regress(rows: [Row]) -> plain.Regression {
  predictors = List.filled_by(4, at => Term.predictor(at))
  plain.regress(rows, plain.group_terms(rows, groupings_of(rows)) + predictors)
}

test "rows, slopes and residuals match" {
  rows = draw_rows(each(0..300))
  informative = plain.informative_rows(rows)
  if informative.is_empty() {
    expect model_of(rows).fit() fails :no_rows_left
    return
  }

  fit = model_of(rows).fit()
  expect fit.used_rows == informative
  expect (fit.used_rows + fit.removed_rows).sorted() == List.filled_by(rows.size, row => Size(row))

  used = informative.map(row => rows[row])
  expected = regress(used)
  for at, residual in expected.residuals { expect fit.residuals[at].is_near(residual, 1e-8) }
  expect fit.slopes.size + fit.dropped.size == 4
  for at in 0..4 {
    if expected.terms.find(:predictor(at)) is some(column) {
      expect (try fit.slope("x{at}")).estimate.is_near(expected.coefficients[column], 1e-8)
    } else {
      alone = plain.regress(used, plain.group_terms(used, groupings_of(used)) + [:predictor(at)])
      reason = (try fit.dropped.first_where(each => each.name == "x{at}")).reason
      expect (reason is :explained_by_predictors) == alone.terms.has(:predictor(at))
    }
  }
}

test "connected sets match" {
  rows = draw_rows(each(0..300))
  fit = model_of(rows).fit() catch :no_rows_left { return }
  used = fit.used_rows.map(row => rows[row])
  expect fit.sets.flat_map(set => set.rows).sorted() == fit.used_rows
  for set in fit.sets {
    first = try fit.used_rows.find(set.rows[0])
    for at, row in fit.used_rows {
      expect set.rows.has(row)
        == (groupings_of(rows).size == 1 or plain.are_connected(used, first, at))
    }

    terms = plain.group_terms(set.rows.map(row => rows[row]), groupings_of(rows))
    expect set.groups.size == terms.size
    for term in terms {
      expect term is :group(at, key) and set.groups.has(Group { grouping: "g{at}", key })
    }
  }
}

test "standard errors match, with up to four ways of clustering" {
  rows = draw_rows(each(0..100))
  ways = List.filled_by(each(0..=4), way => way)
  var model = model_of(rows)
  for way in ways { model.cluster_by(row => row.clusters[way]) }
  fit = model.fit() catch :no_rows_left { return }

  used = fit.used_rows.map(row => rows[row])
  groupings = groupings_of(used)
  effects = counted_effects(used, groupings)
  expect effects >= plain.rank(used, groupings)

  clusters = ways.map(way => Set.of(used.map(row => row.clusters[way])).size).min() else used.size
  spare = used.size - fit.slopes.size - effects
  if spare <= 0 or clusters == 1 {
    expect fit.degrees_of_freedom == 0 and fit.slopes.all(slope => slope.standard_error is none)
    return
  }

  expect fit.degrees_of_freedom == if ways.is_empty() { spare } else { clusters - 1 }
  crossing = groupings.filter(at => not ways.any(way => is_inside_clusters(used, at, way)))
  parameters = fit.slopes.size + max(1, min(effects, counted_effects(used, crossing)))
  correction = F64(clusters * (used.size - 1)) / F64((clusters - 1) * (used.size - parameters))
  expected = regress(used)
  for column, term in expected.terms {
    :predictor(at) = term else continue
    variance = expected.variance(used, column, (a, b) => {
      a == b or ways.any(way => used[a].clusters[way] == used[b].clusters[way])
    })

    error = (try fit.slope("x{at}")).standard_error
    if variance < 1e-12 {
      expect error is none
    } else {
      expect (try error).is_near((correction * variance).sqrt(), 1e-8)
    }
  }
}

// Every outcome has noise in it, so no slope is certain, however few rows it rests on.
test "a rare predictor has a standard error exactly if the sandwich doesn't come to nothing" {
  seed = each(0..600)
  is_clustered = each(false, true)
  var rng = random.new(seed), rows = draw_rows(seed)
  for edit row in rows {
    row.predictors = [F64(row.groups[0] % 3) + F64(Int(rng.chance(0.05))), 0.0, 0.0, 0.0]
  }

  var model = model_of(rows)
  if is_clustered { model.cluster_by(row => row.clusters[1]) }
  fit = model.fit() catch :no_rows_left { return }
  slope = fit.slope("x0") else return
  if fit.degrees_of_freedom == 0 { return }

  used = fit.used_rows.map(row => rows[row])
  expected = regress(used)
  variance = expected.variance(used, expected.terms.size - 1, (a, b) => {
    a == b or (is_clustered and used[a].clusters[1] == used[b].clusters[1])
  })

  expect (slope.standard_error is none) == (variance < 1e-12)
}

test "exactly the differences that the data fixes are given, and they match" {
  rows = draw_rows(each(0..150))
  fit = model_of(rows).fit() catch :no_rows_left { return }
  used = fit.used_rows.map(row => rows[row])
  groupings = groupings_of(used)
  expected = regress(used)
  for at in groupings {
    name = "g{at}"
    blocks = fit.effects(name)
    keys = Set.of(used.map(row => row.groups[at])).keys()
    expect blocks.flat_map(block => block.groups.map(group => group.key)).sorted() == keys.sorted()
    for block in blocks {
      expect math.sum_of(block.groups, group => F64(group.row_count) * group.effect).abs() < 1e-8

      a = block.groups[0]
      row_of_a = try used.find_where(row => row.groups[at] == a.key)
      expect fit.sets[block.set].rows.has(fit.used_rows[row_of_a])
      for key in keys {
        listed = block.groups.first_where(group => group.key == key)
        expect (listed is not none) == plain.is_estimable(used, groupings, at, a.key, key)
        if listed is some(b) {
          difference =
            expected.coefficient(:group(at, a.key)) - expected.coefficient(:group(at, key))
          expect fit.compare(name, a.key, key).is_near(difference, 1e-8)
          expect (a.effect - b.effect).is_near(difference, 1e-8)
        } else if plain.are_connected(
          used,
          row_of_a,
          try used.find_where(row => row.groups[at] == key),
        ) {
          expect fit.compare(name, a.key, key) fails :confounded
        } else {
          expect fit.compare(name, a.key, key) fails :disconnected
        }
      }
    }
  }
}
