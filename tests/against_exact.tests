// Compares weighted fits with exact arithmetic, and counts with their copies, on small random data.

import random
import within { Fit }
import ../testing/numbered { predict }
import ./exact { Record }
import ./plain { Row, Term, counted_effects, is_inside_clusters }
import ./plain_shifts { Shifts }
import ./row_models { model_of_records }

// Which rows are heavy. With `islands`, only the rows that link two islands are light.
type Pattern = most | few | all_sizes | islands

// The predictors are one that's free, one that the groups explain but for the light rows, one that
// the first explains but for the light rows, and one that the others explain.
fn draw_records(seed: Int, most_weight: F64, most_count: F64) -> List<Record> {
  var rng = random.new(seed)
  spans = List.filled_by(rng.between(1, 4), _ => rng.between(1, 3 + seed % 3))
  pattern = rng.choice(Pattern.all) else panic("there are patterns")
  List.filled_by(rng.between(8, 40 + 20 * (seed % 3)), _ => {
    (island, is_link) = (rng.below(2), rng.chance(0.1))
    var groups = spans.map(span => 10 * island + rng.below(span))
    if is_link { groups[0] = 10 * (1 - island) + rng.below(spans[0]) }
    power = match pattern {
      :most => F64(Int(rng.chance(0.8)))
      :few => F64(Int(rng.chance(0.2)))
      :all_sizes => rng.float()
      :islands => F64(Int(not is_link))
    }

    (free, by_groups) = (F64(rng.below(9)), F64(groups.sum(group => group % 7)))
    span = if power < 0.3 { 5 } else { 1 }
    (a, b) = (F64(rng.below(span)), F64(rng.below(span)))
    row = Row {
      groups,
      predictors: [free, by_groups + a, 3.0 * free + b, 2.0 * b - a - free],
      clusters: [rng.below(5), groups[0], 0, 0],
      outcome: free + by_groups + F64(rng.below(7)),
    }

    weight = (most_weight.pow(power) / (1.0 + rng.float())).ceil()
    count = (most_count.pow(power) / (1.0 + rng.float())).ceil()
    Record { row, weight, count: count.to_int() else panic("it's under 10^15") }
  })
}

fn fit_of(records: [Record], ways: [Int], has_counts: Bool = true) -> Fit<Int> {
  var model = model_of_records(records, ways)
  model.weight_by(each => each.weight)
  if has_counts { model.count_by(each => each.count) }
  model.fit()
}

fn groupings_of(records: [Record]) -> List<Int> {
  List.filled_by(records[0].row.groups.size, at => at)
}

fn is_close(found: F64, expected: F64, tolerance: F64 = 1e-9) -> Bool {
  found.is_near(expected, tolerance * (1.0 + expected.abs()))
}

fn expect_exact_answers(records: [Record], ways: [Int], tolerance: F64 = 1e-9) {
  fit = fit_of(records, ways) catch :no_rows_left { return }
  used = fit.used_rows.map(row => records[row])
  groupings = groupings_of(records)
  terms = plain.group_terms(used.map(each => each.row), groupings)
  expected = exact.regress(used, terms + List.filled_by(4, at => Term.predictor(at)))
  for at, residual in fit.residuals { expect is_close(residual, expected.residual(at), tolerance) }
  for at in groupings {
    for block in fit.effects("g{at}") {
      first = block.groups[0].key
      for group in block.groups {
        difference =
          expected.coefficient(:group(at, group.key)) - expected.coefficient(:group(at, first))
        expect is_close(fit.compare("g{at}", group.key, first), difference, tolerance)
      }
    }
  }

  expect_exact_predictions(fit, used.map(each => each.row), expected, tolerance)
  expect fit.slopes.size == expected.terms.count(term => term is :predictor(_))
  (freedom, correction) = correction_of(used, ways, fit.slopes.size)
  expect fit.degrees_of_freedom == freedom
  for column, term in expected.terms {
    :predictor(at) = term else continue
    slope = fit.slope("x{at}") else panic("it isn't explained")
    expect is_close(slope.estimate, expected.coefficient(term), tolerance)

    (variance, unrelated) =
      (expected.variance(used, column, ways), expected.variance(used, column, []))
    if slope.standard_error is some(error) {
      expected_error = (correction * variance).sqrt()
      expect is_close(error, expected_error, tolerance)
      if tolerance <= 1e-9 { expect error.is_near(expected_error, 1e-12 + 1e-6 * error) }
    } else {
      expect fit.degrees_of_freedom == 0 or variance <= 1e-12 * unrelated or unrelated < 1e-16
    }
  }
}

// Tries each used row, and as many that mix their keys and have values beyond theirs.
fn expect_exact_predictions(
  fit: Fit<Int>,
  used: [Row],
  expected: exact.Regression,
  tolerance: F64,
) {
  shifts = Shifts.new(used.map(row => row.groups))
  var rng = random.new(used.size)
  for own in used {
    mixed = Row {
      ..own,
      groups: List.filled_by(own.groups.size, at => used[rng.below(used.size)].groups[at]),
      predictors: own.predictors.map(_ => F64(rng.between(-40, 40))),
    }

    for row in [own, mixed] {
      if shifts.leave_alone(row.groups) {
        expect is_close(
          predict(fit, row.groups, row.predictors),
          expected.prediction(row),
          tolerance,
        )
      } else {
        expect predict(fit, row.groups, row.predictors) fails :disconnected | :confounded
      }
    }
  }
}

// The degrees of freedom and the small-sample correction that README.md gives.
fn correction_of(used: [Record], ways: [Int], slope_count: Int) -> (Int, F64) {
  (rows, groupings) = (used.map(each => each.row), groupings_of(used))
  (count, effects) = (used.sum(each => each.count), counted_effects(rows, groupings))
  clusters = ways.map(way => Set.of(rows.map(row => row.clusters[way])).size).min() else count
  spare = count - slope_count - effects
  if spare <= 0 or clusters == 1 { return (0, 0.0) }

  crossing = groupings.filter(at => not ways.any(way => is_inside_clusters(rows, at, way)))
  parameters = slope_count + max(1, min(effects, counted_effects(rows, crossing)))
  (
    if ways.is_empty() { spare } else { clusters - 1 },
    F64(clusters) / F64(clusters - 1) * F64(count - 1) / F64(count - parameters),
  )
}

test "the answers are exact, with weights and counts of up to 1,000" {
  set_time_limit(120s)
  seed = each(0..60)
  (most_weight, most_count) = each((1e3, 1.0), (1.0, 1e3), (30.0, 30.0))
  expect_exact_answers(draw_records(seed, most_weight, most_count), [0, 1][..seed % 3])
}

test "they're exact with weights of up to a billion, or counts in the trillions" {
  set_time_limit(120s)
  seed = each(0..100)
  (most_weight, most_count) = each((1e4, 1.0), (1e9, 1.0), (1.0, 1e13), (1e9, 1e6))
  expect_exact_answers(draw_records(seed, most_weight, most_count), [0, 1][..seed % 3])
}

// In the last four, a predictor has to be cleared more than once, or it gets a slope of 1e20.
test "with both of those at once, four digits are left" {
  set_time_limit(120s)
  seed = each(0..54)
  records = draw_records(if seed < 50 { seed } else { [315, 379, 451, 488][seed - 50] }, 1e9, 1e13)
  expect_exact_answers(records, [], tolerance: 1e-4)
}

// Every number that a fit gives, but for those that are about single records.
fn answers_of(fit: Fit<Int>, groupings: [Int]) -> (Text, List<F64>) {
  var names = "{fit.dropped} {fit.degrees_of_freedom} {fit.observation_count}"

  // Rounding decides whether a perfect fit has errors of 0 or none.
  missing = if fit.residuals.all(residual => is_close(residual, 0.0)) { 0.0 } else { -1.0 }
  var numbers = fit.slopes.flat_map(slope => [slope.estimate, slope.standard_error else missing])
  for set in fit.sets {
    names.add(" {set.groups}")
    numbers.push(set.baseline)
  }

  for at in groupings {
    for block in fit.effects("g{at}") {
      names.add(" {block.set} {block.groups.map(group => group.key)}")
      for group in block.groups { numbers.extend([group.effect, group.total_weight]) }
    }
  }

  (names, numbers)
}

// Each record has a weight or count of 0 by chance, and then its numbers are junk.
fn with_zeros(records: [Record], seed: Int) -> List<Record> {
  var rng = random.new(seed)
  records.map(each => {
    if not rng.chance(0.3) { return each }
    junk = rng.choice([F64.nan(), -F64.infinity(), 1e300]) else panic("there's junk")
    row = Row { ..each.row, predictors: List.filled(4, junk), outcome: junk }
    if rng.chance(0.5) {
      Record { row, weight: 0.0, count: Int.max_value() }
    } else {
      Record { row, weight: 1e-300, count: 0 }
    }
  })
}

test "a count gives what its copies would, and a record with a 0 has no bearing" {
  seed = each(0..300)
  (records, ways) = (with_zeros(draw_records(seed, 100.0, 4.0), seed), [0, 1][..seed % 3])
  var copies = List<Record>(), sources = List<Size>()
  for row, record in records {
    if record.weight == 0.0 { continue }
    copies.grow_by(record.count, record)
    sources.grow_by(record.count, row)
  }

  (fit, expected) = (fit_of(records, ways), fit_of(copies, ways, has_counts: false))
  expect fit.used_rows == Set.of(expected.used_rows.map(row => sources[row])).keys()
  for at, row in expected.used_rows {
    expect is_close(fit.residuals[try fit.used_rows.find(sources[row])], expected.residuals[at])
  }

  (names, numbers) = answers_of(fit, groupings_of(records))
  (expected_names, expected_numbers) = answers_of(expected, groupings_of(records))
  expect names == expected_names and numbers.size == expected_numbers.size
  for at, number in numbers { expect is_close(number, expected_numbers[at]) }
}
