// The textbook way, in which every group has its own column. It calls nothing in the package.

pub data Row { groups: List<Int>, predictors: List<F64>, clusters: [Int; 4], outcome: F64 }

// Removes one lone row at a time.
pub fn informative_rows(rows: [Row]) -> List<Size> {
  var left = List.filled_by(rows.size, row => Size(row))
  while left.find_where(row => is_alone(rows[row], left.map(other => rows[other]))) is some(at) {
    _ = left.remove(at)
  }

  left
}

fn is_alone(row: Row, rows: [Row]) -> Bool {
  for at, group in row.groups {
    if rows.count(other => other.groups[at] == group) == 1 { return true }
  }

  false
}

// Whether a chain of shared groups leads from one row to another.
pub fn are_connected(rows: [Row], from: Int, to: Int) -> Bool {
  var reached: List<Int> = [from], done = 0
  while done < reached.size {
    groups = rows[reached[done]].groups
    for other, row in rows {
      for at, group in groups {
        if row.groups[at] == group { _ = reached.push_unique(other) }
      }
    }

    done += 1
  }

  reached.has(to)
}

// A column is a group's, by its grouping and key, or a predictor's.
pub type Term = group(Int, Int) | predictor(Int)

pub fn value_of(term: Term, row: Row) -> F64 {
  match term {
    :group(at, key) => if row.groups[at] == key { 1.0 } else { 0.0 }
    :predictor(at) => row.predictors[at]
  }
}

pub fn group_terms(rows: [Row], groupings: [Int]) -> List<Term> {
  var terms = List<Term>()
  for at in groupings {
    for row in rows { _ = terms.push_unique(:group(at, row.groups[at])) }
  }

  terms
}

pub data Regression {
  terms: List<Term>,         // Those that the earlier ones don't explain.
  inverse: List<List<F64>>,  // Of X'X, for those terms.
  coefficients: List<F64>,
  residuals: List<F64>,
}

// Inverts X'X by the sweep operator, and skips each column whose pivot has vanished.
pub fn regress(rows: [Row], terms: [Term]) -> Regression {
  var matrix =
    terms.map(a => terms.map(b => total(rows, row => value_of(a, row) * value_of(b, row))))
  var kept = List<Int>()
  for at in 0..terms.size {
    if matrix[at][at] > 1e-7 {
      matrix = pivoted(matrix, at)
      kept.push(at)
    }
  }

  inverse = kept.map(a => kept.map(b => matrix[a][b]))
  moments = kept.map(at => total(rows, row => value_of(terms[at], row) * row.outcome))
  coefficients = inverse.map(line => dot(line, moments))
  residuals =
    rows.map(row => row.outcome - dot(coefficients, kept.map(at => value_of(terms[at], row))))
  Regression { terms: kept.map(at => terms[at]), inverse, coefficients, residuals }
}

fn pivoted(matrix: [List<F64>], at: Int) -> List<List<F64>> {
  pivot = matrix[at][at]
  List.filled_by(matrix.size, i => List.filled_by(matrix.size, j => match (i == at, j == at) {
    (true, true) => 1.0 / pivot
    (true, false) => matrix[at][j] / pivot
    (false, true) => -matrix[i][at] / pivot
    (false, false) => matrix[i][j] - matrix[i][at] * matrix[at][j] / pivot
  }))
}

// The variance of one coefficient, with no correction: a sum over each pair of related rows.
pub fn Regression.variance(
  self,
  rows: [Row],
  column: Int,
  are_related: fn(Int, Int) -> Bool,
) -> F64 {
  pulls = List.filled_by(rows.size, at => {
    dot(@inverse[column], @terms.map(term => value_of(term, rows[at]))) * @residuals[at]
  })

  var sum = 0.0
  for a, first in pulls {
    for b, second in pulls {
      if are_related(a, b) { sum += first * second }
    }
  }

  sum
}

// A term that was skipped has a coefficient of 0.
pub fn Regression.coefficient(self, term: Term) -> F64 {
  if @terms.find(term) is some(column) { @coefficients[column] } else { 0.0 }
}

// The data fixes the difference between two groups exactly if it already predicts what would happen
// to a row that moved from one to the other, so that such a row adds nothing to the rank.
pub fn is_estimable(rows: [Row], groupings: [Int], grouping: Int, a: Int, b: Int) -> Bool {
  var moved = rows.first_where(row => row.groups[grouping] == a) else panic("the group has a row")
  moved.groups[grouping] = b
  rank(rows + [moved], groupings) == rank(rows, groupings)
}

// How many of the groups' columns the others don't explain.
pub fn rank(rows: [Row], groupings: [Int]) -> Int {
  regress(rows, group_terms(rows, groupings)).terms.size
}

// The count that README.md describes, by trying every order: each grouping adds what it would add
// to the best single one before it.
pub fn counted_effects(rows: [Row], groupings: [Int]) -> Int {
  if groupings.size <= 2 { return rank(rows, groupings) }
  counts = groupings.flat_map(last => {
    others = groupings.filter(other => other != last)
    before = counted_effects(rows, others)
    others.map(other => before + rank(rows, [other, last]) - rank(rows, [other]))
  })

  counts.min() else panic("there are groupings")
}

pub fn is_inside_clusters(rows: [Row], grouping: Int, way: Int) -> Bool {
  rows.all(
    a => rows.all(
      b => a.groups[grouping] != b.groups[grouping] or a.clusters[way] == b.clusters[way]
    )
  )
}

fn total(rows: [Row], value: fn(Row) -> F64) -> F64 {
  var sum = 0.0
  for row in rows { sum += value(row) }
  sum
}

fn dot(a: [F64], b: [F64]) -> F64 {
  var sum = 0.0
  for at, value in a { sum += value * b[at] }
  sum
}
