// A weighted regression in which every group has its own column, and nothing is rounded until the
// end. Its rows and weights have to be whole numbers. It calls nothing in the package.

import big { Integer }
import ./plain { Row, Term, value_of }

pub data Record { row: Row, weight: F64, count: Int }

// Each Integer is a numerator over `determinant`.
pub type Regression {
  pub readonly terms: List<Term>,  // Those that the earlier ones don't explain.
  determinant: Integer,
  inverse: List<List<Integer>>,  // Of X'WX, for those terms.
  coefficients: List<Integer>,
  residuals: List<Integer>,
}

pub fn regress(records: [Record], terms: [Term]) -> Regression {
  var matrix =
    terms.map(a => terms.map(b => total(records, row => value_of(a, row) * value_of(b, row))))
  var kept = List<Int>(), determinant = whole(1.0)
  for at in 0..terms.size {
    if matrix[at][at].is_zero() { continue }
    (matrix, determinant) = (pivoted(matrix, at, determinant), matrix[at][at])
    kept.push(at)
  }

  used = kept.map(at => terms[at])
  inverse = kept.map(a => kept.map(b => matrix[a][b]))
  moments = used.map(term => total(records, row => value_of(term, row) * row.outcome))
  coefficients = inverse.map(line => dot(line, moments))
  residuals = records.map(each => {
    whole(each.row.outcome).mul(determinant).sub(dot(coefficients, values_of(used, each.row)))
  })

  Regression { terms: used, determinant, inverse, coefficients, residuals }
}

// The sweep operator, on numerators over the last pivot. Its division is always exact (Bareiss).
fn pivoted(matrix: [List<Integer>], at: Int, last: Integer) -> List<List<Integer>> {
  List.filled_by(matrix.size, i => List.filled_by(matrix.size, j => match (i == at, j == at) {
    (true, true) => last
    (true, false) => matrix[at][j]
    (false, true) => matrix[i][at].neg()
    (false, false) => {
      above = matrix[i][j].mul(matrix[at][at]).sub(matrix[i][at].mul(matrix[at][j]))
      above.div_rounded(last, :half_even) else panic("a pivot isn't 0")
    }
  }))
}

// A term that was skipped has a coefficient of 0.
pub fn Regression.coefficient(self, term: Term) -> F64 {
  if @terms.find(term) is some(column) { ratio(@coefficients[column], @determinant) } else { 0.0 }
}

pub fn Regression.residual(self, at: Int) -> F64 { ratio(@residuals[at], @determinant) }

pub fn Regression.prediction(self, row: Row) -> F64 {
  ratio(dot(@coefficients, values_of(@terms, row)), @determinant)
}

// The variance of one coefficient, with no correction: a sum over each pair of related copies. With
// no ways of clustering, a copy is related only to itself.
pub fn Regression.variance(self, records: [Record], column: Int, ways: [Int]) -> F64 {
  influences = List.filled_by(records.size, at => {
    pull = dot(@inverse[column], values_of(@terms, records[at].row))
    pull.mul(whole(records[at].weight)).mul(@residuals[at])
  })

  var sum = whole(0.0)
  for a, one in records {
    var related = if ways.is_empty() { influences[a] } else { whole(0.0) }
    for b, other in records {
      if ways.any(way => one.row.clusters[way] == other.row.clusters[way]) {
        related = related.add(influences[b].mul_int(other.count))
      }
    }

    sum = sum.add(influences[a].mul_int(one.count).mul(related))
  }

  ratio(sum, @determinant.pow(4))
}

fn values_of(terms: [Term], row: Row) -> List<Integer> {
  terms.map(term => whole(value_of(term, row)))
}

fn total(records: [Record], value: fn(Row) -> F64) -> Integer {
  var sum = whole(0.0)
  for each in records {
    if value(each.row) != 0.0 {
      sum = sum.add(whole(value(each.row)).mul(whole(each.weight)).mul_int(each.count))
    }
  }

  sum
}

fn dot(a: [Integer], b: [Integer]) -> Integer {
  var sum = whole(0.0)
  for at, value in a { sum = sum.add(value.mul(b[at])) }
  sum
}

fn whole(value: F64) -> Integer {
  if value != value.round() { panic("it's a whole number") }
  Integer.from_float(value) else panic("it's finite")
}

fn ratio(above: Integer, below: Integer) -> F64 {
  above.divide_to_float(below) else panic("the answer fits an F64")
}
