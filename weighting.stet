// The records' weights and counts, as they were given.

// Sums up to this are exact in an F64.
const most_observations = 1_000_000_000_000_000

// Weights may be a billion to one, and this leaves room for their rounding. With the largest counts
// as well, that's as uneven as wide numbers can fit.
const most_uneven = 2e9

// Each list has an item for each record. If one wasn't given, its items are all 1.
pub data Weighting { weights: List<F64>? = none, counts: List<Int>? = none }

pub fn Weighting.is_given(self) -> Bool { @weights is not none or @counts is not none }

pub inline fn Weighting.weight(self, row: Int) -> F64 { @weights?.get(row) else 1.0 }
pub inline fn Weighting.count(self, row: Int) -> Int { @counts?.get(row) else 1 }

// Such a record is as if it weren't there.
pub inline fn Weighting.is_zero(self, row: Int) -> Bool { @weight(row) == 0.0 or @count(row) == 0 }

pub fn Weighting.zero_rows(self, row_count: Size) -> List<Size> {
  claim every row in result { row < row_count and @is_zero(row) }
  claim every row in 0..row_count {
    if @is_zero(row) { result.has(row) }
  }

  var rows = List<Size>()
  if not @is_given() { return rows }
  for row in 0..row_count {
    if @is_zero(row) { rows.push(row) }
  }

  rows
}

// Returns the sum of these rows' counts, or none if that's too many.
pub fn Weighting.count_all(self, rows: [Size]) -> Size? {
  claim if result is some(total) {
    total == rows.sum(row => @count(row)) and total <= most_observations
  }

  if @counts is none { return rows.size }
  var total: Size = 0
  for at, row in rows {
    invariant total == rows[..at].sum(each => @count(each))

    if @count(row) > most_observations - total { return none }
    total += @count(row)
  }

  total
}

// If these rows' weights are too uneven, returns the first of the lightest.
pub fn Weighting.too_light_row(self, rows: [Size]) -> Size? {
  claim if result is some(row) {
    rows.has(row) and any other in rows { @weight(other) / @weight(row) > most_uneven }
  }

  if @weights is none { return none }
  lightest = try rows.min_by(row => @weight(row))
  heaviest = try rows.max_by(row => @weight(row))
  if @weight(heaviest) / @weight(lightest) > most_uneven { lightest } else { none }
}
