// The outcome and the predictors, as they're read from the records.

import ./memory
import ./weighting { Weighting }

// A number for each row. The bounds only mean something if the numbers are all finite.
pub type Values { pub readonly all: List<F64>, low: F64, high: F64, are_finite: Bool }

pub fn Values.read<Record: Any>(records: [Record], value_of: fn(Record) -> F64) -> Values {
  claim result.all.size == records.size
  claim every row, record in records { identical(result.all[row], value_of(record)) }

  all = memory.read_each(records, 0.0, value_of)
  (low, high) = bounds_of(all)
  Values { all, low, high, are_finite: low.is_finite() and high.is_finite() }
}

// Both are NaN if any value isn't finite.
pub simd fn bounds_of(values: [F64]) -> (F64, F64) {
  var lows = [F64.infinity(); 16], highs = [-F64.infinity(); 16], flaws = [0.0; 16]
  whole = values.size / 16 * 16
  for start in 0..whole by 16 {
    chunk = values[start..start + 16]
    for at in 0..16 {
      lows[at] = if chunk[at] < lows[at] { chunk[at] } else { lows[at] }
      highs[at] = if chunk[at] > highs[at] { chunk[at] } else { highs[at] }
      flaws[at] += chunk[at] * 0.0
    }
  }

  var low = lows.min() else 0.0, high = highs.max() else 0.0, flaw = flaws.sum()
  for value in values[whole..] {
    (low, high, flaw) = (min(low, value), max(high, value), flaw + value * 0.0)
  }

  (low + flaw, high + flaw)
}

// A row with a weight or count of 0 may hold anything.
pub fn Values.first_not_finite(self, weighting: Weighting) -> Size? {
  if @are_finite { return none }
  for row, value in @all {
    if not (value.is_finite() or weighting.is_zero(row)) { return row }
  }

  none
}

// Only such a number is ever called too large. Ratios alone can't tell 0, 1 and 2e15 from 0, 0.2
// and some rounding dust.
pub fn is_huge(value: F64) -> Bool { value.abs() > 1e6 }

// This includes the rows that aren't used.
pub fn Values.has_huge(self) -> Bool { not @are_finite or is_huge(@low) or is_huge(@high) }

pub spec fn Values.is_beyond_a_million(self, row: Int) -> Bool {
  @all.get(row) is some(value) and (value < -1_000_000.0 or value > 1_000_000.0)
}

// The variable is `scale` times `values`, which has a number for each row, used or not. In the used
// rows it's between `low` and `high`, and small enough to square. Nobody needs what's left of it,
// once that has a norm of `negligible`.
pub data Variable {
  values: [F64],
  scale: F64,
  exponent: Int = 0,  // `scale` is 2^-exponent.
  low: F64,
  high: F64,
  negligible: F64 = 0.0,
  accuracy: Accuracy = :ordinary,
}

// How small a variable's group means have to get.
pub type Accuracy =
  | ordinary        // Tiny beside the largest number that's left.
  | to_detail(F64)  // Also tiny beside differences of this size, however large the other numbers.
  | every_digit     // As small as wide numbers can make them.

// The same accuracy, for numbers that are multiplied by `scale`.
pub fn Accuracy.scaled(self, scale: F64) -> Accuracy {
  if self is :to_detail(detail) { :to_detail(detail * scale) } else { self }
}

// Numbers that are far from zero are moved to it by this much, which leaves more digits for their
// effects.
pub fn Variable.center(self) -> F64 { 0.0.clamp(@low, @high) }

// Scales the used rows by 2^-exponent, so that they're below 2 in size. That keeps their squares in
// range whatever the units are.
pub fn Values.scaled(self, used: [Size], removed: [Size]) -> Variable {
  from self

  var low = @low, high = @high
  if not @are_finite or removed.any(row => @all[row] == low or @all[row] == high) {
    (low, high) = (@all[used[0]], @all[used[0]])
    for row in used {
      if not (low <= @all[row] <= high) {
        (low, high) = (min(low, @all[row]), max(high, @all[row]))
      }
    }
  }

  // Both 2^exponent and its inverse have to be F64s.
  exponent = max(low.abs(), high.abs()).frexp().1.clamp(-1022, 1023)
  scale = 1.0.ldexp(-exponent)
  Variable { values: @all, scale, exponent, low: low * scale, high: high * scale }
}

// A difference that's within this share of a number can't be told from that number's rounding.
pub const own_rounding = 1e-13
