// Numbers with about 32 digits, for masses that are very uneven. A light row's share of a group's
// total can be far smaller than the rounding of the heavy rows' shares in an F64.

import ./lanes { Lanes, zero }

// The number is `high + low`, and `high` is the nearest F64 to it.
pub data Wide { high: Lanes = zero, low: Lanes = zero }

// The exact sum (Knuth's two-sum).
inline fn Wide.sum(a: Lanes, b: Lanes) -> Wide {
  high = a + b
  added = high - a
  Wide { high, low: (a - (high - added)) + (b - added) }
}

pub inline fn Wide.plus(self, other: Wide) -> Wide {
  highs = Wide.sum(@high, other.high)
  Wide.sum(highs.high, highs.low + (@low + other.low))
}

pub inline fn Wide.times(self, factor: F64) -> Wide {
  high = @high * factor
  Wide.sum(high, Lanes(lane => @high.of[lane].mul_add(factor, -high.of[lane])) + @low * factor)
}

// Has one lane's number in every lane.
pub inline fn Wide.only(self, lane: Int) -> Wide {
  Wide { high: Lanes(_ => @high.of[lane]), low: Lanes(_ => @low.of[lane]) }
}
