// Numbers with about 32 digits, for sums in which a term that matters can be far smaller than the
// rounding of the others in an F64. precision.stet says when they're used.

import ./lanes { Lanes, zero }

// The number is `high + low`, and `high` is the nearest F64 to it.
pub data Wide { high: Lanes = zero, low: Lanes = zero }

// The exact sum (Knuth's two-sum).
inline fn Wide.sum(a: Lanes, b: Lanes) -> Wide {
  high = a + b
  added = high - a
  Wide { high, low: (a - (high - added)) + (b - added) }
}

pub inline fn Wide.plus(self, other: Wide) -> Wide {
  highs = Wide.sum(@high, other.high)
  Wide.sum(highs.high, highs.low + (@low + other.low))
}

pub inline fn Wide.times(self, factors: Lanes) -> Wide {
  high = @high * factors
  error = Lanes(lane => @high.of[lane].mul_add(factors.of[lane], -high.of[lane]))
  Wide.sum(high, error + @low * factors)
}

// Has the sum of all the lanes in each.
pub inline fn Wide.total(self) -> Wide {
  halves = @plus(@swapped(4))
  quarters = halves.plus(halves.swapped(2))
  quarters.plus(quarters.swapped(1))
}

inline fn Wide.swapped(self, distance: Int) -> Wide {
  Wide {
    high: Lanes(lane => @high.of[lane ^ distance]),
    low: Lanes(lane => @low.of[lane ^ distance]),
  }
}
