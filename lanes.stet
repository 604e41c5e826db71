// Eight variables side by side, one in each lane of a vector. Finding a row's groups costs more
// than the arithmetic does, so a pass over the rows takes about as long for eight variables as for
// one. No sweep mixes the lanes.

pub const width = 8

pub data Lanes { of: [F64; width] }

pub Lanes is vector

pub const zero = Lanes { of: [0.0; width] }

pub inline fn Lanes.new(value_in: fn(Int) -> F64) -> Lanes {
  var lanes = zero
  for lane in 0..width { lanes.of[lane] = value_in(lane) }
  lanes
}

pub inline fn Lanes.times(self, other: Lanes) -> Lanes { Lanes(lane => @of[lane] * other.of[lane]) }

// Adding them in pairs is quicker than in turn.
pub inline fn Lanes.sum(self) -> F64 {
  ((@of[0] + @of[4]) + (@of[2] + @of[6])) + ((@of[1] + @of[5]) + (@of[3] + @of[7]))
}

// In each lane, the larger of this number and the size of the other. A NaN in `other` is ignored.
pub inline fn Lanes.or_larger(self, other: Lanes) -> Lanes {
  Lanes(lane => if other.of[lane].abs() > @of[lane] { other.of[lane].abs() } else { @of[lane] })
}

// What to multiply a total by to get its mean, which is quicker than dividing each lane. An empty
// group's mean is 0.
pub inline fn share_of(size: F64) -> F64 {
  if size == 0.0 { 0.0 } else { 1.0 / size }
}

// The zeros are written out. A page that's read before it's written faults twice, and the second
// fault interrupts every core.
pub simd fn zeros(count: Size) -> List<Lanes> {
  claim result.size == count

  List.filled_by(count, _ => zero)
}

pub simd fn dot(a: [Lanes], b: [Lanes]) -> Lanes {
  require a.size == b.size

  var total = zero
  for at, each in a { total += each * b[at] }
  total
}

pub simd fn add(edit values: [Lanes], other: [Lanes]) {
  require values.size == other.size

  for at, each in other { values[at] += each }
}

pub simd fn add_multiple(edit values: [Lanes], factor: Lanes, other: [Lanes]) {
  require values.size == other.size

  for at, each in other { values[at] += factor * each }
}

pub simd fn scale(edit values: [Lanes], factor: Lanes) {
  for edit value in values { value *= factor }
}
