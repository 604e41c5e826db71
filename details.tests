import random
import ./tests/samples { Sample, labeled }

fn detail_in(values: [F64], grouping_count: Size = 2) -> F64? {
  labels = [labeled(values.size, row => row / 10), labeled(values.size, row => row / 50)]
  sample = Sample.new(labels[..grouping_count])
  (low, high) = (try values.min(), try values.max())
  detail_of(Variable { values, scale: 1.0, low, high }, sample.layout())
}

test "ordinary outcomes have no detail, whatever their units" {
  var rng = random.new(each(0..20))
  (unit, count) = (each(1e-100, 1.0, 1e100), each(20, 2_000))
  expect detail_in(List.filled_by(count, _ => unit * (1e6 + rng.normal()))) is none
  expect detail_in(List.filled_by(count, _ => unit * F64(Int(rng.chance(0.1))))) is none
}

test "differences are detail once the range is over 1,024 times their size" {
  code = each(1_023.0, 1_025.0)
  values = List.filled_by(1_000, row => if row >= 950 { code } else { F64(row % 2) })
  expect detail_in(values) == if code > 1_024.0 { F64(1.0) } else { none }
  expect detail_in(values, grouping_count: 1) is none
}

test "a sample of the rows shows it, even if nearly all of them are far larger" {
  var rng = random.new(1)
  values =
    List.filled_by(300_000, row => if row < 3_000 { F64(row % 2) } else { 1e6 * rng.float() })
  unit = each(1.0, 1.0.ldexp(-20))
  expect 50.0 < (try detail_in(values.map(value => unit * value))) / unit < 200.0
}

test "beside large outcomes, no ordinary rows are missed, wherever they lie" {
  var rng = random.new(1)
  (first, size) = (each(0, 100, 299_900), each(2e3, 1e10))
  values = List.filled_by(300_000, row => {
    if first <= row < first + 100 { 1e-4 * F64(row % 2) } else { size * rng.float() }
  })

  expect (try detail_in(values)) < 1.0
}
