fn wide(high: F64, low: F64 = 0.0) -> Wide { Wide { high: Lanes(_ => high), low: Lanes(_ => low) } }

test "a sum keeps what an F64 would round away" {
  sum = wide(1.0).plus(wide(1e-30))
  expect sum == wide(1.0, 1e-30) and sum.plus(wide(-1.0)) == wide(1e-30)
}

test "so does a product" {
  small = 1.0.ldexp(-40)
  expect wide(1.0 + small).times(Lanes(_ => 1.0 - small)) == wide(1.0, -small * small)
  expect wide(1.0, small * small).times(zero + 4.0) == wide(4.0, 4.0 * small * small)
}

test "and a sum of the lanes" {
  lanes = Wide { high: Lanes { of: [1e30, 1.0, 2.0, 4.0, 8.0, -1e30, 16.0, 32.0] } }
  expect lanes.total() == wide(63.0)
}
