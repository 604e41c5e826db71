test "the first number that isn't finite is found" (drawn: List<F64>) {
  numbers = drawn + List.filled(each(0, 20), 1.0)
  values = Values.read(numbers, number => number)
  expect values.first_not_finite(Weighting {})
    == numbers.find_where(number => not number.is_finite())
}

test "only the used rows set the scale and the bounds" {
  values = Values.read(
    [3.0, each(5.0, 1e300, -1e300, F64.nan(), F64.infinity()), -4.0, 12.0],
    number => number,
  )
  variable = values.scaled([0, 2, 3], [1])
  expect variable.exponent == 4 and variable.low == -0.25 and variable.high == 0.75
}

test "the scale is finite for the largest and smallest numbers" {
  values = Values.read([0.0, each(F64.max_value(), 5e-324)], number => number)
  variable = values.scaled([0, 1], [])
  expect variable.scale.is_finite() and 1e-16 < variable.high < 2.0
}
