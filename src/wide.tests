fn whole(number: F64) -> i128 {
  upper = (number / F64(1 << 60)).to_int() else panic("it's under 2^123")
  lower = (number - F64(upper) * F64(1 << 60)).to_int() else panic("it's under 2^60")
  i128(upper) * (1 << 60) + lower
}

fn Wide.whole(self) -> i128 { whole(@high) + whole(@low) }

test "integers are held, added and subtracted exactly" (a: Int, b: Int) {
  expect Wide(a).whole() == a
  expect Wide(a).plus(Wide(b)).whole() == i128(a) + b
  expect Wide(a).minus(Wide(b)).whole() == i128(a) - b
}

test "a product is right to 31 digits" (a: Int, b: Int) {
  exact = i128(a / 4) * (b / 4)
  expect (Wide(a / 4).times(Wide(b / 4)).whole() - exact).abs() <= exact.abs() >> 103
}

test "a quotient is right to 30 digits" (a: Int, b: Int) {
  if b == 0 { return }
  expect Wide(a).over(Wide(b)).times(Wide(b)).minus(Wide(a)).high.abs() <= F64(a).abs() * 1e-30
}

test "a half that's worked out in thirds rounds as a half" {
  third = one.over(Wide(3))
  expect Wide(1_000_000).plus(third.over(Wide(2))).plus(third).minus(Wide(999_998)).high == 2.5
}
