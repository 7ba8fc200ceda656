fn whole(number: F64) -> i128 {
  upper = (number / F64(1 << 60)).to_int() else panic("it's under 2^123")
  lower = (number - F64(upper) * F64(1 << 60)).to_int() else panic("it's under 2^60")
  i128(upper) * (1 << 60) + lower
}

fn Wide.whole(self) -> i128 { whole(@high) + whole(@low) }

test "integers are held, added and subtracted exactly" (a: Int, b: Int) {
  expect Wide(a).whole() == a
  expect Wide(a).plus(Wide(b)).whole() == i128(a) + b
  expect Wide(a).minus(Wide(b)).whole() == i128(a) - b
}

test "a product is right to 31 digits" (a: Int, b: Int) {
  exact = i128(a / 4) * (b / 4)
  expect (Wide(a / 4).times(Wide(b / 4)).whole() - exact).abs() <= exact.abs() >> 103
}

test "a quotient is right to 30 digits" (a: Int, b: Int) {
  if b == 0 { return }
  expect Wide(a).over(Wide(b)).times(Wide(b)).minus(Wide(a)).high.abs() <= F64(a).abs() * 1e-30
}

test "a root is right to the last digit of an Int" (number: Int) {
  root = Wide(number / 2)
  expect root.times(root).sqrt().rounded() == (number / 2).abs()
}

test "a quotient rounds to the nearest, with halves away from zero" (number: Int, divisor: u16) {
  if divisor == 0 { return }
  expect Wide(number / 2).over(Wide(divisor)).rounded()
    == (number / 2).mul_div(1, divisor, :half_up)
}

test "a half that's worked out in thirds rounds as a half" {
  (third, start) = (one.over(Wide(3)), Wide(10.pow(each(0..19))))
  half = start.plus(third.over(Wide(2))).plus(third).minus(start)
  expect half.rounded() == 1 and zero.minus(half).rounded() == -1
}
