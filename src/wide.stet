// Numbers with about 31 digits, each kept as the sum of two floats.
//
// A leg of 1 m on a loop of 1,000 km takes a millionth of the loop's error, and the check has to
// work back from that share. A float alone would have too few digits left.

// `high` is the float that's nearest to the sum.
pub type Wide { pub readonly high: F64, low: F64 }

pub const zero = Wide { high: 0.0, low: 0.0 }
pub const one = Wide { high: 1.0, low: 0.0 }

// This is exact.
pub fn Wide.new(number: Int) -> Wide {
  low_bits = number.floor_mod(1 << 32)
  sum_of(F64(number - low_bits), F64(low_bits))
}

// This is exact unless `small` is the larger.
inline fn sum_of(large: F64, small: F64) -> Wide {
  high = large + small
  Wide { high, low: small - (high - large) }
}

// The error is in the 32nd digit of the larger of the two, even if they cancel.
pub inline fn Wide.plus(self, other: Wide) -> Wide {
  high = @high + other.high
  from_other = high - @high
  lost = (@high - (high - from_other)) + (other.high - from_other)
  sum_of(high, lost + (@low + other.low))
}

pub inline fn Wide.minus(self, other: Wide) -> Wide {
  @plus(Wide { high: -other.high, low: -other.low })
}

pub inline fn Wide.times(self, other: Wide) -> Wide {
  high = @high * other.high
  lost = @high.mul_add(other.high, -high)
  sum_of(high, lost + (@high * other.low + @low * other.high))
}

pub inline fn Wide.over(self, divisor: Wide) -> Wide {
  high = @high / divisor.high
  rest = @minus(divisor.times(Wide { high, low: 0.0 }))
  sum_of(high, rest.high / divisor.high)
}

pub inline fn Wide.sqrt(self) -> Wide {
  if @high == 0.0 { return zero }
  root = Wide { high: @high.sqrt(), low: 0.0 }
  sum_of(root.high, @minus(root.times(root)).high / (2.0 * root.high))
}

// Rounds halves away from zero. Within a billionth of one counts as a half, so that the last digits
// of the working don't decide how an exact half prints.
pub inline fn Wide.rounded(self) -> Int {
  (sign, size) = if @high < 0.0 { (-1, zero.minus(self)) } else { (1, self) }
  whole = size.high.floor()
  carry = (size.high - whole + size.low + 0.500_000_001).floor()
  sign * [whole, carry].sum(part => part.to_int() else panic("it fits in an Int"))
}
