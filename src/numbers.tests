test "a number is read as Decimal reads it" (whole: u32, fraction: u64, places: u8) {
  digits = fraction.zero_pad(14)
  start = "{each("", "-", "+", "--", ".")}{whole % each(10, 1_100_000)}"
  word = "{start}{each(".", "", "e", ".0.")}{digits[..places % 15]}"
  expect picometers(word) == Meters.read(word)?.units
}

expect picometers(each("", "-", ".", "-.")) is none
