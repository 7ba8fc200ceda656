// Reads the numbers of a survey or a saved output, which are in meters, as exact picometers.
import ./lines { Problem }
import ./network { Reading }

type Meters = Decimal(12)  // Its units are picometers.

pub const picometers_per_meter = 1_000_000_000_000
const picometers_per_digit: List<Int> = List.filled_by(13, places => 10.pow(12 - places))

// Reads the usual spelling of a number, such as -1.25, and returns none for any other. This is only
// for speed. `Meters.read` gives the same answers, but takes over twice the work for each number.
inline fn usual_picometers(word: [u8]) -> Int? {
  is_negative = word.starts_with("-")
  unsigned = word[Int(is_negative)..]
  if unsigned.size > 13 { return none }

  var digits = 0, point = unsigned.size
  for at, byte in unsigned {
    if byte.is_digit() {
      digits = 10 * digits + (byte - '0')
    } else if byte == '.' and point == unsigned.size {
      point = at
    } else {
      return none
    }
  }

  if not 1 <= point <= 6 { return none }
  (1 - 2 * Int(is_negative)) * digits * picometers_per_digit[max(unsigned.size - point - 1, 0)]
}

fn picometers(word: Str) -> Int? { usual_picometers(word) else Meters.read(word)?.units }

pub fn parse_height(word: Str) -> Reading {
  Reading.of(picometers(word) else fail Problem.bad_height) else fail Problem.bad_height
}

pub fn parse_length(word: Str) -> Int {
  length = picometers(word) else fail Problem.bad_length
  if not picometers_per_meter <= length <= 1_000_000 * picometers_per_meter {
    fail Problem.bad_length
  }

  length
}
