// Probabilities in binary fixed point.
//
// Kinship is built from halves, so binary places hold it exactly until they run out. Sums of
// integers also come out the same in any order, which sums of floats don't.

pub const binary_places = 60
pub const one: u64 = 1 << binary_places

// A number from 0 to 1, as a count of the last binary place.
pub type Fraction = u64 where it <= one

const max_places = 18

// How many decimal places to print.
pub type Places = Int where 1 <= it <= max_places

type Written = Decimal(18)
type Percentage = Decimal(16)

const decimal_one = 1_000_000_000_000_000_000

// Reads a number from 0 to 1, such as 0.0625, or a percentage, such as 6.25%.
pub fn parse(text: Str) -> Fraction? {
  units = if text.strip_suffix("%") is some(percent) {
    (try Percentage.read(percent)).units
  } else {
    (try Written.read(text)).units
  }

  if not 0 <= units <= decimal_one { return none }
  from_decimal(units)
}

// Rounds down, so that comparing with the result is the same as comparing with the decimal itself.
fn from_decimal(units: Int) -> Fraction {
  require 0 <= units <= decimal_one
  claim every other: Fraction { (other <= result) == (other * decimal_one <= units * one) }

  u64(i128(units) * i128(one) / decimal_one)
}

// Writes the nearest decimal with that many places. A tie rounds up.
pub fn to_text(value: Fraction, places: Places) -> Text {
  scale = 10.pow(places)
  rounded = Int((i128(value) * scale + i128(one / 2)) >> binary_places)
  "{rounded / scale}.{(rounded % scale).zero_pad(places)}"
}
