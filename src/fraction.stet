// Probabilities in binary fixed point.
//
// Kinship is built from halves, so binary places hold it exactly until they run out. Sums of
// integers also come out the same in any order, which sums of floats don't.

pub const binary_places = 60
pub const one: u64 = 1 << binary_places

// A number from 0 to 1, as a count of the last binary place.
pub type Fraction = u64 where it <= one

const max_places = 18

// How many decimal places to print.
pub type Places = Int where 1 <= it <= max_places

type Written = Decimal(18)
type Percentage = Decimal(16)

const decimal_one = 1_000_000_000_000_000_000

// Reads a number from 0 to 1, such as 0.0625, or a percentage, such as 6.25%.
pub fn parse(text: Str) -> Fraction? {
  units = if text.strip_suffix("%") is some(percent) {
    (try Percentage.read(percent)).units
  } else {
    (try Written.read(text)).units
  }

  if not 0 <= units <= decimal_one { return none }
  from_decimal(units)
}

// Rounds down, so that comparing with the result is the same as comparing with the decimal itself.
fn from_decimal(units: Int) -> Fraction {
  require 0 <= units <= decimal_one
  claim every other: Fraction { (other <= result) == (other * decimal_one <= units * one) }

  u64(i128(units) * i128(one) / decimal_one)
}

const powers_of_ten = List.filled_by(max_places + 1, power => u64(10.pow(power)))

// Writes the nearest decimal with that many places. A tie rounds up.
pub inline fn add_digits(edit out: List<u8>, value: Fraction, places: Places) {
  scale = powers_of_ten[places]
  rounded = u64((i128(value) * i128(scale) + i128(one / 2)) >> binary_places)
  add_rounded(edit out, rounded, places)
}

// The same for the mean of `count` fractions, which isn't rounded to binary places first.
pub fn add_digits_of_mean(edit out: List<u8>, total: i128, count: Size, places: Places) {
  add_rounded(edit out, scaled_mean(total, count, powers_of_ten[places]), places)
}

// The total times the scale may not fit in 128 bits, so the division is made in two parts.
fn scaled_mean(total: i128, count: Size, scale: u64) -> u64 {
  require count > 0, 0 <= total <= i128(one) * count, scale <= decimal_one

  // It's the nearest whole number to the exact mean times the scale, and a tie goes up.
  claim (2 * result - 1) * count * one <= 2 * total * scale < (2 * result + 1) * count * one

  scaled = total / count * i128(scale) + total % count * i128(scale) / count
  u64((scaled + i128(one / 2)) >> binary_places)
}

// Writes a number that's given as a count of its last decimal place.
inline fn add_rounded(edit out: List<u8>, rounded: u64, places: Places) {
  scale = powers_of_ten[places]
  out.push(if rounded == scale { '1' } else { '0' })
  out.push('.')

  var rest = if rounded == scale { 0 } else { rounded }, left: Int = places
  while left > 8 {
    left -= 8
    out.put_le64(eight_digits(rest / powers_of_ten[left]))
    rest %= powers_of_ten[left]
  }

  end = out.size + left
  out.put_le64(eight_digits(rest * powers_of_ten[8 - left]))
  out.truncate(end)
}

// Splits the number into halves, quarters and digits, side by side in one word. Each product and
// shift is a division, by 100 and then by 10.
inline fn eight_digits(number: u64) -> u64 {
  require number < 100_000_000

  halves = (number / 10_000) | ((number % 10_000) << 32)
  hundreds = ((halves * 10_486) >> 20) & 0x7f_0000_007f
  quarters = hundreds | ((halves - 100 * hundreds) << 16)
  tens = ((quarters * 103) >> 10) & 0x000f_000f_000f_000f
  tens | ((quarters - 10 * tens) << 8) | 0x3030_3030_3030_3030
}
