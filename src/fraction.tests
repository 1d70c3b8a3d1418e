import ./plain_report

fn to_text(value: Fraction, places: Places) -> Text {
  var out = List<u8>()
  add_digits(edit out, value, places)
  out.utf8_lossy()
}

test "a decimal and a percentage mean the same" {
  expect parse("0.0625") == one / 16 and parse("6.25%") == one / 16
  expect parse("0") == 0 and parse("1") == one and parse("100%") == one
}

test "anything but a probability is refused" {
  expect parse(each("", "%", "6.25", "-0.1", "101%", "1.000000000000000001", "half", "NaN")) is none
}

test "a decimal that has no exact binary form is rounded down" { expect parse("0.1") == one / 10 }

test "it prints the nearest decimal" {
  expect to_text(0, 6) == "0.000000" and to_text(one, 6) == "1.000000"
  expect to_text(one / 16, 4) == "0.0625" and to_text(one / 16, 3) == "0.063"
  expect to_text(one / 32, 2) == "0.03"
  expect to_text(one - 1, 6) == "1.000000" and to_text(one - 1, 18) == "0.999999999999999999"
}

test "what's printed in full reads back to within the last place" (value: Fraction) {
  read_back = parse(to_text(value, max_places)) else panic("it's a probability")
  expect (Int(read_back) - Int(value)).abs() <= 1
}

test "it prints what plain division does" (value: Fraction, places: Places) {
  expect to_text(value, places) == plain_report.number(value, places)
}

test "every group of four digits comes out right, in either half" {
  for group in 0..10_000 {
    expect eight_digits(u64(group * 10_001)).le_bytes()[..] == group.zero_pad(4).repeat(2).bytes
  }
}

fn mean_to_text(total: i128, count: Size, places: Places) -> Text {
  var out = List<u8>()
  add_digits_of_mean(edit out, total, count, places)
  out.utf8_lossy()
}

test "a mean is only rounded once, and a tie goes up" {
  expect mean_to_text(one / 16, 5, 3) == "0.013" and mean_to_text(one / 16 - 1, 5, 3) == "0.012"
  expect mean_to_text(one / 2, 3, 18) == "0.166666666666666667"
  expect mean_to_text(i128(one) * 1_000_000, 1_000_000, 18) == "1.000000000000000000"
}

test "a mean is printed as plain division gives it" (values: List<Fraction>, places: Places) {
  few = values.first_items(50).map(value => i128(value))
  if few.is_empty() { return }
  expect mean_to_text(few.sum(), few.size, places) == plain_report.mean(few.sum(), few.size, places)
}
