// Colleau's method at its plainest: one source at a time, through the whole book. It rounds just
// where the program has to, so the two agree to the last bit however deep the pedigree is.
//
// Parents have to come before their offspring in the book.
import ./fraction { one }
import ./method { Rounding }
import ./pedigree { Entry }
import ./sample_flocks { Recorded }

pub data PlainKinship { book: [Recorded], inbreeding: List<u64> = [], variances: List<u64> = [] }

pub fn PlainKinship.new(book: [Recorded]) -> PlainKinship {
  var plain = PlainKinship { book }
  for Recorded { sire, dam } in book {
    inbreeding = if (sire, dam) is (some(ram), some(ewe)) {
      plain.trace(ram, :down)[ewe]
    } else {
      0
    }

    plain.inbreeding.push(inbreeding)
    plain.variances.push((plain.variance_from(sire) + plain.variance_from(dam)).ceil_div(8))
  }

  plain
}

fn PlainKinship.variance_from(self, parent: Entry?) -> u64 {
  if parent is some(known) { one - @inbreeding[known] } else { 2 * one }
}

// Returns the source's kinship with every animal so far.
pub fn PlainKinship.trace(self, source: Entry, rounding: Rounding) -> List<u64> {
  var values = List<u64>.filled(@variances.size, 0)
  values[source] = one
  for entry in reverse 0..=source {
    share = values[entry]
    if share == 0 { continue }
    if @book[entry].sire is some(sire) { values[sire] += divide(share, 2, rounding) }
    if @book[entry].dam is some(dam) { values[dam] += divide(share, 2, rounding) }
    values[entry] = divide(i128(share) * i128(@variances[entry]), one, rounding)
  }

  for entry in 0..values.size {
    from_sire = if @book[entry].sire is some(sire) { values[sire] } else { 0 }
    from_dam = if @book[entry].dam is some(dam) { values[dam] } else { 0 }
    values[entry] += divide(from_sire + from_dam, 2, rounding)
  }

  values.map(value => min(value, one))
}

fn divide(value: i128, divisor: i128, rounding: Rounding) -> u64 {
  u64((if rounding is :up { value + divisor - 1 } else { value }) / divisor)
}
