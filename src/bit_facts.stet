// Facts for proofs about loops that visit or count the bits of a mask.

pub spec fn bits_below(word: u64, end: Int) -> Int {
  if 0 <= end < 64 { (word & ((u64(1) << end) - 1)).count_ones() } else { word.count_ones() }
}

pub proof fn lowest_bit(word: u64) {
  require word != 0
  claim word.trailing_zeros() < 64 and has_bit(word, word.trailing_zeros())
  claim every bit in 0..64 {
    if has_bit(word, bit) { bit >= word.trailing_zeros() }
  }

  claim every bit in 0..64 {
    has_bit(word & (word - 1), bit) == (has_bit(word, bit) and bit != word.trailing_zeros())
  }
}

pub proof fn counts_bit(word: u64, bit: Int) {
  require 0 <= bit < 64
  claim bits_below(word, bit + 1) == bits_below(word, bit) + Int(has_bit(word, bit))
}
