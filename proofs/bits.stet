// Facts about bits that several proofs use.

import ../word { Offset, all_set, group_size, is_set }

// The number of set bits below bit `at`.
pub spec fn ones_below(literal: u32, at: Int) -> Int {
  if at <= 0 { return 0 }
  if at >= group_size { literal.count_ones() } else { (literal & ~(all_set <<% at)).count_ones() }
}

pub proof fn one_more_bit(literal: u32, at: Offset) {
  claim ones_below(literal, at + 1) == ones_below(literal, at) + Int(is_set(literal, at)) by bits
}

// The lowest set bit, or 64 if there's none.
pub proof fn lowest_bit(marked: u64) {
  spec bit = marked.trailing_zeros()

  claim (bit == 64) == (marked == 0), marked == 0 or has_bit(marked, bit) by bits
  claim every k in 0..64 {
    if k < bit { not has_bit(marked, k) }
  } by bits

  claim every k in 0..64 {
    has_bit(marked & (marked -% 1), k) == (k > bit and has_bit(marked, k))
  } by bits
}

// Puts a bit for each of 16 lanes in a quarter of a word.
pub proof fn add_row(marked: u64, row: u16, quarter: Int) {
  require 0 <= quarter < 4
  claim every k in 0..64 {
    has_bit(marked | (u64(row) << (quarter * 16)), k)
      == (has_bit(marked, k) or has_bit(row, k - quarter * 16))
  } by bits

  claim every k in 16..64 { not has_bit(row, k) } by bits
}
