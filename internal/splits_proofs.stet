// Why a row has the right terms, and why none of them wraps.

part of splits

proof fn keeps_high_bits(a: Int, b: Int) {
  require Int.min_value() <= a <= Int.max_value(), Int.min_value() <= b <= Int.max_value()
  claim u64.wrap(a | b) >= u64.wrap(a), u64.wrap(a | b) >= u64.wrap(b)
}

// One comparison tests both ends of the range for both numbers. A spilled cell is outside it.
proof fn are_within(x: Int, y: Int, half: Int) {
  require 1 <= half <= 1 << 61, u64.wrap((x +% half) | (y +% half)) < 2 * half
  claim -half <= x < half, -half <= y < half
}

// So the terms that are used haven't wrapped.
proof fn fits_in_a_term(weight: Int, value: Int, bits: Int) {
  require 0 <= bits <= 60, -(1 << bits) <= weight < 1 << bits
  require -(1 << (61 - bits)) <= value < 1 << (61 - bits)
  claim -(1 << 61) <= weight * value <= 1 << 61
}
