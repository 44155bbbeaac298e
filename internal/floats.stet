// Whole numbers in floats, which vectors multiply and divide much faster than they do Ints.

// 2^51. The functions here are for floats that are smaller than this either way.
pub const exact_limit = 2_251_799_813_685_248.0

// Adding this to such a float leaves it in the lowest bits, rounded to a whole number.
pub const rounder = 3.0 * exact_limit

// Returns the nearest Int. Unlike `to_int`, it takes no branch and works in a vector.
pub inline fn whole(x: F64) -> Int { Int.wrap((x + rounder).bits() -% rounder.bits()) }

expect [whole(-2.6), whole(0.4), whole(exact_limit - 1.0)] == [-3, 0, (1 << 51) - 1]

test "a whole number within the limit comes back from a float" (bits: u8, low: Int) {
  largest = whole(exact_limit - 1.0)
  for n in [largest, largest - low.floor_mod(1000), low % (largest >> (bits % 51))] {
    expect whole(F64(n)) == n and whole(F64(-n)) == -n
  }
}
