// Why the digits' width leaves room in a float.

part of periodic

proof fn room_for_digits(bits: Int, gain: Int, solver_gain: Int, value: Int, count: Int) {
  require 17 <= bits <= 49,
    gain < 1 << (50 - bits),
    0 <= solver_gain <= gain,
    gain * solver_gain <= 1 << 49
  require 0 <= count * max(value, -value) <= gain
  claim has_room(bits, solver_gain, value, count)

  spec (digit, spread) = (1 << (bits - 1), count * max(value, -value))
  shift_of_sum(50 - bits, bits - 1)
  mul_monotonic(spread, gain, digit)
}
