// Lists a multiplicative function's values from its values at prime powers, in about `n log log n`
// steps. It works on a block at a time, so it needs memory only for about the square root of n.
//
// A block is first worked out in floats. A product of whole numbers is exact there if it comes out
// below 2^51, since no factor but 0 makes it smaller. Up to 2^100, it's near enough that the same
// product modulo 2^64 pins it down. Only past that is the block done again in Numbers.

import ./column { Source }
import ./floats { exact_limit, whole }
import ./number { Number }
import ./primes { PrimePower }
import ./product { Product }
import ./rough
import ./single_values

// 2^100.
const near_limit = exact_limit * 562_949_953_421_312.0

const two_to_32 = 4_294_967_296.0

// The low powers of 2, 3 and 5 make a third of the steps. They repeat with this period, so they're
// copied from a pattern.
const period = 16 * 9 * 25

// A number's value so far, and the part of the number that has been accounted for.
type Slot = [F64; 2]

// A prime's power, and the function's value there in each kind of arithmetic.
data Power { power: Int, value: Number, slot: Slot, low_bits: u64 }

data Series { prime: Int, powers: List<Power> }

pub type Sieve {
  product: Product,
  small_primes: List<Series>,
  // If it's there, the value at a larger prime is the polynomial with these coefficients, highest
  // first. They're too small to cancel much of the highest term.
  polynomial: List<Int>?,
  pattern: List<Slot>,
}
  claim @product.is_multiplicative()

// Prepares to find the values up to `limit`.
internal fn Sieve.new(take product: Product, limit: Int) -> Sieve {
  proved require product.is_multiplicative()
  require limit >= 0

  // At a prime above the root, the other terms come to less than a quarter of the highest.
  claim if result.polynomial is some(found) {
    found.size <= 9 and 4 * sizes_of(found) <= limit.isqrt()
  }

  root = limit.isqrt()
  small_primes = primes.up_to(root).map(prime => {
    var exponent = 1, power = prime
    while power <= limit / prime { (exponent, power) = (exponent + 1, power * prime) }
    values = single_values.at_powers(product, PrimePower { prime, exponent })
    Series {
      prime,
      powers: List.filled_by(exponent, i => Power.new(prime.pow(i + 1), values[i + 1])),
    }
  })

  polynomial = polynomial_at_primes(product, root / 2)
  var sieve = Sieve { product, small_primes, polynomial, pattern: [] }
  if limit > 2 * period {
    var pattern = List.filled(period, [1.0, 1.0])
    sieve.apply(0, edit pattern, is_in_pattern, multiply_slot)
    sieve.pattern = pattern
  }

  sieve
}

spec fn sizes_of(coefficients: [Int]) -> Int { coefficients.sum(each => max(each, -each)) }

// Returns the coefficients, highest first, of a polynomial that gives the value at each prime above
// `root`. It's none unless the degree is low and the coefficients' sizes add up to at most half of
// `root`.
fn polynomial_at_primes(product: Product, root: Int) -> List<Int>? {
  claim if result is some(found) and root >= 0 { found.size <= 9 and 2 * sizes_of(found) <= root }

  var coefficients = List<Int>(), room = root / 2
  for factor in product.factors {
    invariant coefficients.size <= 9
    invariant if root >= 0 { room >= 0 and sizes_of(coefficients) + room <= root / 2 }

    degree = match factor.base {
      :squares => continue
      :power(exponent) => exponent
      :rough if root >= rough.largest_prime => 0
      else => return none
    }

    coefficient = try factor.exponent.to_int()
    if degree > 8 or not -room <= coefficient <= room { return none }
    room -= coefficient.abs()
    coefficients.grow_to(degree + 1, 0)
    coefficients[degree] += coefficient
  }

  coefficients.reversed()
}

fn Power.new(power: Int, take value: Number) -> Power {
  if value.to_int() is some(n) {
    return Power { power, value, slot: [F64(n), F64(power)], low_bits: u64.wrap(n) }
  }

  exact = value.to_integer()
  low_bits = exact.magnitude.limbs[0]
  Power {
    power,
    value,
    slot: [exact.to_float() else F64.infinity(), F64(power)],
    low_bits: if exact.negative { 0 -% low_bits } else { low_bits },
  }
}

// Whether the pattern can tell that a number has just this power of the prime.
inline fn is_in_pattern(prime: Int, power: Int) -> Bool {
  prime <= 5 and power < period and period % (power * prime) == 0
}

inline fn multiply_slot(edit slot: Slot, power: Power) {
  for k in 0..2 { slot[k] *= power.slot[k] }
}

pub Sieve is Source {
  fn produce(self, start: Int, wanted: Int, emit: fn(Int, Number)) {
    // Vectors take eight at a time. The extra numbers may be past the limit, and come out wrong.
    size = wanted.round_up(8)
    var slots = List<Slot>()
    if @pattern.is_empty() { slots.grow_to(size, [1.0, 1.0]) } else { slots.reserve(size) }
    while slots.size < size {
      slots.extend(@pattern[(start + slots.size) % period..].first_items(size - slots.size))
    }

    has_pattern = not @pattern.is_empty()
    @apply(
      start,
      edit slots,
      (prime, power) => not (has_pattern and is_in_pattern(prime, power)),
      multiply_slot,
    )

    if @polynomial is some(polynomial) {
      (inexact, far) = finish(start, edit slots, polynomial)
      if inexact == 0 {
        for i, slot in slots[..wanted] { emit(i, Number(whole(slot[0]))) }
        return
      }

      if far == 0 {
        return @produce_from_low_bits(start, wanted, slots, polynomial, emit)
      }
    } else {
      _ = finish(start, edit slots, [])
    }

    var values = List.filled(size, Number(1))
    @apply(
      start,
      edit values,
      (_, _) => true,
      (edit value, power) => { value = value.mul(power.value) },
    )
    for i, value in values[..wanted] {
      rest = whole(slots[i][1])
      is_done = rest == 1 or value.is_zero()
      emit(i, if is_done { value } else { value.mul(single_values.at_prime(@product, rest)) })
    }
  }
}

inline fn Sieve.produce_from_low_bits(
  self,
  start: Int,
  wanted: Int,
  slots: [Slot],
  polynomial: [Int],
  emit: fn(Int, Number),
) {
  var low_bits = List.filled(slots.size, u64(1))
  @apply(start, edit low_bits, (_, _) => true, (edit low, power) => { low = low *% power.low_bits })
  highs = finish_low_bits(edit low_bits, slots, polynomial)
  for i, high in highs[..wanted] {
    emit(i, Number.from_i128(i128(high) * (1 << 64) + Int.wrap(low_bits[i])))
  }
}

// Multiplies in the value at each number's large prime. Returns how many times 2^64 has to be added
// to each result, read as an Int, to make the true value.
simd fn finish_low_bits(edit low_bits: [u64], slots: [Slot], polynomial: [Int]) -> List<Int> {
  require low_bits.size == slots.size

  var highs = List.filled(slots.size, 0)
  for at in 0..slots.size by 8 {
    edit lows = low_bits[at..at + 8]
    row = slots[at..at + 8]
    var rests = [0; 8], at_rests = [0; 8], found = [0; 8]
    for k in 0..8 { rests[k] = whole(row[k][1]) }
    for coefficient in polynomial {
      for k in 0..8 { at_rests[k] = at_rests[k] *% rests[k] +% coefficient }
    }

    for k in 0..8 {
      lows[k] = lows[k] *% u64.wrap(if rests[k] == 1 { 1 } else { at_rests[k] })
    }

    // The high half of the low bits is as much of them as the float can see.
    for k in 0..8 {
      seen = F64(i32.wrap(lows[k] >> 32))
      found[k] = whole(row[k][0].mul_add(1.0 / two_to_32, -seen) * (1.0 / two_to_32))
    }

    highs[at..at + 8].copy_from(found)
  }

  highs
}

// Leaves in each slot the number's value, and what the small primes left of the number. That's 1 or
// a prime. Returns how many values may not be exact, and how many may not even be near.
simd fn finish(start: Int, edit slots: [Slot], polynomial: [Int]) -> (Int, Int) {
  var inexact = 0, far = 0
  for at in 0..slots.size by 8 {
    edit row = slots[at..at + 8]
    var values = [0.0; 8], rests = [0.0; 8], at_rests = [0.0; 8]
    for k in 0..8 { (values[k], rests[k]) = (row[k][0], row[k][1]) }
    first = F64(start + at + 1)
    for k in 0..8 { rests[k] = (first + F64(k)) / rests[k] }
    for coefficient in polynomial {
      for k in 0..8 {
        at_rests[k] = at_rests[k].mul_add(rests[k], F64(coefficient))
      }
    }

    for k in 0..8 {
      values[k] *= if rests[k] == 1.0 { 1.0 } else { at_rests[k] }
      inexact += if values[k].abs() < exact_limit { 0 } else { 1 }
      far += if values[k].abs() < near_limit { 0 } else { 1 }
    }

    for k in 0..8 { row[k] = [values[k], rests[k]] }
  }

  (inexact, far)
}

// The items stand for the numbers after `start`. This calls `multiply` on each of them, with each
// small prime's power in that number that's wanted.
inline fn Sieve.apply<T>(
  self,
  start: Int,
  edit items: [T],
  is_wanted: fn(Int, Int) -> Bool,
  multiply: fn(edit T, Power),
) {
  for series in @small_primes {
    prime = series.prime
    var gap = prime - 1 - start % prime
    for power in series.powers {
      if gap >= items.size { break }

      // Every prime-th multiple of this power belongs to a higher one.
      step = power.power
      higher_gap = step * prime - 1 - start % (step * prime)
      if is_wanted(prime, step) {
        var at = gap, end = higher_gap
        while at < items.size {
          stop = min(end, items.size)
          while at < stop {
            multiply(edit items[at], power)
            at += step
          }

          (at, end) = (at + step, end + step * prime)
        }
      }

      gap = higher_gap
    }
  }
}
