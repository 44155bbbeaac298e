// Lenstra's elliptic curve method, with a curve in each lane of a vector.
//
// It only proposes a number, and then takes that number's common divisor with n. So a slip in this
// arithmetic could make factoring slow, but not wrong, as `find_divisor` claims.

import big
import ./montgomery { Modulus }
import ./primes

const lanes = 8

// The largest sizes, in bits, for which each kind of row's numbers nearly always stay in range.
const float_bits = 51
const max_bits = 61

// Arithmetic modulo n on a row of numbers of either sign. Only `mul` reduces, and it has room for
// operands that are sums of two or three of its results.
trait Ring {
  type Row: Plain
  row(self, numbers: [Int; lanes]) -> Self.Row
  numbers(self, row: Self.Row) -> [Int; lanes]
  add(self, a: Self.Row, b: Self.Row) -> Self.Row
  sub(self, a: Self.Row, b: Self.Row) -> Self.Row
  mul(self, a: Self.Row, b: Self.Row) -> Self.Row
}

inline fn by_lane<T: Plain>(zero: T, lane: fn(Int) -> T) -> [T; lanes] {
  var row = [zero; lanes]
  for k in 0..lanes { row[k] = lane(k) }
  row
}

data Floats { n: F64, reciprocal: F64 }

Floats is Ring {
  Row = [F64; lanes]

  inline fn row(self, numbers: [Int; lanes]) -> [F64; lanes] { by_lane(0.0, k => F64(numbers[k])) }

  inline fn numbers(self, row: [F64; lanes]) -> [Int; lanes] {
    by_lane(0, k => row[k].to_int() else 0)
  }

  inline fn add(self, a: [F64; lanes], b: [F64; lanes]) -> [F64; lanes] {
    by_lane(0.0, k => a[k] + b[k])
  }

  inline fn sub(self, a: [F64; lanes], b: [F64; lanes]) -> [F64; lanes] {
    by_lane(0.0, k => a[k] - b[k])
  }

  // A fused multiply-add recovers what rounding took from the product.
  inline fn mul(self, a: [F64; lanes], b: [F64; lanes]) -> [F64; lanes] {
    by_lane(0.0, k => {
      product = a[k] * b[k]
      quotient = (product * @reciprocal).round_half_even()
      quotient.mul_add(-@n, product) + a[k].mul_add(b[k], -product)
    })
  }
}

// Montgomery's multiplication by halves of 32 bits, since vectors have no wider product. The
// curves' formulas only depend on ratios, so nothing needs converting to his form.
data Halves { n: [Int; lanes], inverse: [Int; lanes] }

// Splits a number into `high * 2^32 + low` modulo 2^64, where both have signs.
inline fn halves(n: Int) -> (Int, Int) { ((n +% (1 << 31)) >> 32, Int(i32.wrap(n))) }

Halves is Ring {
  Row = [Int; lanes]

  inline fn row(self, numbers: [Int; lanes]) -> [Int; lanes] { numbers }

  inline fn numbers(self, row: [Int; lanes]) -> [Int; lanes] { row }

  inline fn add(self, a: [Int; lanes], b: [Int; lanes]) -> [Int; lanes] {
    by_lane(0, k => a[k] +% b[k])
  }

  inline fn sub(self, a: [Int; lanes], b: [Int; lanes]) -> [Int; lanes] {
    by_lane(0, k => a[k] -% b[k])
  }

  // Returns `(a * b - m * n) / 2^64`, for the m that makes it whole. The products of two low halves
  // change that by less than a half from their average, so rounding stands in for them.
  inline fn mul(self, a: [Int; lanes], b: [Int; lanes]) -> [Int; lanes] {
    by_lane(0, k => {
      (a_high, a_low) = halves(a[k])
      (b_high, b_low) = halves(b[k])
      (n_high, n_low) = halves(@n[k])
      m = a[k] *% b[k] *% @inverse[k]
      (m_high, m_low) = (m >> 32, m & 0xffff_ffff)

      // An offset of 2^63 lets the shift be one without a sign, which is faster.
      offset = Int.min_value() +% (1 << 31) -% (n_low >> 1)
      product_middle = a_low * b_high +% a_high * b_low +% offset
      middle = product_middle -% m_low *% (n_high & 0xffff_ffff) -% m_high * n_low
      a_high * b_high -% (1 << 31) -% m_high * n_high +% Int(u64.wrap(middle) >> 32)
    })
  }
}

// A pair that stands for the ratio `x / z`. A point is known by that coordinate alone.
data Ratio<Row> { x: Row, z: Row }

// One try, with a curve in each lane. It finds a prime if the order of `start` modulo that prime
// divides `multiplier`, apart from one factor of at most `60 * strides + 29`.
data Attempt {
  start: Ratio<[Int; lanes]>,
  // `(A + 2) / 4`, for the curve `B y² = x³ + A x² + x`.
  shape: Ratio<[Int; lanes]>,
  // The bits of its odd part, after the highest, and how many times 2 divides it.
  multiplier: List<Bool>,
  twos: Int,
  strides: Int,
}

// Suyama's curves, whose orders are multiples of 12.
fn Attempt.new(first_seed: Int, bound: Int, strides: Int) -> Attempt {
  u = by_lane(0, k => (first_seed + k).pow(2) - 5)
  v = by_lane(0, k => 4 * (first_seed + k))
  var multiplier = big.Nat.from_u64(12)
  for prime in primes.up_to(bound) {
    var power = prime
    while power * prime <= bound { power *= prime }
    multiplier = multiplier.mul(big.Nat.from_u64(u64(power)))
  }

  twos = multiplier.trailing_zeros() else panic("the multiplier isn't 0")
  bits = multiplier.bit_length() - 1
  Attempt {
    start: Ratio { x: by_lane(0, k => u[k].pow(3)), z: by_lane(0, k => v[k].pow(3)) },
    shape: Ratio {
      x: by_lane(0, k => (v[k] - u[k]).pow(3) * (3 * u[k] + v[k])),
      z: by_lane(0, k => 16 * u[k].pow(3) * v[k]),
    },
    multiplier: List.filled_by(bits - twos, i => multiplier.has_bit(bits - 1 - i)),
    twos,
    strides,
  }
}

// Most primes that are left after trial division are small, so the first tries are short.
const attempts: List<Attempt> = [
  Attempt.new(6, 23, 12),
  Attempt.new(14, 47, 26),
  Attempt.new(22, 83, 45),
  Attempt.new(30, 83, 45),
  Attempt.new(38, 125, 70),
  Attempt.new(46, 125, 70),
]

// Returns a divisor of n other than 1 and itself, or none if these curves didn't find one.
pub fn find_divisor(modulus: Modulus) -> Int? {
  claim if result is some(divisor) { 1 < divisor < modulus.n and modulus.n % divisor == 0 }

  n = modulus.n
  if n.bit_width() > max_bits { return none }
  for attempt in attempts {
    found = if n.bit_width() <= float_bits {
      run(Floats { n: F64(n), reciprocal: 1.0 / F64(n) }, attempt)
    } else {
      run(Halves { n: [n; lanes], inverse: [Int.wrap(modulus.inverse); lanes] }, attempt)
    }

    // A lane is left out if it would bring in the last of n's primes.
    var product = 1
    for number in found {
      invariant 0 < product < n

      next = modulus.mul(product, number.floor_mod(n))
      if next != 0 { product = next }
    }

    divisor = product.gcd(n)
    if divisor != 1 { return divisor }
  }

  none
}

// Returns a number for each lane, which is a multiple of each prime that its curve has found.
simd fn run<R: Ring>(ring: R, attempt: Attempt) -> [Int; lanes] {
  shape = Ratio { x: ring.row(attempt.shape.x), z: ring.row(attempt.shape.z) }
  start = Ratio { x: ring.row(attempt.start.x), z: ring.row(attempt.start.z) }

  // Montgomery's ladder keeps two multiples of the start that differ by it.
  var low = start, high = double(ring, start, shape)
  for is_set in attempt.multiplier {
    between = sum(ring, low, high, start)
    if is_set {
      (low, high) = (between, double(ring, high, shape))
    } else {
      (low, high) = (double(ring, low, shape), between)
    }
  }

  for _ in 0..attempt.twos { low = double(ring, low, shape) }
  ring.numbers(look_for_last_factor(ring, low, shape, attempt.strides))
}

// If the point's order is `60 * i ± j`, then its multiples by `60 * i` and j have the same ratio.
// This multiplies together their differences, for every j that could make that a prime.
inline fn look_for_last_factor<R: Ring>(
  ring: R,
  point: Ratio<R.Row>,
  shape: Ratio<R.Row>,
  strides: Int,
) -> R.Row {
  p2 = double(ring, point, shape)
  p3 = sum(ring, p2, point, point)
  p5 = sum(ring, p3, p2, point)
  p6 = double(ring, p3, shape)
  p7 = sum(ring, p5, p2, p3)
  p11 = sum(ring, p6, p5, point)
  p12 = double(ring, p6, shape)
  p13 = sum(ring, p7, p6, point)
  p17 = sum(ring, p12, p5, p7)
  p18 = sum(ring, p12, p6, p6)
  p19 = sum(ring, p12, p7, p5)
  p23 = sum(ring, p12, p11, point)
  p29 = sum(ring, p17, p12, p5)
  p60 = double(ring, sum(ring, p18, p12, p6), shape)
  near = [point, p7, p11, p13, p17, p19, p23, p29]
  var near_products = [point.x; 8]
  for j in 0..8 { near_products[j] = ring.mul(near[j].x, near[j].z) }

  // Several products are kept, so that each needn't wait for the last.
  var products = [p19.z, p23.z, p29.z, p60.z], far = p60, next = double(ring, p60, shape)
  for _ in 0..strides {
    far_product = ring.mul(far.x, far.z)
    for j in 0..8 {
      crossed = ring.mul(ring.sub(far.x, near[j].x), ring.add(far.z, near[j].z))
      difference = ring.add(crossed, ring.sub(near_products[j], far_product))
      products[j % 4] = ring.mul(products[j % 4], difference)
    }

    (far, next) = (next, sum(ring, next, p60, far))
  }

  ring.mul(ring.mul(products[0], products[1]), ring.mul(products[2], products[3]))
}

inline fn double<R: Ring>(ring: R, point: Ratio<R.Row>, shape: Ratio<R.Row>) -> Ratio<R.Row> {
  (plus, minus) = (ring.add(point.x, point.z), ring.sub(point.x, point.z))
  (plus_squared, minus_squared) = (ring.mul(plus, plus), ring.mul(minus, minus))
  gap = ring.sub(plus_squared, minus_squared)
  scaled = ring.mul(minus_squared, shape.z)
  Ratio {
    x: ring.mul(plus_squared, scaled),
    z: ring.mul(gap, ring.add(scaled, ring.mul(gap, shape.x))),
  }
}

// Adds two points, given their difference.
inline fn sum<R: Ring>(
  ring: R,
  a: Ratio<R.Row>,
  b: Ratio<R.Row>,
  difference: Ratio<R.Row>,
) -> Ratio<R.Row> {
  u = ring.mul(ring.add(a.x, a.z), ring.sub(b.x, b.z))
  v = ring.mul(ring.sub(a.x, a.z), ring.add(b.x, b.z))
  (plus, minus) = (ring.add(u, v), ring.sub(u, v))
  Ratio {
    x: ring.mul(ring.mul(plus, plus), difference.z),
    z: ring.mul(ring.mul(minus, minus), difference.x),
  }
}
