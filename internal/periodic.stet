// Inverts a repeating table g at the divisors of one number.
//
// `divisors.divide` visits every pair of divisors. But g only sees a divisor's remainder, so the
// pairs can be added up a prime at a time. For each remainder r that the later primes can give,
// this keeps `sum(d, r)`, the sum of `inverse(d / b) * g(r * b)` over the b that are made of the
// primes so far. Taking in the prime p then adds `sum(d / p, r * p)` to it.

part periodic_proofs

import ./divisors
import ./floats { rounder }
import ./number { Number, SumOfProducts }
import ./primes { PrimePower }

// The first few primes make up to this many divisors, which are worked on side by side as a row.
const lanes = 8

// Floats add and multiply whole numbers exactly, as long as each result is below 2^53. So the
// inverse is found a digit at a time, in a base that keeps every result below 2^51.
type Row = [F64; lanes]

// Convolves a row with a fixed function. Item i is what 1 in lane i turns into.
type Matrix = [Row; lanes]

// Whether a table with this period is quicker to invert here than pair by pair.
pub fn is_worthwhile(parts: [PrimePower], period: Int) -> Bool {
  var pairs_per_divisor = 1.0
  for part in parts { pairs_per_divisor *= 1.0 + F64(part.exponent) / 2.0 }
  F64(period + 16) < pairs_per_divisor
}

// Returns the inverse's value at the product of `parts`, or none if the table's are too large.
pub fn inverse_at(parts: [PrimePower], table: [Int]) -> Number? {
  by_exponent = parts.sorted_by(part => part.exponent)
  if by_exponent.first()?.exponent != 1 {
    return quotient_at(parts, table, order => {
      divisors.list(order).map(d => Number(Int(d == 1)))
    })
  }

  // Write g as `g0 + g1 * x`, where x stands for a prime that divides the number once. The
  // inverse's term in x is `-g1 / g0²`, so only the divisors without that prime need solving.
  plan = try Plan.new(by_exponent[1..], table, by_exponent[0].prime)
  digits = plan.solve()
  var sum = Number(0)
  for i, inverse in digits {
    for j, sums in digits {
      sum = sum.sub(plan.shift(Number.from_i128(plan.product_at_last(inverse, sums)), i + j))
    }
  }

  sum
}

// The same for the inverse's product with another function. `other` returns that function's values
// in the order of `divisors.list`.
pub fn quotient_at(
  parts: [PrimePower],
  table: [Int],
  other: fn([PrimePower]) -> List<Number>,
) -> Number? {
  plan = try Plan.new(parts.sorted_by(part => part.exponent), table, 1)
  values = other(plan.parts)
  var sum = Number(0)
  for place, digit in plan.solve() {
    var terms = SumOfProducts.new()
    for at, row in digit.inverse {
      for k in 0..plan.lanes_used {
        terms.add(Number(row[k]), values[values.size - 1 - at * plan.lanes_used - k])
      }
    }

    sum = sum.add(plan.shift(terms.total(), place))
  }

  sum
}

// One of the primes outside a row.
data Level {
  // Dividing by the prime goes back this many rows.
  stride: Int,
  // Item k is how many of the remainders are wanted where the prime could go in k more times.
  wanted: List<Int>,
  // Item r is the place among the remainders of the r-th one's product with the prime.
  next: List<Int>,
}

type Plan {
  // In the order of the divisors' indexes.
  parts: List<PrimePower>,
  lanes_used: Int,
  row_count: Int,
  levels: List<Level>,
  // The first solves a row, and the others give its part in each remainder's sum.
  solver: Matrix,
  weights: List<Matrix>,
  // The place of 1 among the remainders. The one that's kept comes first.
  one: Int,
  digit_bits: Int,
}

// The parts are in order of exponent. The sums for `kept` will be there at the end.
fn Plan.new(parts: [PrimePower], table: [Int], kept: Int) -> Plan? {
  // Solving a whole row at once makes large values, which leave less room for digits.
  for room in [lanes, 4, 2, 1] {
    if Plan.with_rows_of(room, parts, table, kept) is some(plan) { return plan }
  }

  none
}

fn Plan.with_rows_of(room: Int, parts: [PrimePower], table: [Int], kept: Int) -> Plan? {
  require table[0] == 1 or table[0] == -1

  // A digit times each of the table's values, over all the divisors, stays exact.
  claim if result is some(plan) {
    plan.digit_bits >= 2 and every value in table {
      plan.row_count * plan.lanes_used * max(value, -value) * (1 << (plan.digit_bits - 1)) < 1 << 51
    }
  }

  inner =
    List.filled_by(parts.size, first => fill_row(room, parts, first)).max_by(divisor_count) else []
  outer = parts.filter(part => not inner.has(part))
  (lanes_used, row_count) = (divisor_count(inner), divisor_count(outer))

  // The last primes want the fewest remainders, and their sums are kept the longest.
  period = table.size
  var remainders: List<Int> = [kept % period], places = Map.of_pairs([(kept % period, 0)])
  var levels = List<Level>(), stride = row_count
  one = places.get_or_insert(1 % period, 1)
  if one == 1 { remainders.push(1 % period) }
  for part in outer {
    var wanted: List<Int> = [remainders.size], next = List<Int>()
    for _ in 0..part.exponent {
      for r in next.size..remainders.size {
        product = remainders[r] * (part.prime % period) % period
        next.push(places.get_or_insert(product, remainders.size))
        if places.size > remainders.size { remainders.push(product) }
      }

      wanted.push(remainders.size)
    }

    stride /= part.exponent + 1
    levels.insert(0, Level { stride, wanted, next })
  }

  points = divisors.list(inner)
  g = points.map(d => Number(table[(d - 1) % period]))
  inverse = divisors.divide(inner, points.map(d => Number(Int(d == 1))), g)
  var solver_values = List<Int>()
  for value in inverse { solver_values.push(try value.to_int()) }
  digit_bits = try digit_bits_for(solver_values, table, row_count * lanes_used)

  Plan {
    parts: inner + outer.reversed(),
    lanes_used,
    row_count,
    levels,
    solver: matrix(points, i => F64(solver_values[i])),
    weights: remainders.map(r => {
      matrix(points, i => F64(table[(r * (points[i] % period) + period - 1) % period]))
    }),
    one,
    digit_bits,
  }
}

// Whether every float stays below 2^51 when a digit has this many bits, where `count` is the number
// of divisors, the table has `value` in it, and the solver's values add up to `gain` in size.
spec fn has_room(bits: Int, gain: Int, value: Int, count: Int) -> Bool {
  if bits < 2 { return false }
  digit = 1 << (bits - 1)
  shortfall = count * max(value, -value) * digit

  // A row is solved from a digit of its shortfall and its carry. The next carry is solved from the
  // rest of the shortfall, and has what was over from this one.
  carry = 1 << 50
  next_carry = gain * (shortfall / (2 * digit) + 1) + (1 << 51) / (2 * digit) + 1
  shortfall < 1 << 51 and gain * digit + carry < 1 << 51 and next_carry <= carry and gain <= carry
}

// Returns how many bits a digit may have, or none if the values are too large for floats.
fn digit_bits_for(solver: [Int], table: [Int], count: Int) -> Int? {
  require count >= 1
  claim if result is some(bits) {
    every value in table {
      has_room(bits, solver.sum(each => max(each, -each)), value, count)
    }
  }

  // No digit is multiplied by more than `gain` before it's split. What's carried is at most half of
  // that, and goes through the solver once more.
  var solver_gain = 0
  for at, value in solver {
    invariant solver_gain >= 0 and solver_gain == solver[..at].sum(each => max(each, -each))

    solver_gain = try solver_gain.checked_add(try value.checked_mul(value.sign()))
  }

  var gain = solver_gain
  for at, value in table {
    invariant gain >= solver_gain and every each in table[..at] { count * max(each, -each) <= gain }

    gain = max(gain, try value.checked_mul(value.sign() * count))
  }

  if not 1 <= gain <= 1 << 32 or i128(gain) * solver_gain > 1 << 49 { return none }
  bits = 50 - gain.bit_width()
  prove every value in table { has_room(bits, solver_gain, value, count) } by {
    room_for_digits(bits, gain, solver_gain, value, count)
  }

  bits
}

fn divisor_count(parts: [PrimePower]) -> Int {
  var count = 1
  for part in parts { count *= part.exponent + 1 }
  count
}

// Returns as many parts as fit in a row, trying the one at `first` before the rest.
fn fill_row(room: Int, parts: [PrimePower], first: Int) -> List<PrimePower> {
  var chosen = List<PrimePower>()
  for i in 0..parts.size {
    part = parts[if i == 0 { first } else if i <= first { i - 1 } else { i }]
    if divisor_count(chosen) * (part.exponent + 1) <= room { chosen.push(part) }
  }

  chosen
}

// Returns the matrix of the function whose value at `points[i]` is `value(i)`.
fn matrix(points: [Int], value: fn(Int) -> F64) -> Matrix {
  var columns = [[0.0; lanes]; lanes]
  for i, a in points {
    for j in 0..points.size - i {
      if i128(a) * points[j] == points[i + j] { columns[i][i + j] = value(j) }
    }
  }

  columns
}

// One digit of the inverse at each divisor, and the sums that it makes for the remainder that's
// kept. Most rows have no high digits, and both are 0 in a row that isn't live.
data Digit { inverse: List<[Int; lanes]>, sums: List<[Int; lanes]>, is_live: List<Bool> }

// Returns the digits, lowest first.
fn Plan.solve(self) -> List<Digit> {
  var carries = List.filled(@row_count, [0.0; lanes]), digits = List<Digit>()
  var saved = List.filled(@levels.sum(level => level.width() * level.stride), [0.0; lanes])
  for k in 0..lanes { carries[0][k] = @solver[0][k] }
  while carries.any(row => not is_zero(row)) { digits.push(@solve_digit(edit carries, edit saved)) }
  digits
}

fn Plan.shift(self, number: Number, digits: Int) -> Number {
  number.mul(Number(2).pow(digits * @digit_bits))
}

// Returns the value at the last divisor of the product of one digit's inverse and another's sums.
fn Plan.product_at_last(self, f: Digit, g: Digit) -> i128 {
  var sum: i128 = 0
  for at, row in f.inverse {
    opposite = @row_count - 1 - at
    if not (f.is_live[at] and g.is_live[opposite]) { continue }
    for k, value in g.sums[opposite][..@lanes_used] {
      sum += i128(value) * row[@lanes_used - 1 - k]
    }
  }

  sum
}

fn Level.width(self) -> Int { @wanted[@wanted.size - 1] }

// Where a level has got to. Each of `stride` rows has a slot in `saved`, which holds its sums until
// the prime's next power reads them.
data Place {
  stride: Int,
  first_slot: Int,
  end: Int,
  width: Int,
  // Where a slot has the sum for the prime itself.
  own: Int,
  slot: Int,
  exponent: Int = 0,
  wanted: Int,
}

// Finds the lowest digit of what's left, and leaves in `carries` what didn't fit in it.
simd fn Plan.solve_digit(self, edit carries: [Row], edit saved: [Row]) -> Digit {
  var places = List<Place>(), room = 0
  for level in @levels {
    (stride, width) = (level.stride, level.width())
    (end, own) = (room + width * stride, level.next[@one])
    places.push(Place { stride, first_slot: room, end, width, own, slot: room, wanted: width })
    room = end
  }

  zeros = [0; lanes]
  var digit = Digit {
    inverse: List.filled(carries.size, zeros),
    sums: List.filled(carries.size, zeros),
    is_live: List.filled(carries.size, false),
  }

  var sums = List.filled(@weights.size, [0.0; lanes])
  base = F64(1 << @digit_bits)
  for at, edit carry in carries {
    // The product with g is 0 past the first divisor.
    var shortfall = [0.0; lanes], is_live = false
    for place in places {
      if place.exponent > 0 and digit.is_live[at - place.stride] {
        known = saved[place.slot + place.own]
        for k in 0..lanes { shortfall[k] -= known[k] }
        is_live = true
      }
    }

    if is_live or not is_zero(carry) {
      (low, high) = split(shortfall, base)
      (inverse, over) = split(apply(@solver, low, carry), base)
      carry = apply(@solver, high, over)
      for r, weight in @weights { sums[r] = apply(weight, inverse, [0.0; lanes]) }
      for j, place in places {
        edit slot = saved[place.slot..place.slot + place.width]
        if place.exponent > 0 and digit.is_live[at - place.stride] {
          add_slot(edit sums[..place.wanted], slot, @levels[j].next[..place.wanted])
        }

        if place.exponent + 1 < @levels[j].wanted.size {
          for r, edit sum in slot[..place.wanted] { sum = sums[r] }
        }
      }

      digit.inverse[at] = to_ints(inverse)
      digit.sums[at] = to_ints(sums[0])
      digit.is_live[at] = true
    }

    for j, edit place in places {
      place.slot += place.width
      if place.slot < place.end { continue }
      wanted = @levels[j].wanted
      place.slot = place.first_slot
      place.exponent = if place.exponent + 1 < wanted.size { place.exponent + 1 } else { 0 }
      place.wanted = wanted[wanted.size - 1 - place.exponent]
    }
  }

  digit
}

inline fn add_slot(edit sums: [Row], slot: [Row], next: [Int]) {
  require sums.size == next.size

  for r, edit sum in sums {
    more = slot[next[r]]
    for k in 0..lanes { sum[k] += more[k] }
  }
}

// Returns the row convolved by the matrix, plus `start`.
inline fn apply(matrix: Matrix, row: Row, start: Row) -> Row {
  var product = copy start
  for j in 0..lanes {
    for k in 0..lanes { product[k] = matrix[j][k].mul_add(row[j], product[k]) }
  }

  product
}

// Returns the lowest digit, which is at most half of the base either way, and what's above it.
inline fn split(row: Row, base: F64) -> (Row, Row) {
  var low = [0.0; lanes], high = [0.0; lanes]
  for k in 0..lanes {
    high[k] = row[k].mul_add(1.0 / base, rounder) - rounder
    low[k] = high[k].mul_add(-base, row[k])
  }

  (low, high)
}

inline fn to_ints(row: Row) -> [Int; lanes] {
  var ints = [0; lanes]
  for k in 0..lanes { ints[k] = floats.whole(row[k]) }

  ints
}

inline fn is_zero(row: Row) -> Bool { row.all(value => value == 0.0) }
