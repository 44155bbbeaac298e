// Running totals of a caller's rules. They have no formula, so a rule has to be asked about every
// number, or every prime.

import parallel
import ./column { Column }
import ./number { Number }
import ./operand
import ./primes
import ./wheel

// A core is given at least this many numbers at a time, or 32 times as many to look for primes in.
const least_share = 1 << 15

// Returns the totals up to `n / z`, for each z from `first` to `last`.
pub fn totals(rule: pure fn(Int) -> Number, n: Int, first: Int, last: Int) -> List<Number> {
  require 0 <= first - 1 <= last <= n

  var found = in_one_pass(rule, List.filled_by(last - first + 1, i => n / (last - i)))
  found.reverse()
  found
}

// A rule's totals at the quotients of several numbers, which all share one pass.
pub type Summed { ends: List<Int>, totals: List<Number> }

// It leaves out the quotients that are past `reach`.
pub fn Summed.new(rule: pure fn(Int) -> Number, numbers: [Int], reach: Int) -> Summed {
  var ends = Set.of(numbers).keys().flat_map(n => operand.quotients_of(n).filter(x => x <= reach))
  ends.sort()
  ends.dedup()
  Summed { totals: in_one_pass(rule, ends), ends }
}

// Returns the totals up to `n / z`, for each z from `first` to `last`. n is one of its numbers.
pub fn Summed.at_quotients(self, n: Int, first: Int, last: Int) -> Column {
  claim result.cells.size == last - first + 1

  Column.filled_by(last - first + 1, i => @total(n / (first + i)))
}

fn Summed.total(self, end: Int) -> Number {
  at = @ends.partition_point(each => each < end)
  if @ends[at] != end { panic("the pass should have kept this total") }
  @totals[at]
}

// Returns the totals up to each of `limits`, which are smallest first.
pub fn in_one_pass(rule: pure fn(Int) -> Number, limits: [Int]) -> List<Number> {
  totals_at(limits, least_share, cuts => {
    List.filled_by(cuts.size - 1, i => {
      var sum = Tally {}
      for done in cuts[i]..cuts[i + 1] { sum.add(rule(done + 1)) }
      sum.total()
    })
  })
}

// The same as `totals`, for the multiplicative function that has these values at prime powers.
pub fn prime_power_totals(
  rule: pure fn(Int, Int) -> Number,
  n: Int,
  first: Int,
  last: Int,
) -> List<Number> {
  require n >= 1, 0 <= first - 1 <= last <= max(n / (n.isqrt() + 1), 1)

  // The totals are kept at each different `n / z` from the first z on, smallest first.
  (root, reach) = (n.isqrt(), n / first)
  var limits = operand.quotients_of(n)
  size = limits.size
  limits.truncate(size - first + 1)
  sieve_limit = max(reach.isqrt(), 17)
  small_primes = primes.up_to(sieve_limit)
  var sums = totals_at(limits, 30 * least_share, cuts => {
    var pieces = List<Number>(), sum = Tally {}, cut = cuts[1]
    wheel.each_prime(cuts[0], cuts[cuts.size - 1], small_primes, sieve_limit, prime => {
      while prime > cut {
        pieces.push(replace(edit sum, Tally {}).total())
        cut = cuts[pieces.size + 1]
      }

      sum.add(rule(prime, 1))
    })

    pieces.push(sum.total())
    pieces.grow_to(cuts.size - 1, Number(0))
    pieces
  })

  // So far they cover the primes. Each round adds the other numbers whose least prime is this one:
  // its higher powers, and its powers times the numbers that are made of larger primes.
  for prime in reverse small_primes {
    if prime * prime > reach { continue }
    var values: List<Number> = [rule(prime, 1)], power = prime
    while power <= reach / prime {
      power *= prime
      values.push(rule(prime, values.size + 1))
    }

    up_to_prime = copy sums[prime - 1]
    for i in reverse 0..limits.size {
      if limits[i] < prime * prime { break }
      var sum = sums[i], rest = limits[i] / prime, z = size - i, exponent = 1
      while rest >= prime {
        if rest > root { z *= prime }
        larger = sums[if rest > root { size - z } else { rest - 1 }].sub(up_to_prime)
        sum = sum.add(values[exponent - 1].mul(larger)).add(values[exponent])
        (rest, exponent) = (rest / prime, exponent + 1)
      }

      sums[i] = sum
    }
  }

  List.filled_by(last - first + 1, i => sums[size - first - i].add(Number(1)))
}

// Returns the totals up to each of `limits`, which are smallest first. `sum_between` is given some
// numbers in order, and returns the sum from above each one up to the next.
fn totals_at(
  limits: [Int],
  least: Int,
  sum_between: pure fn([Int]) -> List<Number>,
) -> List<Number> {
  largest = limits.last() else return []
  share = least * (largest / least / 1024 + 1)
  shares = parallel.filled_by(largest.ceil_div(share), i => {
    low = i * share
    high = low + min(share, largest - low)
    inside = limits[limits.partition_point(x => x <= low)..limits.partition_point(x => x <= high)]
    sum_between([low].list() + inside.list() + [high].list())
  })

  var found = List<Number>(), sum = Number(0)
  for pieces in shares {
    for i, piece in pieces {
      sum = sum.add(piece)
      if i < pieces.size - 1 { found.push(sum) }
    }
  }

  found
}

// A sum that stays in a register while it fits in an Int.
type Tally { recent: Int = 0, rest: Number = Number(0) }

inline fn Tally.add(edit self, take number: Number) {
  claim @recent + @rest.value() == old @recent + (old self).rest.value() + (old number).value()

  if number.to_int() is some(n) and @recent.checked_add(n) is some(sum) {
    @recent = sum
  } else {
    @rest = @rest.add(number).add(Number(@recent))
    @recent = 0
  }
}

fn Tally.total(self) -> Number { @rest.add(Number(@recent)) }
