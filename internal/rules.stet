// Running totals of a caller's rules. They have no formula, so a rule has to be asked about every
// number, or every prime.

import parallel
import ./column { Column }
import ./number { Number }
import ./operand
import ./primes
import ./wheel

// A core is given at least this many numbers at a time, or 32 times as many to look for primes in.
const least_share = 1 << 15

// A rule's totals at the quotients of several numbers, which all share one pass.
pub type Summed { ends: List<Int>, totals: List<Number> }

// It leaves out the quotients that are past `reach`.
pub fn Summed.new(rule: pure fn(Int) -> Number, numbers: [Int], reach: Int) -> Summed {
  var ends = Set.of(numbers).keys().flat_map(n => operand.quotients_of(n).filter(x => x <= reach))
  ends.sort()
  ends.dedup()
  Summed { totals: in_one_pass(rule, 0, ends), ends }
}

// Returns the totals up to `n / z`, for each z from `first` to `last`. n is one of its numbers.
pub fn Summed.at_quotients(self, n: Int, first: Int, last: Int) -> Column {
  require 0 <= first - 1 <= last <= n

  Column.filled_by(last - first + 1, i => @total(n / (first + i)))
}

fn Summed.total(self, end: Int) -> Number {
  at = @ends.partition_point(each => each < end)
  if @ends[at] != end { panic("the pass should have kept this total") }
  @totals[at]
}

// Returns the sum of the values after `start` and up to each of `ends`, which are smallest first.
pub fn in_one_pass(rule: pure fn(Int) -> Number, start: Int, ends: [Int]) -> List<Number> {
  in_shares(start, ends, least_share, (low, highs) => {
    var sums = List.filled(highs.size, Number(0)), sum = Tally {}, after = low
    for i, high in highs {
      for done in after..high { sum.add(rule(done + 1)) }
      (sums[i], after) = (sum.total(), high)
    }

    sums
  })
}

// Returns the totals of the multiplicative function that has these values at prime powers. They go
// up to `n / z`, for each z from `last` down to `first`, so the one that stops soonest comes first.
pub fn prime_power_totals(
  rule: pure fn(Int, Int) -> Number,
  n: Int,
  first: Int,
  last: Int,
) -> List<Number> {
  require n >= 1, 0 <= first - 1 <= last <= max(n / (n.isqrt() + 1), 1)

  // The totals are kept at each different `n / z` from the first z on, smallest first.
  (root, reach) = (n.isqrt(), n / first)
  var limits = operand.quotients_of(n)
  size = limits.size
  limits.truncate(size - first + 1)
  sieve_limit = max(reach.isqrt(), 17)
  small_primes = primes.up_to(sieve_limit)
  var sums = in_shares(0, limits, 30 * least_share, (low, highs) => {
    var found = List<Number>(), sum = Tally {}, high = highs[0]
    wheel.each_prime(low, highs[highs.size - 1], small_primes, sieve_limit, prime => {
      while prime > high {
        found.push(sum.total())
        high = highs[found.size]
      }

      sum.add(rule(prime, 1))
    })

    found.grow_to(highs.size, sum.total())
    found
  })

  // So far they cover the primes. Each round adds the other numbers whose least prime is this one:
  // its higher powers, and its powers times the numbers that are made of larger primes.
  for prime in reverse small_primes {
    if prime * prime > reach { continue }
    var values: List<Number> = [rule(prime, 1)], power = prime
    while power <= reach / prime {
      power *= prime
      values.push(rule(prime, values.size + 1))
    }

    up_to_prime = copy sums[prime - 1]
    for i in reverse 0..limits.size {
      if limits[i] < prime * prime { break }
      var sum = sums[i], rest = limits[i] / prime, z = size - i, exponent = 1
      while rest >= prime {
        if rest > root { z *= prime }
        larger = sums[if rest > root { size - z } else { rest - 1 }].sub(up_to_prime)
        sum = sum.add(values[exponent - 1].mul(larger)).add(values[exponent])
        (rest, exponent) = (rest / prime, exponent + 1)
      }

      sums[i] = sum
    }
  }

  List.filled_by(last - first + 1, i => sums[size - last + i].add(Number(1)))
}

// Returns what `sums_after(start, ends)` would, which is the sum of some terms after `start` and up
// to each of `ends`. Each core is given at least `least` of those terms at a time.
fn in_shares(
  start: Int,
  ends: [Int],
  least: Int,
  sums_after: pure fn(Int, [Int]) -> List<Number>,
) -> List<Number> {
  largest = ends.last() else return []
  count = largest - start
  if count <= least { return sums_after(start, ends) }

  share = least * (count / least / 1024 + 1)
  shares = parallel.filled_by(count.ceil_div(share), i => {
    low = start + i * share
    high = low + min(share, largest - low)
    inside = ends[ends.partition_point(x => x <= low)..ends.partition_point(x => x <= high)]
    sums_after(low, inside.list() + [high].list())
  })

  // A share's last sum is that of all its terms.
  var found = List<Number>(), before = Number(0)
  for sums in take shares {
    for sum in sums[..sums.size - 1] { found.push(before.add(sum)) }
    before = before.add(sums[sums.size - 1])
  }

  found
}

// A sum that stays in a register while it fits in an Int.
type Tally { recent: Int = 0, rest: Number = Number(0) }

inline fn Tally.add(edit self, take number: Number) {
  claim @recent + @rest.value() == old @recent + (old self).rest.value() + (old number).value()

  if number.to_int() is not some(n) {
    @rest = @rest.add(number)
  } else if @recent.checked_add(n) is some(sum) {
    @recent = sum
  } else {
    (@rest, @recent) = (@rest.add(Number(@recent)), n)
  }
}

inline fn Tally.total(self) -> Number { @rest.add(Number(@recent)) }
