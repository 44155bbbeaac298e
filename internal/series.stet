// A function's values at the powers of one prime. Convolving multiplies them as power series.

part series_proofs

import ./definitions { Values, is_prime, power_of, product_of, value_at }
import ./divisors { powers_before }
import ./laws
import ./number { Number, exact }
import ./primes { PrimePower }

// Whether `series` has f's values at the powers of the prime, where f goes up to the highest.
pub spec fn is_series_of(series: [Int], f: [Int], part: PrimePower) -> Bool {
  is_prime(part.prime)
    and series.size == part.exponent + 1
    and f.size == part.prime.power(part.exponent)
    and every i in 0..series.size { series[i] == value_at(f, part.prime.power(i)) }
}

// Whether g's series is that of `1 / (1 - ratio * x^gap)`.
pub spec fn is_geometric(g: [Int], part: PrimePower, ratio: Int, gap: Int) -> Bool {
  gap >= 1
    and g.size == part.prime.power(part.exponent)
    and value_at(g, 1) == 1
    and every i in 1..part.exponent + 1 {
      value_at(g, part.prime.power(i))
        == if i >= gap { ratio * value_at(g, part.prime.power(i - gap)) } else { 0 }
    }
}

// Convolves with such a function this many times, or with its inverse if that's negative.
internal inline fn work_in(
  edit series: [Number],
  part: PrimePower,
  ratio: Number,
  gap: Int,
  times: Int,
) {
  proved require gap >= 1
  claim every f: Values {
    every g: Values {
      if is_series_of(exact(old series), f.items, part)
          and is_geometric(g.items, part, ratio.value(), gap) {
        is_series_of(exact(series), product_of(f.items, power_of(g.items, times)), part)
      }
    }
  }

  prove every f: Values {
    every g: Values {
      if f.items.size == g.items.size { product_of(f.items, power_of(g.items, 0)) == f.items }
    }
  } by {
    laws.identity_changes_nothing(f.items)
  }

  for done in 0..times.abs() {
    spec before = exact(series)
    if times > 0 { multiply(edit series, ratio, gap) } else { divide(edit series, ratio, gap) }
    prove every f: Values {
      every g: Values {
        if is_series_of(exact(old series), f.items, part)
            and is_geometric(g.items, part, ratio.value(), gap) {
          is_series_of(
            exact(series),
            product_of(f.items, power_of(g.items, if times > 0 { done + 1 } else { -done - 1 })),
            part,
          )
        }
      }
    } by {
      spec lower = if times > 0 { done } else { -done - 1 }
      spec low = product_of(f.items, power_of(g.items, lower))
      laws.next_power(g.items, lower)
      laws.associates(f.items, power_of(g.items, lower), g.items)
      if times > 0 {
        step_up(before, exact(series), low, g.items, part, ratio.value(), gap, before.size)
      } else {
        step_down(before, exact(series), low, g.items, part, ratio.value(), gap)
      }
    }
  }
}

// Whether `high` is `low` over `1 - ratio * x^gap`.
spec fn is_step(low: [Int], high: [Int], ratio: Int, gap: Int) -> Bool {
  gap >= 1 and low.size == high.size and every i in 0..low.size {
    high[i] == low[i] + if i >= gap { ratio * high[i - gap] } else { 0 }
  }
}

inline fn multiply(edit series: [Number], ratio: Number, gap: Int) {
  proved require gap >= 1
  claim is_step(exact(old series), exact(series), ratio.value(), gap)

  for i in gap..series.size {
    invariant every k in 0..series.size {
      series[k].value()
        == (old series)[k].value()
          + if gap <= k < i { ratio.value() * series[k - gap].value() } else { 0 }
    }

    series[i] = series[i].add(ratio.mul(series[i - gap]))
  }
}

inline fn divide(edit series: [Number], ratio: Number, gap: Int) {
  proved require gap >= 1
  claim is_step(exact(series), exact(old series), ratio.value(), gap)

  for i in reverse gap..series.size {
    invariant every k in 0..series.size {
      series[k].value()
        == (old series)[k].value()
          - if k >= gap and k >= i { ratio.value() * (old series)[k - gap].value() } else { 0 }
    }

    series[i] = series[i].sub(ratio.mul(series[i - gap]))
  }
}
