// Why a geometric series can be worked in by a recurrence.

part of series

proof fn terms_recur(f: [Int], g: [Int], part: PrimePower, ratio: Int, gap: Int, i: Int, end: Int) {
  require is_geometric(g, part, ratio, gap), 0 <= end <= i <= part.exponent
  decreases end
  claim powers_before(f, g, part.prime, i, end)
    == ratio * powers_before(f, g, part.prime, i - gap, min(end, i - gap + 1))

  if end >= 1 { terms_recur(f, g, part, ratio, gap, i, end - 1) }
}

proof fn product_recurs(f: [Int], g: [Int], part: PrimePower, ratio: Int, gap: Int, i: Int) {
  require is_prime(part.prime),
    is_geometric(g, part, ratio, gap),
    f.size == g.size,
    0 <= i <= part.exponent
  claim value_at(product_of(f, g), part.prime.power(i))
    == value_at(f, part.prime.power(i))
      + if i >= gap {
        ratio * value_at(product_of(f, g), part.prime.power(i - gap))
      } else {
        0
      }

  divisors.at_a_prime_power(f, g, part, i)
  terms_recur(f, g, part, ratio, gap, i, i)
}

proof fn step_up(
  low: [Int],
  high: [Int],
  f: [Int],
  g: [Int],
  part: PrimePower,
  ratio: Int,
  gap: Int,
  end: Int,
) {
  require is_series_of(low, f, part),
    is_geometric(g, part, ratio, gap),
    is_step(low, high, ratio, gap),
    end <= low.size
  decreases end
  claim every i in 0..end { high[i] == value_at(product_of(f, g), part.prime.power(i)) }

  if end >= 1 {
    step_up(low, high, f, g, part, ratio, gap, end - 1)
    product_recurs(f, g, part, ratio, gap, end - 1)
  }
}

proof fn step_down(
  high: [Int],
  low: [Int],
  f: [Int],
  g: [Int],
  part: PrimePower,
  ratio: Int,
  gap: Int,
) {
  require is_series_of(high, product_of(f, g), part),
    is_geometric(g, part, ratio, gap),
    is_step(low, high, ratio, gap)
  claim every i in 0..low.size { low[i] == value_at(f, part.prime.power(i)) } by {
    product_recurs(f, g, part, ratio, gap, i)
  }
}
