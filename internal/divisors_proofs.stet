// Why going through each divisor's partners gives the sum over every split.

part of divisors

spec fn partner_count(parts: [PrimePower], a: Int) -> Int {
  claim result >= 1

  if parts.is_empty() {
    1
  } else {
    partner_count(parts[..parts.size - 1], a) * (spare_of(parts, a) + 1)
  }
}

// The indexes that fit with `a`, in order.
spec fn partner(parts: [PrimePower], a: Int, rank: Int) -> Int {
  if parts.is_empty() { return 0 }
  rest = parts[..parts.size - 1]
  partner(rest, a, rank % partner_count(rest, a)) + rank / partner_count(rest, a) * count_of(rest)
}

spec fn rank_of(parts: [PrimePower], a: Int, b: Int) -> Int {
  if parts.is_empty() { return 0 }
  rest = parts[..parts.size - 1]
  rank_of(rest, a, b % count_of(rest)) + b / count_of(rest) * partner_count(rest, a)
}

proof fn partner_fits(parts: [PrimePower], a: Int, rank: Int) {
  spec b = partner(parts, a, rank)

  require a >= 0, 0 <= rank < partner_count(parts, a)
  decreases parts.size

  claim 0 <= b < count_of(parts), fit(parts, a, b), rank_of(parts, a, b) == rank

  if parts.last() is some(last) {
    spec rest = parts[..parts.size - 1]
    spec (low, high) = (rank % partner_count(rest, a), rank / partner_count(rest, a))
    partner_fits(rest, a, low)
    indexes.digits(partner(rest, a, low), high, count_of(rest))
  }
}

proof fn rank_finds(parts: [PrimePower], a: Int, b: Int) {
  spec rank = rank_of(parts, a, b)

  require fit(parts, a, b)
  decreases parts.size

  claim 0 <= rank < partner_count(parts, a), partner(parts, a, rank) == b

  if parts.size >= 1 {
    spec rest = parts[..parts.size - 1]
    spec (low, high) = (b % count_of(rest), b / count_of(rest))
    rank_finds(rest, a, low)
  }
}

// The terms of the product at index c whose index in f is below `end`.
spec fn terms_before(parts: [PrimePower], f: [Int], g: [Int], c: Int, end: Int) -> Int {
  decreases end

  if end < 1 { return 0 }
  a = end - 1
  term = if c >= a and fit(parts, a, c - a) {
    value_at(f, a + 1) * value_at(g, c - a + 1)
  } else {
    0
  }

  terms_before(parts, f, g, c, a) + term
}

// The same terms, among the splits of n that go up to `last`.
spec fn splits_before(parts: [PrimePower], f: [Int], g: [Int], n: Int, last: Int, end: Int) -> Int {
  decreases last

  if last < 1 { return 0 }
  is_in = n % last == 0 and index_of(parts, last) < end
  splits_before(parts, f, g, n, last - 1, end)
    + if is_in { value_at(f, last) * value_at(g, n / last) } else { 0 }
}

proof fn one_more_index(parts: [PrimePower], f: [Int], g: [Int], n: Int, last: Int, a: Int) {
  spec d = point(parts, a)

  require are_primes(parts), n >= 1, multiplied(parts) % n == 0, 0 <= a < count_of(parts)
  decreases last

  claim splits_before(parts, f, g, n, last, a + 1)
    == splits_before(parts, f, g, n, last, a)
      + if d <= last and n % d == 0 { value_at(f, d) * value_at(g, n / d) } else { 0 }

  if last >= 1 {
    one_more_index(parts, f, g, n, last - 1, a)
    indexes.index_undoes_point(parts, a)
    if n % last == 0 { indexes.point_undoes_index(parts, last) }
  }
}

proof fn none_or_all(parts: [PrimePower], f: [Int], g: [Int], n: Int, last: Int) {
  require are_primes(parts), n >= 1, multiplied(parts) % n == 0
  decreases last
  claim splits_before(parts, f, g, n, last, 0) == 0
  claim splits_before(parts, f, g, n, last, count_of(parts)) == splits_up_to(f, g, n, last)

  if last >= 1 {
    none_or_all(parts, f, g, n, last - 1)
    if n % last == 0 { indexes.point_undoes_index(parts, last) }
  }
}

proof fn terms_are_splits(
  parts: [PrimePower],
  f_view: [Int],
  g_view: [Int],
  f: [Int],
  g: [Int],
  c: Int,
  end: Int,
) {
  spec n = point(parts, c)

  require is_view_of(parts, f_view, f), is_view_of(parts, g_view, g)
  require 0 <= c < count_of(parts), 0 <= end <= count_of(parts)
  decreases end

  claim terms_before(parts, f_view, g_view, c, end) == splits_before(parts, f, g, n, n, end)

  indexes.point_divides(parts, c)
  if end >= 1 {
    terms_are_splits(parts, f_view, g_view, f, g, c, end - 1)
    one_more_index(parts, f, g, n, n, end - 1)
    indexes.fit_is_dividing(parts, end - 1, c)
  }
}

proof fn terms_are_the_product(
  parts: [PrimePower],
  f_view: [Int],
  g_view: [Int],
  f: [Int],
  g: [Int],
) {
  require f.size == multiplied(parts), is_view_of(parts, f_view, f), is_view_of(parts, g_view, g)
  claim every c in 0..f_view.size {
    terms_before(parts, f_view, g_view, c, f_view.size)
      == value_at(product_of(f, g), point(parts, c))
  } by {
    indexes.point_divides(parts, c)
    terms_are_splits(parts, f_view, g_view, f, g, c, f_view.size)
    none_or_all(parts, f, g, point(parts, c), point(parts, c))
  }
}

// The first items of the view whose product with g is h.
spec fn solved(parts: [PrimePower], h: [Int], g: [Int], count: Int) -> [Int] {
  opaque

  decreases count
  claim result.size == max(count, 0)

  if count < 1 { return [] }
  before = solved(parts, h, g, count - 1)
  before
    + [(value_at(h, count) - terms_before(parts, before, g, count - 1, count - 1)) * value_at(g, 1)]
}

proof fn same_terms(parts: [PrimePower], f: [Int], other: [Int], g: [Int], c: Int, end: Int) {
  require every a in 1..end + 1 { value_at(f, a) == value_at(other, a) }
  claim terms_before(parts, f, g, c, end) == terms_before(parts, other, g, c, end)
}

proof fn solved_in_turn(parts: [PrimePower], h: [Int], g: [Int], count: Int, a: Int) {
  spec all = solved(parts, h, g, count)

  require 0 <= a < count
  decreases count

  claim all[a] == (value_at(h, a + 1) - terms_before(parts, all, g, a, a)) * value_at(g, 1)

  same_terms(parts, all, solved(parts, h, g, count - 1), g, a, a)
  if a < count - 1 { solved_in_turn(parts, h, g, count - 1, a) }
}

proof fn only_one_solution(parts: [PrimePower], q: [Int], h: [Int], g: [Int], end: Int) {
  require is_invertible(g), end <= q.size, q.size == h.size
  require every c in 0..q.size { terms_before(parts, q, g, c, q.size) == h[c] }
  decreases end
  claim every c in 0..end { solved(parts, h, g, q.size)[c] == q[c] }

  if end >= 1 {
    spec c = end - 1
    only_one_solution(parts, q, h, g, c)
    solved_in_turn(parts, h, g, q.size, c)
    same_terms(parts, q, solved(parts, h, g, q.size), g, c, c)
    indexes.ends(parts, c)
    prove every later in end..q.size + 1 {
      terms_before(parts, q, g, c, later) == terms_before(parts, q, g, c, end)
    }
  }
}

proof fn solution_is_the_quotient(
  parts: [PrimePower],
  found: [Int],
  h_view: [Int],
  g_view: [Int],
  h: [Int],
  g: [Int],
) {
  require h.size == multiplied(parts), is_view_of(parts, h_view, h), is_view_of(parts, g_view, g)
  require is_invertible(g_view), found == solved(parts, h_view, g_view, h_view.size)
  claim is_view_of(parts, found, quotient(h, g, h.size))

  spec q = quotient(h, g, h.size)
  spec q_view = range_list(0, count_of(parts)).map(i => value_at(q, point(parts, i)))
  indexes.ends(parts, 0)
  laws.quotient_undoes(h, g)
  terms_are_the_product(parts, q_view, g_view, q, g)
  only_one_solution(parts, q_view, h_view, g_view, q_view.size)
}

// The terms of the product at the prime's i-th power, whose exponent in f is below `end`.
pub spec fn powers_before(f: [Int], g: [Int], prime: Int, i: Int, end: Int) -> Int {
  decreases end

  if end < 1 { return 0 }
  powers_before(f, g, prime, i, end - 1)
    + value_at(f, prime.power(end - 1)) * value_at(g, prime.power(i - (end - 1)))
}

pub proof fn one_part(part: PrimePower) {
  claim count_of([part]) == part.exponent + 1, multiplied([part]) == part.prime.power(part.exponent)
  claim every i in 0..part.exponent + 1 { point([part], i) == part.prime.power(i) }
}

pub proof fn at_a_prime_power(f: [Int], g: [Int], part: PrimePower, i: Int) {
  require is_prime(part.prime), f.size == part.prime.power(part.exponent), 0 <= i <= part.exponent
  claim value_at(product_of(f, g), part.prime.power(i)) == powers_before(f, g, part.prime, i, i + 1)

  spec f_view = range_list(0, part.exponent + 1).map(k => value_at(f, part.prime.power(k)))
  spec g_view = range_list(0, part.exponent + 1).map(k => value_at(g, part.prime.power(k)))
  one_part(part)
  terms_are_the_product([part], f_view, g_view, f, g)
  prove every a in 0..i + 1 { fit([part], a, i - a) }
  prove every end in 0..part.exponent + 2 {
    terms_before([part], f_view, g_view, i, end)
      == powers_before(f, g, part.prime, i, min(end, i + 1))
  }
}
