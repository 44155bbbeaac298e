// Questions about the quotients `n / d`, which are always rounded down.

part of dirichlet

// A sum over quotients goes up to its smallest limit, so it has to have one.
pub data NoLimits {}

NoLimits is Shown {
  fn text(self) -> Text { "a sum over quotients needs at least one limit" }
}

// The number isn't `n / d` for any d, so its total wasn't kept.
pub data NotAQuotient { asked: Int, n: Int }

NotAQuotient is Shown {
  fn text(self) -> Text {
    "{@asked} isn't a quotient of {@n}, so there's no total kept for it"
  }
}

// Returns the sum, for d from 1 to the smallest limit, of the value at d times the weight of the
// limits' quotients by d. It's 0 if any limit is less than 1.
//
// The weight is given one quotient for each limit, in their order. It's called at most once for
// each longest run of d over which none of them changes. If a call fails, so does the sum. But it
// isn't called on a run whose values add up to 0, so a failure there goes unnoticed.
pub fn Function.sum_over_quotients<E>(
  self,
  limits: [Int],
  weight: fn([Int]) -> Number fails E,
) -> Number fails NoLimits | PastTable | E {
  claim if limits.is_empty() { fails NoLimits }
  claim if limits.min() is some(last) {
    if last < 1 { succeeds and result.value() == 0 } else { @is_known_at(last) or fails PastTable }
  }

  // Any other failure is the weight's own.
  claim if limits.min() is some(last)
      and @is_known_at(last)
      and (every d in 1..last + 1 { weight(limits.map(limit => limit / d)) returns _ }) {
    succeeds
  }

  // Item `d - 1` of the weights is the weight of the quotients by d.
  claim every weights: Values {
    if succeeds
        and (@constant.is_zero() or sums.is_proved_for(@product))
        and limits.min() is some(last)
        and (every d in 1..last + 1 {
          weight(limits.map(limit => limit / d)) returns each
            and each.value() == value_at(weights.items, d)
        }) {
      result.value() == terms_to(@first_values(last), weights.items, last)
    }
  }

  least = limits.min() else fail NoLimits {}
  prove every weights: Values {
    terms_to(@first_values(least), weights.items, least)
      == @constant.value() * terms_to(@product.first_values(least), weights.items, least)
  } by {
    multiples.of_terms(@product.first_values(least), @constant.value(), weights.items, least)
  }

  if least < 1 { return Number(0) }
  @check_known(least)
  if @is_surely_zero(:up_to(least)) { return Number(0) }
  scaled(sums.sum(@product, limits, least, weight), @constant)
}

// A function's running totals at every quotient of n. It's cheap to copy.
pub type QuotientTotals {
  pub readonly n: Int,
  constant: Number,
  // These are still to be multiplied by the constant. It's none if they're all known to be 0.
  totals: Frozen<Totals>?,
}

// For claims: whether these are the totals of the function that has these values at 1 to n.
pub spec fn QuotientTotals.are_of(self, values: [Int]) -> Bool {
  kept = @totals else return every x in 1..@n + 1 { total_to(values, x) == 0 }
  every z in 1..@n + 1 {
    @constant.value() * kept.value.total_over(z) == total_to(values, @n / z)
  }
}

// Returns the running totals at every quotient of n, to keep and to ask many times.
//
// It takes about `n^(2/3)` steps and memory for `√n` numbers. A rule adds one pass, as in `total`.
pub fn Function.totals_at_quotients(self, n: Int) -> QuotientTotals fails PastTable {
  claim fails == (n >= 1 and not @is_known_at(n))
  claim if succeeds { result.n == n }
  claim if succeeds and (@constant.is_zero() or totals.has_plain_totals(@product)) {
    result.are_of(@first_values(n))
  }

  prove every x: Int {
    total_to(@first_values(n), x) == @constant.value() * total_to(@product.first_values(n), x)
  } by {
    multiples.of_total(@product.first_values(n), @constant.value(), x)
  }

  if n < 1 {
    return QuotientTotals { n, constant: @constant, totals: none }
  }

  @check_known(n)
  if @is_surely_zero(:up_to(n)) {
    return QuotientTotals { n, constant: @constant, totals: none }
  }

  QuotientTotals { n, constant: @constant, totals: Frozen.of(totals.totals_of(@product, n)) }
}

// Returns the different values of `n / d` for d from 1 to n, in rising order.
pub fn QuotientTotals.quotients(self) -> List<Int> {
  claim every i in 1..result.size { result[i - 1] < result[i] }
  claim every x in result { is_quotient_of(@n, x) }
  claim every d in 1..@n + 1 { result.has(@n / d) }

  if @n < 1 { return [] }
  operand.quotients_of(@n)
}

// Returns the running total up to a quotient of n, or 0 for a number that's less than 1.
pub fn QuotientTotals.total(self, quotient: Int) -> Number fails NotAQuotient {
  claim fails == (quotient >= 1 and not is_quotient_of(@n, quotient))
  claim every f: Values {
    if succeeds and @are_of(f.items) { result.value() == total_to(f.items, quotient) }
  }

  if quotient < 1 { return Number(0) }
  proof operand.comes_back(@n, quotient)
  if quotient > @n or @n / (@n / quotient) != quotient {
    fail NotAQuotient { asked: quotient, n: @n }
  }

  kept = @totals else return Number(0)
  scaled(kept.up_to_quotient(@n / quotient), @constant)
}

// A kept total is the running total up to the very number that was asked about.
pub proof fn kept_total_is_the_total(f: Function, n: Int, x: Int) {
  require f.constant.is_zero() or totals.has_plain_totals(f.product)
  claim if f.totals_at_quotients(n) returns kept {
    if kept.total(x) returns total { total.value() == total_to(f.first_values(n), x) }
  }
}

// A multiple's kept totals are exactly c times its function's, whichever way those are found.
pub proof fn kept_totals_are_multiplied(f: Function, c: Number, n: Int, x: Int) {
  claim if f.times(c) returns multiple and f.totals_at_quotients(n) returns kept {
    if multiple.totals_at_quotients(n) returns multiplied and kept.total(x) returns total {
      if multiplied.total(x) returns found { found.value() == c.value() * total.value() }
    }
  }

  prove if f.times(c) returns multiple and f.totals_at_quotients(n) returns kept {
    if multiple.totals_at_quotients(n) returns multiplied {
      multiplied.constant.value() == c.value() * kept.constant.value()
    }
  }

  // Unless c is 0, the two are sure to be 0 in the same places. Saying so keeps the proof quick.
  prove if f.times(c) returns multiple and c.value() != 0 {
    multiple.constant.is_zero() == f.constant.is_zero()
      and multiple.first.is_zero() == f.first.is_zero()
      and identical(multiple.product, f.product)
  }

  prove if f.times(c) returns multiple and f.totals_at_quotients(n) returns kept {
    if multiple.totals_at_quotients(n) returns multiplied {
      c.value() == 0 or identical(multiplied.totals, kept.totals)
    }
  }
}
