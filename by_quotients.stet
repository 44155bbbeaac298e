// Questions about the quotients `n / d`, which are always rounded down.

part of dirichlet

// A sum over quotients goes up to its smallest limit, so it has to have one.
pub data NoLimits {}

NoLimits is Shown {
  fn text(self) -> Text { "a sum over quotients needs at least one limit" }
}

// The number isn't `n / d` for any d, so its total wasn't kept.
pub data NotAQuotient { asked: Int, n: Int }

NotAQuotient is Shown {
  fn text(self) -> Text {
    "{@asked} isn't a quotient of {@n}, so there's no total kept for it"
  }
}

// Returns the sum, for d from 1 to the smallest limit, of the value at d times the weight of the
// limits' quotients by d. It's 0 if any limit is less than 1.
//
// The weight is given one quotient for each limit, in their order. It's called at most once for
// each longest run of d over which none of them changes. If it fails, so does the sum.
pub fn Function.sum_over_quotients<E>(
  self,
  limits: [Int],
  weight: fn([Int]) -> Number fails E,
) -> Number fails NoLimits | PastTable | E {
  least = limits.min() else fail NoLimits {}
  if least < 1 { return Number(0) }
  @check_known(least)
  runs.sum(@product, limits, least, weight)
}

// A function's running totals at every quotient of n. It's cheap to copy.
pub type QuotientTotals {
  pub readonly n: Int,
  // It's none if n is less than 1.
  totals: Frozen<Totals>?,
}

// Returns the running totals at every quotient of n, to keep and to ask many times.
//
// It takes about `n^(2/3)` steps and memory for `√n` numbers. A rule adds one pass, as in `total`.
pub fn Function.totals_at_quotients(self, n: Int) -> QuotientTotals fails PastTable {
  if n < 1 { return QuotientTotals { n, totals: none } }
  @check_known(n)
  QuotientTotals { n, totals: Frozen.of(totals.totals_of(@product, n)) }
}

// Returns the different values of `n / d` for d from 1 to n, in rising order.
pub fn QuotientTotals.quotients(self) -> List<Int> {
  if @n < 1 { return [] }
  operand.quotients_of(@n)
}

// Returns the running total up to a quotient of n, or 0 for a number that's less than 1.
pub fn QuotientTotals.total(self, quotient: Int) -> Number fails NotAQuotient {
  if quotient < 1 { return Number(0) }
  if quotient > @n or @n / (@n / quotient) != quotient {
    fail NotAQuotient { asked: quotient, n: @n }
  }

  kept = @totals else panic("a number that has a quotient has totals")
  kept.up_to_quotient(@n / quotient)
}
