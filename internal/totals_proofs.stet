// Why each way of finding a total gives the sum of the values.

part of totals

proof fn shortest_totals(product: Product, n: Int) {
  require n >= 1
  claim if product.factors.is_empty() { total_to(product.first_values(n), n) == 1 }
  claim if product.factors is [f] and f.exponent.value() == 1 {
    total_to(product.first_values(n), n) == f.base.sum_to(n)
  }

  prove every x in 1..n + 1 { total_to(identity_of(n), x) == 1 }

  if product.factors is [f] {
    laws.low_powers(f.base.first_values(n))
    laws.identity_changes_nothing(f.base.first_values(n))
    base.sums_are_totals(f.base, n)
  }
}

proof fn totals_of_base(function: Base, low: [Int], n: Int) {
  require 1 <= n <= Int.max_value(), low == function.first_values(n.isqrt())
  claim every x in 0..n.isqrt() + 1 { total_to(low, x) == total_to(function.first_values(n), x) }
  claim every z in 1..n + 1 {
    function.sum_to(n / z) == total_to(function.first_values(n), n / z)
  } by {
    prove 0 <= n / z <= n
  }

  base.sums_are_totals(function, n)
  laws.totals_agree(low, function.first_values(n), n.isqrt())
}
