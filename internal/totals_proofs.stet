// Why each way of finding a total gives the sum of the values.

part of totals

proof fn totals_of_base(function: Base, low: [Int], n: Int, reach: Int) {
  require 1 <= n <= Int.max_value(), n.isqrt() <= reach, low == function.first_values(n.isqrt())
  claim every x in 0..n.isqrt() + 1 {
    total_to(low, x) == total_to(function.first_values(reach), x)
  }
}

proof fn high_of_base(function: Base, high: [Int], n: Int, first: Int) {
  spec f = function.first_values(n / first)

  require n >= 1, first >= 1
  require every z in first..first + high.size { high[z - first] == function.sum_to(n / z) }

  claim operand.are_high(high, f, n, first)
}

proof fn totals_of_head(function: Product, low: [Int], n: Int) {
  spec root = n.isqrt()
  spec head = head_of(function.first_values(n), root)

  require 1 <= n <= Int.max_value(), low == function.first_values(root)

  claim every x in 0..root + 1 { total_to(low, x) == total_to(head, x) }
  claim every z in 1..n / (root + 1) + 1 { total_to(head, n / z) == total_to(head, root) } by {
    regions.under_the_curve(n, z, root + 1)
  }

  product.values_agree(function.factors, root, n)
}

proof fn rows_of_identity(f: [Int], n: Int, last: Int) {
  require 0 <= last <= n
  decreases last
  claim rows_to(f, identity_of(n), n, last) == total_to(f, last)

  if last >= 1 {
    rows_of_identity(f, n, last - 1)
    prove every x in 1..n + 1 { total_to(identity_of(n), x) == 1 }
  }
}
