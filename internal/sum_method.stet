// Chooses how a sum over quotients finds the sum of the values in each run.

import ./base { Base }
import ./product { Factor, Product }

pub type Method =
  | scan            // Goes through the values up to the smallest limit.
  | differences     // Finds each limit's totals first, and subtracts them.
  | batches(Base)   // The product is this base, whose totals are found at just the runs' ends.
  | geometric(Int)  // The product is this number to the power n, so each run follows from the last.

// Whether the product is one copy of this base.
pub spec fn is_just(product: Product, base: Base) -> Bool {
  (every count: Int { product.first_values(count) == base.first_values(count) })
    and (base is :identity or any factor in product.factors { identical(factor.base, base) })
}

// `least` is the smallest limit.
pub fn choose(product: Product, limits: [Int], least: Int) -> Method {
  claim if result is :batches(base) { is_just(product, base) }
  claim if result is :geometric(ratio) { is_just(product, :exponential(ratio)) }

  if product.lone_base() is some(lone) {
    if lone is :exponential(ratio) and lone.growth() > 0.0 { return :geometric(ratio) }

    // A prime-power rule's values have to be sieved. For the other bases, a run in a batch takes as
    // long as several values in a scan, so a scan is only quicker if the runs are short.
    if lone is not :prime_powers(_) {
      return if F64(least) <= 8.0 * root_of(limits) { :scan } else { :batches(lone) }
    }
  }

  if is_better_to_scan(product, limits, least) { :scan } else { :differences }
}

// Returns the root of the sum of the different limits. About that far, each term is a run of its
// own, and there are about as many runs again after it.
fn root_of(limits: [Int]) -> F64 {
  var sum = 0.0
  for limit in Set.of(limits) { sum += F64(limit) }
  sum.sqrt()
}

// Whether to go through the values up to `least`, and not to find each different limit's totals.
fn is_better_to_scan(product: Product, limits: [Int], least: Int) -> Bool {
  // Most terms are runs of their own here. Totals can only be cut off well above a limit's root.
  if F64(least) <= 2.0 * root_of(limits) { return true }

  var of_totals = Cost {}
  for limit in Set.of(limits) {
    of_totals = of_totals.add(cost_of_totals(product, limit, least))
  }

  cost_of_scan(product, least).is_below(of_totals)
}

// An estimate, in which a step is about as long as it takes to sieve a value and add it up.
//
// A sum gets slower with fewer terms by just as much as the estimates are wrong, so they count only
// work that's really done. The figures were measured on four cores, around where a scan and totals
// take equally long.
data Cost { steps: F64 = 0.0, bytes: F64 = 0.0 }

fn Cost.add(self, other: Cost) -> Cost {
  Cost { steps: @steps + other.steps, bytes: @bytes + other.bytes }
}

fn Cost.is_below(self, other: Cost) -> Bool { @steps_beside(other) < other.steps_beside(self) }

// Once memory comes to a gigabyte, it's worth twice as long to do with less than half as much.
fn Cost.steps_beside(self, other: Cost) -> F64 {
  if @bytes > max(1e9, 2.0 * other.bytes) { 2.0 * @steps } else { @steps }
}

// Returns the cost of going through the values up to `least`.
fn cost_of_scan(product: Product, least: Int) -> Cost {
  var steps = 1.0, bytes = 0.0
  if product.factors.any(factor => factor.base is :prime_powers(_)) { steps += 1.0 }

  // It has to hold all the values of what it can't sieve.
  (sieved, others) = product.split_off_multiplicative()
  if not others.factors.is_empty() {
    steps += 1.0 + F64(convolutions(others.factors) + min(sieved.factors.size, 1)) / 2.0
    bytes = 16.0
  }

  // Each of an exponential's values is found by squaring.
  steps += 6.0 * F64(others.factors.count(factor => factor.base is :exponential(_)))
  n = F64(least)
  Cost { steps: steps * n, bytes: bytes * n }.add(cost_of_long_numbers(product, n * n / 2.0))
}

// Returns the cost of finding the totals at one limit's quotients, as far as `least`.
fn cost_of_totals(product: Product, limit: Int, least: Int) -> Cost {
  (n, root) = (F64(limit), F64(limit).sqrt())

  // Each convolution makes lists as long as the root, and a division makes twice as many.
  divides = product.factors.any(factor => factor.exponent.to_integer().negative)
  var steps = 10.0 * F64(convolutions(product.factors) + Int(divides) + 1) * (root + 50.0)

  // It only takes `n^(2/3)` steps if neither side is sparse.
  dense = product.factors.filter(factor => not is_sparse(factor.base, limit))
  steps += F64(convolutions(dense)) * n.cbrt().powi(2) / 3.0

  // A high convolution power's totals outgrow an Int.
  bits = product.factors.map(factor => factor.exponent.to_integer().magnitude.bit_length())
  steps *= max(F64(bits.max() else 0) / 5.0, 1.0)

  for factor in product.factors {
    match factor.base {
      :power(exponent) => steps += 64.0 * F64(exponent)
      :prime_powers(_) => steps += n.pow(0.75) + F64(least) / 64.0
      :rule(_) => steps += 16.0 * root
      else => {}
    }
  }

  // Where the ways meet, a limit is a quarter of `least²`, and its long totals cost a little less
  // than the scan's long values. Further down they cost far less.
  Cost { steps, bytes: 128.0 * root }.add(cost_of_long_numbers(product, 1.6 * n))
}

// With an exponential in a product, its value or total at x has about x times `growth` bits.
// Returns the cost of those at some numbers that add up to `sum`.
fn cost_of_long_numbers(product: Product, sum: F64) -> Cost {
  var growth = 0.0
  for factor in product.factors { growth = max(growth, factor.base.growth()) }
  Cost { steps: growth * sum / 8.0, bytes: growth * sum / 4.0 }
}

// Whether it's sure to be 0 as often as the squares are, up to the root of the limit.
fn is_sparse(base: Base, limit: Int) -> Bool {
  match base {
    :squares => true
    :table(table) => table.tail is :zeros and table.size() <= limit.isqrt().isqrt()
    else => false
  }
}

// Returns about how many convolutions it takes to multiply the factors out by squaring. A division
// counts as one more.
fn convolutions(factors: [Factor]) -> Int {
  exponents = factors.map(factor => factor.exponent.to_integer())
  products = exponents.sum(each => each.magnitude.bit_length() + each.magnitude.count_ones() - 1)
  max(products - 1, 0) + Int(exponents.any(each => each.negative))
}
