// Sums over quotients, a run at a time. A run is a longest stretch of d over which no `limit / d`
// changes, so all of its terms have one weight, and their values add up to a difference of totals.

import ./number { Number, SumOfProducts }
import ./operand { Totals }
import ./product { Product }
import ./scan { Scan }
import ./totals

// Returns the sum of `f(d)` times the weight of the quotients by d, for d from 1 to `least`. That's
// the smallest limit.
pub fn sum<E>(
  product: Product,
  limits: [Int],
  least: Int,
  weight: fn([Int]) -> Number fails E,
) -> Number fails E {
  source = if is_better_to_scan(product, limits, least) {
    RunSums.scanned(Scan.new(product, least))
  } else {
    RunSums.from_totals(Differences.new(product, limits, least))
  }

  sum_of_runs(source, limits, least, weight)
}

// Gives the sum of the values in each run, one after another.
pub type RunSums = scanned(Scan) | from_totals(Differences)

// The next run ends at `end`, which is a quotient of this limit.
inline fn RunSums.sum_to(edit self, end: Int, limit: Int) -> Number {
  match edit self {
    :scanned(scan) => scan.sum_to(end)
    :from_totals(differences) => differences.sum_to(end, limit)
  }
}

pub fn sum_of_runs<E>(
  take source: RunSums,
  limits: [Int],
  least: Int,
  weight: fn([Int]) -> Number fails E,
) -> Number fails E {
  // Each limit's quotient, and the last d that gives it.
  var quotients = List.filled(limits.size, 0), lasts = List.filled(limits.size, 0)
  var done = 0, found = SumOfProducts.new()
  while done < least {
    var end = least, ending_limit = least
    for i, limit in limits {
      if lasts[i] == done {
        quotients[i] = limit / (done + 1)
        lasts[i] = limit / quotients[i]
      }

      if lasts[i] < end { (end, ending_limit) = (lasts[i], limit) }
    }

    values = source.sum_to(end, ending_limit)
    if not values.is_zero() { found.add(values, weight(quotients)) }
    done = end
  }

  found.total()
}

// Each limit's totals as far as the smallest limit, and the total up to the end of the last run.
pub type Differences { kept: Map<Int, Totals>, before: Number }

pub fn Differences.new(product: Product, limits: [Int], least: Int) -> Differences {
  // A pass for each limit would take many times as long as listing a slow rule's values does.
  summed = product.with_rules_summed(limits, least)
  var kept = Map<Int, Totals>()
  for limit in limits {
    if kept.has(limit) { continue }
    kept[limit] = totals.totals_of(summed, limit, first_within(limit, least))
  }

  Differences { kept, before: Number(0) }
}

inline fn Differences.sum_to(edit self, end: Int, limit: Int) -> Number {
  kept = @kept.get(limit) else panic("every limit has its totals")
  total = kept.up_to_quotient(limit / end)
  total.sub(replace(edit @before, total))
}

// Returns the first z for which `limit / z` is at most `least`.
fn first_within(limit: Int, least: Int) -> Int {
  if limit <= least { 1 } else { limit / (least + 1) + 1 }
}

// Whether to go through the values up to `least`, and not to find each different limit's totals.
// A step is about as long as it takes to list a value and add its term. The figures were measured
// on four cores.
pub fn is_better_to_scan(product: Product, limits: [Int], least: Int) -> Bool {
  var steps = 0.0
  for limit in Set.of(limits) { steps += steps_for_totals(product, limit, least) }

  // A scan has to hold all the values of what it can't sieve. Once those take a gigabyte, it's
  // worth two or three times as long to do without them.
  (_, unsieved) = product.split_off_multiplicative()
  is_large = least > 1 << 26 and not unsieved.factors.is_empty()
  allowance = if is_large { 12.0 + 2.0 * convolutions(unsieved) } else { 1.0 }
  steps > allowance * F64(least)
}

// The steps for each number up to the root are more than the allowance above. So totals are only
// chosen if every limit's root is below half of `least`, and they can be cut off there.
fn steps_for_totals(product: Product, limit: Int, least: Int) -> F64 {
  n = F64(limit)
  var steps = max(convolutions(product), 1.0) * (n.cbrt().powi(2) + 32.0 * n.sqrt())
  for factor in product.factors {
    match factor.base {
      :power(exponent) => steps += 64.0 * F64(exponent)
      :prime_powers(_) => steps += n.pow(0.75) + F64(least) / 64.0
      else => {}
    }
  }

  steps
}

// Returns about how many convolutions it takes to multiply a product out by squaring.
fn convolutions(product: Product) -> F64 {
  F64(product.factors.sum(factor => 2 * factor.exponent.to_integer().magnitude.bit_length() - 1))
}
