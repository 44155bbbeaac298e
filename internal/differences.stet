// Gives the sum of a product's values in each run, as a difference of two totals. It finds them all
// first, at the quotients of each limit.

import ./definitions { total_to }
import ./number { Number }
import ./operand { Totals }
import ./product { Product }
import ./regions
import ./rows
import ./runs { is_least }
import ./totals

// Each limit's totals as far as the smallest limit, and the total up to the end of the last run.
pub type Differences { pub readonly kept: Map<Int, Totals>, pub readonly before: Number }

pub fn Differences.new(product: Product, limits: [Int], least: Int) -> Differences {
  require is_least(least, limits)
  claim result.before.value() == 0
  claim if totals.has_plain_totals(product) {
    are_kept(result.kept, product.first_values(least), least)
  }

  // A pass for each limit would take many times as long as listing a slow rule's values does.
  summed = totals.sum_rules(product, limits, least)
  var kept = Map<Int, Totals>()
  for limit in limits {
    if kept.has(limit) { continue }
    first = first_within(limit, least)
    found = totals.totals_of(product, limit, first, summed)
    proof if totals.has_plain_totals(product) { cut_is_far_enough(found, product, least, first) }
    kept[limit] = found
  }

  Differences { kept, before: Number(0) }
}

// Returns the sum of the values in the next run, which ends at `end`. That's a quotient of `limit`.
pub inline fn Differences.sum_next_run(edit self, end: Int, limit: Int) -> Number {
  kept = @kept.get(limit) else panic("every limit has its totals")
  total = kept.up_to_quotient(limit / end)
  total.sub(replace(edit @before, total))
}

// Returns the first z for which `limit / z` is at most `least`.
fn first_within(limit: Int, least: Int) -> Int {
  proved require 1 <= least <= limit
  claim result == limit / (least + 1) + 1

  if limit <= least { 1 } else { limit / (least + 1) + 1 }
}

// Whether each limit's totals are f's, as far as `least`.
pub spec fn are_kept(kept: Map<Int, Totals>, f: [Int], least: Int) -> Bool {
  every limit, each in kept { are_within(each, limit, f, least) }
}

spec fn are_within(kept: Totals, limit: Int, f: [Int], least: Int) -> Bool {
  every z in 1..limit + 1 {
    limit / z > least or kept.total_over(z) == total_to(f, limit / z)
  }
}

// Every quotient that's at most `least` is within the cut.
proof fn cut_is_far_enough(kept: Totals, function: Product, least: Int, first: Int) {
  spec (n, reach) = (kept.n, kept.n / first)
  spec f = function.first_values(least)

  require least >= 1, first == kept.n / (least + 1) + 1, kept.are_of(function.first_values(reach))

  claim are_within(kept, n, f, least)

  product.values_agree(function.factors, reach, least)
  prove every z in 1..n + 1 { n / z > least or kept.total_over(z) == total_to(f, n / z) } by {
    regions.under_the_curve(n, z, least + 1)
    rows.total_is_right(kept, function.first_values(reach), z)
  }
}
