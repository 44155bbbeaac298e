// Sums over quotients, a run at a time. A run is a longest stretch of d over which no `limit / d`
// changes, so all of its terms have one weight, and their values add up to a difference of totals.

import ./number { Number, SumOfProducts }
import ./product { Product }
import ./scan { Scan }

// Returns the sum of `f(d)` times the weight of the quotients by d, for d from 1 to `least`. That's
// the smallest limit.
pub fn sum<E>(
  product: Product,
  limits: [Int],
  least: Int,
  weight: fn([Int]) -> Number fails E,
) -> Number fails E {
  var scan = Scan.new(product, least)
  var quotients = List.filled(limits.size, 0), found = SumOfProducts.new()
  var done = 0
  while done < least {
    var end = least
    for i, limit in limits {
      quotients[i] = limit / (done + 1)
      end = min(end, limit / quotients[i])
    }

    values = scan.sum_to(end)
    if not values.is_zero() { found.add(values, weight(quotients)) }
    done = end
  }

  found.total()
}
