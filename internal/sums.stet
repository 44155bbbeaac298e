// Sums over quotients, a run at a time. No quotient changes within a run, so all of its terms have
// one weight, and only the sum of their values is needed.

import ./base { Base }
import ./batches { Batches }
import ./definitions { Values, terms_to, total_to, value_at }
import ./differences { Differences, are_kept }
import ./geometric { Geometric }
import ./listing
import ./number { Number, SumOfProducts }
import ./power_sums
import ./product { Product }
import ./runs { Runs, is_least }
import ./scan { Scan }
import ./sum_method { Method }
import ./totals

// Whether `sum` is proved from end to end for this product, whichever way it goes.
pub spec fn is_proved_for(product: Product) -> Bool {
  listing.needs_no_sieve(product) and totals.has_plain_totals(product)
}

// Returns the sum of `f(d)` times the weight of the quotients by d, for d from 1 to `least`. That's
// the smallest limit.
pub fn sum<E>(
  product: Product,
  limits: [Int],
  least: Int,
  weight: fn([Int]) -> Number fails E,
) -> Number fails E {
  require is_least(least, limits)
  claim if every d in 1..least + 1 { weight(limits.map(limit => limit / d)) returns _ } { succeeds }
  claim every weights: Values {
    if succeeds
        and is_proved_for(product)
        and (every d in 1..least + 1 {
          weight(limits.map(limit => limit / d)) returns each
            and each.value() == value_at(weights.items, d)
        }) {
      result.value() == terms_to(product.first_values(least), weights.items, least)
    }
  }

  method = sum_method.choose(product, limits, least)
  sum_of_runs(RunSums.new(method, product, limits, least), limits, least, weight)
}

// Gives the sum of the values in each run, one after another.
type RunSums = scan(Scan) | differences(Differences) | batches(Batches) | geometric(Geometric)

// It has no claim of its own, so the proof of `sum` reads it. With one, the importer in
// slow/importer_by_quotients.sh isn't proved.
fn RunSums.new(method: Method, product: Product, limits: [Int], least: Int) -> RunSums {
  require is_least(least, limits)

  match method {
    :scan => :scan(Scan.new(product, least))
    :differences => :differences(Differences.new(product, limits, least))
    :batches(lone) => {
      proof base.sums_are_totals(lone, least)
      :batches(Batches.new(lone, limits, least))
    }
    :geometric(ratio) => {
      proof base.sums_are_totals(:exponential(ratio), least)
      prove every x in 0..least + 1 {
        power_sums.powers_to(ratio, x) == Base.exponential(ratio).sum_to(x)
      } by {
        base.closed_form(:exponential(ratio), x)
      }

      :geometric(Geometric.new(ratio))
    }
  }
}

// Whether it has f's values up to `least`, and has given those up to `done`.
spec fn RunSums.is_at(self, f: [Int], done: Int, least: Int) -> Bool {
  match self {
    :scan(scan) => scan.is_of(f) and scan.done == done
    :differences(differences) =>
      are_kept(differences.kept, f, least) and differences.before.value() == total_to(f, done)
    :batches(batches) => 0 <= done <= least
      and batches.done() == done
      and batches.base.has_plain_total()
      and every x in 0..least + 1 { batches.base.sum_to(x) == total_to(f, x) }
    :geometric(geometric) => geometric.done == done
      and every x in 0..least + 1 { power_sums.powers_to(geometric.ratio, x) == total_to(f, x) }
  }
}

// The next run ends at `end`, which is a quotient of this limit.
inline fn RunSums.sum_next_run(edit self, end: Int, limit: Int) -> Number {
  claim every f: Values {
    every done: Int {
      every least: Int {
        if (old self).is_at(f.items, done, least)
            and 1 <= end <= least
            and end <= limit
            and limit / (limit / end) == end {
          @is_at(f.items, end, least)
            and result.value() == total_to(f.items, end) - total_to(f.items, done)
        }
      }
    }
  }

  match edit self {
    :scan(scan) => scan.sum_next_run(end)
    :differences(differences) => differences.sum_next_run(end, limit)
    :batches(batches) => batches.sum_next_run(end)
    :geometric(geometric) => geometric.sum_next_run(end)
  }
}

// The same as `sum`, wherever the runs' values come from.
fn sum_of_runs<E>(
  take source: RunSums,
  limits: [Int],
  least: Int,
  weight: fn([Int]) -> Number fails E,
) -> Number fails E {
  require is_least(least, limits)
  claim if every d in 1..least + 1 { weight(limits.map(limit => limit / d)) returns _ } { succeeds }
  claim every f: Values {
    every weights: Values {
      if succeeds
          and (old source).is_at(f.items, 0, least)
          and (every d in 1..least + 1 {
            weight(limits.map(limit => limit / d)) returns each
              and each.value() == value_at(weights.items, d)
          }) {
        result.value() == terms_to(f.items, weights.items, least)
      }
    }
  }

  spec start = source
  var runs = Runs.new(limits, least), found = SumOfProducts.new()
  while runs.end < least {
    invariant identical(runs.limits, limits) and runs.least == least
    invariant every f: Values {
      if start.is_at(f.items, 0, least) { source.is_at(f.items, runs.end, least) }
    }

    invariant every f: Values {
      every weights: Values {
        if start.is_at(f.items, 0, least)
            and (every d in 1..least + 1 {
              weight(limits.map(limit => limit / d)) returns each
                and each.value() == value_at(weights.items, d)
            }) {
          found.value() == terms_to(f.items, weights.items, runs.end)
        }
      }
    }

    spec done = runs.end
    runs.advance()
    spec end = runs.end
    prove limits.map(limit => limit / (done + 1)) == runs.quotients
    prove every f: Values {
      every weights: Values {
        if (every d in 1..least + 1 {
          weight(limits.map(limit => limit / d)) returns each
            and each.value() == value_at(weights.items, d)
        }) {
          terms_to(f.items, weights.items, end)
            == terms_to(f.items, weights.items, done)
              + (total_to(f.items, end) - total_to(f.items, done)) * value_at(
                weights.items,
                done + 1,
              )
        }
      }
    } by {
      one_weight(f.items, weights.items, done, end)
    }

    values = source.sum_next_run(runs.end, runs.ending_limit)
    if not values.is_zero() { found.add(values, weight(runs.quotients)) }
  }

  found.total()
}

// Terms with one weight come to the sum of their values, times that weight.
proof fn one_weight(f: [Int], weights: [Int], done: Int, end: Int) {
  spec weight = value_at(weights, done + 1)

  require 0 <= done <= end, every d in done + 1..end + 1 { value_at(weights, d) == weight }
  decreases end

  claim terms_to(f, weights, end)
    == terms_to(f, weights, done) + (total_to(f, end) - total_to(f, done)) * weight

  if done < end { one_weight(f, weights, done, end - 1) }
}
