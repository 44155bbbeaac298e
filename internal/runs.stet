// Goes through the runs of a sum's limits. A run is a longest stretch of d over which no
// `limit / d` changes, and the last one ends at the smallest limit.

pub fn is_least(least: Int, limits: [Int]) -> Bool {
  least >= 1 and limits.has(least) and limits.all(limit => limit >= least)
}

pub type Runs {
  pub readonly limits: [Int],
  pub readonly least: Int,
  // Where this run ends, which is 0 before the first.
  pub readonly end: Int,
  // A limit that has `end` as one of its quotients.
  pub readonly ending_limit: Int,
  // Each limit's quotient in this run, and the last d that gives it.
  pub readonly quotients: List<Int>,
  lasts: List<Int>,
}
  claim 0 <= @end <= @least and @quotients.size == @limits.size and @lasts.size == @limits.size
  claim every k in 0..@limits.size {
    @limits[k] >= @least and is_at(@limits[k], @quotients[k], @lasts[k], @end)
  }

// Whether d gives this quotient, and `last` is the last number that does. At 0, neither is found
// yet.
spec fn is_at(limit: Int, quotient: Int, last: Int, d: Int) -> Bool {
  quotient >= 1
    and if d == 0 {
      last == 0
    } else {
      last == limit / quotient and limit / (quotient + 1) < d <= last
    }
}

// `least` is the smallest of the limits.
pub inline fn Runs.new(limits: [Int], least: Int) -> Runs {
  require is_least(least, limits)
  claim identical(result.limits, limits), result.least == least, result.end == 0

  (quotients, lasts) = (List.filled(limits.size, 1), List.filled(limits.size, 0))
  Runs { limits, least, end: 0, ending_limit: least, quotients, lasts }
}

// Moves on to the next run.
pub inline fn Runs.advance(edit self) {
  require @end < @least
  claim identical(@limits, old @limits), @least == old @least
  claim old @end < @end <= @ending_limit and @ending_limit / (@ending_limit / @end) == @end
  claim every d in old @end + 1..@end + 1 { @limits.map(limit => limit / d) == @quotients }

  done = @end
  var end = @least, ending_limit = @least
  for i, limit in @limits {
    // No quotient so far changes before `end`.
    invariant every k in 0..i {
      is_at(@limits[k], @quotients[k], @lasts[k], done + 1) and end <= @lasts[k]
    }

    if @lasts[i] == done {
      (@quotients[i], @lasts[i]) = next_quotient(limit, @quotients[i], done)
    }

    proof quotient_stays(limit, @quotients[i], @lasts[i], done + 1)
    if @lasts[i] < end { (end, ending_limit) = (@lasts[i], limit) }
  }

  proof quotients_stay(@limits, @quotients, @lasts, done, end)
  (@end, @ending_limit) = (end, ending_limit)
}

// Takes a limit's quotient that ends at `done`, and returns the next one and where that ends.
inline fn next_quotient(limit: Int, quotient: Int, done: Int) -> (Int, Int) {
  claim if 0 <= done < limit and is_at(limit, quotient, done, done) {
    is_at(limit, result.0, result.1, done + 1)
  }

  // Up to the limit's root, each d has a quotient of its own. After it, each quotient is one less
  // than the last. Either way that saves one of the two divisions.
  next = if quotient <= done { quotient - 1 } else { limit / (done + 1) }
  (next, if next > done { done + 1 } else { limit / next })
}

proof fn quotient_stays(limit: Int, quotient: Int, last: Int, d: Int) {
  require d >= 1, is_at(limit, quotient, last, d)
  claim every x in d..last + 1 { limit / x == quotient }
  claim 1 <= last <= limit, limit / last == quotient
}

proof fn quotients_stay(limits: [Int], quotients: [Int], lasts: [Int], done: Int, end: Int) {
  require quotients.size == limits.size, lasts.size == limits.size, done >= 0
  require every k in 0..limits.size {
    is_at(limits[k], quotients[k], lasts[k], done + 1) and end <= lasts[k]
  }

  claim every d in done + 1..end + 1 { limits.map(limit => limit / d) == quotients }
}
