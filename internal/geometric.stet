// Adds up one run of an exponential's values after another. Those grow long, so it holds just
// the next one.

import ./number { Number }
import ./power_sums { powers_to }

pub type Geometric {
  pub readonly ratio: Int,
  // Where the last run ended, and the value after that.
  pub readonly done: Int,
  next: Number,
}
  claim @done >= 0 and @next.value() == @ratio.power(@done + 1)

pub fn Geometric.new(ratio: Int) -> Geometric {
  claim result.ratio == ratio, result.done == 0

  Geometric { ratio, done: 0, next: Number(ratio) }
}

// Returns the sum of the values that are after the last run, and up to `end`.
pub fn Geometric.sum_next_run(edit self, end: Int) -> Number {
  require end > @done
  claim @ratio == old @ratio, @done == end
  claim result.value() == powers_to(@ratio, end) - powers_to(@ratio, old @done)

  proof power_sums.later_powers(@ratio, @done, end - @done - 1)
  ratio = Number(@ratio)
  sum = @next.mul(power_sums.geometric(ratio, end - @done - 1).add(Number(1)))
  (@done, @next) = (end, @next.add(sum.mul(ratio.sub(Number(1)))))
  sum
}
