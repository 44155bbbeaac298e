// Gives the sum of one base's values in each run, from its totals at the runs' ends. Those are
// found a batch at a time, which keeps the cores busy and takes little memory.

import ./base { Base }
import ./column { Column, Source, block_size }
import ./formula { Formula }
import ./number { Number }
import ./runs { Runs }

const usual_batch = 8 * block_size

pub type Batches {
  pub readonly base: Base,
  // It has got as far as the end of this batch.
  runs: Runs,
  batch_size: Size,
  // The values are added up until they get this far, or all the way if there's no formula.
  added_up_to: Int,
  formula: Formula?,
  // Where the last batch ended, and then where each run in this one does.
  ends: List<Int>,
  // The totals at those ends. Only their differences count, so they may all be off by one amount.
  totals: Column,
  // How many of this batch's runs have been given.
  given: Size,
}
  claim @given < @ends.size and @ends[@given] >= 0
  claim if @base.has_plain_total() {
    @added_up_to == 0
      and (@formula is some(formula) and identical(formula.base, @base))
      and @totals.cells.size == @ends.size
      and every i in 0..@ends.size { @totals.items()[i] == @base.sum_to(@ends[i]) }
  }

// Where the last run ended.
pub spec fn Batches.done(self) -> Int { @ends[@given] }

// Prepares to go through the runs of these limits, of which `least` is the smallest.
pub fn Batches.new(
  take base: Base,
  limits: [Int],
  least: Int,
  batch_size: Size = usual_batch,
) -> Batches {
  require least >= 1, batch_size >= 1
  claim identical(result.base, old base), result.done() == 0

  added_up_to = if base.has_total_formula(least) { where_formula_pays(base, limits) } else { least }
  formula: Formula? = if added_up_to < least { Formula.new(base, least) } else { none }
  Batches {
    base,
    runs: Runs.new(limits, least),
    batch_size,
    added_up_to,
    formula,
    ends: [0],
    totals: Column.zeros(1),
    given: 0,
  }
}

// A high power's formula takes about as long as adding up 16 of its values, so it only pays once
// the runs are that long. The one at d has about `d² / limit` terms.
fn where_formula_pays(base: Base, limits: [Int]) -> Int {
  claim if base.has_plain_total() { result == 0 }

  largest = limits.max() else panic("there's a limit")
  if base is :power(exponent) and exponent > 16 { 4 * largest.isqrt() } else { 0 }
}

// Returns the sum of the values in the next run, which ends at `end`.
pub inline fn Batches.sum_next_run(edit self, end: Int) -> Number {
  require end >= 1
  claim identical(@base, old @base), @done() == end
  claim if @base.has_plain_total() {
    result.value() == @base.sum_to(end) - @base.sum_to((old self).done())
  }

  if @given == @ends.size - 1 { @advance() }
  if @ends[@given + 1] != end { panic("the batch should have this run next") }
  @given += 1
  @totals.at(@given).sub(@totals.at(@given - 1))
}

fn Batches.advance(edit self) {
  claim identical(@base, old @base), @done() == (old self).done()

  done = @ends[@given]
  if @formula is some(formula) and done >= @added_up_to {
    @ends = next_ends(edit @runs, done, Int.max_value(), @batch_size)
    @totals = Column.from_source(@ends.size, AtEnds { formula, ends: @ends })
  } else {
    @ends = next_ends(edit @runs, done, @added_up_to, @batch_size)
    sums = @base.add_up(done, @ends[1..])
    @totals = Column.filled_by(@ends.size, i => if i == 0 { Number(0) } else { sums[i - 1] })
  }

  @given = 0
}

// Returns `done`, and then the ends of up to `count` runs after it. It stops once it reaches
// `stop`.
fn next_ends(edit runs: Runs, done: Int, stop: Int, count: Size) -> List<Int> {
  claim result.size >= 1 and result[0] == done

  var ends: List<Int> = [done]
  while runs.end < min(stop, runs.least) and ends.size <= count {
    runs.advance()
    ends.push(runs.end)
  }

  ends
}

data AtEnds { formula: read Formula, ends: [Int] }

AtEnds is Source {
  fn produce(self, start: Int, size: Int, emit: fn(Int, Number)) {
    for i in 0..size { emit(i, @formula.total(@ends[start + i])) }
  }

  spec fn may_give(self, i: Int, item: Int) -> Bool {
    not 0 <= i < @ends.size
      or not @formula.base.has_plain_total()
      or item == @formula.base.sum_to(@ends[i])
  }
}
