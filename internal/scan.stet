// Goes once through a function's values, and adds up one run of them after another. It holds
// one window of them at a time, so it needs little more memory than their recipe does.

import ./column { Source, block_size }
import ./definitions { Values, total_to, value_at }
import ./listing { Recipe }
import ./number { Number, SumOfProducts }
import ./product { Product }

// A window has enough blocks to keep the cores busy.
const usual_window = 64 * block_size

pub type Scan {
  recipe: Frozen<Recipe>,
  count: Size,
  // The next values after `start`.
  window: List<Number>,
  start: Size,
  // Where the last run ended.
  pub readonly done: Size,
}

// Whether it's going through these values.
pub spec fn Scan.is_of(self, f: [Int]) -> Bool {
  @recipe.value.gives(f, @count)
    and @start <= @done <= @start + @window.size <= @count
    and every i in 0..@window.size { @window[i].value() == value_at(f, @start + i + 1) }
}

// Prepares to go through the values up to `count`.
pub fn Scan.new(product: Product, count: Size, window_size: Size = usual_window) -> Scan {
  require count >= 1, window_size >= 1
  claim result.done == 0
  claim if listing.needs_no_sieve(product) { result.is_of(product.first_values(count)) }

  recipe = Frozen.of(Recipe.new(product, count))
  var window = List.filled(min(window_size, count), Number(0))
  column.fill_list(edit window, Later { recipe, skipped: 0 })
  Scan { recipe, count, window, start: 0, done: 0 }
}

// Returns the sum of the values that are after the last run, and up to `end`.
pub inline fn Scan.sum_next_run(edit self, end: Int) -> Number {
  require @done <= end <= @count
  claim @done == end
  claim every f: Values {
    if (old self).is_of(f.items) {
      @is_of(f.items) and result.value() == total_to(f.items, end) - total_to(f.items, old @done)
    }
  }

  var sum = SumOfProducts.new()
  while @done < end {
    invariant every f: Values {
      if (old self).is_of(f.items) {
        @is_of(f.items) and sum.value() == total_to(f.items, @done) - total_to(f.items, old @done)
      }
    }

    if @done == @start + @window.size { @advance() }
    sum.add(@window[@done - @start], Number(1))
    @done += 1
  }

  sum.total()
}

fn Scan.advance(edit self) {
  claim @done == old @done, @start == @done, @count == old @count
  claim every f: Values {
    if (old self).is_of(f.items) { @is_of(f.items) }
  }

  @start = @done
  @window.truncate(@count - @start)
  column.fill_list(edit @window, Later { recipe: @recipe, skipped: @start })
}

// Gives a recipe's values, without the first ones.
data Later { recipe: Frozen<Recipe>, skipped: Size }

Later is Source {
  fn produce(self, start: Int, size: Int, emit: fn(Int, Number)) {
    @recipe.value.produce(@skipped + start, size, emit)
  }

  spec fn may_give(self, i: Int, item: Int) -> Bool { @recipe.value.may_give(@skipped + i, item) }
}
