// Goes once through a function's values, for running totals that are asked for in rising order. It
// holds one window of them at a time, so it needs no more memory than their recipe does.

import ./column { Source, block_size }
import ./listing { Recipe }
import ./number { Number }
import ./product { Product }

// A window has enough blocks to keep the cores busy.
const usual_window = 64 * block_size

pub type Scan {
  recipe: Frozen<Recipe>,
  count: Size,
  // The next values after `start`.
  window: List<Number>,
  start: Size,
  // The last number that was asked about, and the total up to there.
  done: Size,
  total: Number,
}

// Prepares to find the totals up to `count`.
pub fn Scan.new(product: Product, count: Size, window_size: Size = usual_window) -> Scan {
  require count >= 1, window_size >= 1

  recipe = Frozen.of(Recipe.new(product, count))
  var window = List.filled(min(window_size, count), Number(0))
  column.fill_list(edit window, Later { recipe, skipped: 0 })
  Scan { recipe, count, window, start: 0, done: 0, total: Number(0) }
}

// Returns the total up to x, which is no less than the last number that was asked about.
pub inline fn Scan.total_to(edit self, x: Int) -> Number {
  require @done <= x <= @count

  while @done < x {
    if @done == @start + @window.size { @advance() }
    @total = @total.add(@window[@done - @start])
    @done += 1
  }

  @total
}

fn Scan.advance(edit self) {
  @start = @done
  @window.truncate(@count - @start)
  column.fill_list(edit @window, Later { recipe: @recipe, skipped: @start })
}

// Gives a recipe's values, without the first ones.
data Later { recipe: Frozen<Recipe>, skipped: Size }

Later is Source {
  fn produce(self, start: Int, size: Int, emit: fn(Int, Number)) {
    @recipe.value.produce(@skipped + start, size, emit)
  }
}
