// Goes once through a function's values, for running totals that are asked for in rising order. It
// holds one window of them at a time, so it needs no more memory than their recipe does.

import ./column { Column, Source, block_size }
import ./listing { Recipe }
import ./number { Number }
import ./product { Product }

// A window has enough blocks to keep the cores busy.
const usual_window = 64 * block_size

pub type Scan {
  recipe: Frozen<Recipe>,
  count: Size,
  window_size: Size,
  // The window begins after `start`, and this is the total up to there.
  start: Size,
  before: Number,
  // Item i is the sum of the window's first `i + 1` values.
  sums: Column,
}

// Prepares to find the totals up to `count`.
pub fn Scan.new(product: Product, count: Size, window_size: Size = usual_window) -> Scan {
  require count >= 1, window_size >= 1

  recipe = Frozen.of(Recipe.new(product, count))
  sums = sums_of(recipe, 0, min(window_size, count))
  Scan { recipe, count, window_size, start: 0, before: Number(0), sums }
}

// Returns the total up to x, which is no less than the last number that was asked about.
pub inline fn Scan.total_to(edit self, x: Int) -> Number {
  require @start < x <= @count

  while x > @start + @sums.cells.size { @advance() }
  @before.add(@sums.at(x - @start - 1))
}

fn Scan.advance(edit self) {
  @before = @before.add(@sums.at(@sums.cells.size - 1))
  @start += @sums.cells.size
  @sums = sums_of(@recipe, @start, min(@window_size, @count - @start))
}

fn sums_of(recipe: Frozen<Recipe>, start: Size, size: Size) -> Column {
  var sums = Column.from_source(size, Later { recipe, skipped: start })
  sums.accumulate()
  sums
}

// Gives a recipe's values, without the first ones.
data Later { recipe: Frozen<Recipe>, skipped: Size }

Later is Source {
  fn produce(self, start: Int, size: Int, emit: fn(Int, Number)) {
    @recipe.value.produce(@skipped + start, size, emit)
  }
}
