// Products and quotients of columns, a block at a time. Item `n - 1` of each is the value at n.
// The tests compare these with the plain, proved versions in bulk.stet.

import ./bulk
import ./column { Column, Source, View, block_size, spilled }
import ./number { Number }

const lanes = 8

// The smaller number of a split, which is at most the square root of a list's size.
type Stride = Int where 1 <= it <= 1 << 28

// The product of two functions, as far as the shorter column goes.
pub data Convolution { f: Frozen<Column>, g: Frozen<Column> }

pub Convolution is Source {
  fn produce(self, start: Int, size: Int, emit: fn(Int, Number)) {
    sums = Sums.of_splits(@f.view(), @g.view(), start, size, 1)
    for i in 0..size { emit(i, sums.at(i)) }
  }
}

// The function whose product with g is h. A proper divisor is at most half its number, so once the
// first half of the values is known, the rest can be found in any order.
pub type Quotient { known: Column, h: Frozen<Column>, g: Frozen<Column> }

pub fn Quotient.new(take h: Frozen<Column>, take g: Frozen<Column>, count: Size) -> Quotient {
  require 1 <= count <= min(h.cells.size, g.cells.size), g.at(0).is_unit()

  var known = Column.zeros(min(count, (count / 2 + 1).round_up(block_size)))
  first_size = min(count, block_size)
  first_block =
    bulk.divide(List.filled_by(first_size, i => h.at(i)), List.filled_by(first_size, i => g.at(i)))
  for i, value in first_block { known.set(i, value) }

  var blocks = 1
  while blocks < known.spills.size {
    done = blocks * block_size
    known.cells.edit_split(done, (edit cells, edit later_cells) => {
      known.spills.edit_split(blocks, (edit spills, edit later_spills) => {
        step = Step { known: View { cells, spills }, h: h.view(), g: g.view() }
        column.fill(
          edit later_cells.first_items(done),
          edit later_spills.first_items(blocks),
          done,
          step,
        )
      })
    })

    blocks *= 2
  }

  Quotient { known, h, g }
}

pub Quotient is Source {
  fn produce(self, start: Int, size: Int, emit: fn(Int, Number)) {
    if start + size <= @known.cells.size {
      for i in 0..size { emit(i, @known.at(start + i)) }
    } else {
      Step { known: @known.view(), h: @h.view(), g: @g.view() }.produce(start, size, emit)
    }
  }
}

// A quotient's later values, up to twice as far as those that are known.
data Step { known: View, h: View, g: View }

Step is Source {
  fn produce(self, start: Int, size: Int, emit: fn(Int, Number)) {
    // This is what the product has so far, less what it should have. Multiplying by `g(1)` divides
    // by it too, since it's 1 or -1.
    var excess = Sums.of_splits(@known, @g, start, size, 2)
    excess.add_row(0, 1, @known.at(0), @g, Number(-1), @h, start, start + size)
    if @g.at(0) == Number(1) {
      for i in 0..size { emit(i, excess.at(i).neg()) }
    } else {
      for i in 0..size { emit(i, excess.at(i)) }
    }
  }
}

// A sum for each number in a block. A term that doesn't fit in `ints` goes into `rest`, which is
// empty until one does.
type Sums { ints: List<Int>, rest: List<Number> }

// For each of the `size` numbers after `start`, returns the sum of `f(a) * g(b)` over its splits
// in which neither factor is below `least`.
fn Sums.of_splits(f: View, g: View, start: Int, size: Int, least: Int) -> Sums {
  var sums = Sums { ints: List.filled(size, 0), rest: [] }

  // Taking both orders of a pair together keeps `a` small, and so the inner loop long.
  last = start + size
  for a in least..=last.isqrt() {
    if f.cells[a - 1] == 0 and g.cells[a - 1] == 0 { continue }
    (f_a, g_a) = (f.at(a - 1), g.at(a - 1))
    if a * a > start { sums.add_slowly(a * a - start - 1, f_a.mul(g_a)) }
    after = max(a, start / a)
    sums.add_row(a * (after + 1) - start - 1, a, f_a, g, g_a, f, after, last / a)
  }

  sums
}

// For each b above `after` and up to `last`, adds `x * xs(b) + y * ys(b)` to a sum. The first goes
// at `first`, and each of the others `stride` further on.
inline fn Sums.add_row(
  edit self,
  first: Int,
  stride: Int,
  x: Number,
  xs: View,
  y: Number,
  ys: View,
  after: Int,
  last: Int,
) {
  var done = after
  while done < last {
    if x.to_int() is some(small_x) and y.to_int() is some(small_y) {
      edit ints = @ints[first + (done - after) * stride..]
      done += add_pairs(
        edit ints,
        stride,
        small_x,
        xs.cells[done..last],
        small_y,
        ys.cells[done..last],
      )
      if done == last { break }
    }

    @add_slowly(first + (done - after) * stride, x.mul(xs.at(done)).add(y.mul(ys.at(done))))
    done += 1
  }
}

// Adds `x * xs[i] + y * ys[i]` to `sums[i * stride]` for each i, and stops early if something may
// not fit in an Int. Returns how many it did.
simd fn add_pairs(edit sums: [Int], stride: Stride, x: Int, xs: [Int], y: Int, ys: [Int]) -> Int {
  require xs.size == ys.size

  // With values from `-half` up to `half`, each product is at most 2^61, so the terms that are used
  // haven't wrapped. A spilled cell is outside that range.
  weight_bits = ((x ^ (x >> 63)) | (y ^ (y >> 63))).bit_width()
  if weight_bits > 60 { return 0 }
  half = 1 << (61 - weight_bits)

  var done = 0
  while done + lanes <= xs.size {
    (by_x, by_y) = (xs[done..done + lanes], ys[done..done + lanes])
    var terms = [0; lanes], seen = 0
    for k in 0..lanes {
      terms[k] = x *% by_x[k] +% y *% by_y[k]
      seen |= (by_x[k] +% half) | (by_y[k] +% half)
    }

    if u64.wrap(seen) >= u64(2 * half) { break }
    edit span = sums[done * stride..][..=(lanes - 1) * stride]
    for k in 0..lanes {
      span[k * stride] = span[k * stride].checked_add(terms[k]) else return done + k
    }

    done += lanes
  }

  for i in done..min(done + lanes, xs.size) {
    if u64.wrap((xs[i] +% half) | (ys[i] +% half)) >= u64(2 * half) { return i }
    sums[i * stride] = sums[i * stride].checked_add(x *% xs[i] +% y *% ys[i]) else return i
  }

  min(done + lanes, xs.size)
}

fn Sums.add_slowly(edit self, i: Int, term: Number) {
  if term.to_int() is some(n) and @ints[i].checked_add(n) is some(sum) {
    @ints[i] = sum
  } else {
    @rest.grow_to(@ints.size, Number(0))
    @rest[i] = @rest[i].add(term)
  }
}

inline fn Sums.at(self, i: Int) -> Number {
  if @rest.is_empty() or @rest[i].is_zero() {
    Number(@ints[i])
  } else {
    Number(@ints[i]).add(@rest[i])
  }
}
