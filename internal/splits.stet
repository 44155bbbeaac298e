// Products and quotients of columns, a block at a time. Item `n - 1` of each is the value at n.
// The tests compare these with the plain, proved versions in bulk.stet.

import ./bulk
import ./column { Column, Source, View, block_size, spilled }
import ./number { Number }

// The product of two functions, as far as the shorter column goes.
pub data Convolution { f: Frozen<Column>, g: Frozen<Column> }

pub Convolution is Source {
  fn produce(self, start: Int, size: Int, emit: fn(Int, Number)) {
    sums = Sums.of_splits(@f.view(), @g.view(), start, size, 1)
    for i in 0..size { emit(i, sums.at(i)) }
  }
}

// The function whose product with g is h. A proper divisor is at most half its number, so once the
// first half of the values is known, the rest can be found in any order.
pub type Quotient { known: Column, h: Frozen<Column>, g: Frozen<Column> }

pub fn Quotient.new(take h: Frozen<Column>, take g: Frozen<Column>, count: Size) -> Quotient {
  require 1 <= count <= min(h.cells.size, g.cells.size), g.at(0).is_unit()

  var known = Column.zeros(min(count, (count / 2 + 1).round_up(block_size)))
  first_size = min(count, block_size)
  first_block =
    bulk.divide(List.filled_by(first_size, i => h.at(i)), List.filled_by(first_size, i => g.at(i)))
  for i, value in first_block { known.set(i, value) }

  var blocks = 1
  while blocks < known.spills.size {
    done = blocks * block_size
    known.cells.edit_split(done, (edit cells, edit later_cells) => {
      known.spills.edit_split(blocks, (edit spills, edit later_spills) => {
        step = Step { known: View { cells, spills }, h: h.view(), g: g.view() }
        column.fill(
          edit later_cells.first_items(done),
          edit later_spills.first_items(blocks),
          done,
          step,
        )
      })
    })

    blocks *= 2
  }

  Quotient { known, h, g }
}

pub Quotient is Source {
  fn produce(self, start: Int, size: Int, emit: fn(Int, Number)) {
    if start + size <= @known.cells.size {
      for i in 0..size { emit(i, @known.at(start + i)) }
    } else {
      Step { known: @known.view(), h: @h.view(), g: @g.view() }.produce(start, size, emit)
    }
  }
}

// A quotient's later values, up to twice as far as those that are known.
data Step { known: View, h: View, g: View }

Step is Source {
  fn produce(self, start: Int, size: Int, emit: fn(Int, Number)) {
    sums = Sums.of_splits(@known, @g, start, size, 2)

    // Multiplying by `g(1)` divides by it too, since it's 1 or -1.
    (first, unit) = (@known.at(0), @g.at(0))
    for i in 0..size {
      emit(i, @h.at(start + i).sub(sums.at(i)).sub(first.mul(@g.at(start + i))).mul(unit))
    }
  }
}

// A sum for each number in a block. A term that doesn't fit in `ints` goes into `rest`, which is
// empty until one does.
type Sums { ints: List<Int>, rest: List<Number> }

// For each of the `size` numbers after `start`, returns the sum of `f(a) * g(b)` over its splits
// in which neither factor is below `least`.
fn Sums.of_splits(f: View, g: View, start: Int, size: Int, least: Int) -> Sums {
  var sums = Sums { ints: List.filled(size, 0), rest: [] }

  // Taking both orders of a pair together keeps `a` small, and so the inner loop long.
  last = start + size
  for a in least..=last.isqrt() {
    (f_a, g_a) = (f.cells[a - 1], g.cells[a - 1])
    if f_a == 0 and g_a == 0 { continue }
    if a * a > start {
      sums.add_slowly(a * a - start - 1, f.at(a - 1).mul(g.at(a - 1)))
    }

    // This is the index of b, and so one less than it.
    var next = max(a, start / a)
    end = last / a
    while next < end {
      if f_a != spilled and g_a != spilled {
        edit ints = sums.ints[a * (next + 1) - start - 1..]
        next += add_pairs(edit ints, a, f_a, g.cells[next..end], g_a, f.cells[next..end])
        if next == end { break }
      }

      term = f.at(a - 1).mul(g.at(next)).add(g.at(a - 1).mul(f.at(next)))
      sums.add_slowly(a * (next + 1) - start - 1, term)
      next += 1
    }
  }

  sums
}

// Adds `x * xs[i] + y * ys[i]` to `sums[i * stride]` for each i, until something doesn't fit in an
// Int. Returns how many it did.
inline fn add_pairs(edit sums: [Int], stride: Int, x: Int, xs: [Int], y: Int, ys: [Int]) -> Int {
  require xs.size == ys.size

  var at = 0
  for i, by_x in xs {
    by_y = ys[i]
    if by_x == spilled or by_y == spilled { return i }
    first = x.checked_mul(by_x) else return i
    second = y.checked_mul(by_y) else return i
    both = first.checked_add(second) else return i
    sums[at] = sums[at].checked_add(both) else return i
    at += stride
  }

  xs.size
}

fn Sums.add_slowly(edit self, i: Int, term: Number) {
  if term.to_int() is some(n) and @ints[i].checked_add(n) is some(sum) {
    @ints[i] = sum
  } else {
    @rest.grow_to(@ints.size, Number(0))
    @rest[i] = @rest[i].add(term)
  }
}

inline fn Sums.at(self, i: Int) -> Number {
  if @rest.is_empty() { Number(@ints[i]) } else { Number(@ints[i]).add(@rest[i]) }
}
