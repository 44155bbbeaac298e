// Products and quotients of columns, a block at a time. Item `n - 1` of each is the value at n.
// Each source's `may_give` says what its items are, and column.stet proves that of what it stores.

part splits_proofs

import ./bulk
import ./column { Column, Source, View, block_size, item_of, spilled }
import ./definitions { is_invertible, product_at, quotient_at, value_at }
import ./number { Number, exact }
import ./pairs { pair }

const lanes = 8

// The smaller number of a split, which is at most the square root of a list's size.
type Stride = Int where 1 <= it <= 1 << 28

// The product of two functions, as far as the shorter column goes.
pub data Convolution { f: Frozen<Column>, g: Frozen<Column> }

pub Convolution is Source {
  fn produce(self, start: Int, size: Int, emit: fn(Int, Number)) {
    sums = Sums.of_splits(@f.view(), @g.view(), start, size, 1)
    for i in 0..size { emit(i, sums.at(i)) }
  }

  spec fn may_give(self, i: Int, item: Int) -> Bool {
    item == product_at(@f.items(), @g.items(), i + 1)
  }
}

// The function whose product with g is h. A proper divisor is at most half its number, so once the
// first half of the values is known, the rest can be found in any order.
pub type Quotient { known: Column, pub readonly h: Frozen<Column>, pub readonly g: Frozen<Column> }
  claim is_invertible(@g.items())
  claim are_known(@known.view(), @h.items(), @g.items(), @known.cells.size)

// Whether the first `count` items are the quotient's.
spec fn are_known(known: View, h: [Int], g: [Int], count: Int) -> Bool {
  every i in 0..min(count, known.cells.size) {
    item_of(known.cells, known.spills, i) == quotient_at(h, g, i + 1)
  }
}

pub fn Quotient.new(take h: Frozen<Column>, take g: Frozen<Column>, count: Size) -> Quotient {
  require 1 <= count <= min(h.cells.size, g.cells.size), g.at(0).is_unit()
  claim result.h.items() == (old h).items(), result.g.items() == (old g).items()

  var known = Column.zeros(min(count, (count / 2 + 1).round_up(block_size)))
  spec size = known.cells.size
  first_size = min(count, block_size)
  first_block = first_quotients(h.view(), g.view(), first_size)
  for i, value in first_block {
    invariant every k in 0..min(i, size) {
      known.items()[k] == quotient_at(h.items(), g.items(), k + 1)
    }

    known.set(i, value)
  }

  var blocks = 1
  while blocks < known.spills.size {
    // The first `blocks` blocks are right.
    invariant are_known(known.view(), h.items(), g.items(), blocks * block_size)

    double_known(edit known.cells, edit known.spills, blocks, h.view(), g.view())
    blocks *= 2
  }

  Quotient { known, h, g }
}

fn first_quotients(h: View, g: View, count: Size) -> List<Number> {
  claim result.size == count
  claim every i in 0..count {
    result[i].value() == quotient_at(h.items(), g.items(), i + 1)
  }

  (dividend, divisor) = (List.filled_by(count, i => h.at(i)), List.filled_by(count, i => g.at(i)))
  values = bulk.divide(dividend, divisor)
  proof pairs.still_a_quotient(exact(values), exact(dividend), exact(divisor), h.items(), g.items())
  proof pairs.only_one_quotient(exact(values), h.items(), g.items(), count)
  values
}

// Works out as many blocks again as are known.
fn double_known(edit cells: [Int], edit spills: [List<Number>], blocks: Int, h: View, g: View) {
  proved require blocks >= 1, cells.size <= spills.size * block_size, is_invertible(g.items())
  proved require are_known(View { cells, spills }, h.items(), g.items(), blocks * block_size)
  claim are_known(View { cells, spills }, h.items(), g.items(), 2 * blocks * block_size)

  done = blocks * block_size
  cells.edit_split(done, (edit known_cells, edit later_cells) => {
    spills.edit_split(blocks, (edit known_spills, edit later_spills) => {
      step = Step { known: View { cells: known_cells, spills: known_spills }, h, g }
      column.fill(
        edit later_cells.first_items(done),
        edit later_spills.first_items(blocks),
        done,
        step,
      )
    })
  })
}

pub Quotient is Source {
  fn produce(self, start: Int, size: Int, emit: fn(Int, Number)) {
    if start + size <= @known.cells.size {
      for i in 0..size { emit(i, @known.at(start + i)) }
    } else {
      Step { known: @known.view(), h: @h.view(), g: @g.view() }.produce(start, size, emit)
    }
  }

  spec fn may_give(self, i: Int, item: Int) -> Bool {
    item == quotient_at(@h.items(), @g.items(), i + 1)
  }
}

// A quotient's later values, up to twice as far as those that are known.
type Step { known: View, h: View, g: View }
  claim is_invertible(@g.items())
  claim are_known(@known, @h.items(), @g.items(), @known.cells.size)

Step is Source {
  fn produce(self, start: Int, size: Int, emit: fn(Int, Number)) {
    // Multiplying by `g(1)` divides by it too, since it's 1 or -1.
    excess = @excess(start, size)
    if @g.at(0) == Number(1) {
      for i in 0..size { emit(i, excess.at(i).neg()) }
    } else {
      for i in 0..size { emit(i, excess.at(i)) }
    }
  }

  spec fn may_give(self, i: Int, item: Int) -> Bool {
    item == quotient_at(@h.items(), @g.items(), i + 1)
  }
}

// Returns what the product with g has so far, less what it should have.
fn Step.excess(self, start: Int, size: Int) -> Sums {
  require start >= 1, (start + size) / 2 <= @known.cells.size
  claim result.ints.size == size
  claim every i in 0..size {
    quotient_at(@h.items(), @g.items(), start + i + 1)
      == if value_at(@g.items(), 1) == 1 { -result.item(i) } else { result.item(i) }
  }

  var excess = Sums.of_splits(@known, @g, start, size, 2)
  excess.add_row(0, 1, @known.at(0), @g, Number(-1), @h, start, start + size)
  prove every i in 0..size {
    quotient_at(@h.items(), @g.items(), start + i + 1)
      == if value_at(@g.items(), 1) == 1 { -excess.item(i) } else { excess.item(i) }
  } by {
    pairs.quotient_from_half(@known.items(), @h.items(), @g.items(), start + i + 1)
  }

  excess
}

// A sum for each number in a block. A term that doesn't fit in `ints` goes into `rest`, which is
// empty until one does.
type Sums { ints: List<Int>, rest: List<Number> }

spec fn Sums.item(self, i: Int) -> Int {
  if not 0 <= i < @ints.size { return 0 }
  @ints[i] + if i < @rest.size { @rest[i].value() } else { 0 }
}

// For each of the `size` numbers after `start`, returns the sum of `f(a) * g(b)` over its splits
// in which neither factor is below `least`.
fn Sums.of_splits(f: View, g: View, start: Int, size: Int, least: Int) -> Sums {
  require start >= 0, least == 1 or (least == 2 and start >= 1)
  claim result.ints.size == size
  claim every i in 0..size {
    result.item(i) == pairs.all_from(f.items(), g.items(), start + i + 1, least)
  }

  var sums = Sums { ints: List.filled(size, 0), rest: [] }

  // Taking both orders of a pair together keeps `a` small, and so the inner loop long.
  last = start + size
  root = last.isqrt()
  for a in least..root + 1 {
    invariant every i in 0..size {
      sums.item(i) == pairs.between(f.items(), g.items(), start + i + 1, least, a - 1)
    }

    sums.add_splits_by(a, f, g, start)
  }

  prove every i in 0..size {
    sums.item(i) == pairs.all_from(f.items(), g.items(), start + i + 1, least)
  } by {
    pairs.root_is_far_enough(f.items(), g.items(), start + i + 1, least, root)
  }

  sums
}

// Adds the splits whose smaller factor is `a`.
inline fn Sums.add_splits_by(edit self, a: Int, f: View, g: View, start: Int) {
  proved require start >= 0, a >= 1, a * a <= start + @ints.size
  claim @ints.size == old @ints.size
  claim every i in 0..@ints.size {
    @item(i) == (old self).item(i) + pair(f.items(), g.items(), start + i + 1, a)
  }

  if f.cells[a - 1] == 0 and g.cells[a - 1] == 0 { return }
  (f_a, g_a) = (f.at(a - 1), g.at(a - 1))
  if a * a > start { @add_slowly(a * a - start - 1, f_a.mul(g_a)) }
  after = max(a, start / a)
  last = (start + @ints.size) / a
  @add_row(a * (after + 1) - start - 1, a, f_a, g, g_a, f, after, last)
}

// What a row adds to the sum that's `offset` past its first, once it has got to `last`.
spec fn row_term(
  offset: Int,
  stride: Int,
  x: Int,
  xs: [Int],
  y: Int,
  ys: [Int],
  after: Int,
  last: Int,
) -> Int {
  if offset < 0 or stride < 1 or offset % stride != 0 { return 0 }
  b = after + 1 + offset / stride
  if b <= last { x * value_at(xs, b) + y * value_at(ys, b) } else { 0 }
}

// For each b above `after` and up to `last`, adds `x * xs(b) + y * ys(b)` to a sum. The first goes
// at `first`, and each of the others `stride` further on.
inline fn Sums.add_row(
  edit self,
  first: Int,
  stride: Int,
  x: Number,
  xs: View,
  y: Number,
  ys: View,
  after: Int,
  last: Int,
) {
  proved require stride >= 1, first >= 0
  claim @ints.size == old @ints.size
  claim every i in 0..@ints.size {
    @item(i)
      == (old self).item(i)
        + row_term(i - first, stride, x.value(), xs.items(), y.value(), ys.items(), after, last)
  }

  var done = after
  while done < last {
    invariant after <= done <= max(after, last) and @ints.size == old @ints.size
    invariant every i in 0..@ints.size {
      @item(i)
        == (old self).item(i)
          + row_term(i - first, stride, x.value(), xs.items(), y.value(), ys.items(), after, done)
    }

    if x.to_int() is some(small_x) and y.to_int() is some(small_y) {
      edit ints = @ints[first + (done - after) * stride..]
      done += add_pairs(
        edit ints,
        stride,
        small_x,
        xs.cells[done..last],
        small_y,
        ys.cells[done..last],
      )
      prove every i in 0..@ints.size {
        @item(i)
          == (old self).item(i)
            + row_term(i - first, stride, x.value(), xs.items(), y.value(), ys.items(), after, done)
      }

      if done == last { break }
    }

    @add_slowly(first + (done - after) * stride, x.mul(xs.at(done)).add(y.mul(ys.at(done))))
    done += 1
  }
}

// Adds `x * xs[i] + y * ys[i]` to `sums[i * stride]` for each i, and stops early if something may
// not fit in an Int. Returns how many it did.
simd fn add_pairs(edit sums: [Int], stride: Stride, x: Int, xs: [Int], y: Int, ys: [Int]) -> Int {
  require xs.size == ys.size
  claim 0 <= result <= xs.size
  claim every b in 0..result { xs[b] != spilled and ys[b] != spilled }
  claim every i in 0..sums.size {
    sums[i] == (old sums)[i] + row_term(i, stride, x, xs, y, ys, 0, result)
  }

  weight_bits = signed_width(x, y)
  if weight_bits > 60 { return 0 }
  half = 1 << (61 - weight_bits)

  var done = 0
  while done + lanes <= xs.size {
    // The sums have just the first `done` terms added, and none of those wrapped.
    invariant every i in 0..sums.size {
      sums[i] == (old sums)[i] + row_term(i, stride, x, xs, y, ys, 0, done)
    }

    (by_x, by_y) = (xs[done..done + lanes], ys[done..done + lanes])
    var terms = [0; lanes], seen = 0
    for k in 0..lanes {
      invariant if u64.wrap(seen) < 2 * half {
        every j in 0..k { -half <= by_x[j] < half and -half <= by_y[j] < half }
      }

      proof keeps_high_bits(seen, (by_x[k] +% half) | (by_y[k] +% half))
      proof if u64.wrap((by_x[k] +% half) | (by_y[k] +% half)) < 2 * half {
        are_within(by_x[k], by_y[k], half)
      }

      terms[k] = x *% by_x[k] +% y *% by_y[k]
      seen |= (by_x[k] +% half) | (by_y[k] +% half)
    }

    if u64.wrap(seen) >= u64(2 * half) { break }
    prove every k in 0..lanes { terms[k] == x * by_x[k] + y * by_y[k] } by {
      fits_in_a_term(x, by_x[k], weight_bits)
      fits_in_a_term(y, by_y[k], weight_bits)
    }

    edit span = sums[done * stride..][..=(lanes - 1) * stride]
    for k in 0..lanes {
      span[k * stride] = span[k * stride].checked_add(terms[k]) else return done + k
    }

    done += lanes
  }

  for i in done..min(done + lanes, xs.size) {
    if u64.wrap((xs[i] +% half) | (ys[i] +% half)) >= u64(2 * half) { return i }
    proof are_within(xs[i], ys[i], half)
    proof fits_in_a_term(x, xs[i], weight_bits)
    proof fits_in_a_term(y, ys[i], weight_bits)
    sums[i * stride] = sums[i * stride].checked_add(x *% xs[i] +% y *% ys[i]) else return i
  }

  min(done + lanes, xs.size)
}

// Returns how many bits the two numbers need, apart from their signs.
inline fn signed_width(x: Int, y: Int) -> Int {
  claim 0 <= result <= 63, -(1 << result) <= x < 1 << result, -(1 << result) <= y < 1 << result

  spread = (x ^ (x >> 63)) | (y ^ (y >> 63))
  prove -spread - 1 <= x <= spread and -spread - 1 <= y <= spread by bits
  spread.bit_width()
}

fn Sums.add_slowly(edit self, i: Int, term: Number) {
  claim @ints.size == old @ints.size
  claim every k in 0..@ints.size {
    @item(k) == (old self).item(k) + if k == i { term.value() } else { 0 }
  }

  if term.to_int() is some(n) and @ints[i].checked_add(n) is some(sum) {
    @ints[i] = sum
  } else {
    @rest.grow_to(@ints.size, Number(0))
    @rest[i] = @rest[i].add(term)
  }
}

inline fn Sums.at(self, i: Int) -> Number {
  claim result.value() == @item(i)

  if @rest.is_empty() or @rest[i].is_zero() {
    Number(@ints[i])
  } else {
    Number(@ints[i]).add(@rest[i])
  }
}
