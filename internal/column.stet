// A long list of whole numbers, of which most are expected to fit in an Int. It takes half the room
// of a list of Numbers, and cores can fill it side by side.

import parallel
import ./definitions { total_to }
import ./number { Number }

// A column is filled a block at a time, and one of this size fits in a processor's cache.
pub const block_size = 1 << 15

// A cell with this in it stands for a number in its block's spill.
pub const spilled = Int.min_value()

// A block's spill is empty if it has no spilled cell. Otherwise it has an item for each cell, which
// is `spilled` for the others. So columns with the same numbers are equal.
pub data Column { cells: List<Int>, spills: List<List<Number>> }

// The numbers that a column stands for.
pub spec fn Column.items(self) -> [Int] { items_of(@cells, @spills) }

pub spec fn items_of(cells: [Int], spills: [List<Number>]) -> [Int] {
  opaque

  claim result.size == cells.size
  claim every i in 0..cells.size { result[i] == item_of(cells, spills, i) }

  range_list(0, cells.size).map(i => item_of(cells, spills, i))
}

pub spec fn item_of(cells: [Int], spills: [List<Number>], i: Int) -> Int {
  if not 0 <= i < cells.size { return 0 }
  if i / block_size >= spills.size { return cells[i] }
  decoded(cells[i], spills[i / block_size], i % block_size)
}

// The number that the cell at place i of a block stands for.
pub spec fn decoded(cell: Int, spill: [Number], i: Int) -> Int {
  if cell == spilled and 0 <= i < spill.size { spill[i].value() } else { cell }
}

// Something that can work out any block of a column.
pub trait Source {
  // Calls `emit` with each place below `size` in turn, and the item that's that far past `start`.
  pure produce(self, start: Int, size: Int, emit: fn(Int, Number))

  // What's claimed of the item at a place.
  spec may_give(self, _i: Int, _item: Int) -> Bool { true }
}

pub fn Column.zeros(size: Size) -> Column {
  claim result.cells.size == size, result.spills.size == size.ceil_div(block_size)
  claim every cell in result.cells { cell == 0 }

  Column { cells: List.filled(size, 0), spills: List.filled(size.ceil_div(block_size), []) }
}

pub fn Column.from_source(size: Size, source: any Source) -> Column {
  claim result.cells.size == size
  claim every i in 0..size { source.may_give(i, result.items()[i]) }

  var column = Column.zeros(size)
  fill(edit column.cells, edit column.spills, 0, source)
  column
}

pub fn Column.filled_by(size: Size, item: pure fn(Int) -> Number) -> Column {
  claim result.cells.size == size
  claim every i in 0..size {
    if item(i) returns number { result.items()[i] == number.value() }
  }

  var column = Column.zeros(size)
  edit cells = column.cells
  edit spills = column.spills
  parallel.each_index(spills.size, block => {
    invariant every k in 0..min(size, block * block_size) {
      if item(k) returns number { item_of(cells, spills, k) == number.value() }
    }

    edit chunk = cells.chunk_up_to(block, block_size)
    fill_block_by(edit chunk, edit spills[block], block * block_size, item)
  })

  column
}

inline fn fill_block_by(
  edit cells: [Int],
  edit spill: List<Number>,
  start: Int,
  item: fn(Int) -> Number,
) {
  claim every k in start..start + cells.size {
    if item(k) returns number {
      decoded(cells[k - start], spill, k - start) == number.value()
    }
  }

  for i in 0..cells.size { store(edit cells, edit spill, i, item(start + i)) }
}

// Fills the blocks of a column that begin at `start`.
internal fn fill(edit cells: [Int], edit spills: [List<Number>], start: Int, source: any Source) {
  proved require cells.size <= spills.size * block_size
  claim every i in 0..cells.size { source.may_give(start + i, item_of(cells, spills, i)) }

  parallel.each_index(spills.size, block => {
    invariant every k in 0..min(cells.size, block * block_size) {
      source.may_give(start + k, item_of(cells, spills, k))
    }

    edit chunk = cells.chunk_up_to(block, block_size)
    fill_block(edit chunk, edit spills[block], start + block * block_size, source)
  })
}

inline fn fill_block(edit cells: [Int], edit spill: List<Number>, start: Int, source: any Source) {
  claim every i in 0..cells.size { source.may_give(start + i, decoded(cells[i], spill, i)) }

  source.produce(start, cells.size, (i, number) => {
    invariant every k in 0..min(i, cells.size) {
      source.may_give(start + k, decoded(cells[k], spill, k))
    }

    store(edit cells, edit spill, i, number)
  })
}

// Replaces the numbers with the source's first items.
pub fn fill_list(edit numbers: [Number], source: any Source) {
  claim every i in 0..numbers.size { source.may_give(i, numbers[i].value()) }

  numbers.parallel_chunks(block_size, (start, edit chunk) => {
    invariant every k in 0..min(start, numbers.size) { source.may_give(k, numbers[k].value()) }

    fill_chunk(edit chunk, start, source)
  })
}

inline fn fill_chunk(edit numbers: [Number], start: Int, source: any Source) {
  claim every i in 0..numbers.size { source.may_give(start + i, numbers[i].value()) }

  source.produce(start, numbers.size, (i, number) => {
    invariant every k in 0..min(i, numbers.size) { source.may_give(start + k, numbers[k].value()) }

    numbers[i] = number
  })
}

// Sets a cell of one block.
pub inline fn store(edit cells: [Int], edit spill: List<Number>, i: Int, number: Number) {
  claim 0 <= i < cells.size
  claim every k in 0..cells.size {
    decoded(cells[k], spill, k)
      == if k == i { number.value() } else { decoded((old cells)[k], old spill, k) }
  }

  claim every k in 0..cells.size { k == i or cells[k] == (old cells)[k] }

  if number.to_int() is some(n) and n != spilled {
    cells[i] = n
  } else {
    spill.grow_to(cells.size, Number(spilled))
    cells[i] = spilled
    spill[i] = number
  }
}

// Sets a cell. If it was spilled before, the column may no longer equal one with the same numbers.
pub inline fn Column.set(edit self, i: Int, number: Number) {
  claim @cells.size == old @cells.size, @spills.size == old @spills.size
  claim every k in 0..@cells.size {
    @items()[k] == if k == i { number.value() } else { (old self).items()[k] }
  }

  block = i / block_size
  store(edit @cells.chunk_up_to(block, block_size), edit @spills[block], i % block_size, number)
}

// A column, or its first blocks.
pub data View { cells: [Int], spills: [List<Number>] }

pub spec fn View.items(self) -> [Int] { items_of(@cells, @spills) }

pub fn Column.view(self) -> View { View { cells: @cells, spills: @spills } }

pub inline fn View.at(self, i: Int) -> Number {
  claim 0 <= i < @cells.size and result.value() == @items()[i]

  if @cells[i] != spilled { Number(@cells[i]) } else { @spills[i / block_size][i % block_size] }
}

pub inline fn Column.at(self, i: Int) -> Number {
  claim 0 <= i < @cells.size and result.value() == @items()[i]

  @view().at(i)
}

pub fn Column.has_spills(self) -> Bool {
  claim if not result { @items() == @cells }

  @spills.any(spill => not spill.is_empty())
}

// Returns the sum of the items from `start` up to `end`.
pub fn View.sum(self, start: Int, end: Int) -> Number {
  claim result.value() == total_to(@items(), end) - total_to(@items(), start)

  var small: i128 = 0, large = Number(0)
  for i, cell in @cells[start..end] {
    if cell != spilled { small += cell } else { large = large.add(@at(start + i)) }
  }

  large.add(Number.from_i128(small))
}

pub fn Column.sum(self, start: Int, end: Int) -> Number { @view().sum(start, end) }

// Replaces each item with the sum of the items up to it.
pub fn Column.accumulate(edit self) {
  require @spills.size == @cells.size.ceil_div(block_size)
  claim @cells.size == old @cells.size
  claim every i in 0..@cells.size { @items()[i] == total_to((old self).items(), i + 1) }

  spec items = @items()
  before = @totals_before_blocks()
  edit cells = @cells
  edit spills = @spills
  parallel.each_index(spills.size, block => {
    invariant every k in 0..cells.size {
      item_of(cells, spills, k)
        == if k < block * block_size { total_to(items, k + 1) } else { items[k] }
    }

    edit chunk = cells.chunk_up_to(block, block_size)

    accumulate_block(edit chunk, edit spills[block], before[block])
  })
}

fn Column.totals_before_blocks(self) -> List<Number> {
  claim result.size == @spills.size
  claim every block in 0..result.size {
    result[block].value() == total_to(@items(), block * block_size)
  }

  var before = parallel.filled_by(@spills.size, block => {
    @sum(max(block - 1, 0) * block_size, block * block_size)
  })

  for block in 1..before.size { before[block] = before[block].add(before[block - 1]) }

  before
}

spec fn block_items(cells: [Int], spill: [Number]) -> [Int] {
  opaque

  claim result.size == cells.size
  claim every i in 0..cells.size { result[i] == decoded(cells[i], spill, i) }

  range_list(0, cells.size).map(i => decoded(cells[i], spill, i))
}

fn accumulate_block(edit cells: [Int], edit spill: List<Number>, before: Number) {
  spec given = block_items(old cells, old spill)
  claim every i in 0..cells.size {
    decoded(cells[i], spill, i) == before.value() + total_to(given, i + 1)
  }

  items = spill.take()
  var sum = before, done = 0
  if items.is_empty() and sum.to_int() is some(start) {
    done = accumulate_ints(edit cells, start)
    if done > 0 { sum = Number(cells[done - 1]) }
  }

  for i in done..cells.size {
    invariant sum.value() == before.value() + total_to(given, i)

    invariant every k in i..cells.size { cells[k] == (old cells)[k] }

    sum = sum.add(if cells[i] != spilled { Number(cells[i]) } else { items[i] })
    store(edit cells, edit spill, i, sum)
  }
}

// Returns how many cells it did before a sum didn't fit in one.
fn accumulate_ints(edit cells: [Int], start: Int) -> Int {
  claim 0 <= result <= cells.size
  claim every k in 0..result {
    cells[k] != spilled and cells[k] == start + total_to(old cells, k + 1)
  }

  claim every k in result..cells.size { cells[k] == (old cells)[k] }

  var sum = start
  for i, edit cell in cells {
    sum = sum.checked_add(cell) else return i
    if sum == spilled { return i }
    cell = sum
  }

  cells.size
}
