// A long list of whole numbers, of which most are expected to fit in an Int. It takes half the room
// of a list of Numbers, and cores can fill it side by side.

import parallel
import ./number { Number }

// A column is filled a block at a time, and one of this size fits in a processor's cache.
pub const block_size = 1 << 15

// A cell with this in it stands for a number in its block's spill.
pub const spilled = Int.min_value()

// A block's spill is empty if it has no spilled cell. Otherwise it has an item for each cell, which
// is 0 for the others. So columns with the same numbers are equal.
pub data Column { cells: List<Int>, spills: List<List<Number>> }

// Something that can work out any block of a column.
pub trait Source {
  // Calls `emit` with each place below `size` in turn, and the item that's that far past `start`.
  pure produce(self, start: Int, size: Int, emit: fn(Int, Number))
}

pub fn Column.zeros(size: Size) -> Column {
  Column { cells: List.filled(size, 0), spills: List.filled(size.ceil_div(block_size), []) }
}

pub fn Column.from_source(size: Size, source: any Source) -> Column {
  var column = Column.zeros(size)
  fill(edit column.cells, edit column.spills, 0, source)
  column
}

pub fn Column.filled_by(size: Size, item: pure fn(Int) -> Number) -> Column {
  var column = Column.zeros(size)
  edit cells = column.cells
  edit spills = column.spills
  parallel.each_index(spills.size, block => {
    edit chunk = cells.chunk_up_to(block, block_size)
    edit spill = spills[block]
    for i in 0..chunk.size {
      store(edit chunk, edit spill, i, item(block * block_size + i))
    }
  })

  column
}

// Fills the blocks of a column that begin at `start`.
pub fn fill(edit cells: [Int], edit spills: [List<Number>], start: Int, source: any Source) {
  parallel.each_index(spills.size, block => {
    edit chunk = cells.chunk_up_to(block, block_size)
    edit spill = spills[block]
    source.produce(start + block * block_size, chunk.size, (i, number) => {
      store(edit chunk, edit spill, i, number)
    })
  })
}

// Replaces the numbers with the source's first items.
pub fn fill_list(edit numbers: [Number], source: any Source) {
  numbers.parallel_chunks(block_size, (start, edit chunk) => {
    source.produce(start, chunk.size, (i, number) => { chunk[i] = number })
  })
}

// Sets a cell of one block, which hasn't been spilled before.
pub inline fn store(edit cells: [Int], edit spill: List<Number>, i: Int, number: Number) {
  if number.to_int() is some(n) and n != spilled {
    cells[i] = n
  } else {
    spill.grow_to(cells.size, Number(0))
    cells[i] = spilled
    spill[i] = number
  }
}

// Sets a cell that hasn't been spilled before.
pub inline fn Column.set(edit self, i: Int, number: Number) {
  block = i / block_size
  store(edit @cells.chunk_up_to(block, block_size), edit @spills[block], i % block_size, number)
}

// A column, or its first blocks.
pub data View { cells: [Int], spills: [List<Number>] }

pub fn Column.view(self) -> View { View { cells: @cells, spills: @spills } }

pub inline fn View.at(self, i: Int) -> Number {
  if @cells[i] != spilled { Number(@cells[i]) } else { @spills[i / block_size][i % block_size] }
}

pub inline fn Column.at(self, i: Int) -> Number { @view().at(i) }

pub fn Column.has_spills(self) -> Bool { @spills.any(spill => not spill.is_empty()) }

// Returns the sum of the items from `start` up to `end`.
pub fn Column.sum(self, start: Int, end: Int) -> Number {
  var small: i128 = 0, large = Number(0)
  for i, cell in @cells[start..end] {
    if cell != spilled { small += cell } else { large = large.add(@at(start + i)) }
  }

  large.add(Number.from_i128(small))
}

// Replaces each item with the sum of the items up to it.
pub fn Column.accumulate(edit self) {
  var before = parallel.filled_by(@spills.size, block => {
    @sum(max(block - 1, 0) * block_size, block * block_size)
  })

  for block in 1..before.size { before[block] = before[block].add(before[block - 1]) }
  edit cells = @cells
  edit spills = @spills
  parallel.each_index(spills.size, block => {
    edit chunk = cells.chunk_up_to(block, block_size)
    edit spill = spills[block]
    items = spill.take()
    var sum = before[block], done = 0
    if items.is_empty() and sum.to_int() is some(start) {
      done = accumulate_ints(edit chunk, start)
      if done > 0 { sum = Number(chunk[done - 1]) }
    }

    for i in done..chunk.size {
      sum = sum.add(if chunk[i] != spilled { Number(chunk[i]) } else { items[i] })
      store(edit chunk, edit spill, i, sum)
    }
  })
}

// Returns how many cells it did before a sum didn't fit in one.
fn accumulate_ints(edit cells: [Int], start: Int) -> Int {
  var sum = start
  for i, edit cell in cells {
    sum = sum.checked_add(cell) else return i
    if sum == spilled { return i }
    cell = sum
  }

  cells.size
}
