// A function's first values, of which the last step of working them out is still to do. That lets
// it write them straight to where they're wanted.

import parallel
import ./base { Base }
import ./column { Column, Source }
import ./number { Number }
import ./product { Product }
import ./sieve { Sieve }
import ./splits { Convolution, Quotient }

pub type Recipe =
  | identity
  | stored(Frozen<Column>)
  | one_by_one(Base)
  | sieve(Sieve)
  | convolution(Convolution)
  | quotient(Frozen<Quotient>)

pub Recipe is Source {
  fn produce(self, start: Int, size: Int, emit: fn(Int, Number)) {
    match self {
      :identity => for i in 0..size { emit(i, Number(Int(start + i == 0))) }
      :stored(stored) => for i in 0..size { emit(i, stored.at(start + i)) }
      :one_by_one(base) => for i in 0..size { emit(i, base.at(start + i + 1)) }
      :sieve(sieve) => sieve.produce(start, size, emit)
      :convolution(convolution) => convolution.produce(start, size, emit)
      :quotient(quotient) => quotient.value.produce(start, size, emit)
    }
  }

  spec fn may_give(self, i: Int, item: Int) -> Bool {
    match self {
      :convolution(convolution) => convolution.may_give(i, item)
      :quotient(quotient) => quotient.value.may_give(i, item)
      else => true
    }
  }
}

// Returns the values at 1 to `count`.
pub fn list(product: Product, count: Size) -> List<Number> {
  if count == 0 { return [] }

  // Only one core can make the list, so the others get on with the work meanwhile.
  var (numbers, recipe) = if count <= column.block_size {
    (List.filled(count, Number(0)), Recipe.new(product, count))
  } else {
    parallel.both_complete(() => List.filled(count, Number(0)), () => Recipe.new(product, count))
  }

  column.fill_list(edit numbers, recipe)
  numbers
}

// The same as a column.
pub fn column_of(product: Product, count: Size) -> Column {
  require count >= 1

  Column.from_source(count, Recipe.new(product, count))
}

pub fn Recipe.new(product: Product, count: Size) -> Recipe {
  // The factors that are sure to be multiplicative are sieved together, whatever the others are.
  (sure, others) = product.split_off_multiplicative()
  others.evaluate(
    Recipe.of_multiplicative(sure, count),
    base => Recipe.of_base(base, count),
    recipe => :stored(recipe.finish(count)),
    (f, g) => :convolution(Convolution { f: f.finish(count), g: g.finish(count) }),
    (h, g) => :quotient(Frozen.of(Quotient.new(h.finish(count), g.finish(count), count))),
  )
}

fn Recipe.of_multiplicative(product: Product, count: Size) -> Recipe? {
  proved require product.is_multiplicative()

  match product.factors {
    [] => none
    [f] if f.exponent == Number(1) and f.base is not :prime_powers(_) => Recipe.one_by_one(f.base)
    else => Recipe.sieve(Sieve.new(product, count))
  }
}

fn Recipe.of_base(base: Base, count: Size) -> Recipe {
  match base {
    :identity => :identity
    :table(table) if table.size() >= count => :stored(table.values)
    else => :one_by_one(base)
  }
}

// Returns a column that has at least `count` values.
fn Recipe.finish(self, count: Size) -> Frozen<Column> {
  match self {
    :stored(stored) => stored
    :identity => {
      var identity = Column.zeros(count)
      identity.cells[0] = 1
      Frozen.of(identity)
    }
    else => Frozen.of(Column.from_source(count, self))
  }
}
