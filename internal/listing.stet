// A function's first values, of which the last step of working them out is still to do. That lets
// it write them straight to where they're wanted.

import parallel
import ./arithmetic { Arithmetic }
import ./base { Base }
import ./column { Column, Source }
import ./definitions {
  Values, identity_of, multiple_of, product_at, product_of, quotient_at, value_at,
}
import ./laws
import ./number { Number, exact }
import ./pairs
import ./product { Product, sure_of }
import ./sieve { Sieve }
import ./splits { Convolution, Quotient }

pub type Recipe =
  | identity
  | stored(Frozen<Column>)
  | one_by_one(Base)
  | sieve(Sieve)
  | convolution(Convolution)
  | quotient(Frozen<Quotient>)

pub Recipe is Source {
  fn produce(self, start: Int, size: Int, emit: fn(Int, Number)) {
    match self {
      :identity => for i in 0..size { emit(i, Number(Int(start + i == 0))) }
      :stored(stored) => for i in 0..size { emit(i, stored.at(start + i)) }
      :one_by_one(base) => for i in 0..size { emit(i, base.at(start + i + 1)) }
      :sieve(sieve) => sieve.produce(start, size, emit)
      :convolution(convolution) => convolution.produce(start, size, emit)
      :quotient(quotient) => quotient.value.produce(start, size, emit)
    }
  }

  spec fn may_give(self, i: Int, item: Int) -> Bool {
    not @is_proved() or i < 0 or item == @item(i)
  }
}

// The sieve, which works in floats, is only tested. So is what depends on factoring.
spec fn Recipe.is_proved(self) -> Bool {
  if self is :one_by_one(base) { base.is_direct() } else { self is not :sieve(_) }
}

spec fn Recipe.item(self, i: Int) -> Int {
  match self {
    :identity => Int(i == 0)
    :stored(stored) => value_at(stored.items(), i + 1)
    :one_by_one(base) => base.value(i + 1)
    :sieve(_) => 0
    :convolution(product) => product_at(product.f.items(), product.g.items(), i + 1)
    :quotient(quotient) => quotient_at(quotient.h.items(), quotient.g.items(), i + 1)
  }
}

pub spec fn Recipe.gives(self, values: [Int], count: Int) -> Bool {
  @is_proved() and every i in 0..count { @item(i) == value_at(values, i + 1) }
}

// Whether its multiplicative factors come to no more than one power, or the squares.
pub spec fn needs_no_sieve(product: Product) -> Bool {
  sure = sure_of(product.factors)
  product.is_defined()
    and sure.size <= 1
    and every factor in sure { factor.exponent.value() == 1 and factor.base.is_direct() }
}

// Multiplies each value on its way to the list, which saves a second pass over all of its memory.
data Multiple { recipe: Recipe, constant: Number }

Multiple is Source {
  fn produce(self, start: Int, size: Int, emit: fn(Int, Number)) {
    @recipe.produce(start, size, (i, value) => emit(i, value.mul(@constant)))
  }

  spec fn may_give(self, i: Int, item: Int) -> Bool {
    not @recipe.is_proved() or i < 0 or item == @constant.value() * @recipe.item(i)
  }
}

// Returns the values at 1 to `count`, each times the constant.
pub fn list(product: Product, count: Size, constant: Number = Number(1)) -> List<Number> {
  claim result.size == count
  claim if needs_no_sieve(product) {
    exact(result) == multiple_of(product.first_values(count), constant.value())
  }

  if count == 0 { return [] }

  // Only one core can make the list, so the others get on with the work meanwhile.
  var (numbers, recipe) = if count <= column.block_size {
    (List.filled(count, Number(0)), Recipe.new(product, count))
  } else {
    parallel.both_complete(() => List.filled(count, Number(0)), () => Recipe.new(product, count))
  }

  if constant == Number(1) {
    column.fill_list(edit numbers, recipe)
  } else {
    column.fill_list(edit numbers, Multiple { recipe, constant })
  }

  numbers
}

// The same as a column.
pub fn column_of(product: Product, count: Size) -> Column {
  require count >= 1
  claim result.cells.size == count
  claim if needs_no_sieve(product) { result.items() == product.first_values(count) }

  Column.from_source(count, Recipe.new(product, count))
}

pub fn Recipe.new(product: Product, count: Size) -> Recipe {
  claim if count >= 1 and needs_no_sieve(product) {
    result.gives(product.first_values(count), count)
  }

  // The factors that are sure to be multiplicative are sieved together, whatever the others are.
  (sure, others) = product.split_off_multiplicative()
  start = Recipe.of_multiplicative(sure, count)
  proof if sure.factors.size == 1 { laws.low_powers(sure.factors[0].base.first_values(count)) }

  prove if needs_no_sieve(product) {
    arithmetic.shows_or_none(Recipes { count }, start, Values { items: sure.first_values(count) })
  }

  arithmetic.evaluate(Recipes { count }, others, start)
}

// Shows a function by a recipe for its first `count` values.
data Recipes { count: Size }

Recipes is Arithmetic {
  View = Recipe

  spec fn shows(self, recipe: Recipe, values: Values) -> Bool { recipe.gives(values.items, @count) }

  spec fn reach(self) -> Int { @count }

  spec fn covers(self, base: Base) -> Bool { base.is_direct() }

  fn view(self, base: Base) -> Recipe {
    match base {
      :identity => :identity
      :table(table) if table.size() >= @count => :stored(table.values)
      else => :one_by_one(base)
    }
  }

  fn keep(self, take recipe: Recipe) -> Recipe { :stored(recipe.finish(@count)) }

  fn convolve(self, f: Recipe, g: Recipe) -> Recipe {
    (left, right) = (f.finish(@count), g.finish(@count))
    prove every a: Values {
      every b: Values {
        if a.items.size == @count and f.gives(a.items, @count) and g.gives(b.items, @count) {
          every i in 0..@count {
            product_at(left.items(), right.items(), i + 1) == product_of(a.items, b.items)[i]
          }
        }
      }
    }

    :convolution(Convolution { f: left, g: right })
  }

  fn divide(self, h: Recipe, g: Recipe) -> Recipe {
    (dividend, divisor) = (h.finish(@count), g.finish(@count))
    prove every a: Values {
      every b: Values {
        if h.gives(a.items, @count) and g.gives(b.items, @count) {
          every i in 0..@count {
            quotient_at(dividend.items(), divisor.items(), i + 1)
              == definitions.quotient(a.items, b.items, @count)[i]
          }
        }
      }
    } by {
      pairs.same_start(dividend.items(), divisor.items(), a.items, b.items, @count)
      pairs.quotient_has_its_values(a.items, b.items, @count)
    }

    :quotient(Frozen.of(Quotient.new(dividend, divisor, @count)))
  }
}

fn Recipe.of_multiplicative(product: Product, count: Size) -> Recipe? {
  proved require product.is_multiplicative()

  match product.factors {
    [] => none
    [f] if f.exponent == Number(1) and f.base is not :prime_powers(_) => Recipe.one_by_one(f.base)
    else => Recipe.sieve(Sieve.new(product, count))
  }
}

// Returns a column that has at least `count` values.
fn Recipe.finish(self, count: Size) -> Frozen<Column> {
  claim if @is_proved() {
    every i in 0..count { value_at(result.items(), i + 1) == @item(i) }
  }

  match self {
    :stored(stored) => stored
    :identity => {
      var identity = Column.zeros(count)
      identity.cells[0] = 1
      Frozen.of(identity)
    }
    else => Frozen.of(Column.from_source(count, self))
  }
}
