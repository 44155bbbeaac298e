// Builds functions by generated steps, in the package and in the model, and compares the two.

import big { Integer }
import dirichlet { Function, NoInverse, Number }
import ./model

const count = 72

type Exponent = Int where 0 <= it <= 12
type Letters = Int where -2 <= it <= 2

type Start =
  | identity
  | one
  | power(Exponent)
  | squares
  | exponential(Letters)
  | table(Letters, List<Int>)
  | repeating(Letters, List<i8>)
  | rule(Letters)

type Step = multiply(Start) | divide(Start) | invert | square

data Pair { real: Function, plain: List<Integer> }

fn line(n: Int, first: Int) -> Number { Number(first + 3 * (n - 1)) }

fn pair(take real: Function, definition: fn(Int) -> Int) -> Pair {
  Pair { real, plain: model.integers(model.one_to(count).map(definition)) }
}

fn begin(start: Start) -> Pair {
  match start {
    :identity => Pair { real: dirichlet.identity(), plain: model.identity(count) }
    :one => pair(dirichlet.one(), _ => 1)
    :power(k) => Pair {
      real: dirichlet.power(k),
      plain: model.one_to(count).map(n => Integer.from_int(n).pow(k)),
    }
    :squares => pair(dirichlet.squares(), n => model.one_to(n).count(root => root * root == n))
    :exponential(letters) => Pair {
      real: dirichlet.exponential(letters),
      plain: model.one_to(count).map(n => Integer.from_int(letters).pow(n)),
    }
    :table(first, rest) => {
      values = [Int(first)].list() + rest
      pair(dirichlet.from_table(values, then: :zeros), n => values.get(n - 1) else 0)
    }
    :repeating(first, rest) => {
      values = [Int(first)].list() + rest.map(value => Int(value))
      pair(dirichlet.from_table(values, then: :repeats), n => values[(n - 1) % values.size])
    }
    :rule(first) => pair(dirichlet.from_rule(line(_, first)), n => first + 3 * (n - 1))
  }
}

fn Pair.convolve(self, other: Pair) -> Pair {
  Pair { real: @real.convolve(other.real), plain: model.convolve(@plain, other.plain) }
}

// If there's no inverse, this expects the refusal and returns the pair as it was.
fn Pair.try_inverse(self) -> Pair {
  if @plain[0].abs() == Integer.from_int(1) {
    return Pair { real: @real.inverse(), plain: model.inverse(@plain) }
  }

  expect @real.inverse() fails NoInverse { .. }
  self
}

// Each squaring doubles the length of the values, so the number of steps is fixed.
fn build(start: Start, steps: [Step?; 4]) -> Pair {
  var built = begin(start)
  for step in steps {
    built = match step else continue {
      :multiply(other) => built.convolve(begin(other))
      :divide(other) => built.convolve(begin(other).try_inverse())
      :invert => built.try_inverse()
      :square => built.convolve(built)
    }
  }

  built
}

test "values in bulk agree with the model" (start: Start, steps: [Step?; 4]) {
  built = build(start, steps)
  expect built.real.first.to_integer() == built.plain[0]
  for size in [0, 1, 2, 3, 4, 9, count] {
    expect model.from_numbers(built.real.values(size)) == built.plain[..size]
  }
}

test "single values agree with the model" (start: Start, steps: [Step?; 4]) {
  built = build(start, steps)
  for i, expected in built.plain { expect built.real.at(i + 1).to_integer() == expected }
}
