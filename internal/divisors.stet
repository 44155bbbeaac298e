// Arithmetic on the values of functions at the divisors of one number. Those are all that a product
// or an inverse needs to find its own values there.
//
// A divisor's index has its exponents as digits, with the first prime's lowest. So multiplying two
// divisors adds their indexes, 1 comes first, and each divisor comes after all that divide it.

import ./arithmetic { Arithmetic }
import ./base { Base }
import ./number { Number }
import ./primes { PrimePower }

// Shows a function by its values at the divisors of the product of `parts`.
pub type Divisors { parts: [PrimePower], points: List<Int> }

pub fn Divisors.new(parts: [PrimePower]) -> Divisors { Divisors { parts, points: list(parts) } }

pub Divisors is Arithmetic {
  View = List<Number>

  fn view(self, base: Base) -> List<Number> { @points.map(n => base.at(n)) }

  fn convolve(self, f: List<Number>, g: List<Number>) -> List<Number> { convolve(@parts, f, g) }

  fn divide(self, h: List<Number>, g: List<Number>) -> List<Number> { divide(@parts, h, g) }
}

// Returns the divisors of the product of `parts`, in order of index.
pub fn list(parts: [PrimePower]) -> List<Int> {
  var divisors: List<Int> = [1]
  for part in parts {
    for i in 0..divisors.size * part.exponent { divisors.push(divisors[i] * part.prime) }
  }

  divisors
}

// Returns the values of the product of two functions.
pub fn convolve(parts: [PrimePower], f: [Number], g: [Number]) -> List<Number> {
  require f.size == g.size

  var product = List.filled(f.size, Number(0))
  for a, weight in f {
    if weight.is_zero() { continue }
    for b in partners(parts, a) { product[a + b] = product[a + b].add(weight.mul(g[b])) }
  }

  product
}

// Returns the values of the function whose product with `g` is `h`, as `bulk.divide` does.
pub fn divide(parts: [PrimePower], h: [Number], g: [Number]) -> List<Number> {
  require h.size == g.size, g[0].is_unit()

  var quotient = copy h
  for a in 0..h.size {
    if quotient[a].is_zero() { continue }
    value = quotient[a].mul(g[0])
    for b in partners(parts, a) { quotient[a + b] = quotient[a + b].sub(value.mul(g[b])) }
    quotient[a] = value
  }

  quotient
}

// Returns the indexes of the divisors whose product with the one at `index` is a divisor too.
fn partners(parts: [PrimePower], index: Int) -> List<Int> {
  var found: List<Int> = [0], stride = 1
  for part in parts {
    spare = part.exponent - index / stride % (part.exponent + 1)
    for i in 0..found.size * spare { found.push(found[i] + stride) }
    stride *= part.exponent + 1
  }

  found
}
