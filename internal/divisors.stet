// Arithmetic on the values of functions at the divisors of one number. Those are all that a product
// or an inverse needs to find its own values there.
//
// A divisor's index has its exponents as digits, with the first prime's lowest. So multiplying two
// divisors adds their indexes, 1 comes first, and each divisor comes after all that divide it.

part divisors_proofs

import ./arithmetic { Arithmetic }
import ./base { Base }
import ./definitions {
  Values, is_invertible, is_prime, product_of, quotient, splits_up_to, value_at,
}
import ./divisibility
import ./indexes { count_of, fit, index_of, point, spare_of }
import ./laws
import ./number { Number, exact }
import ./primes { PrimePower, are_primes, multiplied }

// Shows a function by its values at the divisors of the product of `parts`.
pub type Divisors { pub readonly parts: [PrimePower], points: List<Int> }
  claim @points.size == count_of(@parts)
    and every i in 0..@points.size { @points[i] == point(@parts, i) }

pub fn Divisors.new(parts: [PrimePower]) -> Divisors {
  claim result.parts == parts

  Divisors { parts, points: list(parts) }
}

// Whether `view` has f's values at the divisors.
pub spec fn is_view_of(parts: [PrimePower], view: [Int], f: [Int]) -> Bool {
  are_primes(parts)
    and view.size == count_of(parts)
    and every i in 0..view.size { view[i] == value_at(f, point(parts, i)) }
}

pub Divisors is Arithmetic {
  View = List<Number>

  spec fn shows(self, view: List<Number>, f: Values) -> Bool {
    is_view_of(@parts, exact(view), f.items)
  }

  spec fn reach(self) -> Int { multiplied(@parts) }

  spec fn covers(self, base: Base) -> Bool { are_primes(@parts) and base.is_found() }

  fn view(self, base: Base) -> List<Number> {
    prove every i in 0..@points.size { 1 <= @points[i] <= multiplied(@parts) } by {
      indexes.point_divides(@parts, i)
    }

    @points.map(n => base.at(n))
  }

  fn convolve(self, f: List<Number>, g: List<Number>) -> List<Number> { convolve(@parts, f, g) }

  fn divide(self, h: List<Number>, g: List<Number>) -> List<Number> { divide(@parts, h, g) }
}

// Returns the divisors of the product of `parts`, in order of index.
pub fn list(parts: [PrimePower]) -> List<Int> {
  claim result.size == count_of(parts)
  claim every i in 0..result.size { result[i] == point(parts, i) }

  var divisors: List<Int> = [1]
  for at, part in parts {
    invariant divisors.size == count_of(parts[..at])
    invariant every k in 0..divisors.size { divisors[k] == point(parts[..at], k) }

    spec size = divisors.size

    for i in 0..divisors.size * part.exponent {
      invariant divisors.size == size + i

      divisors.push(divisors[i] * part.prime)
    }
  }

  divisors
}

// Returns the values of the product of two functions.
pub fn convolve(parts: [PrimePower], f: [Number], g: [Number]) -> List<Number> {
  require f.size == g.size
  claim every a: Values {
    every b: Values {
      if a.items.size == multiplied(parts)
          and is_view_of(parts, exact(f), a.items)
          and is_view_of(parts, exact(g), b.items) {
        is_view_of(parts, exact(result), product_of(a.items, b.items))
      }
    }
  } by {
    terms_are_the_product(parts, exact(f), exact(g), a.items, b.items)
  }

  var product = List.filled(f.size, Number(0))
  for a, weight in f {
    invariant every c in 0..f.size {
      product[c].value() == terms_before(parts, exact(f), exact(g), c, a)
    }

    if not weight.is_zero() { add_multiples(edit product, parts, a, weight, g) }
  }

  product
}

// Returns the values of the function whose product with `g` is `h`, as `bulk.divide` does.
pub fn divide(parts: [PrimePower], h: [Number], g: [Number]) -> List<Number> {
  require h.size == g.size, g[0].is_unit()
  claim every a: Values {
    every b: Values {
      if a.items.size == multiplied(parts)
          and is_view_of(parts, exact(h), a.items)
          and is_view_of(parts, exact(g), b.items) {
        is_view_of(parts, exact(result), quotient(a.items, b.items, a.items.size))
      }
    }
  } by {
    solution_is_the_quotient(parts, exact(result), exact(h), exact(g), a.items, b.items)
  }

  var values = copy h
  for a in 0..h.size {
    invariant every c in 0..h.size {
      values[c].value()
        == if c < a {
          solved(parts, exact(h), exact(g), h.size)[c]
        } else {
          h[c].value()
            - terms_before(parts, solved(parts, exact(h), exact(g), h.size), exact(g), c, a)
        }
    }

    proof solved_in_turn(parts, exact(h), exact(g), h.size, a)
    if values[a].is_zero() { continue }
    value = values[a].mul(g[0])
    add_multiples(edit values, parts, a, value.neg(), g)
    values[a] = value
  }

  values
}

// Adds `weight * g(b)` at each divisor that's b times the one at index `a`.
inline fn add_multiples(
  edit values: [Number],
  parts: [PrimePower],
  a: Int,
  weight: Number,
  g: [Number],
) {
  proved require a >= 0
  claim every c in 0..values.size {
    values[c].value()
      == (old values)[c].value()
        + if c >= a and fit(parts, a, c - a) {
          weight.value() * value_at(exact(g), c - a + 1)
        } else {
          0
        }
  }

  for at, b in partners(parts, a) {
    invariant every c in 0..values.size {
      values[c].value()
        == (old values)[c].value()
          + if c >= a and fit(parts, a, c - a) and rank_of(parts, a, c - a) < at {
            weight.value() * value_at(exact(g), c - a + 1)
          } else {
            0
          }
    }

    proof partner_fits(parts, a, at)
    prove every c in 0..values.size {
      if fit(parts, a, c - a) and rank_of(parts, a, c - a) == at { c == a + b }
    } by {
      rank_finds(parts, a, c - a)
    }

    values[a + b] = values[a + b].add(weight.mul(g[b]))
  }
}

// Returns the indexes of the divisors whose product with the one at `index` is a divisor too.
fn partners(parts: [PrimePower], index: Int) -> List<Int> {
  claim result.size == partner_count(parts, index)
  claim every k in 0..result.size { result[k] == partner(parts, index, k) }

  var found: List<Int> = [0], stride = 1
  for at, part in parts {
    invariant stride == count_of(parts[..at]) and found.size == partner_count(parts[..at], index)
    invariant every k in 0..found.size { found[k] == partner(parts[..at], index, k) }

    spec size = found.size

    spare = part.exponent - index / stride % (part.exponent + 1)
    for i in 0..found.size * spare {
      invariant found.size == size + i
      invariant every k in 0..found.size { found[k] == partner(parts[..at + 1], index, k) }

      proof indexes.digits(i % size, i / size + 1, size)
      found.push(found[i] + stride)
    }

    stride *= part.exponent + 1
  }

  found
}
