// A function as a product of powers of base functions.
//
// The order of a convolution doesn't matter, so this flat form loses nothing. Unlike a tree, it
// doesn't grow when a function is combined with itself, and evaluating it needs no recursion.

import big
import ./base { Base }
import ./number { Number }

// A base function, convolved with itself `exponent` times.
pub data Factor { base: Base, exponent: Number } where not exponent.is_zero()

// No two factors have the same base. With no factors, it's the identity.
pub type Product { pub readonly factors: List<Factor> }

pub fn Product.of(take base: Base) -> Product {
  Product { factors: if base is :identity { [] } else { [Factor { base, exponent: Number(1) }] } }
}

pub fn Product.convolve(self, other: Product) -> Product {
  var factors = @factors
  for factor in other.factors {
    var exponent = factor.exponent
    if factors.find_where(each => each.base == factor.base) is some(at) {
      exponent = exponent.add(factors.remove(at).exponent)
    }

    if not exponent.is_zero() { factors.push(Factor { base: factor.base, exponent }) }
  }

  Product { factors }
}

// Works the product out in some view T of a function, such as its first values, given the view of
// each base and a way to convolve two views.
pub fn Product.evaluate<T: Owned + Copy>(self, view: fn(Base) -> T, convolve: fn(T, T) -> T) -> T {
  var product: T? = none
  for factor in @factors {
    next = power(view(factor.base), factor.exponent.to_integer().magnitude, convolve)
    product = if product is some(so_far) { convolve(so_far, next) } else { next }
  }

  product else view(:identity)
}

// Convolves a function with itself `exponent` times, by repeated squaring.
fn power<T: Owned + Copy>(take function: T, exponent: big.Nat, convolve: fn(T, T) -> T) -> T {
  require not exponent.is_zero()

  if exponent.bit_length() == 1 { return function }
  var so_far = function
  for bit in reverse 0..exponent.bit_length() - 1 {
    so_far = convolve(so_far, so_far)
    if exponent.has_bit(bit) { so_far = convolve(so_far, function) }
  }

  so_far
}
