// Arithmetic modulo an odd Int, without dividing. A number x is kept as `x * 2^64` modulo n, which
// is Montgomery's form. Where this code wraps, it's working modulo 2^64 on purpose.

import ./divisibility

pub type Modulus { pub readonly n: Int, pub readonly inverse: u64 }
  where n >= 3, u64(n) *% inverse == 1

pub fn Modulus.new(n: Int) -> Modulus {
  require n >= 3, n % 2 == 1
  claim result.n == n

  Modulus { n, inverse: inverse_of_odd(n) }
}

// Returns the number whose product with n is 1 modulo 2^64.
pub fn inverse_of_odd(n: Int) -> u64 {
  // This is right in its 5 lowest bits, and each of Newton's steps doubles that.
  odd = u64(n)
  var inverse = (odd *% 3) ^ 2
  for _ in 0..4 { inverse = inverse *% (2 -% odd *% inverse) }
  inverse
}

pub fn Modulus.one(self) -> Int { Int(u64.max_value() % u64(@n)) + 1 }

// These take and return numbers from 0 to n - 1.
pub inline fn Modulus.add(self, a: Int, b: Int) -> Int {
  claim if 0 <= a < @n and 0 <= b < @n { result == (a + b) % @n }

  @lift(a - @n + b)
}

pub inline fn Modulus.sub(self, a: Int, b: Int) -> Int {
  claim if 0 <= a < @n and 0 <= b < @n { result == (a - b + @n) % @n }

  @lift(a - b)
}

pub inline fn Modulus.mul(self, a: Int, b: Int) -> Int {
  claim if 0 <= a < @n and 0 <= b < @n {
    0 <= result < @n and (result * (1 << 64) - a * b) % @n == 0
  }

  // This multiple of n has the same low half as the product.
  (x, y) = (u64.wrap(a), u64.wrap(b))
  multiple = x *% y *% @inverse
  proof inverse_undoes(x *% y, u64(@n), @inverse)
  spec gap = Int(x.mul_high(y)) - Int(multiple.mul_high(u64(@n)))
  prove gap * (1 << 64) == Int(x) * Int(y) - Int(multiple) * @n
  prove if 0 <= a < @n and 0 <= b < @n { -@n < gap < @n }
  proof divisibility.is_multiple((1 << 64) - Int(multiple), @n)
  @lift(Int.wrap(x.mul_high(y) -% multiple.mul_high(u64.wrap(@n))))
}

pub proof fn inverse_undoes(x: u64, n: u64, inverse: u64) {
  require n *% inverse == 1
  claim x *% inverse *% n == x, x *% n *% inverse == x

  undoes(x, inverse, n)
}

proof fn undoes(x: Int, a: Int, b: Int) {
  spec word = 1 << 64

  require 0 <= x < word, a >= 0, b >= 0, a * b % word == 1

  claim x * a % word * b % word == x
}

// Adds n to a negative number, with no branch to mispredict.
inline fn Modulus.lift(self, a: Int) -> Int {
  claim result == if a < 0 { a + @n } else { a }

  a + (@n & (a >> 63))
}
