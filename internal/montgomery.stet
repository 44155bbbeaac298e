// Arithmetic modulo an odd Int, without dividing. A number x is kept as `x * 2^64` modulo n, which
// is Montgomery's form. Where this code wraps, it's working modulo 2^64 on purpose.

pub type Modulus { pub readonly n: Int, pub readonly inverse: u64 }

pub fn Modulus.new(n: Int) -> Modulus {
  require n >= 3, n % 2 == 1

  Modulus { n, inverse: inverse_of_odd(n) }
}

// Returns the number whose product with n is 1 modulo 2^64.
pub fn inverse_of_odd(n: Int) -> u64 {
  // This is right in its 5 lowest bits, and each of Newton's steps doubles that.
  odd = u64(n)
  var inverse = (odd *% 3) ^ 2
  for _ in 0..4 { inverse = inverse *% (2 -% odd *% inverse) }
  inverse
}

pub fn Modulus.one(self) -> Int { Int(u64.max_value() % u64(@n)) + 1 }

// These take and return numbers from 0 to n - 1.
pub inline fn Modulus.add(self, a: Int, b: Int) -> Int { @lift(a - @n + b) }

pub inline fn Modulus.sub(self, a: Int, b: Int) -> Int { @lift(a - b) }

pub inline fn Modulus.mul(self, a: Int, b: Int) -> Int {
  // This multiple of n has the same low half as the product.
  (x, y) = (u64.wrap(a), u64.wrap(b))
  multiple = x *% y *% @inverse
  @lift(Int.wrap(x.mul_high(y) -% multiple.mul_high(u64.wrap(@n))))
}

// Adds n to a negative number, with no branch to mispredict.
inline fn Modulus.lift(self, a: Int) -> Int { a + (@n & (a >> 63)) }
