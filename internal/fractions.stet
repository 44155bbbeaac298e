// Why a fraction's total up to n needs its values, and its divisor's inverse, only up to the root.
//
// Say that q is `h / d`. A function's *head* has its values up to the root of n, and zeros after.
// Write `q'` for the head of q, and call `h - q' * d` the *excess*. The rest of q is the excess
// over d. But the excess is 0 up to the root, and two numbers above the root have a product above
// n, so only the head of `1 / d` matters. Calling that c, q is `q' + c * excess` as far as n.

import ./definitions {
  identity_of, inverse_of, is_invertible, product_of, quotient, splits_up_to, total_to, value_at,
}
import ./laws
import ./regions { rows_to }

// Has f's values up to `root`, and zeros after them.
pub spec fn head_of(f: [Int], root: Int) -> [Int] {
  opaque

  claim result.size == f.size
  claim every i in 0..f.size {
    result[i] == if i < root { f[i] } else { 0 }
  }

  range_list(0, f.size).map(i => if i < root { f[i] } else { 0 })
}

pub spec fn minus(f: [Int], g: [Int]) -> [Int] {
  opaque

  claim result.size == f.size
  claim every i in 0..f.size { result[i] == f[i] - value_at(g, i + 1) }

  range_list(0, f.size).map(i => f[i] - value_at(g, i + 1))
}

proof fn splits_subtract(f: [Int], g: [Int], h: [Int], n: Int, last: Int) {
  require f.size == g.size
  decreases last
  claim splits_up_to(minus(f, g), h, n, last)
    == splits_up_to(f, h, n, last) - splits_up_to(g, h, n, last)

  if last >= 1 { splits_subtract(f, g, h, n, last - 1) }
}

proof fn distributes(f: [Int], g: [Int], h: [Int]) {
  spec left = product_of(minus(f, g), h)
  spec right = minus(product_of(f, h), product_of(g, h))

  require f.size == g.size

  claim left == right

  prove every i in 0..f.size { left[i] == right[i] } by { splits_subtract(f, g, h, i + 1, i + 1) }
}

pub proof fn totals_subtract(f: [Int], g: [Int], n: Int) {
  require f.size == g.size
  decreases n
  claim total_to(minus(f, g), n) == total_to(f, n) - total_to(g, n)

  if n >= 1 { totals_subtract(f, g, n - 1) }
}

pub spec fn is_zero_to(f: [Int], root: Int) -> Bool {
  every x in 1..root + 1 { value_at(f, x) == 0 }
}

// Two numbers above the root have a product above n.
proof fn tails_never_meet(f: [Int], g: [Int], n: Int, root: Int) {
  require root >= 0,
    0 <= n <= f.size,
    n < (root + 1) * (root + 1),
    is_zero_to(f, root),
    is_zero_to(g, root)
  claim total_to(product_of(f, g), n) == 0

  regions.total_of_product(f, g, n)
  prove every x in 0..root + 1 { total_to(g, x) == 0 }
  prove every x in 1..n + 1 { value_at(f, x) * total_to(g, n / x) == 0 } by {
    regions.under_the_curve(n, x, root + 1)
  }

  prove every last in 0..n + 1 { rows_to(f, g, n, last) == 0 }
}

// What's left of h, once the head of `h / d` has been multiplied by d.
pub spec fn excess_of(h: [Int], d: [Int], root: Int) -> [Int] {
  minus(h, product_of(head_of(quotient(h, d, h.size), root), d))
}

// The rest of `h / d` is that excess times the head of `1 / d`.
pub proof fn tail_from_heads(h: [Int], d: [Int], root: Int, n: Int) {
  spec q = quotient(h, d, h.size)
  spec excess = excess_of(h, d, root)
  spec c_head = head_of(inverse_of(d), root)

  require h.size == d.size, is_invertible(d), root >= 0, 0 <= n <= h.size
  require n < (root + 1) * (root + 1)

  claim is_zero_to(excess, root)
  claim total_to(q, n) == total_to(head_of(q, root), n) + total_to(product_of(c_head, excess), n)

  spec c = inverse_of(d)
  spec tail = minus(q, head_of(q, root))
  laws.quotient_undoes(h, d)
  distributes(q, head_of(q, root), d)
  prove excess == product_of(tail, d)
  prove is_zero_to(excess, root)
  totals_subtract(q, head_of(q, root), n)
  laws.inverse_cancels(d)
  laws.cancels(tail, d, c)
  laws.commutes(c, excess)
  tails_never_meet(minus(c, c_head), excess, n, root)
  distributes(c, c_head, excess)
  totals_subtract(product_of(c, excess), product_of(c_head, excess), n)
}

// The same with the excess multiplied out, for any q and an inverse c of d.
pub proof fn multiplied_out(q: [Int], d: [Int], c: [Int], root: Int) {
  spec n = q.size
  spec (h, q_head, c_head) = (product_of(q, d), head_of(q, root), head_of(c, root))

  require d.size == n,
    c.size == n,
    product_of(d, c) == identity_of(n),
    root >= 0,
    n < (root + 1) * (root + 1)

  claim total_to(q, n)
    == total_to(q_head, n)
      + total_to(product_of(c_head, h), n)
      - total_to(product_of(c_head, product_of(d, q_head)), n)

  if n >= 1 {
    laws.first_of_product(d, c)
    laws.commutes(d, c)
    laws.quotient_is_unique(c, d)
    laws.quotient_is_unique(q, d)
    tail_from_heads(h, d, root, n)

    laws.commutes(d, q_head)
    laws.commutes(c_head, excess_of(h, d, root))
    laws.commutes(c_head, h)
    laws.commutes(c_head, product_of(d, q_head))
    distributes(h, product_of(d, q_head), c_head)
    totals_subtract(product_of(c_head, h), product_of(c_head, product_of(d, q_head)), n)
  }
}

// Nothing past the root adds to a head's totals, or to its rows.
pub proof fn head_ends(f: [Int], g: [Int], n: Int, root: Int) {
  require root >= 0
  claim every x in root..n + 1 {
    total_to(head_of(f, root), x) == total_to(head_of(f, root), root)
  }

  claim every x in root..n + 1 {
    rows_to(head_of(f, root), g, n, x) == rows_to(head_of(f, root), g, n, root)
  }
}
