# dirichlet
A Stet package for sums over divisors. Number-theoretic functions are values, which you combine by Dirichlet convolution, invert, evaluate and total. Every answer is exact, however large.

Add it to your project with `stet add PATH/TO/THIS/FOLDER local/dirichlet`, and then:

```stet
import local/dirichlet

fn main() {
  // Summing φ over the divisors of n gives n, so φ is n convolved with the inverse of all ones.
  totient = dirichlet.power(1).convolve(dirichlet.one().inverse())
  Console.print("{totient.values(8)}")  // [1, 1, 2, 2, 4, 2, 6, 4]
  Console.print("{totient.at(1_000_000_000_000_000_000)}")  // 400000000000000000
  Console.print("{totient.total(10_000_000_000)}")  // 30396355092886216366

  f = dirichlet.from_table([1, 2, 3, 4])
  Console.print("{f.inverse().values(4)}")  // [1, -2, -3, 0]
  Console.print("{f.convolve(f.inverse()).values(4)}")  // [1, 0, 0, 0]
}
```

demo/main.stet counts reduced fractions, coprime pairs, words that never repeat and points in a circle. Build it with `stet build demo/main.stet -o tmp/demo`.

## Making a function
| Call | Its value at n |
|-|-|
| `identity()` | 1 at 1, and 0 elsewhere |
| `one()`, `power(k)`, `exponential(k)` | 1, n^k and k^n |
| `mobius()`, `totient()`, `liouville()` | μ(n), φ(n) and λ(n) |
| `divisor_count()`, `divisor_sum(k = 1)` | How many divisors n has, and the sum of their k-th powers |
| `squares()`, `squarefree()` | 1 if n is a square, or if it's free of squares, and otherwise 0 |
| `from_table(values, then: :unknown)` | The n-th of some Ints. Past them it's `:unknown`, `:zeros`, or the table `:repeats`. `from_number_table` takes Numbers. An empty table fails with `EmptyTable` |
| `from_rule(rule)` | `rule(n)`, for a named function of yours |
| `from_prime_powers(rule)` | The product of `rule(prime, exponent)` over n's prime powers |
| `f.convolve(g)` | The sum of `f(a) * g(b)` where `a * b == n` |
| `f.inverse()` | What makes its product with f the identity. It fails with `NoInverse` unless `f.first` is 1 or -1 |

## Asking for values
| Call | What it returns |
|-|-|
| `f.at(n)` | The value at any positive Int. Below 1 it fails with `NotPositive` |
| `f.values(n)` | The values at 1 to n, so item 0 is the value at 1 |
| `f.total(n)` | The sum of those values, usually without listing them |
| `f.is_known_multiplicative()` | Whether `at` and `values` will take the prime-power shortcut |

The first three fail with `PastTable` if n is past the end of a table whose later values are unknown. The shortcut is for `from_prime_powers`, every standard function but `exponential`, and their products and inverses.

Answers are `Number`s, which are whole numbers of any size. They print, compare with `==`, and have `add`, `sub`, `mul`, `neg`, `pow` and `exact_div`. `Number(5)` makes one. `to_int()` returns an Int if it fits, and `to_integer()` returns a `big.Integer`.

## Time and memory
There's no limit but the machine's, so a call that needs more memory than there is stops the program. These were measured on one core.

| Call | Steps | Example | Time | Memory |
|-|-|-|-|-|
| `at`, with the shortcut | Factoring n | A product of two 10-digit primes | 2 ms | |
| `at`, without it | Pairs of n's divisors | An Int with 161,280 divisors | 2 s | |
| `values`, with the shortcut | n log log n | φ to 10^8 | 4 s | 1.5 GB |
| `values`, without it | n log n | A table's inverse to 10^7 | 0.6 s | |
| `total` | n^(2/3), and memory for √n numbers | φ to 10^12 | 4 to 5 s | 160 MB |
| `total` of a product of two tables, powers or `squares()` | √n | Divisors to 10^18 | 9 s | 13 MB |
| `total` of anything made from a rule | n | A prime-power rule to 10^9 | 18 s | 13 MB |

## What's proved
- Adding, subtracting and multiplying Numbers is exact, and so is converting them.
- The routine that convolves two lists of values gives the sum over every split. The one that divides lists gives values whose product with the divisor is the dividend, which for an inverse is one at one and zero elsewhere. `values` uses these two when it has no shortcut.
- An inverse is refused exactly when `f.first` isn't 1 or -1. A table's `first` is its first item, and a product's is the product of its parts'.
- The shortcut is taken only if every part that's left in a function, once inverses have canceled, is of a kind that's multiplicative. A table or a plain rule never counts as one.
- `at`, `values` and `total` fail exactly when n is past a table that the function was made from, or for `at`, when n is below 1.

## What's only tested
- That `at`, `values` and `total` give the right answers from end to end. Generated products and inverses of every kind of function are compared with a plain model, and large totals with published values.
- So these parts are tested and not proved: the standard functions, canceling and repeating factors, factoring, the prime-power shortcut's arithmetic, running totals, and `pow`.

Indexes and Int arithmetic that aren't proved safe are checked at run time, and so are the exponents of `power`, `divisor_sum` and `pow` and the count for `values`, which panic if they're negative.
