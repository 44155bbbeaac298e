# dirichlet
A Stet package for sums over divisors. Number-theoretic functions are values, which you combine by Dirichlet convolution, invert, evaluate and total. Every answer is exact, however large.

Add it to your project with `stet add PATH/TO/THIS/FOLDER local/dirichlet`, and then:

```stet
import local/dirichlet

fn main() {
  // Summing φ over the divisors of n gives n, so φ is n convolved with the inverse of all ones.
  totient = dirichlet.power(1).convolve(dirichlet.one().inverse())
  Console.print("{totient.values(8)}")  // [1, 1, 2, 2, 4, 2, 6, 4]
  Console.print("{totient.at(1_000_000_000_000_000_000)}")  // 400000000000000000
  Console.print("{totient.total(10_000_000_000)}")  // 30396355092886216366

  f = dirichlet.from_table([1, 2, 3, 4])
  Console.print("{f.inverse().values(4)}")  // [1, -2, -3, 0]
  Console.print("{f.convolve(f.inverse()).values(4)}")  // [1, 0, 0, 0]
}
```

demo/main.stet counts reduced fractions, coprime pairs, words that never repeat and points in a circle. Build it with `stet build demo/main.stet -o tmp/demo`.

## Making a function
| Call | Its value at n |
|-|-|
| `identity()` | 1 at 1, and 0 elsewhere |
| `one()`, `power(k)`, `exponential(k)` | 1, n^k and k^n |
| `mobius()`, `totient()`, `liouville()` | μ(n), φ(n) and λ(n) |
| `divisor_count()`, `divisor_sum(k = 1)` | How many divisors n has, and the sum of their k-th powers |
| `squares()`, `squarefree()` | 1 if n is a square, or if it's free of squares, and otherwise 0 |
| `from_table(values, then: :unknown)` | The n-th of some Ints. Past them it's `:unknown`, `:zeros`, or the table `:repeats`. `from_number_table` takes Numbers. An empty table fails with `EmptyTable` |
| `from_rule(rule)` | `rule(n)`, for a named function of yours |
| `from_prime_powers(rule)` | The product of `rule(prime, exponent)` over n's prime powers |
| `f.convolve(g)` | The sum of `f(a) * g(b)` where `a * b == n` |
| `f.inverse()` | What makes its product with f the identity. It fails with `NoInverse` unless `f.first` is 1 or -1 |

## Asking for values
| Call | What it returns |
|-|-|
| `f.at(n)` | The value at any positive Int. Below 1 it fails with `NotPositive` |
| `f.values(n)` | The values at 1 to n, so item 0 is the value at 1 |
| `f.total(n)` | The sum of those values, usually without listing them |
| `f.is_known_multiplicative()` | Whether `at` and `values` will take the prime-power shortcut |

The first three fail with `PastTable` if n is past the end of a table whose later values are unknown. The shortcut is for `from_prime_powers`, every standard function but `exponential`, and their products and inverses. In any other product, `values` and `total` take it for just those parts.

Answers are `Number`s, which are whole numbers of any size. They print, compare with `==`, and have `add`, `sub`, `mul`, `neg`, `pow` and `exact_div`. `Number(5)` makes one. `to_int()` returns an Int if it fits, and `to_integer()` returns a `big.Integer`.

## Time and memory
There's no limit but the machine's, so a call that needs more memory than there is stops the program. Long calls of `values` and `total` use every core, and `STET_CORES=1` keeps them to one. These were measured on four cores with AVX-512. Values that outgrow an Int take longer.

| Call | Steps | Example | Time | Memory |
|-|-|-|-|-|
| `at`, with the shortcut | Factoring n | An average number near 10^18 | 2 µs | |
| | | A product of two primes near 3 × 10^9 | 0.8 ms | |
| `at`, without it | Pairs of n's divisors | An Int with 161,280 divisors | 1 s | 12 MB |
| `at` of a short repeating table's inverse | n's divisors × its primes × the period | The same Int, with a period of 7 | 5 ms | 7 MB |
| `values`, with the shortcut | n log log n | φ to 10^8 | 0.3 s | 1.5 GB |
| `values`, without it | n log n | A table's inverse to 10^7 | 50 ms | 300 MB |
| `total` | n^(2/3), and memory for √n numbers | φ to 10^12 | 45 ms | 75 MB |
| | | φ to 10^14 | 0.9 s | 700 MB |
| `total` of a product of two tables, powers or `squares()`, or of `squarefree()` | √n | Divisors to 10^18 | 50 ms | 2 MB |
| `total` of one table or power, taken three times | n^(2/3) | Ordered triples to 10^15 | 0.7 s | 2 MB |
| `total` of anything made from a prime-power rule | A call for each prime | To 10^9 | 0.1 s | 6 MB |
| `total` of anything made from a plain rule | A call for each number | The last digit to 10^9 | 0.3 s | 2 MB |

bench/main.stet times a batch of such questions. Build it with `stet build bench/main.stet -o tmp/bench`.

## What's proved
- Adding, subtracting and multiplying Numbers is exact, and so is converting them.
- The plain routine that convolves two lists of values gives the sum over every split. The plain one that divides lists gives values whose product with the divisor is the dividend, which for an inverse is one at one and zero elsewhere. `values` uses the second for a quotient's first 32,768 values. Otherwise it uses faster routines, which are only tested against these two.
- An inverse is refused exactly when `f.first` isn't 1 or -1. A table's `first` is its first item, and a product's is the product of its parts'.
- The shortcut is only ever given parts that are of a kind that's multiplicative. A table or a plain rule never counts as one.
- `at`, `values` and `total` fail exactly when n is past a table that the function was made from, or for `at`, when n is below 1.

## What's only tested
- That `at`, `values` and `total` give the right answers from end to end. Generated products and inverses of every kind of function are compared with a plain model, and large totals with published values and with the answers from before the package was tuned.
- So these parts are tested and not proved: the standard functions, storing a table, canceling and repeating factors, the fast products and quotients of lists, a repeating table's inverse at one number, factoring, the prime-power shortcut's arithmetic, running totals, and `pow`.
- The fast routines work in floats, or modulo 2^64, where a bound says that the result is exact, and otherwise fall back on Numbers. The bounds are argued in comments and tested on both sides, but not proved.
- Factoring relies on the published result that no composite below 2^64 passes the Baillie-PSW test.

Indexes and Int arithmetic that aren't proved safe are checked at run time, and so are the exponents of `power`, `divisor_sum` and `pow` and the count for `values`, which panic if they're negative.
