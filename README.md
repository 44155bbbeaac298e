# dirichlet
A Stet package for sums over divisors. Number-theoretic functions are values, which you combine by Dirichlet convolution, invert, evaluate and total. Every answer is exact, however large.

Add it to your project with `stet add PATH/TO/THIS/FOLDER local/dirichlet`, and then:

```stet
import local/dirichlet { Number }

fn main() {
  // Summing φ over the divisors of n gives n, so φ is n convolved with the inverse of all ones.
  totient = dirichlet.power(1).convolve(dirichlet.one().inverse())
  Console.print("{totient.values(8)}")  // [1, 1, 2, 2, 4, 2, 6, 4]
  Console.print("{totient.at(1_000_000_000_000_000_000)}")  // 400000000000000000
  Console.print("{totient.total(10_000_000_000)}")  // 30396355092886216366

  f = dirichlet.from_table([1, 2, 3, 4])
  Console.print("{f.inverse().values(4)}")  // [1, -2, -3, 0]
  Console.print("{f.convolve(f.inverse()).values(4)}")  // [1, 0, 0, 0]

  // The ways to write n as a sum of two squares are 4 times a sum over its divisors. Their total
  // to r² counts the whole points in a circle of radius r, other than its center.
  turns = dirichlet.from_table([1, 0, -1, 0], then: :repeats)
  two_squares = turns.convolve(dirichlet.one()).times(Number(4))
  Console.print("{two_squares.total(100_000_000_000_000)}")  // 314159265350588

  // The coprime pairs in an a by b rectangle are the sum over d of μ(d) * (a / d) * (b / d).
  sides = [100_000_000_000, 70_000_000_001]
  pairs = dirichlet.mobius().sum_over_quotients(sides, q => Number(q[0]).mul(Number(q[1])))
  Console.print("{pairs}")  // 4255489713101065311949

  kept = totient.totals_at_quotients(100)
  Console.print("{kept.total(100 / 3)}")  // 344
}
```

demo/main.stet counts reduced fractions, coprime pairs in a square and in that rectangle, words that never repeat and points in a circle. Build it with `stet build demo/main.stet -o tmp/demo`.

## Making a function
| Call | Its value at n |
|-|-|
| `identity()` | 1 at 1, and 0 elsewhere |
| `one()`, `power(k)`, `exponential(k)` | 1, n^k and k^n |
| `mobius()`, `totient()`, `liouville()` | μ(n), φ(n) and λ(n) |
| `divisor_count()`, `divisor_sum(k = 1)` | How many divisors n has, and the sum of their k-th powers |
| `squares()`, `squarefree()` | 1 if n is a square, or if it's free of squares, and otherwise 0 |
| `from_table(values, then: :unknown)` | The n-th of some Ints. Past them it's `:unknown`, `:zeros`, or the table `:repeats`. `from_number_table` takes Numbers. An empty table fails with `EmptyTable` |
| `from_rule(rule)` | `rule(n)`, for a named function of yours |
| `from_prime_powers(rule)` | The product of `rule(prime, exponent)` over n's prime powers |
| `f.times(c)` | `c * f(n)`, for any Number c. It's known just as far as f is, even if c is 0 |
| `f.convolve(g)` | The sum of `f(a) * g(b)` where `a * b == n` |
| `f.convolution_power(k)` | The product of k copies of f, for any Int k from 0 up. With none it has the identity's values, but it's always known just as far as f is |
| `f.inverse()` | What makes its product with f the identity. It fails with `NoInverse` unless `f.first` is 1 or -1 |

A rule may have arguments filled in, as in `digit_sum(_, 10)`. They're shared by everything that's made from it, so their size adds nothing to the cost of using it. Equal tables and standard functions merge in a product, and cancel against their inverses. Rules of either kind never do, so each copy of one costs its own work, and squaring doubles it. A rule times its inverse has the identity's values, but takes as long as any other product of two rules. For a high power, use `f.convolution_power(k)`, which takes about log k convolutions for each part of f, rule or not. A rule that's in f twice is two parts, so start from `d.convolution_power(2)` and not `d.convolve(d)`.

## Asking for values
| Call | What it returns |
|-|-|
| `f.at(n)` | The value at any positive Int. Below 1 it fails with `NotPositive` |
| `f.values(n)` | The values at 1 to n, so item 0 is the value at 1 |
| `f.total(n)` | The sum of those values, usually without listing them |
| `f.is_known_multiplicative()` | Whether the way it was made guarantees that it's multiplicative. If so, `at` and `values` take the prime-power shortcut |

The first three fail with `PastTable` if n is past the end of a table whose later values are unknown. The shortcut is for `from_prime_powers`, every standard function but `exponential`, and their products, powers and inverses, and for `convolution_power(0)` of anything. In any other product, `values` and `total` take it for just those parts. A multiple takes it wherever f does, but is only known to be multiplicative if its constants multiply to 1.

Answers are `Number`s, which are whole numbers of any size. They print, compare with `==`, and have `add`, `sub`, `mul`, `neg`, `pow` and `exact_div`. `Number(5)` makes one. `to_int()` returns an Int if it fits, and `to_integer()` returns a `big.Integer`.

## Asking about quotients
A quotient `n / d` is always rounded down.

| Call | What it returns |
|-|-|
| `f.sum_over_quotients(limits, weight)` | The sum, for d from 1 to the smallest limit, of f(d) times the weight of the limits' quotients by d. It's 0 if a limit is below 1. With no limits it fails with `NoLimits` |
| `f.totals_at_quotients(n)` | A `QuotientTotals`, to keep and ask many times |
| `kept.quotients()` | The different values of `n / d` for d from 1 to n, in rising order |
| `kept.total(x)` | f's total up to one of those, at once, or 0 if x is below 1. Any other x fails with `NotAQuotient` |

The first two fail with `PastTable` if the smallest limit, or n, is past the end of a table whose later values are unknown. The other limits may be any Ints.

The weight is a function or a closure, which gets a `[Int]` with one quotient for each limit, in their order, and returns a Number. It's called on your own core, at most once for each run of d over which no quotient changes. If a call of it fails, so does the sum. But it isn't called on a run where f adds up to 0, so a weight that would fail or panic there goes unnoticed.

## Time and memory
There's no limit but the machine's, so a call that needs more memory than there is stops the program. Long calls of `values` and `total` use every core, and `STET_CORES=1` keeps them to one. These were measured on four cores with AVX-512. Values that outgrow an Int take longer, and a total with `power(k)` in it first takes up to k² steps to make a formula. `convolution_power(k)` raises `f.first` to the power k straight away, so a huge k only fits if that's 0, 1 or -1.

| Call | Steps | Example | Time | Memory |
|-|-|-|-|-|
| `at`, with the shortcut | Factoring n | An average number near 10^18 | 2 µs | |
| | | A product of two primes near 3 × 10^9 | 0.8 ms | |
| `at`, without it | Pairs of n's divisors | An Int with 161,280 divisors | 1 s | 12 MB |
| `at` of one table, exponential or plain rule | Just that value, so one call of a rule | | | |
| `at` of a short repeating table's inverse | n's divisors × its primes × the period | The same Int, with a period of 7 | 5 ms | 7 MB |
| `values`, with the shortcut | n log log n | φ to 10^8 | 0.3 s | 1.5 GB |
| `values`, without it | n log n | A table's inverse to 10^7 | 50 ms | 300 MB |
| `total` | n^(2/3), and memory for √n numbers | φ to 10^12 | 45 ms | 75 MB |
| | | φ to 10^14 | 0.9 s | 700 MB |
| `total` of a product of two tables, powers or `squares()`, or of `squarefree()` | √n | Divisors to 10^18 | 50 ms | 2 MB |
| `total` of one table or power, taken three times | n^(2/3) | Ordered triples to 10^15 | 0.7 s | 2 MB |
| `total` of anything made from a prime-power rule | A call for each prime | To 10^9 | 0.1 s | 6 MB |
| `total` of anything made from a plain rule | A call for each number | The last digit to 10^9 | 0.3 s | 2 MB |
| `totals_at_quotients` | n^(2/3), and memory for √n numbers. A rule adds one pass | φ for 10^12 | 0.6 s | 190 MB |
| | | μ for 10^14 | 14 s | 1.5 GB |
| `sum_over_quotients` | That for each different limit | The rectangle above | 0.2 s | 50 MB |
| The same, beside a far larger limit | As `values` up to the smallest limit | μ, with 10^8 and the largest Int | 1.6 s | 40 MB |
| The same, of one table, power, plain rule or `squares()` | Its runs, which are about 2√n for each limit n. A rule adds one pass | All ones, with 2 × 10^9 and 10^14 | 0.6 s | 10 MB |
| The same, of one exponential | Its runs × the length of a value | 2^n, with 10^6 and 3 × 10^8 | 0.2 s | 3 MB |
| | | 2^n, with 10^5 and 10^18 | 0.3 s | 2 MB |
| The same, of a product with an exponential | A little more than its larger limits | 2^n convolved with μ, with 10^6 and 10^8 | 1.3 s | 230 MB |

A multiple takes f's steps and memory, and then multiplies each answer once. So do products and powers of multiples. The circle above takes 4 ms. With a constant of 0, single values, totals, kept totals and sums come at once.

If f's first value that isn't 0 is at s, its k-th power is 0 below s^k. From k = 2 up, every question that stops short of there is answered at once, however f was made. To find s, a rule in f is asked about its first numbers, but `at` only asks it about n's divisors up to 1,000.

A product's sum either finds each limit's totals, or goes through the values up to the smallest limit. It takes the quicker way by a rough count of their steps, so lowering the smallest limit shouldn't make it more than about three times as slow. The count takes a rule to be quick, so with a slow prime-power rule that can be several times more. Totals take about 100 bytes times each limit's root. Going through the values holds them all, as `values` does, if f is a product or an inverse that has a table, an exponential or a plain rule in it.

An exponential's values get long. k^n has n log₂|k| bits, so the values of 2^n up to m take m²/16 bytes, which is 600 MB at 10^5 and 60 GB at 10^6. A sum of an exponential by itself only holds a few of them. A product with one in it holds them all, about three times over, once the different limits add up to a quarter of the smallest one's square, where most terms are runs of their own. Short of that it holds totals, which for 2^n take about 1 to 3 bytes times the sum of the limits. It only holds the values sooner while they're short enough that the product's other parts cost more.

bench/main.stet times a batch of such questions. Build it with `stet build bench/main.stet -o tmp/bench`.

## What's proved
Each function *stands for* the values that its definition gives. The proofs come in two steps: that a function you make stands for the right values, and that a call returns those values. The second step is only proved for some functions, which are listed below. All of the proofs are about calls that return, and say nothing of time or memory.

The definitions are in internal/definitions.stet and `Base.value`. Your own claims can name a function's defined values as `f.first_values(count)`.

**Making functions**
- Arithmetic on Numbers is exact: adding, subtracting, multiplying, powers, and converting to and from an Int or a `big.Integer`.
- A table, a rule, `identity`, `one`, `power`, `exponential` and `squares` each stand for the values given above. Of these, only a table can have an end.
- The other standard functions, such as `mobius()` and `totient()`, are products and inverses of those. That each is the right one for its name is only tested.
- `f.times(c)` stands for c times each of f's values, and is known just as far as f is. With 1, it's f itself.
- `f.convolve(g)` stands for the sum over every split, whatever rules it was made from, and however its other factors were merged or canceled.
- `f.convolution_power(k)` stands for k copies of f convolved together, and is known just as far as f is. It's known to be multiplicative exactly when k is 0, or f is, or k is even and -1 times f is.
- A function combined with its inverse stands for one at one and zero elsewhere.
- An inverse is refused exactly when `f.first` isn't 1 or -1. That's the defined value at 1, and what `at(1)` returns.
- Whatever is known to be multiplicative really is, and so is the part of a multiple that gets the prime-power shortcut. A table or a plain rule never counts as such.

**Answers**

`at`, `values` and `total` fail exactly when n is past a table that the function was made from, or for `at`, when n is below 1. Whether the answer is proved right depends on what the function is made of, once its constants and any parts that cancel are left out:

| Call | Proved from end to end for | Only tested for |
|-|-|-|
| `at` | Every function but those on the right, provided that factoring always gives the right primes | One that has a repeating table's inverse in it exactly once |
| `values` | Products and inverses of tables, plain rules and exponentials, convolved with at most one of `one()`, `power(k)` and `squares()` | The rest, which are sieved. They include `mobius()`, `totient()` and `divisor_sum()` |
| `total` | A table, an exponential, `identity()`, `one()`, `power(1)` or `squares()` by itself. Any product of tables and exponentials that has an inverse in it | The rest. They include `mobius()`, `totient()`, `divisor_sum()`, the circle above and any rule |

**Multiples**
- For every f, a multiple's single values, totals and kept totals are exactly c times the ones that f gives.
- Its lists of values and its sums over quotients are proved right wherever f's are, and are otherwise only tested.
- With a constant of 0, every kind of answer is 0, whatever f is. That it comes at once is only tested.
- Where a product is found to begin with zeros, so that a question needn't be worked out, those values really are 0. That it's found for every power is only tested.

**Quotients**
- Kept totals list exactly the quotients of n, in rising order, and refuse exactly the other numbers from 1 up. Making them fails exactly when n is past a table.
- A kept total is the defined total up to the number that was asked about, for any product, power or inverse of tables, exponentials, `one()`, `power(1)` and `squares()`. That includes `mobius()` and `totient()`. With a rule in it, or `power(k)` for k above 1, that's only tested.
- A sum is refused if it has no limits, or if its smallest is past a table. It's 0 if a limit is below 1. Otherwise it succeeds, provided that its weight does for the quotients by each d.
- A sum is what its terms add up to one by one, for products, powers and inverses of tables and exponentials, convolved with at most one of `one()`, `power(1)` and `squares()`. For other functions, including `mobius()`, it's only tested, though their terms are grouped into runs by the same proved code.
- The proofs about sums are for a weight that changes nothing and uses no ports.

**Parts that the other functions use too**
- The fast product and quotient of lists are right for any lists, including the bound that keeps their vectors from wrapping. A column gives back what was stored in it.
- Given the right totals of two or three functions, the general method gives the right total of their product. That includes dividing by reciprocals, and holds wherever its floats choose to split the work.
- A number's factors multiply back to it. Trial division takes a prime out completely, and its quick comparison passes every multiple. Multiplying modulo n is exact, and the elliptic curves only ever return a true divisor.
- These numbers stay within set limits when they go into floats: the quotients and partial sums in a short product's total, the digits of a repeating table's inverse, and the coefficients of the sieve's polynomial.

## What's only tested
- **Arithmetic in floats,** which the prover can't show to be exact. That's the sieve, the totals of short products such as `divisor_count()`, and a repeating table's inverse at one number. That the limits above keep floats exact is argued in comments, and so are the sieve's limits of 2^51 and 2^100. Tests ask the code where its limits are, and compare it with exact arithmetic right at them.
- **That the factors are primes.** This relies on the published result that no composite below 2^64 passes the Baillie-PSW test. Factors of every size are checked by a second, independent test.
- **The other steps of totals:** the formulas for powers above 1, totals of a caller's rules, the shortcuts for `squares()` and for short products, splitting up a product with no inverse, and leaving out the multiples of small primes.
- **How a sum calls its weight,** that it fails when a call of the weight does, and that it asks a rule about nothing past its smallest limit.
- **How a Number prints,** and that `exact_div` gives a quotient whenever there's a whole one.

Generated products, multiples and inverses of every kind of function are compared with a plain model up to 72. The single values, lists, totals, kept totals and sums over quotients of such products and inverses are compared with each other up to about 10,000. Large totals are compared with published values, and with the answers from before the package was tuned. slow/importer_by_quotients.sh, which `stet test --scripts` leaves out, checks that an importer can rely on the claims about quotients. tests/costs.tests and test/sum_costs.stet check what some questions cost in memory, in calls of a rule and in time.

## What's checked at run time
Indexes and Int arithmetic that aren't proved safe are checked, and so is each inverse modulo 2^64. A sum of one table or power finds its runs ahead of time, and checks each against the run that it has reached. The exponents of `power`, `divisor_sum`, `convolution_power` and `pow` and the count for `values` panic if they're negative. It isn't proved that no call panics, or that every call ends.
