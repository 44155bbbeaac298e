# dirichlet
This is a Stet package for sums over the divisors of a number. They come up when you count things such as coprime pairs, reduced fractions, words that never repeat or the whole points in a circle. The package finds such counts exactly, however large they are, and usually without going through the numbers one by one.

You work with *functions*, each of which has a whole value at 1, 2, 3 and so on. You start from a standard function, a table of values or a rule of your own, and combine them by *Dirichlet convolution*. That's the product whose value at n is the sum of `f(a) * g(b)` over every way of writing n as `a * b`. Then you ask for one value, a list of values or a running total.

## Getting started
These commands make a program in an empty folder, and add the package to it:

```sh
stet new . tool empty
stet add PATH/TO/THIS/FOLDER local/dirichlet
```

Put this in src/main.stet, and run it with `stet run`. The comments show what it prints. For larger questions use `stet build`, which makes a much faster program.

```stet
import local/dirichlet { Number }

fn main() {
  // The totient of n is how many of the numbers from 1 to n share no factor with n. Its total
  // counts the reduced fractions in (0, 1] whose denominators go up to a limit.
  totient = dirichlet.totient()
  Console.print("{totient.values(8)}")  // [1, 1, 2, 2, 4, 2, 6, 4]
  Console.print("{totient.at(1_000_000_000_000_000_000)}")  // 400000000000000000
  Console.print("{totient.total(10_000_000_000)}")  // 30396355092886216366

  // Convolving with all ones sums a function over the divisors of n. For the totient, that gives n.
  Console.print("{totient.convolve(dirichlet.one()).values(8)}")  // [1, 2, 3, 4, 5, 6, 7, 8]

  // A function convolved with its inverse is 1 at 1, and 0 elsewhere.
  f = dirichlet.from_table([1, 2, 3, 4])
  Console.print("{f.inverse().values(4)}")  // [1, -2, -3, 0]
  Console.print("{f.convolve(f.inverse()).values(4)}")  // [1, 0, 0, 0]

  // The ways to write n as a sum of two squares are 4 times a sum over its divisors. Their total
  // to r² counts the whole points in a circle of radius r, other than its center.
  turns = dirichlet.from_table([1, 0, -1, 0], then: :repeats)
  two_squares = turns.convolve(dirichlet.one()).times(Number(4))
  Console.print("{two_squares.total(100_000_000_000_000)}")  // 314159265350588

  // The Möbius function is the inverse of all ones. The coprime pairs in an a by b rectangle are
  // the sum, over every d, of its value at d times (a / d) * (b / d).
  sides = [100_000_000_000, 70_000_000_001]
  pairs = dirichlet.mobius().sum_over_quotients(sides, q => Number(q[0]).mul(Number(q[1])))
  Console.print("{pairs}")  // 4255489713101065311949

  // This keeps the totals up to 100 / 1, 100 / 2, 100 / 3 and so on.
  kept = totient.totals_at_quotients(100)
  Console.print("{kept.total(100 / 3)}")  // 344
}
```

demo/main.stet answers more counting questions. To see them, run `stet run demo/main.stet` in this folder.

## Making a function
| Call | Its value at n |
|-|-|
| `identity()` | 1 at 1, and 0 elsewhere |
| `one()`, `power(k)`, `exponential(k)` | 1, n^k and k^n |
| `totient()` | How many of the numbers from 1 to n share no factor with n. It's written φ |
| `mobius()` | 0 if a prime divides n twice, and otherwise -1 to the number of n's primes. It's written μ |
| `liouville()` | -1 to the number of n's primes, counting repeats |
| `divisor_count()`, `divisor_sum(k = 1)` | How many divisors n has, and the sum of their k-th powers |
| `squares()`, `squarefree()` | 1 if n is a square, or if it's free of squares, and otherwise 0 |
| `from_table(values, then: :unknown)` | The n-th of some Ints. Past them it's `:unknown`, `:zeros`, or the table `:repeats`. `from_number_table` takes Numbers. An empty table fails with `EmptyTable` |
| `from_rule(rule)` | `rule(n)`, for a named function of yours. This is a *plain rule* |
| `from_prime_powers(rule)` | The product of `rule(prime, exponent)` over n's prime powers. This is a *prime-power rule* |
| `f.times(c)` | `c * f(n)`, for any Number c. This is a *multiple* of f. It's known just as far as f is, even if c is 0 |
| `f.convolve(g)` | The sum of `f(a) * g(b)` where `a * b == n` |
| `f.convolution_power(k)` | The product of k copies of f, for any Int k from 0 up. With none it has the identity's values, but it's always known just as far as f is |
| `f.inverse()` | What makes its product with f the identity. It fails with `NoInverse` unless `f.first`, the value at 1, is 1 or -1 |

A rule may have arguments filled in, as in `digit_sum(_, 10)`. They're shared by everything that's made from it, so their size adds nothing to the cost of using it.

Equal tables and standard functions merge in a product, and cancel against their inverses. Rules of either kind never do, so each copy of one costs its own work, and squaring doubles it. A rule times its inverse has the identity's values, but takes as long as any other product of two rules. For a high power, use `f.convolution_power(k)`, which takes about log k convolutions for each part of f, rule or not. A rule that's in f twice is two parts, so start from `d.convolution_power(2)` and not `d.convolve(d)`.

## Asking for values
| Call | What it returns |
|-|-|
| `f.at(n)` | The value at any positive Int. Below 1 it fails with `NotPositive` |
| `f.values(n)` | The values at 1 to n, so item 0 is the value at 1 |
| `f.total(n)` | The sum of those values, usually without listing them |
| `f.is_known_multiplicative()` | Whether the way it was made guarantees that it's multiplicative, as explained below |

The first three fail with `PastTable` if n is past the end of a table whose later values are unknown.

Answers are `Number`s, which are whole numbers of any size. They print, compare with `==`, and have `add`, `sub`, `mul`, `neg`, `pow` and `exact_div`. `Number(5)` makes one. `to_int()` returns an Int if it fits, and `to_integer()` returns a `big.Integer`.

### The shortcut
A function is *multiplicative* if it's 1 at 1, and its value at any other n is the product of its values at n's prime powers, as in `f(12) == f(4) * f(3)`. Working from the prime powers alone is far quicker than going through the divisors, and this page calls it *the shortcut*.

The package only takes the shortcut where the way that you made a function guarantees it. That holds for `from_prime_powers`, every standard function but `exponential`, and their products, powers and inverses, and for `convolution_power(0)` of anything. A multiple takes it wherever f does, but is only known to be multiplicative if its constants multiply to 1.

If a product also has a table, an exponential or a plain rule in it, `values` and `total` still take the shortcut for its other parts. But `at` doesn't take it at all.

## Asking about quotients
A quotient `n / d` is always rounded down.

| Call | What it returns |
|-|-|
| `f.sum_over_quotients(limits, weight)` | The sum, for d from 1 to the smallest limit, of f(d) times the weight of the limits' quotients by d. It's 0 if a limit is below 1. With no limits it fails with `NoLimits` |
| `f.totals_at_quotients(n)` | A `QuotientTotals`, to keep and ask many times |
| `kept.quotients()` | The different values of `n / d` for d from 1 to n, in rising order |
| `kept.total(x)` | f's total up to one of those, at once, or 0 if x is below 1. Any other x fails with `NotAQuotient` |

The first two fail with `PastTable` if the smallest limit, or n, is past the end of a table whose later values are unknown. The other limits may be any Ints.

The weight is a function or a closure, which gets a `[Int]` with one quotient for each limit, in their order, and returns a Number. It's called on your own core, at most once for each *run*, which is a longest stretch of d over which no quotient changes. If a call of it fails, so does the sum. But it isn't called on a run where f adds up to 0, so a weight that would fail or panic there goes unnoticed.

## Time and memory
There's no limit but the machine's, so a call that needs more memory than there is stops the program. Long calls use every core, and `STET_CORES=1` keeps them to one. The times below are rough, and were measured on four cores with AVX-512. To time a batch of such questions yourself, run `stet build bench/main.stet -o tmp/bench` and then `tmp/bench`.

### Values
| Call | Steps | Example | Time | Memory |
|-|-|-|-|-|
| `at`, with the shortcut | Factoring n | An average number near 10^18 | 2 µs | |
| | | A product of two primes near 3 × 10^9 | 0.8 ms | |
| `at`, without it | Pairs of n's divisors | 9,200,527,969,062,830,400, which has 161,280 divisors | 1 s | 12 MB |
| `at` of a short repeating table's inverse | n's divisors × its primes × the period | The same number, with a period of 7 | 5 ms | 7 MB |
| `at` of one table, exponential or plain rule | Just that value, so one call of a rule | | | |
| `values`, with the shortcut | n log log n | φ to 10^8 | 0.3 s | 1.5 GB |
| `values`, without it | n log n | A table's inverse to 10^7 | 50 ms | 300 MB |

Those times are for small values. Values that outgrow an Int take longer, and `at` can then be hundreds of times slower. At the number above, the inverse of the repeating table `[1, 50000, 3, -7, 11, 2, 5]` takes up to 0.1 s, but with 60000 in place of 50000 it takes 10 to 20 s.

Losing the shortcut can cost even more. At that number `divisor_sum(11)` comes at once, but its product with `from_table([1, -2], then: :zeros)` takes half a minute or longer.

### Totals
| Call | Steps | Example | Time | Memory |
|-|-|-|-|-|
| `total` | n^(2/3), and memory for √n numbers | φ to 10^12 | 45 ms | 75 MB |
| | | φ to 10^14 | 1 to 2 s | 700 MB |
| | | `one().convolution_power(4)` to 10^14 | 10 to 30 s | 800 MB |
| `total` of a product of two tables, powers or `squares()`, or of `squarefree()` | √n | Divisors to 10^18 | 50 ms | 2 MB |
| `total` of one table or power, taken three times | n^(2/3) | Ordered triples to 10^15 | 0.7 s | 2 MB |
| `total` of anything made from a prime-power rule | A call for each prime | To 10^9 | 0.1 s | 6 MB |
| `total` of anything made from a plain rule | A call for each number | The last digit to 10^9 | 0.3 s | 2 MB |
| `totals_at_quotients` | n^(2/3), and memory for √n numbers. A rule adds one pass | φ for 10^12 | 0.6 s | 190 MB |
| | | μ for 10^14 | 14 s | 1.5 GB |

φ has one of the quickest totals of its kind, so expect other functions to take longer. A total with `power(k)` in it first takes up to k² steps to make a formula.

### Sums over quotients
A sum needs the sum of f's values in each run, and a limit n has about 2√n runs. The package chooses how to find those from what f is made of.

| f | Steps | Example | Time | Memory |
|-|-|-|-|-|
| One table, power, plain rule or `squares()` | One for each run. A rule adds one pass | All ones, with 2 × 10^9 and 10^14 | 0.6 s | 10 MB |
| One exponential | The runs × the length of a value | 2^n, with 10^6 and 3 × 10^8 | 0.2 s | 3 MB |
| | | 2^n, with 10^5 and 10^18 | 0.3 s | 2 MB |
| Any other, by totals | As `totals_at_quotients`, for each different limit | The rectangle above | 0.2 s | 50 MB |
| | | 2^n convolved with μ, with 10^6 and 10^8 | 1.3 s | 230 MB |
| Any other, by values | As `values`, up to the smallest limit | μ, with 10^8 and the largest Int | 1.6 s | 40 MB |

Between totals and values, it takes the quicker by a rough count of their steps. That means totals when the limits are close, and values when one is far larger than the smallest. Since the count is rough, lowering the smallest limit can make a sum up to about three times as slow, or several times more with a slow prime-power rule.

Totals take about 100 bytes times each limit's root. Values take little memory, unless f is a product or an inverse that has a table, an exponential or a plain rule in it. Then they're all held at once.

That matters most for an exponential, whose values get long. Those of 2^n up to m take m²/16 bytes, which is 600 MB at 10^5 and 60 GB at 10^6. A product with an exponential in it goes by totals while it can, and for 2^n those take about 1 to 3 bytes times the sum of the limits. Once the different limits add up to a quarter of the smallest one's square, it holds all the values, about three times over. It only does that sooner if they're still short.

### Multiples and powers
A multiple takes f's steps, and then multiplies each answer once. So do products and powers of multiples. The circle above takes 4 ms. But longer answers need more memory: φ's values to 3 × 10^7 take 461 MB, and those of 10^30 times φ take 2.8 GB. With a constant of 0, single values, totals, kept totals and sums come at once.

`convolution_power(k)` raises `f.first` to the power k straight away, so a huge k only fits if that's 0, 1 or -1. If f's first value that isn't 0 is at s, its k-th power is 0 below s^k. From k = 2 up, every question that stops short of there is answered at once, however f was made. To find s, a rule in f is asked about its first numbers. But `at` only asks it about n's divisors up to 1,000, so if those are all zeros it may take its usual time.

## What's proved
Each function *stands for* the values that its definition gives. The proofs come in two steps: that a function you make stands for the right values, and that a call returns those values. The second step is only proved for some functions, which are listed below. All of the proofs are about calls that return, and say nothing of time or memory.

The definitions are in internal/definitions.stet and `Base.value`. Your own claims can name a function's defined values as `f.first_values(count)`.

**Making functions**
- Arithmetic on Numbers is exact: adding, subtracting, multiplying, powers, and converting to and from an Int or a `big.Integer`.
- A table, a rule, `identity`, `one`, `power`, `exponential` and `squares` each stand for the values given above. Of these, only a table can have an end.
- The other standard functions, such as `mobius()` and `totient()`, are products and inverses of those. That each is the right one for its name is only tested.
- `f.times(c)` stands for c times each of f's values, and is known just as far as f is. With 1, it's f itself.
- `f.convolve(g)` stands for the sum over every split, whatever rules it was made from, and however its other factors were merged or canceled.
- `f.convolution_power(k)` stands for k copies of f convolved together, and is known just as far as f is. It's known to be multiplicative exactly when k is 0, or f is, or k is even and -1 times f is.
- A function combined with its inverse stands for one at one and zero elsewhere.
- An inverse is refused exactly when `f.first` isn't 1 or -1. That's the defined value at 1, and what `at(1)` returns.
- Whatever is known to be multiplicative really is, and so is the part of a multiple that gets the prime-power shortcut. A table or a plain rule never counts as such.

**Answers**

`at`, `values` and `total` fail exactly when n is past a table that the function was made from, or for `at`, when n is below 1. Whether the answer is proved right depends on what the function is made of, once its constants and any parts that cancel are left out:

| Call | Proved from end to end for | Only tested for |
|-|-|-|
| `at` | Every function but those on the right, provided that factoring always gives the right primes | One that has a repeating table's inverse in it exactly once |
| `values` | Products and inverses of tables, plain rules and exponentials, convolved with at most one of `one()`, `power(k)` and `squares()` | The rest, which go through a sieve that lists the values by the shortcut. They include `mobius()`, `totient()` and `divisor_sum()` |
| `total` | A table, an exponential, `identity()`, `one()`, `power(1)` or `squares()` by itself. Any product of tables and exponentials that has an inverse in it | The rest. They include `mobius()`, `totient()`, `divisor_sum()`, the circle above and any rule |

**Multiples and zeros**
- For every f, a multiple's single values, totals and kept totals are exactly c times the ones that f gives.
- Its lists of values and its sums over quotients are proved right wherever f's are, and are otherwise only tested.
- With a constant of 0, every kind of answer is 0, whatever f is. That it comes at once is only tested.
- Where a product is found to begin with zeros, so that a question needn't be worked out, those values really are 0. That it's found for every power is only tested.

**Quotients**
- Kept totals list exactly the quotients of n, in rising order, and refuse exactly the other numbers from 1 up. Making them fails exactly when n is past a table.
- A kept total is the defined total up to the number that was asked about, for any product, power or inverse of tables, exponentials, `one()`, `power(1)` and `squares()`. That includes `mobius()` and `totient()`. With a rule in it, or `power(k)` for k above 1, that's only tested.
- A sum is refused if it has no limits, or if its smallest is past a table. It's 0 if a limit is below 1. Otherwise it succeeds, provided that its weight does for the quotients by each d.
- A sum is what its terms add up to one by one, for products, powers and inverses of tables and exponentials, convolved with at most one of `one()`, `power(1)` and `squares()`. For other functions, including `mobius()`, it's only tested, though their terms are grouped into runs by the same proved code.
- The proofs about sums are for a weight that changes nothing and uses no ports.

**Parts that the other functions use too**
- The fast product and quotient of lists are right for any lists, including the bound that keeps their vectors from wrapping. A column gives back what was stored in it.
- Given the right totals of two or three functions, the general method gives the right total of their product. That includes dividing by reciprocals, and holds wherever its floats choose to split the work.
- A number's factors multiply back to it. Trial division takes a prime out completely, and its quick comparison passes every multiple. Multiplying modulo n is exact, and the elliptic curves only ever return a true divisor.
- These numbers stay within set limits when they go into floats: the quotients and partial sums in a short product's total, the digits of a repeating table's inverse, and the coefficients of the sieve's polynomial.

## What's only tested
- The prover can't show that **arithmetic in floats** is exact. Floats are used in the sieve, the totals of short products such as `divisor_count()`, and a repeating table's inverse at one number. That the limits above keep floats exact is argued in comments, and so are the sieve's limits of 2^51 and 2^100. Tests ask the code where its limits are, and compare it with exact arithmetic right at them.
- It isn't proved that **a number's factors are primes.** That relies on the published result that no composite below 2^64 passes the Baillie-PSW test. Factors of every size are checked by a second, independent test.
- **Several steps of totals** are only tested. They are the formulas for powers above 1, totals of a caller's rules, the quicker methods for `squares()` and for short products, splitting up a product with no inverse, and leaving out the multiples of small primes.
- Only tests check **how a sum calls its weight and its rules.** They check that it skips a run whose values add up to 0, fails when a call of the weight does, and asks a rule about nothing past its smallest limit.
- Only tests check **how a Number prints,** and that `exact_div` gives a quotient whenever there's a whole one.

Generated products, multiples and inverses of every kind of function are compared with a plain model up to 72. The single values, lists, totals, kept totals and sums over quotients of such products and inverses are compared with each other up to about 10,000. Large totals are compared with published values, and with the answers from before the package was tuned. slow/importer_by_quotients.sh, which `stet test --scripts` leaves out, checks that an importer can rely on the claims about quotients. tests/costs.tests and test/sum_costs.stet check what some questions cost in memory, in calls of a rule and in time.

## What's checked at run time
Indexes and Int arithmetic that aren't proved safe are checked, and so is each inverse modulo 2^64. A sum of one table or power finds its runs ahead of time, and checks each against the run that it has reached. The exponents of `power`, `divisor_sum`, `convolution_power` and `pow` and the count for `values` panic if they're negative. It isn't proved that no call panics, or that every call ends.

## Working on the package
`stet prove --thorough` proves the claims, and `stet test --thorough --scripts` runs the tests. NOTES.md has the rules that a change has to keep.

dirichlet.stet and its two parts are the whole interface. A function is a constant times a product (internal/product.stet) of base functions (internal/base.stet). Each question first asks internal/zeros.stet whether its answer is sure to be 0. Then it goes to single_values.stet, listing.stet, totals.stet or sums.stet, which are in internal/ too.
