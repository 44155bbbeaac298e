# Reviews

## 2027-01-09, at 161b138
I found no wrong answer and no panic. There are three bugs of time and memory.

### What I tried
All of it was from a separate project that imports the package, on four cores.
- About 78,000 generated questions, against a separate model modulo 2^61 - 1: single values, lists to 6 × 10^6, totals and kept totals to 3 × 10^10, and sums with up to six limits. The functions were products, inverses, powers and multiples of every kind, with table values on both sides of 2^32, 2^53, 2^63, 2^95 and 2^127. Some ran on one core. The rules panicked if they were asked about a number that they shouldn't be.
- 135 totals of two tables or powers, from 10^10 to the largest Int, and `divisor_sum()` at 100,000 numbers built from known primes, mostly large ones.
- The README's example through `stet release`, a table's end after canceling, the smallest and largest Int, a rule that calls the package, and a weight that prints and fails.
- Times as one argument changes. In 17 comparisons, no sum took much longer than listing its values and adding the terms.

### Bugs
In the first two, the weight `w` is `q => Number(q[0]).mul(Number(q[1])).add(Number(1))`.

**1. A sum with `exponential(k)` goes from a second to running out of memory when one limit grows a little.**

| Limits of `exponential(2).sum_over_quotients(limits, w)` | Time | Memory |
|-|-|-|
| `[300_000, 30_000_000]` | 0.2 s | 25 MB |
| `[300_000, 40_000_000]` | 30 s | 5.9 GB |
| `[1_000_000, 100_000_000]` | 1.1 s | 84 MB |
| `[1_000_000, 300_000_000]` | I stopped it after 37 s | 7.8 GB and growing |

The second and fourth should cost about what the first and third do, since they have less than twice as many runs. The second's answer is right, and is 1706087524969265445 modulo 2^61 - 1. Its memory is that of all its values, which for the fourth would be about 60 GB. README.md says that a sum only holds all the values if f is a product or an inverse, and this is neither.

**2. A sum with `one()` or `power(1)` takes minutes, where the same sum with more terms takes seconds.**

| f | Limits, with `w` | Time | Memory |
|-|-|-|-|
| `power(1)` | `[30_000_000_000, 4_000_000_000_000_000]` | 4 s | 1.5 GB |
| `power(1)` | `[25_000_000_000, 4_000_000_000_000_000]` | 166 s | 35 MB |
| `one()` | `[3_000_000_000, 100_000_000_000_000]` | 0.8 s | 232 MB |
| `one()` | `[2_000_000_000, 100_000_000_000_000]` | 16 s | 35 MB |

Adding up `n % d` for d up to m has this shape. The second should take no longer than the first, and a plain loop over its runs takes 2 s. Its answer is right, and is 821663211615582503 modulo 2^61 - 1. It keeps NOTES.md's bound of a few times as long as listing, but it's 40 times slower than the other way, and NOTES.md puts time before memory.

**3. A huge power of a product that's 0 at 1 never answers.** This is minor, since few would ask it.

Let f be `from_table([2, 1], then: :zeros).convolve(from_table([0, 1], then: :zeros))`, and k be 10^12. `f.convolution_power(k).values(5)` should be five zeros, and `f.times(Number(-1)).convolution_power(k).at(6)` should be 0. README.md allows a huge k when `f.first` is 0, and NOTES.md says that a multiple that's 0 at 1 can be raised to any power. I stopped each after 25 s, at 1 GB. The same list comes at once for `f.times(Number(2))`, and for the table `[0, 2, 1]`.

### For the owner to decide
README.md or NOTES.md names each of these.
- **A sum can use up the machine's memory with no warning.** For `exponential(2).convolve(mobius())`, the limits `[1_000_000, 30_000_000]` take 0.4 s and 84 MB. With `100_000_000` as the second, I stopped it at 7.8 GB. This is bug 1 for a product, where README.md allows it.
- **A weight's failure can go unnoticed.** With the limit 6 and a weight that gives 1 but fails for the quotient 1, `one()` fails and `mobius()` returns -1, since μ adds up to 0 over that run. NOTES.md says so, but README.md just says "If it fails, so does the sum".
- **Large values can make `at` hundreds of times slower than README.md's table.** At 9,200,527,969,062,830,400, the inverse of the repeating table `[1, 50_000, 3, -7, 11, 2, 5]` takes 0.08 s, and with 60,000 in that place it takes 17 s. A table of 1,901 values up to 10,000 took over a minute. README.md only says that values that outgrow an Int "take longer".

## 2027-01-09, at 65e6cb5
I found no wrong answer and no panic. There are two more bugs of time, both with rules. The code hasn't changed since the review above, so its three bugs still stand.

### What I tried
All of it was from a separate project that imports the package.
- About 14,000 generated questions, against a new model modulo 2^61 - 1. Over 5,000 were a repeating table's inverse at a number with many divisors. The others had tables on both sides of 32,768 and 65,536 values, limits next to squares, cubes and block edges, sums with up to 21 limits, and totals and kept totals to 10^13.
- Most of those again in a build with `--no-avx512`, 8,000 in a development build, and 500 as JavaScript. They ran with 1 to 7 as `STET_CORES`, inside a parallel loop, and from eight tasks at once. No arm64 or Wasm build was run.
- A rule that panics in one isolated task, while others ask questions. Only its own task stopped.
- `divisor_sum()` at 21,000 numbers that are hard to factor, including 3,000 strong pseudoprimes to base 2, 1,300 Carmichael numbers, and squares, cubes and fourth powers of large primes.
- Printing, `exact_div` and the other arithmetic on 40,000 pairs of Numbers, against Python.
- About 130 timings, mostly of `at`, `total` and kept totals, and of rules that hold a large argument or call the package.

### Bugs
**1. With a long list filled in as a rule's argument, even a tiny total takes time in proportion to the list.**

```stet
fn look_up(n: Int, list: List<Int>) -> Number { Number(list[n - 1]) }

list = List.filled_by(10_000_000, i => i % 3)
g = dirichlet.from_rule(look_up(_, list)).convolve(dirichlet.mobius())
var sum = Number(0)
for n in 1..=1000 { sum = sum.add(g.total(n)) }
```

This gives the right sum, 1723, but takes 125 s. With `from_table(list)` in place of the rule it takes 0.01 s, and the rule should be about as quick, since only its first 1,000 values are needed. README.md offers filled-in arguments with no warning, and says that such a total costs "a call for each number". A rule that reads a sieve which the user has already made has this shape.

With a list of that size, 1,000 small totals of a prime-power rule take 14 s. So do 1,000 calls of `times`, though dirichlet.stet says that a function is "cheap to copy and to combine". With a list of 10^6, a sum to 10^6 whose weight calls `g.total` takes 8 s, and 0.04 s with a table. A rule that takes a `Frozen<List<Int>>` is as quick as the table, but README.md doesn't mention that.

**2. One value of a rule by itself can take hundreds of times as long as calling the rule.**

Let f be `from_table([1, -2], then: :zeros).convolve(divisor_sum())`, and let `twist(n, f)` return n times `f.at(n)`. A rule is the only way to multiply two functions value by value.

| n | `f.at(n)` | `from_rule(twist(_, f)).at(n)` |
|-|-|-|
| 866,421,317,361,600 | 0.03 s | 4.6 s |
| 897,612,484,786,617,600 | 0.2 s | 45 s |
| 9,200,527,969,062,830,400 | 0.4 s | 124 s |

The two columns should be about the same, since README.md defines the value as `rule(n)`, and nothing is convolved with it. The last answer is right, and is 4374836370346979986560096754728960000. README.md gives 1 s for `at` without the shortcut at a number with that many divisors, and NOTES.md only warns that a rule may be called more than once for a number.

### For the owner to decide
- **One short table takes the shortcut away from all of `at`.** At 9,200,527,969,062,830,400, `divisor_sum(11)` answers at once, but its product with `from_table([1, -2], then: :zeros)` takes 41 s. That value is just σ₁₁(n) - 2σ₁₁(n / 2). README.md says that only `values` and `total` take the shortcut for part of a product.
- **README.md's time for `total` is one of the best cases.** Its n^(2/3) row has φ to 10^14 in 0.9 s. Here `liouville()` took 3.6 s that far, but `one().convolution_power(4)` took 20 s, and `divisor_count().convolve(squares().inverse())` took 18 s.
