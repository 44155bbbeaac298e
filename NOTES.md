# Notes

## Rules that must always hold
1. Every value and total is exact, however large. Nothing wraps or rounds.
2. A product's value at n is the sum over every way of splitting n into two factors, whatever
   rules it was made from.
3. A function combined with its inverse gives one at one and zero elsewhere.
4. An inverse is refused exactly when the first value is neither one nor minus one.
5. The prime-power shortcut is used only when the construction guarantees it, with no exception, and
   never because the values look right.
6. I get the same values singly as in bulk, and a running total is their sum.
7. A value that my table doesn't give is never made up. A question past its end is refused unless I
   asked for zeros or repeats, even after the table has canceled or been multiplied by 0.
8. A product never takes two rules for one, whether they're plain or for prime powers, and whatever
   arguments they hold. A right answer matters more than canceling.
9. `f.convolution_power(k)` has the values of k copies of f convolved together.
10. A sum over quotients is exactly what adding its terms one by one gives.
11. A kept total is the running total up to the very number that I asked about, or else is refused.
12. A multiple's values, totals and sums are exactly c times f's.

## Other rules
- A total up to a number below 1 is 0, and `values(0)` is empty.
- A product gets the shortcut back once its tables and exponentials have all canceled. A plain rule
  never cancels, so even its product with its own inverse isn't known to be multiplicative.
- `convolution_power` costs no more than squaring a table over and over does, even for a rule. But a
  rule that's already in f twice is raised twice, since each copy costs its own work.
- 0 times f, and any product with that in it, answers without calling a rule or a weight.
- Any function that's 0 at 1 can be raised to any power, though the power of its constant, or of one
  of its parts' first values, wouldn't fit.
- `from_rule` calls its rule at 1 straight away. A rule may be called more than once for a number,
  in any order, and on several cores at once. `at` only asks it about n's divisors.
- A prime-power rule is only called with a prime and an exponent of at least 1.
- Functions can't be compared with `==`, since different recipes can have the same values.
- A sum over quotients only calls its weight with quotients that some d in the sum gives, and so never
  if a limit is below 1. It skips a run over which f adds up to 0, so a weight that would fail or
  panic there goes unnoticed.
- A sum asks a rule about nothing past its smallest limit, and never takes more than a few times as
  long as listing the values that far and adding the terms. Lowering the smallest limit never makes
  it much slower. Both come before saving memory, but it may take twice as long to save a gigabyte.
