# Notes

## Rules that must always hold
1. Every value and total is exact, however large. Nothing wraps or rounds.
2. A product's value at n is the sum over every way of splitting n into two factors. So it never
   takes two rules for one, whether they're plain or for prime powers, and whatever arguments they
   hold. A right answer matters more than canceling.
3. `f.convolution_power(k)` has the values of k copies of f convolved together.
4. A multiple's values, totals and sums are exactly c times f's.
5. An inverse is refused exactly when the first value is neither one nor minus one. Otherwise the
   function combined with its inverse gives one at one and zero elsewhere.
6. The prime-power shortcut is used only when the construction guarantees it, with no exception, and
   never because the values look right.
7. Every way of asking agrees. The values are the same singly as in bulk, and a running total is
   their sum. A kept total is the running total up to the very number that was asked about, or else
   is refused. A sum over quotients is what adding its terms one by one gives.
8. A value that a table doesn't give is never made up. A question past its end is refused unless the
   caller asked for zeros or repeats, even after the table has canceled or been multiplied by 0.

## Other rules
- A total up to a number below 1 is 0, and `values(0)` is empty.
- Functions can't be compared with `==`, since different recipes can have the same values.
- A product gets the shortcut back once its tables and exponentials have all canceled.
- 0 times f, and any product with that in it, answers without calling a rule or a weight.
- Any function that's 0 at 1 can be raised to any power, though the power of its constant, or of one
  of its parts' first values, wouldn't fit.
- `from_rule` calls its rule at 1 straight away. A rule may be called more than once for a number,
  in any order, and on several cores at once.
- `at` only asks a rule about n's divisors, and a sum asks it about nothing past its smallest limit.
- A prime-power rule is only called with a prime and an exponent of at least 1.
- A sum only calls its weight with quotients that some d in the sum gives, and so never if a limit
  is below 1.
- A sum never takes more than a few times as long as listing the values up to its smallest limit and
  adding the terms. That comes before saving memory, and so does README.md's bound on what lowering
  the smallest limit costs. But a sum may take twice as long to save a gigabyte.
