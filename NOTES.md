# Notes

## Open questions
- **What is a table's value past its end?** SPEC.md doesn't say. Here it's unknown unless the caller
  says that zeros follow or that the table repeats, and a question that goes past the end is refused.
  That also holds for whatever is made from the table, even its product with its own inverse, since
  two tables that start alike may stand for different functions.
- **Should a rule cancel against another copy of itself?** It does, which takes comparing the two
  with `==`. But Sets or Maps in different orders are `==`, and so are 0.0 and -0.0. If a rule's
  values depend on such a difference in its arguments, and both versions start with the same value
  and go into one product, the product is wrong with no warning, against rules 2 and 5. Say that a
  rule returns a Set's n-th item. Its versions for {1, 2, 3} and {1, 3, 2} have the product
  1, 4, 6, 4, which should be 1, 5, 5, 6. Stet has no stricter comparison, so the choices are:
  - Keep merging, as now, and tell callers in README.md not to write such a rule.
  - Never merge rules. Every answer would be right, but no rule would cancel, and each squaring of
    one would double its work. Listing 10,000 values of a rule that's been squared 15 times would
    take 37 s and not 12 ms.

## Rules that must always hold
1. Every value and total is exact, however large. Nothing wraps or rounds.
2. A product's value at n is the sum over every way of splitting n into two factors.
3. A function combined with its inverse gives one at one and zero elsewhere.
4. An inverse is refused exactly when the first value is neither one nor minus one.
5. The prime-power shortcut is used only when the construction guarantees it, and never because the
   values look right.
6. I get the same values singly as in bulk, and a running total is their sum.
7. A value that my table doesn't give is never made up.

## Other rules
- A total up to a number below 1 is 0, and `values(0)` is empty.
- Equal tables, and the same rule with `==` arguments and the same first value, cancel against their
  inverses. So a product gets the shortcut back once its tables and plain rules have all canceled.
  A rule that holds a NaN never cancels.
- `from_rule` calls its rule at 1 straight away. A rule may be called more than once for a number,
  in any order, and on several cores at once.
- A prime-power rule is only called with a prime and an exponent of at least 1.
- Functions can't be compared with `==`, since different recipes can have the same values.
