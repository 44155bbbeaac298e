# Notes

## Open questions
- **What is a table's value past its end?** SPEC.md doesn't say. Here it's unknown unless the caller
  says that zeros follow or that the table repeats, and a question that goes past the end is refused.
  That also holds for whatever is made from the table, even its product with its own inverse, since
  two tables that start alike may stand for different functions.
- **Should a rule cancel against another copy of itself?** It does, which takes comparing the two
  with `==`. But Sets or Maps in different orders are `==`, and so are 0.0 and -0.0. If a rule's
  values depend on such a difference in its arguments, and both versions start with the same value
  and go into one product, the product is wrong, against rule 2. Stet has no stricter comparison.
  The only cure is never to merge rules. Then none would cancel, and squaring one again and again
  would double its recipe each time. For now README.md tells callers not to write such a rule.

## Rules that must always hold
1. Every value and total is exact, however large. Nothing wraps or rounds.
2. A product's value at n is the sum over every way of splitting n into two factors.
3. A function combined with its inverse gives one at one and zero elsewhere.
4. An inverse is refused exactly when the first value is neither one nor minus one.
5. The prime-power shortcut is used only when the construction guarantees it, and never because the
   values look right.
6. I get the same values singly as in bulk, and a running total is their sum.
7. A value that my table doesn't give is never made up.

## Other rules
- A total up to a number below 1 is 0, and `values(0)` is empty.
- Equal tables, and the same rule with `==` arguments and the same first value, cancel against their
  inverses. So a product gets the shortcut back once its tables and plain rules have all canceled.
- `from_rule` calls its rule at 1 straight away. A rule may be called more than once for a number,
  in any order, and on several cores at once.
- A prime-power rule is only called with a prime and an exponent of at least 1.
- Functions can't be compared with `==`, since different recipes can have the same values.
