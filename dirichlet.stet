// Number-theoretic functions as values under Dirichlet convolution.

pub module

import ./internal/number

// An exact whole number of any size. `Number(5)` makes one, and `to_int` and `to_integer` convert
// it.
pub type Number = number.Number
