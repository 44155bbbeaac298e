// Number-theoretic functions as values under Dirichlet convolution.

pub module
