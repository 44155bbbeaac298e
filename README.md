# dirichlet
Number-theoretic functions as values under Dirichlet convolution. SPEC.md says what it will do.
