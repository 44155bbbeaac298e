// Why trial division by inverses is exact, and why parts can be added anywhere.

part of primes

proof fn inverse_divides(n: u64, prime: u16, inverse: u64) {
  spec quotient = Int(n *% inverse)

  require inverse *% u64(prime) == 1

  claim prime > 0 and (quotient * prime < 1 << 64) == (n % prime == 0)
  claim if n % prime == 0 { quotient * prime == n }

  montgomery.inverse_undoes(n, prime, inverse)
  if n % prime == 0 { montgomery.inverse_undoes(n / prime, prime, inverse) }
}

proof fn joined_parts(a: [PrimePower], b: [PrimePower]) {
  decreases b.size
  claim multiplied(a + b) == multiplied(a) * multiplied(b)

  if b.size > 0 { joined_parts(a, b[..b.size - 1]) }
}

proof fn part_between(before: [PrimePower], part: PrimePower, after: [PrimePower]) {
  claim multiplied(before + [part] + after)
    == multiplied(before + after) * part.prime.power(part.exponent)

  joined_parts(before + [part], after)
  joined_parts(before, after)
}
