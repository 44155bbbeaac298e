import random

// The plain version, which adds each pair's term at the pair's product.
fn plain_convolve(f: [Number], g: [Number]) -> List<Number> {
  var product = List.filled(f.size, Number(0))
  for a in 1..f.size + 1 {
    for b in 1..f.size / a + 1 {
      product[a * b - 1] = product[a * b - 1].add(f[a - 1].mul(g[b - 1]))
    }
  }

  product
}

test "products and quotients are right over several blocks" {
  count = 3 * block_size + each(0, 1, 2)
  var rng = random.new(5)
  f = List.filled_by(count, _ => Number(rng.below(1000) - 500))
  g = List.filled_by(count, i => Number(if i == 0 { -1 } else { rng.below(1000) - 500 }))
  product = plain_convolve(f, g)
  expect convolve(f, g) == product and divide(product, g) == f
}
