import ./helpers { short_products }
import ./listing

fn weight(quotients: [Int]) -> Number {
  var found = Number(1)
  for quotient in quotients { found = found.mul(Number(1009)).add(Number(quotient)) }
  found
}

// Returns each method that works for the product, whether or not it would be chosen.
fn methods_for(product: Product) -> List<Method> {
  var methods: List<Method> = [:scan, :differences]
  lone = product.lone_base() else return methods
  if lone is not :prime_powers(_) { methods.push(:batches(lone)) }
  if lone is :exponential(ratio) { methods.push(:geometric(ratio)) }
  methods
}

fn expect_every_method(limits: [Int]) {
  least = limits.min() else panic("there's a limit")
  for product in short_products(least) + [Product.of(:exponential(-3))].list() {
    var expected = Number(0)
    for i, value in listing.list(product, least) {
      expected = expected.add(value.mul(weight(limits.map(limit => limit / (i + 1)))))
    }

    for method in methods_for(product) {
      source = RunSums.new(method, product, limits, least)
      expect sum_of_runs(source, limits, least, weight) == expected
    }
  }
}

test "each method gives the sum of the terms, for every pair of small limits" {
  for least in 1..=24 {
    for other in least..=max(least * least / 4, least) { expect_every_method([other, least]) }
  }
}

test "so it does for several limits" (size: u8, others: [u16?; 4]) {
  least = 600 + Int(size)
  expect_every_method(
    others.filter_map(other => other).map(other => least + other) + [least].list()
  )
}
