// The tables, rules and values that this folder's tests share.

import random
import ./base { Base }
import ./column { Column }
import ./number { Number }
import ./product { Product }
import ./table { Table, Tail }

pub fn table_of(values: [Number], tail: Tail) -> Base {
  :table(Frozen.of(Table.new(Column.filled_by(values.size, i => values[i]), tail)))
}

// Values with no pattern, so that any term that's missed or counted twice shows.
pub fn noise(first: Int, count: Size, bound: Int, seed: u64) -> List<Number> {
  var rng = random.new(seed)
  List.filled_by(count, i => Number(if i == 0 { first } else { rng.below(bound) - bound / 2 }))
}

// These three panic if they're asked about a number past `reach`.
pub fn short_table(reach: Size) -> Base {
  table_of(List.filled_by(reach, i => Number(i * i % 7 - 1)), :unknown)
}

pub fn short_rule(reach: Int, scale: Int = 1) -> Base {
  :rule(Frozen.of(short_value(_, reach, scale)))
}

pub fn short_prime_power_rule(reach: Int) -> Base {
  :prime_powers(Frozen.of(short_value_at_power(_, _, reach)))
}

// A product of each kind, none of which may be asked about a number past `reach`.
pub fn short_products(reach: Size) -> List<Product> {
  (mobius, table) = (Product.of(:power(0)).inverse(), Product.of(short_table(reach)))
  rule = Product.of(short_rule(reach))
  powers = Product.of(short_prime_power_rule(reach))
  [
    Product.of(:identity),
    table,
    rule,
    powers,
    Product.of(:power(9)).convolve(mobius),
    Product.of(:exponential(2)).convolve(Product.of(:squares)),
    table.convolution_power(5).inverse().convolve(powers),
    rule.convolve(rule).convolve(powers.inverse()),
    table.convolve(rule.inverse()),
  ]
}

fn short_value(n: Int, reach: Int, scale: Int) -> Number {
  if n > reach { panic("{n} is past {reach}") }
  Number(n * n % 13).mul(Number(scale))
}

fn short_value_at_power(prime: Int, exponent: Int, reach: Int) -> Number {
  short_value(prime.pow(exponent), reach, 1)
}
