import ./base { Base }
import ./helpers { table_of }

fn repeating(values: [Int]) -> Base { table_of(values.map(value => Number(value)), :repeats) }

fn bases() -> List<Base> {
  [
    :power(0),
    :power(1),
    :power(2),
    :power(5),
    :squares,
    repeating([1, 0, -1, 0]),
    repeating([-7]),
    repeating(List.filled_by(31, i => 1024 - i * i)),
    repeating([3, Int.min_value(), 0]),
  ]
}

// The plain version, which takes a row at a time.
fn plain_rows(f: Formula, g: Formula, n: Int, after: Int, last: Int) -> Number {
  var sum = Number(0)
  for x in after + 1..=last { sum = sum.add(f.base.at(x).mul(g.total(n / x))) }
  sum
}

type Which = Int where 0 <= it < 9
type Bits = Int where 0 <= it < 63

test "rows agree with the plain ones at any size" (
  i: Which,
  j: Which,
  bits: Bits,
  low: Int,
  from: Bits,
  size: u8,
) {
  n = (1 << bits) + low.floor_mod(1 << bits)
  (f, g) = (Formula.new(bases()[i], Int.max_value()), Formula.new(bases()[j], Int.max_value()))
  after = n.isqrt() >> (from / 2)
  last = min(after + 3 * Int(size), n.isqrt())
  expect sum_of_rows(f, g, n, after, last) == plain_rows(f, g, n, after, last)
}

test "rows agree where floats can only just tell the quotients apart" {
  n = each(Int.max_value(), (1 << 53) - 1, (1 << 53) + 1, 897_612_484_786_617_600 - each(0, 1))
  after = each(0, 7, 4095, 4096, 8191, 1 << 20, 90_000_000)
  for f in bases() {
    for g in bases() {
      (left, right) = (Formula.new(f, n), Formula.new(g, n))
      expect sum_of_rows(left, right, n, after, after + 33)
        == plain_rows(left, right, n, after, after + 33)
    }
  }
}

test "rows agree over several shares" {
  n = 10_000_000_000_000_000
  (f, g) = (Formula.new(bases()[each(0, 2, 5)], n), Formula.new(bases()[each(0, 5)], n))
  after = each(0, 50_000_000)
  last = after + 2 * share_size + 5
  expect sum_of_rows(f, g, n, after, last) == plain_rows(f, g, n, after, last)
}

test "a cube's total is the sum of its values" {
  base = bases()[each(0..9)]
  single = Product.of(base)
  var sum = Number(0)
  for i, value in listing.list(single.convolve(single).convolve(single), 350) {
    sum = sum.add(value)
    expect total_of_cube(Formula.new(base, Int.max_value()), i + 1) == sum
  }
}

// Returns the least number from 1 that passes a test, which every larger one does too.
fn least_where(limit: Int, passes: fn(Int) -> Bool) -> Int {
  limit.partition_point(x => x == 0 or not passes(x))
}

// The next two tests ask the code where its limits are, so they follow a limit that's moved.
test "floats divide exactly from the least divisor that they're allowed" (bits: Bits, low: Int) {
  for top in [Int.max_value(), (1 << bits) + low.floor_mod(1 << bits), 3 << each(50..=60)] {
    least = least_where(1 << 32, x => can_divide_in_floats(top, x))
    for x in [least, least + 1, least + low.floor_mod(1 << 12), least + low.floor_mod(1 << 32)] {
      // A guess is most easily wrong beside a multiple.
      for k in 0..min(40, top / x) {
        multiple = (top / x - k) * x
        for n in [multiple, multiple - 1, multiple - x / 2, multiple - x + 1] {
          expect whole(Dividend.new(n).over(F64(x))) == n / x
        }
      }
    }
  }
}

test "periods add up exactly in the earliest rows that floats are allowed" {
  values = each(
    [1].list(),
    [-1023].list(),
    List.filled(3, 1023),
    List.filled_by(31, i => Int(i == 30)),
    List.filled_by(32, i => 1023 - i % 2),
  )
  (n, size) = (Int.max_value() >> each(0, 7, 10), each(1, 31, 2 * lanes + 1, 4099))
  after = least_where(1 << 32, x => can_add_in_floats(values, n, x, x + size))
  (f, g) = (Formula.new(:power(0), n), Formula.new(repeating(values), n))
  expect g.period is not none
  expect sum_of_share(f, g, n, after, after + size) == plain_rows(f, g, n, after, after + size)
}

test "a batch's moments don't overflow where they're largest" {
  f = Formula.new(repeating([1 << each(50, 54, 58, 62)]), Int.max_value())
  (g, n, start) = (Formula.new(:power(0), Int.max_value()), Int.max_value(), each(0, 64, 512))
  expect sum_of_batch(f, g, n, start, batch_size) == plain_rows(f, g, n, start, start + batch_size)
}
