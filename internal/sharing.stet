// Shares a sum out among the cores.

import parallel
import ./number { Number }

// Terms may differ a lot in how long they take, so there are many more parts than cores.
const most_parts = 512

// Returns the sum of `term(0)` to `term(count - 1)`. Unless `is_long`, it stays on this core.
pub inline fn sum(count: Int, is_long: Bool, term: pure fn(Int) -> Number) -> Number {
  if count > 1 and is_long {
    return parallel.fold(
      count,
      min(count, most_parts),
      Number(0),
      (edit total, i) => { total = total.add(term(i)) },
      (edit total, take part) => { total = total.add(part) },
    )
  }

  var total = Number(0)
  for i in 0..count { total = total.add(term(i)) }
  total
}
