// Why a table's totals past its end follow from those within it.

part of table

proof fn sum_by_rounds(table: Table, n: Int) {
  spec items = table.values.items()

  require n >= 0
  decreases n

  claim if n <= items.size { table.sum_to(n) == total_to(items, n) }
  claim table.sum_to(n)
    == if table.tail is :repeats {
      total_to(items, items.size) * (n / items.size) + total_to(items, n % items.size)
    } else {
      total_to(items, min(n, items.size))
    }

  if n >= 1 { sum_by_rounds(table, n - 1) }
}
