// What an operand's counts and places stand for.

part of operand

// How many of the first `end` cells aren't 0.
spec fn terms_in(cells: [Int], end: Int) -> Int {
  decreases end
  claim result >= 0

  if end < 1 { 0 } else { terms_in(cells, end - 1) + Int(value_at(cells, end) != 0) }
}

// Whether the term with this index is at x.
spec fn is_place(cells: [Int], term: Int, x: Int) -> Bool {
  value_at(cells, x) != 0 and terms_in(cells, x - 1) == term
}

proof fn terms_between(cells: [Int], start: Int, end: Int) {
  require 0 <= start <= end <= cells.size
  decreases end
  claim terms_in(cells, end) == terms_in(cells, start) + cells[start..end].count(cell => cell != 0)

  if end > start { terms_between(cells, start, end - 1) }
}
