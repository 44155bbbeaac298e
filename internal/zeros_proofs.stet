// Why a product starts no sooner than its factors' starts multiplied together.

part of zeros

proof fn splits_are_zero(f: [Int], a: Int, g: [Int], b: Int, places: Places, n: Int, last: Int) {
  require a >= 1, b >= 1, is_zero_below(f, a, places), is_zero_below(g, b, places)
  require places.has(n), n < a * b
  decreases last
  claim splits_up_to(f, g, n, last) == 0

  if last >= 1 {
    splits_are_zero(f, a, g, b, places, n, last - 1)
    prove last < a or n / last < b

    // Both factors of a split divide n, and so are among the places.
    if n % last == 0 and places is :divisors_of(whole) {
      divisibility.divides_on(last, n, whole)
      divisibility.divides_on(n / last, n, whole)
    }
  }
}

proof fn starts_multiply(f: [Int], a: Int, g: [Int], b: Int, places: Places) {
  require a >= 1, b >= 1, is_zero_below(f, a, places), is_zero_below(g, b, places)
  claim is_zero_below(product_of(f, g), a * b, places)

  prove every n in 1..a * b {
    if places.has(n) { value_at(product_of(f, g), n) == 0 }
  } by {
    splits_are_zero(f, a, g, b, places, n, n)
  }
}

proof fn start_is_raised(f: [Int], start: Int, times: Int, places: Places) {
  require start >= 1, is_zero_below(f, start, places), times >= 0
  decreases times
  claim is_zero_below(power_of(f, times), start.power(times), places)

  if times > 0 {
    start_is_raised(f, start, times - 1, places)
    starts_multiply(power_of(f, times - 1), start.power(times - 1), f, start, places)
  }
}
