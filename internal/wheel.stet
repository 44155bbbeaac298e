// Finds the primes in a range. A byte stands for 30 numbers, with a bit for each of the eight that
// 2, 3 and 5 don't divide.

const remainders = [1, 7, 11, 13, 17, 19, 23, 29]

// Item r clears the bit for the remainder r.
const masks: List<u8> = List.filled_by(30, r => {
  if remainders.find(r) is some(bit) { ~(u8(1) << bit) } else { u8(255) }
})

// Item k is how far the k-th bit of eight bytes is from their start.
const offsets: List<u8> = List.filled_by(64, k => u8(30 * (k / 8) + remainders[k % 8]))

// The multiples of these primes repeat soon enough to be copied.
const largest_in_pattern = 17
const pattern: List<u8> = make_pattern([7, 11, 13, 17])

// This many bytes fit in a processor's first cache.
const cached_size = 1 << 15

fn make_pattern(primes: [Int]) -> List<u8> {
  var size = 1
  for prime in primes { size *= prime }
  var bytes = List.filled(size + largest_in_pattern, u8(255))
  for prime in primes { cross_out(edit bytes, 0, size, prime) }
  bytes.truncate(size)
  bytes
}

// Calls `visit` with each prime above `low` and up to `high`, in order. `small_primes` has the
// primes up to `limit`, which is at least 17 and at least the square root of `high`.
pub inline fn each_prime(low: Int, high: Int, small_primes: [Int], limit: Int, visit: fn(Int)) {
  require limit >= largest_in_pattern

  for prime in small_primes[small_primes.partition_point(prime => prime <= low)..] {
    if prime <= high { visit(prime) }
  }

  least = max(low, limit)
  if high <= least { return }
  var bytes = List<u8>()
  (step, end) = (max(cached_size, limit).round_up(8), high / 30 + 1)
  for first in least / 30..end by step {
    size = min(step, end - first).round_up(8)
    sieve(edit bytes, first, size, small_primes)
    for at in 0..size by 8 {
      var bits = bytes.load_le64(at)
      while bits != 0 {
        // The last bytes may stand for numbers that are past any Int.
        number = i128(first + at) * 30 + offsets[bits.trailing_zeros()]
        if least < number <= high { visit(Int(number)) }
        bits &= bits - 1
      }
    }
  }
}

// Leaves `size` bytes, from the one for `30 * first` on, with no multiple of a small prime.
fn sieve(edit bytes: List<u8>, first: Int, size: Int, small_primes: [Int]) {
  bytes.clear()
  while bytes.size < size {
    bytes.extend(pattern[(first + bytes.size) % pattern.size..].first_items(size - bytes.size))
  }

  bytes.grow_by(small_primes.last() else 0, 0)
  for prime in small_primes {
    if prime * prime / 30 >= first + size { break }
    if prime > largest_in_pattern { cross_out(edit bytes, first, size, prime) }
  }
}

// Clears the bits for all of a prime's multiples. It may go on for `prime` bytes past `size`.
inline fn cross_out(edit bytes: [u8], first: Int, size: Int, prime: Int) {
  // Every run of `prime` bytes has eight multiples, in the same places.
  var places = [0; 8], clears = [u8(0); 8]
  skipped = first % prime
  for k in 0..8 {
    multiple = prime * remainders[k]
    place = multiple / 30 - skipped
    (places[k], clears[k]) = (place + (prime & (place >> 63)), masks[multiple % 30])
  }

  for start in 0..size by prime {
    edit run = bytes[start..start + prime]
    for k in 0..8 { run[places[k]] &= clears[k] }
  }
}
