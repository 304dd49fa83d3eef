// Counts how many of some workers each customer has, for a whole block of customers at once.

import ./worker_set { Worker }

const row_words = 8
pub const block_size = 64 * row_words

// One bit for each place in a block.
pub type Row = [u64; row_words]

pub const empty_row: Row = [0; row_words]

pub spec fn is_set(row: Row, place: Int) -> Bool {
  0 <= place < block_size and has_bit(row[place / 64], place % 64)
}

// How many of these workers' rows have this place set.
pub spec fn tally(rows: [Row], workers: [Int], place: Int) -> Int {
  workers.count(worker => 0 <= worker < rows.size and is_set(rows[worker], place))
}

pub inline fn set(edit row: Row, place: Int) {
  require 0 <= place < block_size
  claim every other in 0..block_size {
    is_set(row, other) == (other == place or is_set(old row, other))
  }

  row[place / 64] |= u64(1) << (place % 64)
}

pub inline fn clear(edit row: Row, place: Int) {
  require 0 <= place < block_size
  claim every other in 0..block_size {
    is_set(row, other) == (other != place and is_set(old row, other))
  }

  row[place / 64] &= ~(u64(1) << (place % 64))
}

pub inline fn intersect(edit row: Row, other: Row) {
  claim every place in 0..block_size {
    is_set(row, place) == (is_set(old row, place) and is_set(other, place))
  }

  for k in 0..row_words { row[k] &= other[k] }
}

inline fn unite(edit row: Row, other: Row) {
  claim every place in 0..block_size {
    is_set(row, place) == (is_set(old row, place) or is_set(other, place))
  }

  for k in 0..row_words { row[k] |= other[k] }
}

inline fn toggle(edit row: Row, other: Row) {
  claim every place in 0..block_size {
    is_set(row, place) == (is_set(old row, place) != is_set(other, place))
  }

  for k in 0..row_words { row[k] ^= other[k] }
}

// Returns the places that are set in at least this many of these workers' rows.
//
// Each place has a binary counter, with one bit in each of `width` rows. It starts `at_least` short
// of overflowing, so a carry out of the top marks a place that has enough.
internal inline fn set_in_at_least<width>(rows: [Row], workers: [Worker], at_least: Int) -> Row {
  require 1 <= at_least <= 1 << width
  proved require every worker in workers { worker < rows.size }
  claim every place in 0..block_size {
    is_set(result, place) == (tally(rows, workers, place) >= at_least)
  }

  var digits = counters_at<width>((1 << width) - at_least), found = empty_row
  for done, worker in workers {
    invariant every place in 0..block_size {
      count = tally(rows, workers[..done], place)
      is_set(found, place) == (count >= at_least)
        and (count >= at_least or counter(digits, place) == (1 << width) - at_least + count)
    }

    unite(edit found, increment(edit digits, rows[worker]))
  }

  found
}

// Adds `first + place` to the list for each place that's set, in rising order.
pub inline fn push_places(edit list: List<Int>, row: Row, first: Size) {
  claim every n: Int { list.has(n) == ((old list).has(n) or is_set(row, n - first)) }

  // Few words have a place set, and a branch for each word would often be mispredicted.
  var words: u64 = 0, left = copy row
  for k in 0..row_words {
    invariant every j in 0..64 { has_bit(words, j) == (j < k and row[j] != 0) }

    words |= if row[k] != 0 { u64(1) << k } else { 0 }
  }

  while words != 0 {
    invariant every j in 0..64 { has_bit(words, j) == (j < row_words and left[j] != 0) }
    invariant every n: Int {
      (list.has(n) or is_set(left, n - first)) == ((old list).has(n) or is_set(row, n - first))
    }

    k = words.trailing_zeros()
    proof lowest_bit(words)
    proof lowest_bit(left[k])
    list.push(first + k * 64 + left[k].trailing_zeros())
    left[k] &= left[k] - 1
    words &= words - u64(left[k] == 0)
  }
}

// The number that a place's bits spell, lowest digit first.
spec fn counter(digits: [Row], place: Int) -> Int {
  claim 0 <= result < 1 << digits.size

  top = digits.last() else return 0
  counter(digits[..digits.size - 1], place) + weight(top, place, digits.size - 1)
}

spec fn weight(row: Row, place: Int, digit: Int) -> Int {
  require digit >= 0

  if is_set(row, place) { 1 << digit } else { 0 }
}

inline fn counters_at<width>(start: Int) -> [Row; width] {
  require 0 <= start < 1 << width
  claim every place in 0..block_size { counter(result, place) == start }

  var digits = [empty_row; width]
  for digit in 0..width {
    invariant every place in 0..block_size {
      counter(digits[..digit], place) == start % (1 << digit)
    }

    digits[digit] = [if (start >> digit) & 1 == 1 { ~u64(0) } else { 0 }; row_words]
  }

  digits
}

// Adds one to the counter of each place that's set in `row`, and returns those that overflowed.
inline fn increment<width>(edit digits: [Row; width], row: Row) -> Row {
  claim every place in 0..block_size {
    counter(digits, place) + weight(result, place, width)
      == counter(old digits, place) + weight(row, place, 0)
  }

  var carry = copy row
  for digit in 0..width {
    invariant every place in 0..block_size {
      counter(digits[..digit], place) + weight(carry, place, digit)
        == counter((old digits)[..digit], place) + weight(row, place, 0)
    }

    bits = digits[digit]
    toggle(edit digits[digit], carry)
    intersect(edit carry, bits)
  }

  carry
}

// Describes the step of a loop that takes a word's bits from the lowest up.
proof fn lowest_bit(word: u64) {
  require word != 0

  spec low = word.trailing_zeros()
  claim low < 64 and has_bit(word, low)
  claim every j in 0..low { not has_bit(word, j) }
  claim every j in 0..64 {
    has_bit(word & (word - 1), j) == (has_bit(word, j) and j != low)
  }
}
