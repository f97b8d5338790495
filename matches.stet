// What the claims say about where a pattern matches in a plain list. None of this is compiled.
import ./lists { first_of, last_of, matches, occurrences, occurrences_join, occurrences_reversed }

pub spec fn is_match_at<T: Owned + Equal>(list: [T], pattern: [T], position: Int) -> Bool {
  0 <= position <= list.size - pattern.size
    and matches(list[position..position + pattern.size], pattern)
}

// The positions of the matches that lie wholly inside from..to, found by trying each in turn.
pub spec fn matches_in<T: Owned + Equal>(list: [T], pattern: [T], from: Int, to: Int) -> [Int] {
  // No match is invented, missed or given twice.
  claim every position in result {
    from <= position <= to - pattern.size and is_match_at(list, pattern, position)
  }

  claim every position in from..to - pattern.size + 1 {
    if is_match_at(list, pattern, position) { result.has(position) }
  }

  claim every at, position in result {
    every earlier in result[..at] { earlier < position }
  }

  decreases to - from + 1

  last = to - pattern.size
  if last < from { return [] }
  matches_in(list, pattern, from, to - 1)
    + if is_match_at(list, pattern, last) { [last] } else { [] }
}

// How many matches start before a position, wherever they end.
pub spec fn matches_before<T: Owned + Equal>(list: [T], pattern: [T], position: Int) -> Int {
  occurrences(first_of(list, position + pattern.size - 1), pattern)
}

// The position of a list's match number n.
pub spec fn position_of<T: Owned + Equal>(list: [T], pattern: [T], n: Int) -> Int {
  claim if 0 <= n < occurrences(list, pattern) { 0 <= result <= list.size - pattern.size }

  if list.size == 0 { return 0 }
  rest = list[..list.size - 1]
  if n < occurrences(rest, pattern) {
    position_of(rest, pattern, n)
  } else {
    list.size - pattern.size
  }
}

// Whether a list's matches from number `first` on begin with an inner list's, moved by `offset`.
pub spec fn has_matches_of<T: Owned + Equal>(
  list: [T],
  pattern: [T],
  inner: [T],
  first: Int,
  offset: Int,
) -> Bool {
  end = first + occurrences(inner, pattern)
  0 <= first
    and end <= occurrences(list, pattern)
    and 0 <= offset <= list.size - inner.size
    and every n in first..end {
      position_of(list, pattern, n) == offset + position_of(inner, pattern, n - first)
    }
}

pub proof fn range_is_counted<T: Owned + Equal>(list: [T], pattern: [T], from: Int, to: Int) {
  require pattern.size > 0, 0 <= from <= to <= list.size
  claim matches_in(list, pattern, from, to).size == occurrences(list[from..to], pattern)
  claim if to - from >= pattern.size - 1 {
    matches_in(list, pattern, from, to).size
      == occurrences(list[..to], pattern) - matches_before(list, pattern, from)
  }

  if to - from >= pattern.size { range_is_counted(list, pattern, from, to - 1) }
}

pub proof fn positions_in_prefix<T: Owned + Equal>(list: [T], pattern: [T], size: Int) {
  require 0 <= size <= list.size
  claim has_matches_of(list, pattern, list[..size], 0, 0)
  decreases list.size

  if size < list.size {
    rest = list[..list.size - 1]
    positions_in_prefix(rest, pattern, size)
  }
}

// The matches before a join come first, then those across it, and then those after it.
pub proof fn positions_join<T: Owned + Equal>(a: [T], b: [T], pattern: [T]) {
  require pattern.size > 0

  spec tail = last_of(a, pattern.size - 1)
  spec around = tail + first_of(b, pattern.size - 1)
  spec before = occurrences(a, pattern)
  claim has_matches_of(a + b, pattern, a, 0, 0)
  claim has_matches_of(a + b, pattern, around, before, a.size - tail.size)
  claim has_matches_of(a + b, pattern, b, before + occurrences(around, pattern), a.size)

  occurrences_join(a, b, pattern)
  positions_in_suffix(a + b, pattern, a.size)

  head = first_of(b, pattern.size - 1)
  occurrences_join(a, head, pattern)
  positions_in_suffix(a + head, pattern, a.size - tail.size)
  positions_in_prefix(a + b, pattern, a.size + head.size)
}

proof fn positions_in_suffix<T: Owned + Equal>(list: [T], pattern: [T], from: Int) {
  require pattern.size > 0, 0 <= from <= list.size

  spec first = occurrences(list, pattern) - occurrences(list[from..], pattern)
  claim has_matches_of(list, pattern, list[from..], first, from)

  decreases list.size

  if list.size - from >= pattern.size {
    rest = list[..list.size - 1]
    positions_in_suffix(rest, pattern, from)
  }
}

// A match's number is how many start before it.
pub proof fn one_position_more<T: Owned + Equal>(list: [T], pattern: [T], position: Int) {
  require pattern.size > 0, 0 <= position <= list.size - pattern.size

  spec before = matches_before(list, pattern, position)
  spec is_match = is_match_at(list, pattern, position)
  claim matches_before(list, pattern, position + 1) == before + Int(is_match)
  claim if is_match {
    before < occurrences(list, pattern) and position_of(list, pattern, before) == position
  }
}

pub proof fn match_is_mirrored<T: Owned + Equal>(list: [T], pattern: [T], position: Int) {
  require 0 <= position <= list.size - pattern.size

  spec start = list.size - pattern.size - position
  claim is_match_at(list.reversed(), pattern, position)
    == is_match_at(list, pattern.reversed(), start)
}

pub proof fn range_is_numbered<T: Owned + Equal>(list: [T], pattern: [T], from: Int, to: Int) {
  require pattern.size > 0, 0 <= from <= to <= list.size

  spec first = matches_before(list, pattern, from)
  claim every at, position in matches_in(list, pattern, from, to) {
    position == position_of(list, pattern, first + at)
  }

  if to - from >= pattern.size {
    range_is_numbered(list, pattern, from, to - 1)
    range_is_counted(list, pattern, from, to - 1)
    one_position_more(list, pattern, to - pattern.size)
  }
}

// Match number n starts before a position exactly when more than n do.
pub proof fn numbers_follow_positions<T: Owned + Equal>(
  list: [T],
  pattern: [T],
  n: Int,
  position: Int,
) {
  require pattern.size > 0, 0 <= n < occurrences(list, pattern), 0 <= position <= list.size
  claim (position_of(list, pattern, n) < position) == (n < matches_before(list, pattern, position))
  decreases list.size

  end = position + pattern.size - 1
  if end < list.size {
    rest = list[..list.size - 1]
    if n < occurrences(rest, pattern) { numbers_follow_positions(rest, pattern, n, position) }
  }
}

pub proof fn prefix_of_reversal<T: Owned + Equal>(list: [T], pattern: [T], size: Int) {
  require pattern.size > 0, pattern.size - 1 <= size <= list.size
  claim occurrences(list.reversed()[..size], pattern)
    == occurrences(list.reversed(), pattern)
      - matches_before(list, pattern.reversed(), list.size - size)

  cut = list.size - size
  prove identical(list.reversed()[..size], list[cut..].reversed())
  occurrences_reversed(list, pattern)
  occurrences_reversed(list[cut..], pattern)
  range_is_counted(list, pattern.reversed(), cut, list.size)
}

// Reversing a list and a pattern reverses the order of the matches.
proof fn position_is_mirrored<T: Owned + Equal>(list: [T], pattern: [T], n: Int) {
  spec total = occurrences(list.reversed(), pattern)

  require pattern.size > 0, 0 <= n < total

  spec position = position_of(list.reversed(), pattern, n)
  spec start = list.size - pattern.size - position
  claim position_of(list, pattern.reversed(), total - 1 - n) == start

  occurrences_reversed(list, pattern)
  numbers_follow_positions(list.reversed(), pattern, n, position)
  numbers_follow_positions(list.reversed(), pattern, n, position + 1)
  prefix_of_reversal(list, pattern, position + pattern.size - 1)
  prefix_of_reversal(list, pattern, position + pattern.size)
  numbers_follow_positions(list, pattern.reversed(), total - 1 - n, start)
  numbers_follow_positions(list, pattern.reversed(), total - 1 - n, start + 1)
}

pub proof fn matches_are_mirrored<T: Owned + Equal>(
  list: [T],
  pattern: [T],
  inner: [T],
  first: Int,
  offset: Int,
) {
  require pattern.size > 0, has_matches_of(list, pattern.reversed(), inner, first, offset)

  spec count = occurrences(inner, pattern.reversed())
  spec later = occurrences(list, pattern.reversed()) - first - count
  spec start = list.size - offset - inner.size
  claim has_matches_of(list.reversed(), pattern, inner.reversed(), later, start)
  claim occurrences(inner.reversed(), pattern) == count

  occurrences_reversed(list, pattern)
  occurrences_reversed(inner, pattern)
  prove every n in later..later + count {
    position_of(list.reversed(), pattern, n)
      == start + position_of(inner.reversed(), pattern, n - later)
  } by {
    position_is_mirrored(list, pattern, n)
    position_is_mirrored(inner, pattern, n - later)
  }
}
