// What the claims say about where a pattern matches in a plain list. None of this is compiled.
import ./lists { first_of, last_of, matches, occurrences, occurrences_join }

pub spec fn is_match_at<T: Owned + Equal>(list: [T], pattern: [T], position: Int) -> Bool {
  0 <= position <= list.size - pattern.size
    and matches(list[position..position + pattern.size], pattern)
}

// The positions of the matches that lie wholly inside from..to, found by trying each in turn.
pub spec fn matches_in<T: Owned + Equal>(list: [T], pattern: [T], from: Int, to: Int) -> [Int] {
  decreases to - from + 1

  last = to - pattern.size
  if last < from { return [] }
  matches_in(list, pattern, from, to - 1)
    + if is_match_at(list, pattern, last) { [last] } else { [] }
}

// How many matches start before a position, wherever they end.
pub spec fn matches_before<T: Owned + Equal>(list: [T], pattern: [T], position: Int) -> Int {
  occurrences(first_of(list, position + pattern.size - 1), pattern)
}

pub proof fn range_is_counted<T: Owned + Equal>(list: [T], pattern: [T], from: Int, to: Int) {
  require pattern.size > 0, 0 <= from <= to <= list.size
  claim matches_in(list, pattern, from, to).size == occurrences(list[from..to], pattern)
  claim if to - from >= pattern.size - 1 {
    matches_in(list, pattern, from, to).size
      == occurrences(list[..to], pattern) - matches_before(list, pattern, from)
  }

  if to - from >= pattern.size {
    range_is_counted(list, pattern, from, to - 1)
    one_item_more(list, pattern, from, to)
    one_item_more(list, pattern, 0, to)
  }
}

pub proof fn one_item_more<T: Owned + Equal>(list: [T], pattern: [T], from: Int, to: Int) {
  require pattern.size > 0, 0 <= from, from + pattern.size <= to <= list.size
  claim occurrences(list[from..to], pattern)
    == occurrences(list[from..to - 1], pattern) + Int(is_match_at(list, pattern, to - pattern.size))

  prove identical(list[from..to][..to - from - 1], list[from..to - 1])
  prove identical(last_of(list[from..to], pattern.size), list[to - pattern.size..to])
}
