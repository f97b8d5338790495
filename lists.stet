// What the claims say about plain lists. None of this is compiled.

// A list of any length, for proofs. In a bare list the items would be unbounded too, and then
// nothing could be proved for an item type such as Text.
pub spec data Expansion<T: Owned> { items: List<T> }

pub spec fn first_of<T: Owned>(list: [T], count: Int) -> [T] {
  list[..min(max(count, 0), list.size)]
}

pub spec fn last_of<T: Owned>(list: [T], count: Int) -> [T] {
  list[list.size - min(max(count, 0), list.size)..]
}

// Whether a list has these items from a position on.
pub spec fn is_stretch<T: Owned>(items: [T], list: [T], start: Int) -> Bool {
  0 <= start <= list.size - items.size and identical(list[start..start + items.size], items)
}

// Some copies of a list, one after another.
pub spec fn repeated<T: Owned>(unit: [T], times: Int) -> [T] {
  claim result.size == unit.size * max(times, 0)

  if times <= 0 { [] } else { repeated(unit, times - 1) + unit }
}

// Whether a list's items are a unit's, going round and round from a start.
pub spec fn goes_round<T: Owned>(list: [T], unit: [T], start: Int) -> Bool {
  every at in 0..list.size {
    unit.size > 0 and identical(list[at], unit[(start + at).floor_mod(unit.size)])
  }
}

// Combines the values of a list's items, one at a time from the left.
pub spec fn folded<T: Owned, R: Owned>(
  list: [T],
  of_item: fn(T) -> R,
  combine: fn(R, R) -> R,
) -> R? {
  claim (result is none) == (list.size == 0)

  last = list.last() else return none
  before = folded(list[..list.size - 1], of_item, combine) else return of_item(last)
  combine(before, of_item(last))
}

pub spec fn is_associative<R: Owned>(combine: fn(R, R) -> R) -> Bool {
  every a: R {
    every b: R {
      every c: R {
        identical(combine(combine(a, b), c), combine(a, combine(b, c)))
      }
    }
  }
}

// How many positions a pattern ends at, so matches may overlap.
pub spec fn occurrences<T: Owned + Equal>(list: [T], pattern: [T]) -> Int {
  claim 0 <= result <= list.size

  if list.size == 0 or list.size < pattern.size { return 0 }
  occurrences(list[..list.size - 1], pattern) + Int(matches(last_of(list, pattern.size), pattern))
}

// Where items hold floats, `==` on lists is ordinary code, which can't take a list of any length.
pub spec fn matches<T: Owned + Equal>(stretch: [T], pattern: [T]) -> Bool {
  stretch.size == pattern.size and every at, item in pattern { stretch[at] == item }
}

pub proof fn repeats_add<T: Owned>(unit: [T], a: Int, b: Int) {
  require a >= 0, b >= 0
  claim identical(repeated(unit, a + b), repeated(unit, a) + repeated(unit, b))

  if b > 0 { repeats_add(unit, a, b - 1) }
}

pub proof fn copy_of_repeat<T: Owned>(unit: [T], times: Int, n: Int) {
  require 0 <= n < times
  claim is_stretch(unit, repeated(unit, times), n * unit.size)
}

// A range of a repeat lies within one copy, or else it's the end of a copy, some whole copies and
// the start of another.
pub proof fn slice_of_repeat<T: Owned>(unit: [T], times: Int, from: Int, to: Int) {
  require unit.size > 0, 0 <= from < to <= unit.size * times

  spec copies = to / unit.size - from.ceil_div(unit.size)
  spec start = from % unit.size
  spec end = to % unit.size
  claim if copies < 0 {
    start < end and identical(repeated(unit, times)[from..to], unit[start..end])
  } else {
    identical(
      repeated(unit, times)[from..to],
      (if start > 0 { unit[start..] } else { [] }) + repeated(unit, copies) + unit[..end],
    )
  }

  first = from.ceil_div(unit.size)
  if copies >= 0 { repeats_add(unit, first, copies) }
}

pub proof fn copies_go_round<T: Owned>(unit: [T], start: Int, copies: Int, end: Int) {
  require 0 <= start <= unit.size, copies >= 0, 0 <= end < unit.size

  spec first = if start > 0 { unit[start..] } else { [] }
  spec list = first + repeated(unit, copies) + unit[..end]
  claim goes_round(list, unit, start)
}

pub proof fn reversed_repeat<T: Owned>(unit: [T], times: Int) {
  claim identical(repeated(unit, times).reversed(), repeated(unit.reversed(), times))

  if times > 0 {
    reversed_repeat(unit, times - 1)
    repeats_add(unit, 1, times - 1)
  }
}

pub proof fn folds_join<T: Owned, R: Owned>(
  a: [T],
  b: [T],
  of_item: fn(T) -> R,
  combine: fn(R, R) -> R,
) {
  require is_associative(combine)
  claim if folded(a, of_item, combine) is some(left)
      and folded(b, of_item, combine) is some(right) {
    identical(folded(a + b, of_item, combine), some(combine(left, right)))
  }

  if b.size > 1 { folds_join(a, b[..b.size - 1], of_item, combine) }
}

// A match is on one side of a join, or else within `pattern.size - 1` items of it.
pub proof fn occurrences_join<T: Owned + Equal>(a: [T], b: [T], pattern: [T]) {
  require pattern.size > 0

  spec around = last_of(a, pattern.size - 1) + first_of(b, pattern.size - 1)
  claim occurrences(a + b, pattern)
    == occurrences(a, pattern) + occurrences(b, pattern) + occurrences(around, pattern)

  if b.size > 0 { occurrences_join(a, b[..b.size - 1], pattern) }
}

// Counting the positions that a pattern starts at gives the same answer.
proof fn occurrences_from_front<T: Owned + Equal>(list: [T], pattern: [T]) {
  require 0 < pattern.size <= list.size
  claim occurrences(list, pattern)
    == Int(matches(list[..pattern.size], pattern)) + occurrences(list[1..], pattern)

  if list.size > pattern.size {
    rest = list[..list.size - 1]
    occurrences_from_front(rest, pattern)
  }
}

pub proof fn occurrences_reversed<T: Owned + Equal>(list: [T], pattern: [T]) {
  require pattern.size > 0
  claim occurrences(list.reversed(), pattern) == occurrences(list, pattern.reversed())

  if list.size >= pattern.size {
    rest = list[..list.size - 1]
    occurrences_reversed(rest, pattern)
    occurrences_from_front(list.reversed(), pattern)
    prove identical(list.reversed()[1..], rest.reversed())
  }
}

// Once there are enough copies to hold all but one item of the pattern, each further copy adds the
// same number of matches.
pub proof fn occurrences_of_repeat<T: Owned + Equal>(
  unit: [T],
  enough: Int,
  times: Int,
  pattern: [T],
) {
  require 0 <= enough <= times, 0 < pattern.size <= repeated(unit, enough).size + 1

  spec around = last_of(repeated(unit, enough), pattern.size - 1) + first_of(unit, pattern.size - 1)
  claim occurrences(repeated(unit, times), pattern)
    == occurrences(repeated(unit, enough), pattern)
      + (times - enough) * (occurrences(unit, pattern) + occurrences(around, pattern))

  if times > enough {
    occurrences_of_repeat(unit, enough, times - 1, pattern)
    repeats_add(unit, times - 1 - enough, enough)
    occurrences_join(repeated(unit, times - 1), unit, pattern)
  }
}
