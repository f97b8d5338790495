// What the claims say about a fold whose functions may fail, or not be associative. None of this is
// compiled.
import ./lists { folded, folds_join, is_associative }

// Whether some way of grouping a list's items, which keeps them in order, gives this total.
pub spec fn is_total<T: Owned, R: Owned, E>(
  list: [T],
  total: R,
  of_item: fn(T) -> R fails E,
  combine: fn(R, R) -> R fails E,
) -> Bool {
  claim if result { list.size > 0 }
  decreases list.size

  if list.size == 1 {
    return of_item(list[0]) returns value and identical(value, total)
  }

  any at in 1..list.size {
    any left: R {
      any right: R {
        is_total(list[..at], left, of_item, combine)
          and is_total(list[at..], right, of_item, combine)
          and combine(left, right) returns value
          and identical(value, total)
      }
    }
  }
}

// Whether some such grouping meets a failure: of `of_item` on one of the items, or of `combine` on
// the totals of two stretches that are side by side.
pub spec fn can_fail<T: Owned, R: Owned, E>(
  list: [T],
  of_item: fn(T) -> R fails E,
  combine: fn(R, R) -> R fails E,
) -> Bool {
  claim if result { list.size > 0 }
  decreases list.size

  if list.size == 1 { return of_item(list[0]) fails }
  any at in 1..list.size {
    can_fail(list[..at], of_item, combine)
      or can_fail(list[at..], of_item, combine)
      or any left: R {
        any right: R {
          is_total(list[..at], left, of_item, combine)
            and is_total(list[at..], right, of_item, combine)
            and combine(left, right) fails
        }
      }
  }
}

pub proof fn totals_join<T: Owned, R: Owned, E>(
  a: [T],
  left: R,
  b: [T],
  right: R,
  of_item: fn(T) -> R fails E,
  combine: fn(R, R) -> R fails E,
) {
  require is_total(a, left, of_item, combine), is_total(b, right, of_item, combine)
  claim if combine(left, right) returns total { is_total(a + b, total, of_item, combine) }
  claim if combine(left, right) fails { can_fail(a + b, of_item, combine) }

  prove identical((a + b)[..a.size], a) and identical((a + b)[a.size..], b)
}

// A failure in a stretch of a list is one in the list.
pub proof fn failure_spreads<T: Owned, R: Owned, E>(
  list: [T],
  from: Int,
  to: Int,
  of_item: fn(T) -> R fails E,
  combine: fn(R, R) -> R fails E,
) {
  require 0 <= from <= to <= list.size
  claim if can_fail(list[from..to], of_item, combine) { can_fail(list, of_item, combine) }

  prove if can_fail(list[from..to], of_item, combine) { can_fail(list[..to], of_item, combine) }
}

// With an associative function, every grouping gives what combining from the left does.
pub proof fn total_is_folded<T: Owned, R: Owned>(
  list: [T],
  total: R,
  of_item: fn(T) -> R,
  combine: fn(R, R) -> R,
) {
  require is_associative(combine), is_total(list, total, of_item, combine)
  claim identical(some(total), folded(list, of_item, combine))
  decreases list.size

  prove every at in 1..list.size {
    every left: R {
      every right: R {
        if is_total(list[..at], left, of_item, combine)
            and is_total(list[at..], right, of_item, combine) {
          identical(some(combine(left, right)), folded(list, of_item, combine))
        }
      }
    }
  } by {
    total_is_folded(list[..at], left, of_item, combine)
    total_is_folded(list[at..], right, of_item, combine)
    folds_join(list[..at], list[at..], of_item, combine)
  }
}
