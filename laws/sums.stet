// Adding isn't associative where it overflows, so this proves that a fold which adds with
// `checked_add` still gives the exact total. It's only proved where the items are Ints, so it
// doesn't cover the sums in the demo and README.md, though they add in the same way.
part of proved

// This is a record, since a bare Int in a lemma's signature would have no limits.
pub data Amount { value: Int }
pub data Overflow {}

pub fn checked_total(
  pieces: Pieces<Int>,
  piece: Piece,
  weight: fn(Int) -> Amount fails Overflow,
) -> Int fails Overflow {
  require pieces.has(piece)

  spec list = pieces.expanded(piece)
  claim never panics
  claim if succeeds { result == sum_of(list, weight) }
  claim if has_no_negatives(list, weight) { fails == (sum_of(list, weight) > Int.max_value()) }

  total_by(pieces, piece, weight, (a, b) => Amount {
    value: a.value.checked_add(b.value) else fail Overflow {},
  })
}

// The prover only knows that the fold and the lemmas have the same function if it's a parameter.
fn total_by<E>(
  pieces: Pieces<Int>,
  piece: Piece,
  weight: fn(Int) -> Amount fails E,
  add: fn(Amount, Amount) -> Amount fails E,
) -> Int fails E {
  require pieces.has(piece)

  spec list = pieces.expanded(piece)
  proved require is_addition(add)
  claim if succeeds { result == sum_of(list, weight) }
  claim if fails and has_no_negatives(list, weight) { sum_of(list, weight) > Int.max_value() }

  proof if has_no_negatives(list, weight) and can_fail(list, weight, add) {
    failure_is_overflow(list, weight, add)
  }

  total = pieces.fold(piece, weight, add) else return 0
  proof total_is_sum(list, total, weight, add)
  total.value
}

// Whether a function gives the exact sum, and only fails if that doesn't fit.
spec fn is_addition<E>(add: fn(Amount, Amount) -> Amount fails E) -> Bool {
  every a: Amount {
    every b: Amount {
      if add(a, b) returns sum {
        sum.value == a.value + b.value
      } else {
        not Int.min_value() <= a.value + b.value <= Int.max_value()
      }
    }
  }
}

spec fn sum_of<T: Owned, E>(list: [T], weight: fn(T) -> Amount fails E) -> Int {
  list.sum(item => weight(item).value catch _ { 0 })
}

spec fn has_no_negatives<T: Owned, E>(list: [T], weight: fn(T) -> Amount fails E) -> Bool {
  every item in list { weight(item) returns amount and amount.value >= 0 }
}

proof fn total_is_sum<T: Owned, E>(
  list: [T],
  total: Amount,
  weight: fn(T) -> Amount fails E,
  add: fn(Amount, Amount) -> Amount fails E,
) {
  require is_addition(add), is_total(list, total, weight, add)
  claim total.value == sum_of(list, weight)
  decreases list.size

  prove every at in 1..list.size {
    every left: Amount {
      every right: Amount {
        if is_total(list[..at], left, weight, add) and is_total(list[at..], right, weight, add) {
          left.value + right.value == sum_of(list, weight)
        }
      }
    }
  } by {
    total_is_sum(list[..at], left, weight, add)
    total_is_sum(list[at..], right, weight, add)
  }
}

proof fn failure_is_overflow<T: Owned, E>(
  list: [T],
  weight: fn(T) -> Amount fails E,
  add: fn(Amount, Amount) -> Amount fails E,
) {
  require is_addition(add), has_no_negatives(list, weight), can_fail(list, weight, add)
  claim sum_of(list, weight) > Int.max_value()
  decreases list.size

  prove every at in 1..list.size {
    if can_fail(list[..at], weight, add) or can_fail(list[at..], weight, add) {
      sum_of(list, weight) > Int.max_value()
    }
  } by {
    if can_fail(list[..at], weight, add) {
      failure_is_overflow(list[..at], weight, add)
    } else {
      failure_is_overflow(list[at..], weight, add)
    }
  }

  prove every at in 1..list.size {
    every left: Amount {
      every right: Amount {
        if is_total(list[..at], left, weight, add) and is_total(list[at..], right, weight, add) {
          left.value + right.value == sum_of(list, weight)
        }
      }
    }
  } by {
    total_is_sum(list[..at], left, weight, add)
    total_is_sum(list[at..], right, weight, add)
  }
}
