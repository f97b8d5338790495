import repetition { Pieces }
import ./model { Builds, all_matches, build_all }

// Joining lists keeps every item and its place, so any slip in a fold shows in this one.
test "a fold that joins lists gives the expanded list" (builds: Builds) {
  model = build_all(builds)
  for built in model.built {
    joined = model.pieces.fold(built.piece, letter => [letter].list(), (a, b) => a + b)
    expect joined == if built.list.is_empty() { none } else { some(built.list) }
  }
}

test "a fold only calls its functions on the list's items, and on stretches that are side by side" (
  builds: Builds,
) {
  model = build_all(builds)
  for built in model.built {
    _ = model.pieces.fold(
      built.piece,
      letter => {
        expect built.list.has(letter)
        [letter].list()
      },
      (left, right) => {
        expect not all_matches(built.list, left + right).is_empty()
        left + right
      },
    )
  }
}

data Overflow {}

fn checked_sum(a: Int, b: Int) -> Int { a.checked_add(b) else fail Overflow {} }

// The weights are scaled so that the first total to overflow is just beside this list's own.
test "a total of weights overflows exactly when the list's does" (builds: Builds) {
  model = build_all(builds)
  for built in model.built {
    total = built.list.sum(letter => Int(letter))
    if total < 3 { continue }

    scale = Int.max_value() / total
    expect model.pieces.fold(built.piece, letter => Int(letter) * scale, checked_sum)
      == total * scale

    expect model.pieces.fold(
      built.piece,
      letter => Int(letter) * (scale + 1),
      checked_sum,
    ) fails Overflow {}
  }
}

test "a fold with a plain + gives the list's total, right up to the greatest Int" (builds: Builds) {
  model = build_all(builds)
  for built in model.built {
    total = built.list.sum(letter => Int(letter))
    if total < 3 { continue }

    scale = Int.max_value() / total
    expect model.pieces.fold(built.piece, letter => Int(letter) * scale, (a, b) => a + b)
      == total * scale
  }
}

test "with both signs, whether a sum overflows on the way depends on how its pieces are grouped" {
  var pieces = Pieces<Int>.new()
  flat = pieces.literal([-1, Int.max_value(), 1])
  grouped = pieces.concat([pieces.literal([-1]), pieces.literal([Int.max_value(), 1])])
  expect pieces.fold(flat, item => item, checked_sum) == Int.max_value()
  expect pieces.fold(grouped, item => item, checked_sum) fails Overflow {}
  expect pieces.fold(grouped, item => i128(item), (a, b) => a + b) == i128(Int.max_value())
}

data GaveUp { call: Int }

test "a failure in any call ends the fold, and is passed on" (builds: Builds, last_call: u8) {
  model = build_all(builds)
  for built in model.built {
    var calls = 0
    failure: GaveUp? = {
      _ = model.pieces.fold(
        built.piece,
        letter => Int(letter),
        (a, b) => {
          calls += 1
          if calls > last_call { fail GaveUp { call: calls } }
          a + b
        },
      )
      none
    } catch gave_up {
      gave_up
    }

    expect calls <= Int(last_call) + 1
    expect failure == if calls > last_call { some(GaveUp { call: calls }) } else { none }
  }
}

test "a sum that just fits doesn't overflow on the way" {
  var pieces = Pieces<Int>.new()
  ones = pieces.repeat(pieces.literal([1]), each(1 << 62, (1 << 62) + 1, Int.max_value()))
  expect pieces.fold(ones, item => item, (a, b) => a + b) == pieces.length(ones)
}

data Bad { item: Int }

fn checked(item: Int) -> Int {
  if item < 0 { fail Bad { item } } else { item }
}

test "a fold passes on a failure, but only for an item that's in the piece" {
  var pieces = Pieces<Int>.new()
  good = pieces.literal([1, 2])
  bad = pieces.literal([-1])
  without_bad = pieces.concat([good, pieces.repeat(bad, 0)])
  with_bad = pieces.concat([good, pieces.repeat(bad, 1)])
  expect pieces.fold(without_bad, checked, (a, b) => a + b) == 3
  expect pieces.fold(with_bad, checked, (a, b) => a + b) fails Bad { item: -1 }
}

test "a piece that's used many times is folded once in each direction" {
  var pieces = Pieces<Int>.new()
  var piece = pieces.literal([1, 2, 3])
  for _ in 0..60 { piece = pieces.concat([piece, pieces.reverse(piece)]) }

  var items_read = 0
  total = pieces.fold(
    piece,
    item => {
      items_read += 1
      item
    },
    (a, b) => a + b,
  )

  expect total == 6 << 60 and items_read == 6
}
