import repetition { Pieces }
import ./model { Builds, build_all }

// Joining lists keeps every item and its place, so any slip in a fold shows in this one.
test "a fold that joins lists gives the expanded list" (builds: Builds) {
  model = build_all(builds)
  for built in model.built {
    joined = model.pieces.fold(built.piece, letter => [letter].list(), (a, b) => a + b)
    expect joined == if built.list.is_empty() { none } else { some(built.list) }
  }
}

test "a sum that just fits doesn't overflow on the way" {
  var pieces = Pieces<Int>.new()
  ones = pieces.repeat(pieces.literal([1]), each(1 << 62, (1 << 62) + 1, Int.max_value()))
  expect pieces.fold(ones, item => item, (a, b) => a + b) == pieces.length(ones)
}

data Bad { item: Int }

fn checked(item: Int) -> Int {
  if item < 0 { fail Bad { item } } else { item }
}

test "a fold passes on a failure, but only for an item that's in the piece" {
  var pieces = Pieces<Int>.new()
  good = pieces.literal([1, 2])
  bad = pieces.literal([-1])
  without_bad = pieces.concat([good, pieces.repeat(bad, 0)])
  with_bad = pieces.concat([good, pieces.repeat(bad, 1)])
  expect pieces.fold(without_bad, checked, (a, b) => a + b) == 3
  expect pieces.fold(with_bad, checked, (a, b) => a + b) fails Bad { item: -1 }
}

test "a piece that's used many times is folded once in each direction" {
  var pieces = Pieces<Int>.new()
  var piece = pieces.literal([1, 2, 3])
  for _ in 0..60 { piece = pieces.concat([piece, pieces.reverse(piece)]) }

  var items_read = 0
  total = pieces.fold(
    piece,
    item => {
      items_read += 1
      item
    },
    (a, b) => a + b,
  )

  expect total == 6 << 60 and items_read == 6
}
