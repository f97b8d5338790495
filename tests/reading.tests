import repetition { Bounds, Pieces }
import ./model { Builds, EndSize, build_all }

test "every length and item is the expanded list's" (builds: Builds) {
  model = build_all(builds)
  for built in model.built {
    expect model.pieces.length(built.piece) == built.list.size
    for position in -1..=built.list.size {
      expect model.pieces.get(built.piece, position) == built.list.get(position)
    }
  }
}

test "a concatenation reads through its parts, and past the empty ones" {
  var pieces = Pieces<Char>.new()
  ab = pieces.literal(['a', 'b'])
  empty = pieces.concat([])
  whole = pieces.concat([empty, ab, empty, empty, pieces.literal(['c']), empty])
  expect pieces.length(whole) == 3
  expect pieces.get(whole, 0) == 'a' and pieces.get(whole, 1) == 'b' and pieces.get(whole, 2) == 'c'
  expect pieces.get(whole, each(Int.min_value(), -1, 3, Int.max_value())) is none
  expect pieces.get(empty, 0) is none
}

test "a repeat of a repeat is read at its far end, from either direction" {
  var pieces = Pieces<Char>.new()
  row = pieces.repeat(pieces.literal(['a', 'b', 'c']), 1_000_000_000)
  chart = pieces.repeat(row, 1_000_000_000)
  backward = pieces.reverse(chart)
  expect pieces.length(backward) == 3_000_000_000_000_000_000
  expect pieces.get(chart, 2_999_999_999_999_999_998) == 'b'
  expect pieces.get(backward, 0) == 'c' and pieces.get(backward, 2_999_999_999_999_999_999) == 'a'
}

test "every range of items is the expanded list's" (builds: Builds, a: u16, b: u16) {
  model = build_all(builds)
  for built in model.built {
    (from, to) = built.range(a, b)
    expect model.pieces.items(built.piece, from, to) == built.list[from..to]
  }
}

test "a range of items that isn't inside the piece is refused" {
  var pieces = Pieces<Int>.new()
  piece = pieces.literal([1, 2, 3])
  (from, to) = each((-1, 2), (2, 1), (0, 4), (4, 4), (Int.min_value(), Int.max_value()))
  expect pieces.items(piece, from, to) fails :out_of_range(Bounds { from, to, length: 3 })
}

test "the recorded ends are the expanded list's" (builds: Builds, end_size: EndSize) {
  model = build_all(builds, end_size)
  for built in model.built {
    expect model.pieces.head(built.piece) == built.list.first_items(end_size)
    expect model.pieces.tail(built.piece) == built.list.last_items(end_size)
  }
}

test "the ends of a huge piece are recorded without visiting each copy" {
  var pieces = Pieces<Int>.new(end_size: 3)
  huge = pieces.reverse(pieces.repeat(pieces.literal([1, 2]), 1 << 61))
  expect pieces.head(huge) == [2, 1, 2] and pieces.tail(huge) == [1, 2, 1]
}

test "a container that's made with no arguments has an id of 0, and records ends of 8 items" {
  var pieces = Pieces<Int>.new()
  expect pieces.id() == 0 and pieces.end_size() == 8
  piece = pieces.literal([1, 2, 3, 4, 5, 6, 7, 8, 9, 10])
  expect pieces.head(piece) == [1, 2, 3, 4, 5, 6, 7, 8]
  expect pieces.tail(piece) == [3, 4, 5, 6, 7, 8, 9, 10]
}
