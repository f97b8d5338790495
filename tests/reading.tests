import repetition { Pieces }
import ./model { Builds, EndSize, build_all }

test "every length and item is the expanded list's" (builds: Builds) {
  model = build_all(builds)
  for built in model.built {
    expect model.pieces.length(built.piece) == built.list.size
    for position in -1..=built.list.size {
      expect model.pieces.get(built.piece, position) == built.list.get(position)
    }
  }
}

test "so is every range" (builds: Builds, a: u16, b: u16) {
  model = build_all(builds)
  for built in model.built {
    (from, to) = built.range(a, b)
    expect model.pieces.items(built.piece, from, to) == built.list[from..to]
  }
}

test "the recorded ends are the expanded list's" (builds: Builds, end_size: EndSize) {
  model = build_all(builds, end_size)
  for built in model.built {
    expect model.pieces.head(built.piece) == built.list.first_items(end_size)
    expect model.pieces.tail(built.piece) == built.list.last_items(end_size)
  }
}

test "a container that's made with no arguments has an id of 0, and records ends of 8 items" {
  var pieces = Pieces<Int>.new()
  expect pieces.id() == 0 and pieces.end_size() == 8
  piece = pieces.literal([1, 2, 3, 4, 5, 6, 7, 8, 9, 10])
  expect pieces.head(piece) == [1, 2, 3, 4, 5, 6, 7, 8]
  expect pieces.tail(piece) == [3, 4, 5, 6, 7, 8, 9, 10]
}
