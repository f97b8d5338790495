import repetition { Pieces }
import ./model { Builds, EndSize, Letter, Word, all_matches, build_all }

test "any pattern is counted as in the expanded list" (
  builds: Builds,
  end_size: EndSize,
  first: Letter,
  rest: Word,
) {
  model = build_all(builds, end_size)
  pattern = [first].list() + rest
  for built in model.built {
    expect model.pieces.count(built.piece, pattern) == all_matches(built.list, pattern).size
  }
}

// A long pattern seldom matches by chance, so these are taken from the list itself.
test "a pattern that's taken from the expanded list is counted as it is there" (
  builds: Builds,
  end_size: EndSize,
  a: u16,
  b: u16,
) {
  model = build_all(builds, end_size)
  for built in model.built {
    (from, to) = built.range(a, b)
    if from == to { continue }
    for size in [2, end_size + 1, end_size + 2, to - from] {
      pattern = built.list[from..to].first_items(size)
      expect model.pieces.count(built.piece, pattern) == all_matches(built.list, pattern).size
    }
  }
}

test "a match can span many joins, up to the greatest length" {
  var pieces = Pieces<Int>.new()
  zeros = pieces.repeat(pieces.literal([0]), Int.max_value())
  size = each(1, 2, 9, 10, 100)
  expect pieces.count(zeros, List.filled(size, 0)) == Int.max_value() - size + 1
  expect pieces.count(zeros, List.filled(size, 0) + [1]) == 0
}

test "a reversal matches the reversed pattern" {
  var pieces = Pieces<Char>.new()
  out = pieces.repeat(pieces.literal("abc".char_list()), 1 << 60)
  out_and_back = pieces.concat([out, pieces.reverse(out)])
  expect pieces.count(out, "cba".char_list()) == 0
  expect pieces.count(out_and_back, "cba".char_list()) == 1 << 60
  expect pieces.count(out_and_back, "cab".char_list()) == (1 << 60) - 1
  expect pieces.count(out_and_back, "bccb".char_list()) == 1
}

test "a count refuses an empty pattern" {
  var pieces = Pieces<Int>.new()
  piece = pieces.literal([1])
  expect pieces.count(piece, []) fails :empty_pattern
}

test "a count compares items by ==, so the two zeros match and NaN matches nothing" {
  var pieces = Pieces<F64>.new()
  piece = pieces.repeat(pieces.literal([-0.0, 0.0 / 0.0, 0.0]), 10)
  expect pieces.count(piece, [0.0, 0.0]) == 9 and pieces.count(piece, [0.0 / 0.0]) == 0
}
