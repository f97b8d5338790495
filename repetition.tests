test "a concatenation reads through its parts, and past the empty ones" {
  var pieces = Pieces<Char>.new()
  ab = pieces.literal(['a', 'b'])
  empty = pieces.concat([])
  whole = pieces.concat([empty, ab, empty, empty, pieces.literal(['c']), empty])
  expect pieces.length(whole) == 3
  expect pieces.get(whole, 0) == 'a' and pieces.get(whole, 1) == 'b' and pieces.get(whole, 2) == 'c'
  expect pieces.get(whole, each(Int.min_value(), -1, 3, Int.max_value())) is none
  expect pieces.get(empty, 0) is none
}

test "a concatenation may reach the greatest length, but not pass it" {
  var pieces = Pieces<Int>.new()
  var powers: List<Piece> = [pieces.literal([7])]
  for power in 0..62 { powers.push(pieces.concat([powers[power], powers[power]])) }
  longest = pieces.concat(powers)
  expect pieces.length(longest) == Int.max_value()
  expect pieces.get(longest, Int.max_value() - 1) == 7

  count = pieces.piece_count()
  expect pieces.concat([longest, powers[0]]) fails :too_long
  expect pieces.piece_count() == count
}

test "a repeat of a repeat is read at its far end, from either direction" {
  var pieces = Pieces<Char>.new()
  row = pieces.repeat(pieces.literal(['a', 'b', 'c']), 1_000_000_000)
  chart = pieces.repeat(row, 1_000_000_000)
  backward = pieces.reverse(chart)
  expect pieces.length(backward) == 3_000_000_000_000_000_000
  expect pieces.get(chart, 2_999_999_999_999_999_998) == 'b'
  expect pieces.get(backward, 0) == 'c' and pieces.get(backward, 2_999_999_999_999_999_999) == 'a'
}

test "a repeat may reach the greatest length, but not pass it" {
  var pieces = Pieces<Int>.new()
  week = pieces.literal([1, 2, 3, 4, 5, 6, 7])
  most = Int.max_value() / 7
  expect pieces.get(pieces.repeat(week, most), Int.max_value() - 1) == 7
  expect pieces.repeat(week, each(most + 1, Int.max_value())) fails :too_long
  expect pieces.repeat(week, -1) fails :negative_times(-1)
  expect pieces.piece_count() == 2
}

test "an empty piece can be repeated any number of times" {
  var pieces = Pieces<Int>.new()
  empty = pieces.repeat(pieces.repeat(pieces.literal([1]), 0), Int.max_value())
  expect pieces.length(empty) == 0 and pieces.get(empty, 0) is none
}

test "a piece is found by its name, and a name is given only once" {
  var pieces = Pieces<Int>.new()
  rib = pieces.literal([1, 2], name: "rib")
  row = pieces.repeat(rib, 3, name: "row")
  unnamed = pieces.reverse(row)
  expect pieces.find("rib") == rib and pieces.find("row") == row and pieces.find("Row") is none
  expect pieces.name_of(row) == "row" and pieces.name_of(unnamed) is none

  expect pieces.literal([3], name: "rib") fails :name_taken("rib")
  expect pieces.concat([row], name: "rib") fails :name_taken("rib")
  expect pieces.repeat(row, 2, name: "rib") fails :name_taken("rib")
  expect pieces.reverse(row, name: "rib") fails :name_taken("rib")
  expect pieces.piece_count() == 3 and pieces.find("rib") == rib
}

test "a refused piece doesn't use up its name" {
  var pieces = Pieces<Int>.new()
  rib = pieces.literal([1, 2])
  expect pieces.repeat(rib, Int.max_value(), name: "row") fails :too_long
  expect pieces.find("row") is none
  row = pieces.repeat(rib, 3, name: "row")
  expect pieces.find("row") == row
}

test "the ends of a huge piece are recorded without visiting each copy" {
  var pieces = Pieces<Int>.new(end_size: 3)
  huge = pieces.reverse(pieces.repeat(pieces.literal([1, 2]), 1 << 61))
  expect pieces.head(huge) == [2, 1, 2] and pieces.tail(huge) == [1, 2, 1]
}

test "a position is explained as a path, and in words" {
  var pieces = Pieces<Char>.new()
  edge = pieces.literal(['e'])
  rib = pieces.literal(['k', 'p'], name: "rib")
  ribbing = pieces.repeat(rib, 5)
  row = pieces.concat([edge, ribbing, edge], name: "row")
  expect pieces.explain(row, 6) == [
    Step { piece: row, position: 6, turn: :part(1) },
    Step { piece: ribbing, position: 5, turn: :repeat(2) },
    Step { piece: rib, position: 1, turn: :item },
  ]

  expect pieces.describe(row, 6)
    == `the 2nd item of "rib", which is the 3rd repeat of the 2nd part of "row"`

  back = pieces.reverse(row)
  expect pieces.describe(back, 0)
    == `the 1st item of the 3rd part of "row", which is the reverse of the piece`

  expect pieces.explain(row, each(-1, 12)) is none and pieces.describe(row, each(-1, 12)) is none
}

test "the last position that there can be is described" {
  var pieces = Pieces<Int>.new()
  longest = pieces.repeat(pieces.literal([0]), Int.max_value())
  expect pieces.describe(longest, Int.max_value() - 1)
    == "the 1st item of the 9,223,372,036,854,775,807th repeat of the piece"
}

test "a slice of a huge piece takes a few new pieces" {
  var pieces = Pieces<Int>.new()
  row = pieces.repeat(pieces.literal([1, 2, 3]), 1_000_000_000)
  chart = pieces.repeat(row, 1_000_000_000)
  inner = pieces.slice(chart, 1, pieces.length(chart) - 1)
  length = pieces.length(inner)
  expect length == 2_999_999_999_999_999_998
  expect pieces.items(inner, 0, 4) == [2, 3, 1, 2]
  expect pieces.items(inner, length - 4, length) == [2, 3, 1, 2]

  // Each edge cuts the literal and a row. Each cut repeat takes a shorter repeat and a join.
  expect pieces.piece_count() == 3 + 2 + 3 * 2
}

test "a slice that's exactly an earlier piece is that piece, unless it needs a name" {
  var pieces = Pieces<Int>.new()
  rib = pieces.literal([1, 2], name: "rib")
  row = pieces.repeat(rib, 5)
  expect pieces.slice(row, 0, 10) == row and pieces.slice(row, 4, 6) == rib
  expect pieces.piece_count() == 2

  middle = pieces.slice(row, 4, 6, name: "middle")
  expect pieces.describe(middle, 0) == `the 1st item of "rib", which is the 1st part of "middle"`
  expect pieces.slice(row, 1, 4, name: "middle") fails :name_taken("middle")
  expect pieces.piece_count() == 3
}

test "a range that isn't inside the piece is refused" {
  var pieces = Pieces<Int>.new()
  piece = pieces.literal([1, 2, 3])
  (from, to) = each((-1, 2), (2, 1), (0, 4), (4, 4), (Int.min_value(), Int.max_value()))
  expect pieces.slice(piece, from, to) fails :out_of_range(Bounds { from, to, length: 3 })
  expect pieces.items(piece, from, to) fails :out_of_range(Bounds { from, to, length: 3 })
  expect pieces.piece_count() == 1
}

test "a refusal says what was wrong" {
  expect "{Refusal.negative_times(-2)}" == "a piece can't be repeated -2 times"
  expect "{Refusal.name_taken("rib")}" == "there's already a piece named rib"
  expect "{Refusal.empty_pattern}" == "a pattern needs at least one item"
  expect "{Refusal.negative_length(-2)}" == "a piece can't have a length of -2"
  expect "{Refusal.nothing_to_repeat}" == "the unit is empty, so there's nothing to repeat"
  expect "{Refusal.out_of_range(Bounds { from: 2, to: 5, length: 3 })}"
    == "2..5 isn't a range within 0..3"
}
