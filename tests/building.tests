import repetition { Piece, Pieces }

test "a concatenation may reach the greatest length, but not pass it" {
  var pieces = Pieces<Int>.new()
  var powers: List<Piece> = [pieces.literal([7])]
  for power in 0..62 { powers.push(pieces.concat([powers[power], powers[power]])) }
  longest = pieces.concat(powers)
  expect pieces.length(longest) == Int.max_value()
  expect pieces.get(longest, Int.max_value() - 1) == 7

  count = pieces.piece_count()
  expect pieces.concat([longest, powers[0]]) fails :too_long
  expect pieces.piece_count() == count
}

test "a repeat may reach the greatest length, but not pass it" {
  var pieces = Pieces<Int>.new()
  week = pieces.literal([1, 2, 3, 4, 5, 6, 7])
  most = Int.max_value() / 7
  expect pieces.get(pieces.repeat(week, most), Int.max_value() - 1) == 7
  expect pieces.repeat(week, each(most + 1, Int.max_value())) fails :too_long
  expect pieces.repeat(week, -1) fails :negative_times(-1)
  expect pieces.piece_count() == 2
}

test "an empty piece can be repeated any number of times" {
  var pieces = Pieces<Int>.new()
  empty = pieces.repeat(pieces.repeat(pieces.literal([1]), 0), Int.max_value())
  expect pieces.length(empty) == 0 and pieces.get(empty, 0) is none
}
