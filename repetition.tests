test "a concatenation reads through its parts, and past the empty ones" {
  var pieces = Pieces<Char>.new()
  ab = pieces.literal(['a', 'b'])
  empty = pieces.concat([])
  whole = pieces.concat([empty, ab, empty, empty, pieces.literal(['c']), empty])
  expect pieces.length(whole) == 3
  expect pieces.get(whole, 0) == 'a' and pieces.get(whole, 1) == 'b' and pieces.get(whole, 2) == 'c'
  expect pieces.get(whole, each(Int.min_value(), -1, 3, Int.max_value())) is none
  expect pieces.get(empty, 0) is none
}

test "a concatenation may reach the greatest length, but not pass it" {
  var pieces = Pieces<Int>.new()
  var powers: List<Piece> = [pieces.literal([7])]
  for power in 0..62 { powers.push(pieces.concat([powers[power], powers[power]])) }
  longest = pieces.concat(powers)
  expect pieces.length(longest) == Int.max_value()
  expect pieces.get(longest, Int.max_value() - 1) == 7

  count = pieces.piece_count()
  expect pieces.concat([longest, powers[0]]) fails :too_long
  expect pieces.piece_count() == count
}
