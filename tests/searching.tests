import repetition { Bounds, Piece, Pieces }
import ./model {
  Build, Builds, Built, Call, EndSize, Letter, Word, all_matches, build_all, matches_in,
}

const most = Int.max_value()

fn check_search(pieces: Pieces<Letter>, built: Built, pattern: [Letter], from: Int, to: Int) {
  inside = matches_in(built.list, pattern, from, to)
  expect pieces.count_in(built.piece, pattern, from, to) == inside.size
  for n in [-1, 0, 1, inside.size / 2, inside.size - 1, inside.size, most] {
    expect pieces.nth_match(built.piece, pattern, from, to, n) == inside.get(n)
  }

  for limit in [0, 1, inside.size / 2, most] {
    expect pieces.list_matches(built.piece, pattern, from, to, limit) == inside.first_items(limit)
  }

  all = all_matches(built.list, pattern)
  for position in [from, to] {
    expect pieces.next_match(built.piece, pattern, position)
      == all.first_where(at => at >= position)
    expect pieces.previous_match(built.piece, pattern, position)
      == all.last_where(at => at < position)
  }
}

test "any pattern is found as in the expanded list" (
  builds: Builds,
  end_size: EndSize,
  first: Letter,
  rest: Word,
  a: u16,
  b: u16,
) {
  model = build_all(builds, end_size)
  for built in model.built {
    (from, to) = built.range(a, b)
    check_search(model.pieces, built, [first].list() + rest, from, to)
  }
}

// A long pattern seldom matches by chance, so these are taken from the list itself.
test "a pattern that's taken from the expanded list is found wherever it is there" (
  builds: Builds,
  end_size: EndSize,
  start: u16,
  a: u16,
  b: u16,
) {
  model = build_all(builds, end_size)
  for built in model.built {
    if built.list.is_empty() { continue }
    (from, to) = built.range(a, b)
    for size in [1, 2, end_size + 1, end_size + 2, 20] {
      pattern = built.list[Int(start) % built.list.size..].first_items(size)
      check_search(model.pieces, built, pattern, from, to)
      check_search(model.pieces, built, pattern, 0, built.list.size)
    }
  }
}

test "every range is searched, of a piece that uses its parts many times in both directions" {
  builds: List<Build> = [
    :literal([:a]),
    :repeat(0, 4),
    :literal([:a, :b, :a, :a]),
    :concat([1, 0, 2]),
    :reverse(0),
    :repeat(0, 3),
    :concat([2, 0, 4, 2]),
    :reverse(0),
  ]

  model = build_all(builds.map(build => Call { build }), each(0, 3))
  built = model.pick(each(0, 1))
  pattern = built.list[each(0, 4)..].first_items(each(1, 2, 3, 6, 11))
  for from in 0..=built.list.size {
    for to in from..=built.list.size { check_search(model.pieces, built, pattern, from, to) }
  }
}

// A piece, and the container that it's in, which the tests can only read.
data Sample<T: Owned + Copy> { pieces: Pieces<T>, piece: Piece }

fn four_of_ab() -> Sample<u8> {
  var pieces = Pieces<u8>.new()
  piece = pieces.repeat(pieces.literal(copy "ab".bytes), 4)
  Sample { pieces, piece }
}

test "overlapping matches are found, and are in a range only if all their items are" {
  Sample { pieces, piece } = four_of_ab()
  expect pieces.count_in(piece, "aba", 1, 7) == 2
  expect pieces.count_in(piece, "aba", 1, 6) == 1
  expect pieces.count_in(piece, "aba", 3, 3) == 0
  expect pieces.nth_match(piece, "aba", 1, 7, 0) == 2
  expect pieces.nth_match(piece, "aba", 1, 7, 1) == 4
  expect pieces.nth_match(piece, "aba", 1, 7, each(2, -1)) is none
  expect pieces.next_match(piece, "aba", 2) == 2
  expect pieces.next_match(piece, "aba", 3) == 4
  expect pieces.next_match(piece, "aba", each(5, 8)) is none
  expect pieces.previous_match(piece, "aba", 0) is none
  expect pieces.previous_match(piece, "aba", 2) == 0
  expect pieces.previous_match(piece, "aba", 3) == 2
  expect pieces.previous_match(piece, "aba", 8) == 4
  expect pieces.list_matches(piece, "aba", 0, 8, most) == [0, 2, 4]
  expect pieces.list_matches(piece, "aba", 0, 8, 2) == [0, 2]
  expect pieces.list_matches(piece, "aba", 0, 8, each(0, -1, Int.min_value())) == []
}

test "a position under a reversal is counted from the start of the piece that's searched" {
  var pieces = Pieces<u8>.new(end_size: each(8, 0))
  twice = pieces.repeat(pieces.literal(copy "abb".bytes), 2)
  piece =
    pieces.reverse(pieces.concat([pieces.literal(copy "aab".bytes), pieces.concat([]), twice]))
  expect pieces.list_matches(piece, "ba", 0, 9, 9) == [1, 4, 6]
  expect pieces.list_matches(piece, "baa", 0, 9, 9) == [6]
  expect pieces.list_matches(piece, "aab", 0, 9, 9) == []
}

test "README.md's scarf is searched, and no piece is built" {
  var chart = Pieces<Text>.new()
  edge = chart.literal(["slip"])
  rib = chart.literal(["knit", "purl"], name: "rib")
  row = chart.concat([edge, chart.repeat(rib, 40)], name: "row")
  scarf = chart.repeat(chart.concat([row, chart.reverse(row)]), 1_000_000_000_000)
  piece_count = chart.piece_count()

  slips: List<Text> = ["slip", "slip"]
  expect chart.count_in(scarf, slips, 79, 100_000_000_000_000) == 617_283_950_617

  length = chart.length(scarf)
  expect chart.nth_match(scarf, slips, 0, length, 0) == 161
  expect chart.nth_match(scarf, slips, 0, length, 999_999_999_998) == 161_999_999_999_837
  expect chart.nth_match(scarf, slips, 0, length, 999_999_999_999) is none
  expect chart.next_match(scarf, slips, 100_000_000_000_000) == 100_000_000_000_115
  expect chart.previous_match(scarf, slips, 100_000_000_000_000) == 99_999_999_999_953
  expect chart.list_matches(scarf, ["purl", "purl"], 81, length, 3) == [242, 404, 566]
  expect chart.piece_count() == piece_count
}

test "a piece of the greatest length is searched to its end" {
  var pieces = Pieces<u8>.new()
  piece = pieces.concat([pieces.repeat(pieces.literal(['a']), most - 1), pieces.literal(['b'])])
  expect pieces.count_in(piece, "aaa", 1, most) == most - 4
  expect pieces.count_in(pieces.reverse(piece), "aaa", 2, most - 1) == most - 5
  expect pieces.nth_match(piece, "a", 1, most, most - 3) == most - 2
  expect pieces.next_match(piece, "ab", 0) == most - 2
  expect pieces.previous_match(piece, "ab", most) == most - 2
  expect pieces.previous_match(piece, "aaa", most) == most - 4
  expect pieces.next_match(piece, "a".repeat(19) + "b", 0) == most - 20
  expect pieces.next_match(piece, "ba", 0) is none
  expect pieces.list_matches(piece, "aa", 0, most, 3) == [0, 1, 2]
  expect pieces.list_matches(piece, "aa", most - 4, most, most) == [most - 4, most - 3]
}

test "a search refuses an empty pattern before a bad range" {
  Sample { pieces, piece } = four_of_ab()
  (from, to) = each((0, 8), (3, 3), (5, 99))
  expect pieces.count_in(piece, "", from, to) fails :empty_pattern
  expect pieces.nth_match(piece, "", from, to, each(-1, 0)) fails :empty_pattern
  expect pieces.next_match(piece, "", to) fails :empty_pattern
  expect pieces.previous_match(piece, "", to) fails :empty_pattern
  expect pieces.list_matches(piece, "", from, to, each(0, 1)) fails :empty_pattern
}

test "a search refuses a range that isn't inside the piece" {
  Sample { pieces, piece } = four_of_ab()
  (from, to) = each((5, 99), (5, 4), (-1, 3), (Int.min_value(), most))
  bounds = Bounds { from, to, length: 8 }
  expect pieces.count_in(piece, "aba", from, to) fails :out_of_range(bounds)
  expect pieces.nth_match(piece, "aba", from, to, each(-1, 0)) fails :out_of_range(bounds)
  expect pieces.list_matches(piece, "aba", from, to, each(0, 1)) fails :out_of_range(bounds)
}

test "a position that isn't in the piece is refused as the range from it to itself" {
  Sample { pieces, piece } = four_of_ab()
  position = each(9, -1, Int.min_value(), most)
  bounds = Bounds { from: position, to: position, length: 8 }
  expect pieces.next_match(piece, "aba", position) fails :out_of_range(bounds)
  expect pieces.previous_match(piece, "aba", position) fails :out_of_range(bounds)
}

test "an empty piece has no matches" {
  var pieces = Pieces<u8>.new()
  empty = pieces.concat([])
  expect pieces.count_in(empty, "a", 0, 0) == 0
  expect pieces.nth_match(empty, "a", 0, 0, 0) is none
  expect pieces.next_match(empty, "a", 0) is none
  expect pieces.previous_match(empty, "a", 0) is none
  expect pieces.list_matches(empty, "a", 0, 0, 1) == []
}

test "a search compares items by ==, so the two zeros match and NaN matches nothing" {
  var pieces = Pieces<F64>.new()
  piece = pieces.repeat(pieces.literal([0.0, 0.0 / 0.0]), 3)
  expect pieces.list_matches(piece, [-0.0], 0, 6, 6) == [0, 2, 4]
  expect pieces.list_matches(piece, [0.0 / 0.0], 0, 6, 6) == []
}
