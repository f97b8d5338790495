import repetition { Bounds, Piece, Pieces }
import ./model { Build, Builds, Built, Call, Letter, build_all }

fn spelled(pieces: Pieces<u8>, piece: Piece) -> Text {
  pieces.items(piece, 0, pieces.length(piece)).utf8_lossy()
}

test "a unit goes round and round from the start, to exactly the length" {
  var pieces = Pieces<u8>.new()
  abc = pieces.literal(copy "abc".bytes)
  from_front = pieces.repeat_to(abc, 8)
  expect spelled(pieces, from_front) == "abcabcab"

  (length, start, letters) = each(
    (8, 3, "abcabcab"),
    (8, 1, "bcabcabc"),
    (8, 2, "cabcabca"),
    (6, 0, "abcabc"),
    (2, 2, "ca"),
    (1, 1, "b"),
    (0, 0, ""),
    (0, 2, ""),
    (0, 3, ""),
  )

  piece = pieces.repeat_to(abc, length, start)
  expect spelled(pieces, piece) == letters
}

test "a row of 99 stitches of rib is found by its name, searched and described" {
  var chart = Pieces<Text>.new()
  rib = chart.literal(["knit", "purl", "purl"], name: "rib")
  row = chart.repeat_to(rib, 99, start: 2, name: "row")
  expect chart.find("row") == row and chart.length(row) == 99
  expect chart.items(row, 0, 3) == ["purl", "knit", "purl"]
  expect chart.items(row, 96, 99) == ["purl", "knit", "purl"]
  expect chart.count(row, ["knit"]) == 33
  expect chart.count(row, ["purl", "purl"]) == 32
  expect chart.previous_match(row, ["purl", "purl"], 99) == 95
  expect chart.describe(row, 50)
    == `the 2nd item of "rib", which is the 17th repeat of the 2nd part of "row"`
}

test "a unit can be a reversal of joined repeats" {
  var pieces = Pieces<u8>.new()
  twice = pieces.repeat(pieces.literal(copy "ab".bytes), 2)
  unit = pieces.reverse(pieces.concat([twice, pieces.literal(['c'])]))
  piece = pieces.repeat_to(unit, 13, start: 3)
  expect spelled(pieces, unit) == "cbaba"
  expect spelled(pieces, piece) == "bacbabacbabac"
}

test "a huge length isn't expanded" {
  var pieces = Pieces<u8>.new()
  length = 1_000_000_000_000_000
  piece = pieces.repeat_to(pieces.literal(copy "abc".bytes), length, start: 2)
  expect pieces.length(piece) == length
  expect pieces.items(piece, 0, 4) == "cabc".bytes
  expect pieces.items(piece, length - 4, length) == "cabc".bytes
  expect pieces.count(piece, "ca") == 333_333_333_333_333
}

test "nor is a huge unit" {
  var pieces = Pieces<u8>.new()
  run = pieces.repeat(pieces.literal(['a']), 1_000_000_000_000)
  unit = pieces.concat([run, pieces.literal(['b'])])
  piece = pieces.repeat_to(unit, 4, start: 999_999_999_999)
  expect spelled(pieces, piece) == "abaa"
}

test "the greatest length is reached from any start, though enough whole copies would overflow" {
  var pieces = Pieces<u8>.new()
  most = Int.max_value()
  (start, ending) = each((0, "abca"), (1, "bcab"), (2, "cabc"), (3, "abca"))
  piece = pieces.repeat_to(pieces.literal(copy "abc".bytes), most, start)
  expect pieces.length(piece) == most
  expect pieces.items(piece, most - 4, most) == ending.bytes
}

test "a unit of the greatest length goes round, though two copies of it would overflow" {
  var pieces = Pieces<u8>.new()
  most = Int.max_value()
  unit = pieces.concat([pieces.repeat(pieces.literal(['a']), most - 1), pieces.literal(['b'])])
  length = each(4, most)
  piece = pieces.repeat_to(unit, length, start: most - 2)
  expect pieces.length(piece) == length
  expect pieces.items(piece, 0, 4) == "abaa".bytes and pieces.count(piece, "b") == 1
}

test "exactly one copy is the unit itself, unless it needs a name" {
  var pieces = Pieces<Int>.new()
  rib = pieces.literal([1, 2], name: "rib")
  start = each(0, 2)
  expect pieces.repeat_to(rib, 2, start) == rib
  expect pieces.piece_count() == 1

  row = pieces.repeat_to(rib, 2, start, name: "row")
  expect pieces.find("rib") == rib and pieces.find("row") == row
  expect pieces.describe(row, 0) == `the 1st item of "rib", which is the 1st part of "row"`
}

test "a length that covers just one part of the unit returns that part, and builds nothing" {
  var pieces = Pieces<Int>.new()
  middle = pieces.literal([1, 2, 3])
  unit = pieces.concat([pieces.literal([0]), middle, pieces.literal([9])])
  count = pieces.piece_count()
  expect pieces.repeat_to(unit, 3, start: 1) == middle
  expect pieces.piece_count() == count
}

test "an empty unit can only be repeated to a length of 0, from 0" {
  var pieces = Pieces<u8>.new()
  empty = pieces.literal([])
  expect pieces.repeat_to(empty, 1) fails :nothing_to_repeat
  expect pieces.repeat_to(empty, each(0, 1), start: 1) fails :out_of_range(Bounds {
    from: 1,
    to: 1,
    length: 0,
  })

  expect pieces.piece_count() == 1

  unnamed = pieces.repeat_to(empty, 0)
  named = pieces.repeat_to(empty, 0, name: "gap")
  expect pieces.length(unnamed) == 0 and pieces.length(named) == 0
  expect pieces.find("gap") == named and pieces.name_of(empty) is none
}

test "a taken name is refused first, then a negative length, and then a start outside the unit" {
  var pieces = Pieces<u8>.new()
  abc = pieces.literal(copy "abc".bytes, name: "abc")
  start = each(4, -1, Int.max_value(), Int.min_value())
  negative = each(-1, Int.min_value())
  expect pieces.repeat_to(abc, negative, start, name: "abc") fails :name_taken("abc")
  expect pieces.repeat_to(abc, negative) fails :negative_length(negative)
  expect pieces.repeat_to(abc, negative, start, name: "row") fails :negative_length(negative)
  expect pieces.repeat_to(abc, each(5, 0), start, name: "row") fails :out_of_range(Bounds {
    from: start,
    to: start,
    length: 3,
  })

  expect pieces.piece_count() == 1 and pieces.find("row") is none
}

// Compares the call with doing it by hand, by repeating the unit enough times and taking a slice.
fn check_repeat_to(earlier: Pieces<Letter>, unit: Built, length: Int, start: Int, name: Str?) {
  var pieces = earlier, by_hand = earlier
  piece = pieces.repeat_to(unit.piece, length, start, name)
  slice = by_hand.slice(by_hand.repeat(unit.piece, length + 2), start, start + length, name)
  expect pieces.length(piece) == length
  expect pieces.items(piece, 0, length) == by_hand.items(slice, 0, length)
  expect pieces.piece_count() < by_hand.piece_count()

  size = unit.list.size
  for position in 0..length {
    expect pieces.describe(piece, position) == by_hand.describe(slice, position)

    // A path goes through the unit exactly if it's to an item of a whole copy.
    in_unit = (start + position) % size
    steps = pieces.explain(piece, position) else panic("the position is in the piece")
    expect steps.any(step => step.piece == unit.piece and step.position == in_unit)
      == (0 <= position - in_unit <= length - size)
  }
}

test "repeating to a length is like slicing enough repeats, and each whole copy is the unit" (
  builds: Builds,
  length: u8,
  number: u16,
  is_named: Bool,
) {
  model = build_all(builds)
  for unit in model.built {
    if unit.list.is_empty() and length > 0 { continue }
    check_repeat_to(
      model.pieces,
      unit,
      length,
      unit.start(number),
      if is_named { "swatch" } else { none },
    )
  }
}

test "repeating a nested unit to any short length, from any start, is like slicing enough repeats" {
  builds: List<Build> = [:repeat(0, 2), :reverse(0), :slice(2, 1, 1)]
  model =
    build_all(builds.map(build => Call { build }) + [Call { build: :concat([1, 0]), name: 4 }])
  unit = model.pick(0)
  expect unit.list.size == 10 and unit.name == "rib"
  name: Str? = each(none, "swatch")
  for start in 0..=10 {
    for length in 0..=41 { check_repeat_to(model.pieces, unit, length, start, name) }
  }
}
