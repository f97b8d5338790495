// Each call here has a limit on its time and memory. That's many times what it needs, and a small
// share of what it would if its cost were quadratic.
import repetition { Piece, Pieces }
import tasks

const limits = tasks.Limits { cpu: :total(5s), memory: 32 << 20 }

test "items that were appended one by one are joined in little memory" {
  var pieces = Pieces<Text>.new()
  var piece = pieces.literal(["knit"])
  for _ in 1..20_000 { piece = pieces.concat([piece, pieces.literal(["knit"])]) }
  joined = tasks.isolated(limits, () => pieces.fold(piece, item => item, (a, b) => a + b))
  expect joined == "knit".repeat(20_000)
}

test "items that were appended one by one are read back in little time" {
  var pieces = Pieces<Int>.new()
  var piece = pieces.literal([0])
  for item in 1..100_000 { piece = pieces.concat([piece, pieces.literal([item])]) }
  items = tasks.isolated(limits, () => pieces.items(piece, 0, 100_000))
  expect items == List.filled_by(100_000, at => at)
}

test "a long pattern is counted in a small piece, though many others were built before it" {
  var pieces = Pieces<Int>.new()
  pair = pieces.literal([0, 1])
  for _ in 0..100_000 { _ = pieces.repeat(pair, 1_000_000) }
  row = pieces.repeat(pair, 1000)
  pattern = List.filled_by(1000, at => at % 2)
  expect tasks.isolated(limits, () => pieces.count(row, pattern)) == 501
}

// The ways in which a piece can be used by the next, which has one item more.
type Growth = append | prepend | turn | repeat_once | share

// The list is what the piece stands for.
data Grown { pieces: Pieces<Int>, piece: Piece, list: List<Int> }

fn grow(growth: Growth, length: Int) -> Grown {
  var pieces = Pieces<Int>.new()
  var piece = pieces.literal([0])
  for item in 1..length {
    next = pieces.literal([item])
    piece = match growth {
      :append => pieces.concat([piece, next])
      :prepend => pieces.concat([next, piece])
      :turn => pieces.reverse(pieces.concat([next, pieces.reverse(piece)]))
      :repeat_once => pieces.concat([pieces.repeat(piece, 1), next])
      :share => pieces.concat([pieces.repeat(piece, 0), piece, next])
    }
  }

  list = List.filled_by(length, at => if growth is :prepend { length - 1 - at } else { at })
  there_and_back = pieces.concat([piece, pieces.reverse(piece)])
  Grown { pieces, piece: there_and_back, list: list + list.reversed() }
}

test "however a piece grew, a fold doesn't keep the totals that it's done with" {
  grown = grow(each(Growth.all), 10_000)
  joined = tasks.isolated(limits, () => {
    grown.pieces.fold(grown.piece, item => [item].list(), (a, b) => a + b)
  })

  expect joined == grown.list
}

test "however a piece grew, reading a range doesn't go all the way down for each item" {
  grown = grow(each(Growth.all), 60_000)
  to = grown.list.size - 7
  expect tasks.isolated(limits, () => grown.pieces.items(grown.piece, 5, to)) == grown.list[5..to]
}

type Question = get | items | describe | fold | count(Size) | search(Size)

// The row has to be 100 copies of 0, 1.
fn is_answered(pieces: Pieces<Int>, row: Piece, question: Question) -> Bool {
  match question {
    :get => pieces.get(row, 7) == 1
    :items => pieces.items(row, 7, 10) == [1, 0, 1]
    :describe => pieces.describe(row, 7) == "the 2nd item of the 4th repeat of the piece"
    :fold => pieces.fold(row, item => item, (a, b) => a + b) == 100
    :count(pairs) => pieces.count(row, List.filled_by(2 * pairs, at => at % 2)) == 101 - pairs
    :search(pairs) =>
      pieces.list_matches(row, List.filled_by(2 * pairs, at => at % 2), 7, 99, 2) == [8, 10]
  }
}

test "no question about a piece pays for those that aren't inside it" {
  var pieces = Pieces<Int>.new()
  pair = pieces.literal([0, 1])
  rows = List.filled_by(100_000, _ => pieces.repeat(pair, 100))
  question: Question =
    each(:get, :items, :describe, :fold, :count(1), :count(5), :count(10), :search(1), :search(10))
  expect tasks.isolated(limits, () => rows.all(row => is_answered(pieces, row, question)))
}

type Joining = onto_end | onto_front | all_at_once

test "however 100,000 long blocks were joined, the matches between them are listed in little time" {
  var pieces = Pieces<u8>.new()
  block =
    pieces.concat([pieces.repeat(pieces.literal(['a']), 1_000_000_000), pieces.literal(['b'])])
  var piece = block
  match each(Joining.all) {
    :onto_end => for _ in 0..99_999 { piece = pieces.concat([piece, block]) }
    :onto_front => for _ in 0..99_999 { piece = pieces.concat([block, piece]) }
    :all_at_once => piece = pieces.concat(List.filled(100_000, block))
  }

  listed =
    tasks.isolated(limits, () => pieces.list_matches(piece, "ba", 0, pieces.length(piece), 100_000))
  expect listed[..2] == [1_000_000_000, 2_000_000_001] and listed.last() == 99_999_000_099_998
  expect listed == List.filled_by(99_999, n => 1_000_000_000 + n * 1_000_000_001)
}

// The ways in which a piece's one match can be slow to reach.
type Hiding = deep | wide | large

// Builds a piece of zeros, with a 1 at half its length.
fn hide(edit pieces: Pieces<Int>, hiding: Hiding) -> Piece {
  (zero, one) = (pieces.literal([0]), pieces.literal([1]))
  match hiding {
    :deep => {
      var piece = pieces.concat([zero, one])
      for _ in 1..10_000 {
        piece = pieces.reverse(pieces.concat([zero, pieces.reverse(pieces.repeat(piece, 1)), zero]))
      }

      piece
    }
    :wide => pieces.concat(List.filled_by(20_000, at => if at == 10_000 { one } else { zero }))
    :large => pieces.literal(List.filled_by(1_000_000, at => Int(at == 500_000)))
  }
}

// The ways in which a piece can be used many times.
type Reuse = repeated | side_by_side | doubled | nested_repeats

test "a list of matches doesn't search a piece again each time that it's used" {
  var pieces = Pieces<Int>.new()
  var piece = hide(edit pieces, each(Hiding.all))
  size = pieces.length(piece)
  match each(Reuse.all) {
    :repeated => piece = pieces.repeat(piece, 1 << 16)
    :side_by_side => piece = pieces.concat(List.filled(1 << 16, piece))
    :doubled => for _ in 0..16 { piece = pieces.concat([piece, piece]) }
    :nested_repeats => for _ in 0..16 { piece = pieces.repeat(piece, 2) }
  }

  listed =
    tasks.isolated(limits, () => pieces.list_matches(piece, [1], 0, size << 16, Int.max_value()))
  expect listed == List.filled_by(1 << 16, n => n * size + size / 2)
}

test "a list of matches doesn't search each join of a repeat for a long pattern" {
  var pieces = Pieces<Int>.new()
  zeros = pieces.repeat(pieces.literal([0]), Int.max_value())
  pattern = List.filled(1000, 0)
  listed = tasks.isolated(limits, () => pieces.list_matches(zeros, pattern, 7, 1 << 62, 500_000))
  expect listed == List.filled_by(500_000, n => 7 + n)
}

test "rows that were each turned from the last are read in little time" {
  var pieces = Pieces<Int>.new()
  var rows: List<Piece> = [pieces.literal([0, 1, 1])]
  for at in 1..200_000 { rows.push(pieces.reverse(rows[at - 1])) }
  chart = pieces.concat(rows)
  expect pieces.items(chart, 300_001, 300_008) == [1, 1, 1, 1, 0, 0, 1]

  piece = if each(false, true) { pieces.reverse(chart) } else { chart }
  items = tasks.isolated(limits, () => pieces.items(piece, 0, 600_000))
  expect items == List.filled_by(600_000, at => Int(0 < at % 6 < 5))
}

// The ways in which a row can be built from the last without adding an item.
type Wrapping = turn | repeat_once | only_part | among_empty_parts | named_slice
type Wrappings = List<Wrapping> where 1 <= it.size <= 4

// The ways in which a chart can use such rows.
type Stacking = each_row | last_row_repeated | last_row_doubled

test "however rows were wrapped and used, reading doesn't go all the way down for each row" (
  wrappings: Wrappings,
  stacking: Stacking,
  is_reversed: Bool,
  skipped: u8,
) {
  var pieces = Pieces<Int>.new()
  empty = pieces.concat([])
  var row_items: List<Int> = [0, 1, 2], rows = List<Piece>(), list = List<Int>()
  var row = pieces.literal(row_items)
  for at in 0..4096 {
    wrapping = wrappings[at % wrappings.size]
    row = match wrapping {
      :turn => pieces.reverse(row)
      :repeat_once => pieces.repeat(row, 1)
      :only_part => pieces.concat([row])
      :among_empty_parts => pieces.concat([empty, row, empty])
      :named_slice => pieces.slice(row, 0, 3, name: "row {at}")
    }

    if wrapping is :turn { row_items.reverse() }
    rows.push(row)
    list.extend(row_items)
  }

  var chart = row
  match stacking {
    :each_row => chart = pieces.concat(rows)
    :last_row_repeated => chart = pieces.repeat(row, 4096)
    :last_row_doubled => for _ in 0..12 { chart = pieces.concat([chart, chart]) }
  }

  if stacking is not :each_row { list = List.filled_by(list.size, at => row_items[at % 3]) }
  if is_reversed {
    chart = pieces.reverse(chart)
    list.reverse()
  }

  (from, to) = (Int(skipped), list.size - skipped)
  brief = tasks.Limits { ..limits, cpu: :total(100ms) }
  expect tasks.isolated(brief, () => pieces.items(chart, from, to)) == list[from..to]
}
