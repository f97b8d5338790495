// Each call here has a limit on its time and memory. That's many times what it needs, and a small
// share of what it would if its cost were quadratic.
import repetition { Piece, Pieces }
import tasks
import ./shapes { Joining, Reuse, Wrapping, copies_of, join, wrap }

const limits = tasks.Limits { cpu: :total(5s), memory: 32 << 20 }

// The list is what the piece stands for.
data Grown { pieces: Pieces<Int>, piece: Piece, list: List<Int> }

// Joins the numbers below a length, each in its own literal, and then has them again in reverse.
fn grow(joining: Joining, length: Int) -> Grown {
  var pieces = Pieces<Int>.new()
  list = List.filled_by(length, at => at)
  parts = list.map(item => pieces.literal([item]))
  piece = join(edit pieces, parts, joining)
  there_and_back = pieces.concat([piece, pieces.reverse(piece)])
  Grown { pieces, piece: there_and_back, list: list + list.reversed() }
}

// Folds

test "items that were appended one by one are joined in little memory" {
  var pieces = Pieces<Text>.new()
  var piece = pieces.literal(["knit"])
  for _ in 1..20_000 { piece = pieces.concat([piece, pieces.literal(["knit"])]) }
  joined = tasks.isolated(limits, () => pieces.fold(piece, item => item, (a, b) => a + b))
  expect joined == "knit".repeat(20_000)
}

test "however a piece grew, a fold doesn't keep the totals that it's done with" {
  grown = grow(each(Joining.all), 10_000)
  joined = tasks.isolated(limits, () => {
    grown.pieces.fold(grown.piece, item => [item].list(), (a, b) => a + b)
  })

  expect joined == grown.list
}

// Ranges of items

test "items that were appended one by one are read back in little time" {
  var pieces = Pieces<Int>.new()
  var piece = pieces.literal([0])
  for item in 1..100_000 { piece = pieces.concat([piece, pieces.literal([item])]) }
  items = tasks.isolated(limits, () => pieces.items(piece, 0, 100_000))
  expect items == List.filled_by(100_000, at => at)
}

test "however a piece grew, reading a range doesn't go all the way down for each item" {
  grown = grow(each(Joining.all), 60_000)
  to = grown.list.size - 7
  expect tasks.isolated(limits, () => grown.pieces.items(grown.piece, 5, to)) == grown.list[5..to]
}

test "rows that were each turned from the last are read in little time" {
  var pieces = Pieces<Int>.new()
  var rows: List<Piece> = [pieces.literal([0, 1, 1])]
  for at in 1..200_000 { rows.push(pieces.reverse(rows[at - 1])) }
  chart = pieces.concat(rows)
  expect pieces.items(chart, 300_001, 300_008) == [1, 1, 1, 1, 0, 0, 1]

  piece = if each(false, true) { pieces.reverse(chart) } else { chart }
  items = tasks.isolated(limits, () => pieces.items(piece, 0, 600_000))
  expect items == List.filled_by(600_000, at => Int(0 < at % 6 < 5))
}

type Wrappings = List<Wrapping> where 1 <= it.size <= 4

test "however rows were wrapped and used, reading doesn't go all the way down for each row" (
  wrappings: Wrappings,
  is_reversed: Bool,
  skipped: u8,
) {
  var pieces = Pieces<Int>.new()
  var row_items: List<Int> = [0, 1, 2], rows = List<Piece>(), list = List<Int>()
  var row = pieces.literal(row_items)
  for at in 0..4096 {
    wrapping = wrappings[at % wrappings.size]
    row = wrap(edit pieces, row, wrapping)
    if wrapping is :turn { row_items.reverse() }
    rows.push(row)
    list.extend(row_items)
  }

  // A chart has either each of the rows, or as many uses of the last.
  last_rows = List.filled_by(list.size, at => row_items[at % 3])
  charts: List<(Piece, List<Int>)> = [
    (pieces.concat(rows), list),
    (copies_of(edit pieces, row, 12, :repeated), last_rows),
    (copies_of(edit pieces, row, 12, :doubled), last_rows),
  ]

  (from, to) = (Int(skipped), list.size - skipped)
  brief = tasks.Limits { ..limits, cpu: :total(100ms) }
  for (chart, items) in charts {
    piece = if is_reversed { pieces.reverse(chart) } else { chart }
    expected = if is_reversed { items.reversed() } else { items }
    expect tasks.isolated(brief, () => pieces.items(piece, from, to)) == expected[from..to]
  }
}

// Lists of matches

test "however 100,000 long blocks were joined, the matches between them are listed in little time" {
  var pieces = Pieces<u8>.new()
  block =
    pieces.concat([pieces.repeat(pieces.literal(['a']), 1_000_000_000), pieces.literal(['b'])])
  piece = join(edit pieces, List.filled(100_000, block), each(:onto_end, :onto_front, :all_at_once))
  listed =
    tasks.isolated(limits, () => pieces.list_matches(piece, "ba", 0, pieces.length(piece), 100_000))
  expect listed[..2] == [1_000_000_000, 2_000_000_001] and listed.last() == 99_999_000_099_998
  expect listed == List.filled_by(99_999, n => 1_000_000_000 + n * 1_000_000_001)
}

// The ways in which a piece's one match can be slow to reach.
type Hiding = deep | wide | large

// Builds a piece of zeros, with a 1 at half its length.
fn hide(edit pieces: Pieces<Int>, hiding: Hiding) -> Piece {
  (zero, one) = (pieces.literal([0]), pieces.literal([1]))
  match hiding {
    :deep => {
      var piece = pieces.concat([zero, one])
      for _ in 1..10_000 {
        piece = pieces.reverse(pieces.concat([zero, pieces.reverse(pieces.repeat(piece, 1)), zero]))
      }

      piece
    }
    :wide => pieces.concat(List.filled_by(20_000, at => if at == 10_000 { one } else { zero }))
    :large => pieces.literal(List.filled_by(1_000_000, at => Int(at == 500_000)))
  }
}

test "a list of matches doesn't search a piece again each time that it's used" {
  var pieces = Pieces<Int>.new()
  unit = hide(edit pieces, each(Hiding.all))
  size = pieces.length(unit)
  reuse: Reuse = each(:joined(:all_at_once), :repeated, :doubled, :nested_repeats)
  piece = copies_of(edit pieces, unit, 16, reuse)
  listed =
    tasks.isolated(limits, () => pieces.list_matches(piece, [1], 0, size << 16, Int.max_value()))
  expect listed == List.filled_by(1 << 16, n => n * size + size / 2)
}

test "a list of matches doesn't search each join of a repeat for a long pattern" {
  var pieces = Pieces<Int>.new()
  zeros = pieces.repeat(pieces.literal([0]), Int.max_value())
  pattern = List.filled(1000, 0)
  listed = tasks.isolated(limits, () => pieces.list_matches(zeros, pattern, 7, 1 << 62, 500_000))
  expect listed == List.filled_by(500_000, n => 7 + n)
}

// Pieces that a question isn't about

test "a long pattern is counted in a small piece, though many others were built before it" {
  var pieces = Pieces<Int>.new()
  pair = pieces.literal([0, 1])
  for _ in 0..100_000 { _ = pieces.repeat(pair, 1_000_000) }
  row = pieces.repeat(pair, 1000)
  pattern = List.filled_by(1000, at => at % 2)
  expect tasks.isolated(limits, () => pieces.count(row, pattern)) == 501
}

type Question = get | items | describe | fold | count(Size) | search(Size)

// The row has to be 100 copies of 0, 1.
fn is_answered(pieces: Pieces<Int>, row: Piece, question: Question) -> Bool {
  match question {
    :get => pieces.get(row, 7) == 1
    :items => pieces.items(row, 7, 10) == [1, 0, 1]
    :describe => pieces.describe(row, 7) == "the 2nd item of the 4th repeat of the piece"
    :fold => pieces.fold(row, item => item, (a, b) => a + b) == 100
    :count(pairs) => pieces.count(row, List.filled_by(2 * pairs, at => at % 2)) == 101 - pairs
    :search(pairs) =>
      pieces.list_matches(row, List.filled_by(2 * pairs, at => at % 2), 7, 99, 2) == [8, 10]
  }
}

test "no question about a piece pays for those that aren't inside it" {
  var pieces = Pieces<Int>.new()
  pair = pieces.literal([0, 1])
  rows = List.filled_by(100_000, _ => pieces.repeat(pair, 100))
  question: Question =
    each(:get, :items, :describe, :fold, :count(1), :count(5), :count(10), :search(1), :search(10))
  expect tasks.isolated(limits, () => rows.all(row => is_answered(pieces, row, question)))
}
