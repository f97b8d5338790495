// Each call here has a limit on its time and memory. That's many times what it needs, and a small
// share of what it would if its cost were quadratic.
import repetition { Piece, Pieces }
import tasks

const limits = tasks.Limits { cpu: :total(5s), memory: 32 << 20 }

test "items that were appended one by one are joined in little memory" {
  var pieces = Pieces<Text>.new()
  var piece = pieces.literal(["knit"])
  for _ in 1..20_000 { piece = pieces.concat([piece, pieces.literal(["knit"])]) }
  joined = tasks.isolated(limits, () => pieces.fold(piece, item => item, (a, b) => a + b))
  expect joined == "knit".repeat(20_000)
}

test "items that were appended one by one are read back in little time" {
  var pieces = Pieces<Int>.new()
  var piece = pieces.literal([0])
  for item in 1..100_000 { piece = pieces.concat([piece, pieces.literal([item])]) }
  items = tasks.isolated(limits, () => pieces.items(piece, 0, 100_000))
  expect items == List.filled_by(100_000, at => at)
}

test "a long pattern is counted in a small piece, though many others were built before it" {
  var pieces = Pieces<Int>.new()
  pair = pieces.literal([0, 1])
  for _ in 0..100_000 { _ = pieces.repeat(pair, 1_000_000) }
  row = pieces.repeat(pair, 1000)
  pattern = List.filled_by(1000, at => at % 2)
  expect tasks.isolated(limits, () => pieces.count(row, pattern)) == 501
}

// The ways in which a piece can be used by the next, which has one item more.
type Growth = append | prepend | turn | repeat_once | share

// The list is what the piece stands for.
data Grown { pieces: Pieces<Int>, piece: Piece, list: List<Int> }

fn grow(growth: Growth, length: Int) -> Grown {
  var pieces = Pieces<Int>.new()
  var piece = pieces.literal([0])
  for item in 1..length {
    next = pieces.literal([item])
    piece = match growth {
      :append => pieces.concat([piece, next])
      :prepend => pieces.concat([next, piece])
      :turn => pieces.reverse(pieces.concat([next, pieces.reverse(piece)]))
      :repeat_once => pieces.concat([pieces.repeat(piece, 1), next])
      :share => pieces.concat([pieces.repeat(piece, 0), piece, next])
    }
  }

  list = List.filled_by(length, at => if growth is :prepend { length - 1 - at } else { at })
  there_and_back = pieces.concat([piece, pieces.reverse(piece)])
  Grown { pieces, piece: there_and_back, list: list + list.reversed() }
}

test "however a piece grew, a fold doesn't keep the totals that it's done with" {
  grown = grow(each(Growth.all), 10_000)
  joined = tasks.isolated(limits, () => {
    grown.pieces.fold(grown.piece, item => [item].list(), (a, b) => a + b)
  })

  expect joined == grown.list
}

test "however a piece grew, reading a range doesn't go all the way down for each item" {
  grown = grow(each(Growth.all), 60_000)
  to = grown.list.size - 7
  expect tasks.isolated(limits, () => grown.pieces.items(grown.piece, 5, to)) == grown.list[5..to]
}

type Question = get | items | describe | fold | count(Size)

// The row has to be 100 copies of 0, 1.
fn is_answered(pieces: Pieces<Int>, row: Piece, question: Question) -> Bool {
  match question {
    :get => pieces.get(row, 7) == 1
    :items => pieces.items(row, 7, 10) == [1, 0, 1]
    :describe => pieces.describe(row, 7) == "the 2nd item of the 4th repeat of the piece"
    :fold => pieces.fold(row, item => item, (a, b) => a + b) == 100
    :count(pairs) => pieces.count(row, List.filled_by(2 * pairs, at => at % 2)) == 101 - pairs
  }
}

test "no question about a piece pays for those that aren't inside it" {
  var pieces = Pieces<Int>.new()
  pair = pieces.literal([0, 1])
  rows = List.filled_by(100_000, _ => pieces.repeat(pair, 100))
  question: Question = each(:get, :items, :describe, :fold, :count(1), :count(5), :count(10))
  expect tasks.isolated(limits, () => rows.all(row => is_answered(pieces, row, question)))
}
