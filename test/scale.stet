// Runs every call on pieces that are very deep, very wide or very large. Recursion would overflow
// the stack here, and anything quadratic would never finish.
import repetition { Piece, Pieces, Refusal }

const size = 1_000_000

data WrongAnswer { call: Text }

fn check(call: Str, is_right: fn() -> Bool fails Refusal) {
  start = Clock.monotonic()
  if not is_right() { fail WrongAnswer { call } }
  Console.print("  {call}: {(Clock.monotonic() - start).ms()} ms")
}

// The piece has to be `pairs` copies of 0, 1.
fn check_all(edit pieces: Pieces<Int>, piece: Piece, pairs: Int) {
  length = 2 * pairs
  check("length", () => pieces.length(piece) == length)
  check("get", () => pieces.get(piece, 0) == 0 and pieces.get(piece, length - 1) == 1)
  check("describe", () => pieces.describe(piece, 0)?.starts_with("the 1st item of") == true)
  check("fold", () => pieces.fold(piece, item => item, (a, b) => a +% b) == pairs)
  check("count", () => pieces.count(piece, [1, 0, 1]) == pairs - 1)

  long_pattern = List.filled_by(20, at => at % 2)
  check("count a long pattern", () => pieces.count(piece, long_pattern) == pairs - 9)

  check_searches(pieces, piece, [0, 1, 0, 1], "short")
  check_searches(pieces, piece, long_pattern, "long")

  var slice = piece
  check("slice", () => {
    slice = pieces.slice(piece, 1, length - 1)
    pieces.length(slice) == length - 2 and pieces.items(slice, 0, 3) == [1, 0, 1]
  })

  check("count in the slice", () => pieces.count(slice, [0, 1]) == pairs - 2)

  most = Int.max_value()
  var longest = piece
  check("repeat to the greatest length", () => {
    longest = pieces.repeat_to(piece, most, start: 2)
    pieces.length(longest) == most and pieces.items(longest, most - 3, most) == [0, 1, 0]
  })

  check("count in that", () => pieces.count(longest, [0, 1]) == most / 2)
}

// The pattern has to match at every even position where it fits.
fn check_searches(pieces: Pieces<Int>, piece: Piece, pattern: [Int], kind: Str) {
  length = pieces.length(piece)
  last = length - pattern.size
  check(
    "count in a range, {kind}",
    () => pieces.count_in(piece, pattern, last - 9, length - 1) == 4,
  )
  check(
    "nth match, {kind}",
    () => pieces.nth_match(piece, pattern, 1, length, last / 2 - 1) == last,
  )
  check("next match, {kind}", () => pieces.next_match(piece, pattern, last - 3) == last - 2)
  check("previous match, {kind}", () => pieces.previous_match(piece, pattern, 1) == 0)
  check("no match, {kind}", () => pieces.next_match(piece, pattern + [1], 1) is none)
  check("list a million matches, {kind}", () => {
    pieces.list_matches(piece, pattern, 1, length, size)
      == List.filled_by(min(size, last / 2), n => 2 * n + 2)
  })
}

fn deep() {
  Console.print("a million joins deep")
  var pieces = Pieces<Int>.new()
  pair = pieces.literal([0, 1])
  var piece = pair
  check("build", () => {
    for _ in 1..size { piece = pieces.concat([piece, pair]) }
    pieces.piece_count() == size
  })

  check_all(edit pieces, piece, size)
}

fn tangled() {
  Console.print("a million reversals and repeats deep, and 2^62 items long")
  var pieces = Pieces<Int>.new()
  var piece = pieces.literal([0, 1])
  for level in 0..size / 2 {
    piece = pieces.reverse(pieces.repeat(piece, if level < 61 { 2 } else { 1 }))
  }

  check_all(edit pieces, piece, 1 << 61)
}

fn wide() {
  Console.print("a million parts wide")
  var pieces = Pieces<Int>.new()
  pair = pieces.literal([0, 1])
  var parts = List<Piece>()
  for _ in 0..size { parts.push(pieces.repeat(pair, 1_000_000_000_000)) }
  piece = pieces.concat(parts)
  check_all(edit pieces, piece, size * 1_000_000_000_000)
}

fn large() {
  Console.print("a literal of ten million items, repeated")
  var pieces = Pieces<Int>.new()
  piece = pieces.repeat(pieces.literal(List.filled_by(10 * size, at => at % 2)), 100_000_000_000)
  check_all(edit pieces, piece, 5 * size * 100_000_000_000)
}

fn main() {
  deep()
  tangled()
  wide()
  large()
}
