// These pieces are far too long for a model to expand, so the calls are checked against each other.
// One that expanded a piece would never finish.
import repetition { Piece, Pieces, Refusal }
import ./model { EndSize, Letter, Picks, Word }

type Power = Int where 0 <= it <= 62

type HugeBuild =
  | literal(Word)
  | concat(Picks)
  | repeat(u8, Power, u8)
  | reverse(u8)
  | slice(u8, u64, u64)
  | repeat_to(u8, u64, u64)

type HugeBuilds = List<HugeBuild> where it.size <= 16

data Huge { pieces: Pieces<Letter>, built: List<Piece> }

fn build_huge(builds: HugeBuilds, end_size: EndSize) -> Huge {
  var huge = Huge { pieces: Pieces<Letter>.new(end_size), built: [] }
  huge.built.push(huge.pieces.repeat(huge.pieces.literal([:a, :a, :b, :c]), 1_000_000_000_000))
  for build in builds {
    piece = huge.build(build) catch :too_long | :nothing_to_repeat { continue }
    huge.built.push(piece)
  }

  huge
}

fn Huge.pick(self, pick: u8) -> Piece { @built[@built.size - 1 - Int(pick) % @built.size] }

fn position_in(length: Int, number: u64) -> Int { Int(number % (u64(length) + 1)) }

fn Huge.build(edit self, build: HugeBuild) -> Piece fails Refusal {
  match build {
    :literal(word) => @pieces.literal(word)
    :concat(picks) => @pieces.concat(picks.map(pick => @pick(pick)))
    :repeat(pick, power, more) => @pieces.repeat(@pick(pick), (1 << power) + more)
    :reverse(pick) => @pieces.reverse(@pick(pick))
    :slice(pick, a, b) => {
      length = @pieces.length(@pick(pick))
      from = position_in(length, a)
      @pieces.slice(@pick(pick), from, length - position_in(length - from, b))
    }
    :repeat_to(pick, a, b) => {
      start = position_in(@pieces.length(@pick(pick)), b)
      @pieces.repeat_to(@pick(pick), position_in(Int.max_value(), a), start)
    }
  }
}

test "a huge piece's matches are those of its two halves, and those across the cut" (
  builds: HugeBuilds,
  end_size: EndSize,
  number: u64,
) {
  Huge { pieces: earlier, built } = build_huge(builds, end_size)
  var pieces = earlier
  for piece in built {
    length = pieces.length(piece)
    if length == 0 { continue }

    cut = position_in(length - 1, number)
    pattern = pieces.items(piece, cut, cut + min(length - cut, 5))
    reach = pattern.size - 1
    (left, right) = (pieces.slice(piece, 0, cut), pieces.slice(piece, cut, length))
    across = pieces.slice(piece, max(cut - reach, 0), cut + reach)
    expect pieces.items(right, 0, pattern.size) == pattern
    expect pieces.count(piece, pattern)
      == [left, right, across].sum(part => pieces.count(part, pattern))
  }
}

test "a huge piece is folded in a few calls for each piece, and agrees with a count" (
  builds: HugeBuilds,
  letter: Letter,
) {
  huge = build_huge(builds, 2)
  for piece in huge.built {
    var calls = 0
    total = huge.pieces.fold(
      piece,
      item => Int(item == letter),
      (a, b) => {
        calls += 1
        a + b
      },
    )

    expect (total else 0) == huge.pieces.count(piece, [letter])

    // A repeat takes the most, which is two calls for each bit of its count, in each direction.
    expect calls <= 2 * 2 * 62 * huge.pieces.piece_count()
  }
}

test "a huge piece's matches are where its items and the counts of its slices say they are" (
  builds: HugeBuilds,
  end_size: EndSize,
  number: u64,
  a: u64,
  b: u64,
) {
  Huge { pieces: earlier, built } = build_huge(builds, end_size)
  var pieces = earlier
  for piece in built {
    length = pieces.length(piece)
    if length == 0 { continue }

    start = position_in(length - 1, number)
    pattern = pieces.items(piece, start, start + min(length - start, 5))
    expect pieces.next_match(piece, pattern, start) == start
    expect pieces.previous_match(piece, pattern, start + 1) == start

    from = position_in(length, a)
    to = length - position_in(length - from, b)
    count = pieces.count(pieces.slice(piece, from, to), pattern)
    expect pieces.count_in(piece, pattern, from, to) == count
    expect pieces.nth_match(piece, pattern, from, to, count) is none

    listed = pieces.list_matches(piece, pattern, from, to, 6)
    expect listed.size == min(count, 6)
    for n, position in listed {
      expect pieces.items(piece, position, position + pattern.size) == pattern
      expect pieces.count(pieces.slice(piece, from, position + pattern.size), pattern) == n + 1
      expect pieces.nth_match(piece, pattern, from, to, n) == position
    }
  }
}

test "a huge unit is repeated to any length, and each item is the unit's" (
  builds: HugeBuilds,
  a: u64,
  b: u64,
  number: u64,
) {
  Huge { pieces: earlier, built } = build_huge(builds, 2)
  var pieces = earlier
  for unit in built {
    size = pieces.length(unit)
    if size == 0 { continue }

    (length, start) = (Int.max_value() - position_in(Int.max_value() - 1, a), position_in(size, b))
    piece = pieces.repeat_to(unit, length, start)
    expect pieces.length(piece) == length
    for position in [0, position_in(length - 1, number), length - 1] {
      expect pieces.get(piece, position) == pieces.get(unit, Int((i128(start) + position) % size))
    }
  }
}
