import repetition { Bounds, Piece, Pieces, Step, Turn }
import ./model { Build, Builds, Call, Letter, build_all }

// The steps of a position's path, split where it first enters a piece that's wholly inside a range.
// For each reversal that the range cuts on the way, `taken` says how many of its items are in
// range.
data SplitPath { cut: List<Step>, inside: List<Step>, taken: List<Int> }

fn split_path(
  pieces: Pieces<Letter>,
  piece: Piece,
  position: Int,
  from: Int,
  to: Int,
) -> SplitPath {
  steps = pieces.explain(piece, position) else panic("the position is in the piece")
  var is_backward = false, taken = List<Int>()
  for depth, step in steps {
    length = pieces.length(step.piece)
    start = position - if is_backward { length - 1 - step.position } else { step.position }
    if from <= start and start + length <= to {
      return SplitPath { cut: copy steps[..depth], inside: copy steps[depth..], taken }
    }

    if step.turn is :reversal {
      is_backward = not is_backward
      taken.push(min(to, start + length) - max(from, start))
    }
  }

  SplitPath { cut: steps, inside: [], taken }
}

// The lengths of the cut reversals that don't cancel out. From the outside in, two do if the range
// takes as many items from each, so that it spans no join between them.
fn SplitPath.reversals_left(self) -> List<Int> {
  var left = List<Int>()
  for items in @taken {
    if left.last() == items { _ = left.pop() } else { left.push(items) }
  }

  left
}

fn check_slice(earlier: Pieces<Letter>, piece: Piece, list: [Letter], from: Int, to: Int) {
  unnamed_count = check_reuse(earlier, piece, list, from, to, none)
  named_count = check_reuse(earlier, piece, list, from, to, "swatch")

  // A piece that an edge passes through takes one new piece, or two if it's a repeat.
  if from == to {
    expect unnamed_count <= 1
  } else {
    edges = [from, to - 1].flat_map(position => split_path(earlier, piece, position, from, to).cut)
    expect unnamed_count <= edges.size + edges.count(step => step.turn is :repeat(_))
  }

  // A name only takes a piece of its own if there was no new one to give it to.
  expect named_count == max(unnamed_count, 1)

  var pieces = earlier
  slice = pieces.slice(piece, from, to)
  if piece_filling(earlier, piece, from, to) is some(filling) {
    if filling.is_forward {
      expect slice == filling.piece and unnamed_count == 0
      named = pieces.slice(piece, from, to, "swatch")
      expect from == to or first_step(pieces, named) == (:part(0), filling.piece)
    } else {
      expect first_step(pieces, slice) == (:reversal, filling.piece) and unnamed_count == 1
    }
  } else {
    expect not earlier.has(slice)
  }
}

// The turn that the path to a piece's first item starts with, and the piece that it leads to.
fn first_step(pieces: Pieces<Letter>, piece: Piece) -> (Turn, Piece) {
  steps = pieces.explain(piece, 0) else panic("the piece isn't empty")
  (steps[0].turn, steps[1].piece)
}

data Filling { piece: Piece, is_forward: Bool }

// The outermost piece that fills a range exactly, and whether it's read forward there.
fn piece_filling(pieces: Pieces<Letter>, piece: Piece, from: Int, to: Int) -> Filling? {
  if to - from == pieces.length(piece) { return Filling { piece, is_forward: true } }
  if from == to { return none }
  path = split_path(pieces, piece, from, from, to)
  outermost = (try path.inside.first()).piece
  if pieces.length(outermost) != to - from { return none }
  Filling { piece: outermost, is_forward: path.taken.size % 2 == 0 }
}

// Takes a slice in a copy of the container, and returns how many pieces that built.
fn check_reuse(
  earlier: Pieces<Letter>,
  piece: Piece,
  list: [Letter],
  from: Int,
  to: Int,
  name: Str?,
) -> Int {
  var pieces = earlier
  slice = pieces.slice(piece, from, to, name)
  expect pieces.length(slice) == to - from
  expect pieces.items(slice, 0, to - from) == list[from..to]

  // Each position is reached through new pieces only until its path gets to a piece that was wholly
  // inside the range. From there on, it's the very same path as before.
  for position in from..to {
    steps = pieces.explain(slice, position - from) else panic("the position is in the slice")
    reused = steps.filter(step => earlier.has(step.piece))
    path = split_path(earlier, piece, position, from, to)
    expect reused == path.inside

    new_reversals = steps.filter(step => step.turn is :reversal and not earlier.has(step.piece))
    expect new_reversals.map(step => pieces.length(step.piece)) == path.reversals_left()

    // No new piece only undoes another, or they'd pile up in slices of slices.
    for depth in 1..steps.size - reused.size {
      expect not (steps[depth - 1].turn is :reversal and steps[depth].turn is :reversal)
    }
  }

  pieces.piece_count() - earlier.piece_count()
}

test "a slice reuses what's inside it, and builds only along its edges" (
  builds: Builds,
  a: u16,
  b: u16,
) {
  model = build_all(builds)
  for built in model.built {
    (from, to) = built.range(a, b)
    check_slice(model.pieces, built.piece, built.list, from, to)
  }
}

test "with each kind of nesting, every slice reuses what's inside it and builds only at its edges" {
  builds: List<Build> = [
    :concat([]),
    :slice(1, 1, 1),
    :reverse(2),
    :repeat(1, 3),
    :concat([1, 3, 0, 2]),
    :reverse(0),
    :repeat(0, 3),
  ]

  model = build_all(builds.map(build => Call { build }))
  built = model.pick(0)
  expect built.list.size == 36
  for to in 0..=built.list.size {
    for from in 0..=to { check_slice(model.pieces, built.piece, built.list, from, to) }
  }
}

// Each of these is built on the last, so that reversals often meet with little between them.
type Layer = turn | turn_twice | only_part | before_literal | after_literal | repeat_twice
type Layers = List<Layer> where it.size <= 5

test "reversals cancel out, and earlier pieces are returned, just when README.md says" (
  layers: Layers,
) {
  var builds = List<Build>()
  for layer in layers {
    literal = u8(builds.size)
    builds.extend(match layer {
      :turn => [:reverse(0)]
      :turn_twice => [:reverse(0), :reverse(0)]
      :only_part => [:concat([0])]
      :before_literal => [:concat([0, literal]), :reverse(0)]
      :after_literal => [:concat([literal, 0])]
      :repeat_twice => [:repeat(0, 2), :reverse(0)]
    })
  }

  model = build_all(builds.map(build => Call { build }))
  built = model.pick(0)
  for size in [1, 2, 4, 5, 8] {
    for to in size..built.list.size + 1 {
      check_slice(model.pieces, built.piece, built.list, to - size, to)
    }
  }
}

test "a reversal that's wholly inside the range is reused, and keeps its name" {
  var pieces = Pieces<Int>.new()
  rib = pieces.literal([1, 2], name: "rib")
  back = pieces.reverse(rib, name: "back")
  three = pieces.literal([3])
  row = pieces.reverse(pieces.concat([back, three]))
  expect pieces.items(row, 0, 3) == [3, 1, 2]

  count = pieces.piece_count()
  slice = pieces.slice(row, 1, 3)
  expect pieces.piece_count() == count + 1 and pieces.items(slice, 0, 2) == [1, 2]
  expect pieces.describe(slice, 0)
    == `the 1st item of "rib", which is the reverse of "back", which is the reverse of the piece`

  twice = pieces.reverse(pieces.concat([pieces.reverse(pieces.concat([rib, three])), three]))
  expect pieces.items(twice, 0, 4) == [3, 1, 2, 3]
  later_count = pieces.piece_count()
  expect pieces.slice(twice, 1, 3) == rib and pieces.piece_count() == later_count
}

test "two reversals that are cut cancel out, unless the slice spans a join between them" {
  var pieces = Pieces<Int>.new()
  inner = pieces.reverse(pieces.literal([1, 2, 3]))
  row = pieces.reverse(pieces.concat([inner, pieces.literal([4, 5])]))
  expect pieces.items(row, 0, 5) == [5, 4, 1, 2, 3]
  across = pieces.slice(row, 1, 4)
  expect pieces.items(across, 0, 3) == [4, 1, 2]
  expect pieces.describe(across, 1)
    == "the 1st item of the reverse of the 1st part of the reverse of the piece"

  within = pieces.slice(pieces.reverse(pieces.reverse(pieces.literal([1, 2, 3, 4]))), 1, 3)
  expect pieces.items(within, 0, 2) == [2, 3]
  expect pieces.describe(within, 0) == "the 1st item of the piece"
}

test "of three reversals that a slice cuts, one is left" {
  var pieces = Pieces<Int>.new()
  var piece = pieces.literal([1, 2, 3, 4])
  for _ in 0..3 { piece = pieces.reverse(piece) }
  count = pieces.piece_count()
  slice = pieces.slice(piece, 1, 3)
  expect pieces.piece_count() == count + 2 and pieces.items(slice, 0, 2) == [3, 2]
  expect pieces.describe(slice, 0) == "the 2nd item of the reverse of the piece"
}

test "a range that's exactly an earlier piece is that piece, under two reversals that it cuts" {
  var pieces = Pieces<Int>.new()
  rib = pieces.literal([1, 2], name: "rib")
  row = pieces.reverse(pieces.concat([pieces.reverse(pieces.repeat(rib, 5)), rib]))
  expect pieces.slice(row, 4, 6) == rib
  expect pieces.piece_count() == 5
}

test "turning a row and dropping a stitch takes a few pieces, however often it's done" {
  var pieces = Pieces<Int>.new()
  var row = pieces.repeat(pieces.literal([1, 2, 3]), 1_000_000)
  for _ in 0..1000 {
    row = pieces.slice(pieces.reverse(row), 1, pieces.length(row))
  }

  expect pieces.items(row, 0, 3) == [3, 1, 2]
  expect pieces.piece_count() < 10 * 1000
}

test "a slice of a huge piece takes a few new pieces" {
  var pieces = Pieces<Int>.new()
  row = pieces.repeat(pieces.literal([1, 2, 3]), 1_000_000_000)
  chart = pieces.repeat(row, 1_000_000_000)
  inner = pieces.slice(chart, 1, pieces.length(chart) - 1)
  length = pieces.length(inner)
  expect length == 2_999_999_999_999_999_998
  expect pieces.items(inner, 0, 4) == [2, 3, 1, 2]
  expect pieces.items(inner, length - 4, length) == [2, 3, 1, 2]

  // Each edge cuts the literal and a row. Each cut repeat takes a shorter repeat and a join.
  expect pieces.piece_count() == 3 + 2 + 3 * 2
}

test "a slice that's exactly an earlier piece is that piece, unless it needs a name" {
  var pieces = Pieces<Int>.new()
  rib = pieces.literal([1, 2], name: "rib")
  row = pieces.repeat(rib, 5)
  expect pieces.slice(row, 0, 10) == row and pieces.slice(row, 4, 6) == rib
  expect pieces.piece_count() == 2

  middle = pieces.slice(row, 4, 6, name: "middle")
  expect pieces.describe(middle, 0) == `the 1st item of "rib", which is the 1st part of "middle"`
  expect pieces.slice(row, 1, 4, name: "middle") fails :name_taken("middle")
  expect pieces.piece_count() == 3
}

test "a slice that isn't inside the piece is refused" {
  var pieces = Pieces<Int>.new()
  piece = pieces.literal([1, 2, 3])
  (from, to) = each((-1, 2), (2, 1), (0, 4), (4, 4), (Int.min_value(), Int.max_value()))
  expect pieces.slice(piece, from, to) fails :out_of_range(Bounds { from, to, length: 3 })
  expect pieces.piece_count() == 1
}
