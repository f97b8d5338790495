import repetition { Piece, Pieces, Step }
import ./model { Build, Builds, Call, Letter, build_all }

// The steps of a position's path, split where it first enters a piece that's wholly inside a range.
data SplitPath { cut: List<Step>, inside: List<Step> }

fn split_path(
  pieces: Pieces<Letter>,
  piece: Piece,
  position: Int,
  from: Int,
  to: Int,
) -> SplitPath {
  steps = pieces.explain(piece, position) else panic("the position is in the piece")
  var is_backward = false
  for depth, step in steps {
    length = pieces.length(step.piece)
    start = position - if is_backward { length - 1 - step.position } else { step.position }
    if from <= start and start + length <= to {
      return SplitPath { cut: copy steps[..depth], inside: copy steps[depth..] }
    }

    if step.turn is :reversal { is_backward = not is_backward }
  }

  SplitPath { cut: steps, inside: [] }
}

fn check_slice(earlier: Pieces<Letter>, piece: Piece, list: [Letter], from: Int, to: Int) {
  unnamed_count = check_reuse(earlier, piece, list, from, to, none)
  named_count = check_reuse(earlier, piece, list, from, to, "swatch")

  // A piece that an edge passes through takes one new piece, or two if it's a repeat.
  if from == to {
    expect unnamed_count <= 1
  } else {
    edges = [from, to - 1].flat_map(position => split_path(earlier, piece, position, from, to).cut)
    expect unnamed_count <= edges.size + edges.count(step => step.turn is :repeat(_))
  }

  // A name only takes a piece of its own if there was no new one to give it to.
  expect named_count == max(unnamed_count, 1)

  if piece_filling(earlier, piece, from, to) is some(filling) {
    var pieces = earlier
    expect pieces.slice(piece, from, to) == filling and unnamed_count == 0
  }
}

// The outermost piece that fills a range exactly, if it's read forward there.
fn piece_filling(pieces: Pieces<Letter>, piece: Piece, from: Int, to: Int) -> Piece? {
  if from == to { return none }
  path = split_path(pieces, piece, from, from, to)
  outermost = (try path.inside.first()).piece
  is_forward = path.cut.count(step => step.turn is :reversal) % 2 == 0
  if is_forward and pieces.length(outermost) == to - from { outermost } else { none }
}

// Takes a slice in a copy of the container, and returns how many pieces that built.
fn check_reuse(
  earlier: Pieces<Letter>,
  piece: Piece,
  list: [Letter],
  from: Int,
  to: Int,
  name: Str?,
) -> Int {
  var pieces = earlier
  slice = pieces.slice(piece, from, to, name)
  expect pieces.length(slice) == to - from
  expect pieces.items(slice, 0, to - from) == list[from..to]

  // Each position is reached through new pieces only until its path gets to a piece that was wholly
  // inside the range. From there on, it's the very same path as before.
  for position in from..to {
    steps = pieces.explain(slice, position - from) else panic("the position is in the slice")
    reused = steps.filter(step => earlier.has(step.piece))
    expect reused == split_path(earlier, piece, position, from, to).inside

    // No new piece only undoes another, or they'd pile up in slices of slices.
    for depth in 1..steps.size - reused.size {
      expect not (steps[depth - 1].turn is :reversal and steps[depth].turn is :reversal)
    }
  }

  pieces.piece_count() - earlier.piece_count()
}

test "a slice reuses what's inside it, and builds only along its edges" (
  builds: Builds,
  a: u16,
  b: u16,
) {
  model = build_all(builds)
  for built in model.built {
    (from, to) = built.range(a, b)
    check_slice(model.pieces, built.piece, built.list, from, to)
  }
}

test "so does every slice of a piece that has each kind of nesting" {
  builds: List<Build> = [
    :concat([]),
    :slice(1, 1, 1),
    :reverse(2),
    :repeat(1, 3),
    :concat([1, 3, 0, 2]),
    :reverse(0),
    :repeat(0, 3),
  ]

  model = build_all(builds.map(build => Call { build }))
  built = model.pick(0)
  expect built.list.size == 36
  for to in 0..=built.list.size {
    for from in 0..=to { check_slice(model.pieces, built.piece, built.list, from, to) }
  }
}

test "a range that's exactly an earlier piece is that piece, under two reversals too" {
  var pieces = Pieces<Int>.new()
  rib = pieces.literal([1, 2], name: "rib")
  row = pieces.reverse(pieces.concat([pieces.reverse(pieces.repeat(rib, 5)), rib]))
  expect pieces.slice(row, 4, 6) == rib
  expect pieces.piece_count() == 5
}

test "turning a row and dropping a stitch takes a few pieces, however often it's done" {
  var pieces = Pieces<Int>.new()
  var row = pieces.repeat(pieces.literal([1, 2, 3]), 1_000_000)
  for _ in 0..1000 {
    row = pieces.slice(pieces.reverse(row), 1, pieces.length(row))
  }

  expect pieces.items(row, 0, 3) == [3, 1, 2]
  expect pieces.piece_count() < 10 * 1000
}
