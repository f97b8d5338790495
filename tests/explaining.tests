import repetition { Piece, Pieces, Step }
import ./model { Builds, Built, Model, build_all }

fn find_built(model: Model, piece: Piece) -> Built {
  model.built.first_where(built => built.piece == piece) else panic("the model built each piece")
}

// Expands a piece into a list that has each item's path in place of the item.
fn all_paths(model: Model, piece: Piece) -> List<List<Step>> {
  built = find_built(model, piece)
  var paths = List<List<Step>>()
  match built.build {
    :literal(word) => for position in 0..word.size {
      paths.push([Step { piece, position, turn: :item }])
    }
    :concat(_) => for n, part in built.inner {
      for path in all_paths(model, part) {
        paths.push([Step { piece, position: paths.size, turn: :part(n) }] + path)
      }
    }
    :repeat(_, times) => {
      unit_paths = all_paths(model, built.inner[0])
      for n in 0..times {
        for path in unit_paths {
          paths.push([Step { piece, position: paths.size, turn: :repeat(n) }] + path)
        }
      }
    }
    :reverse(_) => for path in all_paths(model, built.inner[0]).reversed() {
      paths.push([Step { piece, position: paths.size, turn: :reversal }] + path)
    }
    :slice(_, _, _) => panic("slicing.tests checks the paths of slices")
    :repeat_to(_, _, _) => panic("repeating.tests checks those of repeats to a length")
  }

  paths
}

test "a position's path is the one that its item took in the expansion" (builds: Builds) {
  model = build_all(builds.filter(call => call.build is not :slice(_, _, _) | :repeat_to(_, _, _)))
  for built in model.built {
    for position, path in all_paths(model, built.piece) {
      expect model.pieces.explain(built.piece, position) == path
    }
  }
}

test "a description gives the path's numbers and names, from the item outward" (builds: Builds) {
  model = build_all(builds.filter(call => call.build is not :slice(_, _, _) | :repeat_to(_, _, _)))
  for built in model.built {
    for position, path in all_paths(model, built.piece) {
      expect model.pieces.describe(built.piece, position) == in_words(model, path)
    }
  }
}

// The model's pieces have at most 7 items, parts or repeats.
const ordinals: List<Text> = ["1st", "2nd", "3rd", "4th", "5th", "6th", "7th"]

fn in_words(model: Model, path: [Step]) -> Text {
  var words = find_built(model, path[0].piece).name.map(name => "\"{name}\"") else "the piece"
  for depth, step in path {
    if depth > 0 and find_built(model, step.piece).name is some(name) {
      words = "\"{name}\", which is {words}"
    }

    words = match step.turn {
      :item => "the {ordinals[step.position]} item of {words}"
      :part(n) => "the {ordinals[n]} part of {words}"
      :repeat(n) => "the {ordinals[n]} repeat of {words}"
      :reversal => "the reverse of {words}"
    }
  }

  words
}

test "a position is explained as a path, and in words" {
  var pieces = Pieces<Char>.new()
  edge = pieces.literal(['e'])
  rib = pieces.literal(['k', 'p'], name: "rib")
  ribbing = pieces.repeat(rib, 5)
  row = pieces.concat([edge, ribbing, edge], name: "row")
  expect pieces.explain(row, 6) == [
    Step { piece: row, position: 6, turn: :part(1) },
    Step { piece: ribbing, position: 5, turn: :repeat(2) },
    Step { piece: rib, position: 1, turn: :item },
  ]

  expect pieces.describe(row, 6)
    == `the 2nd item of "rib", which is the 3rd repeat of the 2nd part of "row"`

  back = pieces.reverse(row)
  expect pieces.describe(back, 0)
    == `the 1st item of the 3rd part of "row", which is the reverse of the piece`

  expect pieces.explain(row, each(-1, 12)) is none and pieces.describe(row, each(-1, 12)) is none
}

test "the last position that there can be is described" {
  var pieces = Pieces<Int>.new()
  longest = pieces.repeat(pieces.literal([0]), Int.max_value())
  expect pieces.describe(longest, Int.max_value() - 1)
    == "the 1st item of the 9,223,372,036,854,775,807th repeat of the piece"
}

test "reversing twice builds two pieces, and a path goes through both" {
  var pieces = Pieces<Int>.new()
  rib = pieces.literal([1, 2], name: "rib")
  twice = pieces.reverse(pieces.reverse(rib))
  expect pieces.piece_count() == 1 + 2 and twice != rib
  expect pieces.describe(twice, 0)
    == `the 1st item of "rib", which is the reverse of the reverse of the piece`
}

test "a path skips no level, even one that adds no item" {
  var pieces = Pieces<Int>.new()
  back = pieces.reverse(pieces.literal([1, 2], name: "rib"), name: "back")
  once = pieces.repeat(back, 1, name: "once")
  row = pieces.concat([pieces.concat([]), once], name: "row")
  expect pieces.length(row) == 2 and pieces.items(row, 0, 2) == [2, 1]
  expect pieces.describe(row, 0)
    == `the 2nd item of "rib", which is the reverse of "back", which is the 1st repeat of "once", `
      + `which is the 2nd part of "row"`
}

test "a description gives a name as it is, with nothing escaped" {
  var pieces = Pieces<Int>.new()
  piece = pieces.literal([1], name: "a\"b\nc")
  expect pieces.describe(piece, 0) == "the 1st item of \"a\"b\nc\""
}
