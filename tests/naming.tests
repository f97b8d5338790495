import repetition { Pieces }
import ./model { Builds, build_all, names }

test "a name finds the piece that it was given to, and any other finds nothing" (builds: Builds) {
  model = build_all(builds)
  for name in names {
    expect model.pieces.find(name) == model.built.first_where(built => built.name == name)?.piece
  }
}

test "a piece has the name that it was first built with, or none" (builds: Builds) {
  model = build_all(builds)
  for built in model.built {
    // With no name, a slice or a repeat to a length may be an earlier piece, which keeps its own.
    first = model.built.first_where(other => other.piece == built.piece) else built
    expect model.pieces.name_of(built.piece) == first.name
    expect built.name is none or built.name == first.name
  }
}

test "a piece is found by its name, and a name is given only once" {
  var pieces = Pieces<Int>.new()
  rib = pieces.literal([1, 2], name: "rib")
  row = pieces.repeat(rib, 3, name: "row")
  unnamed = pieces.reverse(row)
  expect pieces.find("rib") == rib and pieces.find("row") == row and pieces.find("Row") is none
  expect pieces.name_of(row) == "row" and pieces.name_of(unnamed) is none

  expect pieces.literal([3], name: "rib") fails :name_taken("rib")
  expect pieces.concat([row], name: "rib") fails :name_taken("rib")
  expect pieces.repeat(row, 2, name: "rib") fails :name_taken("rib")
  expect pieces.reverse(row, name: "rib") fails :name_taken("rib")
  expect pieces.piece_count() == 3 and pieces.find("rib") == rib
}

test "a refused piece doesn't use up its name" {
  var pieces = Pieces<Int>.new()
  rib = pieces.literal([1, 2])
  expect pieces.repeat(rib, Int.max_value(), name: "row") fails :too_long
  expect pieces.find("row") is none
  row = pieces.repeat(rib, 3, name: "row")
  expect pieces.find("row") == row
}
