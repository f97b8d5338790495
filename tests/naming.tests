import ./model { Builds, build_all, names }

test "a name finds the piece that it was given to, and any other finds nothing" (builds: Builds) {
  model = build_all(builds)
  for name in names {
    expect model.pieces.find(name) == model.built.first_where(built => built.name == name)?.piece
  }
}

test "a piece has the name that it was first built with, or none" (builds: Builds) {
  model = build_all(builds)
  for built in model.built {
    // With no name, a slice or a repeat to a length may be an earlier piece, which keeps its own.
    first = model.built.first_where(other => other.piece == built.piece) else built
    expect model.pieces.name_of(built.piece) == first.name
    expect built.name is none or built.name == first.name
  }
}
