import ./model { Builds, build_all }

test "every length and item is the expanded list's" (builds: Builds) {
  model = build_all(builds)
  for built in model.built {
    expect model.pieces.length(built.piece) == built.list.size
    for position in -1..=built.list.size {
      expect model.pieces.get(built.piece, position) == built.list.get(position)
    }
  }
}
