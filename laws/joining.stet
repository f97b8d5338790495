// What holds of `concat` when all the parts are its container's own.
part of proved

// Its own claim has to leave out the panic for another container's part.
pub fn concat_never_panics(edit pieces: Pieces<Int>, parts: [Piece], name: Str?) -> Piece {
  require every part in parts { pieces.has(part) }
  claim never panics

  pieces.concat(parts, name)
}

// A path's first turn has the number that the part had in the list which `concat` was given.
pub fn numbers_parts_as_given(
  edit pieces: Pieces<Int>,
  parts: [Piece],
  name: Str?,
  position: Int,
) -> List<Step>? {
  require every part in parts { pieces.has(part) }
  claim never panics
  claim if succeeds and result is some(steps) {
    steps.size > 1 and steps[0].turn is :part(n) and parts.get(n) == steps[1].piece
  }

  whole = pieces.concat(parts, name)
  pieces.explain(whole, position)
}
