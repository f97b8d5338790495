// This file is only here for its proofs. A generic function is proved for the types and functions
// that it's called with, so this makes those calls.
import ./repetition { Piece, Pieces }

pub fn fold_any(
  pieces: Pieces<Int>,
  piece: Piece,
  of_item: fn(Int) -> Int,
  combine: fn(Int, Int) -> Int,
) -> Int? {
  require pieces.has(piece)

  pieces.fold(piece, of_item, combine)
}
