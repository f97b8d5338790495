// A fold of Ints keeps its claims and doesn't panic, whichever functions it's given.
part of proved

pub fn fold_any(
  pieces: Pieces<Int>,
  piece: Piece,
  of_item: fn(Int) -> Int,
  combine: fn(Int, Int) -> Int,
) -> Int? {
  require pieces.has(piece)
  claim never panics

  pieces.fold(piece, of_item, combine)
}

pub data Stopped { code: Int }

pub fn fold_any_that_can_fail(
  pieces: Pieces<Int>,
  piece: Piece,
  of_item: fn(Int) -> Int fails Stopped,
  combine: fn(Int, Int) -> Int fails Stopped,
) -> Int? fails Stopped {
  require pieces.has(piece)
  claim never panics

  pieces.fold(piece, of_item, combine)
}
