// A program with claims of its own. To prove those, Stet proves the package's claims again for the
// program's types, so a proof that only works for some types would stop it from being released.
import repetition { Piece, Pieces }

data Move { code: Text, feed: F64 }
data WrongAnswer {}

fn first_code(program: Pieces<Move>, piece: Piece) -> Text? {
  require program.has(piece)
  claim (result is none) == (program.length(piece) == 0)

  program.fold(piece, move => move.code, (first, _) => first)
}

fn uses_of(program: Pieces<Move>, piece: Piece, move: Move) -> Int {
  require program.has(piece)
  claim succeeds and result <= program.length(piece)

  program.count(piece, [move])
}

fn first_use_of(program: Pieces<Move>, piece: Piece, move: Move) -> Int? {
  require program.has(piece)
  claim succeeds and if result is some(position) { 0 <= position < program.length(piece) }

  program.next_match(piece, [move], 0)
}

fn fill(edit program: Pieces<Move>, unit: Piece, length: Size) -> Piece {
  require program.has(unit), program.length(unit) > 0
  claim succeeds and program.has(result) and program.length(result) == length

  program.repeat_to(unit, length, start: 1)
}

fn main() {
  var program = Pieces<Move>.new()
  cut = Move { code: "G1", feed: 1.5 }
  passes = program.repeat(program.literal([Move { code: "G0", feed: 0.0 }, cut]), 1 << 40)
  if first_code(program, passes) != "G0" { fail WrongAnswer {} }
  if uses_of(program, passes, cut) != 1 << 40 { fail WrongAnswer {} }
  if first_use_of(program, passes, cut) != 1 { fail WrongAnswer {} }
  filled = fill(edit program, passes, 99)
  if uses_of(program, filled, cut) != 50 { fail WrongAnswer {} }
}
