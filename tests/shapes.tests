// Builds the same items in different shapes, since what a call costs can depend on the shape.
import repetition { Piece, Pieces }

// The ways to put some parts one after another. All but the first join one part at a time.
pub type Joining =
  | all_at_once
  | onto_end
  | onto_front
  | onto_reversal
  | onto_single_repeat
  | after_empty_repeat

// With `:onto_reversal`, each part after the first comes out reversed.
pub fn join<T: Owned + Copy>(edit pieces: Pieces<T>, parts: [Piece], joining: Joining) -> Piece {
  if joining is :all_at_once { return pieces.concat(parts) }

  var piece = parts[if joining is :onto_front { parts.size - 1 } else { 0 }]
  for at in 1..parts.size {
    piece = match joining {
      :all_at_once => never
      :onto_end => pieces.concat([piece, parts[at]])
      :onto_front => pieces.concat([parts[parts.size - 1 - at], piece])
      :onto_reversal => pieces.reverse(pieces.concat([parts[at], pieces.reverse(piece)]))
      :onto_single_repeat => pieces.concat([pieces.repeat(piece, 1), parts[at]])
      :after_empty_repeat => pieces.concat([pieces.repeat(piece, 0), piece, parts[at]])
    }
  }

  piece
}

// The ways to use one piece many times.
pub type Reuse = joined(Joining) | repeated | doubled | nested_repeats

// Builds 2^power copies of a unit.
pub fn copies_of(edit pieces: Pieces<Int>, unit: Piece, power: Int, reuse: Reuse) -> Piece {
  var piece = unit
  match reuse {
    :joined(joining) => piece = join(edit pieces, List.filled(1 << power, unit), joining)
    :repeated => piece = pieces.repeat(unit, 1 << power)
    :doubled => for _ in 0..power { piece = pieces.concat([piece, piece]) }
    :nested_repeats => for _ in 0..power { piece = pieces.repeat(piece, 2) }
  }

  piece
}

// The ways to build one piece from another without adding an item.
pub type Wrapping = turn | repeat_once | only_part | among_empty_parts | named_slice

pub fn wrap(edit pieces: Pieces<Int>, piece: Piece, wrapping: Wrapping) -> Piece {
  match wrapping {
    :turn => pieces.reverse(piece)
    :repeat_once => pieces.repeat(piece, 1)
    :only_part => pieces.concat([piece])
    :among_empty_parts => {
      empty = pieces.concat([])
      pieces.concat([empty, piece, empty])
    }
    :named_slice =>
      pieces.slice(piece, 0, pieces.length(piece), name: "piece {pieces.piece_count()}")
  }
}
