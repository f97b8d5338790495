// Sequences built from literals, concatenation, repetition and reversal, which can be indexed,
// sliced and counted at astronomical lengths without being expanded.

pub module

import ./graph { Graph }
import ./lists { repeated }

pub type Piece = graph.Piece

// A call that's refused changes nothing.
pub type Refusal = too_long | negative_times(Int)

Refusal is Shown {
  fn text(self) -> Text {
    match self {
      :too_long => "a piece can't have more than {Int.max_value().with_commas()} items"
      :negative_times(times) => "a piece can't be repeated {times} times"
    }
  }
}

// A container of pieces, each of which is built from earlier ones and never changes.
pub type Pieces<T: Owned + Copy> { graph: Graph<T> }
  claim every pub method { @keeps_pieces_of(old self) }

pub fn Pieces.new() -> Pieces<T> { Pieces { graph: Graph<T>.new() } }

// Builds a piece that has just these items.
pub fn Pieces.literal(edit self, take items: List<T>) -> Piece {
  claim @has(result) and identical(@expanded(result), items)

  @graph.literal(items)
}

// Builds a piece out of others, one after another.
pub fn Pieces.concat(edit self, parts: [Piece]) -> Piece fails Refusal {
  require parts.all(part => @has(part))

  spec joined = parts.flat_map(part => (old self).expanded(part))
  claim fails == (joined.size > Int.max_value())
  claim if succeeds { @has(result) and identical(@expanded(result), joined) }
  claim if fails { identical(self, old self) }

  @graph.concat(parts) else fail :too_long
}

// Builds a piece out of some copies of another. With 0 copies, it's empty.
pub fn Pieces.repeat(edit self, unit: Piece, times: Int) -> Piece fails Refusal {
  require @has(unit)

  spec copies = repeated((old self).expanded(unit), times)
  claim fails == (times < 0 or copies.size > Int.max_value())
  claim if succeeds { @has(result) and identical(@expanded(result), copies) }
  claim if fails { identical(self, old self) }

  if times < 0 { fail :negative_times(times) }
  @graph.repeat(unit, times) else fail :too_long
}

// Builds a piece that has another's items from last to first.
pub fn Pieces.reverse(edit self, piece: Piece) -> Piece {
  require @has(piece)
  claim @has(result) and identical(@expanded(result), (old self).expanded(piece).reversed())

  @graph.reversal(piece)
}

// How many pieces have been built.
pub fn Pieces.piece_count(self) -> Size { @graph.nodes.size }

// Every piece that's passed to a container has to meet this. A piece from another container may
// meet it too, and then stands for one of this container's.
pub fn Pieces.has(self, piece: Piece) -> Bool { @graph.has(piece) }

pub fn Pieces.length(self, piece: Piece) -> Int {
  require @has(piece)
  claim result == @expanded(piece).size

  @graph.length(piece)
}

// Returns the item at a position, counting from 0, or none if the piece has no such position.
pub fn Pieces.get(self, piece: Piece, position: Int) -> T? {
  require @has(piece)
  claim identical(result, @expanded(piece).get(position))

  if 0 <= position < @length(piece) { @graph.item(piece, position) } else { none }
}

// The claims above are written in terms of these definitions, which are never compiled.

// The fully expanded list. Each builder's claim says what this is for the piece that it returns.
pub spec fn Pieces.expanded(self, piece: Piece) -> [T] { @graph.expanded(piece) }

pub spec fn Pieces.keeps_pieces_of(self, earlier: Pieces<T>) -> Bool {
  every piece: Piece {
    if earlier.has(piece) {
      @has(piece) and identical(@expanded(piece), earlier.expanded(piece))
    }
  }
}
