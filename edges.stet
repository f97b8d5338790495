// What the claims say about a slice's edges. None of this is compiled, and it shares nothing with
// the code that takes a slice.
import ./graph { Graph, Part, PieceId, parts_ascend }

// A position in a piece.
pub spec data Place { piece: PieceId, position: Int }

// Where a position is in the next piece down, or none in a literal.
pub spec fn below<T: Owned + Copy>(graph: Graph<T>, piece: PieceId, position: Int) -> Place? {
  claim if result is some(inner) { inner.piece.index < piece.index }

  if not 0 <= position < graph.expanded(piece).size { return none }
  match graph.nodes[piece.index].shape {
    :literal(_) => none
    :concat(parts) => {
      part = parts[try parts.find_where(part => part.start <= position < part.end)]
      Place { piece: part.piece, position: position - part.start }
    }
    :repeat(unit, _) => Place { piece: unit, position: position % graph.expanded(unit).size }
    :reversal(original) => Place {
      piece: original,
      position: graph.expanded(original).size - 1 - position,
    }
  }
}

// How many pieces a slice may build along the edge just before a position. That's one each time
// the edge passes through a piece, and a second if that's a repeat, for the copies that are left.
pub spec fn allowance<T: Owned + Copy>(graph: Graph<T>, piece: PieceId, edge: Int) -> Int {
  claim result >= 0
  decreases piece.index

  if not 0 < edge < graph.expanded(piece).size { return 0 }
  inner = below(graph, piece, edge) else return 1
  match graph.recipe(piece) {
    :repeat(_, _) => 2 + allowance(graph, inner.piece, inner.position)
    :reversal(_) => 1 + allowance(graph, inner.piece, inner.position + 1)
    else => 1 + allowance(graph, inner.piece, inner.position)
  }
}

pub proof fn below_in_part<T: Owned + Copy>(
  graph: Graph<T>,
  piece: PieceId,
  parts: [Part],
  n: Int,
  position: Int,
) {
  require graph.has_parts(piece, parts), 0 <= n < parts.size
  require parts[n].start <= position < parts[n].end
  claim below(graph, piece, position)
    == Place { piece: parts[n].piece, position: position - parts[n].start }

  if parts.find_where(part => part.start <= position < part.end) is some(found) and found < n {
    parts_ascend(parts, found, n)
  }
}

pub proof fn allowance_in_part<T: Owned + Copy>(
  graph: Graph<T>,
  piece: PieceId,
  parts: [Part],
  n: Int,
  edge: Int,
) {
  require graph.has_parts(piece, parts), 0 <= n < parts.size
  require parts[n].start <= edge <= parts[n].end
  claim allowance(graph, piece, edge)
    >= Int(0 < edge < graph.expanded(piece).size)
      + allowance(graph, parts[n].piece, edge - parts[n].start)

  if edge < parts[n].end { below_in_part(graph, piece, parts, n, edge) }
}

pub proof fn allowance_in_repeat<T: Owned + Copy>(
  graph: Graph<T>,
  piece: PieceId,
  unit: PieceId,
  times: Int,
  edge: Int,
) {
  require graph.recipe(piece) == :repeat(unit, times), graph.expanded(unit).size > 0
  require 0 <= edge <= graph.expanded(piece).size
  claim allowance(graph, piece, edge)
    == 2 * Int(0 < edge < graph.expanded(piece).size)
      + allowance(graph, unit, edge % graph.expanded(unit).size)
}
