// What the claims say about a slice's edges. None of this is compiled, and it shares nothing with
// the code that takes a slice.
import ./graph { Graph, Part, Slot }

// A position in a piece.
pub spec data Place { piece: Slot, position: Int }

// Where a position is in the next piece down, or none in a literal.
pub spec fn below<T: Owned + Copy>(graph: Graph<T>, piece: Slot, position: Int) -> Place? {
  claim if result is some(inner) { inner.piece.index < piece.index }

  if not 0 <= position < graph.expanded(piece).size { return none }
  match graph.nodes[piece.index].shape {
    :literal(_) => none
    :concat(parts) => {
      part = parts[try parts.find_where(part => part.start <= position < part.end)]
      Place { piece: part.piece, position: position - part.start }
    }
    :repeat(unit, _) => Place { piece: unit, position: position % graph.expanded(unit).size }
    :reversal(original) => Place {
      piece: original,
      position: graph.expanded(original).size - 1 - position,
    }
  }
}

// Follows a position down to the first piece that lies wholly inside the range from..to. There's
// none if the position is in a literal that an edge passes through.
pub spec fn first_inside<T: Owned + Copy>(
  graph: Graph<T>,
  piece: Slot,
  from: Int,
  to: Int,
  position: Int,
) -> Place? {
  decreases piece.index

  size = graph.expanded(piece).size
  if from <= 0 and size <= to { return Place { piece, position } }
  inner = try below(graph, piece, position)
  if graph.recipe(piece) is :reversal(_) {
    return first_inside(graph, inner.piece, size - to, size - from, inner.position)
  }

  start = position - inner.position
  end = start + graph.expanded(inner.piece).size
  first_inside(graph, inner.piece, max(from, start) - start, min(to, end) - start, inner.position)
}

// Follows a position down to the first piece that's among the `count` oldest. There's none if the
// position is in a newer literal.
pub spec fn first_old<T: Owned + Copy>(
  graph: Graph<T>,
  piece: Slot,
  count: Int,
  position: Int,
) -> Place? {
  decreases piece.index

  if piece.index < count { return Place { piece, position } }
  inner = try below(graph, piece, position)
  first_old(graph, inner.piece, count, inner.position)
}

// Whether a slice gets each of its items from the outermost piece that had it and lay wholly inside
// the range, at the same position in that piece. So it only copies from literals that an edge cuts.
pub spec fn reuses<T: Owned + Copy>(
  graph: Graph<T>,
  slice: Slot,
  earlier: Graph<T>,
  whole: Slot,
  from: Int,
  to: Int,
) -> Bool {
  every at in 0..to - from {
    first_old(graph, slice, earlier.nodes.size, at)
      == first_inside(earlier, whole, from, to, from + at)
  }
}

// How many pieces a slice may build along the edge just before a position. That's one each time
// the edge passes through a piece, and a second if that's a repeat, for the copies that are left.
pub spec fn allowance<T: Owned + Copy>(graph: Graph<T>, piece: Slot, edge: Int) -> Int {
  claim 0 <= result <= 2 * (piece.index + 1)
  decreases piece.index

  if not 0 < edge < graph.expanded(piece).size { return 0 }
  inner = below(graph, piece, edge) else return 1
  match graph.recipe(piece) {
    :repeat(_, _) => 2 + allowance(graph, inner.piece, inner.position)
    :reversal(_) => 1 + allowance(graph, inner.piece, inner.position + 1)
    else => 1 + allowance(graph, inner.piece, inner.position)
  }
}

pub proof fn below_in_part<T: Owned + Copy>(
  graph: Graph<T>,
  piece: Slot,
  parts: [Part],
  n: Int,
  position: Int,
) {
  require graph.has_parts(piece, parts), 0 <= n < parts.size
  require parts[n].start <= position < parts[n].end
  claim below(graph, piece, position)
    == Place { piece: parts[n].piece, position: position - parts[n].start }
}

pub proof fn allowance_in_part<T: Owned + Copy>(
  graph: Graph<T>,
  piece: Slot,
  parts: [Part],
  n: Int,
  edge: Int,
) {
  require graph.has_parts(piece, parts), 0 <= n < parts.size
  require parts[n].start <= edge <= parts[n].end
  claim allowance(graph, piece, edge)
    >= Int(0 < edge < graph.expanded(piece).size)
      + allowance(graph, parts[n].piece, edge - parts[n].start)
}

pub proof fn allowance_in_repeat<T: Owned + Copy>(
  graph: Graph<T>,
  piece: Slot,
  unit: Slot,
  times: Int,
  edge: Int,
) {
  require graph.recipe(piece) == :repeat(unit, times), graph.expanded(unit).size > 0
  require 0 <= edge <= graph.expanded(piece).size
  claim allowance(graph, piece, edge)
    == 2 * Int(0 < edge < graph.expanded(piece).size)
      + allowance(graph, unit, edge % graph.expanded(unit).size)
}

pub proof fn first_old_is_kept<T: Owned + Copy>(
  earlier: Graph<T>,
  later: Graph<T>,
  piece: Slot,
  count: Int,
  position: Int,
) {
  require later.extends(earlier), earlier.has(piece)
  claim first_old(later, piece, count, position) == first_old(earlier, piece, count, position)
  decreases piece.index

  if below(earlier, piece, position) is some(inner) {
    first_old_is_kept(earlier, later, inner.piece, count, inner.position)
  }
}

pub proof fn reuse_is_kept<T: Owned + Copy>(
  graph: Graph<T>,
  later: Graph<T>,
  slice: Slot,
  earlier: Graph<T>,
  whole: Slot,
  from: Int,
  to: Int,
) {
  require later.extends(graph), graph.has(slice), reuses(graph, slice, earlier, whole, from, to)
  claim reuses(later, slice, earlier, whole, from, to)

  prove every at in 0..to - from {
    first_old(later, slice, earlier.nodes.size, at)
      == first_old(graph, slice, earlier.nodes.size, at)
  } by {
    first_old_is_kept(graph, later, slice, earlier.nodes.size, at)
  }
}
