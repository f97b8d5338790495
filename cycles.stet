// Repeats a unit to an exact length, as the end of one copy, some whole copies and the start of
// another. A slice of a longer repeat wouldn't do, since that repeat may be too long to build.
import ./edges { Place, below_in_part, first_old }
import ./graph { Graph, Part, Slot }
import ./lists { copies_go_round, goes_round, repeated }
import ./slices

pub fn repeat_to<T: Owned + Copy>(
  edit graph: Graph<T>,
  unit: Slot,
  length: Int,
  start: Int,
) -> Slot {
  require graph.has(unit), length >= 0, 0 <= start <= graph.length(unit)
  require length == 0 or graph.length(unit) > 0
  claim graph.extends(old graph) and graph.has(result)
  claim graph.expanded(result).size == length
  claim goes_round(graph.expanded(result), (old graph).expanded(unit), start)
  claim keeps_whole_copies(graph, result, old graph, unit, start)

  size = graph.length(unit)
  from = if start == size { 0 } else { start }
  if length <= size - from { return slices.slice(edit graph, unit, from, from + length) }

  rest = if from > 0 { length - (size - from) } else { length }
  (copies, to) = (rest / size, rest % size)
  proof copies_go_round(graph.expanded(unit), start, copies, to)

  var parts = List<Slot>()
  if from > 0 { parts.push(slices.slice(edit graph, unit, from, size)) }
  if copies == 1 { parts.push(unit) }
  if copies > 1 { parts.push(graph.repeat(unit, copies) else never) }
  if to > 0 { parts.push(slices.slice(edit graph, unit, 0, to)) }

  // The whole copies are all in one part, which comes after the end of a copy if there is one.
  proof whole_copies_are_together(size, start, copies, to)
  if parts is [only] { return only }

  piece = graph.concat(parts) else never
  spec items = (old graph).expanded(unit)
  prove identical(
    graph.expanded(piece),
    (if start > 0 { items[start..] } else { [] }) + repeated(items, copies) + items[..to],
  )

  proof if copies > 0 and graph.nodes[piece.index].shape is :concat(placed) {
    copies_lead_to_unit(graph, piece, placed, Int(from > 0), unit, (old graph).nodes.size)
  }

  piece
}

// Whether the path to each item of a whole copy goes through the unit itself, at that item's
// position there, before it gets to any other earlier piece.
pub spec fn keeps_whole_copies<T: Owned + Copy>(
  graph: Graph<T>,
  piece: Slot,
  earlier: Graph<T>,
  unit: Slot,
  start: Int,
) -> Bool {
  (length, size) = (graph.expanded(piece).size, earlier.expanded(unit).size)
  size == 0 or every at in 0..length {
    position = (start + at).floor_mod(size)
    if 0 <= at - position <= length - size {
      first_old(graph, piece, earlier.nodes.size, at) == Place { piece: unit, position }
    }
  }
}

proof fn whole_copies_are_together(size: Int, start: Int, copies: Int, end: Int) {
  require 0 <= start <= size, copies >= 0, 0 <= end < size

  spec first = if start > 0 { size - start } else { 0 }
  spec length = first + copies * size + end
  claim every at in 0..length {
    position = (start + at).floor_mod(size)
    if 0 <= at - position <= length - size {
      first <= at < length - end and position == (at - first) % size
    }
  }
}

// If part n of a new concatenation is an old unit, or a new repeat of it, its paths lead there.
proof fn copies_lead_to_unit<T: Owned + Copy>(
  graph: Graph<T>,
  piece: Slot,
  parts: [Part],
  n: Int,
  unit: Slot,
  first_new: Int,
) {
  require graph.has_parts(piece, parts), 0 <= n < parts.size, unit.index < first_new <= piece.index

  spec part = parts[n]
  spec size = graph.expanded(unit).size

  require size > 0
  require part.piece == unit
    or (part.piece.index >= first_new
      and graph.recipe(part.piece) is :repeat(inner, _)
      and inner == unit)

  claim every at in part.start..part.end {
    first_old(graph, piece, first_new, at)
      == Place { piece: unit, position: (at - part.start) % size }
  } by {
    below_in_part(graph, piece, parts, n, at)
  }
}
