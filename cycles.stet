// Repeats a unit to an exact length, as the end of one copy, some whole copies and the start of
// another. A slice of a longer repeat wouldn't do, since that repeat may be too long to build.
import ./graph { Graph, PieceId }
import ./lists { copies_go_round, goes_round }
import ./slices

pub fn repeat_to<T: Owned + Copy>(
  edit graph: Graph<T>,
  unit: PieceId,
  length: Int,
  start: Int,
) -> PieceId {
  require graph.has(unit), length >= 0, 0 <= start <= graph.length(unit)
  require length == 0 or graph.length(unit) > 0
  claim graph.extends(old graph) and graph.has(result)
  claim graph.expanded(result).size == length
  claim goes_round(graph.expanded(result), (old graph).expanded(unit), start)

  size = graph.length(unit)
  from = if start == size { 0 } else { start }
  if length <= size - from { return slices.slice(edit graph, unit, from, from + length) }

  rest = if from > 0 { length - (size - from) } else { length }
  (copies, to) = (rest / size, rest % size)
  proof copies_go_round(graph.expanded(unit), start, copies, to)

  var parts = List<PieceId>()
  if from > 0 { parts.push(slices.slice(edit graph, unit, from, size)) }
  if copies == 1 { parts.push(unit) }
  if copies > 1 { parts.push(graph.repeat(unit, copies) else never) }
  if to > 0 { parts.push(slices.slice(edit graph, unit, 0, to)) }
  if parts is [only] { only } else { graph.concat(parts) else never }
}
