// Answers questions about where a pattern matches. A piece's matches are numbered from 0 in order
// of position, so those in a range have consecutive numbers, which two counts of prefixes give.
import ./counts { Tally }
import ./graph { Graph, Slot }
import ./matches {
  matches_before, matches_in, numbers_follow_positions, positions_in_prefix, range_is_counted,
  range_is_numbered,
}
import ./runs

pub fn count_in<T: Owned + Copy + Equal>(
  graph: Graph<T>,
  piece: Slot,
  pattern: [T],
  from: Int,
  to: Int,
) -> Int {
  require graph.has(piece), pattern.size > 0, 0 <= from <= to <= graph.length(piece)
  claim result == matches_in(graph.expanded(piece), pattern, from, to).size

  if to - from < pattern.size { return 0 }
  tally = Tally<T>.new(graph, piece, pattern)
  proof range_is_counted(graph.expanded(piece), pattern, from, to)
  tally.count_prefix(to) - starting_before(tally, from)
}

pub fn nth<T: Owned + Copy + Equal>(
  graph: Graph<T>,
  piece: Slot,
  pattern: [T],
  from: Int,
  to: Int,
  n: Int,
) -> Int? {
  require graph.has(piece), pattern.size > 0, 0 <= from <= to <= graph.length(piece)

  spec list = graph.expanded(piece)
  claim result == matches_in(list, pattern, from, to).get(n)

  if n < 0 or to - from < pattern.size { return none }
  tally = Tally<T>.new(graph, piece, pattern)
  first = starting_before(tally, from)
  proof {
    range_is_counted(list, pattern, from, to)
    range_is_numbered(list, pattern, from, to)
    positions_in_prefix(list, pattern, to)
  }

  if n >= tally.count(tally.whole) - first { return none }
  position = runs.positions(tally, first + n, first + n + 1)[0]
  proof numbers_follow_positions(list, pattern, first + n, to - pattern.size + 1)
  if position <= to - pattern.size { position } else { none }
}

pub fn previous<T: Owned + Copy + Equal>(
  graph: Graph<T>,
  piece: Slot,
  pattern: [T],
  position: Int,
) -> Int? {
  require graph.has(piece), pattern.size > 0, 0 <= position <= graph.length(piece)

  spec list = graph.expanded(piece)
  spec end = min(position + pattern.size - 1, list.size)
  claim result == matches_in(list, pattern, 0, end).last()

  if graph.length(piece) < pattern.size { return none }
  tally = Tally<T>.new(graph, piece, pattern)
  before = starting_before(tally, position)
  proof {
    range_is_counted(list, pattern, 0, end)
    range_is_numbered(list, pattern, 0, end)
  }

  if before > 0 { runs.positions(tally, before - 1, before)[0] } else { none }
}

pub fn first_few<T: Owned + Copy + Equal>(
  graph: Graph<T>,
  piece: Slot,
  pattern: [T],
  from: Int,
  to: Int,
  limit: Int,
) -> List<Int> {
  require graph.has(piece), pattern.size > 0, 0 <= from <= to <= graph.length(piece)

  spec list = graph.expanded(piece)
  spec all = matches_in(list, pattern, from, to)
  claim result == all[..min(max(limit, 0), all.size)]

  if limit <= 0 or to - from < pattern.size { return [] }
  tally = Tally<T>.new(graph, piece, pattern)
  first = starting_before(tally, from)
  proof {
    range_is_counted(list, pattern, from, to)
    range_is_numbered(list, pattern, from, to)
    positions_in_prefix(list, pattern, to)
  }

  runs.positions(tally, first, first + min(limit, tally.count_prefix(to) - first))
}

// Counts the matches that start before a position, wherever they end.
fn starting_before<T: Owned + Copy + Equal>(tally: Tally<T>, position: Int) -> Int {
  spec list = tally.graph.expanded(tally.whole.piece)
  proved require tally.is_complete() and 0 <= position <= list.size
  claim result == matches_before(list, tally.pattern, position)

  room = tally.graph.length(tally.whole.piece) - position
  tally.count_prefix(position + min(tally.pattern.size - 1, room))
}
