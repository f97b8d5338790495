// Counts a pattern in a piece. A match is either inside one of the piece's parts, which are counted
// first, or across a join, where it shows in the ends of the parts on either side.
import ./ends { Ends }
import ./graph { Graph, PieceId, are_ends_of, end_of }
import ./lists {
  Expansion, first_of, last_of, occurrences, occurrences_join, occurrences_of_repeat,
  occurrences_reversed, repeated,
}
import ./views { View }

pub fn count<T: Owned + Copy + Equal>(graph: Graph<T>, piece: PieceId, pattern: [T]) -> Int {
  require graph.has(piece), pattern.size > 0
  claim result == occurrences(graph.expanded(piece), pattern)

  if graph.length(piece) < pattern.size { return 0 }

  // A match across a join has at most this many items on either side.
  reach = pattern.size - 1
  if reach <= graph.end_size {
    count_by_ends(graph, piece, pattern, graph.ends, graph.end_size)
  } else {
    count_by_ends(graph, piece, pattern, graph.ends_up_to(piece, reach), reach)
  }
}

fn count_by_ends<T: Owned + Copy + Equal>(
  graph: Graph<T>,
  piece: PieceId,
  pattern: [T],
  ends: [Ends<T>],
  width: Size,
) -> Int {
  proved require 0 < pattern.size <= width + 1 and are_ends_of(ends, graph.nodes, width)
  proved require piece.index < ends.size and graph.expanded(piece).size > 0
  claim result == occurrences(graph.expanded(piece), pattern)

  backward = pattern.reversed()
  var counts = Map<View, Int>()
  needed = views.needed_for(graph, piece)
  for at, view in needed {
    // Each count is right because the counts that it's added up from are.
    invariant are_counts(graph, counts, pattern)
    invariant every done in needed[..at] { counts.has(done) }

    counts[view] = count_view(graph, view, pattern, backward, counts, ends, width)
  }

  counts[View { piece }]
}

fn count_view<T: Owned + Copy + Equal>(
  graph: Graph<T>,
  view: View,
  forward: [T],
  backward: [T],
  counts: Map<View, Int>,
  ends: [Ends<T>],
  width: Size,
) -> Int {
  proved require 0 < forward.size <= width + 1 and are_ends_of(ends, graph.nodes, width)
  proved require view.piece.index < ends.size and graph.expanded(view.piece).size > 0
  proved require view.is_ready(counts, graph)
  proved require identical(backward, forward.reversed()) and are_counts(graph, counts, forward)
  spec list = graph.expanded(view.piece)
  claim result == occurrences(list, facing(view, forward))

  // Looking for a pattern in a backward view is looking for its reverse in the piece itself.
  pattern = if view.is_backward { backward } else { forward }
  reach = pattern.size - 1
  match graph.nodes[view.piece.index].shape {
    :literal(items) => scan(items, pattern)
    :concat(parts) => {
      var total = 0, so_far = Ends<T> {}
      for at, part in parts {
        spec done = list[..end_of(parts, at)]

        invariant total == occurrences(done, pattern) and so_far.describe(done, reach)

        if part.start == part.end { continue }
        prove identical(list[..part.end], list[..part.start] + graph.expanded(part.piece))
        proof occurrences_join(list[..part.start], graph.expanded(part.piece), pattern)
        total += counts[view.of(part.piece)] + across(so_far, ends[part.piece.index], pattern)
        so_far.append(ends[part.piece.index], reach)
      }

      total
    }
    :repeat(unit, times) => count_copies(
      counts[view.of(unit)],
      ends[unit.index],
      times,
      pattern,
      width,
      graph.nodes[unit.index].expansion,
    )
    :reversal(original) => {
      proof {
        occurrences_reversed(graph.expanded(original), pattern)
        reversed_twice(forward)
      }

      counts[view.of(original).reversed()]
    }
  }
}

// Counts in some copies of a unit, given the count in one copy.
fn count_copies<T: Owned + Copy + Equal>(
  once: Int,
  ends: Ends<T>,
  times: Int,
  pattern: [T],
  width: Size,
  expansion: ProofOnly<Expansion<T>>,
) -> Int {
  spec unit = expansion.items
  proved require 0 < pattern.size <= width + 1 and ends.describe(unit, width)
  proved require times > 0 and unit.size > 0 and once == occurrences(unit, pattern)
  proved require repeated(unit, times).size <= Int.max_value()
  claim result == occurrences(repeated(unit, times), pattern)

  reach = pattern.size - 1
  var total = 0, so_far = Ends<T> {}, copies = 0
  while copies < times and so_far.tail.size < reach {
    invariant 0 <= copies <= times and so_far.describe(repeated(unit, copies), reach)
    invariant total == occurrences(repeated(unit, copies), pattern)
    decreases times - copies

    proof occurrences_join(repeated(unit, copies), unit, pattern)
    total += once + across(so_far, ends, pattern)
    so_far.append(ends, reach)
    copies += 1
  }

  // The tail is full, so each of the remaining joins looks the same.
  if copies == times { return total }
  proof occurrences_of_repeat(unit, copies, times, pattern)
  total + (times - copies) * (once + across(so_far, ends, pattern))
}

// Counts the matches that start before a join and end after it.
fn across<T: Owned + Copy + Equal>(before: Ends<T>, after: Ends<T>, pattern: [T]) -> Int {
  require pattern.size > 0
  claim result == occurrences(before.tail + first_of(after.head, pattern.size - 1), pattern)

  var window = copy before.tail
  window.extend(after.head.first_items(pattern.size - 1))
  scan(window, pattern)
}

fn scan<T: Owned + Copy + Equal>(items: [T], pattern: [T]) -> Int {
  require pattern.size > 0
  claim result == occurrences(items, pattern)

  var total = 0
  for start in 0..items.size - pattern.size + 1 {
    invariant total == occurrences(first_of(items, start + pattern.size - 1), pattern)

    if items[start..start + pattern.size] == pattern { total += 1 }
  }

  total
}

// The claims above are written in terms of these definitions, which are never compiled.

spec fn facing<T: Owned>(view: View, pattern: [T]) -> [T] {
  if view.is_backward { pattern.reversed() } else { pattern }
}

spec fn are_counts<T: Owned + Copy + Equal>(
  graph: Graph<T>,
  counts: Map<View, Int>,
  pattern: [T],
) -> Bool {
  every view, total in counts {
    total == occurrences(graph.expanded(view.piece), facing(view, pattern))
  }
}
