// Counts a pattern in a piece. A match is either inside one of the piece's parts, which are counted
// first, or across a join, where it shows in the ends of the parts on either side.
import ./end_tables { EndTable }
import ./ends { Ends }
import ./graph { Graph, Part, Slot, end_of, part_at }
import ./lists {
  first_of, occurrences, occurrences_join, occurrences_of_repeat, occurrences_reversed, repeated,
}
import ./matches { prefix_of_reversal }
import ./termination { check_less }
import ./views { View, list_of }

part prefixes

// What counting a pattern learns about each view inside a piece.
pub type Tally<T: Owned + Copy + Equal> {
  pub readonly graph: read Graph<T>,
  pub readonly whole: View,
  pub readonly pattern: [T],
  backward: List<T>,
  counts: Map<View, Int>,
  end_table: EndTable<T>,
}
  claim 0 < @pattern.size <= @end_table.width + 1 and identical(@backward, @pattern.reversed())
  claim not @whole.is_backward and are_counts(@graph, @counts, @pattern)
  claim every view, _ in @counts { can_count(@graph, view, @counts, @end_table) }

pub fn count<T: Owned + Copy + Equal>(graph: Graph<T>, piece: Slot, pattern: [T]) -> Int {
  require graph.has(piece), pattern.size > 0
  claim result == occurrences(graph.expanded(piece), pattern)

  if graph.length(piece) < pattern.size { return 0 }
  Tally<T>.new(graph, piece, pattern).count(View { piece })
}

pub fn Tally.new(graph: Graph<T>, piece: Slot, pattern: [T]) -> Tally<T> {
  require graph.has(piece), 0 < pattern.size <= graph.length(piece)
  claim identical(result.graph, graph) and identical(result.pattern, pattern)
  claim result.whole == View { piece } and result.is_complete()

  needed = views.needed_for(graph, piece)

  // A match across a join has at most `pattern.size - 1` items on either side.
  end_table = EndTable<T>.new(graph, needed, pattern.size - 1)

  var tally = Tally {
    graph,
    whole: View { piece },
    pattern,
    backward: pattern.reversed(),
    counts: Map(),
    end_table,
  }

  // Each count is right because the counts that it's added up from are.
  for at, view in needed {
    invariant every done in needed[..at] { tally.covers(done) }

    tally.counts[view] = tally.count_view(view)
  }

  tally
}

internal fn Tally.count(self, view: View) -> Int {
  proved require @covers(view)
  claim result == occurrences(@graph.expanded(view.piece), view.reading(@pattern))
  claim result == occurrences(list_of(@graph, view), @pattern)

  proof occurrences_reversed(@graph.expanded(view.piece), @pattern)
  @counts[view]
}

// As much of a view's ends as a match can reach from outside, in the order that it's read in.
internal fn Tally.ends(self, view: View) -> Ends<T> {
  proved require @has_ends(view)
  claim result.describe(list_of(@graph, view), @pattern.size - 1)

  ends = @end_table.get(@graph, view.piece).narrowed(@pattern.size - 1)
  if view.is_backward { ends.reversed() } else { ends }
}

// Looking for a pattern in a backward view is looking for its reverse in the piece itself.
pub fn Tally.pattern_for(self, view: View) -> [T] {
  if view.is_backward { @backward } else { @pattern }
}

// Works out a view's count from those of the views that it's made from.
fn Tally.count_view(self, view: View) -> Int {
  proved require can_count(@graph, view, @counts, @end_table)
  claim result == occurrences(@graph.expanded(view.piece), view.reading(@pattern))

  match @graph.nodes[view.piece.index].shape {
    :literal(items) => scan(items, @pattern_for(view))
    :concat(parts) => @count_parts(view, parts).0
    :repeat(unit, times) => @count_copies(view.of(unit), times)
    :reversal(original) => {
      proof {
        occurrences_reversed(@graph.expanded(original), @pattern_for(view))
        reversed_twice(@pattern)
      }

      @counts[view.of(original).reversed()]
    }
  }
}

// Counts in the first few parts of a concatenation, and also returns the ends of those together.
fn Tally.count_parts(self, view: View, parts: [Part]) -> (Int, Ends<T>) {
  proved require @graph.has(view.piece)
  proved require @graph.nodes[view.piece.index].shape is :concat(all) and parts.is_prefix_of(all)
  proved require every part in parts {
    @has_ends(view.of(part.piece)) and (part.start == part.end or @covers(view.of(part.piece)))
  }

  spec list = @graph.expanded(view.piece)
  spec joined = list[..end_of(parts, parts.size)]
  claim result.0 == occurrences(joined, view.reading(@pattern))
  claim result.1.describe(joined, @pattern.size - 1)

  pattern = @pattern_for(view)
  reach = pattern.size - 1
  var total = 0, so_far = Ends<T> {}
  for at, part in parts {
    spec done = list[..end_of(parts, at)]

    invariant total == occurrences(done, pattern) and so_far.describe(done, reach)

    if part.start == part.end { continue }
    prove identical(list[..part.end], list[..part.start] + @graph.expanded(part.piece))
    proof occurrences_join(list[..part.start], @graph.expanded(part.piece), pattern)
    ends = @end_table.get(@graph, part.piece)
    total += @counts[view.of(part.piece)] + across(so_far.tail, ends.head, pattern)
    so_far.append(ends, reach)
  }

  (total, so_far)
}

// Counts in some copies of a view's piece.
fn Tally.count_copies(self, view: View, times: Int) -> Int {
  spec unit = @graph.expanded(view.piece)
  proved require @covers(view) and @has_ends(view)
  proved require times > 0 and repeated(unit, times).size <= Int.max_value()
  claim result == occurrences(repeated(unit, times), view.reading(@pattern))

  once = @counts[view]
  ends = @end_table.get(@graph, view.piece)
  pattern = @pattern_for(view)
  reach = pattern.size - 1
  var total = 0, so_far = Ends<T> {}, copies = 0
  while copies < times and so_far.tail.size < reach {
    invariant 0 <= copies <= times and so_far.describe(repeated(unit, copies), reach)
    invariant total == occurrences(repeated(unit, copies), pattern)
    decreases times - copies

    proof occurrences_join(repeated(unit, copies), unit, pattern)
    total += once + across(so_far.tail, ends.head, pattern)
    so_far.append(ends, reach)
    copies += 1
  }

  // The tail is full, so each of the remaining joins looks the same.
  if copies == times { return total }
  proof occurrences_of_repeat(unit, copies, times, pattern)
  total + (times - copies) * (once + across(so_far.tail, ends.head, pattern))
}

// Counts the matches that start before a join and end after it, given the items on either side.
fn across<T: Owned + Copy + Equal>(before: [T], after: [T], pattern: [T]) -> Int {
  require pattern.size > 0
  claim result == occurrences(before + first_of(after, pattern.size - 1), pattern)

  var window = copy before
  window.extend(after.first_items(pattern.size - 1))
  scan(window, pattern)
}

pub fn scan<T: Owned + Copy + Equal>(items: [T], pattern: [T]) -> Int {
  require pattern.size > 0
  claim result == occurrences(items, pattern)

  var total = 0
  for start in 0..items.size - pattern.size + 1 {
    invariant total == occurrences(first_of(items, start + pattern.size - 1), pattern)

    if items[start..start + pattern.size] == pattern { total += 1 }
  }

  total
}

// The claims above are written in terms of these definitions, which are never compiled.

// Whether a view has been counted. If it has, so has each view that it's made from.
pub spec fn Tally.covers(self, view: View) -> Bool { @counts.has(view) }

// Whether every view that adds items to the whole piece has, as it has once `new` returns.
pub spec fn Tally.is_complete(self) -> Bool { @covers(@whole) }

pub spec fn Tally.has_ends(self, view: View) -> Bool { @end_table.has_ends(@graph, view.piece) }

// Whether a view has items, and the counts and ends are known for all that it's made from.
spec fn can_count<T: Owned + Copy>(
  graph: Graph<T>,
  view: View,
  counts: Map<View, Int>,
  end_table: EndTable<T>,
) -> Bool {
  graph.expanded(view.piece).size > 0
    and view.is_ready(counts, graph)
    and end_table.has_inner_ends(graph, graph.nodes[view.piece.index])
}

spec fn are_counts<T: Owned + Copy + Equal>(
  graph: Graph<T>,
  counts: Map<View, Int>,
  pattern: [T],
) -> Bool {
  every view, total in counts {
    total == occurrences(graph.expanded(view.piece), view.reading(pattern))
  }
}

pub proof fn inner_is_covered<T: Owned + Copy + Equal>(tally: Tally<T>, view: View, inner: View) {
  require tally.covers(view), view.is_made_from(inner, tally.graph)
  claim tally.covers(inner) and tally.has_ends(inner)
}
