// The definitions and lemmas for the claims in slices.stet. None of this is compiled.
part of slices

// Whether a cut has some of its piece's items, but not all.
spec fn Cut.fits<T: Owned + Copy>(self, graph: Graph<T>) -> Bool {
  size = graph.expanded(@piece).size
  graph.has(@piece) and 0 <= @from < @to <= size and @to - @from < size
}

spec fn Cut.list<T: Owned + Copy>(self, graph: Graph<T>) -> [T] {
  if @fits(graph) { graph.expanded(@piece)[@from..@to] } else { [] }
}

spec fn Segment.fits<T: Owned + Copy>(self, graph: Graph<T>) -> Bool {
  match self {
    :whole(piece) => graph.has(piece)
    :copies(unit, times) =>
      graph.has(unit) and times >= 0 and graph.expanded(unit).size * times <= Int.max_value()
    :literal_items(cut) => cut.fits(graph) and graph.recipe(cut.piece) is :literal
    :edge(cut) | :reversed_edge(cut) => cut.fits(graph)
  }
}

spec fn Segment.list<T: Owned + Copy>(self, graph: Graph<T>) -> [T] {
  match self {
    :whole(piece) => graph.expanded(piece)
    :copies(unit, times) => repeated(graph.expanded(unit), times)
    :literal_items(cut) | :edge(cut) => cut.list(graph)
    :reversed_edge(cut) => cut.list(graph).reversed()
  }
}

spec fn joined<T: Owned + Copy>(graph: Graph<T>, plan: [Segment]) -> [T] {
  plan.flat_map(segment => segment.list(graph))
}

spec fn is_plan_for<T: Owned + Copy>(graph: Graph<T>, plan: [Segment], cut: Cut) -> Bool {
  (every segment in plan { segment.fits(graph) })
    and identical(joined(graph, plan), cut.list(graph))
}

// Whether a segment takes a new piece of its own.
spec fn Segment.is_new(self) -> Bool {
  self is :copies(_, _) | :literal_items(_) | :reversed_edge(_)
}

spec fn new_pieces(plan: [Segment]) -> Int {
  plan.count(segment => segment.is_new()) + Int(plan.size != 1)
}

spec fn inner_cuts(plan: [Segment]) -> [Cut] {
  plan.flat_map(segment => if segment is :edge(inner) | :reversed_edge(inner) {
    [inner]
  } else {
    []
  })
}

spec fn allowance_for<T: Owned + Copy>(graph: Graph<T>, cuts: [Cut]) -> Int {
  claim result >= 0

  cuts.sum(cut => allowance(graph, cut.piece, cut.from) + allowance(graph, cut.piece, cut.to))
}

// Whether a plan leaves enough of a cut's allowance for the cuts inside it. It uses up at least
// one, which is why the way down ends.
spec fn keeps_to_edges<T: Owned + Copy>(graph: Graph<T>, plan: [Segment], cut: Cut) -> Bool {
  max(new_pieces(plan), 1) + allowance_for(graph, inner_cuts(plan)) <= allowance_for(graph, [cut])
}

// The piece that a position of a cut should come from, which is the first that's wholly inside it.
spec fn Cut.source<T: Owned + Copy>(self, graph: Graph<T>, at: Int) -> Place? {
  first_inside(graph, @piece, @from, @to, @from + at)
}

spec fn Segment.source<T: Owned + Copy>(self, graph: Graph<T>, at: Int) -> Place? {
  match self {
    :whole(piece) => Place { piece, position: at }
    :copies(unit, _) => Place { piece: unit, position: at % max(graph.expanded(unit).size, 1) }
    :literal_items(_) => none
    :edge(cut) => cut.source(graph, at)
    :reversed_edge(cut) => cut.source(graph, cut.to - cut.from - 1 - at)
  }
}

// Whether a segment's items come from where they should, if it starts at this position of a cut.
spec fn Segment.keeps_sources<T: Owned + Copy>(
  self,
  graph: Graph<T>,
  cut: Cut,
  start: Int,
) -> Bool {
  every at in 0..@list(graph).size { @source(graph, at) == cut.source(graph, start + at) }
}

spec fn keeps_sources<T: Owned + Copy>(graph: Graph<T>, plan: [Segment], cut: Cut) -> Bool {
  every n, segment in plan {
    segment.keeps_sources(graph, cut, joined(graph, plan[..n]).size)
  }
}

// Whether a piece is the one for a segment. The pieces from `first_new` on are new.
spec fn Segment.is_built<T: Owned + Copy>(
  self,
  graph: Graph<T>,
  piece: Slot,
  made: Map<Cut, Slot>,
  first_new: Int,
) -> Bool {
  graph.has(piece)
    and (piece.index >= first_new or not @is_new())
    and match self {
      :whole(whole) => piece == whole
      :copies(unit, times) => graph.recipe(piece) == :repeat(unit, times)
      :literal_items(_) => graph.recipe(piece) is :literal
      :edge(cut) => made.get(cut) == piece
      :reversed_edge(cut) => graph.recipe(piece) is :reversal(inner) and made.get(cut) == inner
    }
    and graph.expanded(piece).size == @list(graph).size
}

spec fn is_built<T: Owned + Copy>(
  graph: Graph<T>,
  piece: Slot,
  plan: [Segment],
  made: Map<Cut, Slot>,
  first_new: Int,
) -> Bool {
  if plan.size == 1 { return plan[0].is_built(graph, piece, made, first_new) }
  piece.index >= first_new
    and graph.recipe(piece) is :concat(parts)
    and parts.size == plan.size
    and every n, part in parts { plan[n].is_built(graph, part, made, first_new) }
}

spec fn all_reuse<T: Owned + Copy>(
  graph: Graph<T>,
  made: Map<Cut, Slot>,
  earlier: Graph<T>,
) -> Bool {
  every cut, piece in made { reuses(graph, piece, earlier, cut.piece, cut.from, cut.to) }
}

spec fn are_made<T: Owned + Copy>(graph: Graph<T>, made: Map<Cut, Slot>) -> Bool {
  every cut, piece in made {
    cut.fits(graph) and graph.has(piece) and identical(graph.expanded(piece), cut.list(graph))
  }
}

// Adding pieces doesn't change what a plan stands for.
proof fn plan_is_kept<T: Owned + Copy>(earlier: Graph<T>, later: Graph<T>, plan: [Segment]) {
  require later.extends(earlier), every segment in plan { segment.fits(earlier) }
  claim identical(joined(later, plan), joined(earlier, plan))
}

proof fn sources_grow<T: Owned + Copy>(
  graph: Graph<T>,
  plan: [Segment],
  segment: Segment,
  cut: Cut,
) {
  require keeps_sources(graph, plan, cut)
  require segment.list(graph).size == 0
    or segment.keeps_sources(graph, cut, joined(graph, plan).size)
  claim keeps_sources(graph, plan + [segment], cut)
}

proof fn part_keeps_sources<T: Owned + Copy>(
  graph: Graph<T>,
  cut: Cut,
  parts: [Part],
  n: Int,
  segment: Segment,
) {
  require cut.fits(graph), graph.has_parts(cut.piece, parts), 0 <= n < parts.size

  spec part = parts[n]
  spec from = max(cut.from, part.start)
  spec to = min(cut.to, part.end)

  require if from == part.start and to == part.end {
    segment == :whole(part.piece)
  } else {
    segment is :edge(inner)
      and inner.piece == part.piece
      and inner.from == from - part.start
      and inner.to == to - part.start
  }

  claim segment.keeps_sources(graph, cut, from - cut.from)

  prove every at in 0..segment.list(graph).size {
    segment.source(graph, at) == cut.source(graph, from - cut.from + at)
  }
}

// A position's source in a repeat is its source in the copy that starts at `start`.
proof fn source_in_copy<T: Owned + Copy>(
  graph: Graph<T>,
  cut: Cut,
  unit: Slot,
  times: Int,
  start: Int,
  at: Int,
) {
  spec size = graph.expanded(unit).size

  require cut.fits(graph), graph.recipe(cut.piece) == :repeat(unit, times)
  require 0 <= at < size, start >= 0, start % size == 0, cut.from <= start + at < cut.to

  claim cut.source(graph, start + at - cut.from)
    == first_inside(graph, unit, max(cut.from - start, 0), min(cut.to - start, size), at)
}

proof fn edge_keeps_sources<T: Owned + Copy>(
  graph: Graph<T>,
  cut: Cut,
  times: Int,
  start: Int,
  inner: Cut,
) {
  spec size = graph.expanded(inner.piece).size

  require cut.fits(graph), inner.fits(graph), graph.recipe(cut.piece) == :repeat(inner.piece, times)
  require start >= 0, start % size == 0
  require inner.from == max(cut.from - start, 0), inner.to == min(cut.to - start, size)

  claim Segment.edge(inner).keeps_sources(graph, cut, start + inner.from - cut.from)

  prove every at in 0..inner.to - inner.from {
    inner.source(graph, at) == cut.source(graph, start + inner.from - cut.from + at)
  } by {
    source_in_copy(graph, cut, inner.piece, times, start, inner.from + at)
  }
}

proof fn copies_keep_sources<T: Owned + Copy>(
  graph: Graph<T>,
  cut: Cut,
  unit: Slot,
  times: Int,
  start: Int,
  copies: Int,
) {
  spec size = graph.expanded(unit).size

  require cut.fits(graph), graph.recipe(cut.piece) == :repeat(unit, times), size > 0
  require start % size == 0, cut.from <= start, start + size * copies <= cut.to

  claim every at in 0..size * copies {
    cut.source(graph, start - cut.from + at) == Place { piece: unit, position: at % size }
  } by {
    source_in_copy(graph, cut, unit, times, start + at - at % size, at % size)
  }
}

proof fn all_reuse_is_kept<T: Owned + Copy>(
  graph: Graph<T>,
  later: Graph<T>,
  made: Map<Cut, Slot>,
  earlier: Graph<T>,
) {
  require later.extends(graph), are_made(graph, made), all_reuse(graph, made, earlier)
  claim all_reuse(later, made, earlier)

  prove every cut, piece in made { reuses(later, piece, earlier, cut.piece, cut.from, cut.to) } by {
    reuse_is_kept(graph, later, piece, earlier, cut.piece, cut.from, cut.to)
  }
}

proof fn segment_reuses<T: Owned + Copy>(
  graph: Graph<T>,
  piece: Slot,
  segment: Segment,
  made: Map<Cut, Slot>,
  earlier: Graph<T>,
  at: Int,
) {
  require graph.extends(earlier), are_made(graph, made), all_reuse(graph, made, earlier)
  require segment.fits(earlier), segment.is_built(graph, piece, made, earlier.nodes.size)
  require 0 <= at < segment.list(earlier).size
  claim first_old(graph, piece, earlier.nodes.size, at) == segment.source(earlier, at)
}

proof fn plan_reuses<T: Owned + Copy>(
  graph: Graph<T>,
  piece: Slot,
  plan: [Segment],
  cut: Cut,
  made: Map<Cut, Slot>,
  earlier: Graph<T>,
) {
  require graph.extends(earlier), are_made(graph, made), all_reuse(graph, made, earlier)
  require cut.fits(earlier), is_plan_for(earlier, plan, cut), keeps_sources(earlier, plan, cut)
  require is_built(graph, piece, plan, made, earlier.nodes.size)
  require graph.expanded(piece).size == cut.to - cut.from
  claim reuses(graph, piece, earlier, cut.piece, cut.from, cut.to)

  prove every at in 0..cut.to - cut.from {
    first_old(graph, piece, earlier.nodes.size, at) == cut.source(earlier, at)
  } by {
    if plan.size == 1 {
      segment_reuses(graph, piece, plan[0], made, earlier, at)
    } else if graph.nodes[piece.index].shape is :concat(parts) {
      n = part_holding(parts, at)
      parts_follow_plan(graph, piece, parts, plan, made, earlier, n)
      below_in_part(graph, piece, parts, n, at)
      segment_reuses(graph, parts[n].piece, plan[n], made, earlier, at - parts[n].start)
    }
  }
}

spec fn part_holding(parts: [Part], position: Int) -> Int {
  parts.find_where(part => position < part.end) else 0
}

// Each part of the concatenation that's built for a plan starts where its segment does.
proof fn parts_follow_plan<T: Owned + Copy>(
  graph: Graph<T>,
  piece: Slot,
  parts: [Part],
  plan: [Segment],
  made: Map<Cut, Slot>,
  earlier: Graph<T>,
  n: Int,
) {
  require graph.extends(earlier),
    graph.has_parts(piece, parts),
    0 <= n < parts.size,
    parts.size == plan.size
  require every segment in plan { segment.fits(earlier) }
  require every at, part in parts {
    plan[at].is_built(graph, part.piece, made, earlier.nodes.size)
  }

  claim parts[n].start == joined(earlier, plan[..n]).size

  if n > 0 {
    parts_follow_plan(graph, piece, parts, plan, made, earlier, n - 1)
  }
}
