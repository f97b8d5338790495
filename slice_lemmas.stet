// The lemmas that the proofs in slices.stet use.
part of slices

// Adding pieces doesn't change what a plan stands for.
proof fn plan_is_kept<T: Owned + Copy>(earlier: Graph<T>, later: Graph<T>, plan: [Segment]) {
  require later.extends(earlier), every segment in plan { segment.fits(earlier) }
  claim identical(joined(later, plan), joined(earlier, plan))
}

proof fn sources_grow<T: Owned + Copy>(
  graph: Graph<T>,
  plan: [Segment],
  segment: Segment,
  cut: Cut,
) {
  require keeps_sources(graph, plan, cut)
  require segment.list(graph).size == 0
    or segment.keeps_sources(graph, cut, joined(graph, plan).size)
  claim keeps_sources(graph, plan + [segment], cut)
}

proof fn part_keeps_sources<T: Owned + Copy>(
  graph: Graph<T>,
  cut: Cut,
  parts: [Part],
  n: Int,
  segment: Segment,
) {
  require cut.fits(graph), graph.has_parts(cut.piece, parts), 0 <= n < parts.size

  spec part = parts[n]
  spec from = max(cut.from, part.start)
  spec to = min(cut.to, part.end)

  require if from == part.start and to == part.end {
    segment == :whole(part.piece)
  } else {
    segment is :edge(inner)
      and inner.piece == part.piece
      and inner.from == from - part.start
      and inner.to == to - part.start
  }

  claim segment.keeps_sources(graph, cut, from - cut.from)

  prove every at in 0..segment.list(graph).size {
    segment.source(graph, at) == cut.source(graph, from - cut.from + at)
  }
}

// A position's source in a repeat is its source in the copy that starts at `start`.
proof fn source_in_copy<T: Owned + Copy>(
  graph: Graph<T>,
  cut: Cut,
  unit: Slot,
  times: Int,
  start: Int,
  at: Int,
) {
  spec size = graph.expanded(unit).size

  require cut.fits(graph), graph.recipe(cut.piece) == :repeat(unit, times)
  require 0 <= at < size, start >= 0, start % size == 0, cut.from <= start + at < cut.to

  claim cut.source(graph, start + at - cut.from)
    == first_inside(graph, unit, max(cut.from - start, 0), min(cut.to - start, size), at)
}

proof fn edge_keeps_sources<T: Owned + Copy>(
  graph: Graph<T>,
  cut: Cut,
  times: Int,
  start: Int,
  inner: Cut,
) {
  spec size = graph.expanded(inner.piece).size

  require cut.fits(graph), inner.fits(graph), graph.recipe(cut.piece) == :repeat(inner.piece, times)
  require start >= 0, start % size == 0
  require inner.from == max(cut.from - start, 0), inner.to == min(cut.to - start, size)

  claim Segment.edge(inner).keeps_sources(graph, cut, start + inner.from - cut.from)

  prove every at in 0..inner.to - inner.from {
    inner.source(graph, at) == cut.source(graph, start + inner.from - cut.from + at)
  } by {
    source_in_copy(graph, cut, inner.piece, times, start, inner.from + at)
  }
}

proof fn copies_keep_sources<T: Owned + Copy>(
  graph: Graph<T>,
  cut: Cut,
  unit: Slot,
  times: Int,
  start: Int,
  copies: Int,
) {
  spec size = graph.expanded(unit).size

  require cut.fits(graph), graph.recipe(cut.piece) == :repeat(unit, times), size > 0
  require start % size == 0, cut.from <= start, start + size * copies <= cut.to

  claim every at in 0..size * copies {
    cut.source(graph, start - cut.from + at) == Place { piece: unit, position: at % size }
  } by {
    source_in_copy(graph, cut, unit, times, start + at - at % size, at % size)
  }
}

proof fn all_reuse_is_kept<T: Owned + Copy>(
  graph: Graph<T>,
  later: Graph<T>,
  made: Map<Cut, Slot>,
  earlier: Graph<T>,
) {
  require later.extends(graph), are_made(graph, made), all_reuse(graph, made, earlier)
  claim all_reuse(later, made, earlier)

  prove every cut, piece in made { reuses(later, piece, earlier, cut.piece, cut.from, cut.to) } by {
    reuse_is_kept(graph, later, piece, earlier, cut.piece, cut.from, cut.to)
  }
}

proof fn segment_reuses<T: Owned + Copy>(
  graph: Graph<T>,
  piece: Slot,
  segment: Segment,
  made: Map<Cut, Slot>,
  earlier: Graph<T>,
  at: Int,
) {
  require graph.extends(earlier), are_made(graph, made), all_reuse(graph, made, earlier)
  require segment.fits(earlier), segment.is_built(graph, piece, made, earlier.nodes.size)
  require 0 <= at < segment.list(earlier).size
  claim first_old(graph, piece, earlier.nodes.size, at) == segment.source(earlier, at)
}

proof fn plan_reuses<T: Owned + Copy>(
  graph: Graph<T>,
  piece: Slot,
  plan: [Segment],
  cut: Cut,
  made: Map<Cut, Slot>,
  earlier: Graph<T>,
) {
  require graph.extends(earlier), are_made(graph, made), all_reuse(graph, made, earlier)
  require cut.fits(earlier), is_plan_for(earlier, plan, cut), keeps_sources(earlier, plan, cut)
  require is_built(graph, piece, plan, made, earlier.nodes.size)
  require graph.expanded(piece).size == cut.to - cut.from
  claim reuses(graph, piece, earlier, cut.piece, cut.from, cut.to)

  prove every at in 0..cut.to - cut.from {
    first_old(graph, piece, earlier.nodes.size, at) == cut.source(earlier, at)
  } by {
    if plan.size == 1 {
      segment_reuses(graph, piece, plan[0], made, earlier, at)
    } else if graph.nodes[piece.index].shape is :concat(parts) {
      n = part_holding(parts, at)
      parts_follow_plan(graph, piece, parts, plan, made, earlier, n)
      below_in_part(graph, piece, parts, n, at)
      segment_reuses(graph, parts[n].piece, plan[n], made, earlier, at - parts[n].start)
    }
  }
}

spec fn part_holding(parts: [Part], position: Int) -> Int {
  parts.find_where(part => position < part.end) else 0
}

// Each part of the concatenation that's built for a plan starts where its segment does.
proof fn parts_follow_plan<T: Owned + Copy>(
  graph: Graph<T>,
  piece: Slot,
  parts: [Part],
  plan: [Segment],
  made: Map<Cut, Slot>,
  earlier: Graph<T>,
  n: Int,
) {
  require graph.extends(earlier),
    graph.has_parts(piece, parts),
    0 <= n < parts.size,
    parts.size == plan.size
  require every segment in plan { segment.fits(earlier) }
  require every at, part in parts {
    plan[at].is_built(graph, part.piece, made, earlier.nodes.size)
  }

  claim parts[n].start == joined(earlier, plan[..n]).size

  if n > 0 {
    parts_follow_plan(graph, piece, parts, plan, made, earlier, n - 1)
  }
}
