// Takes a slice by cutting only the pieces that its edges pass through, and reusing all the rest.
import ./graph { Graph, Part, PieceId, are_parts_of, end_of, part_at }
import ./lists { repeated, slice_of_repeat }

// The positions from..to of a piece.
data Cut { piece: PieceId, from: Int, to: Int }

// What a cut is made of. Only the first and last segments of a cut can be cuts themselves, and
// only if an edge of the slice passes through them.
type Segment =
  | whole(PieceId)
  | copies(PieceId, Int)
  | literal_items(Cut)
  | edge(Cut)
  | reversed_edge(Cut)

pub fn slice<T: Owned + Copy>(edit graph: Graph<T>, piece: PieceId, from: Int, to: Int) -> PieceId {
  require graph.has(piece), 0 <= from <= to <= graph.length(piece)
  claim graph.extends(old graph) and graph.has(result)
  claim identical(graph.expanded(result), (old graph).expanded(piece)[from..to])

  if from == 0 and to == graph.length(piece) { return piece }
  if from == to { return graph.literal([]) }

  // Go down the two edges, and list each cut after the one that needs it.
  outermost = Cut { piece, from, to }
  var cuts: List<Cut> = [outermost], plans = List<List<Segment>>()
  while cuts.get(plans.size) is some(cut) {
    invariant plans.size <= cuts.size and every each_cut in cuts { each_cut.fits(graph) }
    invariant every at, plan in plans { is_plan_for(graph, plan, cuts[at]) }

    plan = plan_cut(graph, cut)
    for segment in plan {
      invariant plans.size < cuts.size and every each_cut in cuts { each_cut.fits(graph) }

      if segment is :edge(inner) | :reversed_edge(inner) { cuts.push(inner) }
    }

    plans.push(plan)
  }

  // Come back up, and build a piece for each cut.
  var made = Map<Cut, PieceId>()
  for at, cut in reverse cuts {
    invariant graph.extends(old graph) and are_made(graph, made)

    proof plan_is_kept(old graph, graph, plans[at])
    made[cut] = build_plan(edit graph, plans[at], made)
  }

  made[outermost]
}

fn plan_cut<T: Owned + Copy>(graph: Graph<T>, cut: Cut) -> List<Segment> {
  proved require cut.fits(graph)
  claim is_plan_for(graph, result, cut)

  match graph.nodes[cut.piece.index].shape {
    :literal(_) => [:literal_items(cut)]
    :concat(parts) => plan_concat(graph, cut, parts)
    :repeat(unit, times) => plan_repeat(graph, cut, unit, times)
    :reversal(original) => {
      size = graph.length(original)
      [:reversed_edge(Cut { piece: original, from: size - cut.to, to: size - cut.from })]
    }
  }
}

fn plan_concat<T: Owned + Copy>(graph: Graph<T>, cut: Cut, parts: [Part]) -> List<Segment> {
  spec list = graph.expanded(cut.piece)
  proved require cut.fits(graph) and are_parts_of(parts, list, graph.nodes, cut.piece.index)
  claim is_plan_for(graph, result, cut)

  (first, last) = (part_at(parts, cut.from), part_at(parts, cut.to - 1))
  prove first < parts.size and parts[first].start <= cut.from < parts[first].end
  prove last < parts.size and parts[last].start < cut.to <= parts[last].end

  var plan = List<Segment>()
  for at in first..last + 1 {
    invariant identical(
      joined(graph, plan),
      list[cut.from..max(cut.from, min(cut.to, end_of(parts, at)))],
    )

    part = parts[at]
    (from, to) = (max(cut.from, part.start), min(cut.to, part.end))
    segment: Segment = if from == part.start and to == part.end {
      :whole(part.piece)
    } else {
      :edge(Cut { piece: part.piece, from: from - part.start, to: to - part.start })
    }

    prove from <= to by {
      if first < at { parts_ascend(parts, first, at) }
      if at < last { parts_ascend(parts, at, last) }
    }

    prove identical(segment.list(graph), list[from..to])
    plan.push(segment)
  }

  plan
}

fn plan_repeat<T: Owned + Copy>(
  graph: Graph<T>,
  cut: Cut,
  unit: PieceId,
  times: Int,
) -> List<Segment> {
  proved require cut.fits(graph) and graph.has(unit)
  proved require identical(graph.expanded(cut.piece), repeated(graph.expanded(unit), times))
  claim is_plan_for(graph, result, cut)

  size = graph.length(unit)
  (from, to) = (cut.from % size, cut.to % size)
  copies = cut.to / size - cut.from.ceil_div(size)
  proof slice_of_repeat(graph.expanded(unit), times, cut.from, cut.to)
  if copies < 0 { return [:edge(Cut { piece: unit, from, to })] }

  var plan = List<Segment>()
  if from > 0 { plan.push(:edge(Cut { piece: unit, from, to: size })) }
  if copies > 0 {
    plan.push(if copies == 1 { :whole(unit) } else { :copies(unit, copies) })
  }

  if to > 0 { plan.push(:edge(Cut { piece: unit, from: 0, to })) }
  plan
}

fn build_plan<T: Owned + Copy>(
  edit graph: Graph<T>,
  plan: [Segment],
  made: Map<Cut, PieceId>,
) -> PieceId {
  proved require are_made(graph, made) and every segment in plan { segment.fits(graph) }
  claim graph.extends(old graph) and graph.has(result)
  claim identical(graph.expanded(result), joined(old graph, plan))

  var parts = List<PieceId>()
  for at, segment in plan {
    invariant graph.extends(old graph) and every part in parts { graph.has(part) }
    invariant identical(graph.joined(parts), joined(old graph, plan[..at]))

    spec before = graph
    part = build_segment(edit graph, segment, made)
    proof flat_map_same(
      parts,
      each_part => before.expanded(each_part),
      parts,
      each_part => graph.expanded(each_part),
    )
    prove identical(segment.list(before), segment.list(old graph))
    parts.push(part)
  }

  if parts is [only] { only } else { graph.concat(parts) else longer_than_its_piece() }
}

fn build_segment<T: Owned + Copy>(
  edit graph: Graph<T>,
  segment: Segment,
  made: Map<Cut, PieceId>,
) -> PieceId {
  proved require are_made(graph, made) and segment.fits(graph)
  claim graph.extends(old graph) and graph.has(result)
  claim identical(graph.expanded(result), segment.list(old graph))

  match segment {
    :whole(piece) => piece
    :copies(unit, times) => graph.repeat(unit, times) else longer_than_its_piece()
    :literal_items(cut) => {
      :literal(items) = graph.nodes[cut.piece.index].shape else never
      graph.literal(copy items[cut.from..cut.to])
    }
    :edge(cut) => made[cut]
    :reversed_edge(cut) => graph.reversal(made[cut])
  }
}

fn longer_than_its_piece() -> never { panic("a slice is never longer than its piece") }

// The claims above are written in terms of these definitions, which are never compiled.

spec fn Cut.fits<T: Owned + Copy>(self, graph: Graph<T>) -> Bool {
  graph.has(@piece) and 0 <= @from < @to <= graph.expanded(@piece).size
}

spec fn Cut.list<T: Owned + Copy>(self, graph: Graph<T>) -> [T] {
  if @fits(graph) { graph.expanded(@piece)[@from..@to] } else { [] }
}

spec fn Segment.fits<T: Owned + Copy>(self, graph: Graph<T>) -> Bool {
  match self {
    :whole(piece) | :copies(piece, _) => graph.has(piece)
    :literal_items(cut) | :edge(cut) | :reversed_edge(cut) => cut.fits(graph)
  }
}

spec fn Segment.list<T: Owned + Copy>(self, graph: Graph<T>) -> [T] {
  match self {
    :whole(piece) => graph.expanded(piece)
    :copies(unit, times) => repeated(graph.expanded(unit), times)
    :literal_items(cut) | :edge(cut) => cut.list(graph)
    :reversed_edge(cut) => cut.list(graph).reversed()
  }
}

spec fn joined<T: Owned + Copy>(graph: Graph<T>, plan: [Segment]) -> [T] {
  plan.flat_map(segment => segment.list(graph))
}

spec fn is_plan_for<T: Owned + Copy>(graph: Graph<T>, plan: [Segment], cut: Cut) -> Bool {
  (every segment in plan { segment.fits(graph) })
    and identical(joined(graph, plan), cut.list(graph))
}

spec fn are_made<T: Owned + Copy>(graph: Graph<T>, made: Map<Cut, PieceId>) -> Bool {
  every cut, piece in made {
    cut.fits(graph) and graph.has(piece) and identical(graph.expanded(piece), cut.list(graph))
  }
}

// Adding pieces doesn't change what a plan stands for.
proof fn plan_is_kept<T: Owned + Copy>(earlier: Graph<T>, later: Graph<T>, plan: [Segment]) {
  require later.extends(earlier), every segment in plan { segment.fits(earlier) }
  claim identical(joined(later, plan), joined(earlier, plan))
}

proof fn parts_ascend(parts: [Part], earlier: Int, later: Int) {
  require 0 <= earlier < later < parts.size, every part in parts { part.start <= part.end }
  require every at in 1..parts.size { parts[at - 1].end == parts[at].start }
  claim parts[earlier].end <= parts[later].start

  if earlier + 1 < later { parts_ascend(parts, earlier, later - 1) }
}
