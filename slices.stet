// Takes a slice by cutting only the pieces that its edges pass through, and reusing all the rest.
import ./edges {
  Place, allowance, allowance_in_part, allowance_in_repeat, below_in_part, first_inside, first_old,
  reuse_is_kept, reuses,
}
import ./graph { Graph, Part, Slot, end_of, part_at, parts_ascend }
import ./lists { repeated, slice_of_repeat }
import ./termination { check_less }

part slice_lemmas

// The positions from..to of a piece.
data Cut { piece: Slot, from: Int, to: Int }

// What a cut is made of. Only the first and last segments of a cut can be cuts themselves, and
// only if an edge of the slice passes through them.
type Segment = whole(Slot) | copies(Slot, Int) | literal_items(Cut) | edge(Cut) | reversed_edge(Cut)

pub fn slice<T: Owned + Copy>(edit graph: Graph<T>, piece: Slot, from: Int, to: Int) -> Slot {
  require graph.has(piece), 0 <= from <= to <= graph.length(piece)
  claim graph.extends(old graph) and graph.has(result)
  claim identical(graph.expanded(result), (old graph).expanded(piece)[from..to])
  claim reuses(graph, result, old graph, piece, from, to)

  spec most = allowance(old graph, piece, from) + allowance(old graph, piece, to)
  claim graph.nodes.size <= (old graph).nodes.size + most
    or (from == to and graph.added(result, old graph))

  if from == 0 and to == graph.length(piece) { return piece }
  if from == to { return graph.literal([]) }

  // Go down the two edges, and list each cut after the one that needs it.
  outermost = Cut { piece, from, to }
  var cuts: List<Cut> = [outermost], plans = List<List<Segment>>()
  while cuts.get(plans.size) is some(cut) {
    invariant plans.size <= cuts.size and every each_cut in cuts { each_cut.fits(graph) }
    invariant every at, plan in plans { is_plan_for(graph, plan, cuts[at]) }
    invariant every at, plan in plans { keeps_sources(graph, plan, cuts[at]) }
    invariant cuts.first() == outermost
    invariant every at, plan in plans {
      every inner in inner_cuts(plan) { cuts[at + 1..].has(inner) }
    }

    invariant plans.sum(new_pieces) + allowance_for(graph, cuts[plans.size..]) <= most
    invariant plans.size + allowance_for(graph, cuts[plans.size..]) <= most
    decreases most_cuts(graph) - plans.size

    check_less(plans.size, most_cuts(graph))
    plan = plan_cut(graph, cut)
    spec listed = cuts
    for at, segment in plan {
      invariant cuts == listed + inner_cuts(plan[..at])

      if segment is :edge(inner) | :reversed_edge(inner) { cuts.push(inner) }
    }

    prove cuts[plans.size + 1..] == listed[plans.size + 1..] + inner_cuts(plan)
    prove listed[plans.size..] == [cut] + listed[plans.size + 1..]
    prove allowance_for(graph, cuts[plans.size + 1..]) + max(new_pieces(plan), 1)
      <= allowance_for(graph, listed[plans.size..])
    plans.push(plan)
  }

  // Come back up, and build a piece for each cut.
  var made = Map<Cut, Slot>()
  for at, cut in reverse cuts {
    invariant graph.extends(old graph) and are_made(graph, made)
    invariant graph.nodes.size == (old graph).nodes.size + plans[at..].sum(new_pieces)
    invariant all_reuse(graph, made, old graph)
    invariant every done in cuts[at..] { made.has(done) }

    proof plan_is_kept(old graph, graph, plans[at])
    spec before = graph
    built = build_plan(edit graph, plans[at], made)
    proof {
      all_reuse_is_kept(before, graph, made, old graph)
      plan_reuses(graph, built, plans[at], cut, made, old graph)
    }

    made[cut] = built
  }

  made[outermost]
}

// Each cut uses up some of a slice's allowance, which is at most two for each piece on each edge.
fn most_cuts<T: Owned + Copy>(graph: Graph<T>) -> Int { 4 * graph.nodes.size }

// Two reversals with nothing to build between them cancel out, so the plan leaves out both.
fn plan_cut<T: Owned + Copy>(graph: Graph<T>, cut: Cut) -> List<Segment> {
  proved require cut.fits(graph)
  claim is_plan_for(graph, result, cut)
  claim keeps_to_edges(graph, result, cut)
  claim keeps_sources(graph, result, cut)

  plan = plan_one_level(graph, cut)
  [:reversed_edge(first)] = plan else return plan

  var mirrored = first, levels = 0
  loop {
    invariant mirrored.fits(graph) and is_plan_for(graph, [:reversed_edge(mirrored)], cut)
    invariant levels >= 0
      and levels + allowance_for(graph, [mirrored]) < allowance_for(graph, [cut])
    invariant Segment.reversed_edge(mirrored).keeps_sources(graph, cut, 0)
    decreases most_cuts(graph) - levels

    check_less(levels, most_cuts(graph))
    levels += 1
    match plan_one_level(graph, mirrored) {
      [:edge(inner)] => {
        prove allowance_for(graph, [inner]) < allowance_for(graph, [mirrored])
        mirrored = inner
      }
      [:reversed_edge(inner)] => return [:edge(inner)]
      else => return [:reversed_edge(mirrored)]
    }
  }
}

fn plan_one_level<T: Owned + Copy>(graph: Graph<T>, cut: Cut) -> List<Segment> {
  proved require cut.fits(graph)
  claim is_plan_for(graph, result, cut)
  claim keeps_to_edges(graph, result, cut)
  claim keeps_sources(graph, result, cut)

  match graph.nodes[cut.piece.index].shape {
    :literal(_) => [:literal_items(cut)]
    :concat(parts) => plan_concat(graph, cut, parts)
    :repeat(unit, times) => plan_repeat(graph, cut, unit, times)
    :reversal(original) => {
      size = graph.length(original)
      [:reversed_edge(Cut { piece: original, from: size - cut.to, to: size - cut.from })]
    }
  }
}

fn plan_concat<T: Owned + Copy>(graph: Graph<T>, cut: Cut, parts: [Part]) -> List<Segment> {
  spec list = graph.expanded(cut.piece)
  proved require cut.fits(graph) and graph.has_parts(cut.piece, parts)
  claim is_plan_for(graph, result, cut)
  claim keeps_to_edges(graph, result, cut)
  claim keeps_sources(graph, result, cut)

  (first, last) = (part_at(parts, cut.from), part_at(parts, cut.to - 1))
  prove first < parts.size and parts[first].start <= cut.from < parts[first].end
  prove last < parts.size and parts[last].start < cut.to <= parts[last].end

  spec left = allowance(graph, parts[first].piece, cut.from - parts[first].start)
  spec right = allowance(graph, parts[last].piece, cut.to - parts[last].start)

  // The left edge goes on into the first part, and the right edge into the last.
  proof {
    allowance_in_part(graph, cut.piece, parts, first, cut.from)
    allowance_in_part(graph, cut.piece, parts, last, cut.to)
  }

  var plan = List<Segment>()
  for at in first..last + 1 {
    // Each item so far comes from the first piece on its path that's wholly inside the cut.
    invariant keeps_sources(graph, plan, cut)
    invariant plan.count(segment => segment.is_new()) == 0
    invariant allowance_for(graph, inner_cuts(plan))
      <= (if at > first { left } else { 0 }) + if at > last { right } else { 0 }
    invariant identical(
      joined(graph, plan),
      list[cut.from..max(cut.from, min(cut.to, end_of(parts, at)))],
    )

    part = parts[at]
    (from, to) = (max(cut.from, part.start), min(cut.to, part.end))
    segment: Segment = if from == part.start and to == part.end {
      :whole(part.piece)
    } else {
      :edge(Cut { piece: part.piece, from: from - part.start, to: to - part.start })
    }

    prove from <= to by {
      if first < at { parts_ascend(parts, first, at) }
      if at < last { parts_ascend(parts, at, last) }
    }

    prove identical(segment.list(graph), list[from..to])
    proof {
      part_keeps_sources(graph, cut, parts, at, segment)
      sources_grow(graph, plan, segment, cut)
    }

    plan.push(segment)
  }

  plan
}

fn plan_repeat<T: Owned + Copy>(
  graph: Graph<T>,
  cut: Cut,
  unit: Slot,
  times: Int,
) -> List<Segment> {
  proved require cut.fits(graph) and graph.recipe(cut.piece) == :repeat(unit, times)
  claim is_plan_for(graph, result, cut)
  claim keeps_to_edges(graph, result, cut)
  claim keeps_sources(graph, result, cut)

  size = graph.length(unit)
  (from, to) = (cut.from % size, cut.to % size)
  copies = cut.to / size - cut.from.ceil_div(size)
  proof {
    slice_of_repeat(graph.expanded(unit), times, cut.from, cut.to)
    allowance_in_repeat(graph, cut.piece, unit, times, cut.from)
    allowance_in_repeat(graph, cut.piece, unit, times, cut.to)
  }

  if copies < 0 {
    proof edge_keeps_sources(graph, cut, times, cut.from - from, Cut { piece: unit, from, to })
    return [:edge(Cut { piece: unit, from, to })]
  }

  // Where the whole copies start.
  spec start = if from > 0 { cut.from - from + size } else { cut.from }
  prove start % size == 0 and start + size * copies + to == cut.to

  var plan = List<Segment>()
  if from > 0 {
    first = Cut { piece: unit, from, to: size }
    proof edge_keeps_sources(graph, cut, times, cut.from - from, first)
    plan.push(:edge(first))
  }

  prove keeps_sources(graph, plan, cut) and joined(graph, plan).size == start - cut.from
  if copies > 0 {
    middle: Segment = if copies == 1 { :whole(unit) } else { :copies(unit, copies) }
    proof {
      copies_keep_sources(graph, cut, unit, times, start, copies)
      sources_grow(graph, plan, middle, cut)
    }

    plan.push(middle)
  }

  prove keeps_sources(graph, plan, cut) and joined(graph, plan).size == cut.to - to - cut.from
  if to > 0 {
    last = Cut { piece: unit, from: 0, to }
    proof {
      edge_keeps_sources(graph, cut, times, cut.to - to, last)
      sources_grow(graph, plan, :edge(last), cut)
    }

    plan.push(:edge(last))
  }

  plan
}

fn build_plan<T: Owned + Copy>(
  edit graph: Graph<T>,
  plan: [Segment],
  made: Map<Cut, Slot>,
) -> Slot {
  proved require are_made(graph, made) and every segment in plan { segment.fits(graph) }
  proved require joined(graph, plan).size <= Int.max_value()
  proved require every inner in inner_cuts(plan) { made.has(inner) }
  claim graph.extends(old graph) and graph.has(result)
  claim identical(graph.expanded(result), joined(old graph, plan))
  claim graph.nodes.size == (old graph).nodes.size + new_pieces(plan)
  claim is_built(graph, result, plan, made, (old graph).nodes.size)

  var parts = List<Slot>()
  for at, segment in plan {
    invariant graph.extends(old graph) and every part in parts { graph.has(part) }
    invariant identical(graph.joined(parts), joined(old graph, plan[..at]))
    invariant parts.size == at
    invariant every n, part in parts { plan[n].is_built(graph, part, made, (old graph).nodes.size) }
    invariant graph.nodes.size
      == (old graph).nodes.size + plan[..at].count(each_one => each_one.is_new())

    spec before = graph
    part = build_segment(edit graph, segment, made)
    proof flat_map_same(
      parts,
      each_part => before.expanded(each_part),
      parts,
      each_part => graph.expanded(each_part),
    )
    prove identical(segment.list(before), segment.list(old graph))
    parts.push(part)
  }

  if parts is [only] { only } else { graph.concat(parts) else never }
}

fn build_segment<T: Owned + Copy>(
  edit graph: Graph<T>,
  segment: Segment,
  made: Map<Cut, Slot>,
) -> Slot {
  proved require are_made(graph, made) and segment.fits(graph)
  proved require if segment is :edge(inner) | :reversed_edge(inner) { made.has(inner) }
  claim graph.extends(old graph) and graph.has(result)
  claim identical(graph.expanded(result), segment.list(old graph))
  claim graph.nodes.size == (old graph).nodes.size + Int(segment.is_new())
  claim segment.is_built(graph, result, made, (old graph).nodes.size)

  match segment {
    :whole(piece) => piece
    :copies(unit, times) => graph.repeat(unit, times) else never
    :literal_items(cut) => {
      :literal(items) = graph.nodes[cut.piece.index].shape else never
      graph.literal(copy items[cut.from..cut.to])
    }
    :edge(cut) => made[cut]
    :reversed_edge(cut) => graph.reversal(made[cut])
  }
}
