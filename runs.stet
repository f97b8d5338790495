// Finds matches by their numbers. A view's matches fall into runs, each of which is either inside
// one inner view or across one join, and a Tally says how many each has without looking inside it.
//
// Match numbers and positions here are as read, so in a backward view they start from the far end
// of its piece. Those whose names begin with `built` start from the piece's own start instead.
//
// Items always stay as built. A search may only take a few times as long as a count, and joining
// parts or comparing items can be far slower in one order than in the other. A count does each in
// the order that the piece was built in, so a search has to as well, even in a backward view.
import ./counts { Tally, inner_is_covered, scan }
import ./ends { Ends }
import ./graph { Part, Slot, end_of }
import ./lists {
  Expansion, first_of, last_of, occurrences, occurrences_join, occurrences_of_repeat,
  occurrences_reversed, repeated, repeats_add, reversed_repeat,
}
import ./matches {
  has_matches_of, is_match_at, match_is_mirrored, matches_are_mirrored, matches_before,
  one_position_more, position_of, positions_in_prefix, positions_join,
}
import ./termination { check_less }
import ./views { View, list_of }

part run_lemmas

// The matches numbered first..end. Their positions are their source's, moved along by `offset`.
data Run { first: Int, end: Int, offset: Int = 0, source: Source }

type Source =
  | listed(List<Int>)
  // All of a view's matches.
  | inside(View)
  // The matches whose numbers are lower by this much, which have already been found.
  | earlier(Int)

// Where a view was used: the number of its first match there, and the position of its first item.
data Use { first: Int, offset: Int }

// Returns the positions of the whole piece's matches numbered from..to.
internal fn positions<T: Owned + Copy + Equal>(tally: Tally<T>, from: Int, to: Int) -> List<Int> {
  spec list = tally.graph.expanded(tally.whole.piece)
  proved require tally.is_complete() and 0 <= from <= to <= occurrences(list, tally.pattern)
  claim result.size == to - from
  claim every at, position in result { position == position_of(list, tally.pattern, from + at) }

  whole = Run { first: 0, end: tally.count(tally.whole), source: :inside(tally.whole) }

  // A run is followed by those that it was split into, last first, so the next match is at the end.
  var runs: List<Run> = [whole], uses = Map<View, Use>(), found = List<Int>()
  for number in from..to {
    invariant found.size == number - from
    invariant every at, position in found {
      position == position_of(list, tally.pattern, from + at)
    }

    invariant runs.size > 0 and runs[0].first == 0 and runs[0].end >= to
    invariant every run in runs { run.is_right(tally, list) and run.needs() <= found.size }
    invariant are_uses(tally, uses)

    while not runs[runs.size - 1].has(number) {
      invariant runs.size > 0 and runs[0].first == 0 and runs[0].end >= to
      invariant every run in runs { run.is_right(tally, list) and run.needs() <= found.size }
      decreases runs.size

      _ = runs.pop()
    }

    var outer_index = tally.graph.nodes.size
    while runs[runs.size - 1].source is :inside(view) {
      invariant runs.size > 0 and runs[0].first == 0 and runs[0].end >= to
      invariant every run in runs { run.is_right(tally, list) and run.needs() <= found.size }
      invariant runs[runs.size - 1].has(number) and are_uses(tally, uses)
      invariant runs[runs.size - 1].height() <= outer_index
      decreases outer_index

      check_less(view.piece.index, outer_index)
      outer_index = view.piece.index
      var inner = look_inside(tally, runs[runs.size - 1], view, edit uses, number, to, found.size)
      inner.reverse()
      runs.append(inner)
    }

    run = runs[runs.size - 1]
    unmoved = match run.source {
      :listed(listed) => listed[number - run.first]
      :earlier(back) => found[found.size - back]
      :inside(_) => never
    }

    prove run.offset + unmoved == position_of(list, tally.pattern, number)
    found.push(run.offset + unmoved)
  }

  found
}

fn Run.has(self, number: Int) -> Bool { @first <= number < @end }

// Splits a run of the whole piece. If its view's matches were already found elsewhere, they're only
// moved along, so a view is searched once where the list starts and once more at most.
fn look_inside<T: Owned + Copy + Equal>(
  tally: Tally<T>,
  run: Run,
  view: View,
  edit uses: Map<View, Use>,
  from: Int,
  to: Int,
  known: Int,
) -> List<Run> {
  spec list = tally.graph.expanded(tally.whole.piece)
  proved require run.source == :inside(view) and run.is_right(tally, list) and are_uses(tally, uses)
  proved require run.has(from) and from < to and known >= 0
  claim result.size > 0 and result[0].has(from) and are_uses(tally, uses)
  claim every inner in result {
    inner.is_right(tally, list) and inner.needs() <= known and inner.height() < run.height()
  }

  Run { first, end, offset, .. } = run
  if uses.get(view) is some(use) and 0 < first - use.first <= known {
    return [Run { first, end, offset: offset - use.offset, source: :earlier(first - use.first) }]
  }

  if end < to { uses[view] = Use { first, offset } }
  var runs = split(tally, view, from - first, min(to, end) - first, known)
  spec unmoved = runs
  for at in 0..runs.size {
    invariant runs.size == unmoved.size
    invariant every n in at..runs.size { identical(runs[n], unmoved[n]) }
    invariant every n in 0..at {
      runs[n].is_right(tally, list) and runs[n].needs() <= known and runs[n].height() < run.height()
    }

    invariant at == 0 or runs[0].has(from)

    runs[at].move(first, offset)
    proof move_is_right(
      tally,
      list,
      list_of(tally.graph, view),
      first,
      offset,
      unmoved[at],
      runs[at],
    )
  }

  runs
}

// Turns a run of an inner view into one of the whole piece.
fn Run.move(edit self, first: Int, offset: Int) {
  proved require first >= 0 and 0 <= @first <= @end <= Int.max_value() - first
  proved require @source is :earlier(_) or 0 <= @offset + offset <= Int.max_value()

  @first += first
  @end += first
  if @source is not :earlier(_) { @offset += offset }
}

// Returns runs of a view's matches in order, starting with the one that has number `from`. None is
// wholly past `to`, but they may stop short of it. The `known` matches before `from` are found.
fn split<T: Owned + Copy + Equal>(
  tally: Tally<T>,
  view: View,
  from: Int,
  to: Int,
  known: Int,
) -> List<Run> {
  proved require has_numbers(tally, view, from, to) and known >= 0
  claim result.size > 0 and result[0].has(from)
  claim every run in result { run.is_part_of(tally, view) and run.needs() <= known }

  match tally.graph.nodes[view.piece.index].shape {
    :literal(items) => {
      listed = scan_for(tally, view, items, from, to)
      [Run { first: from, end: to, source: :listed(listed) }]
    }
    :concat(parts) => split_concat(tally, view, parts, from, to)
    :repeat(unit, times) => [run_in_repeat(tally, view, unit, times, from, to, known)]
    :reversal(original) => {
      inner = view.of(original).reversed()
      proof inner_is_covered(tally, view, inner)
      prove identical(list_of(tally.graph, view), list_of(tally.graph, inner))
      [Run { first: 0, end: tally.count(view), source: :inside(inner) }]
    }
  }
}

// Goes through the parts as built, and has `view.range` renumber each wanted run as it's read.
fn split_concat<T: Owned + Copy + Equal>(
  tally: Tally<T>,
  view: View,
  parts: [Part],
  from: Int,
  to: Int,
) -> List<Run> {
  proved require has_numbers(tally, view, from, to) and tally.graph.has_parts(view.piece, parts)
  claim result.size > 0 and result[0].has(from)
  claim every run in result { run.is_part_of(tally, view) and run.needs() == 0 }

  pattern = tally.pattern_for(view)
  (total, length) = (tally.count(view), tally.graph.length(view.piece))
  (built_from, built_to) = view.range(from, to, total)

  // `built_count` is how many matches the parts so far have.
  var runs = List<Run>(), built_count = 0, so_far = Ends<T> {}
  for at, part in parts {
    spec done = tally.graph.expanded(view.piece)[..end_of(parts, at)]

    invariant built_count == occurrences(done, pattern) and so_far.describe(done, pattern.size - 1)
    invariant every run in runs { run.is_part_of(tally, view) and run.needs() == 0 }
    invariant (runs.size > 0) == (built_count > built_from)
    invariant runs.size == 0
      or if view.is_backward {
        runs[runs.size - 1].has(max(from, total - built_count))
      } else {
        runs[0].has(from)
      }

    if built_count >= built_to { break }
    if part.start == part.end { continue }

    inner = view.of(part.piece)
    proof matches_of_part(tally, view, parts, at)
    ends = tally.ends(View { piece: part.piece })
    join = copy so_far.tail + ends.head

    // As built, the matches across the join come first, and then those inside the part.
    built_inside = built_count + scan(join, pattern)
    built_end = built_inside + tally.count(inner)

    if max(built_count, built_from) < min(built_inside, built_to) {
      (first, end) = view.range(built_count, built_inside, total)
      built_offset = part.start - so_far.tail.size
      offset = view.range(built_offset, built_offset + join.size, length).0
      listed = scan_for(tally, view, join, max(first, from) - first, min(end, to) - first)
      runs.push(Run { first: max(first, from), end: min(end, to), offset, source: :listed(listed) })
    }

    if max(built_inside, built_from) < min(built_end, built_to) {
      (first, end) = view.range(built_inside, built_end, total)
      offset = view.range(part.start, part.end, length).0
      runs.push(Run { first, end, offset, source: :inside(inner) })
    }

    so_far.append(ends, pattern.size - 1)
    built_count = built_end
  }

  // A backward view comes to the last part's runs first.
  if view.is_backward { runs.reverse() }
  runs
}

// Returns the run that has match number `from`.
fn run_in_repeat<T: Owned + Copy + Equal>(
  tally: Tally<T>,
  view: View,
  unit: Slot,
  times: Int,
  from: Int,
  to: Int,
  known: Int,
) -> Run {
  proved require has_numbers(tally, view, from, to) and known >= 0
  proved require tally.graph.recipe(view.piece) == :repeat(unit, times)
  claim result.has(from) and result.is_part_of(tally, view) and result.needs() <= known

  inner = view.of(unit)
  spec items = list_of(tally.graph, inner)
  prove identical(list_of(tally.graph, view), repeated(items, times)) by {
    reversed_repeat(tally.graph.expanded(unit), times)
  }

  prove times > 0 and items.size > 0
  proof {
    inner_is_covered(tally, view, inner)
    matches_recur(items, times, tally.pattern)
  }

  // The same matches start in each copy, until they run off the end of the last.
  once = tally.count(inner)
  join = join_after_first_copy(tally, inner, times)
  per_copy = once + scan(join, tally.pattern_for(view))
  proof occurrences_reversed(join, tally.pattern)
  prove per_copy == period_of(items, times, tally.pattern) and per_copy > 0
  if per_copy <= min(from, known) {
    return Run {
      first: from,
      end: to,
      offset: tally.graph.length(unit),
      source: :earlier(per_copy),
    }
  }

  copies = from / per_copy
  first = copies * per_copy
  prove first <= from < first + per_copy
  proof copy_with_match(items, times, tally.pattern, copies)
  offset = copies * tally.graph.length(unit)
  if from - first < once {
    return Run { first, end: first + once, offset, source: :inside(inner) }
  }

  end = first + min(per_copy, to - first)
  listed = scan_for(tally, view, join, from - first - once, end - first - once)
  join_start = offset + max(tally.graph.length(unit) - (tally.pattern.size - 1), 0)
  Run { first: from, end, offset: join_start, source: :listed(listed) }
}

// Returns the items around the join that follows the first copy to be read, as built.
fn join_after_first_copy<T: Owned + Copy + Equal>(
  tally: Tally<T>,
  unit: View,
  times: Int,
) -> List<T> {
  proved require tally.has_ends(unit) and times > 0

  spec items = list_of(tally.graph, unit)
  claim identical(unit.reading(result), first_join(items, times, tally.pattern))

  // A join has one copy before it and all the rest after, so it has to be put together as read.
  ends = tally.ends(unit)
  expansion: ProofOnly<Expansion<T>> = proof_only(Expansion { items })
  var join = ends.tail + ends.repeat(times - 1, tally.pattern.size - 1, expansion).head

  // But it's scanned as built, or each comparison could go much further than the count's did.
  if unit.is_backward { join.reverse() }
  join
}

// Returns the positions of the matches numbered from..to among some items of a view's piece.
fn scan_for<T: Owned + Copy + Equal>(
  tally: Tally<T>,
  view: View,
  items: [T],
  from: Int,
  to: Int,
) -> List<Int> {
  spec list = view.reading(items)
  proved require 0 <= from <= to <= occurrences(list, tally.pattern)
  claim result.size == to - from
  claim every at, position in result { position == position_of(list, tally.pattern, from + at) }

  pattern = tally.pattern_for(view)
  last = items.size - pattern.size
  var found = List<Int>(), number = 0
  for position in 0..last + 1 {
    invariant number == matches_before(list, tally.pattern, position) and number <= to
    invariant found.size == max(number - from, 0)
    invariant every at, earlier in found { earlier == position_of(list, tally.pattern, from + at) }

    if number == to { break }
    built_position = if view.is_backward { last - position } else { position }
    proof one_position_more(list, tally.pattern, position)
    proof if view.is_backward { match_is_mirrored(items, tally.pattern, position) }
    prove is_match_at(list, tally.pattern, position) == is_match_at(items, pattern, built_position)
    if items[built_position..built_position + pattern.size] == pattern {
      if number >= from { found.push(position) }
      number += 1
    }
  }

  found
}
