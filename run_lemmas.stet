// The definitions and lemmas for the claims in runs.stet. None of this is compiled.
part of runs

// Whether a run gives the right position for each of its matches of a list.
spec fn Run.is_right<T: Owned + Copy + Equal>(self, tally: Tally<T>, list: [T]) -> Bool {
  pattern = tally.pattern
  0 <= @first <= @end <= occurrences(list, pattern) and match @source {
    :listed(listed) => 0 <= @offset <= list.size
      and listed.size == @end - @first
      and every at, position in listed {
        position_of(list, pattern, @first + at) == @offset + position
      }
    :inside(view) => tally.covers(view)
      and @end - @first == occurrences(list_of(tally.graph, view), pattern)
      and has_matches_of(list, pattern, list_of(tally.graph, view), @first, @offset)
    :earlier(back) => 0 < back <= @first and every n in @first..@end {
      position_of(list, pattern, n) == @offset + position_of(list, pattern, n - back)
    }
  }
}

// How many of the matches before a run's have to have been found.
spec fn Run.needs(self) -> Int {
  if @source is :earlier(back) { back } else { 0 }
}

// This falls each time that a run is split.
spec fn Run.height(self) -> Int {
  if @source is :inside(view) { view.piece.index + 1 } else { 0 }
}

spec fn Run.is_part_of<T: Owned + Copy + Equal>(self, tally: Tally<T>, view: View) -> Bool {
  @is_right(tally, list_of(tally.graph, view)) and @height() <= view.piece.index
}

spec fn are_uses<T: Owned + Copy + Equal>(tally: Tally<T>, uses: Map<View, Use>) -> Bool {
  list = tally.graph.expanded(tally.whole.piece)
  every view, use in uses {
    has_matches_of(list, tally.pattern, list_of(tally.graph, view), use.first, use.offset)
  }
}

// Whether a view has matches with all these numbers, of which there's at least one.
spec fn has_numbers<T: Owned + Copy + Equal>(
  tally: Tally<T>,
  view: View,
  from: Int,
  to: Int,
) -> Bool {
  tally.covers(view) and 0 <= from < to <= occurrences(list_of(tally.graph, view), tally.pattern)
}

// Whether a view has the matches of a stretch of its piece, given where the piece itself has them.
spec fn has_stretch<T: Owned + Copy + Equal>(
  tally: Tally<T>,
  view: View,
  stretch: [T],
  first: Int,
  start: Int,
) -> Bool {
  list = list_of(tally.graph, view)
  count = occurrences(stretch, tally.pattern_for(view))
  occurrences(view.reading(stretch), tally.pattern) == count
    and has_matches_of(
      list,
      tally.pattern,
      view.reading(stretch),
      if view.is_backward { occurrences(list, tally.pattern) - first - count } else { first },
      if view.is_backward { list.size - start - stretch.size } else { start },
    )
}

proof fn matches_of_part<T: Owned + Copy + Equal>(
  tally: Tally<T>,
  view: View,
  parts: [Part],
  at: Int,
) {
  require tally.covers(view), tally.graph.has_parts(view.piece, parts)
  require 0 <= at < parts.size, parts[at].start < parts[at].end

  spec pattern = tally.pattern_for(view)
  spec built = tally.graph.expanded(view.piece)
  spec part = parts[at]
  spec items = tally.graph.expanded(part.piece)
  spec tail = last_of(built[..part.start], pattern.size - 1)
  spec join = tail + first_of(items, pattern.size - 1)
  spec before = occurrences(built[..part.start], pattern)
  spec first = before + occurrences(join, pattern)
  claim tally.covers(view.of(part.piece)) and tally.has_ends(view.of(part.piece))
  claim identical(built[..part.end], built[..part.start] + items)
  claim has_stretch(tally, view, join, before, part.start - tail.size)
  claim has_stretch(tally, view, items, first, part.start)
  claim occurrences(built[..part.end], pattern) == first + occurrences(items, pattern)

  inner_is_covered(tally, view, view.of(part.piece))
  prove identical(built[..part.end], built[..part.start] + items)
  occurrences_join(built[..part.start], items, pattern)
  positions_join(built[..part.start], items, pattern)
  positions_in_prefix(built, pattern, part.end)
  if view.is_backward {
    occurrences_reversed(built, tally.pattern)
    matches_are_mirrored(built, tally.pattern, join, before, part.start - tail.size)
    matches_are_mirrored(built, tally.pattern, items, first, part.start)
  }
}

// The items around the join after a repeat's first copy.
spec fn first_join<T: Owned>(unit: [T], times: Int, pattern: [T]) -> [T] {
  last_of(unit, pattern.size - 1) + first_of(repeated(unit, times - 1), pattern.size - 1)
}

// How many matches start in a repeat's first copy.
spec fn period_of<T: Owned + Equal>(unit: [T], times: Int, pattern: [T]) -> Int {
  occurrences(unit, pattern) + occurrences(first_join(unit, times, pattern), pattern)
}

// A repeat without its first copy is the same as without its last, so each later match is one copy
// on from an earlier one.
proof fn matches_recur<T: Owned + Equal>(unit: [T], times: Int, pattern: [T]) {
  require pattern.size > 0, times > 0, unit.size > 0

  spec list = repeated(unit, times)
  spec period = period_of(unit, times, pattern)
  spec join_start = unit.size - last_of(unit, pattern.size - 1).size
  claim has_matches_of(list, pattern, unit, 0, 0)
  claim has_matches_of(
    list,
    pattern,
    first_join(unit, times, pattern),
    occurrences(unit, pattern),
    join_start,
  )
  claim every n in period..occurrences(list, pattern) {
    position_of(list, pattern, n) == unit.size + position_of(list, pattern, n - period)
  }

  claim period > 0 or occurrences(list, pattern) == 0

  rest = repeated(unit, times - 1)
  repeats_add(unit, 1, times - 1)
  prove identical(list, unit + rest)
  positions_join(unit, rest, pattern)
  occurrences_join(unit, rest, pattern)
  prove has_matches_of(list, pattern, rest, 0, 0) by { positions_join(rest, unit, pattern) }
  prove if period == 0 and occurrences(list, pattern) > 0 {
    position_of(list, pattern, 0) == unit.size + position_of(rest, pattern, 0)
  }
}

proof fn matches_in_copy<T: Owned + Equal>(unit: [T], times: Int, pattern: [T], copies: Int) {
  require pattern.size > 0, times > 0, unit.size > 0, copies >= 0

  spec list = repeated(unit, times)
  spec first = copies * period_of(unit, times, pattern)
  claim every n in first..occurrences(list, pattern) {
    position_of(list, pattern, n) == copies * unit.size + position_of(list, pattern, n - first)
  }

  if copies > 0 {
    matches_in_copy(unit, times, pattern, copies - 1)
    matches_recur(unit, times, pattern)
  }
}

// A copy in which any match starts has its unit's matches, and then those of the first join
// for as long as there are any.
proof fn copy_with_match<T: Owned + Equal>(unit: [T], times: Int, pattern: [T], copies: Int) {
  require pattern.size > 0, times > 0, unit.size > 0, copies >= 0
  require copies * period_of(unit, times, pattern) < occurrences(repeated(unit, times), pattern)

  spec list = repeated(unit, times)
  spec period = period_of(unit, times, pattern)
  spec first = copies * period
  spec once = occurrences(unit, pattern)
  spec join_start = copies * unit.size + unit.size - last_of(unit, pattern.size - 1).size
  claim has_matches_of(list, pattern, unit, first, copies * unit.size)
  claim every n in first + once..min(first + period, occurrences(list, pattern)) {
    position_of(list, pattern, n)
      == join_start + position_of(first_join(unit, times, pattern), pattern, n - first - once)
  }

  matches_recur(unit, times, pattern)
  matches_in_copy(unit, times, pattern, copies)
  prove copies * unit.size <= position_of(list, pattern, first) < times * unit.size
  prove copies < times
  prove copies * unit.size + unit.size <= list.size
  if once > 0 and copies > 0 {
    prove identical(
      first_of(repeated(unit, times - 1), pattern.size - 1),
      first_of(unit, pattern.size - 1),
    ) by {
      repeats_add(unit, 1, times - 2)
    }

    occurrences_of_repeat(unit, 1, times, pattern)
  }
}

proof fn move_is_right<T: Owned + Copy + Equal>(
  tally: Tally<T>,
  list: [T],
  inner: [T],
  first: Int,
  offset: Int,
  run: Run,
  moved: Run,
) {
  require has_matches_of(list, tally.pattern, inner, first, offset), run.is_right(tally, inner)
  require moved.first == run.first + first, moved.end == run.end + first, moved.source == run.source
  require moved.offset == run.offset + if run.source is :earlier(_) { 0 } else { offset }
  claim moved.is_right(tally, list)
}
