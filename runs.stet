// Finds matches by their numbers. A view's matches fall into runs, each of which is either inside
// one inner view or across one join, and a Tally says how many each has without looking inside it.
import ./counts { Tally, scan }
import ./ends { Ends }
import ./graph { Part, PieceId }
import ./lists { Expansion }
import ./views { View, list_of }

// The matches numbered first..end. Their positions are their source's, moved along by `offset`.
data Run { first: Int, end: Int, offset: Int = 0, source: Source }

type Source =
  | listed(List<Int>)
  // All of a view's matches.
  | inside(View)
  // The matches whose numbers are lower by this much, which have already been found.
  | earlier(Int)

// Where a view was used: the number of its first match there, and the position of its first item.
data Use { first: Int, offset: Int }

// Returns the positions of the whole piece's matches numbered from..to.
internal fn positions<T: Owned + Copy + Equal>(tally: Tally<T>, from: Int, to: Int) -> List<Int> {
  whole = Run { first: 0, end: tally.count(tally.whole), source: :inside(tally.whole) }

  // A run is followed by those that it was split into, last first, so the next match is at the end.
  var runs: List<Run> = [whole], uses = Map<View, Use>(), found = List<Int>()
  for number in from..to {
    while not runs[runs.size - 1].has(number) { _ = runs.pop() }
    while runs[runs.size - 1].source is :inside(view) {
      var inner = look_inside(tally, runs[runs.size - 1], view, edit uses, number, to, found.size)
      inner.reverse()
      runs.append(inner)
    }

    found.push(runs[runs.size - 1].position(number, found))
  }

  found
}

fn Run.has(self, number: Int) -> Bool { @first <= number < @end }

// Returns a match's position, given those of the matches just before it.
fn Run.position(self, number: Int, found: [Int]) -> Int {
  @offset + match @source {
    :listed(listed) => listed[number - @first]
    :earlier(back) => found[found.size - back]
    :inside(_) => never
  }
}

// Splits a run of the whole piece. If its view's matches were already found elsewhere, they're only
// moved along, so a view is searched once where the list starts and once more at most.
fn look_inside<T: Owned + Copy + Equal>(
  tally: Tally<T>,
  run: Run,
  view: View,
  edit uses: Map<View, Use>,
  from: Int,
  to: Int,
  known: Int,
) -> List<Run> {
  Run { first, end, offset, .. } = run
  if uses.get(view) is some(use) and 0 < first - use.first <= known {
    return [Run { first, end, offset: offset - use.offset, source: :earlier(first - use.first) }]
  }

  if end < to { uses[view] = Use { first, offset } }
  var runs = split(tally, view, from - first, min(to, end) - first, known)
  for edit inner in runs { inner.move(first, offset) }
  runs
}

// Turns a run of an inner view into one of the whole piece.
fn Run.move(edit self, first: Int, offset: Int) {
  @first += first
  @end += first
  if @source is not :earlier(_) { @offset += offset }
}

// Returns runs of a view's matches in order, starting with the one that has number `from`. None is
// wholly past `to`, but they may stop short of it. The `known` matches before `from` are found.
fn split<T: Owned + Copy + Equal>(
  tally: Tally<T>,
  view: View,
  from: Int,
  to: Int,
  known: Int,
) -> List<Run> {
  match tally.graph.nodes[view.piece.index].shape {
    :literal(items) => {
      listed = scan_for(items, tally.pattern_for(view), from, to, view.is_backward)
      [Run { first: from, end: to, source: :listed(listed) }]
    }
    :concat(parts) => split_concat(tally, view, parts, from, to)
    :repeat(unit, times) => [run_in_repeat(tally, view, unit, times, from, to, known)]
    :reversal(original) => [
      Run { first: 0, end: tally.count(view), source: :inside(view.of(original).reversed()) },
    ]
  }
}

fn split_concat<T: Owned + Copy + Equal>(
  tally: Tally<T>,
  view: View,
  parts: [Part],
  from: Int,
  to: Int,
) -> List<Run> {
  var runs = List<Run>(), number = 0, offset = 0, so_far = Ends<T> {}
  for at in 0..parts.size {
    if number >= to { break }
    part = parts[view.index(at, parts.size)]
    if part.start == part.end { continue }

    inner = view.of(part.piece)
    ends = tally.ends(inner)
    join = copy so_far.tail + ends.head
    first = number + scan(join, tally.pattern)
    end = first + tally.count(inner)

    (low, high) = (max(number, from), min(first, to))
    if low < high {
      listed = scan_for(join, tally.pattern, low - number, high - number)
      runs.push(Run {
        first: low,
        end: high,
        offset: offset - so_far.tail.size,
        source: :listed(listed),
      })
    }

    if max(first, from) < min(end, to) {
      runs.push(Run { first, end, offset, source: :inside(inner) })
    }

    so_far.append(ends, tally.pattern.size - 1)
    offset += part.end - part.start
    number = end
  }

  runs
}

// Returns the run that has match number `from`.
fn run_in_repeat<T: Owned + Copy + Equal>(
  tally: Tally<T>,
  view: View,
  unit: PieceId,
  times: Int,
  from: Int,
  to: Int,
  known: Int,
) -> Run {
  inner = view.of(unit)
  ends = tally.ends(inner)
  expansion: ProofOnly<Expansion<T>> = proof_only(Expansion { items: list_of(tally.graph, inner) })
  join = ends.tail + ends.repeat(times - 1, tally.pattern.size - 1, expansion).head

  // The same matches start in each copy, until they run off the end of the last.
  once = tally.count(inner)
  per_copy = once + scan(join, tally.pattern)
  if per_copy <= min(from, known) {
    return Run {
      first: from,
      end: to,
      offset: tally.graph.length(unit),
      source: :earlier(per_copy),
    }
  }

  first = from - from % per_copy
  offset = from / per_copy * tally.graph.length(unit)
  if from - first < once {
    return Run { first, end: first + once, offset, source: :inside(inner) }
  }

  end = first + min(per_copy, to - first)
  listed = scan_for(join, tally.pattern, from - first - once, end - first - once)
  join_start = offset + (tally.graph.length(unit) - ends.tail.size)
  Run { first: from, end, offset: join_start, source: :listed(listed) }
}

// Returns the positions of the matches numbered from..to among some items. Going backward, both
// numbers and positions are counted from the far end.
fn scan_for<T: Owned + Copy + Equal>(
  items: [T],
  pattern: [T],
  from: Int,
  to: Int,
  is_backward: Bool = false,
) -> List<Int> {
  last = items.size - pattern.size
  var found = List<Int>(), number = 0
  for position in 0..last + 1 {
    if number == to { break }
    start = if is_backward { last - position } else { position }
    if items[start..start + pattern.size] == pattern {
      if number >= from { found.push(position) }
      number += 1
    }
  }

  found
}
