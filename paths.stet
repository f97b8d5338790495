// Follows a position down through the pieces that hold it, to an item of a literal.
import ./graph { Graph, Slot, part_at }
import ./lists { copy_of_repeat, is_stretch }
import ./ownership { Piece }
import ./termination { check_less }
import ./views { View, list_of }

// Where a path goes from a piece. Parts and repeats are counted from 0, in the order that the piece
// was built in, even if a reversal further up reads it backward.
pub type Turn =
  // The piece is a literal, so the path ends, and the step's position says which item it is.
  | item
  | part(Int)
  | repeat(Int)
  | reversal

// A piece that a path passes through, the position within that piece, and where the path goes next.
pub data Step { piece: Piece, position: Int, turn: Turn }

pub fn item_at<T: Owned + Copy>(graph: Graph<T>, piece: Slot, position: Int) -> T {
  require graph.has(piece), 0 <= position < graph.length(piece)
  claim identical(result, graph.expanded(piece)[position])

  var here = piece, at = position
  while step_in(graph, here, at) is some((_, inner, inner_at)) {
    invariant is_same_item(graph, here, at, piece, position)
    decreases here.index

    check_less(inner.index, here.index)
    (here, at) = (inner, inner_at)
  }

  :literal(items) = graph.nodes[here.index].shape else never
  items[at]
}

// A view that fills the positions start..end of an outer piece.
data Span { view: View, start: Int, end: Int }

// Turns a position of the outer piece into one of the span's own piece.
fn Span.inner_position(self, position: Int) -> Int {
  proved require 0 <= @start <= position < @end

  @view.index(position - @start, @end - @start)
}

// Keeps the path to each item, and goes back up it only as far as the next item needs.
pub fn items_in<T: Owned + Copy>(graph: Graph<T>, piece: Slot, from: Int, to: Int) -> List<T> {
  require graph.has(piece), 0 <= from <= to <= graph.length(piece)

  spec list = graph.expanded(piece)
  claim identical(result, list[from..to])

  whole = Span { view: View { piece }, start: 0, end: graph.length(piece) }
  var items = List<T>(), path = List<Span>()
  for position in from..to {
    invariant every outer in path { outer.start <= position and outer.fills(graph, list) }

    path.truncate(path.partition_point(outer => position < outer.end))
    var span = path.last() else whole
    while span_below(graph, span, position) is some(inner) {
      invariant span.start <= position < span.end and span.fills(graph, list)
      decreases span.view.piece.index

      check_less(inner.view.piece.index, span.view.piece.index)
      path.push(inner)
      span = inner
    }

    items.push(item_at(graph, span.view.piece, span.inner_position(position)))
  }

  items
}

// Goes down one level, to the span that holds a position, and on past any wrappers there. So each
// span below the first is a literal or splits its items, and there are at most about two for each
// item that's read, apart from those on the range's edges. Returns none for a literal.
fn span_below<T: Owned + Copy>(graph: Graph<T>, span: Span, position: Int) -> Span? {
  proved require 0 <= span.start <= position < span.end
  proved require span.end - span.start == graph.expanded(span.view.piece).size
  claim if result is some(inner) {
    inner.view.piece.index < span.view.piece.index
      and span.start <= inner.start <= position < inner.end <= span.end
      and identical(
        list_of(graph, inner.view),
        list_of(graph, span.view)[inner.start - span.start..inner.end - span.start],
      )
  }

  (turn, piece, at) = try step_in(graph, span.view.piece, span.inner_position(position))
  view = if turn is :reversal { span.view.of(piece).reversed() } else { span.view.of(piece) }
  length = graph.length(piece)
  start = position - view.index(at, length)
  core = graph.cores[piece.index]
  Span { view: if view.is_backward { core.reversed() } else { core }, start, end: start + length }
}

// Lists the steps from a piece down to a literal.
pub fn path_to<T: Owned + Copy>(graph: Graph<T>, piece: Slot, position: Int) -> List<Step> {
  require graph.has(piece), 0 <= position < graph.length(piece)
  claim is_path_to(graph, result, piece, position)

  var steps = List<Step>(), here = piece, at = position
  while step_in(graph, here, at) is some((turn, inner, inner_at)) {
    // The steps so far are a path to the same item, which leads on to here.
    invariant is_same_item(graph, here, at, piece, position)

    invariant if steps.last() is some(last) {
      leads_to(graph, last, here, at)
        and steps[0].piece.slot() == piece
        and steps[0].position == position
    } else {
      here == piece and at == position
    }

    decreases here.index

    check_less(inner.index, here.index)
    steps.push(Step { piece: graph.owner.handle(here), position: at, turn })
    (here, at) = (inner, inner_at)
  }

  steps.push(Step { piece: graph.owner.handle(here), position: at, turn: :item })
  steps
}

// Goes down one level, and returns the turn, the inner piece and the position within that. Returns
// none for a literal.
fn step_in<T: Owned + Copy>(graph: Graph<T>, piece: Slot, position: Int) -> (Turn, Slot, Int)? {
  proved require graph.has(piece), 0 <= position < graph.expanded(piece).size
  claim if result is some((turn, inner, at)) {
    inner.index < piece.index
      and leads_to(graph, Step { piece: graph.owner.handle(piece), position, turn }, inner, at)
      and is_same_item(graph, inner, at, piece, position)
      and if turn is :reversal {
        identical(graph.expanded(piece), graph.expanded(inner).reversed())
      } else {
        is_stretch(graph.expanded(inner), graph.expanded(piece), position - at)
      }
  } else {
    graph.nodes[piece.index].shape is :literal(_)
  }

  match graph.nodes[piece.index].shape {
    :literal(_) => none
    :concat(parts) => {
      n = part_at(parts, position)
      (:part(n), parts[n].piece, position - parts[n].start)
    }
    :repeat(unit, times) => {
      proof copy_of_repeat(graph.expanded(unit), times, position / graph.expanded(unit).size)
      (:repeat(position / graph.length(unit)), unit, position % graph.length(unit))
    }
    :reversal(original) => (:reversal, original, graph.length(original) - 1 - position)
  }
}

// Puts a path in words, from the item outward.
internal fn in_words(steps: [Step], names: Map<Slot, Text>) -> Text {
  proved require every step in steps {
    step.position < Int.max_value()
      and not (step.turn is :part(n) | :repeat(n) and n == Int.max_value())
  }

  var words = ""
  for depth, step in reverse steps {
    words.add(match step.turn {
      :item => "the {ordinal(step.position)} item of "
      :part(n) => "the {ordinal(n)} part of "
      :repeat(n) => "the {ordinal(n)} repeat of "
      :reversal => "the reverse of "
    })

    if names.get(step.piece.slot()) is some(name) {
      words.add(if depth == 0 { "\"{name}\"" } else { "\"{name}\", which is " })
    } else if depth == 0 {
      words.add("the piece")
    }
  }

  words
}

// An index of 0 is the "1st".
fn ordinal(index: Int) -> Text {
  require index < Int.max_value()

  number = index + 1
  suffix = match if number / 10 % 10 == 1 { 0 } else { number % 10 } {
    1 => "st"
    2 => "nd"
    3 => "rd"
    else => "th"
  }

  "{number.with_commas()}{suffix}"
}

// The claims above are written in terms of these definitions, which are never compiled.

// Whether some steps start at a position, each lead to the next, and end at that position's item.
pub spec fn is_path_to<T: Owned + Copy>(
  graph: Graph<T>,
  steps: [Step],
  piece: Slot,
  position: Int,
) -> Bool {
  steps.first() is some(first)
    and first.piece.slot() == piece
    and first.position == position
    and (every n in 1..steps.size {
      leads_to(graph, steps[n - 1], steps[n].piece.slot(), steps[n].position)
    })
    and (every step in steps {
      graph.owner.owns(step.piece)
        and is_same_item(graph, step.piece.slot(), step.position, piece, position)
    })
    and steps.last() is some(last)
    and last.turn is :item
    and graph.recipe(last.piece.slot()) is :literal
}

// Whether a step's turn goes to an inner piece, and puts a position of that at the step's own.
spec fn leads_to<T: Owned + Copy>(graph: Graph<T>, step: Step, inner: Slot, at: Int) -> Bool {
  recipe = graph.recipe(step.piece.slot())
  size = graph.expanded(inner).size
  match step.turn {
    :item => false
    :part(n) => recipe is :concat(parts)
      and parts.get(n) == inner
      and step.position == graph.joined(parts[..n]).size + at
    :repeat(n) => recipe is :repeat(unit, times)
      and unit == inner
      and 0 <= n < times
      and step.position == n * size + at
    :reversal =>
      recipe is :reversal(original) and original == inner and step.position == size - 1 - at
  }
}

spec fn is_same_item<T: Owned + Copy>(
  graph: Graph<T>,
  a: Slot,
  a_at: Int,
  b: Slot,
  b_at: Int,
) -> Bool {
  0 <= a_at < graph.expanded(a).size
    and 0 <= b_at < graph.expanded(b).size
    and identical(graph.expanded(a)[a_at], graph.expanded(b)[b_at])
}

// Whether a span has the same items as its positions of a list.
spec fn Span.fills<T: Owned + Copy>(self, graph: Graph<T>, list: [T]) -> Bool {
  @end - @start == graph.expanded(@view.piece).size
    and is_stretch(list_of(graph, @view), list, @start)
}
