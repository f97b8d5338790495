// Reads a piece in either direction, and lists the views that a fold or a count has to visit, so
// that it can visit each just once.
import ./graph { Graph, Slot }
import ./termination { check_less }

// A piece, and the direction that it's read in. A piece may be needed in both, with a different
// answer for each.
pub data View { piece: Slot, is_backward: Bool = false }

pub fn View.of(self, inner: Slot) -> View { View { piece: inner, is_backward: @is_backward } }

pub fn View.reversed(self) -> View { View { piece: @piece, is_backward: not @is_backward } }

// The index, among `count` things, of the one that this view comes to after `skipped` others.
internal fn View.index(self, skipped: Int, count: Int) -> Int {
  proved require 0 <= skipped < count

  if @is_backward { count - 1 - skipped } else { skipped }
}

// Where this view comes to the things numbered from..to, out of `count`.
pub fn View.range(self, from: Int, to: Int, count: Int) -> (Int, Int) {
  require 0 <= from <= to <= count

  if @is_backward { (count - to, count - from) } else { (from, to) }
}

// The views that this one is made from, along with any empty ones that it names.
internal fn View.inner_views<T: Owned + Copy>(self, graph: Graph<T>) -> List<View> {
  proved require graph.has(@piece)
  claim every inner in result { inner.piece.index < @piece.index }
  claim every inner: View {
    @is_made_from(inner, graph) == (result.has(inner) and graph.expanded(inner.piece).size > 0)
  }

  match graph.nodes[@piece.index].shape {
    :literal(_) => []
    :concat(parts) => parts.map(part => @of(part.piece))
    :repeat(unit, _) => [@of(unit)]
    :reversal(original) => [@of(original).reversed()]
  }
}

// Returns each view that adds items to a piece, after all the views that it's made from. Empty
// pieces are left out, and so is whatever only they use, such as the unit of 0 repeats.
pub fn needed_for<T: Owned + Copy>(graph: Graph<T>, piece: Slot) -> List<View> {
  require graph.has(piece)
  claim every view in result {
    view.piece.index <= piece.index and graph.expanded(view.piece).size > 0
  }

  claim graph.expanded(piece).size == 0 or result.has(View { piece })
  claim every at, view in result {
    every inner: View {
      if view.is_made_from(inner, graph) { result[..at].has(inner) }
    }
  }

  claim every view in result {
    view == View { piece } or any outer in result { outer.is_made_from(view, graph) }
  }

  var found = Set<View>(), waiting: List<View> = [View { piece }]
  while waiting.pop() is some(view) {
    invariant every seen in found {
      seen.piece.index <= piece.index and graph.expanded(seen.piece).size > 0
    }

    invariant every next in waiting { next.piece.index <= piece.index }
    invariant graph.expanded(piece).size == 0
      or found.has(View { piece })
      or waiting.has(View { piece })
    invariant every seen in found {
      every inner: View {
        if seen.is_made_from(inner, graph) { found.has(inner) or waiting.has(inner) }
      }
    }

    invariant every other: View {
      if (found.has(other) or waiting.has(other)) and graph.expanded(other.piece).size > 0 {
        other == View { piece } or any outer in found { outer.is_made_from(other, graph) }
      }
    }

    decreases (2 * graph.nodes.size - found.size, waiting.size)

    if graph.length(view.piece) == 0 or not found.add(view) { continue }
    proof pigeonhole_in_range(
      found.keys(),
      seen => 2 * seen.piece.index + Int(seen.is_backward),
      0,
      2 * graph.nodes.size,
    )
    check_less(found.size, 2 * graph.nodes.size + 1)
    spec before = waiting
    inner_views = view.inner_views(graph)
    waiting.extend(inner_views)
    prove every next: View {
      waiting.has(next) == (before.has(next) or inner_views.has(next))
    }
  }

  var views = found.keys()
  views.sort_by_int(view => view.piece.index)
  prove every view: View { views.has(view) == found.has(view) }
  prove every at, view in views {
    every inner: View {
      if view.is_made_from(inner, graph) { views[..at].has(inner) }
    }
  } by {
    lesser_come_first(views, at)
  }

  views
}

// For each view that some of these are made from, the index of the last that is.
internal fn last_uses<T: Owned + Copy>(graph: Graph<T>, views: [View]) -> Map<View, Int> {
  proved require every view in views { graph.has(view.piece) }
  claim every at, view in views {
    every inner: View {
      if view.is_made_from(inner, graph) { result.get(inner) is some(last) and last >= at }
    }
  }

  var last_use = Map<View, Int>()
  for at, view in views {
    for inner in view.inner_views(graph) { last_use[inner] = at }
  }

  last_use
}

// The claims above are written in terms of these definitions, which are never compiled.

// Some items, in the order that this view reads them.
pub spec fn View.reading<T: Owned>(self, items: [T]) -> [T] {
  if @is_backward { items.reversed() } else { items }
}

// All of a view's items, in that order.
pub spec fn list_of<T: Owned + Copy>(graph: Graph<T>, view: View) -> [T] {
  view.reading(graph.expanded(view.piece))
}

// Whether some of this view's items come straight from another.
pub spec fn View.is_made_from<T: Owned + Copy>(self, inner: View, graph: Graph<T>) -> Bool {
  claim if result { inner.piece.index < @piece.index }

  graph.has(@piece)
    and graph.expanded(inner.piece).size > 0
    and match graph.nodes[@piece.index].shape {
      :literal(_) => false
      :concat(parts) => any part in parts { inner == @of(part.piece) }
      :repeat(unit, _) => inner == @of(unit)
      :reversal(original) => inner == @of(original).reversed()
    }
}

// Whether a table has an answer for each view that this one is made from.
pub spec fn View.is_ready<T: Owned + Copy, R: Owned>(
  self,
  answers: Map<View, R>,
  graph: Graph<T>,
) -> Bool {
  every inner: View {
    if @is_made_from(inner, graph) { answers.has(inner) }
  }
}

proof fn lesser_come_first(views: [View], at: Int) {
  require 0 <= at < views.size, views.sorted((a, b) => a.piece.index < b.piece.index)
  claim every view in views {
    if view.piece.index < views[at].piece.index { views[..at].has(view) }
  }
}
