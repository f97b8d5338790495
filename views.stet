// Lists the pieces that a fold or a count has to visit, so that it can visit each just once.
import ./graph { Graph, PieceId }

// A piece, and the direction that it's read in. A piece may be needed in both, with a different
// answer for each.
pub data View { piece: PieceId, is_backward: Bool = false }

pub fn View.of(self, inner: PieceId) -> View { View { piece: inner, is_backward: @is_backward } }

pub fn View.reversed(self) -> View { View { piece: @piece, is_backward: not @is_backward } }

// The index, among `count` things, of the one that this view comes to after `skipped` others.
pub fn View.index(self, skipped: Int, count: Int) -> Int {
  if @is_backward { count - 1 - skipped } else { skipped }
}

// Returns each view that adds items to a piece, after all the views that it's made from. Empty
// pieces are left out, and so is whatever only they use, such as the unit of 0 repeats.
pub fn needed_for<T: Owned + Copy>(graph: Graph<T>, piece: PieceId) -> List<View> {
  require graph.has(piece)
  claim every view in result { graph.expanded(view.piece).size > 0 }

  var found = Set<View>(), waiting: List<View> = [View { piece }]
  while waiting.pop() is some(view) {
    invariant every seen in found { graph.expanded(seen.piece).size > 0 }

    if graph.length(view.piece) == 0 or found.has(view) { continue }
    found.add(view)
    match graph.nodes[view.piece.index].shape {
      :literal(_) => {}
      :concat(parts) => for part in parts { waiting.push(view.of(part.piece)) }
      :repeat(unit, _) => waiting.push(view.of(unit))
      :reversal(original) => waiting.push(view.of(original).reversed())
    }
  }

  var views = found.keys()
  views.sort_by_int(view => view.piece.index)
  views
}
