// Works out the ends of pieces, each from those of the pieces that it's built from.
import ./ends { Ends }
import ./graph { Graph, Node, Slot, end_of, follows_shape }
import ./views { View }

// The ends of a graph's pieces at one width. It only holds those that are wider than the graph's
// recorded ones, so at the graph's own width it's empty.
pub data EndTable<T: Owned + Copy> { width: Size, wider: Map<Slot, Ends<T>> = Map() }

// Returns a table for these views' pieces, whose ends have room for at least this many items.
internal fn EndTable.new(graph: Graph<T>, needed: [View], least_width: Size) -> EndTable<T> {
  proved require every at, view in needed {
    graph.has(view.piece) and every inner: View {
      if view.is_made_from(inner, graph) { needed[..at].has(inner) }
    }
  }

  claim result.width >= least_width
  claim every view in needed { result.has_inner_ends(graph, graph.nodes[view.piece.index]) }

  var table = EndTable<T> { width: max(least_width, graph.end_size) }
  if table.width == graph.end_size { return table }
  for at, view in needed {
    invariant every piece, ends in table.wider { ends.describe(graph.expanded(piece), table.width) }
    invariant every done in needed[..at] {
      table.wider.has(done.piece) and table.has_inner_ends(graph, graph.nodes[done.piece.index])
    }

    proof inner_ends_are_known(table, graph, view)
    table.wider[view.piece] = table.work_out(graph, graph.nodes[view.piece.index])
  }

  table
}

internal fn EndTable.get(self, graph: Graph<T>, piece: Slot) -> read Ends<T> {
  proved require graph.has(piece)

  @wider.get(piece) else graph.ends[piece.index]
}

// Returns a node's ends. The node needn't be in the graph yet.
internal fn EndTable.work_out(self, graph: Graph<T>, node: Node<T>) -> Ends<T> {
  proved require follows_shape(node, graph.nodes, graph.nodes.size) and @has_inner_ends(graph, node)
  claim result.describe(node.expansion.items, @width)

  match node.shape {
    :literal(items) => Ends<T>.of(items, @width)
    :concat(parts) => {
      var ends = Ends<T> {}
      for at, part in parts {
        invariant ends.describe(node.expansion.items[..end_of(parts, at)], @width)

        ends.append(@get(graph, part.piece), @width)
      }

      ends
    }
    :repeat(unit, times) =>
      @get(graph, unit).repeat(times, @width, graph.nodes[unit.index].expansion)
    :reversal(original) => @get(graph, original).reversed()
  }
}

// The claims above are written in terms of these definitions, which are never compiled.

// Whether `get` gives a piece's ends at this table's width.
pub spec fn EndTable.has_ends(self, graph: Graph<T>, piece: Slot) -> Bool {
  graph.has(piece) and @get(graph, piece).describe(graph.expanded(piece), @width)
}

// Whether it does for each piece that a node is built from.
pub spec fn EndTable.has_inner_ends(self, graph: Graph<T>, node: Node<T>) -> Bool {
  match node.shape {
    :literal(_) => true
    :concat(parts) => every part in parts { @has_ends(graph, part.piece) }
    :repeat(inner, _) | :reversal(inner) => @has_ends(graph, inner)
  }
}

// The views leave out empty pieces, whose recorded ends are right at any width.
proof fn inner_ends_are_known<T: Owned + Copy>(table: EndTable<T>, graph: Graph<T>, view: View) {
  require graph.has(view.piece)
  require every piece, ends in table.wider { ends.describe(graph.expanded(piece), table.width) }
  require every inner: View {
    if view.is_made_from(inner, graph) { table.wider.has(inner.piece) }
  }

  claim table.has_inner_ends(graph, graph.nodes[view.piece.index])

  match graph.nodes[view.piece.index].shape {
    :literal(_) => {}
    :concat(parts) => {
      prove every part in parts { table.has_ends(graph, part.piece) } by {
        cases view.is_made_from(view.of(part.piece), graph)
      }
    }
    :repeat(unit, _) => {
      prove table.has_ends(graph, unit) by { cases view.is_made_from(view.of(unit), graph) }
    }
    :reversal(original) => {
      prove table.has_ends(graph, original) by {
        cases view.is_made_from(view.of(original).reversed(), graph)
      }
    }
  }
}
