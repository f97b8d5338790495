// The pieces of a container, and how each one is made from earlier ones. Each piece's ends and its
// stamp are recorded here too, but end_tables.stet and ownership.stet work those out.
//
// Pieces can nest as deeply as memory allows, so nothing that walks them may recurse.

import ./end_tables { EndTable }
import ./ends { Ends }
import ./lists { Expansion, repeated }
import ./ownership { Owner, Piece }
import ./views { View }

// A piece's place in its container, which is how the package itself refers to it.
pub data Slot { index: Size }

// A part of a concatenation, which fills the positions start..end of it.
pub data Part { piece: Slot, start: Int, end: Int }

pub type Shape<T: Owned> =
  | literal(List<T>)
  | concat(List<Part>)
  | repeat(Slot, Int)
  | reversal(Slot)

// The expansion is the piece's whole list. Only proofs see it, and it's never worked out.
pub data Node<T: Owned> { shape: Shape<T>, length: Int, expansion: ProofOnly<Expansion<T>> }

pub type Graph<T: Owned + Copy> {
  pub readonly nodes: List<Node<T>>,
  pub readonly end_size: Size,
  pub readonly ends: List<Ends<T>>,
  // A wrapper is a piece that gets all its items from one use of another. A piece's core is its
  // view of the first that isn't a wrapper, going down from the piece itself.
  pub readonly cores: List<View>,
  // This is told of each piece as it's added, since stamping them afterward slows a slice down.
  pub readonly owner: Owner,
}
  claim @owner.stamp_count() == @nodes.size
  claim every index, node in @nodes { follows_shape(node, @nodes, index) }
  claim @ends.size == @nodes.size
    and every index, ends in @ends { ends.describe(@nodes[index].expansion.items, @end_size) }
  claim @cores.size == @nodes.size and every index, core in @cores {
    core.piece.index <= index and gives_items_of(core, @nodes[index], @nodes)
  }

pub fn Graph.new(end_size: Size, id: Int) -> Graph<T> {
  claim result.nodes.size == 0 and result.end_size == end_size and result.owner.id == id

  Graph { nodes: [], end_size, ends: [], cores: [], owner: Owner.new(id) }
}

pub fn Graph.copy_with_id(self, id: Int) -> Graph<T> {
  claim identical(result.nodes, @nodes) and result.end_size == @end_size and result.owner.id == id
  claim every piece: Piece { result.owner.owns(piece) == @owner.owns(piece) }

  Graph { ..self, owner: @owner.copy_with_id(id) }
}

internal fn Graph.stamp_name(edit self, piece: Slot, name: Str) {
  proved require @has(piece)

  @owner.stamp_name(piece, name)
}

pub fn Graph.has(self, piece: Slot) -> Bool { piece.index < @nodes.size }

pub fn Graph.length(self, piece: Slot) -> Int {
  require @has(piece)
  claim result == @expanded(piece).size

  @nodes[piece.index].length
}

pub fn Graph.literal(edit self, take items: List<T>) -> Slot {
  claim @added(result, old self) and identical(@expanded(result), items)
  claim @recipe(result) is :literal

  length = items.size
  expansion: ProofOnly<Expansion<T>> = proof_only(Expansion { items })
  @add(Node { shape: :literal(items), length, expansion })
}

// Returns none if the length would overflow.
internal fn Graph.concat(edit self, pieces: [Slot]) -> Slot? {
  proved require every piece in pieces { @has(piece) }

  spec joined = (old self).joined(pieces)
  claim (result is none) == (joined.size > Int.max_value())
  claim if result is some(made) {
    @added(made, old self)
      and identical(@expanded(made), joined)
      and @recipe(made) == :concat(pieces)
  } else {
    identical(self, old self)
  }

  var parts = List<Part>(), length = 0
  for at, piece in pieces {
    invariant length == @joined(pieces[..at]).size

    // The parts so far fill the list of the pieces so far, with no gap.
    invariant are_parts_of(parts, @joined(pieces[..at]), @nodes, @nodes.size)

    end = try length.checked_add(@length(piece))
    parts.push(Part { piece, start: length, end })
    length = end
  }

  @add(Node { shape: :concat(parts), length, expansion: proof_only(Expansion { items: joined }) })
}

// Returns none if the length would overflow.
pub fn Graph.repeat(edit self, unit: Slot, times: Int) -> Slot? {
  require @has(unit), times >= 0

  spec copies = repeated((old self).expanded(unit), times)
  claim (result is none) == (copies.size > Int.max_value())
  claim if result is some(made) {
    @added(made, old self)
      and identical(@expanded(made), copies)
      and @recipe(made) == :repeat(unit, times)
  } else {
    identical(self, old self)
  }

  length = try @length(unit).checked_mul(times)
  @add(Node {
    shape: :repeat(unit, times),
    length,
    expansion: proof_only(Expansion { items: copies }),
  })
}

pub fn Graph.reversal(edit self, piece: Slot) -> Slot {
  require @has(piece)

  spec backward = (old self).expanded(piece).reversed()
  claim @added(result, old self) and identical(@expanded(result), backward)
  claim @recipe(result) == :reversal(piece)

  @add(Node {
    shape: :reversal(piece),
    length: @length(piece),
    expansion: proof_only(Expansion { items: backward }),
  })
}

fn Graph.add(edit self, take node: Node<T>) -> Slot {
  proved require follows_shape(node, @nodes, @nodes.size)
  claim @added(result, old self) and identical(@nodes[result.index], node)

  ends = EndTable<T> { width: @end_size }.work_out(self, node)
  piece = Slot { index: @nodes.size }
  core = @wrapped_core(node) else View { piece }
  @owner.stamp_next(node.shape)
  @nodes.push(node)
  @ends.push(ends)
  @cores.push(core)
  piece
}

// Returns none if the node isn't a wrapper.
fn Graph.wrapped_core(self, node: Node<T>) -> View? {
  proved require follows_shape(node, @nodes, @nodes.size)
  claim if result is some(core) { gives_items_of(core, node, @nodes) }

  match node.shape {
    :literal(_) => none
    :concat(parts) => {
      only = try parts.first_where(part => part.start == 0 and part.end == node.length)
      @cores[only.piece.index]
    }
    :repeat(unit, times) => if times == 1 { @cores[unit.index] } else { none }
    :reversal(original) => @cores[original.index].reversed()
  }
}

// Finds the part that holds a position, which is never an empty one.
pub fn part_at(parts: [Part], position: Int) -> Size {
  parts.partition_point(part => part.end <= position)
}

// The claims above are written in terms of these definitions, which are never compiled.

pub spec fn Graph.expanded(self, piece: Slot) -> [T] {
  if piece.index < @nodes.size { @nodes[piece.index].expansion.items } else { [] }
}

pub spec fn Graph.joined(self, pieces: [Slot]) -> [T] { pieces.flat_map(piece => @expanded(piece)) }

// What a builder was given, apart from a literal's items.
pub spec type Recipe = literal | concat([Slot]) | repeat(Slot, Int) | reversal(Slot)

pub spec fn Graph.recipe(self, piece: Slot) -> Recipe {
  node = @nodes.get(piece.index) else return :literal
  match node.shape {
    :literal(_) => :literal
    :concat(parts) => :concat(parts.map(part => part.piece))
    :repeat(unit, times) => :repeat(unit, times)
    :reversal(original) => :reversal(original)
  }
}

pub spec fn Graph.has_parts(self, piece: Slot, parts: [Part]) -> Bool {
  @nodes.get(piece.index)?.shape is some(:concat(own)) and own == parts
}

// Whether every piece of an earlier graph is still here, just as it was.
pub spec fn Graph.extends(self, earlier: Graph<T>) -> Bool {
  earlier.nodes.is_prefix_of(@nodes)
    and @end_size == earlier.end_size
    and @owner.extends(earlier.owner)
}

// Whether this is an earlier graph with just one more piece.
pub spec fn Graph.added(self, piece: Slot, earlier: Graph<T>) -> Bool {
  @extends(earlier) and piece.index == earlier.nodes.size and @nodes.size == piece.index + 1
}

// Whether a node's expansion is what its shape makes out of the first `count` nodes.
pub spec fn follows_shape<T: Owned>(node: Node<T>, nodes: [Node<T>], count: Int) -> Bool {
  node.length == node.expansion.items.size and match node.shape {
    :literal(items) => identical(node.expansion.items, items)
    :concat(parts) => are_parts_of(parts, node.expansion.items, nodes, count)
    :repeat(unit, times) => unit.index < count <= nodes.size
      and times >= 0
      and identical(node.expansion.items, repeated(nodes[unit.index].expansion.items, times))
    :reversal(original) => original.index < count <= nodes.size
      and identical(node.expansion.items, nodes[original.index].expansion.items.reversed())
  }
}

// Whether reading a view gives all of a node's items.
spec fn gives_items_of<T: Owned>(view: View, node: Node<T>, nodes: [Node<T>]) -> Bool {
  inner = nodes.get(view.piece.index) else return false
  identical(node.expansion.items, view.reading(inner.expansion.items))
}

spec fn are_parts_of<T: Owned>(parts: [Part], whole: [T], nodes: [Node<T>], count: Int) -> Bool {
  (if parts.size == 0 {
    whole.size == 0
  } else {
    parts[0].start == 0 and parts[parts.size - 1].end == whole.size
  })
    and (every at in 1..parts.size { parts[at - 1].end == parts[at].start })
    and every part in parts {
      part.piece.index < count <= nodes.size
        and 0 <= part.start <= part.end <= whole.size
        and identical(whole[part.start..part.end], nodes[part.piece.index].expansion.items)
    }
}

// Where the first few parts end.
pub spec fn end_of(parts: [Part], count: Int) -> Int {
  if 0 < count <= parts.size { parts[count - 1].end } else { 0 }
}

pub proof fn parts_ascend(parts: [Part], earlier: Int, later: Int) {
  require 0 <= earlier < later < parts.size, every part in parts { part.start <= part.end }
  require every at in 1..parts.size { parts[at - 1].end == parts[at].start }
  claim parts[earlier].end <= parts[later].start

  if earlier + 1 < later { parts_ascend(parts, earlier, later - 1) }
}
