// Hands out a container's Pieces, and tells them apart from another container's.
import splitmix
import ./graph { Shape, Slot }

// Refers to a piece from outside, so it also has what a container needs to tell if it's one of its
// own. Use it only with the container that it came from, or with a later copy of that.
pub type Piece { pub readonly index: Size, builder_id: Int, stamp: u64 }

pub Piece is Equal

internal fn Piece.slot(self) -> Slot { Slot { index: @index } }

// What a container knows its own pieces by.
pub type Owner {
  pub readonly id: Int,
  // A piece's stamp is a hash of its shape and name, and of those of all the pieces before it, so
  // two containers' stamps differ from the first call in which they differed.
  stamps: List<u64>,
  // For each piece from before this container got its id, the id of the one that built it.
  inherited: List<Int>,
}
  claim @inherited.size <= @stamps.size

pub fn Owner.new(id: Int) -> Owner { Owner { id, stamps: [], inherited: [] } }

pub fn Owner.copy_with_id(self, id: Int) -> Owner {
  var inherited = copy @inherited
  inherited.grow_to(@stamps.size, @id)
  Owner { id, stamps: @stamps, inherited }
}

// How many pieces have stamps.
pub fn Owner.stamp_count(self) -> Size { @stamps.size }

// Returns the Piece to give to a caller.
pub fn Owner.handle(self, piece: Slot) -> Piece {
  require piece.index < @stamp_count()

  Piece { index: piece.index, builder_id: @builder_id(piece), stamp: @stamps[piece.index] }
}

pub fn Owner.owns(self, piece: Piece) -> Bool {
  piece.index < @stamps.size
    and piece.builder_id == @builder_id(piece.slot())
    and piece.stamp == @stamps[piece.index]
}

fn Owner.builder_id(self, piece: Slot) -> Int { @inherited.get(piece.index) else @id }

// Gives a stamp to the piece that's being added.
pub fn Owner.stamp_next<T: Owned>(edit self, shape: Shape<T>) {
  @stamps.push(next_stamp(shape, @stamps.last() else 0))
}

// Adds a name to a piece's stamp. That would disown any Piece for it that a caller already has.
internal fn Owner.stamp_name(edit self, piece: Slot, name: Str) {
  proved require piece.index < @stamp_count()

  var stamp = stirred(tagged(@stamps[piece.index], :naming), name.size)
  for byte in name.bytes { stamp = stirred(stamp, byte) }
  @stamps[piece.index] = stamp
}

// Items can be of any type, so only their number is hashed.
fn next_stamp<T: Owned>(shape: Shape<T>, previous: u64) -> u64 {
  match shape {
    :literal(items) => stirred(tagged(previous, :literal), items.size)
    :concat(parts) => {
      var stamp = stirred(tagged(previous, :concat), parts.size)
      for part in parts { stamp = stirred(stamp, part.piece.index) }
      stamp
    }
    :repeat(unit, times) => stirred(stirred(tagged(previous, :repeat), unit.index), times)
    :reversal(original) => stirred(tagged(previous, :reversal), original.index)
  }
}

// Says what the numbers that are hashed next stand for, so that a literal of 2 items, say, doesn't
// get the same stamp as a reversal of piece 2.
table Tag  | number: Int {
  literal  | 1
  concat   | 2
  repeat   | 3
  reversal | 4
  naming   | 5
}

fn tagged(stamp: u64, tag: Tag) -> u64 { stirred(stamp, tag.number) }

fn stirred(stamp: u64, number: Int) -> u64 { splitmix.mix(stamp +% u64.wrap(number)) }

// These definitions are for other modules' claims, and are never compiled.

// Whether the container that built a piece had one of these ids at the time.
pub spec fn Piece.is_built_by(self, ids: [Int]) -> Bool { ids.has(@builder_id) }

// Whether this is an earlier Owner that has only stamped more pieces since.
pub spec fn Owner.extends(self, earlier: Owner) -> Bool {
  earlier.stamps.is_prefix_of(@stamps) and @id == earlier.id and @inherited == earlier.inherited
}
