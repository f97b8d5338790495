// Sequences built from literals, concatenation, repetition and reversal, which can be indexed,
// sliced, counted and searched at astronomical lengths without being expanded.

pub module

// A `must` line about panics would also bind each importer's release, which doesn't use the claims
// that the guards here need. So that line is in proved.stet, which no importer reads. Panics are
// ruled out by `claim never panics`, on each call here and, for a fold, in laws/folding.stet.
must terminate

import ./counts
import ./cycles
import ./edges
import ./folds
import ./graph { Graph, Recipe, Slot }
import ./groupings { can_fail, is_total, total_is_folded }
import ./lists { first_of, folded, goes_round, is_associative, last_of, occurrences, repeated }
import ./matches { is_match_at, matches_in }
import ./ownership
import ./paths
import ./searches
import ./slices

pub type Piece = ownership.Piece
pub type Step = paths.Step
pub type Turn = paths.Turn

// A call that's refused changes nothing.
pub type Refusal =
  | too_long
  | negative_times(Int)
  | name_taken(Text)
  | out_of_range(Bounds)
  | empty_pattern
  | negative_length(Int)
  | nothing_to_repeat

// The positions from..to that were asked for, and the length of the piece.
pub data Bounds { from: Int, to: Int, length: Int }

Refusal is Shown {
  fn text(self) -> Text {
    match self {
      :too_long => "a piece can't have more than {Int.max_value().with_commas()} items"
      :negative_times(times) => "a piece can't be repeated {times} times"
      :name_taken(name) => "there's already a piece named {name}"
      :out_of_range(b) => "{b.from}..{b.to} isn't a range within 0..{b.length}"
      :empty_pattern => "a pattern needs at least one item"
      :negative_length(length) => "a piece can't have a length of {length}"
      :nothing_to_repeat => "the unit is empty, so there's nothing to repeat"
    }
  }
}

// A container of pieces, each of which is built from earlier ones and never changes. Each call that
// builds a piece can give it a name, which has to be new.
pub type Pieces<T: Owned + Copy> { graph: Graph<T>, named: Map<Text, Slot>, names: Map<Slot, Text> }
  claim every name, piece in @named { @graph.has(piece) and @names.get(piece) == name }
  claim every piece, name in @names { @named.get(name) == piece }
  claim every pub method {
    @descends_from(old self, [@id()])
      and @end_size() == (old self).end_size()
      and @id() == (old self).id()
  }

// The container records `end_size` items from each end of each piece.
//
// Containers that are made with different ids never accept each other's pieces, so if a program has
// several, give each its own, such as a random number. The package can't draw one without a grant.
pub fn Pieces.new(end_size: Size = 8, id: Int = 0) -> Pieces<T> {
  claim never panics
  claim result.piece_count() == 0 and result.end_size() == end_size and result.id() == id
  claim every name: Text { result.find(name) is none }

  Pieces { graph: Graph<T>.new(end_size, id), named: Map(), names: Map() }
}

// Returns a copy that has all the pieces and names so far, and an id of its own. If that id has
// never been used, neither container accepts a piece that the other builds from now on.
pub fn Pieces.copy_with_id(self, id: Int) -> Pieces<T> {
  claim never panics
  claim result.piece_count() == @piece_count() and result.end_size() == @end_size()
  claim result.id() == id and result.descends_from(self, [])
  claim every name: Text { result.find(name) == @find(name) }

  Pieces { graph: @graph.copy_with_id(id), named: @named, names: @names }
}

// Builds a piece that has just these items.
pub fn Pieces.literal(edit self, take items: List<T>, name: Str? = none) -> Piece fails Refusal {
  claim never panics
  claim fails == (old self).is_taken(name)
  claim if succeeds { @holds(result, items) } else { identical(self, old self) }
  claim if succeeds { @is_built_as(result, :literal, old self) }
  claim if succeeds { @adds_name(name, result, old self) }
  claim if fails refusal { (old self).is_clash(refusal, name) }

  @check_free(name)
  piece = @graph.literal(items)
  @give_name(piece, name)
}

// Builds a piece out of others, one after another.
pub fn Pieces.concat(edit self, parts: [Piece], name: Str? = none) -> Piece fails Refusal {
  spec joined = parts.flat_map(part => (old self).expanded(part))
  claim never panics except [foreign_part]
  claim every part in parts { (old self).has(part) }
  claim fails == ((old self).is_taken(name) or joined.size > Int.max_value())
  claim if succeeds { @holds(result, joined) } else { identical(self, old self) }
  claim if succeeds {
    @is_built_as(result, :concat(parts.map(part => part.slot())), old self)
  }

  claim if succeeds { @adds_name(name, result, old self) }
  claim if fails refusal {
    (old self).is_clash(refusal, name) or (refusal is :too_long and joined.size > Int.max_value())
  }

  // As a `require`, this would give every caller a warning that it runs a loop.
  if not parts.all(part => @has(part)) { foreign_part() }
  @check_free(name)
  slots = parts.map(part => part.slot())
  proof flat_map_same(parts, part => @expanded(part), slots, slot => @graph.expanded(slot))
  piece = @graph.concat(slots) else fail :too_long
  @give_name(piece, name)
}

// Builds a piece out of some copies of another. With 0 copies, it's empty.
pub fn Pieces.repeat(edit self, unit: Piece, times: Int, name: Str? = none) -> Piece fails Refusal {
  require @has(unit)

  spec copies = repeated((old self).expanded(unit), times)
  claim never panics
  claim fails == ((old self).is_taken(name) or times < 0 or copies.size > Int.max_value())
  claim if succeeds { @holds(result, copies) } else { identical(self, old self) }
  claim if succeeds { @is_built_as(result, :repeat(unit.slot(), times), old self) }
  claim if succeeds { @adds_name(name, result, old self) }
  claim if fails refusal {
    (old self).is_clash(refusal, name)
      or (refusal == :negative_times(times) and times < 0)
      or (refusal is :too_long and copies.size > Int.max_value())
  }

  @check_free(name)
  if times < 0 { fail :negative_times(times) }
  piece = @graph.repeat(unit.slot(), times) else fail :too_long
  @give_name(piece, name)
}

// Builds a piece that has another's items from last to first.
pub fn Pieces.reverse(edit self, original: Piece, name: Str? = none) -> Piece fails Refusal {
  require @has(original)

  spec backward = (old self).expanded(original).reversed()
  claim never panics
  claim fails == (old self).is_taken(name)
  claim if succeeds { @holds(result, backward) } else { identical(self, old self) }
  claim if succeeds { @is_built_as(result, :reversal(original.slot()), old self) }
  claim if succeeds { @adds_name(name, result, old self) }
  claim if fails refusal { (old self).is_clash(refusal, name) }

  @check_free(name)
  piece = @graph.reversal(original.slot())
  @give_name(piece, name)
}

// Returns a piece that has the positions from..to of another. It reuses every piece that lies
// wholly inside that range, and builds new ones only along its two edges.
pub fn Pieces.slice(edit self, whole: Piece, from: Int, to: Int, name: Str? = none) -> Piece
    fails Refusal {
  require @has(whole)

  spec list = (old self).expanded(whole)
  claim never panics
  claim fails == ((old self).is_taken(name) or not 0 <= from <= to <= list.size)
  claim if succeeds { @holds(result, list[from..to]) } else { identical(self, old self) }
  claim if succeeds { @adds_name(name, result, old self) }
  claim if fails refusal {
    (old self).is_clash(refusal, name) or is_out_of_range(refusal, from, to, list.size)
  }

  claim if succeeds {
    edges.reuses(@graph, result.slot(), old @graph, whole.slot(), from, to)
  }

  // An empty slice may take one piece more, and so may a name, to wrap an earlier piece.
  claim @piece_count() - (old self).piece_count()
    <= (old self).allowance(whole, from)
      + (old self).allowance(whole, to)
      + Int(from == to or name is not none)

  @check_free(name)
  @check_range(whole, from, to)
  first_new = @piece_count()
  piece = slices.slice(edit @graph, whole.slot(), from, to)
  @name_or_wrap(piece, name, first_new)
}

// Returns a piece of exactly this length, whose items are a unit's, going round and round from a
// start. That may be from 0 to the unit's length. Each whole copy in the piece is the unit itself.
pub fn Pieces.repeat_to(
  edit self,
  unit: Piece,
  length: Int,
  start: Int = 0,
  name: Str? = none,
) -> Piece fails Refusal {
  require @has(unit)

  spec list = (old self).expanded(unit)
  claim never panics
  claim if succeeds {
    @has(result) and @expanded(result).size == length and goes_round(@expanded(result), list, start)
  } else {
    identical(self, old self)
  }

  claim if succeeds {
    cycles.keeps_whole_copies(@graph, result.slot(), old @graph, unit.slot(), start)
  }

  claim if succeeds { @adds_name(name, result, old self) }
  claim if (old self).is_taken(name) {
    fails refusal and (old self).is_clash(refusal, name)
  } else if length < 0 {
    fails refusal and refusal == :negative_length(length)
  } else if not 0 <= start <= list.size {
    fails refusal and is_out_of_range(refusal, start, start, list.size)
  } else if list.size == 0 and length > 0 {
    fails :nothing_to_repeat
  } else {
    succeeds
  }

  @check_free(name)
  if length < 0 { fail :negative_length(length) }
  @check_range(unit, start, start)
  if length > 0 and @length(unit) == 0 { fail :nothing_to_repeat }
  first_new = @piece_count()
  piece = cycles.repeat_to(edit @graph, unit.slot(), length, start)
  @name_or_wrap(piece, name, first_new)
}

fn foreign_part() -> never { panic("a part is from another container") }

fn Pieces.check_range(self, piece: Piece, from: Int, to: Int) fails Refusal {
  require @has(piece)

  length = @length(piece)
  if not 0 <= from <= to <= length { fail :out_of_range(Bounds { from, to, length }) }
}

fn Pieces.check_search(self, piece: Piece, pattern: [T], from: Int, to: Int) fails Refusal {
  require @has(piece)

  if pattern.is_empty() { fail :empty_pattern }
  @check_range(piece, from, to)
}

fn Pieces.check_free(self, name: Str?) fails Refusal {
  if name is some(text) and @named.has(text) { fail :name_taken(text) }
}

fn Pieces.give_name(edit self, piece: Slot, name: Str?) -> Piece {
  proved require @graph.has(piece)
  proved require name is none or (not @names.has(piece) and not @is_taken(name))

  if name is some(text) {
    @graph.stamp_name(piece, text)
    @named[text] = piece
    @names[piece] = text
  }

  @graph.owner.handle(piece)
}

// A piece from before `first_new` can't be renamed, so the name goes to a wrapper around it.
fn Pieces.name_or_wrap(edit self, piece: Slot, name: Str?, first_new: Size) -> Piece fails Refusal {
  proved require @graph.has(piece) and not @is_taken(name)
  proved require piece.index < first_new or not @names.has(piece)

  if name is none or piece.index >= first_new { return @give_name(piece, name) }
  @concat([@graph.owner.handle(piece)], name)
}

// Returns the piece that has this name.
pub fn Pieces.find(self, name: Str) -> Piece? {
  claim never panics
  claim every piece: Piece {
    (result == piece) == (@has(piece) and @name_of(piece) == name)
  }

  @graph.owner.handle(try @named.get(name))
}

pub fn Pieces.name_of(self, piece: Piece) -> Str? {
  require @has(piece)
  claim never panics

  try @names.get(piece.slot())
}

// How many pieces have been built.
pub fn Pieces.piece_count(self) -> Size { @graph.nodes.size }

// Whether a piece is one of this container's. Any other call panics if it's given one that isn't.
//
// A copy has the pieces from before it was made. Any other piece only passes if both containers
// built that one under the same id, and had the same shapes and names up to it, whatever the items.
pub fn Pieces.has(self, piece: Piece) -> Bool {
  @graph.has(piece.slot()) and @graph.owner.owns(piece)
}

pub fn Pieces.id(self) -> Int { @graph.owner.id }

pub fn Pieces.length(self, piece: Piece) -> Int {
  require @has(piece)
  claim never panics
  claim result == @expanded(piece).size

  @graph.length(piece.slot())
}

pub fn Pieces.end_size(self) -> Size { @graph.end_size }

// Returns a piece's first `end_size` items, or all of them if it has fewer.
pub fn Pieces.head(self, piece: Piece) -> [T] {
  require @has(piece)
  claim never panics
  claim identical(result, first_of(@expanded(piece), @end_size()))

  @graph.ends[piece.index].head
}

// Returns a piece's last `end_size` items, or all of them if it has fewer.
pub fn Pieces.tail(self, piece: Piece) -> [T] {
  require @has(piece)
  claim never panics
  claim identical(result, last_of(@expanded(piece), @end_size()))

  @graph.ends[piece.index].tail
}

// Returns the item at a position, counting from 0, or none if the piece has no such position.
pub fn Pieces.get(self, piece: Piece, position: Int) -> T? {
  require @has(piece)
  claim never panics
  claim identical(result, @expanded(piece).get(position))

  if 0 <= position < @length(piece) { paths.item_at(@graph, piece.slot(), position) } else { none }
}

// Returns the items at positions from..to as a plain list, so keep that range small.
pub fn Pieces.items(self, piece: Piece, from: Int, to: Int) -> List<T> fails Refusal {
  require @has(piece)
  claim never panics
  claim fails == not 0 <= from <= to <= @expanded(piece).size
  claim if succeeds { identical(result, @expanded(piece)[from..to]) }
  claim if fails refusal { is_out_of_range(refusal, from, to, @expanded(piece).size) }

  @check_range(piece, from, to)
  paths.items_in(@graph, piece.slot(), from, to)
}

// Turns each item into a value, and combines those in order. Returns none for an empty piece.
//
// `combine` has to be associative, but needn't be commutative. A piece that's used many times is
// folded once, so neither function should rely on how often it's called. Each call of `combine` is
// for two stretches that really are side by side in the sequence.
pub fn Pieces.fold<T: Owned + Copy, R: Owned + Copy, E>(
  self,
  piece: Piece,
  of_item: fn(T) -> R fails E,
  combine: fn(R, R) -> R fails E,
) -> R? fails E {
  require @has(piece)
  claim if succeeds and is_associative(combine) {
    identical(result, folded(@expanded(piece), of_item, combine))
  }

  // These hold even if the functions can fail, or aren't associative. Any call of theirs could be
  // one that fails, so the second also says which calls are made.
  spec list = @expanded(piece)
  claim if succeeds {
    if result is some(total) { is_total(list, total, of_item, combine) } else { list.size == 0 }
  }

  claim if fails { can_fail(list, of_item, combine) }

  answer = folds.fold(@graph, piece.slot(), of_item, combine)
  proof if is_associative(combine) and answer is some(total) {
    total_is_folded(list, total, of_item, combine)
  }

  answer
}

// Counts the positions at which a pattern starts, so matches may overlap.
//
// A pattern of up to `end_size + 1` items is counted from the recorded ends. For a longer one, each
// call first works out wider ends, for the pieces inside this one.
pub fn Pieces.count<T: Owned + Copy + Equal>(self, piece: Piece, pattern: [T]) -> Int
    fails Refusal {
  require @has(piece)
  claim never panics
  claim if pattern.size == 0 { fails :empty_pattern } else { succeeds }
  claim if succeeds { result == occurrences(@expanded(piece), pattern) }

  // An empty pattern would match once more than there are items, which needn't fit in an Int.
  if pattern.is_empty() { fail :empty_pattern }
  counts.count(@graph, piece.slot(), pattern)
}

// Counts the matches that lie wholly inside the positions from..to.
pub fn Pieces.count_in<T: Owned + Copy + Equal>(
  self,
  piece: Piece,
  pattern: [T],
  from: Int,
  to: Int,
) -> Int fails Refusal {
  require @has(piece)

  spec list = @expanded(piece)
  claim never panics
  claim fails == (pattern.size == 0 or not 0 <= from <= to <= list.size)
  claim if succeeds { result == matches_in(list, pattern, from, to).size }
  claim if fails refusal { is_bad_search(refusal, pattern, from, to, list.size) }

  @check_search(piece, pattern, from, to)
  searches.count_in(@graph, piece.slot(), pattern, from, to)
}

// Returns the position of a range's match number n, counting from 0, or none if there's no such
// match. A match's position is that of its first item, in the whole piece.
pub fn Pieces.nth_match<T: Owned + Copy + Equal>(
  self,
  piece: Piece,
  pattern: [T],
  from: Int,
  to: Int,
  n: Int,
) -> Int? fails Refusal {
  require @has(piece)

  spec list = @expanded(piece)
  claim never panics
  claim fails == (pattern.size == 0 or not 0 <= from <= to <= list.size)
  claim if succeeds { result == matches_in(list, pattern, from, to).get(n) }
  claim if fails refusal { is_bad_search(refusal, pattern, from, to, list.size) }

  @check_search(piece, pattern, from, to)
  searches.nth(@graph, piece.slot(), pattern, from, to, n)
}

// Returns the position of the first match that starts at or after a position, which may be from 0
// to the piece's length.
pub fn Pieces.next_match<T: Owned + Copy + Equal>(
  self,
  piece: Piece,
  pattern: [T],
  position: Int,
) -> Int? fails Refusal {
  require @has(piece)

  spec list = @expanded(piece)
  claim never panics
  claim fails == (pattern.size == 0 or not 0 <= position <= list.size)
  claim if succeeds and result is some(found) {
    found >= position and is_match_at(list, pattern, found)
  }

  claim if succeeds {
    every passed in position..(result else list.size) { not is_match_at(list, pattern, passed) }
  }

  claim if fails refusal {
    is_bad_search(refusal, pattern, position, position, list.size)
  }

  @check_search(piece, pattern, position, position)
  searches.nth(@graph, piece.slot(), pattern, position, @length(piece), 0)
}

// Returns the position of the last match that starts before a position, wherever it ends. So from
// the piece's length, it finds the last match of all.
pub fn Pieces.previous_match<T: Owned + Copy + Equal>(
  self,
  piece: Piece,
  pattern: [T],
  position: Int,
) -> Int? fails Refusal {
  require @has(piece)

  spec list = @expanded(piece)
  claim never panics
  claim fails == (pattern.size == 0 or not 0 <= position <= list.size)
  claim if succeeds and result is some(found) {
    found < position and is_match_at(list, pattern, found)
  }

  claim if succeeds {
    every passed in (result else -1) + 1..position { not is_match_at(list, pattern, passed) }
  }

  claim if fails refusal {
    is_bad_search(refusal, pattern, position, position, list.size)
  }

  @check_search(piece, pattern, position, position)
  searches.previous(@graph, piece.slot(), pattern, position)
}

// Returns the positions of a range's first matches in rising order, and at most `limit` of them.
pub fn Pieces.list_matches<T: Owned + Copy + Equal>(
  self,
  piece: Piece,
  pattern: [T],
  from: Int,
  to: Int,
  limit: Int,
) -> List<Int> fails Refusal {
  require @has(piece)

  spec list = @expanded(piece)
  spec all = matches_in(list, pattern, from, to)
  claim never panics
  claim fails == (pattern.size == 0 or not 0 <= from <= to <= list.size)
  claim if succeeds { result == all[..min(max(limit, 0), all.size)] }
  claim if fails refusal { is_bad_search(refusal, pattern, from, to, list.size) }

  @check_search(piece, pattern, from, to)
  searches.first_few(@graph, piece.slot(), pattern, from, to, limit)
}

// Returns the path from a piece down to the literal that holds a position, or none if the piece has
// no such position.
pub fn Pieces.explain(self, piece: Piece, position: Int) -> List<Step>? {
  require @has(piece)
  claim never panics
  claim (result is not none) == (0 <= position < @expanded(piece).size)
  claim if result is some(steps) { paths.is_path_to(@graph, steps, piece.slot(), position) }

  if 0 <= position < @length(piece) { paths.path_to(@graph, piece.slot(), position) } else { none }
}

// Returns the same path for a person to read, counting from 1, as in: the 2nd item of "rib", which
// is the 3rd repeat of the 2nd part of "row".
pub fn Pieces.describe(self, piece: Piece, position: Int) -> Text? {
  require @has(piece)
  claim never panics
  claim (result is not none) == (0 <= position < @expanded(piece).size)

  paths.in_words(try @explain(piece, position), @names)
}

// The claims above are written in terms of these definitions, which are never compiled.

// The fully expanded list. Each builder's claim says what this is for the piece that it returns.
pub spec fn Pieces.expanded(self, piece: Piece) -> [T] { @graph.expanded(piece.slot()) }

// Whether a piece stands for this list.
pub spec fn Pieces.holds(self, piece: Piece, list: [T]) -> Bool {
  @has(piece) and identical(@expanded(piece), list)
}

// Whether a piece is the only new one, and has this recipe, which is what paths are numbered by.
spec fn Pieces.is_built_as(self, piece: Piece, recipe: Recipe, earlier: Pieces<T>) -> Bool {
  @graph.added(piece.slot(), earlier.graph) and @graph.recipe(piece.slot()) == recipe
}

// How many pieces a slice may build along an edge that's just before this position.
spec fn Pieces.allowance(self, piece: Piece, edge: Int) -> Int {
  edges.allowance(@graph, piece.slot(), edge)
}

pub spec fn Pieces.is_taken(self, name: Str?) -> Bool {
  name is some(text) and @find(text) is not none
}

// Whether a name, if there is one, now finds this piece, and every other finds what it did before.
pub spec fn Pieces.adds_name(self, name: Str?, piece: Piece, earlier: Pieces<T>) -> Bool {
  (if name is some(text) { @find(text) == piece } else { true })
    and every other: Text { name == other or @find(other) == earlier.find(other) }
}

// Whether a refusal says that this name is taken, and it is.
pub spec fn Pieces.is_clash(self, refusal: Refusal, name: Str?) -> Bool {
  refusal is :name_taken(text) and name == text and @is_taken(name)
}

// Whether a refusal says that this range isn't within this length, and it isn't.
pub spec fn is_out_of_range(refusal: Refusal, from: Int, to: Int, length: Int) -> Bool {
  refusal is :out_of_range(bounds)
    and bounds.from == from
    and bounds.to == to
    and bounds.length == length
    and not 0 <= from <= to <= length
}

// Whether a refusal gives the first thing that's wrong with a search.
pub spec fn is_bad_search<T: Owned>(
  refusal: Refusal,
  pattern: [T],
  from: Int,
  to: Int,
  length: Int,
) -> Bool {
  if pattern.size == 0 {
    refusal is :empty_pattern
  } else {
    is_out_of_range(refusal, from, to, length)
  }
}

// Whether each piece of an earlier container still has the same items, recipe and name.
pub spec fn Pieces.keeps_pieces_of(self, earlier: Pieces<T>) -> Bool {
  every piece: Piece {
    if earlier.has(piece) {
      @has(piece)
        and identical(@expanded(piece), earlier.expanded(piece))
        and @graph.recipe(piece.slot()) == earlier.graph.recipe(piece.slot())
        and @name_of(piece) == earlier.name_of(piece)
    }
  }
}

// Whether this has all of an earlier container's pieces, and any others were built under these ids.
pub spec fn Pieces.descends_from(self, earlier: Pieces<T>, ids: [Int]) -> Bool {
  @keeps_pieces_of(earlier) and every piece: Piece {
    if @has(piece) { earlier.has(piece) or piece.is_built_by(ids) }
  }
}
