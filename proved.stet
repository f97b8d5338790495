// This file is only here for its proofs. A generic function is proved for the types that it's
// called with, so this makes each call for items of several types.

// This covers all of the package's modules.
must only panic explicitly

import ./groupings { can_fail, is_total }
import ./repetition { Piece, Pieces, Step }

part sums

pub type Stitch = knit | purl | cable(Int)
pub data Move { code: Text, feed: F64?, axes: List<Int> }

pub fn for_ints(edit pieces: Pieces<Int>, piece: Piece, items: [Int], n: Int, name: Str?) {
  make_each_call(edit pieces, piece, items, n, name)
}

pub fn for_texts(edit pieces: Pieces<Text>, piece: Piece, items: [Text], n: Int, name: Str?) {
  make_each_call(edit pieces, piece, items, n, name)
}

pub fn for_variants(
  edit pieces: Pieces<Stitch>,
  piece: Piece,
  items: [Stitch],
  n: Int,
  name: Str?,
) {
  make_each_call(edit pieces, piece, items, n, name)
}

pub fn for_records(edit pieces: Pieces<Move>, piece: Piece, items: [Move], n: Int, name: Str?) {
  make_each_call(edit pieces, piece, items, n, name)
}

pub fn for_floats(edit pieces: Pieces<F64>, piece: Piece, items: [F64], n: Int, name: Str?) {
  make_each_call(edit pieces, piece, items, n, name)
}

pub fn for_bytes(edit pieces: Pieces<u8>, piece: Piece, items: [u8], n: Int, name: Str?) {
  make_each_call(edit pieces, piece, items, n, name)
}

fn make_each_call<T: Owned + Copy + Equal>(
  edit pieces: Pieces<T>,
  piece: Piece,
  items: [T],
  n: Int,
  name: Str?,
) {
  if not pieces.has(piece) { return }
  _ = Pieces<T>.new()
  _ = pieces.copy_with_id(n)
  _ = pieces.literal(copy items, name)
  _ = pieces.concat([piece], name)
  _ = pieces.repeat(piece, n, name)
  _ = pieces.reverse(piece, name)
  _ = pieces.slice(piece, 1, n, name)
  _ = pieces.repeat_to(piece, n, 1, name)
  _ = pieces.find(name else "")
  _ = pieces.name_of(piece)
  _ = pieces.length(piece)
  _ = pieces.head(piece)
  _ = pieces.tail(piece)
  _ = pieces.get(piece, n)
  _ = pieces.items(piece, 1, n)
  _ = pieces.explain(piece, n)
  _ = pieces.describe(piece, n)
  _ = pieces.count(piece, items)
  _ = pieces.count_in(piece, items, 1, n)
  _ = pieces.nth_match(piece, items, 1, n, n)
  _ = pieces.next_match(piece, items, n)
  _ = pieces.previous_match(piece, items, n)
  _ = pieces.list_matches(piece, items, 1, n, n)
  _ = pieces.fold(piece, item => item, (_, last) => last)
}

pub fn fold_any(
  pieces: Pieces<Int>,
  piece: Piece,
  of_item: fn(Int) -> Int,
  combine: fn(Int, Int) -> Int,
) -> Int? {
  require pieces.has(piece)
  claim never panics

  pieces.fold(piece, of_item, combine)
}

// A container descends from what it was before each call, under its own id, and a copy descends
// from its original under none. So that holds after any calls and copies, under the ids that built.
pub proof fn descent_adds_up(
  first: Pieces<Text>,
  second: Pieces<Text>,
  third: Pieces<Text>,
  ids: [Int],
  later_ids: [Int],
) {
  require second.descends_from(first, ids), third.descends_from(second, later_ids)
  claim first.descends_from(first, []) and third.descends_from(first, ids + later_ids)
}

pub proof fn copies_only_share_what_they_inherit(
  original: Pieces<Text>,
  a: Pieces<Text>,
  a_ids: [Int],
  b: Pieces<Text>,
  b_ids: [Int],
  piece: Piece,
) {
  require a.descends_from(original, a_ids), b.descends_from(original, b_ids)
  require every id in a_ids { not b_ids.has(id) }
  claim (a.has(piece) and b.has(piece)) == original.has(piece)
  claim if a.has(piece) and b.has(piece) { identical(a.expanded(piece), b.expanded(piece)) }
}

pub proof fn separate_containers_share_no_piece(
  new_a: Pieces<Text>,
  a: Pieces<Text>,
  a_ids: [Int],
  new_b: Pieces<Text>,
  b: Pieces<Text>,
  b_ids: [Int],
  piece: Piece,
) {
  require new_a.piece_count() == 0, a.descends_from(new_a, a_ids)
  require new_b.piece_count() == 0, b.descends_from(new_b, b_ids)
  require every id in a_ids { not b_ids.has(id) }
  claim not (a.has(piece) and b.has(piece))
}

// A path's first turn has the number that the part had in the list which `concat` was given. This
// is also what proves that `concat` doesn't panic on its container's own parts, named or not.
pub fn numbers_parts_as_given(
  edit pieces: Pieces<Int>,
  parts: [Piece],
  name: Str?,
  position: Int,
) -> List<Step>? {
  require every part in parts { pieces.has(part) }
  claim never panics
  claim if succeeds and result is some(steps) {
    steps.size > 1 and steps[0].turn is :part(n) and parts.get(n) == steps[1].piece
  }

  whole = pieces.concat(parts, name)
  pieces.explain(whole, position)
}

pub data Stopped { code: Int }

pub fn fold_any_that_can_fail(
  pieces: Pieces<Int>,
  piece: Piece,
  of_item: fn(Int) -> Int fails Stopped,
  combine: fn(Int, Int) -> Int fails Stopped,
) -> Int? fails Stopped {
  require pieces.has(piece)
  claim never panics

  pieces.fold(piece, of_item, combine)
}
