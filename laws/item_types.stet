// A generic function is proved for the types that it's called with, so this makes each call for
// items of several types.
part of proved

pub type Stitch = knit | purl | cable(Int)
pub data Move { code: Text, feed: F64?, axes: List<Int> }

pub fn for_ints(edit pieces: Pieces<Int>, piece: Piece, items: [Int], n: Int, name: Str?) {
  make_each_call(edit pieces, piece, items, n, name)
}

pub fn for_texts(edit pieces: Pieces<Text>, piece: Piece, items: [Text], n: Int, name: Str?) {
  make_each_call(edit pieces, piece, items, n, name)
}

pub fn for_variants(
  edit pieces: Pieces<Stitch>,
  piece: Piece,
  items: [Stitch],
  n: Int,
  name: Str?,
) {
  make_each_call(edit pieces, piece, items, n, name)
}

pub fn for_records(edit pieces: Pieces<Move>, piece: Piece, items: [Move], n: Int, name: Str?) {
  make_each_call(edit pieces, piece, items, n, name)
}

pub fn for_floats(edit pieces: Pieces<F64>, piece: Piece, items: [F64], n: Int, name: Str?) {
  make_each_call(edit pieces, piece, items, n, name)
}

pub fn for_bytes(edit pieces: Pieces<u8>, piece: Piece, items: [u8], n: Int, name: Str?) {
  make_each_call(edit pieces, piece, items, n, name)
}

fn make_each_call<T: Owned + Copy + Equal>(
  edit pieces: Pieces<T>,
  piece: Piece,
  items: [T],
  n: Int,
  name: Str?,
) {
  if not pieces.has(piece) { return }
  _ = Pieces<T>.new()
  _ = pieces.copy_with_id(n)
  _ = pieces.literal(copy items, name)
  _ = pieces.concat([piece], name)
  _ = pieces.repeat(piece, n, name)
  _ = pieces.reverse(piece, name)
  _ = pieces.slice(piece, 1, n, name)
  _ = pieces.repeat_to(piece, n, 1, name)
  _ = pieces.find(name else "")
  _ = pieces.name_of(piece)
  _ = pieces.length(piece)
  _ = pieces.head(piece)
  _ = pieces.tail(piece)
  _ = pieces.get(piece, n)
  _ = pieces.items(piece, 1, n)
  _ = pieces.explain(piece, n)
  _ = pieces.describe(piece, n)
  _ = pieces.count(piece, items)
  _ = pieces.count_in(piece, items, 1, n)
  _ = pieces.nth_match(piece, items, 1, n, n)
  _ = pieces.next_match(piece, items, n)
  _ = pieces.previous_match(piece, items, n)
  _ = pieces.list_matches(piece, items, 1, n, n)
  _ = pieces.fold(piece, item => item, (_, last) => last)
}
