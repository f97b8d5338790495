// If no id is used twice, containers only share the pieces that they inherited from one original.
part of proved

// A container descends from what it was before each call, under its own id, and a copy descends
// from its original under none. So that holds after any calls and copies, under the ids that built.
pub proof fn descent_adds_up(
  first: Pieces<Text>,
  second: Pieces<Text>,
  third: Pieces<Text>,
  ids: [Int],
  later_ids: [Int],
) {
  require second.descends_from(first, ids), third.descends_from(second, later_ids)
  claim first.descends_from(first, []) and third.descends_from(first, ids + later_ids)
}

pub proof fn copies_only_share_what_they_inherit(
  original: Pieces<Text>,
  a: Pieces<Text>,
  a_ids: [Int],
  b: Pieces<Text>,
  b_ids: [Int],
  piece: Piece,
) {
  require a.descends_from(original, a_ids), b.descends_from(original, b_ids)
  require every id in a_ids { not b_ids.has(id) }
  claim (a.has(piece) and b.has(piece)) == original.has(piece)
  claim if a.has(piece) and b.has(piece) { identical(a.expanded(piece), b.expanded(piece)) }
}

pub proof fn separate_containers_share_no_piece(
  new_a: Pieces<Text>,
  a: Pieces<Text>,
  a_ids: [Int],
  new_b: Pieces<Text>,
  b: Pieces<Text>,
  b_ids: [Int],
  piece: Piece,
) {
  require new_a.piece_count() == 0, a.descends_from(new_a, a_ids)
  require new_b.piece_count() == 0, b.descends_from(new_b, b_ids)
  require every id in a_ids { not b_ids.has(id) }
  claim not (a.has(piece) and b.has(piece))
}
