// How a container tells its own pieces from another's. copying.tests covers what a copy inherits.
import repetition { Piece, Pieces }
import sim
import tasks
import ./model { Builds, Call, build_all }

pub type Use =
  | length
  | head
  | tail
  | get
  | items
  | fold
  | count
  | count_in
  | nth_match
  | next_match
  | previous_match
  | list_matches
  | explain
  | describe
  | name_of
  | concat
  | repeat
  | reverse
  | slice
  | repeat_to

pub fn panics(pieces: Pieces<Text>, own: Piece, piece: Piece, use: Use) -> Bool {
  tasks.isolated(() => {
    var chart = copy pieces
    match use {
      :length => _ = chart.length(piece)
      :head => _ = chart.head(piece)
      :tail => _ = chart.tail(piece)
      :get => _ = chart.get(piece, 0)
      :items => _ = chart.items(piece, 0, 1)
      :fold => _ = chart.fold(piece, item => item, (a, _) => a)
      :count => _ = chart.count(piece, ["slip"])
      :count_in => _ = chart.count_in(piece, ["slip"], 0, 1)
      :nth_match => _ = chart.nth_match(piece, ["slip"], 0, 1, 0)
      :next_match => _ = chart.next_match(piece, ["slip"], 0)
      :previous_match => _ = chart.previous_match(piece, ["slip"], 1)
      :list_matches => _ = chart.list_matches(piece, ["slip"], 0, 1, 1)
      :explain => _ = chart.explain(piece, 0)
      :describe => _ = chart.describe(piece, 0)
      :name_of => _ = chart.name_of(piece)
      :concat => _ = chart.concat([own, piece])
      :repeat => _ = chart.repeat(piece, 2)
      :reverse => _ = chart.reverse(piece)
      :slice => _ = chart.slice(piece, 0, 1)
      :repeat_to => _ = chart.repeat_to(piece, 0)
    }

    false
  }) catch tasks.StopReport(_) {
    true
  }
}

test "each call panics if it's given another container's piece" {
  var chart = Pieces<Text>.new(), other = Pieces<Text>.new()
  edge = chart.literal(["slip"])
  foreign = other.literal(["a", "b", "c"])
  use = each(Use.all)
  sim.allow_panics(1)
  expect panics(chart, edge, foreign, use)
  expect not panics(chart, edge, edge, use)
}

test "containers with different ids share no piece, even if they're built alike" (builds: Builds) {
  (first, second) = (build_all(builds, id: 1), build_all(builds, id: 2))
  for built in first.built {
    expect first.pieces.has(built.piece) and not second.pieces.has(built.piece)
  }
}

test "with the same id, a piece that passes for another's has that one's length and paths" (
  shared_builds: Builds,
  first_builds: Builds,
  second_builds: Builds,
) {
  first = build_all(shared_builds.first_items(8) + first_builds.first_items(8))
  second = build_all(shared_builds.first_items(8) + second_builds.first_items(8))
  for built in first.built {
    if not second.pieces.has(built.piece) { continue }
    for position in 0..=built.list.size {
      expect second.pieces.explain(built.piece, position)
        == first.pieces.explain(built.piece, position)
    }
  }
}

test "with the same id and shapes, a piece that passes for another's has that one's names" (
  builds: Builds,
  others: Builds,
) {
  renamed = List.filled_by(builds.size, at => Call { ..builds[at], name: others.get(at)?.name })
  (first, second) = (build_all(builds), build_all(renamed))
  for built in first.built {
    if not second.pieces.has(built.piece) { continue }
    expect second.pieces.name_of(built.piece) == first.pieces.name_of(built.piece)
    for position in 0..built.list.size {
      expect second.pieces.describe(built.piece, position)
        == first.pieces.describe(built.piece, position)
    }
  }
}
