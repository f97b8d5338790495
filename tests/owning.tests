import repetition { Piece, Pieces }
import sim
import tasks
import ./model { Builds, Call, build_all }

type Use =
  | length
  | head
  | tail
  | get
  | items
  | fold
  | count
  | count_in
  | nth_match
  | next_match
  | previous_match
  | list_matches
  | explain
  | describe
  | name_of
  | concat
  | repeat
  | reverse
  | slice
  | repeat_to

fn panics(pieces: Pieces<Text>, own: Piece, piece: Piece, use: Use) -> Bool {
  tasks.isolated(() => {
    var chart = copy pieces
    match use {
      :length => _ = chart.length(piece)
      :head => _ = chart.head(piece)
      :tail => _ = chart.tail(piece)
      :get => _ = chart.get(piece, 0)
      :items => _ = chart.items(piece, 0, 1)
      :fold => _ = chart.fold(piece, item => item, (a, _) => a)
      :count => _ = chart.count(piece, ["slip"])
      :count_in => _ = chart.count_in(piece, ["slip"], 0, 1)
      :nth_match => _ = chart.nth_match(piece, ["slip"], 0, 1, 0)
      :next_match => _ = chart.next_match(piece, ["slip"], 0)
      :previous_match => _ = chart.previous_match(piece, ["slip"], 1)
      :list_matches => _ = chart.list_matches(piece, ["slip"], 0, 1, 1)
      :explain => _ = chart.explain(piece, 0)
      :describe => _ = chart.describe(piece, 0)
      :name_of => _ = chart.name_of(piece)
      :concat => _ = chart.concat([own, piece])
      :repeat => _ = chart.repeat(piece, 2)
      :reverse => _ = chart.reverse(piece)
      :slice => _ = chart.slice(piece, 0, 1)
      :repeat_to => _ = chart.repeat_to(piece, 0)
    }

    false
  }) catch tasks.StopReport(_) {
    true
  }
}

test "each call panics if it's given another container's piece" {
  var chart = Pieces<Text>.new(), other = Pieces<Text>.new()
  edge = chart.literal(["slip"])
  foreign = other.literal(["a", "b", "c"])
  use = each(Use.all)
  sim.allow_panics(1)
  expect panics(chart, edge, foreign, use)
  expect not panics(chart, edge, edge, use)
}

test "a piece doesn't pass for one of the same shape that has another name" {
  var chart = Pieces<Text>.new(id: 12_345)
  var draft = copy chart
  rib = chart.literal(["knit", "purl"], name: "rib")
  lace = draft.literal(["over", "together"], name: "lace")
  expect not draft.has(rib) and not chart.has(lace)
}

test "containers with different ids share no piece, even if they're built alike" (builds: Builds) {
  (first, second) = (build_all(builds, id: 1), build_all(builds, id: 2))
  for built in first.built {
    expect first.pieces.has(built.piece) and not second.pieces.has(built.piece)
  }
}

test "with the same id, a piece that passes for another's has that one's length and paths" (
  shared_builds: Builds,
  first_builds: Builds,
  second_builds: Builds,
) {
  first = build_all(shared_builds.first_items(8) + first_builds.first_items(8))
  second = build_all(shared_builds.first_items(8) + second_builds.first_items(8))
  for built in first.built {
    if not second.pieces.has(built.piece) { continue }
    for position in 0..=built.list.size {
      expect second.pieces.explain(built.piece, position)
        == first.pieces.explain(built.piece, position)
    }
  }
}

test "and its names, even if nothing else tells the two apart" (builds: Builds, others: Builds) {
  renamed = List.filled_by(builds.size, at => Call { ..builds[at], name: others.get(at)?.name })
  (first, second) = (build_all(builds), build_all(renamed))
  for built in first.built {
    if not second.pieces.has(built.piece) { continue }
    expect second.pieces.name_of(built.piece) == first.pieces.name_of(built.piece)
    for position in 0..built.list.size {
      expect second.pieces.describe(built.piece, position)
        == first.pieces.describe(built.piece, position)
    }
  }
}

test "a copy has the pieces from before it was made, and not those that differ afterward" {
  var chart = Pieces<Text>.new()
  rib = chart.literal(["knit", "purl"])
  var draft = copy chart
  twice = chart.repeat(rib, 2)
  out_and_back = draft.concat([rib, draft.reverse(rib)])
  expect draft.has(rib) and not draft.has(twice) and not chart.has(out_and_back)

  // These two calls are alike, but what came before them isn't.
  _ = chart.reverse(twice)
  expect not draft.has(chart.reverse(rib)) and not chart.has(draft.reverse(rib))
}

test "after an undo, a piece isn't taken for the one that was built in its place" {
  var chart = Pieces<Text>.new(id: 1)
  edge = chart.literal(["slip"], name: "edge")
  saved = copy chart
  knit = chart.literal(["knit"])

  var undone = saved.copy_with_id(2)
  purl = undone.literal(["purl"])
  expect undone.id() == 2 and chart.id() == 1
  expect not undone.has(knit) and not chart.has(purl)
  sim.allow_panics(1)
  expect panics(undone, edge, knit, :items)

  expect chart.find("edge") == edge and undone.find("edge") == edge
  expect chart.items(edge, 0, 1) == ["slip"] and undone.items(edge, 0, 1) == ["slip"]
  row = undone.concat([edge, purl])
  expect undone.items(row, 0, 2) == ["slip", "purl"]
}

test "copies with ids of their own, and copies of those, share only what was built before" {
  var first = Pieces<Int>.new(end_size: 3, id: 1)
  whole = first.literal([1, 2, 3, 4])
  var second = first.copy_with_id(2)
  (front, back) = (first.slice(whole, 0, 2), second.slice(whole, 2, 4))
  expect first.items(front, 0, 2) == [1, 2] and second.items(back, 0, 2) == [3, 4]
  expect not first.has(back) and not second.has(front)

  var third = second.copy_with_id(3)
  expect third.end_size() == 3 and third.head(whole) == [1, 2, 3]
  expect third.items(back, 0, 2) == [3, 4] and not third.has(front)

  (second_five, third_five) = (second.literal([5]), third.literal([5]))
  expect not second.has(third_five) and not third.has(second_five)
}

test "plain copies can confuse even different calls, as README.md warns" {
  var first = Pieces<Int>.new(id: 1)
  whole = first.literal([1, 2, 3, 4])
  var second = copy first
  expect first.slice(whole, 0, 2) == second.slice(whole, 2, 4)
}
