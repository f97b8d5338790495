// What a container shares with its copies, whether they're plain or have ids of their own.
import repetition { Pieces }
import sim
import ./model { Call, Model, build_all, names }
import ./owning { panics }

// These make families of containers, in which no id is used twice, and no plain copy is built in.
// A u8 picks one of the containers. Making a call in all of them keeps their shapes alike.
type Event = start | save(u8) | branch(u8) | build(u8, Call) | build_in_all(Call)
type Events = List<Event> where it.size <= 14

// For each of the container's pieces, `origins` has the number of the call that built it.
data Member { model: Model, origins: List<Int>, is_plain_copy: Bool = false }
data Family { members: List<Member> = [], calls: Int = 0 }

fn Family.pick(self, pick: u8) -> Int { Int(pick) % @members.size }

fn Family.apply(edit self, event: Event) {
  new_id = @members.size
  match event {
    :start => {
      @calls += 1
      @members.push(Member { model: build_all([], id: new_id), origins: [@calls] })
    }
    :save(pick) => @members.push(Member { ..@members[@pick(pick)], is_plain_copy: true })
    :branch(pick) => {
      Member { model, origins, .. } = @members[@pick(pick)]
      pieces = model.pieces.copy_with_id(new_id)
      @members.push(Member { model: Model { pieces, built: model.built }, origins })
    }
    :build(pick, call) => @build(@pick(pick), call)
    :build_in_all(call) => for at in 0..@members.size { @build(at, call) }
  }
}

fn Family.build(edit self, at: Int, call: Call) {
  @calls += 1
  edit member = @members[at]
  if member.is_plain_copy { return }
  member.model.build(call.build, call.name.map(number => names[number]))
  member.origins.grow_to(member.model.pieces.piece_count(), @calls)
}

test "a container has just the pieces that it built or inherited, and reads each one's own items" (
  events: Events,
) {
  var family = Family {}
  family.apply(:start)
  for event in events { family.apply(event) }

  for owner in family.members {
    for built in owner.model.built {
      origin = owner.origins[built.piece.index]
      for other in family.members {
        pieces = other.model.pieces
        expect pieces.has(built.piece) == (other.origins.get(built.piece.index) == origin)
        if not pieces.has(built.piece) { continue }
        expect pieces.items(built.piece, 0, pieces.length(built.piece)) == built.list
        expect pieces.explain(built.piece, 0) == owner.model.pieces.explain(built.piece, 0)
        if built.name is some(name) { expect pieces.find(name) == built.piece }
      }
    }
  }
}

test "a copy has the pieces from before it was made, and not those that differ afterward" {
  var chart = Pieces<Text>.new()
  rib = chart.literal(["knit", "purl"])
  var draft = copy chart
  twice = chart.repeat(rib, 2)
  out_and_back = draft.concat([rib, draft.reverse(rib)])
  expect draft.has(rib) and not draft.has(twice) and not chart.has(out_and_back)

  // These two calls are alike, but what came before them isn't.
  _ = chart.reverse(twice)
  expect not draft.has(chart.reverse(rib)) and not chart.has(draft.reverse(rib))
}

test "a piece doesn't pass for one of the same shape that has another name" {
  var chart = Pieces<Text>.new(id: 12_345)
  var draft = copy chart
  rib = chart.literal(["knit", "purl"], name: "rib")
  lace = draft.literal(["over", "together"], name: "lace")
  expect not draft.has(rib) and not chart.has(lace)
}

test "after an undo, a piece isn't taken for the one that was built in its place" {
  var chart = Pieces<Text>.new(id: 1)
  edge = chart.literal(["slip"], name: "edge")
  saved = copy chart
  knit = chart.literal(["knit"])

  var undone = saved.copy_with_id(2)
  purl = undone.literal(["purl"])
  expect undone.id() == 2 and chart.id() == 1
  expect not undone.has(knit) and not chart.has(purl)
  sim.allow_panics(1)
  expect panics(undone, edge, knit, :items)

  expect chart.find("edge") == edge and undone.find("edge") == edge
  expect chart.items(edge, 0, 1) == ["slip"] and undone.items(edge, 0, 1) == ["slip"]
  row = undone.concat([edge, purl])
  expect undone.items(row, 0, 2) == ["slip", "purl"]
}

test "copies with ids of their own, and copies of those, share only what was built before" {
  var first = Pieces<Int>.new(end_size: 3, id: 1)
  whole = first.literal([1, 2, 3, 4])
  var second = first.copy_with_id(2)
  (front, back) = (first.slice(whole, 0, 2), second.slice(whole, 2, 4))
  expect first.items(front, 0, 2) == [1, 2] and second.items(back, 0, 2) == [3, 4]
  expect not first.has(back) and not second.has(front)

  var third = second.copy_with_id(3)
  expect third.end_size() == 3 and third.head(whole) == [1, 2, 3]
  expect third.items(back, 0, 2) == [3, 4] and not third.has(front)

  (second_five, third_five) = (second.literal([5]), third.literal([5]))
  expect not second.has(third_five) and not third.has(second_five)
}

test "plain copies can confuse even different calls, as README.md warns" {
  var first = Pieces<Int>.new(id: 1)
  whole = first.literal([1, 2, 3, 4])
  var second = copy first
  expect first.slice(whole, 0, 2) == second.slice(whole, 2, 4)
}

test "a copy that's given its original's id is a plain copy" {
  var original = Pieces<Int>.new(id: 7)
  pair = original.literal([1, 2])
  var same = original.copy_with_id(7)
  expect same.has(pair) and same.items(pair, 0, 2) == [1, 2]

  (five, six) = (original.literal([5]), same.literal([6]))
  expect five == six and same.items(five, 0, 1) == [6]
}

test "a copy can have any id, inherits the names so far, and keeps its later ones to itself" {
  var original = Pieces<Int>.new()
  rib = original.literal([1, 2], name: "rib")
  var least = original.copy_with_id(Int.min_value())
  var greatest = original.copy_with_id(Int.max_value())
  expect least.id() == Int.min_value() and greatest.id() == Int.max_value()

  twice = least.repeat(rib, 2, name: "row")
  back = greatest.reverse(rib, name: "row")
  expect least.find("row") == twice and least.length(twice) == 4
  expect least.items(twice, 0, 4) == [1, 2, 1, 2]
  expect greatest.find("row") == back and greatest.length(back) == 2
  expect greatest.items(back, 0, 2) == [2, 1]
  expect original.find("row") is none
  expect least.literal([3], name: "rib") fails :name_taken("rib")
}
