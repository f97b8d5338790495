// Draws families of containers, in which no id is used twice, and no plain copy is built in.
import repetition { Pieces }
import ./model { Call, Model, build_all, names }

// A u8 picks one of the containers. Making a call in all of them keeps their shapes alike.
type Event = start | save(u8) | branch(u8) | build(u8, Call) | build_in_all(Call)
type Events = List<Event> where it.size <= 14

// For each of the container's pieces, `origins` has the number of the call that built it.
data Member { model: Model, origins: List<Int>, is_plain_copy: Bool = false }
data Family { members: List<Member> = [], calls: Int = 0 }

fn Family.pick(self, pick: u8) -> Int { Int(pick) % @members.size }

fn Family.apply(edit self, event: Event) {
  new_id = @members.size
  match event {
    :start => {
      @calls += 1
      @members.push(Member { model: build_all([], id: new_id), origins: [@calls] })
    }
    :save(pick) => @members.push(Member { ..@members[@pick(pick)], is_plain_copy: true })
    :branch(pick) => {
      Member { model, origins, .. } = @members[@pick(pick)]
      pieces = model.pieces.copy_with_id(new_id)
      @members.push(Member { model: Model { pieces, built: model.built }, origins })
    }
    :build(pick, call) => @build(@pick(pick), call)
    :build_in_all(call) => for at in 0..@members.size { @build(at, call) }
  }
}

fn Family.build(edit self, at: Int, call: Call) {
  @calls += 1
  edit member = @members[at]
  if member.is_plain_copy { return }
  member.model.build(call.build, call.name.map(number => names[number]))
  member.origins.grow_to(member.model.pieces.piece_count(), @calls)
}

test "a container has just the pieces that it built or inherited, and reads each one's own items" (
  events: Events,
) {
  var family = Family {}
  family.apply(:start)
  for event in events { family.apply(event) }

  for owner in family.members {
    for built in owner.model.built {
      origin = owner.origins[built.piece.index]
      for other in family.members {
        pieces = other.model.pieces
        expect pieces.has(built.piece) == (other.origins.get(built.piece.index) == origin)
        if not pieces.has(built.piece) { continue }
        expect pieces.items(built.piece, 0, pieces.length(built.piece)) == built.list
        expect pieces.explain(built.piece, 0) == owner.model.pieces.explain(built.piece, 0)
        if built.name is some(name) { expect pieces.find(name) == built.piece }
      }
    }
  }
}

test "a copy that's given its original's id is a plain copy" {
  var original = Pieces<Int>.new(id: 7)
  pair = original.literal([1, 2])
  var same = original.copy_with_id(7)
  expect same.has(pair) and same.items(pair, 0, 2) == [1, 2]

  (five, six) = (original.literal([5]), same.literal([6]))
  expect five == six and same.items(five, 0, 1) == [6]
}

test "a copy can have any id, inherits the names so far, and keeps its later ones to itself" {
  var original = Pieces<Int>.new()
  rib = original.literal([1, 2], name: "rib")
  var least = original.copy_with_id(Int.min_value())
  var greatest = original.copy_with_id(Int.max_value())
  expect least.id() == Int.min_value() and greatest.id() == Int.max_value()

  twice = least.repeat(rib, 2, name: "row")
  back = greatest.reverse(rib, name: "row")
  expect least.find("row") == twice and least.length(twice) == 4
  expect least.items(twice, 0, 4) == [1, 2, 1, 2]
  expect greatest.find("row") == back and greatest.length(back) == 2
  expect greatest.items(back, 0, 2) == [2, 1]
  expect original.find("row") is none
  expect least.literal([3], name: "rib") fails :name_taken("rib")
}
