// Draws families of containers, in which no id is used twice, and no plain copy is built in.
import ./model { Call, Model, build_all, names }

// A u8 picks one of the containers. Making a call in all of them keeps their shapes alike.
type Event = start | save(u8) | branch(u8) | build(u8, Call) | build_in_all(Call)
type Events = List<Event> where it.size <= 14

// For each of the container's pieces, `origins` has the number of the call that built it.
data Member { model: Model, origins: List<Int>, is_plain_copy: Bool = false }
data Family { members: List<Member> = [], calls: Int = 0 }

fn Family.pick(self, pick: u8) -> Int { Int(pick) % @members.size }

fn Family.apply(edit self, event: Event) {
  new_id = @members.size
  match event {
    :start => {
      @calls += 1
      @members.push(Member { model: build_all([], id: new_id), origins: [@calls] })
    }
    :save(pick) => @members.push(Member { ..@members[@pick(pick)], is_plain_copy: true })
    :branch(pick) => {
      Member { model, origins, .. } = @members[@pick(pick)]
      pieces = model.pieces.copy_with_id(new_id)
      @members.push(Member { model: Model { pieces, built: model.built }, origins })
    }
    :build(pick, call) => @build(@pick(pick), call)
    :build_in_all(call) => for at in 0..@members.size { @build(at, call) }
  }
}

fn Family.build(edit self, at: Int, call: Call) {
  @calls += 1
  edit member = @members[at]
  if member.is_plain_copy { return }
  member.model.build(call.build, call.name.map(number => names[number]))
  member.origins.grow_to(member.model.pieces.piece_count(), @calls)
}

test "a container has just the pieces that it built or inherited, and reads each one's own items" (
  events: Events,
) {
  var family = Family {}
  family.apply(:start)
  for event in events { family.apply(event) }

  for owner in family.members {
    for built in owner.model.built {
      origin = owner.origins[built.piece.index]
      for other in family.members {
        pieces = other.model.pieces
        expect pieces.has(built.piece) == (other.origins.get(built.piece.index) == origin)
        if not pieces.has(built.piece) { continue }
        expect pieces.items(built.piece, 0, pieces.length(built.piece)) == built.list
        expect pieces.explain(built.piece, 0) == owner.model.pieces.explain(built.piece, 0)
        if built.name is some(name) { expect pieces.find(name) == built.piece }
      }
    }
  }
}
