// Builds the same pieces twice: in a container, and as plain lists that are fully expanded.
import repetition { Piece, Pieces }

// With so few letters, a pattern often matches.
pub type Letter = a | b | c

pub type Word = List<Letter> where it.size <= 5
pub type Picks = List<u8> where it.size <= 4
pub type Times = Int where 0 <= it <= 7
pub type EndSize = Int where 0 <= it <= 6

// A u8 picks one of the earlier pieces, counting back from the newest, so that pieces nest.
pub type Build =
  | literal(Word)
  | concat(Picks)
  | repeat(u8, Times)
  | reverse(u8)
  | slice(u8, u16, u16)
  | repeat_to(u8, u8, u16)

// There are few names, so that a call often asks for one that's taken.
pub const names: List<Text> = ["row", "Row", "row ", "", "rib", "\"é\""]

pub type NameNumber = Int where 0 <= it < 6
pub data Call { build: Build, name: NameNumber? = none }
pub type Builds = List<Call> where it.size <= 16

// The inner pieces are those that this one was built from, in order.
pub data Built { piece: Piece, list: List<Letter>, build: Build, inner: List<Piece>, name: Text? }
pub data Model { pieces: Pieces<Letter>, built: List<Built> }

// A step whose list would be longer than this is left out, since the model has to expand it.
const longest_list = 300

pub fn build_all(builds: Builds, end_size: EndSize = 2, id: Int = 0) -> Model {
  var model = Model { pieces: Pieces<Letter>.new(end_size, id), built: [] }
  model.build(:literal([:a, :a, :b, :c]), none)
  for call in builds {
    model.build(call.build, call.name.map(number => names[number]))
  }

  model
}

pub fn Model.pick(self, pick: u8) -> Built { @built[@built.size - 1 - Int(pick) % @built.size] }

// Makes a range of this piece out of any two numbers, which say how much to drop from each end.
pub fn Built.range(self, a: u16, b: u16) -> (Int, Int) {
  from = Int(a) % (@list.size + 1)
  (from, @list.size - Int(b) % (@list.size - from + 1))
}

// Makes a start in this unit, from 0 to its length, out of any number.
pub fn Built.start(self, number: u16) -> Int { Int(number) % (@list.size + 1) }

// If the name is taken, the call has to be refused, and is then made again with no name.
pub fn Model.build(edit self, build: Build, name: Text?) {
  list: List<Letter> = match build {
    :literal(word) => word
    :concat(picks) => picks.flat_map(pick => @pick(pick).list)
    :repeat(pick, times) => List.filled(times, @pick(pick).list).flat_map(unit => unit)
    :reverse(pick) => @pick(pick).list.reversed()
    :slice(pick, a, b) => {
      (from, to) = @pick(pick).range(a, b)
      copy @pick(pick).list[from..to]
    }
    :repeat_to(pick, length, number) => {
      unit = @pick(pick)
      if unit.list.is_empty() and length > 0 {
        expect @call(build, [unit.piece], none) fails :nothing_to_repeat
        return
      }

      start = unit.start(number)
      var enough = List<Letter>()
      while enough.size < start + length { enough.extend(unit.list) }
      copy enough[start..start + length]
    }
  }

  if list.size > longest_list { return }

  inner: List<Piece> = match build {
    :literal(_) => []
    :concat(picks) => picks.map(pick => @pick(pick).piece)
    :repeat(pick, _) | :reverse(pick) | :slice(pick, _, _) | :repeat_to(pick, _, _) => [
      @pick(pick).piece,
    ]
  }

  var free_name = name
  if name is some(text) and @built.any(built => built.name == text) {
    count = @pieces.piece_count()
    expect @call(build, inner, name) fails :name_taken(text)
    expect @pieces.piece_count() == count
    free_name = none
  }

  piece = @call(build, inner, free_name)
  @built.push(Built { piece, list, build, inner, name: free_name })
}

fn Model.call(edit self, build: Build, inner: [Piece], name: Str?) -> Piece {
  match build {
    :literal(word) => @pieces.literal(word, name)
    :concat(_) => @pieces.concat(inner, name)
    :repeat(_, times) => @pieces.repeat(inner[0], times, name)
    :reverse(_) => @pieces.reverse(inner[0], name)
    :slice(pick, a, b) => {
      (from, to) = @pick(pick).range(a, b)
      @pieces.slice(inner[0], from, to, name)
    }
    :repeat_to(pick, length, number) =>
      @pieces.repeat_to(inner[0], length, @pick(pick).start(number), name)
  }
}

// The positions of the matches that lie wholly inside from..to, found by trying each in turn.
pub fn matches_in(list: [Letter], pattern: [Letter], from: Int, to: Int) -> List<Int> {
  var found = List<Int>()
  for start in from..to {
    if list[start..to].starts_with(pattern) { found.push(start) }
  }

  found
}

pub fn all_matches(list: [Letter], pattern: [Letter]) -> List<Int> {
  matches_in(list, pattern, 0, list.size)
}
