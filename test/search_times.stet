// Times each search against a count of the same piece. The times are this thread's own, so other
// work on the machine has little effect on them.
import repetition { Piece, Pieces, Refusal }
import unix { Process }

const most_counts = 12

// A time that's shorter than this is mostly noise.
const least_nanos = 100_000

type Search = count_in | nth | next | previous | list

data WrongAnswer {}
data TooSlow { case: Text, search: Search, counts: Int }

fn nanos_for(call: fn() fails Refusal) -> Int {
  start = Process.read_clock(:thread)
  call()
  max(Process.read_clock(:thread) - start, least_nanos)
}

// A machine's speed varies, so a search that seems too slow is timed again, beside a new count.
fn check_time(case: Str, search: Search, count: fn() fails Refusal, call: fn() fails Refusal) {
  var counts = 0
  for _ in 0..5 {
    count_nanos = nanos_for(count)
    counts = nanos_for(call).ceil_div(count_nanos)
    if counts <= most_counts { return }
  }

  fail TooSlow { case, search, counts }
}

fn reversed_load() {
  var pieces = Pieces<Int>.new()
  idle = pieces.repeat(pieces.literal([0]), 5000)
  load = pieces.reverse(pieces.concat([pieces.literal([1])] + List.filled(20_000, idle)))
  pattern = List.filled(3999, 0) + [1]
  (length, position) = (100_000_001, 99_996_001)

  var is_right = pieces.length(load) == length and pieces.count(load, pattern) == 1
  for search in Search.all {
    check_time(
      "the reversed load",
      search,
      () => _ = pieces.count(load, pattern),
      () => {
        is_right = is_right and match search {
          :count_in => pieces.count_in(load, pattern, 1, length) == 1
          :nth => pieces.nth_match(load, pattern, 0, length, 0) == position
          :next => pieces.next_match(load, pattern, 0) == position
          :previous => pieces.previous_match(load, pattern, length) == position
          :list => pieces.list_matches(load, pattern, 0, length, 10) == [position]
        }
      },
    )
  }

  if not is_right { fail WrongAnswer {} }
}

// The sizes of the parts that are joined, and of the pattern that's looked for in them.
data Body { name: Text, sizes: List<Int>, pattern_size: Int }

const bodies: List<Body> = [
  Body { name: "long parts", sizes: List.filled(10, 1000), pattern_size: 1000 },
  Body { name: "short parts", sizes: List.filled(1500, 1), pattern_size: 500 },
  Body { name: "one large part", sizes: [6000], pattern_size: 1000 },
  Body { name: "one part that just fits", sizes: [2000], pattern_size: 2000 },
  Body { name: "one small part", sizes: [100], pattern_size: 2000 },
]

// These are far quicker to join in one order than in the other. They aren't repeated or used
// twice, since a scan of that one join would take longer than all the rest.
const lopsided_bodies: List<Body> = [
  Body { name: "short, then long", sizes: List.filled(500, 1) + [20_000], pattern_size: 20_000 },
  Body {
    name: "long, then short",
    sizes: [20_000].list() + List.filled(500, 1),
    pattern_size: 20_000,
  },
]

// Where a list of zeros has a 1. In a pattern, that sets how far a comparison gets from each end.
type Mark = nowhere | first | middle | last

type Layout = once | repeated | there_and_back | nested

fn marked(size: Int, mark: Mark) -> List<Int> {
  List.filled_by(size, at => Int(match mark {
    :nowhere => false
    :first => at == 0
    :middle => at == size / 2
    :last => at == size - 1
  }))
}

fn build(edit pieces: Pieces<Int>, body: Body, mark: Mark, layout: Layout) -> Piece {
  items = marked(body.sizes.sum(), mark)
  var parts = List<Piece>(), start = 0
  for size in body.sizes {
    parts.push(pieces.literal(copy items[start..start + size]))
    start += size
  }

  var piece = pieces.concat(parts)
  match layout {
    :once => {}
    :repeated => piece = pieces.repeat(piece, 1_000_000)
    :there_and_back => piece = pieces.concat([piece, pieces.reverse(piece)])
    :nested => for _ in 0..3 { piece = pieces.reverse(pieces.repeat(piece, 3)) }
  }

  piece
}

// Searches for the matches at each end of the piece, and from inside it.
fn check_searches(case: Str, pieces: Pieces<Int>, piece: Piece, pattern: [Int]) {
  length = pieces.length(piece)
  total = pieces.count(piece, pattern)
  for search in Search.all {
    for from in [0, length / 3 + 1] {
      check_time(
        case,
        search,
        () => _ = pieces.count(piece, pattern),
        () => match search {
          :count_in => _ = pieces.count_in(piece, pattern, from, length - 1)
          :nth => _ = pieces.nth_match(piece, pattern, from, length, total / 2)
          :next => _ = pieces.next_match(piece, pattern, from)
          :previous => _ = pieces.previous_match(piece, pattern, length - from)
          :list => _ = pieces.list_matches(piece, pattern, from, length - 1, 10)
        },
      )
    }
  }
}

fn every_way(body: Body, mark: Mark, layout: Layout) {
  var pieces = Pieces<Int>.new()
  forward = build(edit pieces, body, mark, layout)
  backward = pieces.reverse(forward)
  for pattern_mark in Mark.all {
    pattern = marked(body.pattern_size, pattern_mark)
    case = "{body.name}, {layout}, with a 1 {mark} in it and {pattern_mark} in the pattern"
    check_searches(case, pieces, forward, pattern)
    check_searches("the reverse of {case}", pieces, backward, pattern)
  }
}

fn main() {
  for mark in Mark.all {
    for body in lopsided_bodies { every_way(body, mark, :once) }
    for body in bodies {
      for layout in Layout.all { every_way(body, mark, layout) }
    }
  }

  reversed_load()
}
