// Times each search against a count of the same piece. The times are this thread's own, so other
// work on the machine has little effect on them.
import repetition { Piece, Pieces, Refusal }
import unix { Process }

const most_counts = 12

// A time that's shorter than this is mostly noise.
const least_nanos = 100_000

type Search = count_in | nth | next | previous | list

data WrongAnswer {}
data TooSlow { case: Text, search: Search, counts: Int }

fn nanos_for(call: fn() fails Refusal) -> Int {
  start = Process.read_clock(:thread)
  call()
  max(Process.read_clock(:thread) - start, least_nanos)
}

// Noise only makes a call slower, so a search that seems too slow gets two more tries.
fn check_time(case: Str, search: Search, count_nanos: Int, call: fn() fails Refusal) {
  var counts = 0
  for _ in 0..3 {
    counts = nanos_for(call).ceil_div(count_nanos)
    if counts <= most_counts { return }
  }

  fail TooSlow { case, search, counts }
}

fn reversed_load() {
  var pieces = Pieces<Int>.new()
  idle = pieces.repeat(pieces.literal([0]), 5000)
  load = pieces.reverse(pieces.concat([pieces.literal([1])] + List.filled(20_000, idle)))
  pattern = List.filled(3999, 0) + [1]
  (length, position) = (100_000_001, 99_996_001)

  var is_right = pieces.length(load) == length
  count_nanos = nanos_for(() => is_right = is_right and pieces.count(load, pattern) == 1)
  for search in Search.all {
    check_time("the reversed load", search, count_nanos, () => {
      is_right = is_right and match search {
        :count_in => pieces.count_in(load, pattern, 1, length) == 1
        :nth => pieces.nth_match(load, pattern, 0, length, 0) == position
        :next => pieces.next_match(load, pattern, 0) == position
        :previous => pieces.previous_match(load, pattern, length) == position
        :list => pieces.list_matches(load, pattern, 0, length, 10) == [position]
      }
    })
  }

  if not is_right { fail WrongAnswer {} }
}

fn main() { reversed_load() }
