// Folds a piece with an associative function, by folding each piece inside it once.
import ./graph { Graph, Slot, end_of }
import ./groupings { can_fail, failure_spreads, is_total, totals_join }
import ./lists { Expansion, repeated, repeats_add, reversed_repeat }
import ./views { View, list_of }

// Returns none for an empty piece.
pub fn fold<T: Owned + Copy, R: Owned + Copy, E>(
  graph: Graph<T>,
  piece: Slot,
  of_item: fn(T) -> R fails E,
  combine: fn(R, R) -> R fails E,
) -> R? fails E {
  require graph.has(piece)

  spec list = graph.expanded(piece)
  claim if succeeds {
    if result is some(total) { is_total(list, total, of_item, combine) } else { list.size == 0 }
  }

  claim if fails { can_fail(list, of_item, combine) }

  if graph.length(piece) == 0 { return none }
  var totals = Map<View, R>()
  needed = views.needed_for(graph, piece)
  last_uses = views.last_uses(graph, needed)
  for at, view in needed {
    invariant every done in needed[..at] {
      totals.has(done)
        or (done.piece.index < piece.index and last_uses.get(done) is some(last) and last < at)
    }

    invariant are_totals(graph, totals, of_item, combine)

    proof failure_rises(graph, piece, needed, view, of_item, combine)
    totals[view] = fold_view(graph, view, totals, of_item, combine)

    // A total can be as large as its piece, so keeping them all could take quadratic memory.
    for inner in view.inner_views(graph) {
      if last_uses.get(inner) == at { _ = totals.swap_remove(inner) }
    }
  }

  total_of(totals, View { piece })
}

fn fold_view<T: Owned + Copy, R: Owned + Copy, E>(
  graph: Graph<T>,
  view: View,
  totals: Map<View, R>,
  of_item: fn(T) -> R fails E,
  combine: fn(R, R) -> R fails E,
) -> R fails E {
  proved require graph.expanded(view.piece).size > 0 and view.is_ready(totals, graph)
  spec list = list_of(graph, view)
  spec are_right = are_totals(graph, totals, of_item, combine)
  claim if are_right {
    if succeeds {
      is_total(list, result, of_item, combine)
    } else {
      can_fail(list, of_item, combine)
    }
  }

  node = graph.nodes.get(view.piece.index) else not_as_listed()
  match node.shape {
    :literal(items) => {
      if items.is_empty() { not_as_listed() }
      var total = of_item(items[view.index(0, items.size)])
      for at in 1..items.size {
        invariant is_total(list[..at], total, of_item, combine)

        proof failure_spreads(list, at, at + 1, of_item, combine)
        next = of_item(items[view.index(at, items.size)])
        proof {
          totals_join(list[..at], total, [list[at]], next, of_item, combine)
          failure_spreads(list, 0, at + 1, of_item, combine)
        }

        total = combine(total, next)
      }

      total
    }
    :concat(parts) => {
      var total: R? = none
      spec var done = 0
      for at in 0..parts.size {
        invariant done
          == if view.is_backward {
            list.size - end_of(parts, parts.size - at)
          } else {
            end_of(parts, at)
          }

        invariant (total is none) == (done == 0)
        invariant if are_right and total is some(so_far) {
          is_total(list[..done], so_far, of_item, combine)
        }

        part = parts[view.index(at, parts.size)]
        if part.start == part.end { continue }
        next = total_of(totals, view.of(part.piece))
        spec more = list_of(graph, view.of(part.piece))
        prove identical(list[..done + more.size], list[..done] + more)
        proof if are_right and total is some(so_far) {
          totals_join(list[..done], so_far, more, next, of_item, combine)
          failure_spreads(list, 0, done + more.size, of_item, combine)
        }

        total = if total is some(before) { combine(before, next) } else { next }
        spec done += more.size
      }

      total else not_as_listed()
    }
    :repeat(unit, times) => {
      if times <= 0 { not_as_listed() }
      spec expansion = Expansion { items: list_of(graph, view.of(unit)) }
      proof reversed_repeat(graph.expanded(unit), times)
      fold_copies(total_of(totals, view.of(unit)), times, proof_only(expansion), of_item, combine)
    }
    :reversal(original) => total_of(totals, view.of(original).reversed())
  }
}

// Doubles its way up to `times` copies, and never past that, since a total of more might overflow.
fn fold_copies<T: Owned + Copy, R: Owned + Copy, E>(
  once: R,
  times: Int,
  expansion: ProofOnly<Expansion<T>>,
  of_item: fn(T) -> R fails E,
  combine: fn(R, R) -> R fails E,
) -> R fails E {
  require times > 0

  spec unit = expansion.items
  spec is_right = is_total(unit, once, of_item, combine)
  spec list = repeated(unit, times)
  claim if is_right {
    if succeeds {
      is_total(list, result, of_item, combine)
    } else {
      can_fail(list, of_item, combine)
    }
  }

  var total = once, below = times.bit_width() - 1
  while below > 0 {
    invariant if is_right {
      is_total(repeated(unit, times >> below), total, of_item, combine)
    }

    decreases below

    spec copies = times >> below
    below -= 1
    proof if is_right {
      copies_join(unit, times, copies, total, copies, total, of_item, combine)
    }

    total = combine(total, total)
    if (times >> below) % 2 == 1 {
      proof if is_right {
        copies_join(unit, times, 2 * copies, total, 1, once, of_item, combine)
      }

      total = combine(total, once)
    }
  }

  total
}

fn total_of<R: Owned + Copy>(totals: Map<View, R>, view: View) -> read R {
  totals.get(view) else not_as_listed()
}

// No fold gets here (laws/folding.stet). It stands in for guards, which claims can't prove in a
// function that takes its caller's closures.
fn not_as_listed() -> never {
  panic("a fold's views aren't empty, and come after those that they're made from")
}

spec fn are_totals<T: Owned + Copy, R: Owned + Copy, E>(
  graph: Graph<T>,
  totals: Map<View, R>,
  of_item: fn(T) -> R fails E,
  combine: fn(R, R) -> R fails E,
) -> Bool {
  every view, total in totals { is_total(list_of(graph, view), total, of_item, combine) }
}

proof fn copies_join<T: Owned, R: Owned, E>(
  unit: [T],
  times: Int,
  a: Int,
  left: R,
  b: Int,
  right: R,
  of_item: fn(T) -> R fails E,
  combine: fn(R, R) -> R fails E,
) {
  require a > 0, b > 0, a + b <= times
  require is_total(repeated(unit, a), left, of_item, combine),
    is_total(repeated(unit, b), right, of_item, combine)
  claim if combine(left, right) returns total {
    is_total(repeated(unit, a + b), total, of_item, combine)
  }

  claim if combine(left, right) fails { can_fail(repeated(unit, times), of_item, combine) }

  repeats_add(unit, a, b)
  repeats_add(unit, a + b, times - a - b)
  totals_join(repeated(unit, a), left, repeated(unit, b), right, of_item, combine)
  failure_spreads(repeated(unit, times), 0, repeated(unit, a + b).size, of_item, combine)
}

// A view's list is a stretch of the list of any view that's made from it.
proof fn failure_rises_once<T: Owned + Copy, R: Owned, E>(
  graph: Graph<T>,
  outer: View,
  inner: View,
  of_item: fn(T) -> R fails E,
  combine: fn(R, R) -> R fails E,
) {
  spec list = list_of(graph, outer)

  require outer.is_made_from(inner, graph), list.size > 0

  claim if can_fail(list_of(graph, inner), of_item, combine) { can_fail(list, of_item, combine) }

  match graph.nodes[outer.piece.index].shape {
    :concat(parts) => if parts.first_where(part => part.piece == inner.piece) is some(part) {
      from = if outer.is_backward { list.size - part.end } else { part.start }
      prove identical(list[from..from + part.end - part.start], list_of(graph, inner))
      failure_spreads(list, from, from + part.end - part.start, of_item, combine)
    }
    :repeat(unit, times) => {
      reversed_repeat(graph.expanded(unit), times)
      size = graph.expanded(unit).size

      // The last copy is such a stretch.
      failure_spreads(list, list.size - size, list.size, of_item, combine)
    }
    else => {}
  }
}

// So each needed view's list is a stretch of the piece's.
proof fn failure_rises<T: Owned + Copy, R: Owned, E>(
  graph: Graph<T>,
  piece: Slot,
  needed: [View],
  view: View,
  of_item: fn(T) -> R fails E,
  combine: fn(R, R) -> R fails E,
) {
  require needed.has(view)
  require every inner in needed {
    inner.piece.index <= piece.index
      and graph.expanded(inner.piece).size > 0
      and (inner == View { piece } or any outer in needed { outer.is_made_from(inner, graph) })
  }

  claim if can_fail(list_of(graph, view), of_item, combine) {
    can_fail(graph.expanded(piece), of_item, combine)
  }

  decreases piece.index - view.piece.index

  if needed.first_where(outer => outer.is_made_from(view, graph)) is some(outer) {
    failure_rises_once(graph, outer, view, of_item, combine)
    failure_rises(graph, piece, needed, outer, of_item, combine)
  }
}
