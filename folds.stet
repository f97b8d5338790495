// Folds a piece with an associative function, by folding each piece inside it once.
import ./graph { Graph, PieceId, end_of }
import ./lists {
  Expansion, folded, folds_join, is_associative, repeated, repeats_add, reversed_repeat,
}
import ./views { View }

// Returns none for an empty piece.
pub fn fold<T: Owned + Copy, R: Owned + Copy, E>(
  graph: Graph<T>,
  piece: PieceId,
  of_item: fn(T) -> R fails E,
  combine: fn(R, R) -> R fails E,
) -> R? fails E {
  require graph.has(piece)
  claim if succeeds and is_associative(combine) {
    identical(result, folded(graph.expanded(piece), of_item, combine))
  }

  if graph.length(piece) == 0 { return none }
  var totals = Map<View, R>()
  needed = views.needed_for(graph, piece)
  for at, view in needed {
    invariant every done in needed[..at] { totals.has(done) }
    invariant if is_associative(combine) { are_totals(graph, totals, of_item, combine) }

    totals[view] = fold_view(graph, view, totals, of_item, combine)
  }

  total_of(totals, View { piece })
}

fn fold_view<T: Owned + Copy, R: Owned + Copy, E>(
  graph: Graph<T>,
  view: View,
  totals: Map<View, R>,
  of_item: fn(T) -> R fails E,
  combine: fn(R, R) -> R fails E,
) -> R fails E {
  proved require graph.expanded(view.piece).size > 0 and view.is_ready(totals, graph)
  spec list = list_of(graph, view)
  spec is_lawful = is_associative(combine) and are_totals(graph, totals, of_item, combine)
  claim if succeeds and is_lawful { identical(some(result), folded(list, of_item, combine)) }

  node = graph.nodes.get(view.piece.index) else not_as_listed()
  match node.shape {
    :literal(items) => {
      if items.is_empty() { not_as_listed() }
      var total = of_item(items[view.index(0, items.size)])
      for at in 1..items.size {
        invariant identical(some(total), folded(list[..at], of_item, combine))

        total = combine(total, of_item(items[view.index(at, items.size)]))
      }

      total
    }
    :concat(parts) => {
      var total: R? = none
      spec var done = 0
      for at in 0..parts.size {
        invariant done
          == if view.is_backward {
            list.size - end_of(parts, parts.size - at)
          } else {
            end_of(parts, at)
          }

        invariant (total is none) == (done == 0)
        invariant if is_lawful { identical(total, folded(list[..done], of_item, combine)) }

        part = parts[view.index(at, parts.size)]
        if part.start == part.end { continue }
        next = total_of(totals, view.of(part.piece))
        spec more = list_of(graph, view.of(part.piece))
        prove identical(list[..done + more.size], list[..done] + more)
        proof if is_lawful { folds_join(list[..done], more, of_item, combine) }
        total = if total is some(before) { combine(before, next) } else { next }
        spec done += more.size
      }

      total else not_as_listed()
    }
    :repeat(unit, times) => {
      if times <= 0 { not_as_listed() }
      spec expansion = Expansion { items: list_of(graph, view.of(unit)) }
      proof reversed_repeat(graph.expanded(unit), times)
      fold_copies(total_of(totals, view.of(unit)), times, proof_only(expansion), of_item, combine)
    }
    :reversal(original) => total_of(totals, view.of(original).reversed())
  }
}

// Doubles its way up to `times` copies, and never past that, since a total of more might overflow.
fn fold_copies<T: Owned + Copy, R: Owned + Copy, E>(
  once: R,
  times: Int,
  expansion: ProofOnly<Expansion<T>>,
  of_item: fn(T) -> R fails E,
  combine: fn(R, R) -> R fails E,
) -> R fails E {
  require times > 0

  spec unit = expansion.items
  spec is_lawful = is_associative(combine) and identical(some(once), folded(unit, of_item, combine))
  claim if succeeds and is_lawful {
    identical(some(result), folded(repeated(unit, times), of_item, combine))
  }

  var total = once, below = times.bit_width() - 1
  while below > 0 {
    invariant if is_lawful {
      identical(some(total), folded(repeated(unit, times >> below), of_item, combine))
    }

    decreases below

    spec copies = times >> below
    proof if is_lawful {
      repeats_add(unit, copies, copies)
      folds_join(repeated(unit, copies), repeated(unit, copies), of_item, combine)
      folds_join(repeated(unit, 2 * copies), unit, of_item, combine)
    }

    below -= 1
    total = combine(total, total)
    if (times >> below) % 2 == 1 { total = combine(total, once) }
  }

  total
}

fn total_of<R: Owned + Copy>(totals: Map<View, R>, view: View) -> read R {
  totals.get(view) else not_as_listed()
}

// No fold gets here (proved.stet). It stands in for guards, which claims can't prove in a function
// that takes its caller's closures.
fn not_as_listed() -> never {
  panic("a fold's views aren't empty, and come after those that they're made from")
}

spec fn list_of<T: Owned + Copy>(graph: Graph<T>, view: View) -> [T] {
  if view.is_backward { graph.expanded(view.piece).reversed() } else { graph.expanded(view.piece) }
}

spec fn are_totals<T: Owned + Copy, R: Owned + Copy>(
  graph: Graph<T>,
  totals: Map<View, R>,
  of_item: fn(T) -> R,
  combine: fn(R, R) -> R,
) -> Bool {
  every view, total in totals {
    identical(some(total), folded(list_of(graph, view), of_item, combine))
  }
}
