// Counts the matches in the first few items of a piece, by following the cut down to a literal.
part of counts

// The first `size` items of a view's piece, in the order that it was built in.
data Prefix { view: View, size: Int }

// Counts the matches in the whole piece's first `size` items.
internal fn Tally.count_prefix(self, size: Int) -> Int {
  spec list = @graph.expanded(@whole.piece)
  proved require @is_complete() and 0 <= size <= list.size
  claim result == occurrences(list[..size], @pattern)

  if size == 0 { return 0 }
  if size == @graph.length(@whole.piece) { return @count(@whole) }

  // In a backward view, the prefix is on the far side of the cut, so its matches are taken away.
  var total: i128 = 0, prefix = Prefix { view: @whole, size }
  loop {
    invariant @has_prefix(prefix)
    invariant occurrences(list[..size], @pattern) == total + @signed_count(prefix)
    decreases prefix.view.piece.index

    (count, rest) = @count_one_level(prefix)
    total += if prefix.view.is_backward { -count } else { count }
    inner = rest else return Int(total)
    check_less(inner.view.piece.index, prefix.view.piece.index)
    prefix = inner
  }
}

// Counts all but the matches of one inner prefix, and returns that too. They're to be added, or
// under a reversal taken away.
fn Tally.count_one_level(self, prefix: Prefix) -> (Int, Prefix?) {
  proved require @has_prefix(prefix)
  claim if result.1 is some(rest) {
    @has_prefix(rest) and rest.view.piece.index < prefix.view.piece.index
  }

  claim @signed_count(prefix)
    == (if prefix.view.is_backward { -result.0 } else { result.0 })
      + if result.1 is some(rest) { @signed_count(rest) } else { 0 }

  Prefix { view, size } = prefix
  pattern = @pattern_for(view)
  reach = pattern.size - 1
  if size <= reach { return (0, none) }

  match @graph.nodes[view.piece.index].shape {
    :literal(items) => (scan(items[..size], pattern), none)
    :concat(parts) => {
      n = part_at(parts, size - 1)
      rest = Prefix { view: view.of(parts[n].piece), size: size - parts[n].start }
      prove every part in parts {
        part.start == part.end or view.is_made_from(view.of(part.piece), @graph)
      }

      spec done = @graph.expanded(view.piece)[..parts[n].start]
      prove @has_prefix(rest)
      prove identical(@items_of(prefix), done + @items_of(rest))
      proof occurrences_join(done, @items_of(rest), pattern)
      (count, before) = @count_parts(view, parts[..n])
      (count + across(before.tail, @head_of(rest), pattern), rest)
    }
    :repeat(unit, times) => {
      copies = (size - 1) / @graph.length(unit)
      rest = Prefix { view: view.of(unit), size: size - copies * @graph.length(unit) }
      spec done = repeated(@graph.expanded(unit), copies)
      prove view.is_made_from(rest.view, @graph)
      proof prefix_of_repeat(@graph.expanded(unit), times, copies, rest.size)
      prove @has_prefix(rest)
      prove identical(@items_of(prefix), done + @items_of(rest))
      proof occurrences_join(done, @items_of(rest), pattern)
      if copies == 0 { return (0, rest) }

      ends = @end_table.get(@graph, unit)
      expansion = @graph.nodes[unit.index].expansion
      count = @count_copies(rest.view, copies)
      before = ends.narrowed(reach).repeat(copies, reach, expansion)
      (count + across(before.tail, @head_of(rest), pattern), rest)
    }
    // The matches that don't end by the cut are those that start before it in the original.
    :reversal(original) => {
      cut = @graph.length(original) - size
      rest = Prefix { view: view.of(original).reversed(), size: cut + reach }
      prove view.is_made_from(rest.view, @graph)
      proof {
        prefix_of_reversal(@graph.expanded(original), pattern, size)
        reversed_twice(@pattern)
      }

      (@count(view), rest)
    }
  }
}

// The first few items of a prefix, which are at least as many as a match can reach from before it.
fn Tally.head_of(self, prefix: Prefix) -> [T] {
  proved require @has_prefix(prefix) and @has_ends(prefix.view)

  spec reach = @pattern.size - 1
  claim identical(first_of(result, reach), first_of(@items_of(prefix), reach))

  @end_table.get(@graph, prefix.view.piece).head.first_items(prefix.size)
}

// The claims above are written in terms of these definitions, which are never compiled.

spec fn Tally.has_prefix(self, prefix: Prefix) -> Bool {
  @covers(prefix.view) and 0 <= prefix.size <= @graph.expanded(prefix.view.piece).size
}

spec fn Tally.items_of(self, prefix: Prefix) -> [T] {
  first_of(@graph.expanded(prefix.view.piece), prefix.size)
}

// What a prefix's matches add to the total.
spec fn Tally.signed_count(self, prefix: Prefix) -> Int {
  count = occurrences(@items_of(prefix), prefix.view.reading(@pattern))
  if prefix.view.is_backward { -count } else { count }
}

proof fn prefix_of_repeat<T: Owned>(unit: [T], times: Int, copies: Int, more: Int) {
  require 0 <= copies < times, 0 <= more <= unit.size
  claim identical(
    repeated(unit, times)[..copies * unit.size + more],
    repeated(unit, copies) + unit[..more],
  )
}
