// Counts the matches in the first few items of a piece, by following the cut down to a literal.
part of counts

// The first `size` items of a view's piece, in the order that it was built in.
data Prefix { view: View, size: Int }

// Counts the matches in the whole piece's first `size` items.
internal fn Tally.count_prefix(self, size: Int) -> Int {
  if size == 0 { return 0 }
  if size == @graph.length(@whole.piece) { return @count(@whole) }

  // In a backward view, the prefix is on the far side of the cut, so its matches are taken away.
  var total = 0, prefix = Prefix { view: @whole, size }
  loop {
    decreases prefix.view.piece.index

    (count, rest) = @count_one_level(prefix)
    total += if prefix.view.is_backward { -count } else { count }
    prefix = rest else return total
  }
}

// Counts all but the matches of one inner prefix, and returns that too. They're to be added, or
// under a reversal taken away.
fn Tally.count_one_level(self, prefix: Prefix) -> (Int, Prefix?) {
  Prefix { view, size } = prefix
  pattern = @pattern_for(view)
  reach = pattern.size - 1
  if size <= reach { return (0, none) }

  match @graph.nodes[view.piece.index].shape {
    :literal(items) => (scan(items[..size], pattern), none)
    :concat(parts) => {
      n = part_at(parts, size - 1)
      rest = Prefix { view: view.of(parts[n].piece), size: size - parts[n].start }
      (count, before) = count_parts(@graph, view, parts[..n], pattern, @counts, @wider)
      (count + @count_into(before, rest), rest)
    }
    :repeat(unit, _) => {
      copies = (size - 1) / @graph.length(unit)
      rest = Prefix { view: view.of(unit), size: size - copies * @graph.length(unit) }
      if copies == 0 { return (0, rest) }

      ends = @graph.ends_of(unit, @wider)
      expansion = @graph.nodes[unit.index].expansion
      count = count_copies(@count(rest.view), ends, copies, pattern, @width, expansion)
      before = ends.narrowed(reach).repeat(copies, reach, expansion)
      (count + @count_into(before, rest), rest)
    }
    // The matches that don't end by the cut are those that start before it in the original.
    :reversal(original) => (
      @count(view),
      Prefix { view: view.of(original).reversed(), size: @graph.length(original) - size + reach },
    )
  }
}

// Counts the matches that start before a prefix and end inside it.
fn Tally.count_into(self, before: Ends<T>, prefix: Prefix) -> Int {
  pattern = @pattern_for(prefix.view)
  ends = @graph.ends_of(prefix.view.piece, @wider)
  scan(before.tail + ends.head.first_items(min(prefix.size, pattern.size - 1)), pattern)
}
