// The first and last few items of a list, which are all that's needed to look across a join.
import ./lists { Expansion, first_of, last_of, repeated, repeats_add }

// Each end has `width` items, or the whole list if that's shorter. The width is passed to each
// call, since a table of these has just one.
pub data Ends<T: Owned + Copy> { head: List<T> = [], tail: List<T> = [] }

pub fn Ends.of(items: [T], width: Size) -> Ends<T> {
  claim result.describe(items, width)

  Ends { head: copy items.first_items(width), tail: copy items.last_items(width) }
}

// Becomes the ends of its own list followed by another, whose ends may be wider.
pub fn Ends.append(edit self, next: Ends<T>, width: Size) {
  require @head.size <= width
  claim identical(@head, first_of(old @head + next.head, width))
  claim identical(@tail, last_of(old @tail + next.tail, width))

  @head.extend(next.head.first_items(width - @head.size))
  @tail.extend(next.tail.last_items(width))
  @tail.remove_range(0, max(@tail.size - width, 0))
}

pub fn Ends.repeat(self, times: Int, width: Size, unit: ProofOnly<Expansion<T>>) -> Ends<T> {
  require times >= 0

  spec list = unit.items
  claim if @describe(list, width) { result.describe(repeated(list, times), width) }

  // Once the ends are full, more copies don't change them.
  var ends = Ends<T> {}, copies = 0
  if @head.is_empty() { return ends }
  while copies < times and ends.head.size < width {
    invariant if @describe(list, width) { ends.describe(repeated(list, copies), width) }
    decreases times - copies

    ends.append(self, width)
    copies += 1
  }

  proof {
    repeats_add(list, copies, times - copies)
    repeats_add(list, times - copies, copies)
  }

  ends
}

pub fn Ends.narrowed(self, width: Size) -> Ends<T> {
  Ends { head: copy @head.first_items(width), tail: copy @tail.last_items(width) }
}

pub fn Ends.reversed(self) -> Ends<T> { Ends { head: @tail.reversed(), tail: @head.reversed() } }

// Whether these are the ends of a list.
pub spec fn Ends.describe(self, list: [T], width: Int) -> Bool {
  identical(@head, first_of(list, width)) and identical(@tail, last_of(list, width))
}
