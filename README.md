# repetition
This package builds sequences from literals, concatenation, repetition and reversal. You can index, slice, fold, count and search them at astronomical lengths, because they're never expanded. It suits knitting charts, test loads and machine programs, which are often a few short pieces repeated inside other repeats.

## A first program
Add the package to a Stet program with `stet add PATH/TO/THIS/FOLDER local/repetition`. It needs no grants. Then put this in src/main.stet, and run it with `stet run`. It charts a scarf of two trillion rows, and the comments show what it prints.

```stet
import local/repetition { Pieces }

data TooMany {}

fn add(a: Int, b: Int) -> Int { a.checked_add(b) else fail TooMany {} }

fn main() {
  var chart = Pieces<Text>.new(id: Random.below(Int.max_value()))
  edge = chart.literal(["slip"])
  rib = chart.literal(["knit", "purl"], name: "rib")
  row = chart.concat([edge, chart.repeat(rib, 40)], name: "row")
  scarf = chart.repeat(chart.concat([row, chart.reverse(row)]), 1_000_000_000_000)

  Console.print("{chart.length(scarf)}")  // 162000000000000
  Console.print("{chart.count(scarf, ["slip", "slip"])}")  // 999999999999, each across a join

  purls = chart.fold(scarf, stitch => Int(stitch == "purl"), add) else 0
  Console.print("{purls}")  // 80000000000000

  swatch = chart.slice(scarf, 79, 100_000_000_000_000)
  Console.print(chart.items(swatch, 0, 4).join(" "))  // knit purl purl knit

  // the 2nd item of "rib", which is the 3rd repeat of the 2nd part of "row"
  if chart.describe(row, 6) is some(path) { Console.print(path) }

  if chart.next_match(scarf, ["slip", "slip"], 100_000_000_000_000) is some(position) {
    Console.print("{position}")  // 100000000000115

    // the 1st item of the 1st part of "row", which is the reverse of the 2nd part of the
    // 617,283,950,618th repeat of the piece
    if chart.describe(scarf, position) is some(path) { Console.print(path) }
  }
}
```

There's a longer example in demo/main.stet.

## Building pieces
A `Pieces<T>` is a container of pieces whose items are of type `T`, and a `Piece` is a small handle to one of them. You build each piece from earlier ones, and it never changes and is never removed. It can have up to 2^63 - 1 items. Positions count from 0, and a range leaves out its end.

| To build a piece | It has |
|-|-|
| `literal(items)` | These items |
| `concat(parts)` | Some pieces, one after another |
| `repeat(unit, times)` | Some copies of a piece |
| `reverse(piece)` | A piece's items from last to first |
| `slice(piece, from, to)` | A range of a piece. It reuses every piece that lies wholly inside the range, and builds new ones only along the two edges |
| `repeat_to(unit, length, start = 0)` | Exactly `length` items, which are a piece's, going round and round from `start`. So "abc" to a length of 8 from 2 is "cabcabca". Each whole copy is the unit itself, and the partial ones at the two ends are slices of it |

Each of those calls can also take a `name:`, which has to be new. `find(name)` and `name_of(piece)` look names up, and `piece_count()` says how many pieces there are.

## Reading a piece
| To ask | It returns | Its time grows with |
|-|-|-|
| `length(piece)` | The number of items | Nothing |
| `head(piece)`, `tail(piece)` | The piece's *ends*, which are its first and last few items | Nothing |
| `get(piece, position)` | An item, or none | How deeply the pieces nest |
| `items(piece, from, to)` | A range as a plain list | The range's size, plus the distinct pieces that it passes through and their parts within it |
| `explain(piece, position)` | The path to an item, as a list of `Step`s, or none | How deeply the pieces nest |
| `describe(piece, position)` | That path in words, or none | How deeply the pieces nest |

The container records a piece's ends when you build it. Each has up to `end_size` items, which is 8 unless you pass another to `Pieces<T>.new`.

## Folding
`fold(piece, of_item, combine)` turns each item into a value, and combines those in order. It returns none if there are no items. Its time grows with the distinct pieces inside, and with their parts and literals.

`combine` has to be associative, which isn't checked, but it needn't be commutative. A total can overflow where the length doesn't, so either function may fail, as `add` can in the example, and `fold` passes that failure on. A sum that can overflow still counts as associative. But with both positive and negative values, whether it overflows on the way depends on how the pieces group it. A sum of Ints in an `i128` never overflows.

## Counting and searching
A pattern is a list of items. Its matches may overlap, so "aa" is in "aaa" twice, and they may cross the joins between pieces.

| To search | It returns |
|-|-|
| `count(piece, pattern)` | The number of matches |
| `count_in(piece, pattern, from, to)` | The number of matches in a range |
| `nth_match(piece, pattern, from, to, n)` | The position of the range's match number `n`, counting from 0, or none |
| `next_match(piece, pattern, position)` | The position of the first match that starts at or after `position`, or none |
| `previous_match(piece, pattern, position)` | The position of the last match that starts before `position`, wherever it ends, or none |
| `list_matches(piece, pattern, from, to, limit)` | The positions of the range's first `limit` matches, in rising order |

A match's position is that of its first item in the whole piece, and it's in a range only if all its items are. You can search from any position from 0 to the piece's length, and nothing wraps around.

A count visits the same pieces as a fold. A search builds no piece, and takes at most a few times as long as a count. A list of matches also takes a little time and room for each position that it returns, but none for its limit.

Patterns of up to 9 items are found from the recorded ends. No pattern is refused for being longer, but each such call first works out wider ends, which takes room for twice the pattern for each distinct piece inside. If you look for those often, record more, as in `Pieces<T>.new(end_size: 31)` for patterns of up to 32.

## Containers, copies and undo
A Piece belongs to the container that built it. A call that's given another container's piece panics, and `has(piece)` says whether a piece is the container's own.

**If your program has several containers, give each its own `id`,** which is otherwise 0. Nothing checks that an id is new, and the package would need a grant to draw one for you, so count them up or draw them at random. Containers with the same id are only told apart by the shapes and names that they've built. If those are the same, with literals of the same sizes, a piece of one passes for the other's, whatever its items are.

**To build in a copy, make it with `copy_with_id(id)`.** Any copy keeps the end size and all the pieces and names so far, so the pieces that you hold work in both. If you never reuse an id, neither container accepts a piece that the other builds afterward, even by the same calls, and that goes for copies of copies too. But a plain copy keeps its original's id, so if you build in both, a piece of one can read the other's items with no warning. Even different calls can be confused, as the slices 0..2 and 2..4 of one literal are.

This program undoes a change safely:

```stet
import local/repetition { Pieces }

fn main() {
  var chart = Pieces<Text>.new(id: 1)
  edge = chart.literal(["slip"])
  saved = copy chart  // A plain copy is safe, so long as nothing is built in it.
  knit = chart.literal(["knit"])

  chart = saved.copy_with_id(2)  // Each undo takes a new id, even to the same saved copy.
  row = chart.concat([edge, chart.literal(["purl"])])
  Console.print(chart.items(row, 0, 2).join(" "))  // slip purl
  Console.print("{chart.has(knit)}")  // false
}
```

## Refusals
A call that's refused fails with a `Refusal`, and changes nothing.

| Refusal | It means that |
|-|-|
| `:too_long` | The piece would have more than 2^63 - 1 items |
| `:name_taken` | Another piece has that name |
| `:out_of_range` | A range, or a position to start from, isn't inside the piece |
| `:negative_times` | `repeat` was asked for fewer than 0 copies |
| `:negative_length` | `repeat_to` was given a length below 0, which the Refusal holds |
| `:nothing_to_repeat` | `repeat_to` was given an empty unit and a length above 0 |
| `:empty_pattern` | A count or a search was given a pattern with no items |

`repeat_to` takes any length from 0 up, and any start from 0 to the unit's length, which gives the same items as 0. Any other start is out of range, as the range from that start to itself. If several refusals apply, it gives the first of `:name_taken`, `:negative_length`, `:out_of_range` and `:nothing_to_repeat`.

## What can be costly
With a million pieces, nested or side by side, a fold, a slice, a `repeat_to`, or a count or search for a short pattern takes under a second (test/scale.stet). But these uses cost far more:
- **Slicing each result again and again can build a quadratic number of pieces.** Shifting a row of 9,999 items by one with `repeat_to`, 4,000 times over, takes 8 million pieces and over 2.5 GB.
- **An edit by slices copies from the literal that it cuts.** Making 2,000 edits along a literal of 100,000 Ints takes 770 MB.
- **Joining Texts with a fold can be quadratic.** It takes seconds for 200,000 short lines, where `items` and `join` take milliseconds.
- **A long pattern can cost its square at every join.** Counting 3,999 zeros and then a 1, across 20,000 joins of zeros, can take a minute.
- **`items` doesn't refuse a huge range.** It runs out of memory, so keep the range small.

## Releasing your program
A program that adds the package can be released with `stet release`, as usual. If it has proofs of its own, there are three things to know:
- A claim of yours that calls the package has Stet prove the package again for your types and functions, as in test/importer.stet. That fails if any fold in your program is given a function that may panic, such as a plain `+` on Ints or Texts. Add with `checked_add`, as the example does.
- Under `must only panic explicitly`, test `has(piece)` before you pass a piece, even one that you've just built.
- `must terminate` needs nothing more. `must not panic` can't be used above a call of the package, since it rejects the guards that `stet add` reports (see the fine print).

## What's proved
These hold for all inputs, within the limits that follow them. The claims are in repetition.stet and in laws/, whose files proved.stet lists.
- **Answers.** Each piece stands for the list that its builder describes. Its length, ends, items, slices and counts are that list's.
- **Refusals.** A builder other than `repeat_to` refuses exactly when the length would overflow, the name is taken, `times` is negative or the range isn't inside the piece. The Refusal names a reason that applies, and nothing changes.
- **Names.** A name finds the piece that it was given to, and one that was never given finds nothing. Building a piece never changes an earlier piece's items, parts or name.
- **Slices.** Named or not, a slice reuses the outermost pieces that lie wholly inside its range, and only copies items from a literal that an edge cuts. Each edge builds at most one new piece for each piece that it cuts, or two for a repeat. An empty or named slice may take one more.
- **Repeating to a length.** The piece has exactly that length, and its items are the unit's, going round and round from the start. Named or not, it gets each item of a whole copy from the unit itself. `repeat_to` is refused exactly when one of its four refusals applies, with the first that does, and then nothing changes. So it's never `:too_long`, even where enough whole copies would be.
- **Paths.** `explain` starts at the position that you asked about, and goes down one piece at a time to that very item in a literal. Each step gives the right position in its piece, and the right part or copy, numbered as you built them.
- **Searches.** Each count and position is the one that you'd get by trying every position of the expanded list, with no match missed, invented or given twice, and a list is in rising order. The next and previous matches are real ones that skip none, and are none only if there's no such match. A search is refused exactly when its pattern is empty or, failing that, its range or position isn't inside the piece, and the Refusal says which. It can't build a piece, since it's only given the container to read.
- **Folds.** A fold's result comes from combining all the list's items in order, in some grouping. If `combine` is associative for all values and neither function can fail, that's what combining from left to right gives. A fold only fails if `of_item` does on an item of the list, or `combine` does on the totals of two stretches that are side by side in it.
- **Totals.** If a fold adds with `checked_add`, any total that it returns is exact. If `of_item` never fails or gives a negative number, that fold fails exactly when the list's total overflows.
- **Containers and copies.** `copy_with_id` keeps the end size, and just the pieces and names so far. If two copies, or copies of those, never build under the same id, they share only the pieces from before they parted, and those have the same items in both. Containers that were made separately share no piece, on the same condition.
- **Every call ends, and none panics** if it's given its container's own pieces, and a fold's functions end and don't panic either.

The proofs have these limits:
- They're checked for items of Int, u8, F64, Text, one variant and one record (laws/item_types.stet). But which pieces two containers share is proved only for Text items, and that `concat` doesn't panic on its container's own parts only for Ints.
- What's said of folds and totals is proved only where the items and the totals are both Ints, and the functions don't panic or change anything. That leaves out the sums in the example and the demo, whose items aren't Ints.
- They say nothing about time, or about running out of memory.
- It isn't proved that the pieces which you pass belong to the container. That's checked on every call.

## What's only tested
- Containers with the same id are told apart once they've built different shapes or given different names. That rests on a 64-bit hash.
- A fold is right even if its functions can panic, as a plain `+` does when it overflows, or if they change something, such as a counter.
- Two reversals cancel out, and a slice returns an earlier piece, just when the fine print below says. Those rules are checked on generated pieces.
- `repeat_to` builds fewer pieces than repeating and slicing by hand, describes each position the same way, and returns the unit for exactly one copy with no name.
- A Refusal is worded correctly, and so is all that `describe` says, including its numbers, its names and the unit's name in a whole copy.
- Nothing is expanded, up to the greatest length and a million levels deep.
- A question costs nothing for pieces outside the one that it's about. `items` doesn't go down from the top for each item, or all the way down for each row, and a fold drops the totals that it's done with.
- A list of matches doesn't count or go down from the top for each one, or search a piece again each time that it's used.
- A search takes only a few counts, whichever way its pieces are read and however long its pattern is. Most take one to four, and a list in a repeat can take about eight. test/search_times.stet fails at over twelve.
- Programs that add the package can be released, and both examples on this page print what they show (test/release.sh).

The tests in tests/ also compare the answers with fully expanded lists, on generated pieces with and without names, and check each call that a fold makes.

## Fine print
### Slices and reversals
A slice *cuts* a piece if it takes some of its items, but not all.
- **Two reversals cancel out just when a slice cuts both, and spans no join between them.** That is, all that it takes from the outer one comes from one use of the inner. They pair off from the outside in, so one of three is left. A reversal that lies wholly inside the range is reused like any other piece, and keeps its name, and `reverse` itself never cancels one.
- **A slice returns an earlier piece just when it has no name, and the outermost piece that fills its range exactly is under an even number of reversals, or none.** With a name, it's a new concatenation with that one part. Under an odd number, it's a new reversal of that piece, even if that's a reversal itself. An empty slice is new, unless it's all of an empty piece.

### What `stet add` reports
`stet add` counts without the claims, so it lists 2 calls of `panic` and many unproved guards. One panic is proved unreachable, and the other is `concat`'s for a part from another container. Of the guards, only those that test for such a piece can fail.
