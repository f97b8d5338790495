# Reviews

## 2027-01-07, at 6cf585c
One bug, which is about time. No item, count or position was wrong.

### What I tried
All of it ran from a separate program that added the package.
- About 730,000 random pieces from all six builders, named or not, with ends of 0 to 40 items. I compared their items, ends, folds, counts and searches with plain lists, for ten item types, including optionals, lists, sets and F32.
- Each of those that wasn't empty, repeated to within 4 of the greatest length and reversed, against counts and positions worked out by arithmetic.
- `repeat_to` with the least and greatest lengths and starts, an empty unit and odd names, and the path to each item of a whole copy.
- README.md's example, test/scale.stet, and an importer with claims about Bool, Char and optional items.
- The time of each search against a count's, changing the pattern's size and the piece's direction.

### Bug: a search in a reversed piece can take over 100 counts
```stet
var pieces = Pieces<Int>.new()
idle = pieces.repeat(pieces.literal([0]), 5000)
load = pieces.reverse(pieces.concat([pieces.literal([1])] + List.filled(20_000, idle)))
pattern = List.filled(size - 1, 0) + [1]
```

| `size` | `count(load, pattern)` | `next_match(load, pattern, 0)` | In counts |
|-|-|-|-|
| 100 | 7 ms | 30 ms | 4 |
| 1,000 | 62 ms | 2.5 s | 40 |
| 4,000 | 259 ms | 35 s | 137 |

It should take no longer than a few counts of the whole piece, so about a second in the last row. NOTES.md, README.md and the ticket for searching all say so, and all allow long patterns. The position is right.

`previous_match`, `nth_match` and `list_matches` are just as slow at a size of 1,000, though `count_in` isn't. With F64 items, a size of 100 already takes 26 counts. The same items built without the reversal take 2 counts, but there the count is slow too.

### For the owner to decide
1. **Should shifting a row again and again stay cheap?** Take `[0, 1, 1]` to a length of 9,999, and then do `row = repeat_to(row, 9999, start: 1)` over and over, as for a diagonal. 1,000 rows take 502,837 pieces, and 4,000 take 8,011,337 pieces and 2.7 GB, where plain lists would take 320 MB. Each call keeps to the rules for slices, and README.md doesn't warn of it.
2. **Should two reversals cancel out if I built the inner one myself?** With `rib` as `[1, 2]`, the slice 1..3 of `reverse(concat([reverse(rib), literal([3])]))` is exactly `rib`, read forward, so NOTES.md says that it returns `rib`. It returns a new piece, "the reverse of the reverse". That follows the proved rule that the outermost piece inside the range is reused, so the two rules disagree here. The items are right.

NOTES.md has these three as settled. I saw each, and the first could hurt most:
- **A piece can get another's items with no warning.** Save a copy of a container, build `["knit"]`, go back to the copy as an undo would, and build `["purl"]`. The first piece now reads "purl", though the container has its own id. Two containers with no id do the same, if each begins with a "rib" of two stitches.
- A checked sum of `[-1]` joined to `[2^63 - 1, 1]` fails, though adding from left to right fits.
- The name `a", which is the 9th repeat of "b` makes `describe` read like another path.

## 2027-01-07, at e915809
One new bug, which stops a program that adds the package from being released. No item, count or position was wrong. The code hasn't changed since the review above, so its bug is still open.

### What I tried
I looked where that review didn't, again from separate programs that added the package.
- Taking an importer all the way to `stet release`, with and without claims, and under `must` lines about panics and termination.
- Proving an importer's claims over the builders, reads and searches for eight item types, and over folds with nine pairs of functions.
- About 100,000 random pieces against plain lists, with items that have their own `equals`, and with `Frozen` NaNs, boxes, maps, trees, padded tuples, empty records and Pieces. I compared each search, and folds to optionals, Texts, sets, tuples and i128s.
- 50 tasks that search one container and slice copies of it, 2,000 long names that are prefixes of each other, and ordinals at the teens and the greatest position.
- The time and memory of editing by slices, of reading deep rows, of wide recorded ends, and of Text items in a million pieces.

### Bug: a program that adds the package can't be released
Make a project with `stet new app tool`, and remove its sample files. In it, run `stet add PATH/TO/THIS/FOLDER local/repetition` as README.md says, and make this src/main.stet:
```stet
import local/repetition { Pieces }

fn main() {
  var pieces = Pieces<Int>.new()
  rib = pieces.literal([1, 2])
  Console.print("{pieces.length(rib)}")
}
```

`stet release` should write out/main, which prints 2. SPEC.md asks for "a package that other programs import", and a release is how a program ships. This one has no claim or `must` line, so README.md's limits for programs with proofs don't apply.

It exits with 1 and "FAILED: 8 errors. Nothing was built." All are in the package, and the first begins:
```
deps/local.repetition/graph.stet:56:57: error: unproved: This index may be out of range, and `must only panic explicitly` covers it. This is in package `local/repetition`. Its author needs to fix it.
```

| As src/main.stet, importing `local/repetition` | Errors |
|-|-|
| The program above | 8 |
| README.md's example | 123 |
| demo/main.stet | 67 |
| test/importer.stet | 112 |

No project that I added the package to could be released. `--thorough`, `--fresh` and running `stet prove deps` first didn't help. A user finds out late, since `stet run`, `stet build` and `stet prove` all pass. With `must terminate` or `must not panic` at the top, `stet prove` fails on the package's guards too, though README.md says that every call ends and none panics.

`stet release` does pass for the package itself, and for demo/main.stet in this folder. So does a program that adds the package which `stet new DIR package` makes. I didn't work out whether the fault is this package's or the toolchain's.

### For the owner to decide
The answers are right in each of these. README.md or NOTES.md gives the rule behind each cost but the fold's.
1. **Should reading rows that were each turned from the last stay quick?** Start from `[0, 1, 1]`, make 200,000 rows by `row = reverse(row)`, and join them. `items` takes 58 s for the 600,000 items, where listing the positions of all 400,000 ones takes 0.1 s.
2. **Should editing by slices stay small?** Replace an item by joining the slice before it, a literal and the slice after it.
   - In `[0, 1]` repeated 200,000 times, doing that at 0, 100, 200 and so on takes 32,000 pieces. A second pass at 50, 150, 250 and so on takes 8 million pieces and 2.8 GB, for a list of 3.2 MB.
   - In a literal of 100,000 Ints, one pass at every 50th position takes 770 MB.
3. **Should a long pattern be so slow in a repeat of one item?** In `["knit"]` repeated a million times, counting a pattern of 100,000 Texts takes 39 s, and one of 200,000 takes 3 minutes, even if none of its items is "knit".
4. **Should README.md warn against joining Texts with a fold?** For a literal of a million short lines, `fold(piece, line => line, (a, b) => a + b)` takes over a minute, where `items` and `join` take 20 ms.
5. **When should two reversals cancel out?** README.md now says that they do "if a slice cuts both". The slice 1..4 of `reverse(concat([reverse(literal([1, 2, 3])), literal([4, 5])]))` cuts both, but its position 1 is "the 1st item of the reverse of the 1st part of the reverse of the piece".

The settled gap about copies of a container doesn't need the same calls, either. Copy a container that has the literal `[1, 2, 3, 4]`, and slice 0..2 in one and 2..4 in the other. The first slice passes `has` in the second container, and reads 3, 4.
