# Reviews

## 2027-01-07, at 6cf585c
One bug, which is about time. No item, count or position was wrong.

### What I tried
All of it ran from a separate program that added the package.
- About 730,000 random pieces from all six builders, named or not, with ends of 0 to 40 items. I compared their items, ends, folds, counts and searches with plain lists, for ten item types, including optionals, lists, sets and F32.
- Each of those that wasn't empty, repeated to within 4 of the greatest length and reversed, against counts and positions worked out by arithmetic.
- `repeat_to` with the least and greatest lengths and starts, an empty unit and odd names, and the path to each item of a whole copy.
- README.md's example, test/scale.stet, and an importer with claims about Bool, Char and optional items.
- The time of each search against a count's, changing the pattern's size and the piece's direction.

### Bug: a search in a reversed piece can take over 100 counts
```stet
var pieces = Pieces<Int>.new()
idle = pieces.repeat(pieces.literal([0]), 5000)
load = pieces.reverse(pieces.concat([pieces.literal([1])] + List.filled(20_000, idle)))
pattern = List.filled(size - 1, 0) + [1]
```

| `size` | `count(load, pattern)` | `next_match(load, pattern, 0)` | In counts |
|-|-|-|-|
| 100 | 7 ms | 30 ms | 4 |
| 1,000 | 62 ms | 2.5 s | 40 |
| 4,000 | 259 ms | 35 s | 137 |

It should take no longer than a few counts of the whole piece, so about a second in the last row. NOTES.md, README.md and the ticket for searching all say so, and all allow long patterns. The position is right.

`previous_match`, `nth_match` and `list_matches` are just as slow at a size of 1,000, though `count_in` isn't. With F64 items, a size of 100 already takes 26 counts. The same items built without the reversal take 2 counts, but there the count is slow too.

### For the owner to decide
1. **Should shifting a row again and again stay cheap?** Take `[0, 1, 1]` to a length of 9,999, and then do `row = repeat_to(row, 9999, start: 1)` over and over, as for a diagonal. 1,000 rows take 502,837 pieces, and 4,000 take 8,011,337 pieces and 2.7 GB, where plain lists would take 320 MB. Each call keeps to the rules for slices, and README.md doesn't warn of it.
2. **Should two reversals cancel out if I built the inner one myself?** With `rib` as `[1, 2]`, the slice 1..3 of `reverse(concat([reverse(rib), literal([3])]))` is exactly `rib`, read forward, so NOTES.md says that it returns `rib`. It returns a new piece, "the reverse of the reverse". That follows the proved rule that the outermost piece inside the range is reused, so the two rules disagree here. The items are right.

NOTES.md has these three as settled. I saw each, and the first could hurt most:
- **A piece can get another's items with no warning.** Save a copy of a container, build `["knit"]`, go back to the copy as an undo would, and build `["purl"]`. The first piece now reads "purl", though the container has its own id. Two containers with no id do the same, if each begins with a "rib" of two stitches.
- A checked sum of `[-1]` joined to `[2^63 - 1, 1]` fails, though adding from left to right fits.
- The name `a", which is the 9th repeat of "b` makes `describe` read like another path.
