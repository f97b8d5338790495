# Notes

## Open questions about the spec
None.

## Rules that must always hold
1. Every item, length, slice, fold and count is the one that I'd get from the fully expanded list.
2. A piece that's too long is refused when I build it, and no other is refused for its length. A refusal changes nothing.
3. A piece never changes once I've built it, and its name never comes to mean another piece.
4. A slice reuses every piece that lies wholly inside it, and makes new ones only along its two edges.
5. The path for a position leads to that very position.
6. Nothing is expanded: a call's time and memory depend on the pieces that I built, and on the size of its pattern and answer, but not on how long the pieces are. Deep nesting doesn't crash it.
7. A piece that another container built panics, and doesn't get an answer, if the two had different ids or had built different shapes or given different names by then. But a copy has the pieces from before it was made. So if I never reuse an id, and give a new one to every copy that I build in, a piece either reads its own items or isn't accepted.
8. Every position and count that a search gives is the one that I'd get by searching the fully expanded list, with no match missed, invented or given twice.
9. Searching builds no piece, and works on a container that I may only read.
10. Searching expands nothing: its time and memory depend on the pieces inside the one that I search, the pattern and the size of the answer, and not on how long the pieces are.
11. A unit that I repeat to a length has exactly that length, and its items are the unit's, going round and round from the start.
12. Every whole copy of the unit in that piece is the unit itself, so a description of a position there still gives the unit's name.
13. A program that uses the package as README.md says can be released, and every call ends, and doesn't panic on its container's own pieces.

## Other rules
- A copy may be given any id, and none is refused. With its original's id, it's just a plain copy.
- A name is optional, and can be any text. Names are compared exactly, so "Row" isn't "row".
- A repeat of 0 times, a concatenation of nothing and a slice from a position to itself are all empty pieces.
- Two reversals cancel out just when a slice cuts both, and spans no join between them, so that all it takes from the outer one comes from one use of the inner. They pair off from the outside in. A reversal that lies wholly inside the range is reused like any other piece, and keeps its name.
- A slice returns an earlier piece just when it has no name, and the outermost piece that fills its range exactly is under an even number of reversals, or none. With a name, it's a new concatenation with that one part. Under an odd number, it's a new reversal of that piece, even if that's a reversal itself. An empty slice is new, unless it's all of an empty piece.
- The pieces that a slice builds along its edges have no names, and a literal that an edge passes through has the items inside the slice copied.
- Repeating to a length refuses a taken name first, then a negative length, then a start that isn't from 0 to the unit's length, even for a length of 0, and then an empty unit with a length above 0. No length is too long, whatever the start.
- A unit that's repeated to a length is the end of one copy, the whole copies and the start of another, leaving out any that it doesn't need. The two ends are slices of the unit. If it all lies within one copy, it's just that slice, so it may be an earlier piece, such as the unit, unless I give it a name.
- A path numbers parts, repeats and items in the order that each piece was built in, even under a reversal. `explain` counts them from 0, and `describe` from 1.
- A fold only calls its functions on items that are in the sequence, and on stretches that really are side by side there.
- A pattern's items are compared by `==`, so 0.0 matches -0.0, and NaN matches nothing.
- A match's position is that of its first item in the whole piece that I ask about, even within a range or under reversals. It's in a range only if all its items are, but the previous match only has to start before my position.
- A search refuses an empty pattern first, and then a range that isn't inside the piece, whatever its number or limit is. A position is refused as the range from it to itself would be.
- A count in a range, or a search for one match, takes no longer than a few counts of the whole piece, whichever way its pieces are read and however long the pattern is. A list doesn't pay for a count, or a walk down from the top, for each match.

### Settled by the owner
- A length is an Int, so the longest piece has 2^63 - 1 items.
- A piece's "ends" are its first and last few items, which is what it takes to count a pattern across a join.
- No pattern is refused for being long. One that's too long for the recorded ends is just slower.
- Overlapping matches count: `aa` is in `aaa` twice.
- A sum that can overflow is accepted as "associative", and a total that's returned is exact. But with values of both signs, a fold may overflow on the way where adding from left to right wouldn't, or the other way round.
- The package needs no grant. So it can't draw a random id for each container, and the caller passes one. Without that, or between plain copies of one container, rule 7 misses two that differ only in their items.
- `items` doesn't refuse a huge range, and runs out of memory.
- `describe` puts each name in quotes as it is, so a name that has a quote or a line break can read like another path. `explain` is exact.
