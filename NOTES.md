# Notes

## Open questions about the spec
None.

## Rules that must always hold
1. Every item, length, slice, fold, count and match is the one that I'd get from the fully expanded list. No match is missed, invented or given twice.
2. A piece that's too long is refused when I build it, and no other is refused for its length. A refusal changes nothing.
3. A piece never changes once I've built it, and its name never comes to mean another piece.
4. A slice reuses every piece that lies wholly inside it, and makes new ones only along its two edges.
5. The path for a position leads to that very position.
6. Nothing is expanded: a call's time and memory depend on the pieces that I built, and on the size of its pattern and answer, but not on how long the pieces are. For a search, only the pieces inside the one that I search count. Deep nesting doesn't crash a call.
7. A piece that another container built panics, and doesn't get an answer, if the two had different ids or had built different shapes or given different names by then. But a copy has the pieces from before it was made. So if I never reuse an id, and give a new one to every copy that I build in, a piece either reads its own items or isn't accepted.
8. Searching builds no piece, and works on a container that I may only read.
9. A unit that I repeat to a length has exactly that length, and its items are the unit's, going round and round from the start. Every whole copy in it is the unit itself, so a description of a position there still gives the unit's name.
10. A program that uses the package as README.md says can be released, and every call ends, and doesn't panic on its container's own pieces.

## Other rules
- A copy may be given any id, and none is refused. With its original's id, it's just a plain copy.
- A name can be any text. Names are compared exactly, so "Row" isn't "row".
- `describe` puts each name in quotes as it is, so a name that has a quote or a line break can read like another path. `explain` is exact.
- A path numbers parts, repeats and items in the order that each piece was built in, even under a reversal. `explain` counts them from 0, and `describe` from 1.
- A repeat of 0 times, a concatenation of nothing and a slice from a position to itself are all empty pieces.
- The pieces that a slice builds along its edges have no names.
- A unit that's repeated to a length is the end of one copy, the whole copies and the start of another, leaving out any that it doesn't need. If it all lies within one copy, it's just that slice, so it may be an earlier piece, such as the unit, unless I give it a name.
- A fold only calls its functions on items that are in the sequence, and on stretches that really are side by side there.
- A pattern's items are compared by `==`, so 0.0 matches -0.0, and NaN matches nothing.
- A search from a position that isn't in the piece is refused as the range from that position to itself would be.
