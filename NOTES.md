# Notes

## Rules that must always hold
These hold whatever my tolerance is.
1. Every face of my shape is in the pattern exactly once.
2. Each face has its true shape and size, and isn't mirrored.
3. No two faces or tabs in a piece cross by more than my tolerance, or by the allowance for touching if that's more.
4. Every piece fits on my sheet, tabs included.
5. Each seam number is on exactly two edges, which meet in my shape, and at most one of them has a tab.
6. An edge that I asked to have cut is never a fold, and is a seam if it has two faces.
7. Folded as marked, each piece can be laid on my shape with every corner within ten times my tolerance of its place. What bends of under 0.00001 radians cost doesn't count, and nor does a face's own warp.
8. Every edge of my shape is marked once, as a fold, a flat join, a seam or a border, in the piece that has its face.
9. The two faces of a fold or a flat join meet along it, to within my tolerance plus two millionths of its length and 1e-12 of the piece's size.
10. No two pieces on a packed sheet cross or come nearer than my gap, tabs included, by more than a billionth of the sheet's shorter side.
11. Every piece is on exactly one packed sheet, once, and wholly within it, up to that billionth.
12. Packing only turns and shifts a piece, with all of its marks. It's never stretched or mirrored.
13. The two lines of a seam agree on whether it's flat.
14. Whether an edge counts as flat changes only its mark, and not where a face or tab lies, or a seam's number.
15. No seam's tab is smaller, by more than a millionth of its area, than the one that its other edge had room for at its turn.

## Other rules
- The tolerance is a length, and is 0 unless it's given. One that's negative or not finite is refused.
- Shapes may touch. The allowance for that is a millionth of the smaller one's size, or a thousandth of the thinner one's width if that's less. They may cross by the tolerance if that's more, even if they're slivers.
- A piece starts from the first face in the mesh that has no piece yet. A face that doesn't fit is left for later, and the piece goes on growing across its other edges until nothing more fits.
- The mesh's longest edge, and all that are within the tolerance of its length or the same to about nine digits, count as equally long. So do the longest of the rest and all that are as near to that, and so on. Borders and required cuts take part in this. Among equals, the one that was reached first is hinged first.
- Where two neighbors meet again in a piece, as they do around a flat vertex, their edge is a fold or a flat join and not a seam, unless it must be cut. They meet if each end of the edge on one face is within the tolerance of that end on the other, or within a millionth of its length if that's more.
- A piece keeps its first face's first side parallel to an edge of the sheet, if it fits that way. One that's exactly the sheet's size fits. So does one that's larger by up to 1e-10 of that size, and it's shrunk evenly by at most twice that share.
- A bend that's over a right angle by more than 0.00001 radians never counts as flat. Two faces that lie against each other meet at a ridge.
- A seam doesn't get its forgiven bend back with its piece.
- Where faces are joined in a ring and only some of its bends are marked, rule 7 is judged by the trial's three routes: along the hinges that the piece was unfolded by, across flat joins before folds, and across the fewest edges.
- Tabs are placed after all faces, longest seam first, so they never cause an extra piece.
- A tab is a trapezoid on the whole length of its edge, and never sticks out from under the face that it's glued to. Its ends lean in by at least 45°, and a tenth further than that face does at the tab's top, which is at least a fifth of its base. It takes the height that gives it the most area. In a tight spot it's made lower, down to a quarter of its height, or its ends lean further in. If none fits on either edge, or it would be under 0.00001 of the edge's length in height, the seam has no tab.
- Neighbors that face opposite ways are accepted if their edge is a required cut, which is how a Möbius strip is unfolded.
- A cut may be repeated, and one on an open mesh's rim changes nothing.
- A face counts as flat if flattening it changes no side by more than a millionth of its length, and as convex if its dents add up to at most 0.001 radians and the average of its corners is inside every side. So it never crosses itself, however thin it is. A corner may be straight.
- A face is refused if a side, or its width, is under about a billionth of its perimeter. So that floats can measure it, its perimeter has to be at least 1e-50, and no coordinate may be beyond ±1e50.
- A speck gets no piece of its own. A face that's under about 1e-10 of its piece's size may be off by more than a millionth, and one under 1e-16 may become a point. That counts as rounding.
- A corner at a piece's edge may be moved in by 2e-13 of the piece's longer side.
- In packing, the largest piece and all whose areas are within a billionth of its area count as equally large. So do the largest of the rest and all that are as near to that, and so on.
- Packing 5,000 faces in 300 pieces takes at most ten seconds, unless the pieces are like wire.
- The gap is measured as if a face's slight dents were filled in, since the face counts as convex. How far two faces or tabs cross is how far one would have to move to get clear.
- Floats can't tell a billionth of a sheet's shorter side at more than about a million times that side from its corner. Pieces that are packed that far along a roll are only as accurate as their coordinates.
