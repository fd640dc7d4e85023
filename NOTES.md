# Notes

## Rules that must always hold
These hold whatever the tolerance is.
1. Every face of the mesh is in the pattern exactly once.
2. Each face has its true shape and size, and isn't mirrored.
3. No two faces or tabs in a piece cross by more than the tolerance, or by the allowance for touching if that's more.
4. Every piece fits on the sheet, tabs included.
5. Each seam number is on exactly two lines, which are one edge of the mesh and agree on whether it's flat. At most one of them has a tab, which is never smaller, by more than a millionth of its area, than the one that the other had room for at the seam's turn.
6. A required cut is never a fold, and is a seam if it has two faces.
7. Folded as marked, each piece can be laid on the mesh with every corner within ten tolerances of its place. What bends of under 0.00001 radians cost doesn't count, and nor does a face's own warp. A partly marked ring of faces is judged by the trial's three routes, but once a piece has its bends back, this holds by every route.
8. Every edge of the mesh is marked once, as a fold, a flat join, a seam or a border, in the piece that has its face. Whether it counts as flat changes only its mark, and not where a face or tab lies, or a seam's number.
9. The two faces of a fold or a flat join meet along it, to within the tolerance plus two millionths of its length and 1e-12 of the piece's size.
10. Packing puts every piece on exactly one sheet, once, and only turns and shifts it, with all of its marks.
11. A packed piece is wholly on its sheet, and doesn't cross another or come nearer to it than the gap, tabs included. Both hold to a billionth of the sheet's shorter side.

## Other rules
### Meshes
- A face counts as flat if flattening it changes no side by more than a millionth of its length, and as convex if its dents add up to at most 0.001 radians and the average of its corners is inside every side. So it never crosses itself, however thin it is. A corner may be straight.
- A face is refused if a side, or its width, is under about a billionth of its perimeter. So that floats can measure it, its perimeter has to be at least 1e-50, and no coordinate may be beyond ±1e50.
- Neighbors that face opposite ways are accepted if their edge is a required cut, which is how a Möbius strip is unfolded.
- A cut may be repeated, and one on an open mesh's rim changes nothing.

### Pieces
- A piece starts from the first face in the mesh that has no piece yet. A face that doesn't fit is left for later, and the piece goes on growing across its other edges until nothing more fits.
- Edges whose lengths agree to about nine digits count as equally long, even with no tolerance. Borders and required cuts take part when edges are grouped by length.
- The allowance for touching is a millionth of the smaller shape's size, or a thousandth of the thinner one's width if that's less. How far two faces or tabs cross is how far one would have to move to get clear.
- A piece keeps its first face's first side parallel to an edge of the sheet, if it fits that way. One that's exactly the sheet's size fits. So does one that's larger by up to 1e-10 of that size, and it's shrunk evenly by at most twice that share.
- A speck gets no piece of its own. A face that's under about 1e-10 of its piece's size may be off by more than a millionth, and one under 1e-16 may become a point. That counts as rounding.

### Edges and tabs
- Neighbors that meet again in a piece, as they do around a flat vertex, stay attached if both ends of their edge meet to within a millionth of its length, even where the tolerance is less.
- Faces count as doubling back only if their bend is over a right angle by more than 0.00001 radians.
- Tabs are placed after all faces, so they never cause an extra piece.
- A tab is a trapezoid on the whole length of its edge, and never sticks out from under the face that it's glued to. Its ends lean in by at least 45°, and a tenth further than that face does at the tab's top, which is at least a fifth of its base. It takes the height that gives it the most area. In a tight spot it's made lower, down to a quarter of its height, or its ends lean further in. If none fits on either edge, or it would be under 0.00001 of the edge's length in height, the seam has no tab.

### Packing
- The largest piece and all whose areas are within a billionth of its area count as equally large. So do the largest of the rest and all that are as near to that, and so on.
- The gap is measured as if a face's slight dents were filled in.
- Floats can't tell a billionth of a sheet's shorter side at more than about a million times that side from its corner. Pieces that are packed that far along a roll are only as accurate as their coordinates.
- Packing 5,000 faces in 300 pieces takes at most ten seconds, unless the pieces are like wire.
