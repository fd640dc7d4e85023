# Reviews

## 2027-01-08, at 7690300

Unless it's given, the sheet is 190 by 277, and the tab height, tolerance and gap have their defaults. Times are from an optimized build, run alone.

### Bugs, worst first

**1. A seam gets a tab that's too low to glue, though its other edge has room for a full one.**
- Input: a box of 100 by 60 by 1. Its vertices are (0, 0, 0), (100, 0, 0), (100, 60, 0), (0, 60, 0) and the same four with z = 1. Its faces are [3, 2, 1, 0], [4, 5, 6, 7], [0, 1, 5, 4], [1, 2, 6, 5], [2, 3, 7, 6] and [3, 0, 4, 7].
- Right answer: the three long seams have tabs 6.33 high, on the thin walls, to be glued under the lid. NOTES.md gives the tab to the earlier face "unless the other has room for a better one", and README.md says that each seam gets the best tab that there's room for. There is room, since the same box gets those tabs if its four walls are listed first.
- What it did: all three tabs are on the lid, and are 1 high.
- With two faces: take the first four vertices, (100, 0, -h) and (0, 0, -h), the faces [0, 1, 2, 3] and [1, 0, 5, 4], and the cut (0, 1). With h = 0.5 the tab is 0.5 high, and with h = 0.002 it's 0.002. With h = 0.5 and the faces swapped, it's 6.33.

**2. Packing solid panels takes over twice the ten seconds that are promised.**
- Input: 300 separate flat panels of 85 by 16, each made of 16 strips of 85 by 1. A panel has vertex 2k at (0, k, 0) and 2k + 1 at (85, k, 0), for k from 0 to 16, and the faces [2k, 2k + 1, 2k + 3, 2k + 2], for k from 0 to 15. Unfold them, and pack them on sheets of 100 by 100.
- Right answer: at most ten seconds, which NOTES.md promises for 5,000 faces in 300 pieces unless they're like wire. These are 4,800 faces in 300 solid rectangles.
- What it did: it took 24 s. Panels that are 90 long took about 12 s in each of three runs, but 0.06 s with a gap of 0.01, or with strips that are 1.01 wide.

**3. A finely divided lampshade takes minutes to unfold, where README.md says seconds.**
- Input: 126 rings of n = 4,000 vertices, with s = 0.1. Vertex nk + i is at radius 80 - sk, angle 360i/n degrees and height sk. Between each ring and the next, with a = nk + i and b = nk + (i + 1) mod n, it has the faces [a, b, b + n] and [a, b + n, a + n]. That's a million triangles, with sides from 0.1 to 0.2.
- Right answer: about 10 seconds, as README.md says of a million well-shaped triangles. Its exceptions are slivers and faces with thousands of corners, and this has neither.
- What it did: it took 154 and 159 s, and 16 s on a sheet of 300 by 300. Either way it's one piece with 125 seams. With 26 rings, n = 2,000 and s = 0.2, the 100,000 triangles took 8.4 s in place of about one, and 0.9 s on the larger sheet.

### For the owner to decide
These look deliberate, or are already named as gaps, but could hurt a user. None but the last gives a warning.
- **A rounded corner can lose its bend at the suggested tolerance of 0.01.** A right angle that's rounded to a radius of 1 in 16 strips is marked with 5.6° of folds in all, so the part comes out nearly flat. In 8 strips it keeps all 90°. This is NOTES.md's second open question.
- **Slivers that are thinner than the tolerance can add up to a large overlap.** Take a fan of 20,000 triangles from (0, 0, 0) to the rim (10 cos t, 10 sin t, 6 sin 2t). At 0.01 it's one piece that goes around 428°, so a sector of 68° lies on the rest. With no tolerance, or with 2,000 triangles, it's two pieces.
- **A huge sheet, meant as "no limit", stacks the pieces.** Two cubes of side 10, packed with a gap of 2 on a sheet of 1e12 by 1e12, are both put at (0, 0), since a billionth of that side is larger than they are.
- **With no tolerance, a slight dent costs a piece.** A plate of 100 by 50, whose long side has a middle corner that's 0.001 inward, is parted from the two faces that lie flat along that side, though nothing would overlap. At 0.01 it's one piece. NOTES.md says that dents are filled in only for packing.
- **Faces that touch without sharing an edge's two vertices come out as borders,** with no number or tab. That's so of a cube with unmerged vertices, which README.md mentions, and of a side that meets two shorter ones, which it doesn't.
- **A tolerance doesn't forgive a rounded face that's warped.** A can that's 50 across with 360 sides and two end faces, tilted as in the ticket and rounded to three decimals, is refused as not flat at 0.01. The ticket asks for the same meshes to be refused.

### What else was tried, and found right
- The ticket's cases 1, 2, 5 and 6, a panel that's folded back on its neighbor, README.md's example, and the demo's three models.
- About 33,000 generated terrains, pleats, boxes, cones, balls and turned shapes, some tilted, rounded, shuffled, cut or with faces missing, at tolerances from 0 to 2. A separate checker measured each face's shape, overlaps, each bend and whether it's flat, and the packed gaps. For about a third it also tried a sample of earlier positions for each packed piece. It found nothing wrong, and nothing panicked. It didn't judge the choice of tab.
- Sheets, gaps and tolerances from 1e-300 to 1e308, and the time for some 50 large meshes and patterns, with fans of slivers, round faces, rolls and many equal pieces.

## 2027-01-08, second review, at de5a9c2

The defaults and the timing are as above. The code hasn't changed since that review, so its three bugs are still open.

### Bugs, worst first

**4. Blunting a face's sharp tip leaves its seam with a tab that's too low to glue.** Unlike in bug 1, the seam's two edges are alike, and the order of the faces makes no difference.
- Input: the vertices (0, 0, 0), (100, 0, 0), (100, 40, 0), (0, h, 0), (100, 0, -40) and (0, 0, -h), the faces [0, 1, 2, 3] and [1, 0, 5, 4], and the cut (0, 1). These are two sides of a wedge whose tip is h wide. Take h = 0.5.
- Right answer: a tab that's 6.33 high, and leans further in at the tip. README.md says that each seam gets the best tab that there's room for, and NOTES.md says that a tight spot lowers a tab only to a quarter of its height, "or its ends lean further in". One that's 6.33 high, and leans in by 19 at the tip and 6.33 at the other end, fits the sheet, overlaps nothing and is hidden by the other face. Two triangles with a sharp tip get a tab of that height, though they have less room to hide it.
- What it did: the tab is 0.83 high along the whole seam of 100. With h = 0.01 it's 0.017.
- A funnel does the same with no cuts. Take a pyramid with a base of 60 by 60 that's 80 high, and whose top is an open square of side t. The tab on its slanted seam is 6.33 high with a pointed top, but 2.9 with t = 0.5, 0.6 with t = 0.1 and 0.06 with t = 0.01.

**5. Packing many small pieces with the default gap takes minutes.** Unlike in bug 2, there are thousands of pieces, and they're small beside the sheet.
- Input: `terrain(250, 200, 1.0)` from test/large.stet, unfolded and packed on 190 by 277. That's 100,000 faces in 4,598 pieces, on 3 sheets.
- Right answer: about 10 seconds, or less. README.md gives 10 for this same mesh in 5,005 pieces on 156 small sheets, which I measured too. It says that the time grows with the pieces times the sheets, and excepts only large pieces that are like wire.
- What it did: it took 118 s. It took 57 s with a gap of 0.2, and 9 s with a gap of 2.
- With plain shapes: 10,000 separate squares of 10 by 10, on one sheet of 1220 by 2440, took 120 s. They took 0.3 s with a gap of 2, and squares of 13 by 13 took 1.4 s with no gap.

### For the owner to decide
- **`pack` trusts a pattern that the caller has changed.** README.md names this gap only in "If the pattern came from `flatten`", and a `Piece`'s fields are public. On a sheet of 100 by 100, a piece whose square face was enlarged to 120, but whose `width` and `height` are still 60, causes an index panic and not a `SizeError`. If the corners are mirrored, to print on the back, a square of 10 is placed before one of 50, with no warning.
- **A flat Z fold is marked as two ridges, which can't be folded.** Take three strips at z = 0, which run from x = 0 to 10, back to 5, and on to 20. Card needs a ridge and a valley there. With two ridges, the third strip would have to pass through the first fold. NOTES.md says that faces that lie against each other meet at a ridge.

### What else was tried, and found right
- About 58,000 generated prisms, faces with up to 64 corners or with straight ones, Möbius strips, stacks of cubes, leaning pyramids, rings, pleats with sides down to 0.001, and strips that double back. Some were tilted, rounded, shuffled, a million from the origin, or had a face reversed and cut out. A separate checker measured shapes and overlaps, turned each fold and both lines of each seam in space by its mark, and laid each tab under its mate. It found nothing wrong. It didn't judge the choice of tab, which I tried by hand.
- Each of those again, on a sheet that's exactly its first piece's size, or up to 2e-10 smaller. Both runs were packed, but their positions weren't checked. Nothing panicked, and `pack` refused none.
- Tubes, lampshades, cans and discs of up to 20,000 triangles, tilted and rounded, at a tolerance of 0.01. In 32-bit floats and with four decimals, each has as many pieces, seams and folds as with no rounding. With three decimals, the finest tube and lampshade get 248 and 507 seams in place of 50, which README.md's warning that errors add up covers.
- The time for balls and rings of 100,000 triangles, slanted pleats and mitered tubes, and catching a `SizeError` from another package.
