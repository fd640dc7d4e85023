# Reviews

## 2027-01-08, at 7690300

Unless it's given, the sheet is 190 by 277, and the tab height, tolerance and gap have their defaults. Times are from an optimized build, run alone.

### Bugs, worst first

**1. A seam gets a tab that's too low to glue, though its other edge has room for a full one.**
- Input: a box of 100 by 60 by 1. Its vertices are (0, 0, 0), (100, 0, 0), (100, 60, 0), (0, 60, 0) and the same four with z = 1. Its faces are [3, 2, 1, 0], [4, 5, 6, 7], [0, 1, 5, 4], [1, 2, 6, 5], [2, 3, 7, 6] and [3, 0, 4, 7].
- Right answer: the three long seams have tabs 6.33 high, on the thin walls, to be glued under the lid. NOTES.md gives the tab to the earlier face "unless the other has room for a better one", and README.md says that each seam gets the best tab that there's room for. There is room, since the same box gets those tabs if its four walls are listed first.
- What it did: all three tabs are on the lid, and are 1 high.
- With two faces: take the first four vertices, (100, 0, -h) and (0, 0, -h), the faces [0, 1, 2, 3] and [1, 0, 5, 4], and the cut (0, 1). With h = 0.5 the tab is 0.5 high, and with h = 0.002 it's 0.002. With h = 0.5 and the faces swapped, it's 6.33.

**2. Packing solid panels takes over twice the ten seconds that are promised.**
- Input: 300 separate flat panels of 85 by 16, each made of 16 strips of 85 by 1. A panel has vertex 2k at (0, k, 0) and 2k + 1 at (85, k, 0), for k from 0 to 16, and the faces [2k, 2k + 1, 2k + 3, 2k + 2], for k from 0 to 15. Unfold them, and pack them on sheets of 100 by 100.
- Right answer: at most ten seconds, which NOTES.md promises for 5,000 faces in 300 pieces unless they're like wire. These are 4,800 faces in 300 solid rectangles.
- What it did: it took 24 s. Panels that are 90 long took about 12 s in each of three runs, but 0.06 s with a gap of 0.01, or with strips that are 1.01 wide.

**3. A finely divided lampshade takes minutes to unfold, where README.md says seconds.**
- Input: 126 rings of n = 4,000 vertices, with s = 0.1. Vertex nk + i is at radius 80 - sk, angle 360i/n degrees and height sk. Between each ring and the next, with a = nk + i and b = nk + (i + 1) mod n, it has the faces [a, b, b + n] and [a, b + n, a + n]. That's a million triangles, with sides from 0.1 to 0.2.
- Right answer: about 10 seconds, as README.md says of a million well-shaped triangles. Its exceptions are slivers and faces with thousands of corners, and this has neither.
- What it did: it took 154 and 159 s, and 16 s on a sheet of 300 by 300. Either way it's one piece with 125 seams. With 26 rings, n = 2,000 and s = 0.2, the 100,000 triangles took 8.4 s in place of about one, and 0.9 s on the larger sheet.

### For the owner to decide
These look deliberate, or are already named as gaps, but could hurt a user. None but the last gives a warning.
- **A rounded corner can lose its bend at the suggested tolerance of 0.01.** A right angle that's rounded to a radius of 1 in 16 strips is marked with 5.6° of folds in all, so the part comes out nearly flat. In 8 strips it keeps all 90°. This is NOTES.md's second open question.
- **Slivers that are thinner than the tolerance can add up to a large overlap.** Take a fan of 20,000 triangles from (0, 0, 0) to the rim (10 cos t, 10 sin t, 6 sin 2t). At 0.01 it's one piece that goes around 428°, so a sector of 68° lies on the rest. With no tolerance, or with 2,000 triangles, it's two pieces.
- **A huge sheet, meant as "no limit", stacks the pieces.** Two cubes of side 10, packed with a gap of 2 on a sheet of 1e12 by 1e12, are both put at (0, 0), since a billionth of that side is larger than they are.
- **With no tolerance, a slight dent costs a piece.** A plate of 100 by 50, whose long side has a middle corner that's 0.001 inward, is parted from the two faces that lie flat along that side, though nothing would overlap. At 0.01 it's one piece. NOTES.md says that dents are filled in only for packing.
- **Faces that touch without sharing an edge's two vertices come out as borders,** with no number or tab. That's so of a cube with unmerged vertices, which README.md mentions, and of a side that meets two shorter ones, which it doesn't.
- **A tolerance doesn't forgive a rounded face that's warped.** A can that's 50 across with 360 sides and two end faces, tilted as in the ticket and rounded to three decimals, is refused as not flat at 0.01. The ticket asks for the same meshes to be refused.

### What else was tried, and found right
- The ticket's cases 1, 2, 5 and 6, a panel that's folded back on its neighbor, README.md's example, and the demo's three models.
- About 33,000 generated terrains, pleats, boxes, cones, balls and turned shapes, some tilted, rounded, shuffled, cut or with faces missing, at tolerances from 0 to 2. A separate checker measured each face's shape, overlaps, each bend and whether it's flat, and the packed gaps. For about a third it also tried a sample of earlier positions for each packed piece. It found nothing wrong, and nothing panicked. It didn't judge the choice of tab.
- Sheets, gaps and tolerances from 1e-300 to 1e308, and the time for some 50 large meshes and patterns, with fans of slivers, round faces, rolls and many equal pieces.
