# unfold

This Stet package turns a 3D shape into a flat pattern that you can cut from card or sheet metal. You give it a mesh of flat, convex faces and the size of your sheet. It gives you pieces that fit the sheet, with each fold marked as a ridge or a valley, each seam numbered, and glue tabs where there's room. It can then pack those pieces onto sheets.

## An example
Add the package to your program with `stet add PATH/TO/unfold paper/unfold`. This program unfolds a pyramid with `flatten`, and puts it on a sheet of A4 with `pack`.

```stet
import vectors { vec3 }
import paper/unfold { Mesh, Sheet }

fn main() {
  // Each face lists its vertices counterclockwise, as seen from outside.
  pyramid = Mesh {
    vertices: [
      vec3(0.0, 0.0, 0.0),
      vec3(60.0, 0.0, 0.0),
      vec3(60.0, 60.0, 0.0),
      vec3(0.0, 60.0, 0.0),
      vec3(30.0, 30.0, 50.0),
    ],
    faces: [[3, 2, 1, 0], [0, 1, 4], [1, 2, 4], [2, 3, 4], [3, 0, 4]],
  }

  // The edge between vertices 0 and 4 must be cut.
  a4 = Sheet { width: 210.0, height: 297.0 }
  pattern = unfold.flatten(pyramid, a4, cuts: [(0, 4)])
  for number, sheet in unfold.pack(pattern, a4, gap: 2.0) {
    for piece in sheet.pieces {
      Console.print("Piece {piece.index} is on sheet {number}, with {piece.faces.size} faces.")
      for fold in piece.folds {
        (direction, degrees) = (fold.bend.direction.name, fold.bend.angle.to_degrees().round())
        Console.print("Edge {fold.line.ends} is a {direction} of {degrees} degrees.")
      }

      for seam in piece.seams {
        tab = if seam.tab is none { "no tab" } else { "a tab" }
        Console.print("Edge {seam.line.ends} is seam {seam.number}, with {tab}.")
      }
    }
  }
}
```

Save it as src/main.stet, and `stet run src/main.stet` prints this:

```text
Piece 0 is on sheet 0, with 5 faces.
Edge (3, 2) is a ridge of 121 degrees.
Edge (1, 4) is a ridge of 75 degrees.
Edge (2, 4) is a ridge of 75 degrees.
Edge (3, 4) is a ridge of 75 degrees.
Edge (2, 1) is seam 1, with a tab.
Edge (1, 2) is seam 1, with no tab.
Edge (1, 0) is seam 2, with a tab.
Edge (0, 1) is seam 2, with no tab.
Edge (0, 3) is seam 3, with a tab.
Edge (3, 0) is seam 3, with no tab.
Edge (4, 0) is seam 4, with a tab.
Edge (0, 4) is seam 4, with no tab.
```

For a larger example, demo/ draws a paper house, star or ring as SVG. You can start from demo/drawing.stet to draw patterns of your own. Run these commands in the package's folder:

    stet build demo/main.stet -o tmp/demo
    tmp/demo star > star.svg

## Unfolding a mesh
Call `flatten(mesh, sheet, cuts = [], tab_height = none, tolerance = 0.0)`, with all lengths in one unit of your choice. It hinges faces outward across long edges first, and leaves a face for a new piece if it would overlap another or overflow the sheet.

- The **mesh** must have flat, convex faces, and may be open or have several parts. Faces are neighbors when they share two vertex numbers, so merge any repeated vertices first. A mesh from an STL file needs that.
- The **sheet** is the size that each piece has to fit. A piece is turned to any angle that makes it fit.
- The **cuts** are edges that must be cut. Give each by its two vertices, in either order.
- The **tab_height** is the most that a tab sticks out. The default is a thirtieth of the sheet's shorter side, and `0.0` leaves tabs off.
- The **tolerance** is a length within which a file's rounding is forgiven. If your mesh comes from a file, choose one that's well above the file's rounding and well below what your tool can cut, such as 0.01 mm.

You get a `Pattern`, which lists its `pieces`. Each piece is seen from the front, with y upward, and reaches from (0, 0) to (`width`, `height`). It has five lists:

| List | What it holds | What to do with it |
|-|-|-|
| `faces` | These are the mesh's faces, each with its `index` and its flat `corners`. | Draw or fill them as you like. |
| `folds` | Each is a line with a `bend`, which has a `direction` and an `angle` from flat, in radians. | Fold a ridge away from you, and a valley toward you. |
| `flat_joins` | These lines lie between faces in one plane. | Leave them alone. |
| `seams` | Each is a line with a `number`, and perhaps a `bend` and a `tab`. | Cut along the line, or around its tab, and join it to the other line with that number. |
| `borders` | These lines are on an open mesh's rim. | Cut along them. |

`flatten` fails with a `MeshError` for a bad vertex, a face that isn't flat or convex or has no area, an edge with three faces, neighbors that face opposite ways, or a cut that isn't an edge. It fails with a `SizeError` for a bad sheet, a tab height or tolerance that's negative or not finite, or a face that's too large for the sheet. Each error prints as a sentence, which names any vertex, face or edge at fault.

## Packing the pieces
Call `pack(pattern, sheet, gap = 0.0)` to lay the pieces out on sheets, at least `gap` apart. The sheet needn't be the one that the mesh was unfolded for.

You get a list of `PackedSheet`s, none of which is empty. Each reaches from (0, 0) to the sheet's width and height, with y upward, and lists its `pieces` in the order that they were placed.

- A placed piece's `index` is its position in the pattern.
- Its `turns` are its quarter turns counterclockwise, from 0 to 3.
- Its `position` is the lower left corner of its rectangle, after turning.
- Its five lists are as in the pattern, tabs included, but everything in them has been moved to where it lies on the sheet.

`pack` fails with a `SizeError` for a bad sheet, or else for a gap that's negative or not finite, or else for the first piece that fits an empty sheet at no quarter turn.

## What's proved and what's tested
### Proved
These rules hold whenever `flatten` or `pack` returns an answer, whatever the tolerance. No proof rules out a wrong refusal or a panic. The exact wording is in promises.stet and packing_promises.stet.

**Faces**
- Every face of the mesh is listed exactly once, and no other face is.
- Each face's sides keep their lengths, to a millionth plus the piece's rounding. That's checked for each face, and one that fails is refused as not flat. That a face keeps its angles, and isn't mirrored, is only tested.

**Edges**
- Each edge of the mesh is listed once: as a fold, a flat join, a border, or the two lines of one seam.
- Each line is in the piece that has its face, and runs between the two corners of that face that it names.
- A fold or a flat join has its other face in the same piece. A border has no other face.
- Each seam number from 1 to `seam_count` is on exactly two lines, and no other number is used. They're the same edge of the mesh, on two different faces, and at most one has a tab.
- The two lines of a seam agree on whether it's flat. Which edges are flat, and each bend's direction and angle, are only tested.
- A required cut between two faces is a seam. No required cut is a fold or a flat join.

**Overlap**
- No two faces or tabs in a piece overlap by more than your tolerance, or by the allowance for rounding if that's more. The allowance is at most a millionth of the smaller one's size. What's proved is that every pair passed the test for overlap. That test uses each shape's convex hull, width and bounding rectangle, and finding those is only tested.

**Packing**
- Every piece is on exactly one sheet, once, and no sheet is empty.
- A piece's faces, lines and tabs are all moved by the turns and the position that are given for it. Nothing else about them changes.
- If the pattern came from `flatten`, every face and tab is on the sheet, to within a billionth of the sheet's shorter side.
- The faces and tabs of different pieces on a sheet are at least the gap apart, less that billionth. That's measured in floats, on the coordinates that you get.

### Checked on every call
`flatten` checks these as it runs, and the proofs show that it can't skip the checks. A bug that broke one would cause a panic, and not a wrong pattern. That they never fail is only tested.
- Every piece fits on the sheet, and holds all of its faces and tabs. To make up for rounding, a piece may be shrunk evenly by 2e-10 of its size, and a corner may be moved in by 2e-13 of it.
- Apart from that, once a face is laid flat it's only turned and shifted, and never stretched or mirrored.
- The two faces of a fold or a flat join meet along its line, to within your tolerance plus two millionths of its length plus 1e-12 of the piece's size.

### Only tested
The tests use slow checks that share no code with the package, on fixed shapes and on generated terrains, curves and heaps of triangles. They also check the proved rules again, on the returned coordinates, where they measure overlap by area, and by depth if there's a tolerance.
- Faces have their true shapes, and each piece folds as marked to within ten tolerances of the mesh, with the exceptions under "How a piece keeps its shape".
- An edge counts as flat just when it should, as described below, and a piece gets no forgiven bend back if every order of folding leaves it within the tolerance without them.
- A piece doesn't fall apart. It always grows across its longest edge that has room, until nothing more fits at any angle on the sheet.
- A tolerance forgives all that it should: shapes that cross within it get their place, neighbors that meet within it stay attached, and edges count as equally long as described below.
- Each seam, longest first, gets the largest of nine styles of tab that either of its edges has room for. Blunting a face's tip doesn't cost its seam more than a tenth of its tab. A tab stands on its seam, and is hidden by the face that it's glued to, even across a twisted seam.
- Good meshes are accepted, and bad ones are refused.
- Packing takes the pieces in order, and gives each the first sheet, position and turn that has room. That's compared with a model that tries every position. It refuses just what it should.

## Finer points
NOTES.md has the rules that are finer still, such as the allowances for rounding that apply even with no tolerance.

### What a tolerance does
A mesh from a file has been rounded, and with no tolerance that's taken as its true shape. A tube that should unroll as one piece with 8 seams then has 65 seams in 32-bit floats, and is 6 pieces with four decimals. With `tolerance: 0.01` it's one piece with 8 seams again. The tolerance has to be well above the rounding because errors add up across a piece.

A tolerance does four things:

- Faces and tabs that cross by no more than the tolerance count as touching. **So a face or tab that's thinner than the tolerance may lie wholly on another.**
- Where two neighbors meet again in a piece, to within the tolerance at both ends of their edge, it's a fold or a flat join. A required cut stays a seam.
- The longest edge and all within the tolerance of its length count as equally long, as do the longest of the rest and all within the tolerance of that, and so on. Among equals, the one that's reached first is hinged first.
- Two neighbors count as lying in one plane if every corner of each is no further than the tolerance from the other's plane. Their edge is then a seam with no bend, or a flat join unless its piece needs the bend, as described below. A slightly warped face has the plane that it's flattened onto, through the average of its corners. Faces that double back, by more than a right angle, always keep their bend.

It does nothing else. No face is reshaped, no piece gets more room on the sheet, and the same meshes are refused. A bend of under 0.00001 radians is flat whatever the tolerance, and every other bend keeps its direction and its true angle.

### How a piece keeps its shape
Forgiven bends can add up, as they do on a fine curve. Even so, a piece that's folded as marked can be laid on your shape with every corner within ten tolerances of its place. What bends of under 0.00001 radians cost doesn't count, and nor does a face's own warp, which no fold can give.

For that, each piece gets a trial fold with its forgiven bends left flat, and is laid on your shape by three corners that are far apart. **If a corner is then over six tolerances off, the piece gets back all but the gentlest of those bends.** They stay flat, gentlest first, while their angles in radians add up to at most twenty tolerances divided by the diagonal of the piece's bounding box in the mesh. The rest are folds with their true directions and angles, even if they're only rounding. A piece passes the trial if every order of folding leaves it within the tolerance itself.

Where faces are joined in a ring and only some of its bends are marked, the result depends on the order of folding. The trial judges a piece by three routes: along the hinges that it was unfolded by, across flat joins before folds, and across the fewest edges. The piece has to pass by all three. **Another order of folding may leave such a piece over the limit of ten tolerances.** It may also get its bends back though some order would have done without them. Once a piece has its bends back, it's within the limit in every order.

A seam doesn't get its bend back with its piece, since it doesn't shape the piece. So at a tolerance of 0.01, a tube that's 50 across with 360 sides has 359 folds of 1°, and a seam with no bend.

### Where a tab goes
A seam's tab goes on the edge that allows the larger one, by area. If the two agree to a millionth, the face that comes first in the mesh gets it.

### Where a piece is packed
- Pieces are placed largest first, by the area of their faces. Those that agree to about nine digits keep the pattern's order.
- A position's x and y are whole multiples of a hundredth of the sheet's shorter side.
- A piece has room if it's wholly on the sheet, and its faces and tabs are at least `gap` from those of other pieces. That's the straight distance, so it may lie in another's notch or hole. No gap is kept at the sheet's edge.
- A piece goes on the first sheet that has room. There it takes the lowest position, then the leftmost, and then the fewest turns. **This needn't be the fewest sheets possible.**
- So that an exact fit counts, a piece may miss the gap, cross another or pass the sheet's edge by a billionth of the sheet's shorter side. A face that's smaller than that may lie wholly on another. The tolerance that you unfolded with forgives nothing here.

### Limits
- **Slivers that are thinner than the tolerance can add up to a wide overlap.** Each pair is judged alone, so a fan of thousands of them can go on past a full turn and lie on itself.
- **A huge sheet stacks small pieces.** Pieces may cross by a billionth of the sheet's shorter side, so a sheet of 1e10 by 1e10 puts cubes of side 10 on top of each other. Don't pack on a huge sheet to mean "no limit".
- **With no tolerance, a slight dent can cost a piece.** A face counts as convex, so its dent is taken as filled in, and a neighbor that lies in the dent seems to overlap it. A tolerance that's deeper than the dent keeps them together.
- **A side that meets two shorter ones is a border.** So are the shorter ones, and none of them gets a number or a tab. To join them, give the long side the vertex that the other two share.
- **A face that rounding has warped can be refused at any tolerance.** Split it into triangles, which are always flat.
- **`pack` may panic on a pattern that you've changed.** It trusts that each piece's faces and tabs lie within its `width` and `height`, as they do when `flatten` returns them.
- **An exactly flat Z fold is marked as two ridges.** Faces that lie against each other always meet at a ridge, though card needs a ridge and a valley there. Leave a slight space between the layers to get those.
- **A finely divided part from a file can get thousands of folds that are only rounding, if it also has a fine curve.** The curve makes its piece get bends back, and the rounding in its flat areas comes back too.

### Speed
Unfolding 100,000 well-shaped triangles takes about a second, and a million take about 10 seconds and 1.7 GB. Where thousands of slivers fan out, or a face has thousands of corners, twice as many take four times as long. A cone of 20,000 triangles takes 3 seconds and one of 100,000 a minute, and a can with 5,000 sides takes up to 4 seconds. It's eight times as long if such a face would overlap its piece wherever it's hinged.

These are some times for packing:

| Pattern | Faces | Pieces | Sheets | Time to pack |
|-|-:|-:|-:|-:|
| A ring | 288 | 15 | 5 | 0.005 s |
| Solid panels | 4,800 | 300 | 50 | 0.1 s |
| Rough terrain | 5,000 | 252 | 10 | 0.1 s |
| The same on small sheets | 5,000 | 353 | 145 | 0.2 s |
| The same on a narrow roll | 5,000 | 324 | 1 | 1 s |
| Small squares | 10,000 | 10,000 | 1 | 1 s |
| Rough terrain | 20,000 | 1,027 | 32 | 0.5 s |
| A ring | 100,000 | 271 | 5 | 2 s |
| Rough terrain | 100,000 | 5,005 | 157 | 10 s |
| The same on large sheets | 100,000 | 4,598 | 3 | 4 s |
| Rough terrain | 250,000 | 12,448 | 391 | 95 s |

The time grows with the number of pieces times the number of sheets. It's far longer for large pieces that are like wire, where their thickness and the gap add up to under a hundredth of the sheet. On sheets of 100 by 100 with no gap, 300 hoops that each need a sheet take 7 seconds if their rims are 1 wide, 45 if they're 0.5, and 100 if they're 0.1.

## Working on the package
unfold.stet has all that callers use. `flatten` goes through surface.stet, layout.stet, marks.stet, tabs.stet and pattern.stet, in that order, and `pack` starts in packing.stet. Each module begins by saying what it's for.

A module's tests are beside it, as tabs.tests is for tabs.stet, and those of a whole mesh are in unfold.tests and tolerance.tests. They share the slow checks in rules.tests, measure.tests and paper.tests, the helpers in patterns.tests, and the meshes and sheets in test/. A change has to pass `stet prove --thorough` and `stet test --thorough --scripts`.

The scripts in test/ time large meshes, but they run unoptimized, and only catch a large slowdown. To find a small one, make both versions with `stet build` and time them side by side. Counting instructions isn't enough, since packing onto many sheets often waits for memory.
