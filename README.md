# unfold

A Stet package that unfolds a mesh into flat pieces, to be cut from card or sheet metal. It hinges faces outward across long edges first, and leaves a face for a new piece if it would overlap another or overflow the sheet. Folds are marked as ridges or valleys, seams are numbered, and a seam gets a glue tab where there's room. A second call packs the pieces onto sheets.

Add it to your program with `stet add PATH/TO/unfold paper/unfold`.

```stet
import paper/unfold { Mesh, Sheet }
import vectors { vec3 }

fn main() {
  // Each face lists its vertices counterclockwise, as seen from outside.
  pyramid = Mesh {
    vertices: [
      vec3(0.0, 0.0, 0.0),
      vec3(60.0, 0.0, 0.0),
      vec3(60.0, 60.0, 0.0),
      vec3(0.0, 60.0, 0.0),
      vec3(30.0, 30.0, 50.0),
    ],
    faces: [[3, 2, 1, 0], [0, 1, 4], [1, 2, 4], [2, 3, 4], [3, 0, 4]],
  }

  // The edge between vertices 0 and 4 must be cut.
  a4 = Sheet { width: 210.0, height: 297.0 }
  pattern = unfold.flatten(pyramid, a4, cuts: [(0, 4)])
  for number, sheet in unfold.pack(pattern, a4, gap: 2.0) {
    for piece in sheet.pieces {
      (x, y) = (piece.position.x.round(), piece.position.y.round())
      Console.print("piece {piece.index} is on sheet {number}, at {x}, {y} mm")
      for fold in piece.folds {
        degrees = fold.bend.angle.to_degrees().round()
        Console.print("{fold.bend.direction.name} of {degrees} degrees at {fold.line.ends}")
      }

      for seam in piece.seams {
        Console.print("seam {seam.number}{if seam.tab is none { "" } else { ", with a tab" }}")
      }
    }
  }
}
```

## Unfolding
`flatten(mesh, sheet, cuts = [], tab_height = none, tolerance = 0.0)` takes all lengths in one unit of your choice.

- **mesh** has flat, convex faces, and may be open or have several parts. Faces are neighbors when they share two vertex numbers, so merge repeated vertices first, as a mesh from an STL file needs.
- **sheet** is the size that each piece has to fit. A piece is turned to any angle that makes it fit.
- **cuts** are edges that must be cut, each given by its two vertices in either order.
- **tab_height** is the most that a tab sticks out. The default is a thirtieth of the sheet's shorter side, and `0.0` leaves tabs off.
- **tolerance** is a length within which a file's rounding is forgiven. See below for how to choose it.

Each piece is seen from the front, with y upward, and reaches from (0, 0) to (`width`, `height`).

| A piece's | Are | What to do |
|-|-|-|
| `faces` | The mesh's faces, each with its `index` and flat `corners` | |
| `folds` | Lines with a `bend`, which has a `direction` and an `angle` from flat | Fold a ridge away from you, and a valley toward you |
| `flat_joins` | Lines between faces in one plane | Nothing |
| `seams` | Lines with a `number`, and perhaps a `bend` and a `tab` | Cut along the line, or around its tab, and join it to the other edge with that number |
| `borders` | Lines on an open mesh's rim | Cut |

A seam's tab goes on the edge that allows the larger one, by area. If they agree to a millionth, the face that comes first in the mesh gets it.

It fails with a `MeshError` for a bad vertex, a face that isn't flat or convex or has no area, an edge with three faces, neighbors that face opposite ways, or a cut that isn't an edge. It fails with a `SizeError` for a bad sheet, tab height or tolerance, or a face that's too large for the sheet. Each prints as a sentence, which names any vertex, face or edge at fault.

Unfolding 100,000 well-shaped triangles takes about a second, and a million take about 10 seconds and 1.7 GB. Where thousands of slivers fan out, or a face has thousands of corners, twice as many take four times as long. A cone of 20,000 triangles takes 3 seconds and one of 100,000 a minute, and a can with 5,000 sides takes up to 4 seconds. It's eight times as long if such a face would overlap its piece wherever it's hinged.

## Choosing a tolerance
A mesh from a file has been rounded, and with no tolerance that's taken as its true shape. A tube that should unroll as one piece with 8 seams then has 65 seams in 32-bit floats, and is 6 pieces with four decimals. With `tolerance: 0.01` it's one piece with 8 seams again.

Choose a tolerance well above the file's rounding, since errors add up across a piece, and well below what your tool can cut, such as 0.01 mm. It has to be finite, and can't be negative. It does four things:

- Faces and tabs that cross by no more than the tolerance count as touching. **So a face or tab that's thinner than the tolerance may lie wholly on another.**
- Where two neighbors meet again in a piece, to within the tolerance at both ends of their edge, it's a fold or a flat join. A required cut stays a seam.
- The longest edge and all within the tolerance of its length count as equally long, as do the longest of the rest and all within the tolerance of that, and so on. Among equals, the one that's reached first is hinged first.
- Two neighbors count as lying in one plane if every corner of each is no further than the tolerance from the other's plane. Their edge is then a seam with no bend, or a flat join unless its piece needs the bend, as described below. A slightly warped face has the plane that it's flattened onto, through the average of its corners. Faces that double back, by more than a right angle, always keep their bend.

It does nothing else. No face is reshaped, no piece gets more room on the sheet, and the same meshes are refused. A bend of under 0.00001 radians is flat whatever the tolerance, and every other bend keeps its direction and its true angle.

Forgiven bends can add up, as on a fine curve. But folded as marked, each piece can still be laid on your shape with every corner within ten tolerances of its place. What bends of under 0.00001 radians cost doesn't count, and nor does a face's own warp, which no fold can give.

For that, each piece gets a trial fold with its forgiven bends left flat, and is laid on your shape by three corners that are far apart. **If a corner is then over six tolerances off, the piece gets back all but the gentlest of those bends.** They stay flat, gentlest first, while their angles in radians add up to at most twenty tolerances divided by the diagonal of the piece's bounding box in the mesh. The rest are folds with their true directions and angles, even if they're only rounding. A piece that folds to within the tolerance itself passes the trial. Seams are judged one by one, since they don't shape a piece.

## Packing
`pack(pattern, sheet, gap = 0.0)` returns a list of `PackedSheet`s, none of them empty. The sheet needn't be the one that the mesh was unfolded for. Each lists its `pieces` in the order that they were placed, and reaches from (0, 0) to the sheet's width and height, with y upward.

| A placed piece's | Is |
|-|-|
| `index` | Its position in the pattern |
| `turns` | Its quarter turns counterclockwise, from 0 to 3 |
| `position` | The lower left corner of its rectangle, after turning |
| `faces`, `folds`, `flat_joins`, `seams`, `borders` | As in the pattern, tabs included, but where they lie on the sheet |

- Pieces are placed largest first, by the area of their faces. Those that agree to about nine digits keep the pattern's order.
- A position's x and y are whole multiples of a hundredth of the sheet's shorter side.
- A piece has room if it's wholly on the sheet, and its faces and tabs are at least `gap` from those of other pieces. That's the straight distance, so it may lie in another's notch or hole. No gap is kept at the sheet's edge.
- A piece goes on the first sheet that has room. There it takes the lowest position, then the leftmost, and then the fewest turns. **This needn't be the fewest sheets possible.**
- So that an exact fit counts, a piece may miss the gap, cross another or pass the sheet's edge by a billionth of the sheet's shorter side. A face that's smaller than that may lie wholly on another. The tolerance that you unfolded with forgives nothing here.

It fails with a `SizeError` for a bad sheet, or else a gap that's negative or not finite, or else the first piece that fits an empty sheet at no quarter turn.

| Pattern | Faces | Pieces | Sheets | Time to pack |
|-|-:|-:|-:|-:|
| A ring | 288 | 15 | 5 | 0.005 s |
| Solid panels | 4,800 | 300 | 50 | 0.1 s |
| Rough terrain | 5,000 | 252 | 10 | 0.1 s |
| The same on small sheets | 5,000 | 353 | 145 | 0.2 s |
| The same on a narrow roll | 5,000 | 324 | 1 | 1 s |
| Small squares | 10,000 | 10,000 | 1 | 1 s |
| Rough terrain | 20,000 | 1,027 | 32 | 0.5 s |
| A ring | 100,000 | 271 | 5 | 2 s |
| Rough terrain | 100,000 | 5,005 | 157 | 10 s |
| The same on large sheets | 100,000 | 4,598 | 3 | 4 s |
| Rough terrain | 250,000 | 12,448 | 391 | 95 s |

The time grows with the number of pieces times the number of sheets. It's far longer for large pieces that are like wire, where their thickness and the gap add up to under a hundredth of the sheet. On sheets of 100 by 100 with no gap, 300 hoops that each need a sheet take 7 seconds if their rims are 1 wide, 45 if they're 0.5, and 100 if they're 0.1.

## Demo
demo/ draws a paper house, star or ring as SVG, packed with a gap of 2 mm, and shows each sheet's edge. Start from demo/drawing.stet to draw patterns of your own.

    stet build demo/main.stet -o tmp/demo
    tmp/demo star > star.svg

## What's proved
These hold whenever `flatten` or `pack` returns an answer, whatever the tolerance. No proof rules out a wrong refusal or a panic. promises.stet and packing_promises.stet have the exact wording.

**Faces**
- Every face of the mesh is listed exactly once, and no other face is.
- Each face's sides keep their lengths, to a millionth plus the piece's rounding. That's checked for each face, and one that fails is refused as not flat. That a face keeps its angles, and isn't mirrored, is only tested.

**Edges**
- Each edge of the mesh is listed once: as a fold, a flat join, a border, or the two lines of one seam.
- Each line is in the piece that has its face, and runs between the two corners of that face that it names.
- A fold or a flat join has its other face in the same piece. A border has no other face.
- Each seam number from 1 to `seam_count` is on exactly two lines, and no other number is used. They're the same edge of the mesh, on two different faces, and at most one has a tab.
- The two lines of a seam agree on whether it's flat. Which edges are flat, and each bend's direction and angle, are only tested.
- A required cut between two faces is a seam. No required cut is a fold or a flat join.

**Overlap**
- No two faces or tabs in a piece overlap by more than your tolerance, or by the allowance for rounding if that's more. The allowance is at most a millionth of the smaller one's size. What's proved is that every pair passed the test for overlap. That test uses each shape's convex hull, width and bounding rectangle, and finding those is only tested.

**Packing**
- Every piece is on exactly one sheet, once, and no sheet is empty.
- A piece's faces, lines and tabs are all moved by the turns and the position that are given for it. Nothing else about them changes.
- If the pattern came from `flatten`, every face and tab is on the sheet, to within a billionth of the sheet's shorter side.
- The faces and tabs of different pieces on a sheet are at least the gap apart, less that billionth. That's measured in floats, on the coordinates that you get.

## What's checked on every call
`flatten` checks these as it runs, and the proofs show that it can't skip the checks. A bug that broke one would cause a panic, and not a wrong pattern. That they never fail is only tested.
- Every piece fits on the sheet, and holds all of its faces and tabs. To make up for rounding, a piece may be shrunk evenly by 2e-10 of its size, and a corner may be moved in by 2e-13 of it.
- Apart from that, once a face is laid flat it's only turned and shifted, and never stretched or mirrored.
- The two faces of a fold or a flat join meet along its line, to within your tolerance plus two millionths of its length plus 1e-12 of the piece's size.

## What's only tested
The tests use slow checks that share no code with the package, on fixed shapes and on generated terrains, curves and heaps of triangles. They also check the rules above again, on the returned coordinates, where they measure overlap by area, and by depth if there's a tolerance.
- Faces have their true shapes, and each piece folds as marked to within ten tolerances of the mesh.
- An edge counts as flat just when it should, as described above, and a piece gets no forgiven bend back if it folds to within the tolerance without them.
- A piece doesn't fall apart. It always grows across its longest edge that has room, until nothing more fits at any angle on the sheet.
- A tolerance forgives all that it should: shapes that cross within it get their place, neighbors that meet within it stay attached, and edges count as equally long as described above.
- Each seam, longest first, gets the largest of nine styles of tab that either of its edges has room for. Blunting a face's tip doesn't cost its seam more than a tenth of its tab. A tab stands on its seam, and is hidden by the face that it's glued to, even across a twisted seam.
- Good meshes are accepted, and bad ones are refused.
- Packing takes the pieces in order, and gives each the first sheet, position and turn that has room. That's compared with a model that tries every position. It refuses just what it should.

NOTES.md gives the allowances for rounding that apply even with no tolerance.
