# unfold

A Stet package that unfolds a mesh into flat pieces, to be cut from card or sheet metal. It hinges faces outward across long edges first, and leaves a face for a new piece if it would overlap another or overflow the sheet. Folds are marked as ridges or valleys, seams are numbered, and a seam gets a glue tab where there's room.

Add it to your program with `stet add PATH/TO/unfold paper/unfold`.

```stet
import paper/unfold { Mesh, Sheet }
import vectors { vec3 }

fn main() {
  // Each face lists its vertices counterclockwise, as seen from outside.
  pyramid = Mesh {
    vertices: [
      vec3(0.0, 0.0, 0.0),
      vec3(60.0, 0.0, 0.0),
      vec3(60.0, 60.0, 0.0),
      vec3(0.0, 60.0, 0.0),
      vec3(30.0, 30.0, 50.0),
    ],
    faces: [[3, 2, 1, 0], [0, 1, 4], [1, 2, 4], [2, 3, 4], [3, 0, 4]],
  }

  // The edge between vertices 0 and 4 must be cut.
  pattern = unfold.flatten(pyramid, Sheet { width: 210.0, height: 297.0 }, cuts: [(0, 4)])
  for piece in pattern.pieces {
    Console.print("a piece of {piece.width.round()} by {piece.height.round()} mm")
    for fold in piece.folds {
      degrees = fold.bend.angle.to_degrees().round()
      Console.print("{fold.bend.direction.name} of {degrees} degrees at {fold.line.ends}")
    }

    for seam in piece.seams {
      Console.print("seam {seam.number}{if seam.tab is none { "" } else { ", with a tab" }}")
    }
  }
}
```

## The call
`flatten(mesh, sheet, cuts = [], tab_height = none)` takes all lengths in one unit of your choice.

- **mesh** has flat, convex faces, and may be open or have several parts. Faces are neighbors when they share two vertex numbers, so merge repeated vertices first, as a mesh from an STL file needs.
- **sheet** is the size that each piece has to fit. A piece is turned to any angle that makes it fit. Pieces aren't packed together onto sheets.
- **cuts** are edges that must be cut, each given by its two vertices in either order.
- **tab_height** is the most that a tab sticks out. The default is a thirtieth of the sheet's shorter side, and `0.0` leaves tabs off.

Each piece is seen from the front, with y upward, and reaches from (0, 0) to (`width`, `height`).

| A piece's | Are | What to do |
|-|-|-|
| `faces` | The mesh's faces, each with its `index` and flat `corners` | |
| `folds` | Lines with a `bend`, which has a `direction` and an `angle` from flat | Fold a ridge away from you, and a valley toward you |
| `flat_joins` | Lines between faces in one plane | Nothing |
| `seams` | Lines with a `number`, and perhaps a `bend` and a `tab` | Cut along the line, or around its tab, and join it to the other edge with that number |
| `borders` | Lines on an open mesh's rim | Cut |

It fails with a `MeshError` for a bad vertex, a face that isn't flat or convex or has no area, an edge with three faces, neighbors that face opposite ways, or a cut that isn't an edge. It fails with a `SizeError` for a bad sheet or tab height, or a face that's too large for the sheet. Each prints as a sentence, which names any vertex, face or edge at fault.

Unfolding 100,000 triangles takes about a second, and a million take about 15 seconds and 1.5 GB. Faces with thousands of corners are slower: a can with 2,000 sides can take 5 seconds.

## Demo
demo/ draws a paper house, star or ring as SVG. Start from demo/drawing.stet to draw patterns of your own.

    stet build demo/main.stet -o tmp/demo
    tmp/demo star > star.svg

## What's proved
Whenever `flatten` returns a pattern:
- Every face of the mesh is listed in it exactly once, and no other face is.
- Each seam number from 1 to `seam_count` is on exactly two edges, at most one of which has a tab, and no other number is used.
- No required cut is listed as a fold or a flat join.

## What's only tested
All of the geometry is only tested, against slow checks that share no code with the package, on fixed shapes and on generated terrains and heaps of triangles:
- Faces keep their lengths up to rounding, and aren't mirrored.
- No two faces or tabs in a piece overlap, and each piece fits on the sheet. The package also checks both as it places each face and tab.
- Each line lies on the edge that it names, a seam's two edges are the same edge of the mesh, and folding as marked gives the mesh's shape.
- Long edges are hinged first, a piece grows until nothing more fits, and tabs are added where there's room.
- Good meshes are accepted, and bad ones are refused.

NOTES.md gives the tolerances for rounding.
