// Tests the order in which pieces grow, by looking only at the finished pattern.

import vectors { vec2, vec3 }
import ./measure
import ./rules { corners_of }
import ./shapes
import ./unfold { Mesh, Pattern, Piece }

// Three triangles around vertex 3. The last can be hinged on either of the others, and its edge
// with the first is `ratio` times as long as its edge with the second.
fn tent(ratio: F64) -> Mesh {
  Mesh {
    vertices: [
      vec3(10.0 * ratio, 0.0, 0.0),
      vec3(0.0, 20.0, 0.0),
      vec3(0.0, 0.0, 10.0),
      vec3(0.0, 0.0, 0.0),
    ],
    faces: [[3, 0, 1], [3, 1, 2], [3, 2, 0]],
  }
}

fn is_cut(pattern: Pattern, ends: (Int, Int)) -> Bool {
  pattern.pieces.any(piece => piece.seams.any(seam => seam.line.ends == ends))
}

test "an edge that's longer in its eighth digit is hinged first, and noise doesn't break a tie" {
  (ratio, seam) = each(
    (0.9, (3, 0)),
    (1.0 - 1e-8, (3, 0)),
    (1.0 - 1e-12, (3, 2)),
    (1.0, (3, 2)),
    (1.0 + 1e-8, (3, 2)),
  )

  pattern = unfold.flatten(tent(ratio), Sheet { width: 100.0, height: 100.0 })
  expect pattern.seam_count == 1 and is_cut(pattern, seam)
}

// An edge at the rim of a growing piece, as `face` has it, and the face that's beyond it.
data Opening { face: Int, ends: (Int, Int), beyond: Int, length: F64 }

fn openings_of(mesh: Mesh, face: Int) -> List<Opening> {
  rules.sides(mesh, face).filter_map(((a, b)) => {
    beyond = try mesh.faces.find_where(
      other => other != mesh.faces[face] and other.has(a) and other.has(b)
    )
    Opening { face, ends: (a, b), beyond, length: (mesh.vertices[a] - mesh.vertices[b]).length() }
  })
}

// Returns where the face beyond an opening would lie, if it were hinged there.
fn hinged(mesh: Mesh, pattern: Pattern, opening: Opening) -> List<Point> {
  [to, from] = [opening.face, opening.beyond].map(face => {
    [opening.ends.0, opening.ends.1].map(vertex => {
      corners_of(pattern, face)[
        mesh.faces[face].find(vertex) else panic("both faces have the edge")
      ]
    })
  }) else panic("an opening has two faces")

  (before, after) = (from[1] - from[0], to[1] - to[0])
  turn = vec2(before.dot(after), before.cross(after)).normalize_or_zero()
  corners_of(pattern, opening.beyond).map(corner => (corner - from[0]).rotate(turn) + to[0])
}

// Grows a piece again. Each time, the longest edge at its rim, or the first of those that tie, has
// to be one of its folds, unless there was no room for the face beyond.
fn expect_longest_first(
  mesh: Mesh,
  sheet: Sheet,
  pattern: Pattern,
  piece: Piece,
  edit is_placed: List<Bool>,
) {
  first = is_placed.find(false) else panic("a piece needs a face")
  expect piece.faces[0].index == first
  is_placed[first] = true
  var placed: List<List<Point>> = [piece.faces[0].corners], rim = openings_of(mesh, first)
  while rim.max_by(each => each.length)?.length is some(longest) {
    opening = rim.remove(
      rim.find_where(each => each.length >= longest - 1e-11) else panic("one is the longest")
    )
    if is_placed[opening.beyond] { continue }

    corners = hinged(mesh, pattern, opening)
    if rules.attached_lines(piece).any(line => rules.is_same_edge(line.ends, opening.ends)) {
      is_placed[opening.beyond] = true
      placed.push(corners)
      rim.append(openings_of(mesh, opening.beyond))
    } else {
      expect placed.any(other => measure.shared_area(corners, other) > 1e-13)
        or not measure.plainly_fits(placed.join([]) + corners, sheet.width, sheet.height)
    }
  }

  expect placed.size == piece.faces.size
}

fn expect_growth(mesh: Mesh, sheet: Sheet) {
  pattern = unfold.flatten(mesh, sheet)
  var is_placed = List.filled(mesh.faces.size, false)
  for piece in pattern.pieces {
    expect_longest_first(mesh, sheet, pattern, piece, edit is_placed)
  }
}

type SheetSide = Int where 25 <= it <= 90

test "a piece always grows across its longest edge that has room" (
  seed: u32,
  width: SheetSide,
  height: SheetSide,
) {
  expect_growth(shapes.rough_terrain(6, seed), Sheet { width: F64(width), height: F64(height) })
}

test "of edges that are equally long, the one that was reached first is hinged first" {
  mesh = each(shapes.torus(12, 7), shapes.prism(17, 15.0, 20.0), shapes.terrain(7, (_, _) => 0.0))
  expect_growth(shapes.tilted(mesh), Sheet { width: 45.0, height: each(65.0, 500.0) })
}
