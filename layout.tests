// Tests the order in which pieces grow, by looking only at the finished pattern.

import vectors { vec2, vec3 }
import ./measure
import ./patterns { attached_lines, corners_of }
import ./rules
import ./test/shapes
import ./test/sheets { square }
import ./unfold { Mesh, Pattern, Piece }

// Three triangles around vertex 3. The last can be hinged on either of the others, and its edge
// with the first is `ratio` times as long as its edge with the second.
fn tent(ratio: F64) -> Mesh {
  Mesh {
    vertices: [
      vec3(10.0 * ratio, 0.0, 0.0),
      vec3(0.0, 20.0, 0.0),
      vec3(0.0, 0.0, 10.0),
      vec3(0.0, 0.0, 0.0),
    ],
    faces: [[3, 0, 1], [3, 1, 2], [3, 2, 0]],
  }
}

fn is_cut(pattern: Pattern, ends: (Int, Int)) -> Bool {
  pattern.pieces.any(piece => piece.seams.any(seam => seam.line.ends == ends))
}

test "an edge that's longer in its eighth digit is hinged first, and noise doesn't break a tie" {
  (ratio, seam) = each(
    (0.9, (3, 0)),
    (1.0 - 1e-8, (3, 0)),
    (1.0 - 1e-12, (3, 2)),
    (1.0, (3, 2)),
    (1.0 + 1e-8, (3, 2)),
  )

  pattern = unfold.flatten(tent(ratio), square)
  expect pattern.seam_count == 1 and is_cut(pattern, seam)
}

test "edges that differ by no more than the tolerance are equally long" {
  (ratio, tolerance, seam) = each(
    (0.975, 0.24, (3, 0)),
    (0.975, 0.25, (3, 2)),
    (1.0 - 1e-8, 1e-15, (3, 0)),
    (1.0 - 1e-12, 1e-15, (3, 2)),
  )

  pattern = unfold.flatten(tent(ratio), square, tolerance: tolerance)
  expect pattern.seam_count == 1 and is_cut(pattern, seam)
}

test "equal edges are counted from the longest, even if that's a border in another piece" {
  // The tent's edges of 10 and 9.9 are equal, unless the border takes only the first as its equal.
  (border, seam) = each((10.05, (3, 2)), (10.15, (3, 0)), (10.25, (3, 2)))
  var mesh = tent(0.99)
  mesh.vertices.extend([vec3(0.0, 0.0, 50.0), vec3(border, 0.0, 50.0), vec3(5.0, 1.0, 50.0)])
  mesh.faces.push([4, 5, 6])
  pattern = unfold.flatten(mesh, square, tolerance: 0.2)
  expect pattern.seam_count == 1 and is_cut(pattern, seam)
}

// Returns the length that each side counts as, which is that of the longest among its equals.
fn counted_lengths(mesh: Mesh, tolerance: F64) -> Map<(Int, Int), F64> {
  var rest = Map<(Int, Int), F64>(), counted = Map<(Int, Int), F64>()
  for face in 0..mesh.faces.size {
    for (a, b) in rules.sides(mesh, face) {
      rest[(a, b)] = (mesh.vertices[a] - mesh.vertices[b]).length()
    }
  }

  while rest.values().max() is some(longest) {
    for ends, length in rest {
      if longest - length <= tolerance { counted[ends] = longest }
    }

    rest.retain((ends, _) => not counted.has(ends))
  }

  counted
}

// An edge at the rim of a growing piece, as `face` has it, and the face that's beyond it.
data Opening { face: Int, ends: (Int, Int), beyond: Int, length: F64 }

fn openings_of(mesh: Mesh, lengths: Map<(Int, Int), F64>, face: Int) -> List<Opening> {
  rules.sides(mesh, face).filter_map(((a, b)) => {
    beyond = try mesh.faces.find_where(
      other => other != mesh.faces[face] and other.has(a) and other.has(b)
    )
    length = lengths.get((a, b)) else panic("each side has a length")
    Opening { face, ends: (a, b), beyond, length }
  })
}

// Returns where the face beyond an opening would lie, if it were hinged there.
fn hinged(mesh: Mesh, pattern: Pattern, opening: Opening) -> List<Point> {
  [to, from] = [opening.face, opening.beyond].map(face => {
    [opening.ends.0, opening.ends.1].map(vertex => {
      corners_of(pattern, face)[
        mesh.faces[face].find(vertex) else panic("both faces have the edge")
      ]
    })
  }) else panic("an opening has two faces")

  (before, after) = (from[1] - from[0], to[1] - to[0])
  turn = vec2(before.dot(after), before.cross(after)).normalize_or_zero()
  corners_of(pattern, opening.beyond).map(corner => (corner - from[0]).rotate(turn) + to[0])
}

// Grows a piece again. Each time, the longest edge at its rim, or the first of those that tie, has
// to be one of its folds, unless there was no room for the face beyond.
fn expect_longest_first(
  mesh: Mesh,
  sheet: Sheet,
  tolerance: F64,
  pattern: Pattern,
  piece: Piece,
  edit is_placed: List<Bool>,
) {
  first = is_placed.find(false) else panic("a piece needs a face")
  expect piece.faces[0].index == first
  is_placed[first] = true
  lengths = counted_lengths(mesh, tolerance)
  var placed: List<List<Point>> = [piece.faces[0].corners], rim = openings_of(mesh, lengths, first)
  while rim.max_by(each => each.length)?.length is some(longest) {
    opening = rim.remove(
      rim.find_where(each => each.length >= longest - 1e-11) else panic("one is the longest")
    )
    if is_placed[opening.beyond] { continue }

    corners = hinged(mesh, pattern, opening)

    // With a tolerance, a face may have no room here, be hinged elsewhere, and still meet this
    // edge.
    actual = corners_of(pattern, opening.beyond)
    is_hinged_here = [0, 1].all(i => (corners[i] - actual[i]).length() < 1e-9)
    if is_hinged_here
        and attached_lines(piece).any(line => rules.is_same_edge(line.ends, opening.ends)) {
      is_placed[opening.beyond] = true
      placed.push(corners)
      rim.append(openings_of(mesh, lengths, opening.beyond))
    } else {
      expect placed.any(other => {
        measure.shared_area(corners, other) > 1e-13 and measure.crossing(corners, other) > tolerance
      }) or not measure.plainly_fits(placed.join([]) + corners, sheet.width, sheet.height)
    }
  }

  expect placed.size == piece.faces.size
}

fn expect_growth(mesh: Mesh, sheet: Sheet, tolerance: F64) {
  pattern = unfold.flatten(mesh, sheet, tolerance: tolerance)
  var is_placed = List.filled(mesh.faces.size, false)
  for piece in pattern.pieces {
    expect_longest_first(mesh, sheet, tolerance, pattern, piece, edit is_placed)
  }
}

type SheetSide = Int where 25 <= it <= 90

test "a piece always grows across its longest edge that has room" (
  seed: u32,
  width: SheetSide,
  height: SheetSide,
) {
  sheet = Sheet { width: F64(width), height: F64(height) }
  expect_growth(shapes.rough_terrain(6, seed), sheet, each(0.0, 0.05, 0.7))
}

test "of edges that are equally long, the one that was reached first is hinged first" {
  mesh = each(shapes.torus(12, 7), shapes.prism(17, 15.0, 20.0), shapes.terrain(7, (_, _) => 0.0))
  expect_growth(
    shapes.tilted(mesh),
    Sheet { width: 45.0, height: each(65.0, 500.0) },
    each(0.0, 0.01),
  )
}
