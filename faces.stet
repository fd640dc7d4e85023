// Checks a mesh's vertices and faces, and lays each face flat.

import math { tau }
import vectors { Vec3, vec2 }
import ./errors { MeshError }
import ./mesh { Mesh, is_polygon, next_corner }
import ./plane { Point }

// Measuring a face takes the fourth power of its size, which has to stay within a float's range.
const largest_coordinate = 1e50
const smallest_face = 1e-50

// A side or a width below this share of its face's perimeter has a direction that's mostly noise.
const thinnest_face = 1e-9

// Coordinates from a file have been rounded, so a face is seldom exactly flat or exactly convex.
// Flattening may change a side by this share of its length, and dents may add up to this angle.
const largest_stretch = 1e-6
const largest_dent = 1e-3

// `outline` is the face's true shape as seen from its front, with a corner for each of `vertices`.
// `directions` has a unit vector along each side. The face's plane is `lift` in front of its first
// corner, which is 0 unless it's warped.
pub data Face {
  vertices: List<Int>,
  normal: Vec3<F64>,
  lift: F64,
  directions: List<Vec3<F64>>,
  outline: List<Point>,
}

pub fn is_in_range(vertex: Vec3<F64>) -> Bool {
  vertex.is_finite() and vertex.max_abs_component() <= largest_coordinate
}

pub fn read_face(mesh: Mesh, index: Size) -> Face fails MeshError {
  claim if succeeds {
    index < mesh.faces.size
      and is_polygon(mesh.faces[index])
      and has_true_sides(result.outline, mesh, index)
  }

  vertices = mesh.faces[index]
  if not vertices.all(vertex => 0 <= vertex < mesh.vertices.size) { fail :unknown_vertex(index) }
  if vertices.size < 3 or Set.of(vertices).size < vertices.size { fail :degenerate_face(index) }

  // Measuring from the first corner keeps a face that's far from the origin precise.
  corners = vertices.map(vertex => mesh.vertices[vertex] - mesh.vertices[vertices[0]])
  sides = List.filled_by(corners.size, i => corners[(i + 1) % corners.size] - corners[i])
  lengths = sides.map(side => side.length())
  var perimeter = 0.0, twice_area = Vec3<F64>.zero()
  for i, corner in corners {
    perimeter += lengths[i]
    twice_area += corner.cross(sides[i])
  }

  least = thinnest_face * perimeter
  if perimeter < smallest_face
      or lengths.any(length => length < least)
      or twice_area.length() < least * perimeter {
    fail :degenerate_face(index)
  }

  normal = unit(twice_area)
  up = unit(normal.cross(corners[1]))
  across = up.cross(normal)
  outline = corners.map(corner => vec2(corner.dot(across), corner.dot(up)))
  for i, length in lengths {
    invariant every corner in 0..i { is_true_side(outline, mesh, index, corner) }

    if not ((along(outline, i).length() - length).abs() <= largest_stretch * length) {
      fail :not_flat(index)
    }
  }

  if not is_convex(outline) { fail :not_convex(index) }
  lift = corners.sum(corner => corner.dot(normal)) / F64(corners.size)
  Face { vertices, normal, lift, directions: sides.map(side => unit(side)), outline }
}

// A vector with no length stays so. It then gives an outline that fails the test for flatness.
fn unit(vector: Vec3<F64>) -> Vec3<F64> { vector.normalize_or_zero() }

fn along(outline: [Point], i: Size) -> Point { outline[(i + 1) % outline.size] - outline[i] }

// Walking around a convex polygon takes one full turn. A dent or a star takes more. A thin polygon
// can cross itself and take hardly any more, but then it doesn't keep its middle on the left.
fn is_convex(outline: [Point]) -> Bool {
  var turning = 0.0
  for i in 0..outline.size {
    before = along(outline, i)
    after = along(outline, (i + 1) % outline.size)
    turning += before.cross(after).atan2(before.dot(after)).abs()
  }

  turning <= tau + 2.0 * largest_dent and circles_middle(outline)
}

fn circles_middle(outline: [Point]) -> Bool {
  var middle = Point.zero()
  for corner in outline { middle += corner / F64(outline.size) }
  for i, corner in outline {
    if along(outline, i).cross(middle - corner) <= 0.0 { return false }
  }

  true
}

// The claims are written in these terms.

// The outline has a corner for each of the face's vertices, and each side is as long as in the
// mesh, to a millionth.
pub spec fn has_true_sides(outline: [Point], mesh: Mesh, face: Int) -> Bool {
  0 <= face < mesh.faces.size
    and outline.size == mesh.faces[face].size
    and every corner in 0..outline.size { is_true_side(outline, mesh, face, corner) }
}

spec fn is_true_side(outline: [Point], mesh: Mesh, face: Int, corner: Int) -> Bool {
  opaque
  next = next_corner(corner, outline.size)
  vertices = mesh.faces.get(face) else return false
  start = offset(mesh, vertices, corner) else return false
  end = offset(mesh, vertices, next) else return false
  length = (end - start).length()
  0 <= corner < outline.size
    and ((outline[next] - outline[corner]).length() - length).abs() <= 1e-6 * length
}

// Returns where a face's corner is, from its first one.
spec fn offset(mesh: Mesh, vertices: [Int], corner: Int) -> Vec3<F64>? {
  (try mesh.vertices.get(try vertices.get(corner))) - (try mesh.vertices.get(try vertices.get(0)))
}
