// Checks a mesh, and works out what unfolding needs to know about it.

import math { tau }
import vectors { Vec2, Vec3, vec2 }

// A face lists positions in `vertices`, counterclockwise as seen from its front.
pub data Mesh { vertices: List<Vec3<F64>>, faces: List<List<Int>> }

pub type MeshError =
  | bad_vertex(Int)
  | unknown_vertex(Int)
  | degenerate_face(Int)
  | not_flat(Int)
  | not_convex(Int)

MeshError is Shown {
  fn text(self) -> Text {
    match self {
      :bad_vertex(vertex) => "vertex {vertex} has a coordinate that isn't between -1e50 and 1e50"
      :unknown_vertex(face) => "face {face} uses a vertex that the mesh doesn't have"
      :degenerate_face(face) => "face {face} has no area, or has two corners in one place"
      :not_flat(face) => "face {face} isn't flat, so split it into triangles"
      :not_convex(face) => "face {face} isn't convex, so split it into triangles"
    }
  }
}

// Measuring a face takes the fourth power of its size, which has to stay within a float's range.
const largest_coordinate = 1e50
const smallest_face = 1e-50

// A side or a width below this share of its face's perimeter has a direction that's mostly noise.
const thinnest_face = 1e-9

// Coordinates from a file have been rounded, so a face is seldom exactly flat or exactly convex.
// Flattening may change a side by this share of its length, and dents may add up to this angle.
const largest_stretch = 1e-6
const largest_dent = 1e-3

// `outline` is the face's true shape as seen from its front, with a corner for each of `vertices`.
pub data Face { vertices: List<Int>, normal: Vec3<F64>, outline: List<Vec2<F64>> }

pub data Surface { faces: List<Face> }

pub fn Surface.of(mesh: Mesh) -> Surface fails MeshError {
  if mesh.vertices.find_where(vertex => not is_in_range(vertex)) is some(index) {
    fail :bad_vertex(index)
  }

  var faces = List<Face>()
  for index in 0..mesh.faces.size { faces.push(read_face(mesh, index)) }

  Surface { faces }
}

fn is_in_range(vertex: Vec3<F64>) -> Bool {
  vertex.is_finite() and vertex.max_abs_component() <= largest_coordinate
}

fn read_face(mesh: Mesh, index: Size) -> Face fails MeshError {
  vertices = mesh.faces[index]
  if not vertices.all(vertex => 0 <= vertex < mesh.vertices.size) { fail :unknown_vertex(index) }
  if vertices.size < 3 or Set.of(vertices).size < vertices.size { fail :degenerate_face(index) }

  // Measuring from the first corner keeps a face that's far from the origin precise.
  corners = vertices.map(vertex => mesh.vertices[vertex] - mesh.vertices[vertices[0]])
  var lengths = List<F64>(), perimeter = 0.0, twice_area = Vec3<F64>.zero()
  for i, corner in corners {
    next = corners[(i + 1) % corners.size]
    lengths.push((next - corner).length())
    perimeter += lengths[i]
    twice_area += corner.cross(next)
  }

  least = thinnest_face * perimeter
  if perimeter < smallest_face
      or lengths.any(length => length < least)
      or twice_area.length() < least * perimeter {
    fail :degenerate_face(index)
  }

  normal = unit(twice_area)
  up = unit(normal.cross(corners[1]))
  across = up.cross(normal)
  outline = corners.map(corner => vec2(corner.dot(across), corner.dot(up)))
  for i, length in lengths {
    if (side(outline, i).length() - length).abs() > largest_stretch * length {
      fail :not_flat(index)
    }
  }

  if not is_convex(outline) { fail :not_convex(index) }
  Face { vertices, normal, outline }
}

// A vector with no length stays so. It then gives an outline that fails the test for flatness.
fn unit(vector: Vec3<F64>) -> Vec3<F64> { vector.normalize_or_zero() }

fn side(outline: [Vec2<F64>], i: Size) -> Vec2<F64> { outline[(i + 1) % outline.size] - outline[i] }

// Walking around a convex polygon takes one full turn. A dent or a star takes more.
fn is_convex(outline: [Vec2<F64>]) -> Bool {
  var turning = 0.0
  for i in 0..outline.size {
    before = side(outline, i)
    after = side(outline, (i + 1) % outline.size)
    turning += before.cross(after).atan2(before.dot(after)).abs()
  }

  turning <= tau + 2.0 * largest_dent
}
