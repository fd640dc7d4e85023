// Checks a mesh, and works out what unfolding needs to know about it.

import math { tau }
import vectors { Vec3, vec2 }
import ./errors { MeshError }
import ./plane { Point }

// A face lists positions in `vertices`, counterclockwise as seen from its front.
pub data Mesh { vertices: List<Vec3<F64>>, faces: List<List<Int>> }

// Measuring a face takes the fourth power of its size, which has to stay within a float's range.
const largest_coordinate = 1e50
const smallest_face = 1e-50

// A side or a width below this share of its face's perimeter has a direction that's mostly noise.
const thinnest_face = 1e-9

// Coordinates from a file have been rounded, so a face is seldom exactly flat or exactly convex.
// Flattening may change a side by this share of its length, and dents may add up to this angle.
const largest_stretch = 1e-6
const largest_dent = 1e-3

// `outline` is the face's true shape as seen from its front, with a corner for each of `vertices`.
// `directions` has a unit vector along each side. The face's plane is `lift` in front of its first
// corner, which is 0 unless it's warped.
pub data Face {
  vertices: List<Int>,
  normal: Vec3<F64>,
  lift: F64,
  directions: List<Vec3<F64>>,
  outline: List<Point>,
}

// The side of a face that runs from this corner to the next, where it has the vertices `ends`.
pub data Side { face: Size, corner: Size, ends: (Int, Int) }

// The two sides of an edge normally run opposite ways. They don't where a Möbius strip closes.
pub fn Side.is_twisted(self, mate: Side) -> Bool { @ends == mate.ends }

// An edge on the surface's border has no second side.
pub data Edge { length: F64, must_cut: Bool, first: Side, second: Side? }

// Returns the side that's on this face and then the other one, or none on the border.
pub fn Edge.sides_from(self, face: Size) -> (Side, Side)? {
  second = try @second
  if second.face == face { (second, @first) } else { (@first, second) }
}

// `edge_at[face][corner]` is the position of that side's edge in `edges`. `mesh` and `cuts` are
// what the surface was made from.
pub type Surface {
  pub readonly vertices: List<Vec3<F64>>,
  pub readonly faces: List<Face>,
  pub readonly edges: List<Edge>,
  pub readonly edge_at: List<List<Size>>,
  pub readonly mesh: ProofOnly<Mesh>,
  pub readonly cuts: ProofOnly<List<(Int, Int)>>,
}
  claim every edge in @edges { edge.must_cut == is_among(edge.first.ends, @cuts) }
  claim @faces.size == @mesh.faces.size
  claim every i, face in @faces { has_true_sides(face.outline, @mesh, i) }
  claim are_edges_of(@mesh, @edges)
  claim every edge in @edges {
    if edge.second is some(second) { edge.must_cut or second.ends != edge.first.ends }
  }

// Each of `cuts` names an edge by its two vertices, in either order.
pub fn Surface.of(mesh: Mesh, cuts: [(Int, Int)] = []) -> Surface fails MeshError {
  claim if succeeds { identical(result.mesh, mesh) and result.cuts == cuts }

  if mesh.vertices.find_where(vertex => not is_in_range(vertex)) is some(index) {
    fail :bad_vertex(index)
  }

  var faces = List<Face>()
  for index in 0..mesh.faces.size {
    invariant faces.size == index

    faces.push(read_face(mesh, index))
  }

  (edges, edge_at) = find_edges(mesh, cuts)
  for edge in edges {
    // Hinging such faces would mirror one, and nothing says which of them has the right front.
    if edge.second is some(second) and edge.first.is_twisted(second) and not edge.must_cut {
      fail :opposite_windings(edge.first.face, second.face)
    }
  }

  Surface {
    vertices: mesh.vertices,
    faces,
    edges,
    edge_at,
    mesh: proof_only(mesh),
    cuts: proof_only(cuts),
  }
}

// Returns the two ends of a side in its face's outline.
pub fn Surface.flat_ends(self, side: Side) -> (Point, Point) {
  plane.side_ends(@faces[side.face].outline, side.corner)
}

// Returns where a face's corner is in the mesh.
pub fn Surface.place_of(self, face: Size, corner: Size) -> Vec3<F64> {
  @vertices[@faces[face].vertices[corner]]
}

fn find_edges(mesh: Mesh, cuts: [(Int, Int)]) -> (List<Edge>, List<List<Size>>) fails MeshError {
  proved require every vertices in mesh.faces { is_polygon(vertices) }
  claim if succeeds { are_edges_of(mesh, result.0) }
  claim if succeeds {
    every edge in result.0 { edge.must_cut == is_among(edge.first.ends, cuts) }
  }

  to_cut = Set.of(cuts)
  var edges = List<Edge>(), edge_at = List<List<Size>>(), known = Map<(Int, Int), Size>()
  for face, vertices in mesh.faces {
    invariant is_index_of(edges, known)
    invariant are_edges_before(mesh, edges, known, face, 0)

    var positions = List<Size>()
    for corner, a in vertices {
      invariant is_index_of(edges, known)
      invariant are_edges_before(mesh, edges, known, face, corner)

      b = vertices[(corner + 1) % vertices.size]
      side = Side { face, corner, ends: (a, b) }
      prove has_side(mesh, side)
      position = known.get_or_insert((min(a, b), max(a, b)), edges.size)
      positions.push(position)
      if position == edges.size {
        length = (mesh.vertices[b] - mesh.vertices[a]).length()
        must_cut = to_cut.has((a, b)) or to_cut.has((b, a))
        edges.push(Edge { length, must_cut, first: side, second: none })
      } else {
        // A seam joins exactly two edges, so a third face would be left with nothing to join.
        if edges[position].second is not none { fail :crowded_edge(min(a, b), max(a, b)) }
        edges[position].second = side
      }
    }

    edge_at.push(positions)
  }

  for (a, b) in cuts {
    if not known.has((min(a, b), max(a, b))) { fail :unknown_cut(a, b) }
  }

  (edges, edge_at)
}

fn is_in_range(vertex: Vec3<F64>) -> Bool {
  vertex.is_finite() and vertex.max_abs_component() <= largest_coordinate
}

fn read_face(mesh: Mesh, index: Size) -> Face fails MeshError {
  claim if succeeds {
    index < mesh.faces.size
      and is_polygon(mesh.faces[index])
      and has_true_sides(result.outline, mesh, index)
  }

  vertices = mesh.faces[index]
  if not vertices.all(vertex => 0 <= vertex < mesh.vertices.size) { fail :unknown_vertex(index) }
  if vertices.size < 3 or Set.of(vertices).size < vertices.size { fail :degenerate_face(index) }

  // Measuring from the first corner keeps a face that's far from the origin precise.
  corners = vertices.map(vertex => mesh.vertices[vertex] - mesh.vertices[vertices[0]])
  sides = List.filled_by(corners.size, i => corners[(i + 1) % corners.size] - corners[i])
  lengths = sides.map(side => side.length())
  var perimeter = 0.0, twice_area = Vec3<F64>.zero()
  for i, corner in corners {
    perimeter += lengths[i]
    twice_area += corner.cross(sides[i])
  }

  least = thinnest_face * perimeter
  if perimeter < smallest_face
      or lengths.any(length => length < least)
      or twice_area.length() < least * perimeter {
    fail :degenerate_face(index)
  }

  normal = unit(twice_area)
  up = unit(normal.cross(corners[1]))
  across = up.cross(normal)
  outline = corners.map(corner => vec2(corner.dot(across), corner.dot(up)))
  for i, length in lengths {
    invariant every corner in 0..i { is_true_side(outline, mesh, index, corner) }

    if not ((along(outline, i).length() - length).abs() <= largest_stretch * length) {
      fail :not_flat(index)
    }
  }

  if not is_convex(outline) { fail :not_convex(index) }
  lift = corners.sum(corner => corner.dot(normal)) / F64(corners.size)
  Face { vertices, normal, lift, directions: sides.map(side => unit(side)), outline }
}

// A vector with no length stays so. It then gives an outline that fails the test for flatness.
fn unit(vector: Vec3<F64>) -> Vec3<F64> { vector.normalize_or_zero() }

fn along(outline: [Point], i: Size) -> Point { outline[(i + 1) % outline.size] - outline[i] }

// Walking around a convex polygon takes one full turn. A dent or a star takes more. A thin polygon
// can cross itself and take hardly any more, but then it doesn't keep its middle on the left.
fn is_convex(outline: [Point]) -> Bool {
  var turning = 0.0
  for i in 0..outline.size {
    before = along(outline, i)
    after = along(outline, (i + 1) % outline.size)
    turning += before.cross(after).atan2(before.dot(after)).abs()
  }

  turning <= tau + 2.0 * largest_dent and circles_middle(outline)
}

fn circles_middle(outline: [Point]) -> Bool {
  var middle = Point.zero()
  for corner in outline { middle += corner / F64(outline.size) }
  for i, corner in outline {
    if along(outline, i).cross(middle - corner) <= 0.0 { return false }
  }

  true
}

// The claims are written in these terms.

// The outline has a corner for each of the face's vertices, and each side is as long as in the
// mesh, to a millionth.
pub spec fn has_true_sides(outline: [Point], mesh: Mesh, face: Int) -> Bool {
  0 <= face < mesh.faces.size
    and outline.size == mesh.faces[face].size
    and every corner in 0..outline.size { is_true_side(outline, mesh, face, corner) }
}

spec fn is_true_side(outline: [Point], mesh: Mesh, face: Int, corner: Int) -> Bool {
  opaque
  next = next_corner(corner, outline.size)
  vertices = mesh.faces.get(face) else return false
  start = offset(mesh, vertices, corner) else return false
  end = offset(mesh, vertices, next) else return false
  length = (end - start).length()
  0 <= corner < outline.size
    and ((outline[next] - outline[corner]).length() - length).abs() <= 1e-6 * length
}

// Returns where a face's corner is, from its first one.
spec fn offset(mesh: Mesh, vertices: [Int], corner: Int) -> Vec3<F64>? {
  (try mesh.vertices.get(try vertices.get(corner))) - (try mesh.vertices.get(try vertices.get(0)))
}

// Each side of each face belongs to exactly one of the edges, and there are no other edges.
pub spec fn are_edges_of(mesh: Mesh, edges: [Edge]) -> Bool {
  (every edge in edges { has_edge(mesh, edge) })
    and edges.all_distinct(edge => unordered(edge.first.ends))
    and every side: Side {
      if has_side(mesh, side) {
        any edge in edges { edge.has(side) }
      }
    }
}

pub spec fn has_side(mesh: Mesh, side: Side) -> Bool {
  side.face < mesh.faces.size
    and side.corner < mesh.faces[side.face].size
    and side.ends.0 == mesh.faces[side.face][side.corner]
    and side.ends.1 == mesh.faces[side.face][next_corner(side.corner, mesh.faces[side.face].size)]
}

pub spec fn next_corner(corner: Int, count: Int) -> Int {
  if corner + 1 < count { corner + 1 } else { 0 }
}

spec fn has_edge(mesh: Mesh, edge: Edge) -> Bool {
  if edge.second is some(second) {
    are_mates(mesh, edge.first, second)
  } else {
    has_side(mesh, edge.first)
  }
}

// Whether two different faces meet along these sides.
pub spec fn are_mates(mesh: Mesh, a: Side, b: Side) -> Bool {
  has_side(mesh, a)
    and has_side(mesh, b)
    and a.face != b.face
    and unordered(a.ends) == unordered(b.ends)
}

pub spec fn Edge.has(self, side: Side) -> Bool { @first == side or @second == side }

// Names an edge in the same way from both of its sides.
pub spec fn unordered(ends: (Int, Int)) -> (Int, Int) {
  if ends.0 <= ends.1 { ends } else { (ends.1, ends.0) }
}

spec fn is_polygon(vertices: [Int]) -> Bool {
  vertices.size >= 3 and vertices.all_distinct(vertex => vertex)
}

spec fn is_index_of(edges: [Edge], known: Map<(Int, Int), Size>) -> Bool {
  (every position, edge in edges { known.get(unordered(edge.first.ends)) == position })
    and every ends, position in known {
      position < edges.size and unordered(edges[position].first.ends) == ends
    }
}

spec fn is_before(side: Side, face: Int, corner: Int) -> Bool {
  side.face < face or (side.face == face and side.corner < corner)
}

spec fn are_edges_before(
  mesh: Mesh,
  edges: [Edge],
  known: Map<(Int, Int), Size>,
  face: Int,
  corner: Int,
) -> Bool {
  (every edge in edges { has_edge(mesh, edge) and is_before(edge.first, face, corner) })
    and every side: Side {
      if has_side(mesh, side) and is_before(side, face, corner) {
        known.get(unordered(side.ends)) is some(position)
          and position < edges.size
          and edges[position].has(side)
      }
    }
}

pub spec fn is_among(ends: (Int, Int), edges: [(Int, Int)]) -> Bool {
  edges.has(ends) or edges.has((ends.1, ends.0))
}
