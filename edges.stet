// Finds a mesh's edges, by matching up the sides that have the same two vertices.

import ./errors { MeshError }
import ./mesh { Mesh, is_polygon, next_corner }

// The side of a face that runs from this corner to the next, where it has the vertices `ends`.
pub data Side { face: Size, corner: Size, ends: (Int, Int) }

// The two sides of an edge normally run opposite ways. They don't where a Möbius strip closes.
pub fn Side.is_twisted(self, mate: Side) -> Bool { @ends == mate.ends }

// An edge on the surface's border has no second side.
pub data Edge { length: F64, must_cut: Bool, first: Side, second: Side? }

// Returns the side that's on this face and then the other one, or none on the border.
pub fn Edge.sides_from(self, face: Size) -> (Side, Side)? {
  second = try @second
  if second.face == face { (second, @first) } else { (@first, second) }
}

// Returns the edges, and for each corner of each face, the position of the edge that starts there.
pub fn find_edges(mesh: Mesh, cuts: [(Int, Int)]) -> (List<Edge>, List<List<Size>>)
    fails MeshError {
  proved require every vertices in mesh.faces { is_polygon(vertices) }
  claim if succeeds { are_edges_of(mesh, result.0) }
  claim if succeeds {
    every edge in result.0 { edge.must_cut == is_among(edge.first.ends, cuts) }
  }

  to_cut = Set.of(cuts)
  var edges = List<Edge>(), edge_at = List<List<Size>>(), known = Map<(Int, Int), Size>()
  for face, vertices in mesh.faces {
    invariant is_index_of(edges, known)
    invariant are_edges_before(mesh, edges, known, face, 0)

    var positions = List<Size>()
    for corner, a in vertices {
      invariant is_index_of(edges, known)
      invariant are_edges_before(mesh, edges, known, face, corner)

      b = vertices[(corner + 1) % vertices.size]
      side = Side { face, corner, ends: (a, b) }
      prove has_side(mesh, side)
      position = known.get_or_insert((min(a, b), max(a, b)), edges.size)
      positions.push(position)
      if position == edges.size {
        length = (mesh.vertices[b] - mesh.vertices[a]).length()
        must_cut = to_cut.has((a, b)) or to_cut.has((b, a))
        edges.push(Edge { length, must_cut, first: side, second: none })
      } else {
        // A seam joins exactly two edges, so a third face would be left with nothing to join.
        if edges[position].second is not none { fail :crowded_edge(min(a, b), max(a, b)) }
        edges[position].second = side
      }
    }

    edge_at.push(positions)
  }

  for (a, b) in cuts {
    if not known.has((min(a, b), max(a, b))) { fail :unknown_cut(a, b) }
  }

  (edges, edge_at)
}

// The claims are written in these terms.

// Each side of each face belongs to exactly one of the edges, and there are no other edges.
pub spec fn are_edges_of(mesh: Mesh, edges: [Edge]) -> Bool {
  (every edge in edges { has_edge(mesh, edge) })
    and edges.all_distinct(edge => unordered(edge.first.ends))
    and every side: Side {
      if has_side(mesh, side) {
        any edge in edges { edge.has(side) }
      }
    }
}

pub spec fn has_side(mesh: Mesh, side: Side) -> Bool {
  side.face < mesh.faces.size
    and side.corner < mesh.faces[side.face].size
    and side.ends.0 == mesh.faces[side.face][side.corner]
    and side.ends.1 == mesh.faces[side.face][next_corner(side.corner, mesh.faces[side.face].size)]
}

spec fn has_edge(mesh: Mesh, edge: Edge) -> Bool {
  if edge.second is some(second) {
    are_mates(mesh, edge.first, second)
  } else {
    has_side(mesh, edge.first)
  }
}

// Whether two different faces meet along these sides.
pub spec fn are_mates(mesh: Mesh, a: Side, b: Side) -> Bool {
  has_side(mesh, a)
    and has_side(mesh, b)
    and a.face != b.face
    and unordered(a.ends) == unordered(b.ends)
}

pub spec fn Edge.has(self, side: Side) -> Bool { @first == side or @second == side }

// Names an edge in the same way from both of its sides.
pub spec fn unordered(ends: (Int, Int)) -> (Int, Int) {
  if ends.0 <= ends.1 { ends } else { (ends.1, ends.0) }
}

spec fn is_index_of(edges: [Edge], known: Map<(Int, Int), Size>) -> Bool {
  (every position, edge in edges { known.get(unordered(edge.first.ends)) == position })
    and every ends, position in known {
      position < edges.size and unordered(edges[position].first.ends) == ends
    }
}

spec fn is_before(side: Side, face: Int, corner: Int) -> Bool {
  side.face < face or (side.face == face and side.corner < corner)
}

spec fn are_edges_before(
  mesh: Mesh,
  edges: [Edge],
  known: Map<(Int, Int), Size>,
  face: Int,
  corner: Int,
) -> Bool {
  (every edge in edges { has_edge(mesh, edge) and is_before(edge.first, face, corner) })
    and every side: Side {
      if has_side(mesh, side) and is_before(side, face, corner) {
        known.get(unordered(side.ends)) is some(position)
          and position < edges.size
          and edges[position].has(side)
      }
    }
}

pub spec fn is_among(ends: (Int, Int), edges: [(Int, Int)]) -> Bool {
  edges.has(ends) or edges.has((ends.1, ends.0))
}
