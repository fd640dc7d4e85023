// A mesh that has passed its checks, with all that unfolding needs to know about it.

import vectors { Vec3 }
import ./edges { Edge, Side, are_edges_of, find_edges, is_among }
import ./errors { MeshError }
import ./faces { Face, has_true_sides, is_in_range, read_face }
import ./mesh { Mesh }
import ./plane { Point }

// `edge_at[face][corner]` is the position of that side's edge in `edges`. `mesh` and `cuts` are
// what the surface was made from.
pub type Surface {
  pub readonly vertices: List<Vec3<F64>>,
  pub readonly faces: List<Face>,
  pub readonly edges: List<Edge>,
  pub readonly edge_at: List<List<Size>>,
  pub readonly mesh: ProofOnly<Mesh>,
  pub readonly cuts: ProofOnly<List<(Int, Int)>>,
}
  claim every edge in @edges { edge.must_cut == is_among(edge.first.ends, @cuts) }
  claim @faces.size == @mesh.faces.size
  claim every i, face in @faces { has_true_sides(face.outline, @mesh, i) }
  claim are_edges_of(@mesh, @edges)
  claim every edge in @edges {
    if edge.second is some(second) { edge.must_cut or second.ends != edge.first.ends }
  }

// Each of `cuts` names an edge by its two vertices, in either order.
pub fn Surface.of(mesh: Mesh, cuts: [(Int, Int)] = []) -> Surface fails MeshError {
  claim if succeeds { identical(result.mesh, mesh) and result.cuts == cuts }

  if mesh.vertices.find_where(vertex => not is_in_range(vertex)) is some(index) {
    fail :bad_vertex(index)
  }

  var faces = List<Face>()
  for index in 0..mesh.faces.size {
    invariant faces.size == index

    faces.push(read_face(mesh, index))
  }

  (edges, edge_at) = find_edges(mesh, cuts)
  for edge in edges {
    // Hinging such faces would mirror one, and nothing says which of them has the right front.
    if edge.second is some(second) and edge.first.is_twisted(second) and not edge.must_cut {
      fail :opposite_windings(edge.first.face, second.face)
    }
  }

  Surface {
    vertices: mesh.vertices,
    faces,
    edges,
    edge_at,
    mesh: proof_only(mesh),
    cuts: proof_only(cuts),
  }
}

// Returns the two ends of a side in its face's outline.
pub fn Surface.flat_ends(self, side: Side) -> (Point, Point) {
  plane.side_ends(@faces[side.face].outline, side.corner)
}

// Returns where a face's corner is in the mesh.
pub fn Surface.place_of(self, face: Size, corner: Size) -> Vec3<F64> {
  @vertices[@faces[face].vertices[corner]]
}
