// The mesh that a caller gives.

import vectors { Vec3 }

// A face lists positions in `vertices`, counterclockwise as seen from its front.
pub data Mesh { vertices: List<Vec3<F64>>, faces: List<List<Int>> }

// The claims are written in these terms.

pub spec fn is_polygon(vertices: [Int]) -> Bool {
  vertices.size >= 3 and vertices.all_distinct(vertex => vertex)
}

pub spec fn next_corner(corner: Int, count: Int) -> Int {
  if corner + 1 < count { corner + 1 } else { 0 }
}
