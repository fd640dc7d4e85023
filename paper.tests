// Folds a piece and lays it on the mesh, slowly and with none of the package's code.

import random
import vectors { Vec3, vec3 }
import extra/space { Mat3, Pose, Quat }
import ./unfold { Face, Line, Mesh, Piece }

// A line between two faces, and how far to fold it. That's positive for a ridge.
pub data Crease { line: Line, angle: F64 }

// `place` is where the mesh has it. `weight` is how hard it pulls the piece toward there.
data Corner { point: Vec3<F64>, place: Vec3<F64>, weight: F64 = 1.0 }

// Whether the folded piece can be laid on the mesh with every corner within `limit` of its place.
// It's folded across its longest creases first, or in a random order if there's a `seed`.
pub fn folds_to_within(
  mesh: Mesh,
  piece: Piece,
  creases: [Crease],
  limit: F64,
  seed: u32? = none,
) -> Bool {
  var rng = random.new(seed else 0)
  ranks = creases.map(crease => {
    if seed is none { (crease.line.end - crease.line.start).length() } else { rng.float() }
  })

  var corners = folded(mesh, piece, creases, ranks)
  for _ in 0..100 {
    settle(edit corners)
    if corners.all(corner => miss(corner) <= limit) { return true }

    // Those that are furthest off pull harder each time (Lawson's algorithm).
    total = corners.sum(corner => corner.weight * miss(corner))
    for edit corner in corners { corner.weight = corner.weight * miss(corner) / total + 1e-9 }
  }

  false
}

fn miss(corner: Corner) -> F64 { (corner.place - corner.point).length() }

// Shifts and turns the corners by one step toward their least-squares fit.
fn settle(edit corners: List<Corner>) {
  total = corners.sum(corner => corner.weight)
  var middle = Vec3<F64>.zero(), goal = Vec3<F64>.zero(), torque = Vec3<F64>.zero()
  for corner in corners {
    middle += corner.point * (corner.weight / total)
    goal += corner.place * (corner.weight / total)
  }

  var inertia = Mat3.from_scale(Vec3<F64>.zero())
  for corner in corners {
    arm = corner.point - middle
    torque += arm.cross(corner.place - goal) * corner.weight
    outer = Mat3 { x: arm * arm.x, y: arm * arm.y, z: arm * arm.z }
    inertia += (Mat3<F64>.identity() * arm.length_squared() - outer) * corner.weight
  }

  turn = Quat.from_rotation_vector((inertia.inverse() else panic("a piece has area")).apply(torque))
  for edit corner in corners { corner.point = goal + turn.rotate(corner.point - middle) }
}

// Starts with the first face in its place, and goes on across the crease with the highest rank.
fn folded(mesh: Mesh, piece: Piece, creases: [Crease], ranks: [F64]) -> List<Corner> {
  sides = piece.faces.flat_map(face => sides_of(mesh, face))
  var hinges = Map<Int, List<Hinge>>()
  for i, Crease { line, angle } in creases {
    mate = sides.first_where(side => side.ends == (line.ends.1, line.ends.0))
      else panic("a crease has two faces")
    for (from, to) in [(line, mate), (mate, line)] {
      hinges.get_or_insert(from.face, []).push(Hinge { from, to, angle, rank: ranks[i] })
    }
  }

  first = piece.faces[0]
  var poses = Map.of_pairs([(first.index, in_place(mesh, first))]), open = Heap<Hinge>()
  for hinge in hinges.get_or_insert(first.index, []) { open.push(hinge, goes_before) }
  while open.pop(goes_before) is some(Hinge { from, to, angle, .. }) {
    if poses.has(to.face) { continue }

    base = poses.get(from.face) else panic("a hinge is on a face that's been folded")
    bend = Pose { turn: Quat.from_rotation_vector(vec3(angle, 0.0, 0.0)), at: Vec3<F64>.zero() }
    back = Line { ..to, start: to.end, end: to.start }
    poses[to.face] = base.times(along(from)).times(bend).times(along(back).inverse())
    for hinge in hinges.get_or_insert(to.face, []) { open.push(hinge, goes_before) }
  }

  sides.map(line => {
    pose = poses.get(line.face) else panic("a piece is whole")
    Corner {
      point: pose.transform_point(Vec3.of(line.start, 0.0)),
      place: mesh.vertices[line.ends.0],
    }
  })
}

data Hinge { from: Line, to: Line, angle: F64, rank: F64 }

fn goes_before(a: Hinge, b: Hinge) -> Bool { a.rank > b.rank }

fn sides_of(mesh: Mesh, face: Face) -> List<Line> {
  vertices = mesh.faces[face.index]
  List.filled_by(vertices.size, i => {
    next = (i + 1) % vertices.size
    ends = (vertices[i], vertices[next])
    Line { face: face.index, ends, start: face.corners[i], end: face.corners[next] }
  })
}

// Returns the pose that lays the x axis along a line.
fn along(line: Line) -> Pose<F64> {
  turn = Quat.from_rotation_vector(vec3(0.0, 0.0, space.angle_of(line.end - line.start)))
  Pose { turn, at: Vec3.of(line.start, 0.0) }
}

fn in_place(mesh: Mesh, face: Face) -> Pose<F64> {
  corners = mesh.faces[face.index].map(vertex => mesh.vertices[vertex])
  var inward = Vec3<F64>.zero()
  for corner in corners { inward += corner - corners[0] }

  x = (corners[1] - corners[0]).normalize_or_zero()
  z = x.cross(inward).normalize_or_zero()
  turn = Quat.from_mat3(Mat3 { x, y: z.cross(x), z }) else panic("a face has area")
  Pose { turn, at: corners[0] }.times(along(sides_of(mesh, face)[0]).inverse())
}
