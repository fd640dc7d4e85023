// Measures the bend at an edge, and judges whether that edge by itself counts as flat.

import math { pi }
import ./edges { Side }
import ./runs { Runs }
import ./surface { Surface }

// A bend of fewer radians than this is put down to rounding.
pub const angle_noise = 1e-5

// Returns how far the surface bends from one side of an edge to the other, in radians, as seen from
// the front of `side`. That's positive for a ridge and negative for a valley.
pub fn bend_angle(surface: Surface, side: Side, mate: Side) -> F64 {
  face = surface.faces[side.face]
  beyond = surface.faces[mate.face].normal * if side.is_twisted(mate) { -1.0 } else { 1.0 }
  angle = face.normal.cross(beyond).dot(face.directions[side.corner]).atan2(face.normal.dot(beyond))

  // Noise picks the sign for faces that lie against each other, and only a ridge shows both fronts.
  if angle.abs() > pi - angle_noise { pi } else { angle }
}

// Judges a surface's edges by one tolerance. `runs` has an entry for each face.
pub type Gauge { surface: read Surface, tolerance: F64, runs: List<Runs> }

pub fn Gauge.of(surface: Surface, tolerance: F64) -> Gauge {
  var runs = List<Runs>()
  for face in surface.faces { runs.push(Runs.of(face.vertices, surface.vertices)) }
  Gauge { surface, tolerance, runs }
}

// Whether the two faces of an edge count as lying in one plane. Rounding can give the other answer
// if the sides are swapped, so ask just once for each edge.
pub fn Gauge.is_flat(self, first: Side, second: Side) -> Bool {
  angle = bend_angle(@surface, first, second).abs()
  if angle < angle_noise { return true }

  // Faces that double back can be near one plane too, but leaving them flat would spread them out.
  if @tolerance == 0.0 or angle > pi / 2.0 + angle_noise { return false }

  @is_near_plane(first.face, second.face) and @is_near_plane(second.face, first.face)
}

// Whether every corner of a face is within the tolerance of another face's plane.
fn Gauge.is_near_plane(self, face: Size, other: Size) -> Bool {
  base = @surface.faces[other]
  origin = @surface.vertices[base.vertices[0]]
  @runs[face].are_within(@tolerance, vertex => {
    ((@surface.vertices[vertex] - origin).dot(base.normal) - base.lift).abs()
  })
}
