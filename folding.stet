// Finds the flat joins that a piece needs as folds after all.
//
// Bends that the tolerance forgives one by one can add up to another shape. So each piece is folded
// in space without them. If it strays from the mesh, it gets back all but the gentlest.

import ./axes { Axes, Pair, is_near }
import ./bends { angle_noise }
import ./layout { Layout }
import ./surface { Surface }

// A folded piece's corners may be this many tolerances from their places.
const most_drift = 10.0

// A piece that can be laid within one tolerance keeps its marks, and `is_near` may leave that this
// many off. Asking for no more than that leaves a margin for folding it by other routes.
const trial_drift = 6.0

// An edge whose faces stay attached. `angle` is its true bend, even if it's a flat join.
pub data Joint { angle: F64, is_fold: Bool, is_hinge: Bool }

// A bend that the tolerance forgives, at this position among the edges.
data Forgiven { position: Size, sharpness: F64 }

// A piece's faces, starting with the one that it grew from, and the bends that it was forgiven.
data Candidate { faces: List<Size> = [], forgiven: List<Forgiven> = [] }

// Returns the positions of the flat joins that get their bends back. `joints` has an entry for each
// edge, which is none if it's cut.
pub fn bends_to_restore(surface: Surface, layout: Layout, joints: [Joint?]) -> List<Size> {
  var trial = Trial { surface, joints, is_reached: List.filled(surface.faces.size, false) }
  var positions = List<Size>()
  for piece in candidates(surface, layout, joints) {
    if not trial.strays(piece.faces[0], trial_drift * layout.tolerance) { continue }

    for bend in to_keep(piece.forgiven, size_of(piece.faces, surface), layout.tolerance) {
      positions.push(bend.position)
    }
  }

  positions
}

// Returns the pieces that were forgiven some bend, since only they have any to get back.
fn candidates(surface: Surface, layout: Layout, joints: [Joint?]) -> List<Candidate> {
  var pieces = List.filled(layout.rooms.size, Candidate {})
  for position, each in joints {
    if each is some(joint) and not joint.is_fold and joint.angle.abs() >= angle_noise {
      piece = layout.placements[surface.edges[position].first.face].piece
      pieces[piece].forgiven.push(Forgiven { position, sharpness: joint.angle.abs() })
    }
  }

  for face, placement in layout.placements {
    edit piece = pieces[placement.piece]
    if not piece.forgiven.is_empty() { piece.faces.push(face) }
  }

  pieces.retain(piece => not piece.forgiven.is_empty())
  pieces
}

// Returns the diagonal of the box that holds these faces in the mesh.
fn size_of(faces: [Size], surface: Surface) -> F64 {
  var low = surface.place_of(faces[0], 0), high = low
  for face in faces {
    for corner in 0..surface.faces[face].vertices.size {
      place = surface.place_of(face, corner)
      (low, high) = (low.min(place), high.max(place))
    }
  }

  (high - low).length()
}

// Returns all but the gentlest bends of a piece of this size. Leaving one flat moves a corner by at
// most its angle times the size. However the piece is folded, it can be held where at most half of
// the angles' total lies on the way to any one corner, so that total may be twice as much.
fn to_keep(take bends: List<Forgiven>, size: F64, tolerance: F64) -> List<Forgiven> {
  var spare = 2.0 * most_drift * tolerance / size
  bends.sort_by(bend => bend.sharpness)
  for i, bend in bends {
    spare -= bend.sharpness
    if spare < 0.0 { return bends[i..] }
  }

  []
}

// `is_reached` is all false, except during a `fold`.
type Trial { surface: read Surface, joints: [Joint?], is_reached: List<Bool> }

// Where faces are joined in a ring and only some of its bends are marked, it matters which way
// around they're folded. So a piece has to come out right by each of these routes.
type Route = hinges_first | flat_joins_first | shortest

fn Route.prefers(self, joint: Joint) -> Bool {
  match self {
    :hinges_first => joint.is_hinge
    :flat_joins_first => not joint.is_fold
    :shortest => true
  }
}

// Whether some route leaves a corner over `limit` from its place, in the piece that has this face.
fn Trial.strays(edit self, face: Size, limit: F64) -> Bool {
  for route in Route.all {
    if is_near(@fold(face, route, 0.0), limit) { continue }

    // What bends under `angle_noise` cost doesn't count. This can't be the only try, since they may
    // be rounding that the other forgiven bends cancel.
    if not is_near(@fold(face, route, angle_noise), limit) { return true }
  }

  false
}

// Folds a piece from this face outward, and pairs each corner with its place in the mesh. Besides
// the folds, it bends each joint whose angle is under `excused`.
fn Trial.fold(edit self, start: Size, route: Route, excused: F64) -> List<Pair> {
  var pairs = List<Pair>(), reached = List<Size>()
  var sooner = Deque<(Size, Axes)>(), later = Deque<(Size, Axes)>()
  sooner.push_back((start, Axes.standard()))
  while (sooner.pop_front() else later.pop_front()) is some((face, base)) {
    if replace(edit @is_reached[face], true) { continue }

    reached.push(face)
    for corner, point in @surface.faces[face].outline {
      pairs.push(Pair { point: base.on_plane(point), place: @surface.place_of(face, corner) })
    }

    for position in @surface.edge_at[face] {
      joint = @joints[position] else continue
      (from, to) = @surface.edges[position].sides_from(face) else panic("a joint has two sides")
      if @is_reached[to.face] { continue }

      angle = if joint.is_fold or joint.angle.abs() < excused { joint.angle } else { 0.0 }
      next = (to.face, base.hinged(@surface.flat_ends(from), @surface.flat_ends(to), angle))
      if route.prefers(joint) { sooner.push_back(next) } else { later.push_back(next) }
    }
  }

  for face in reached { @is_reached[face] = false }
  pairs
}
