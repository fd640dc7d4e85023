// Keeps track of the space in one piece. Every face and tab has to get its place here.

import ./crowd { Crowd }
import ./fit { Fit, Frame, Sheet, many_corners }
import ./plane { Footprint, Point, are_apart }

// What a shape is there for: a face, or the tab of the edge that has these vertices.
pub type Owner = face(Int) | tab((Int, Int))

pub data Occupant { owner: Owner, corners: List<Point> }

// `shapes` lists all that have got a place. Two of them may cross by `tolerance`.
pub type Room {
  pub readonly fit: Fit,
  pub readonly tolerance: F64,
  taken: Crowd,
  pub readonly shapes: ProofOnly<List<Occupant>>,
}
  claim @taken.footprints.size == @shapes.size
  claim every i, shape in @shapes {
    Footprint.of(shape.corners) returns _
      and identical(Footprint.of(shape.corners), @taken.footprints[i])
  }
  // Each shape passed the test for the sheet.
  claim identical(@fit.shapes, @shapes.map(shape => shape.corners))
  // No two shapes overlap.
  claim every i, a in @shapes {
    every j, b in @shapes { i == j or are_apart(a.corners, b.corners, @tolerance) }
  }

pub fn Room.new(sheet: Sheet, tolerance: F64) -> Room {
  Room { fit: Fit(sheet), tolerance, taken: Crowd(), shapes: proof_only([]) }
}

// Takes the space for a shape. Returns false, and changes nothing, if the shape would overlap
// another or the piece would overflow the sheet.
pub fn Room.try_add(edit self, corners: [Point], owner: ProofOnly<Owner>) -> Bool {
  claim @keeps(old self)
  claim if result { @has(owner, corners) }

  // A face is offered at each of its sides. If it has many, it takes far longer to test it against
  // all the shapes that it touches than against the sheet.
  if corners.size > many_corners and not @fit.can_add(corners) { return false }

  footprint = Footprint.of(corners)
  if @taken.overlaps(footprint, @tolerance) or not @fit.try_add(corners) { return false }

  @taken.add(footprint)
  @shapes = proof_only(@shapes + [Occupant { owner, corners }])
  true
}

pub fn Room.frame(self) -> Frame { @fit.frame() }

// The claims are written in these terms.

pub spec fn Room.has(self, owner: Owner, corners: [Point]) -> Bool {
  any shape in @shapes { shape.owner == owner and identical(shape.corners, corners) }
}

// Whether the room still has each shape that it had before.
pub spec fn Room.keeps(self, before: Room) -> Bool {
  identical(@fit.sheet, before.fit.sheet)
    and identical(@tolerance, before.tolerance)
    and before.shapes.size <= @shapes.size
    and every i, shape in before.shapes { identical(@shapes[i], shape) }
}
