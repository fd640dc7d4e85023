// Tests whether two convex shapes are far enough apart.
//
// They're a distance apart exactly when, in some direction, all of one is that far beyond all of
// the other. That holds for a negative distance too, which is how far they may cross.

import vectors { vec2 }
import ./packing_promises { are_spaced, are_spaced_along }
import ./plane { Bounds, Footprint, Point }

// A face or a tab. `rightmost` is a position in the footprint's corners, which start leftmost.
pub type Outline {
  pub readonly corners: List<Point>,
  pub readonly footprint: Footprint,
  rightmost: Size,
}
  claim every corner in @corners { @footprint.bounds.has(corner) }

pub fn Outline.of(corners: [Point]) -> Outline {
  require corners.all(corner => corner.is_finite())
  claim identical(result.corners, corners)

  footprint = Footprint.of(corners)
  rightmost =
    footprint.corners.find_max_by(point => (point.x, point.y)) else panic("a shape has a corner")
  Outline { corners, footprint, rightmost }
}

// Returns a rectangle that holds all that's within `least` of this outline, once it's shifted.
pub fn Outline.reach(self, shift: Point, least: F64) -> Bounds {
  require shift.is_finite(), least.is_finite()
  claim every other: Outline {
    other.footprint.bounds.meets(result) or are_spaced(@shifted(shift), other.corners, least)
  }

  Bounds { low, high } = @footprint.bounds
  margin = vec2(max(least, 0.0), max(least, 0.0))
  grown = Bounds { low: low + shift - margin, high: high + shift + margin }
  prove every corner in @corners {
    point = corner + shift
    grown.low.x <= point.x - least
      and point.x + least <= grown.high.x
      and grown.low.y <= point.y - least
      and point.y + least <= grown.high.y
  } by {
    rounding_keeps_order(low.x, corner.x, high.x, shift.x, least)
    rounding_keeps_order(low.y, corner.y, high.y, shift.y, least)
  }

  grown
}

// Whether this outline, once it's shifted, is at least `least` away from the other.
pub fn Outline.is_spaced(self, shift: Point, other: Outline, least: F64) -> Bool {
  claim if result { are_spaced(@shifted(shift), other.corners, least) }

  @partings(shift, other).any(direction => @is_behind(shift, other, direction, least))
}

fn Outline.is_behind(self, shift: Point, other: Outline, direction: Point, least: F64) -> Bool {
  claim if result {
    are_spaced_along(direction, @shifted(shift), other.corners, least)
  }

  if not ((direction.length_squared() - 1.0).abs() <= 1e-14) { return false }

  var front = -F64.infinity()
  for corner in @corners { front = max(front, direction.dot(corner + shift) + least) }
  other.corners.all(corner => front <= direction.dot(corner))
}

// Returns two directions, of which one parts the outlines the most. It's either square to a side,
// or along the line between their nearest corners. This finds the best of each kind by rolling a
// line around each outline, on opposite sides, so that round shapes don't take quadratic time.
fn Outline.partings(self, shift: Point, other: Outline) -> [Point; 2] {
  (own, far) = (@footprint.corners[..], other.footprint.corners[..])
  var across_side = vec2(1.0, 0.0), widest = -F64.infinity()
  var between_corners = far[0] - (own[0] + shift)
  var i = 0, j = 0
  for _ in 0..own.size + far.size {
    (start, end) = plane.side_ends(own, i % own.size)
    (far_start, far_end) = plane.side_ends(far, (other.rightmost + j) % far.size)
    span = far_start - (start + shift)
    if span.length_squared() < between_corners.length_squared() { between_corners = span }

    (own_side, far_side) = (end - start, far_start - far_end)
    is_own_next = j == far.size or (i < own.size and own_side.cross(far_side) >= 0.0)
    if is_own_next { i += 1 } else { j += 1 }

    side = if is_own_next { own_side } else { far_side }
    outward = (-side.perpendicular()).normalize() else continue  // A speck may be a single point.
    if outward.dot(span) > widest { (across_side, widest) = (outward, outward.dot(span)) }
  }

  [across_side, between_corners / between_corners.x.hypot(between_corners.y)]
}

// The claims are written in these terms.

pub spec fn Outline.shifted(self, shift: Point) -> [Point] {
  @corners.map(corner => corner + shift)
}

proof fn rounding_keeps_order(low: F64, value: F64, high: F64, shift: F64, least: F64) {
  require low <= value <= high, shift.is_finite(), least.is_finite()
  claim low + shift - max(least, 0.0) <= value + shift - least
  claim value + shift + least <= high + shift + max(least, 0.0)

  prove low + shift <= value + shift <= high + shift
  prove value + shift + least <= high + shift + least
  prove low + shift - least <= value + shift - least
  prove if least <= 0.0 { high + shift + least <= high + shift + 0.0 }
  prove if least <= 0.0 { low + shift - 0.0 <= low + shift - least }
}
