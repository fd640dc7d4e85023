// Decides whether a growing piece still fits on the sheet, however it has to be turned.
//
// A piece fits at some angle exactly when no two of its points are then too far apart, either
// across the sheet or up it. So each pair of points rules out some angles, and the piece fits while
// any are left.

import math { pi }
import vectors { vec2 }
import ./plane { Bounds, Motion, Point }

// The sheet is measured in the mesh's own unit of length.
pub data Sheet { width: F64, height: F64 }

pub fn Sheet.has_size(self) -> Bool {
  [@width, @height].all(size => size.is_finite() and size > 0.0)
}

// A piece that's exactly as large as the sheet has to fit, though rounding may add this share.
const oversize_share = 1e-10

// Such a piece is shrunk as a whole, by no more than this factor. Cutting off what sticks out would
// take all of it from the faces at the edge, however small they are.
const least_scale = 1.0 - 2.0 * oversize_share

// Turning a piece may still put a point outside, by this share of the piece's longer side.
const frame_noise = 1e-13

// With more corners than this, it's too slow to try a shape's against every other point.
pub const many_corners = 32

// A range of angles in radians, within 0 to pi. Half a turn more makes no difference to the fit.
// `first` and `last` have the cosine and sine of its two ends.
data Arc { from: F64, to: F64, first: Point, last: Point }

fn Arc.new(from: F64, to: F64) -> Arc {
  Arc { from, to, first: vec2(from.cos(), from.sin()), last: vec2(to.cos(), to.sin()) }
}

// Whether two points that are `span` apart are both on the sheet all through this range. A span
// reaches furthest at one end of it, unless it comes to lie along an axis on the way.
fn Arc.suits(self, span: Point, sheet: Sheet) -> Bool {
  (start, end, squared) = (span.rotate(@first), span.rotate(@last), span.length_squared())
  start.x.abs() <= sheet.width
    and end.x.abs() <= sheet.width
    and start.y.abs() <= sheet.height
    and end.y.abs() <= sheet.height
    and (squared <= sheet.width * sheet.width or start.y * end.y > 0.0)
    and (squared <= sheet.height * sheet.height or start.x * end.x > 0.0)
}

// `points` has the piece's hull as it last stood, which had `hull_size` corners, and all that were
// added since. `angles` are those that the piece can be turned by, and `shapes` lists all that were
// let in.
pub type Fit {
  pub readonly sheet: Sheet,
  pub readonly shapes: ProofOnly<List<List<Point>>>,
  points: List<Point>,
  hull_size: Size,
  angles: List<Arc>,
} where not angles.is_empty() and sheet.width > 0.0 and sheet.height > 0.0

pub fn Fit.new(sheet: Sheet) -> Fit {
  Fit { sheet, shapes: proof_only([]), points: [], hull_size: 0, angles: [Arc(0.0, pi)] }
}

// Adds a shape to the piece. Returns false, and changes nothing, if the piece would no longer fit.
pub fn Fit.try_add(edit self, corners: [Point]) -> Bool {
  claim if result {
    identical(@shapes, old @shapes + [corners])
      and identical(@angles, (old self).angles_with(corners))
  } else {
    identical(self, old self)
  }

  claim identical(@sheet, old @sheet)

  angles = @angles_with(corners)
  if angles.is_empty() { return false }

  @angles = angles
  @shapes = proof_only(@shapes + [corners])
  @points.extend(corners)
  if @points.size > 2 * @hull_size {
    @points = plane.hull(@points)
    @hull_size = @points.size
  }

  true
}

pub fn Fit.can_add(self, corners: [Point]) -> Bool { not @angles_with(corners).is_empty() }

// Returns the angles that would be left if the piece had these points too.
fn Fit.angles_with(self, corners: [Point]) -> List<Arc> {
  var angles = @angles
  if corners.size > many_corners {
    for span in plane.spans(@points + corners) {
      rule_out(edit angles, span, @sheet)
      if angles.is_empty() { break }
    }

    return angles
  }

  for i, corner in corners {
    // At any angle, the hull reaches at least as far as a point that's inside it.
    if plane.encloses(@points[..@hull_size], corner) { continue }

    for other in @points { rule_out(edit angles, corner - other, @sheet) }
    for other in corners[..i] { rule_out(edit angles, corner - other, @sheet) }
    if angles.is_empty() { break }
  }

  angles
}

// Removes the angles at which two points that are `span` apart can't both be on the sheet.
inline fn rule_out(edit angles: List<Arc>, span: Point, sheet: Sheet) {
  shorter = min(sheet.width, sheet.height)
  if span.length_squared() > shorter * shorter { rule_out_long(edit angles, span, sheet) }
}

fn rule_out_long(edit angles: List<Arc>, span: Point, sheet: Sheet) {
  // Most spans rule out only angles that are gone already. This is far quicker than finding those.
  if angles.all(arc => arc.suits(span, sheet)) { return }

  length = span.length()
  heading = span.y.atan2(span.x)
  for (axis, size) in [(0.0, sheet.width), (pi / 2.0, sheet.height)] {
    room = size * (1.0 + oversize_share)
    if length <= room { continue }

    worst = (axis - heading).floor_mod(pi)
    spread = (room / length).acos()
    for middle in [worst - pi, worst, worst + pi] {
      remove(edit angles, middle - spread, middle + spread)
    }
  }
}

fn remove(edit angles: List<Arc>, from: F64, to: F64) {
  if not angles.any(arc => arc.from < to and from < arc.to) { return }

  var left = List<Arc>()
  for arc in angles {
    if arc.from <= from { left.push(Arc(arc.from, min(arc.to, from))) }
    if to <= arc.to { left.push(Arc(max(arc.from, to), arc.to)) }
  }

  angles = left
}

// Where a finished piece lies on the sheet. Once it's moved and scaled, it reaches from the origin
// to `size`.
pub type Frame { motion: Motion, scale: F64, pub readonly size: Point }
  where 1.0 - 2e-10 <= scale <= 1.0 and size.x >= 0.0 and size.y >= 0.0

// Returns where a point of the piece lies on the sheet. One that rounding has put just outside the
// frame goes on its edge, so that callers can compare with the sheet's size exactly.
pub fn Frame.place(self, point: Point) -> Point {
  claim @draws(point, result)
  claim 0.0 <= result.x <= @size.x and 0.0 <= result.y <= @size.y

  // Moving a point any further than rounding did would squash its face.
  moved = @motion.move(point) * @scale
  slack = 2.0 * frame_noise * @size.max_abs_component()
  if not (-slack <= moved.x <= @size.x + slack and -slack <= moved.y <= @size.y + slack) {
    panic("each point of a piece is in its frame")
  }

  moved.max(Point.zero()).min(@size)
}

// Keeps the piece square with the sheet if it fits that way, as a box's folds are then parallel to
// the sheet's edges. Otherwise it takes the angle with the most leeway.
pub fn Fit.frame(self) -> Frame {
  claim result.size.x <= @sheet.width and result.size.y <= @sheet.height

  widest = @angles.max_by(arc => arc.to - arc.from) else panic("some angle is always left")
  middle = (widest.from + widest.to) / 2.0
  for turn in [vec2(1.0, 0.0), vec2(0.0, 1.0), vec2(middle.cos(), middle.sin())] {
    if frame_at(@points, turn, @sheet) is some(frame) { return frame }
  }

  panic("an angle that's left fits")
}

fn frame_at(corners: [Point], turn: Point, sheet: Sheet) -> Frame? {
  proved require sheet.width > 0.0, sheet.height > 0.0
  claim if result is some(frame) { frame.size.x <= sheet.width and frame.size.y <= sheet.height }

  bounds = Bounds.of(corners.map(corner => corner.rotate(turn)))
  extent = bounds.extent()
  shrunk = min(sheet.width / extent.x, sheet.height / extent.y).clamp(least_scale, 1.0)
  for scale in [1.0, shrunk] {
    size = (extent * scale).min(vec2(sheet.width, sheet.height))
    excess = (extent * scale - size).max_abs_component()
    if excess <= frame_noise * size.max_abs_component() {
      return Frame { motion: Motion { turn, shift: -bounds.low }, scale, size }
    }
  }

  none
}

// The claims are written in these terms.

// Whether `drawn` is where the frame puts a point that it has room for, up to 2e-13 of its size.
pub spec fn Frame.draws(self, point: Point, drawn: Point) -> Bool {
  @has_room_for(point) and identical(drawn, @squeezed(point))
}

pub spec fn Frame.draws_all(self, points: [Point], drawn: [Point]) -> Bool {
  points.size == drawn.size and every i, point in points { @draws(point, drawn[i]) }
}

spec fn Frame.has_room_for(self, point: Point) -> Bool {
  opaque
  moved = @motion.image(point) * @scale
  slack = 2e-13 * @size.max_abs_component()
  -slack <= moved.x <= @size.x + slack and -slack <= moved.y <= @size.y + slack
}

spec fn Frame.squeezed(self, point: Point) -> Point {
  opaque
  (@motion.image(point) * @scale).max(Point.zero()).min(@size)
}
