// Geometry in the plane. A polygon is a list of corners, counterclockwise.

import vectors { Vec2, vec2 }

pub type Point = Vec2<F64>

// Shapes that share an edge cross a little once their corners are rounded. They count as touching
// if they cross by no more than this share of the smaller one's size.
pub const touch_share = 1e-6

// That could be all of a sliver, so it's limited to this share of the thinner one's width.
const sliver_share = 1e-3

// Returns the two ends of the side that starts at this corner.
pub fn side_ends(polygon: [Point], corner: Size) -> (Point, Point) {
  (polygon[corner], polygon[(corner + 1) % polygon.size])
}

// A rotation, given by its cosine and sine, and then a shift. It can't stretch or mirror a shape.
pub data Motion { turn: Point, shift: Point } where (turn.length_squared() - 1.0).abs() <= 1e-14

pub fn Motion.still() -> Motion { Motion { turn: vec2(1.0, 0.0), shift: Point.zero() } }

// Returns the motion that lays the line `from` along the line `to`, with their middles together.
pub fn Motion.between(from: (Point, Point), to: (Point, Point)) -> Motion {
  before = from.1 - from.0
  after = to.1 - to.0
  turn = vec2(before.dot(after), before.cross(after)).normalize() else panic("a side has a length")
  Motion { turn, shift: to.0.mix(to.1, 0.5) - from.0.mix(from.1, 0.5).rotate(turn) }
}

pub fn Motion.then(self, next: Motion) -> Motion {
  // Without this, rounding would slowly change the scale along a chain of faces.
  turn = @turn.rotate(next.turn).normalize() else panic("a turn is a unit vector")
  Motion { turn, shift: next.move(@shift) }
}

pub fn Motion.move(self, point: Point) -> Point { point.rotate(@turn) + @shift }

pub fn Motion.move_all(self, points: [Point]) -> List<Point> {
  claim identical(result, @moved(points))

  points.map(point => @move(point))
}

// A rectangle whose sides are parallel to the axes. The condition keeps out NaN, since a
// rectangle with one would meet nothing, and a search would skip all that's in it.
pub data Bounds { low: Point, high: Point } where low.x <= high.x and low.y <= high.y

pub fn Bounds.of(points: [Point]) -> Bounds {
  require not points.is_empty()
  claim if points.all(point => point.is_finite()) {
    every point in points { result.has(point) }
  }

  var low = points[0], high = points[0]
  for done, point in points {
    invariant if points.all(each => each.is_finite()) {
      low.is_finite()
        and high.is_finite()
        and every each in points[..done] { low.x <= each.x <= high.x and low.y <= each.y <= high.y }
    }

    low = low.min(point)
    high = high.max(point)
  }

  Bounds { low, high }
}

pub fn Bounds.extent(self) -> Point { @high - @low }

pub fn Bounds.join(self, other: Bounds) -> Bounds {
  claim result.covers(self) and result.covers(other)

  Bounds { low: @low.min(other.low), high: @high.max(other.high) }
}

pub fn Bounds.meets(self, other: Bounds) -> Bool {
  @low.x <= other.high.x
    and other.low.x <= @high.x
    and @low.y <= other.high.y
    and other.low.y <= @high.y
}

// Returns the smallest convex polygon that holds all of the points (Andrew's monotone chain).
pub fn hull(points: [Point]) -> List<Point> {
  var ordered = points.sorted_by(point => (point.x, point.y))
  ordered.dedup()
  if ordered.size < 3 { return ordered }

  var corners = half_hull(ordered)
  ordered.reverse()
  corners.append(half_hull(ordered))
  corners
}

// Keeps the points where the path turns left, except the last, which starts the other half.
fn half_hull(path: [Point]) -> List<Point> {
  var kept = List<Point>()
  for point in path {
    while kept is [.., before, last] and (last - before).cross(point - last) <= 0.0 {
      decreases kept.size

      _ = kept.pop()
    }

    kept.push(point)
  }

  _ = kept.pop()
  kept
}

// Whether a point is inside a polygon by more than rounding. The polygon has to come from `hull`,
// so that it starts at its leftmost corner.
pub fn encloses(polygon: [Point], point: Point) -> Bool {
  if polygon.size < 3 { return false }

  rightmost = (polygon.size - 1).partition_point(i => polygon[i].x < polygon[i + 1].x)
  if not (polygon[0].x < point.x < polygon[rightmost].x) { return false }

  below = polygon[..rightmost].partition_point(corner => corner.x < point.x) - 1
  above = rightmost + polygon[rightmost..].partition_point(corner => corner.x > point.x) - 1
  margin = 1e-9 * (polygon[rightmost] - polygon[0]).max_abs_component()
  [below, above].all(corner => {
    (start, end) = side_ends(polygon, corner)
    (end - start).cross(point - start) > margin * (end - start).max_abs_component()
  })
}

// Returns the vectors between the points that two parallel lines touch, as they're rolled around
// them all (rotating calipers). In any direction, one of these reaches as far as the points do.
pub fn spans(points: [Point]) -> List<Point> {
  corners = hull(points)
  opposite = corners.find_max_by(point => (point.x, point.y)) else return []
  var found = List<Point>(), near = 0, far = opposite
  for _ in corners {
    (start, end) = side_ends(corners, near)
    (far_start, far_end) = side_ends(corners, far % corners.size)
    found.push(far_start - start)
    is_near_first = (end - start).cross(far_end - far_start) <= 0.0
    if far == corners.size or (near < opposite and is_near_first) { near += 1 } else { far += 1 }
  }

  found
}

// The space that a face or a tab takes up. It's the hull of the corners, so that a slight dent in a
// face can't hide an overlap. `width` is its area over the diagonal of its bounds.
pub type Footprint { pub readonly corners: List<Point>, pub readonly bounds: Bounds, width: F64 }

pub fn Footprint.of(corners: [Point]) -> Footprint {
  (outline, bounds) = (hull(corners), Bounds.of(corners))

  // Rounding can leave a speck in a large piece with no area, and no diagonal to divide by.
  width = if outline.size < 3 { 0.0 } else { area(outline) / bounds.extent().length() }
  Footprint { corners: outline, bounds, width }
}

pub fn area(polygon: [Point]) -> F64 {
  var twice = 0.0
  for i in 2..polygon.size {
    twice += (polygon[i - 1] - polygon[0]).cross(polygon[i] - polygon[0])
  }

  twice / 2.0
}

// Two convex polygons are apart exactly when one of them has a side with all of the other beyond
// it. They only touch if they cross by no more than `tolerance`, however small or thin they are.
pub fn Footprint.overlaps(self, other: Footprint, tolerance: F64) -> Bool {
  claim result == not @is_clear_of(other, tolerance)

  if not @bounds.meets(other.bounds) { return false }

  size = min(@bounds.extent().max_abs_component(), other.bounds.extent().max_abs_component())
  allowance = min(touch_share * size, sliver_share * min(@width, other.width))
  slack = max(tolerance, allowance)
  not (@shuts_out(other, slack) or other.shuts_out(self, slack))
}

fn Footprint.shuts_out(self, other: Footprint, slack: F64) -> Bool {
  claim result
    == any corner in 0..@corners.size { is_beyond(other.corners, @corners, corner, slack) }

  // A point that's inside one side is usually inside the next, so each search starts where the last
  // one ended. Two round shapes would otherwise take quadratic time.
  var at = 0
  for corner in 0..@corners.size {
    (start, end) = side_ends(@corners, corner)
    side = end - start
    limit = slack * side.length()
    var left = other.corners.size
    while left > 0 and side.cross(other.corners[at] - start) <= limit {
      invariant 0 <= left <= other.corners.size and 0 <= at and (at < other.corners.size or at == 0)

      // All corners are beyond the side, except perhaps the next `left` of them, going around.
      invariant every i, point in other.corners {
        at <= i < at + left
          or i + other.corners.size < at + left
          or side.cross(point - start) <= limit
      }

      at = if at + 1 == other.corners.size { 0 } else { at + 1 }
      left -= 1
    }

    if left == 0 { return true }
  }

  false
}

// The claims are written in these terms.

// This doesn't call `move`, or a slip there could stretch every face and leave the claims true.
pub spec fn Motion.image(self, point: Point) -> Point { point.rotate(@turn) + @shift }

pub spec fn Motion.moved(self, points: [Point]) -> [Point] { points.map(point => @image(point)) }

// Whether two shapes pass the test for overlap, with either one as the newcomer.
pub spec fn are_apart(a: [Point], b: [Point], tolerance: F64) -> Bool {
  opaque
  Footprint.of(a) returns _
    and Footprint.of(b) returns _
    and (Footprint.of(a).is_clear_of(Footprint.of(b), tolerance)
      or Footprint.of(b).is_clear_of(Footprint.of(a), tolerance))
}

pub spec fn Bounds.has(self, point: Point) -> Bool {
  @low.x <= point.x <= @high.x and @low.y <= point.y <= @high.y
}

pub spec fn Bounds.covers(self, other: Bounds) -> Bool {
  @low.x <= other.low.x
    and @low.y <= other.low.y
    and other.high.x <= @high.x
    and other.high.y <= @high.y
}

// The test for overlap, without its shortcuts. Either the two rectangles are apart, or one shape
// has a side with all of the other beyond it, give or take a millionth of the smaller one's size,
// or a thousandth of the thinner one's width if that's less, or `tolerance` if that's more.
pub spec fn Footprint.is_clear_of(self, other: Footprint, tolerance: F64) -> Bool {
  opaque
  (a, b) = (@bounds, other.bounds)
  size = min((a.high - a.low).max_abs_component(), (b.high - b.low).max_abs_component())
  slack = max(tolerance, min(1e-6 * size, 1e-3 * min(@width, other.width)))
  a.high.x < b.low.x
    or b.high.x < a.low.x
    or a.high.y < b.low.y
    or b.high.y < a.low.y
    or (any corner in 0..@corners.size { is_beyond(other.corners, @corners, corner, slack) })
    or any corner in 0..other.corners.size { is_beyond(@corners, other.corners, corner, slack) }
}

// Whether no point is more than `slack` inside the side that starts at this corner.
spec fn is_beyond(points: [Point], polygon: [Point], corner: Int, slack: F64) -> Bool {
  0 <= corner < polygon.size and {
    side = polygon[(corner + 1) % polygon.size] - polygon[corner]
    every point in points { side.cross(point - polygon[corner]) <= slack * side.length() }
  }
}
