// Slow, plain geometry for the tests to judge by. It calls none of the package's code.

import vectors { Vec2, vec2 }

// The area is positive if the corners run counterclockwise.
pub fn area(polygon: [Vec2<F64>]) -> F64 {
  var twice = 0.0
  for i in 2..polygon.size {
    twice += (polygon[i - 1] - polygon[0]).cross(polygon[i] - polygon[0])
  }

  twice / 2.0
}

// Trims one convex polygon by each side of the other, and measures what's left.
pub fn shared_area(first: [Vec2<F64>], second: [Vec2<F64>]) -> F64 {
  var left = copy first
  for i, start in second {
    side = second[(i + 1) % second.size] - start
    var trimmed = List<Vec2<F64>>()
    for j, point in left {
      next = left[(j + 1) % left.size]
      here = side.cross(point - start)
      there = side.cross(next - start)
      if here >= 0.0 { trimmed.push(point) }
      if (here >= 0.0) != (there >= 0.0) { trimmed.push(point.mix(next, here / (here - there))) }
    }

    left = trimmed
  }

  area(left)
}

// Returns how far one convex polygon has to move to get clear of another, or at most 0 if it is.
pub fn crossing(first: [Vec2<F64>], second: [Vec2<F64>]) -> F64 {
  min(least_depth(first, second), least_depth(second, first))
}

// Returns how far the points reach inside whichever side of the polygon they reach least inside.
fn least_depth(points: [Vec2<F64>], polygon: [Vec2<F64>]) -> F64 {
  var least = F64.infinity()
  for i, start in polygon {
    along = (polygon[(i + 1) % polygon.size] - start).normalize() else panic("a side has a length")
    var deepest = -F64.infinity()
    for point in points { deepest = max(deepest, along.cross(point - start)) }
    least = min(least, deepest)
  }

  least
}

// Returns the distance between two convex polygons, or minus their crossing if they cross.
pub fn distance(first: [Vec2<F64>], second: [Vec2<F64>]) -> F64 {
  depth = crossing(first, second)
  if depth >= 0.0 { -depth } else { min(to_sides(first, second), to_sides(second, first)) }
}

// Returns the least distance from any of the points to any side of the polygon.
fn to_sides(points: [Vec2<F64>], polygon: [Vec2<F64>]) -> F64 {
  var least = F64.infinity()
  for i, start in polygon {
    side = polygon[(i + 1) % polygon.size] - start
    for point in points {
      share = ((point - start).dot(side) / side.length_squared()).clamp(0.0, 1.0)
      least = min(least, (point - start - side * share).length())
    }
  }

  least
}

// Whether the points fit in a rectangle at any whole number of degrees. A finer angle may fit where
// this finds none.
pub fn plainly_fits(points: [Vec2<F64>], width: F64, height: F64) -> Bool {
  for degrees in 0..180 {
    turn = vec2(F64(degrees).to_radians().cos(), F64(degrees).to_radians().sin())
    var low = points[0].rotate(turn), high = low
    for point in points {
      low = low.min(point.rotate(turn))
      high = high.max(point.rotate(turn))
    }

    if high.x - low.x <= width and high.y - low.y <= height { return true }
  }

  false
}
