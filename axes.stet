// Geometry in space, for folding a piece and laying it on the mesh.

import vectors { Vec3, vec3 }
import ./plane { Point }

// Three unit vectors at right angles. A face that lies on them has its front toward `front`.
pub data Axes { origin: Vec3<F64>, across: Vec3<F64>, up: Vec3<F64>, front: Vec3<F64> }

pub fn Axes.standard() -> Axes {
  Axes.through(Vec3<F64>.zero(), vec3(1.0, 0.0, 0.0), vec3(0.0, 1.0, 0.0))
}

// Returns axes that run across from `a` toward `b`, and have `c` on the upper half of their plane.
// Where the points leave a direction open, any will do.
fn Axes.through(a: Vec3<F64>, b: Vec3<F64>, c: Vec3<F64>) -> Axes {
  across = (b - a).normalize() else vec3(1.0, 0.0, 0.0)
  up = across.cross(c - a).cross(across).normalize()
    else across.unit_perpendicular()
    else panic("a unit vector has a perpendicular")
  Axes { origin: a.mix(b, 0.5), across, up, front: across.cross(up) }
}

pub fn Axes.on_plane(self, point: Point) -> Vec3<F64> { @origin + @turn(point) }

fn Axes.turn(self, vector: Point) -> Vec3<F64> { @across * vector.x + @up * vector.y }

fn Axes.measure(self, point: Vec3<F64>) -> Vec3<F64> {
  away = point - @origin
  vec3(away.dot(@across), away.dot(@up), away.dot(@front))
}

// Returns the axes of a neighbor whose side `mate` lies back along `side`, once it's bent by
// `angle`. That's positive for a ridge.
pub fn Axes.hinged(self, side: (Point, Point), mate: (Point, Point), angle: F64) -> Axes {
  (back, heading) = (direction(side.1, side.0), direction(mate.0, mate.1))
  (along, outward) = (@turn(back), @turn(back.perpendicular()))
  (cos, sin) = (angle.cos(), angle.sin())
  beyond = outward * cos - @front * sin
  across = along * heading.x - beyond * heading.y
  up = along * heading.y + beyond * heading.x
  middle = mate.0.mix(mate.1, 0.5)
  origin = @on_plane(side.0.mix(side.1, 0.5)) - across * middle.x - up * middle.y
  Axes { origin, across, up, front: @front * cos + outward * sin }
}

fn direction(from: Point, to: Point) -> Point {
  (to - from).normalize() else panic("a side has a length")
}

// A point of a rigid shape, and the place where it belongs.
pub data Pair { point: Vec3<F64>, place: Vec3<F64> }

// Whether every point is within `limit` of its place, once the shape is laid down by three of them.
//
// Two are its ends, and the third is the furthest from their line. No point has much leverage on
// such a triangle, so this leaves them at most six times as far off as the best way to lay it does.
// A least-squares fit has no such bound, since a crowd of points can outvote a distant one.
pub fn is_near(pairs: [Pair], limit: F64) -> Bool {
  (a, b) = ends_of(pairs)
  c = furthest(pairs, place => (place - a.place).cross(b.place - a.place))
  (own, goal) = (Axes.through(a.point, b.point, c.point), Axes.through(a.place, b.place, c.place))
  pairs.all(pair => (own.measure(pair.point) - goal.measure(pair.place)).length() <= limit)
}

// Returns two whose places are each the furthest from the other's.
fn ends_of(pairs: [Pair]) -> (Pair, Pair) {
  var a = pairs[0], b = pairs[0]
  loop {
    next = furthest(pairs, place => place - b.place)
    if (next.place - b.place).length() <= (a.place - b.place).length() { return (a, b) }
    (a, b) = (b, next)
  }
}

fn furthest(pairs: [Pair], offset: fn(Vec3<F64>) -> Vec3<F64>) -> Pair {
  pairs.max_by(pair => offset(pair.place).length_squared()) else panic("a shape has a point")
}
