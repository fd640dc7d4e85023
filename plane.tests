import ./measure

fn polygon(corners: [(F64, F64)]) -> List<Point> { corners.map(((x, y)) => vec2(x, y)) }

fn rectangle(x: F64, y: F64, width: F64, height: F64) -> Footprint {
  Footprint.of(polygon([(x, y), (x + width, y), (x + width, y + height), (x, y + height)]))
}

test "a motion lays one line along another, without mirroring" {
  motion = Motion.between((vec2(1.0, 1.0), vec2(3.0, 1.0)), (vec2(5.0, 0.0), vec2(5.0, 2.0)))
  moved = motion.move_all(polygon([(1.0, 1.0), (3.0, 1.0), (1.0, 2.0)]))
  expect moved == polygon([(5.0, 0.0), (5.0, 2.0), (4.0, 0.0)])
  expect motion.then(motion).move(vec2(1.0, 2.0)) == motion.move(moved[2])
  expect Motion.still().then(motion).move(vec2(1.0, 2.0)) == moved[2]
}

test "a hull leaves out inner, straight and repeated points" {
  points =
    polygon([(1.0, 1.0), (2.0, 2.0), (0.0, 0.0), (1.0, 0.0), (2.0, 0.0), (0.0, 2.0), (0.0, 0.0)])
  expect hull(points) == polygon([(0.0, 0.0), (2.0, 0.0), (2.0, 2.0), (0.0, 2.0)])
}

test "shapes that only touch don't overlap, even if rounding makes them cross" {
  square = rectangle(0.0, 0.0, 1.0, 1.0)
  expect not square.overlaps(rectangle(each(1.0, 1.0 - 1e-9), each(0.0, 0.5, 1.0), 1.0, 1.0), 0.0)
  expect square.overlaps(rectangle(1.0 - 1e-5, 0.0, 1.0, 1.0), 0.0)
}

test "shapes may cross by a millionth of the smaller one's size, and no more" {
  large = rectangle(0.0, 0.0, 100.0, 100.0)
  expect not large.overlaps(rectangle(100.0 - 0.9e-6, 50.0, 1.0, 1.0), 0.0)
  expect large.overlaps(rectangle(100.0 - 1.1e-6, 50.0, 1.0, 1.0), 0.0)
}

test "a sliver may cross another shape by a thousandth of its width, and no more" {
  large = rectangle(0.0, 0.0, 100.0, 100.0)
  (depth, is_too_deep) = each((0.9e-8, false), (1.1e-8, true))
  sliver = rectangle(100.0 - depth, 50.0, 1e-5, 2.0)
  expect large.overlaps(sliver, 0.0) == is_too_deep and sliver.overlaps(large, 0.0) == is_too_deep
}

test "shapes may cross by the tolerance and no more, even if one is a sliver" {
  large = rectangle(0.0, 0.0, 100.0, 100.0)
  (depth, is_too_deep) = each((0.24, false), (0.25, false), (0.25 + 1e-9, true))
  other = rectangle(100.0 - depth, 50.0, each(2.0, 1e-5), 2.0)
  expect large.overlaps(other, 0.25) == is_too_deep and other.overlaps(large, 0.25) == is_too_deep
}

test "a tolerance that's under the allowance neither replaces it nor adds to it" {
  large = rectangle(0.0, 0.0, 100.0, 100.0)
  expect not large.overlaps(rectangle(100.0 - 0.9e-6, 50.0, 1.0, 1.0), 0.5e-6)
  expect large.overlaps(rectangle(100.0 - 1.1e-6, 50.0, 1.0, 1.0), 0.5e-6)
}

test "shapes overlap if they're the same, if one holds the other, or if they form a cross" {
  bar = rectangle(0.0, 0.0, 3.0, 1.0)
  other = each(bar, rectangle(1e-8, 1e-8, 1e-9, 1e-9), rectangle(1.0, -1.0, 1.0, 3.0))
  expect bar.overlaps(other, 0.0) and other.overlaps(bar, 0.0)
}

// A small grid makes shared corners and sides common.
type Coordinate = Int where 0 <= it <= 5
type GridPoints = [(Coordinate, Coordinate); 4]

test "shapes overlap exactly when they share some area" (first: GridPoints, second: GridPoints) {
  a = hull(first.map(((x, y)) => vec2(F64(x), F64(y))))
  b = hull(second.map(((x, y)) => vec2(F64(x), F64(y))))
  if a.size < 3 or b.size < 3 { return }
  expect Footprint.of(a).overlaps(Footprint.of(b), 0.0) == (measure.shared_area(a, b) > 1e-9)
}

test "in every direction, some span reaches just as far as the points do" (
  spots: List<(Coordinate, Coordinate)>,
) {
  // After a quarter turn, sides are upright and parallel only up to rounding.
  points = spots.map(((x, y)) => vec2(F64(x), F64(y)))
  (turn, squash) = (heading(each(0, 17, 45, 90)), each(1.0, 1e-8))
  turned = points.map(point => vec2(point.x, point.y * squash).rotate(turn))
  found = spans(turned)
  for degrees in 0..180 {
    direction = heading(degrees)
    depths = turned.map(point => point.dot(direction))
    reach = (depths.max() else 0.0) - (depths.min() else 0.0)
    expect (found.map(span => span.dot(direction).abs()).max() else 0.0).is_near(reach, 1e-13)
  }
}

fn heading(degrees: Int) -> Point {
  vec2(F64(degrees).to_radians().cos(), F64(degrees).to_radians().sin())
}

test "a hull encloses what's inside all of its sides, and nothing else" (
  spots: List<(Coordinate, Coordinate)>,
) {
  corners = hull(spots.map(((x, y)) => vec2(F64(x), F64(y))))
  for step in 0..13 * 13 {
    point = vec2(F64(step % 13 - 1), F64(step / 13 - 1)) / 2.0
    depths = List.filled_by(corners.size, i => {
      (corners[(i + 1) % corners.size] - corners[i]).cross(point - corners[i])
    })

    expect encloses(corners, point) == (corners.size >= 3 and depths.all(depth => depth > 0.0))
  }
}
