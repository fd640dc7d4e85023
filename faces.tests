import vectors { vec3 }
import ./surface { Surface }
import ./test/shapes

fn one_face(corners: [(F64, F64, F64)]) -> Mesh {
  Mesh {
    vertices: corners.map(((x, y, z)) => vec3(x, y, z)),
    faces: [List.filled_by(corners.size, i => i)],
  }
}

fn triangle(size: F64) -> Mesh {
  one_face([(0.0, 0.0, 0.0), (size, 0.0, 0.0), (0.0, size, 0.0)])
}

test "a tilted face is laid flat in its true shape" {
  mesh = one_face([(1.0, 1.0, 1.0), (1.0, 4.0, 5.0), (-1.0, 4.0, 5.0), (-1.0, 1.0, 1.0)])
  face = Surface.of(mesh).faces[0]
  for i, corner in [vec2(0.0, 0.0), vec2(5.0, 0.0), vec2(5.0, 2.0), vec2(0.0, 2.0)] {
    expect (face.outline[i] - corner).length() < 1e-12
  }

  expect (face.normal - vec3(0.0, -0.8, 0.6)).length() < 1e-12
}

test "any unit of length will do" {
  size = each(1e-49, 1e-6, 1.0, 1e50)
  expect (Surface.of(triangle(size)).faces[0].outline[2].y / size).is_near(1.0, 1e-12)
}

test "a coordinate has to be a number in range" {
  expect Surface.of(triangle(each(F64.nan(), F64.infinity(), -1e51))) fails :bad_vertex(1)
}

test "a face has to use the mesh's vertices" {
  expect Surface.of(Mesh { ..triangle(1.0), faces: [[0, 1, each(-1, 3)]] }) fails :unknown_vertex(0)
}

test "a face needs three different vertices" {
  faces: List<List<Int>> = [[], [0, 1], [0, 1, 1], [0, 1, 2, 0, 1, 2]]
  mesh = Mesh { ..triangle(1.0), faces: [[0, 1, 2], faces[each(0..4)]] }
  expect Surface.of(mesh) fails :degenerate_face(1)
}

test "a face needs an area, and sides with a length" {
  expect Surface.of(triangle(each(0.0, 1e-200))) fails :degenerate_face(0)
  line = one_face([(0.0, 0.0, 0.0), (0.1, 0.2, 0.3), (0.3, 0.6, 0.9)])
  expect Surface.of(line) fails :degenerate_face(0)
  doubled = one_face([(0.0, 0.0, 0.0), (1.0, 0.0, 0.0), (1.0, 0.0, 0.0), (0.0, 1.0, 0.0)])
  expect Surface.of(doubled) fails :degenerate_face(0)
}

fn warped_square(lift: F64) -> Mesh {
  one_face([(0.0, 0.0, 0.0), (1.0, 0.0, 0.0), (1.0, 1.0, lift), (0.0, 1.0, 0.0)])
}

test "a face has to be flat, up to the rounding in a file" {
  expect Surface.of(warped_square(1e-5)).faces.size == 1
  expect Surface.of(warped_square(each(0.01, -3.0))) fails :not_flat(0)
}

fn dented_triangle(dent: F64) -> Mesh {
  one_face([(0.0, 0.0, 0.0), (1.0, dent, 0.0), (2.0, 0.0, 0.0), (1.0, 1.0, 0.0)])
}

test "a face has to be convex, though a corner may be straight" {
  expect Surface.of(dented_triangle(each(0.0, 1e-6))).faces.size == 1
  expect Surface.of(dented_triangle(0.01)) fails :not_convex(0)
  star = List.filled_by(5, i => ((F64(i) * 0.4 * tau).cos(), (F64(i) * 0.4 * tau).sin(), 0.0))
  expect Surface.of(one_face(star)) fails :not_convex(0)
}

test "a face may be as small, as thin or as dented as the limits allow, and no more" {
  expect Surface.of(triangle(3.1e-51)).faces.size == 1
  expect Surface.of(triangle(2.8e-51)) fails :degenerate_face(0)
  expect Surface.of(sliver(4.4e-9)).faces.size == 1
  expect Surface.of(sliver(3.6e-9)) fails :degenerate_face(0)
  expect Surface.of(dented_triangle(0.45e-3)).faces.size == 1
  expect Surface.of(dented_triangle(0.55e-3)) fails :not_convex(0)
}

fn sliver(width: F64) -> Mesh {
  one_face([(0.0, 0.0, 0.0), (1.0, 0.0, 0.0), (0.5, width, 0.0)])
}

test "a long, thin face is refused if it crosses itself or doubles back" {
  faces: List<List<(F64, F64)>> = [
    [(0.0, 0.0), (1000.0, 0.1), (1000.0, 0.0), (0.0, 0.4)],
    [(0.0, 0.0), (2000.0, 0.0), (1000.0, 0.0), (0.0, 0.4)],
    [(0.0, 0.0), (500.0, 0.1), (1000.0, 0.0), (1000.0, 0.15), (500.0, 0.05), (0.0, 0.15)],
  ]

  expect Surface.of(one_face(faces[each(0..3)].map(((x, y)) => (x, y, 0.0)))) fails :not_convex(0)
}

// Whole numbers make it exact which side of a line a corner is on.
type Coordinate = Int where 0 <= it <= 6
type Spot = (Coordinate, Coordinate)

// This is positive if the spot is on the left of the side that starts at `corner`.
fn leftness(spots: [Spot], corner: Size, spot: Spot) -> Int {
  (start, end) = (spots[corner], spots[(corner + 1) % spots.size])
  (end.0 - start.0) * (spot.1 - start.1) - (end.1 - start.1) * (spot.0 - start.0)
}

// Whether the line through one side passes between the ends of another.
fn divides(spots: [Spot], corner: Size, other: Size) -> Bool {
  next = (other + 1) % spots.size
  leftness(spots, corner, spots[other]) * leftness(spots, corner, spots[next]) < 0
}

test "however thin a face is, it's accepted if it's convex and refused if two sides cross" (
  drawn: [Spot; 6],
) {
  spots = Set.of(drawn[..each(3..=6)]).keys()
  var has_area = false, has_dent = false, has_crossing = false
  for corner in 0..spots.size {
    for other, spot in spots {
      if leftness(spots, corner, spot) > 0 { has_area = true }
      if leftness(spots, corner, spot) < 0 { has_dent = true }
      if divides(spots, corner, other) and divides(spots, other, corner) { has_crossing = true }
    }
  }

  for squash in [1.0, 1e-2, 1e-4, 1e-6] {
    mesh = shapes.tilted(one_face(spots.map(((x, y)) => (F64(x), F64(y) * squash, 0.0))))
    if has_crossing {
      expect Surface.of(mesh) fails :not_convex(0) | :degenerate_face(0)
    }

    if has_area and not has_dent { expect Surface.of(mesh).faces.size == 1 }
  }
}
