import vectors { vec3 }
import ./patterns { Counts, counts, is_about, one_flat_join, only_bend }
import ./rules { checked }
import ./test/shapes { bent_panels, turned, wings }
import ./test/sheets { page }
import ./unfold { Direction, Mesh }

const first_wing = Side { face: 0, corner: 0, ends: (0, 1) }
const second_wing = Side { face: 1, corner: 0, ends: (1, 0) }

test "a ridge is positive and a valley is negative, from either face" {
  (y, z, degrees) = each(
    (-1.0, -1.0, 45.0),
    (0.0, 1.0, -90.0),
    (1.0, -1.0, 135.0),
    (-1.0, 1e-9, (-1e-9).to_degrees()),
    (1.0, 1e-9, 180.0),
  )

  surface = Surface.of(wings(y, z))
  expect bend_angle(surface, first_wing, second_wing).to_degrees().is_near(degrees, 1e-12)
  expect bend_angle(surface, second_wing, first_wing).to_degrees().is_near(degrees, 1e-12)
}

test "faces that face opposite ways need a cut, and each sees the bend from its own front" {
  mesh = Mesh { ..wings(-1.0, -1.0), faces: [[0, 1, 2], [0, 1, 3]] }
  expect Surface.of(mesh) fails :opposite_windings(0, 1)
  surface = Surface.of(mesh, [(0, 1)])
  reversed_wing = Side { ..second_wing, ends: (0, 1) }
  expect bend_angle(surface, first_wing, reversed_wing).to_degrees().is_near(45.0, 1e-12)
  expect bend_angle(surface, reversed_wing, first_wing).to_degrees().is_near(-45.0, 1e-12)
}

fn is_flat(mesh: Mesh) -> Bool {
  Gauge.of(Surface.of(mesh), 0.0).is_flat(first_wing, second_wing)
}

test "a bend counts as flat only under 0.00001 radians" {
  sign = each(1.0, -1.0)
  expect is_flat(wings(-1.0, sign * each(1e-9, 0.9e-5)))
  bent = wings(-1.0, sign * 1.1e-5)
  expect not is_flat(bent)
  expect bend_angle(Surface.of(bent), first_wing, second_wing).is_near(-sign * 1.1e-5, 1e-12)
}

test "a bend is a flat join if the tolerance covers it" {
  expect counts(checked(bent_panels(each(0.009, -0.009, 0.01, -0.01)), page, tolerance: 0.01))
    == one_flat_join
}

test "any other bend keeps its direction and its angle" {
  expect is_about(only_bend(checked(bent_panels(0.011), page, tolerance: 0.01)), :valley, 0.0011)
  expect is_about(only_bend(checked(bent_panels(-0.011), page, tolerance: 0.01)), :ridge, 0.0011)
  expect is_about(only_bend(checked(bent_panels(0.009), page)), :valley, 0.0009)
}

test "each face has to be near the other's plane, whichever comes first" {
  var mesh = bent_panels(0.009, left: -40.0)
  if each(false, true) { mesh.faces[1] = [1, 4, 2] }
  if each(false, true) { mesh.faces.reverse() }
  expect is_about(only_bend(checked(mesh, page, tolerance: 0.01)), :valley, 0.0009)
  expect counts(checked(mesh, page, tolerance: 0.05)) == one_flat_join
}

test "a twisted seam is flat within the tolerance too" {
  (h, flat_lines) = each((0.009, 2), (0.011, 0))
  (mesh, cuts) = shapes.with_faces_reversed(bent_panels(h), [1])
  expect checked(mesh, page, cuts, tolerance: 0.01).pieces
      .count(piece => piece.seams[0].bend is none)
    == flat_lines
}

test "a bend of under 0.00001 radians is flat, however small the tolerance" {
  expect counts(checked(bent_panels(0.00005), page, tolerance: 0.00001)) == one_flat_join
}

test "a panel that's folded back onto its neighbor keeps its bend" {
  (h, direction) =
    each((0.0, Direction.ridge), (0.009, Direction.valley), (-0.009, Direction.ridge))
  var mesh = bent_panels(h)
  for vertex in [4, 5] { mesh.vertices[vertex].x = 0.0 }
  expect is_about(only_bend(checked(mesh, page, tolerance: 0.01)), direction, 3.141)
  expect checked(mesh, page, [(1, 2)], tolerance: 0.01) == checked(mesh, page, [(1, 2)])
  (twisted, cuts) = shapes.with_faces_reversed(mesh, [1])
  expect checked(twisted, page, cuts, tolerance: 0.01) == checked(twisted, page, cuts)
}

test "an exactly flat Z fold is two ridges, and one that's slightly open has a valley" {
  (h, at_ten, degrees) = each((0.0, Direction.ridge, 180.0), (0.001, Direction.valley, 179.99))
  pattern = checked(shapes.band([(0.0, 0.0), (10.0, 0.0), (5.0, h), (20.0, h)]), page)
  expect counts(pattern) == Counts { pieces: 1, folds: 2 }
  folds = pattern.pieces[0].folds
  expect folds.map(fold => (fold.line.ends, fold.bend.direction))
    == [((2, 3), at_ten), ((4, 5), Direction.ridge)]
  expect folds.all(fold => fold.bend.angle.to_degrees().round_to(2) == degrees)
}

test "a tolerance can forgive a right angle, and no more" {
  (x, folds) = each((10.0, 0), (9.999, 1))
  var mesh = bent_panels(10.0)
  for vertex in [4, 5] { mesh.vertices[vertex].x = x }
  expect counts(checked(each(mesh, turned(mesh), shapes.tilted(mesh)), page, tolerance: 11.0)).folds
    == folds
}

test "a warped face's plane goes through the average of its corners" {
  // The first panel's corners are 0.002 above and below z = 0 by turns.
  (h, folds) = each((0.0099, 0), (-0.0099, 0), (0.0101, 1), (-0.0101, 1))
  var mesh = bent_panels(h, left: 5.0)
  for vertex, z in [0.002, -0.002, 0.002, -0.002] { mesh.vertices[vertex].z = z }
  start = each(0..4)
  mesh.faces[0] = List.filled_by(4, i => (start + i) % 4)
  shift = each(0.0, 1e9)
  mesh.vertices = turned(mesh).vertices.map(vertex => vertex + vec3(shift, shift, shift))
  expect counts(unfold.flatten(mesh, page, tolerance: 0.01)).folds == folds
}
