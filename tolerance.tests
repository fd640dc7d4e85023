// Tests meshes from files, and shapes that touch within a tolerance, by looking only at the
// finished pattern. What else it forgives is in bends.tests, marks.tests and layout.tests.

import random
import vectors { vec3 }
import ./patterns { Counts, counts, face_lists, is_about, seam_edges }
import ./rules { checked }
import ./test/shapes { saved, shallow_cap, shallow_saddle, turned }
import ./test/sheets { page, square }
import ./unfold { Mesh, MeshError, Sheet, SizeError }

fn tube() -> Mesh { turned(shapes.open_tube(24, 9)) }

fn pleats() -> Mesh {
  saved(turned(shapes.terrain(8, (x, _) => F64(x % 2) * 5.0)), :decimals(4))
}

// Face 0 has a dent of 0.001 at vertex 1, which the other two fill.
fn dented_plate() -> Mesh {
  upper = [(0.0, 0.0), (50.0, 0.001), (100.0, 0.0), (100.0, 50.0), (0.0, 50.0)]
  lower = [(0.0, -50.0), (50.0, -50.0), (100.0, -50.0)]
  Mesh {
    vertices: (upper[..] + lower).map(((x, y)) => vec3(x, y, 0.0)),
    faces: [[0, 1, 2, 3, 4], [0, 5, 6, 1], [1, 6, 7, 2]],
  }
}

test "a tube from a file has the same seams as the exact one" {
  pattern = checked(saved(tube(), each(:floats, :decimals(6), :decimals(4))), page, tolerance: 0.01)
  expect pattern.pieces.size == 1 and pattern.seam_count == 8
  expect seam_edges(pattern) == seam_edges(unfold.flatten(tube(), page))
  expect pattern.pieces[0].seams.count(seam => seam.tab is not none) == 8
}

test "with no tolerance, a file's rounding is taken as the true shape" {
  expect unfold.flatten(saved(tube(), :floats), page).seam_count == 65
  coarse = unfold.flatten(saved(tube(), :decimals(4)), page)
  expect coarse.pieces.size == 6 and coarse.seam_count == 158
  expect unfold.flatten(pleats(), page).pieces.size == 6
}

test "pleats from a file are one piece with no seams" {
  pattern = checked(pleats(), page, tolerance: 0.01)
  expect pattern.pieces.size == 1 and pattern.seam_count == 0
}

test "a shallow saddle is one piece only if the tolerance covers its crossing" {
  split =
    each(unfold.flatten(shallow_saddle(), page), checked(shallow_saddle(), page, tolerance: 0.004))
  expect face_lists(split) == [[0, 1, 3], [2]] and split.seam_count == 2
  expect counts(checked(shallow_saddle(), page, tolerance: 0.006)) == Counts { pieces: 1, folds: 4 }
}

test "a dent that's within the tolerance keeps no neighbor off" {
  expect counts(unfold.flatten(dented_plate(), page))
    == Counts { pieces: 2, flat_joins: 1, seams: 2 }
  expect counts(checked(dented_plate(), page, tolerance: 0.01))
    == Counts { pieces: 1, flat_joins: 3 }
}

test "a tab that's thinner than the tolerance may lie on a face" {
  // The slit has no room at all, and the lowest tab is a quarter of the height that's asked for.
  mesh = shapes.terrain(4, (_, _) => 0.0)
  (tolerance, tabs) = each((0.009, 0), (0.011, 1))
  pattern = checked(mesh, page, [(5, 6)], tab_height: 0.04, tolerance: tolerance)
  expect pattern.pieces[0].seams.count(seam => seam.tab is not none) == tabs
}

test "a tolerance gives no more room on the sheet" {
  oversize = Mesh { ..shapes.box(100.005, 100.005, 1.0), faces: [[0, 1, 3, 2]] }
  expect unfold.flatten(oversize, square, tolerance: 0.01) fails SizeError.face_too_large(0)
  expect checked(shapes.strip(5), Sheet { width: 1.0, height: 4.995 }, tolerance: 0.01).pieces.size
    == 2
}

test "a tolerance lets in no face that isn't flat or convex" {
  var warped = shapes.cube(), dented = dented_plate()
  warped.vertices[0].z = 0.1
  dented.vertices[1].y = 0.1
  expect unfold.flatten(warped, page, tolerance: 1.0) fails MeshError.not_flat(0)
  expect unfold.flatten(dented, page, tolerance: 1.0) fails MeshError.not_convex(0)
}

test "a tolerance has to be a length" {
  mesh = each(saved(tube(), :floats), pleats(), shallow_saddle(), shallow_cap(), dented_plate())
  tolerance = each(-0.01, F64.infinity(), F64.nan())
  expect unfold.flatten(mesh, page, tolerance: tolerance) fails SizeError.bad_tolerance
}

type Roughness = Int where -4 <= it <= 1
type Forgiveness = Int where -12 <= it <= 6
type SheetSide = Int where 30 <= it <= 90

test "any terrain keeps the rules, with any tolerance and cuts" (
  seed: u32,
  roughness: Roughness,
  forgiveness: Forgiveness,
  width: SheetSide,
  height: SheetSide,
  picks: List<u8>,
) {
  var rng = random.new(seed)
  mesh = shapes.tilted(shapes.terrain(5, (_, _) => rng.float() * 10.0.powi(roughness)))
  cuts = picks.map(pick => rules.sides(mesh, Int(pick) % 32)[Int(pick) / 32 % 3])
  _ = checked(
    mesh,
    Sheet { width: F64(width), height: F64(height) },
    cuts,
    tolerance: 2.0.powi(forgiveness),
  )
}

test "the smallest and largest tolerances keep the rules too" {
  mesh = each(shapes.torus(8, 5), shapes.saddle(), shapes.prism(40, 15.0, 20.0))
  _ = checked(mesh, page, [(0, 1)], tolerance: each(-0.0, 5e-324, 1e3, F64.max_value()))
}

test "a mesh with no edges to rank has no pieces" {
  expect checked(Mesh { vertices: [], faces: [] }, page, tolerance: 0.01).pieces.is_empty()
}

test "a flat plate from a file has no folds" {
  plate = saved(turned(shapes.terrain(8, (_, _) => 0.0)), :decimals(3))
  expect counts(checked(plate, page, tolerance: 0.01)) == Counts { pieces: 1, flat_joins: 133 }
}

test "a tube from a file has only its true ridges" {
  pattern = checked(saved(tube(), :decimals(4)), page, tolerance: 0.01)
  expect counts(pattern) == Counts { pieces: 1, folds: 184, flat_joins: 360, seams: 8 }
  expect pattern.pieces[0].folds.all(fold => is_about(fold.bend, :ridge, 15.0.to_radians()))
  expect pattern.pieces[0].seams.all(seam => is_about(seam.bend, :ridge, 15.0.to_radians()))
}
