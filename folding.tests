// Tests that whole pieces fold to their shapes, by looking only at the finished pattern.

import random { Rng }
import vectors { vec3 }
import ./patterns { Counts, counts, is_about }
import ./rules { checked }
import ./test/shapes { saved, turned }
import ./test/sheets { page }
import ./unfold { Mesh }

test "a tube keeps its folds, however narrow its faces are" {
  (sides, tolerance, folds) = each((300, 0.01, 299), (360, 0.01, 359), (360, 0.005, 359))
  can = shapes.prism(sides, 25.0, 40.0)
  mesh = each(shapes.open_tube(sides, 2), Mesh { ..can, faces: can.faces[2..] })
  expect counts(unfold.flatten(mesh, page, tolerance: tolerance)).folds == folds
}

test "a bracket's rounded corner keeps all of its bend" {
  (degrees, steps) = each((90.0, 24), (10.0, 8))
  folds = checked(shapes.bracket(degrees, steps), page, tolerance: 0.01).pieces[0].folds
  expect folds.size == steps + 1 and folds.all(fold => fold.bend.direction is :valley)
  expect folds.sum(fold => fold.bend.angle).to_degrees().is_near(degrees, 1e-9)
}

test "a slight bend between narrow faces is kept if long ones lie beyond them" {
  mesh = shapes.band([(-100.0, 0.0), (-1.0, 0.0), (0.0, 0.0), (1.0, 0.009), (100.0, 0.9)])
  folds = checked(mesh, page, tolerance: 0.01).pieces[0].folds
  expect folds.size == 1 and is_about(folds[0].bend, :valley, 0.009)
}

// Two long faces with two narrow ones between them, where it bends by about `slope`.
fn kinked_band(slope: F64) -> Mesh {
  shapes.band([(-100.0, 0.0), (-1.0, 0.0), (0.0, 0.0), (1.0, slope), (100.0, 100.0 * slope)])
}

test "a piece passes its trial at 5.5 tolerances off, and not at 6.5" {
  expect counts(checked(kinked_band(0.0011), page, tolerance: 0.01))
    == Counts { pieces: 1, flat_joins: 3 }
  strayed = checked(kinked_band(0.0013), page, tolerance: 0.01)
  expect counts(strayed) == Counts { pieces: 1, folds: 1, flat_joins: 2 }
  expect is_about(strayed.pieces[0].folds[0].bend, :valley, 0.0013)
}

test "a piece gets its bends back if only the route across flat joins first strays" {
  mesh = shapes.terrain(8, (x, y) => F64(8 * x * x - 5 * y * y + x * y) / 1000.0)
  expect counts(checked(mesh, page, tolerance: 0.01))
    == Counts { pieces: 1, folds: 119, flat_joins: 14 }
}

test "a piece gets its bends back if only the route across the fewest edges strays" {
  mesh = shapes.terrain(8, (x, y) => F64(10 * x * x + 5 * y * y - x * y) / 1000.0)
  expect counts(checked(mesh, page, tolerance: 0.01))
    == Counts { pieces: 1, folds: 119, flat_joins: 14 }
}

test "a face is accepted though its own warp is over ten tolerances" {
  corners = [(0.0, 0.0, 0.07), (100.0, 0.0, -0.07), (100.0, 100.0, 0.07), (0.0, 100.0, -0.07)]
  mesh = Mesh { vertices: corners.map(((x, y, z)) => vec3(x, y, z)), faces: [[0, 1, 2, 3]] }
  pattern = unfold.flatten(mesh, page, tolerance: 0.001)
  expect counts(pattern) == Counts { pieces: 1 } and pattern.pieces[0].borders.size == 4
}

test "a finely divided plate from a file has no folds" {
  coarse = shapes.terrain(101, (_, _) => 0.0)
  plate = Mesh { ..coarse, vertices: coarse.vertices.map(vertex => vertex / 10.0) }
  pattern = unfold.flatten(saved(turned(plate), :decimals(3)), page, tolerance: 0.01)
  expect counts(pattern) == Counts { pieces: 1, flat_joins: 29_800 }
}

test "a bracket from a file has folds in its corner, and none within its arms" {
  mesh = saved(turned(shapes.triangulated(shapes.bracket(90.0, 24, 5))), :decimals(3))
  [piece] = checked(mesh, page, tolerance: 0.01).pieces else panic("expected one piece")

  // The corner has the vertices from 10 to 59, and each pair of them is a line across it.
  expect piece.folds.all(fold => 10 <= fold.line.ends.0 < 60 and 10 <= fold.line.ends.1 < 60)
  across = piece.folds.filter(fold => fold.line.ends.0 / 2 == fold.line.ends.1 / 2)
  expect across.size == 25 and across.all(fold => fold.bend.direction is :valley)
}

test "a piece that strays keeps all but the gentlest bends that it can spare" {
  // The band is about 204 across, so it can spare 0.00098 radians.
  (second, folds) = each((0.0005, 1), (0.0006, 2))
  var path: List<(F64, F64)> = [(-100.0, 0.0), (-2.0, 0.0)], slope = 0.0, z = 0.0
  for i, bend in [0.0, second, 0.009, 0.0004] {
    slope += bend
    z += slope
    path.push((F64(i - 1), z))
  }

  path.push((100.0, z + 98.0 * slope))
  pattern = checked(shapes.band(path), page, tolerance: 0.01)
  expect counts(pattern).folds == folds
  expect pattern.pieces[0].folds.all(fold => fold.bend.angle > 0.00045)
}

test "a piece that's within the tolerance keeps its marks, though its first face is tilted" {
  mesh = shapes.band([(0.0, 0.009), (0.1, 0.0), (0.2, 0.0), (200.0, 0.0)])
  expect counts(checked(turned(mesh), page, tolerance: 0.01)) == Counts { pieces: 1, flat_joins: 2 }
}

test "only the piece that strays gets its bends back" {
  // The cut leaves the first arm with the corner's first two faces.
  pattern = checked(shapes.bracket(90.0, 24), page, [(6, 7)], tolerance: 0.01)
  expect pattern.pieces.map(piece => piece.folds.size) == [1, 22]
}

test "what bends of under 0.00001 radians cost brings back no other bend" {
  // Those leave the band about 0.005 off, and its last face rises by another 0.0001 radians.
  var path = List.filled_by(101, i => (F64(i), 4.5e-6 * F64(i * i)))
  path[100].1 += 1e-4
  expect counts(checked(shapes.band(path), page, tolerance: 2e-4)).folds == 0
}

// Returns a number between two powers of ten, which is as likely to be near one as the other.
fn magnitude(edit rng: Rng, least: F64, most: F64) -> F64 {
  10.0.pow(least + (most - least) * rng.float())
}

test "any band of arcs and arms folds to its shape" (seed: u32, is_from_file: Bool) {
  var rng = random.new(seed), path: List<(F64, F64)> = [(0.0, 0.0)], heading = 0.0
  for _ in 0..=rng.below(5) {
    (steps, length) = (1 + rng.below(16), magnitude(edit rng, -0.5, 1.7))
    bend = magnitude(edit rng, -5.5, -1.0) * F64(rng.below(3) - 1)
    for _ in 0..steps {
      (x, z) = path[path.size - 1]
      heading += bend
      path.push((x + heading.cos() * length / F64(steps), z + heading.sin() * length / F64(steps)))
    }
  }

  exact = turned(shapes.band(path))
  mesh = if is_from_file { saved(shapes.triangulated(exact), :decimals(4)) } else { exact }
  _ = checked(mesh, page, tolerance: magnitude(edit rng, -3.0, -1.0))
}

test "any gentle bowl, saddle or trough folds to its shape" (seed: u32) {
  var rng = random.new(seed)
  (along, across) = (magnitude(edit rng, -4.0, -1.0), F64(rng.below(3) - 1) * rng.float())
  exact = shapes.terrain(12, (x, y) => along * (F64(x * x) + across * F64(y * y)))
  (mesh, tolerance) = (saved(turned(exact), :decimals(5)), along * magnitude(edit rng, 0.0, 1.0))
  for piece in unfold.flatten(mesh, page, tolerance: tolerance).pieces {
    expect rules.folds_up(mesh, piece, tolerance)
  }
}
