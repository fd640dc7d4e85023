// Tests what a tolerance forgives and what it doesn't, by looking only at the finished pattern.

import random { Rng }
import vectors { vec3 }
import ./patterns { Counts, counts, face_lists, is_about, only_bend, seam_edges }
import ./rules { checked }
import ./test/shapes { saved, turned }
import ./test/sheets { page, square }
import ./unfold { Direction, Mesh, MeshError, Sheet, SizeError }

fn tube() -> Mesh { turned(shapes.open_tube(24, 9)) }

fn pleats() -> Mesh {
  saved(turned(shapes.terrain(8, (x, _) => F64(x % 2) * 5.0)), :decimals(4))
}

// Four triangles around a vertex at the height `peak`. Their rim goes up and down by `wave`.
fn fan(peak: F64, wave: F64) -> Mesh {
  Mesh {
    vertices: [
      vec3(0.0, 0.0, peak),
      vec3(50.0, 0.0, wave),
      vec3(0.0, 50.0, -wave),
      vec3(-50.0, 0.0, wave),
      vec3(0.0, -50.0, -wave),
    ],
    faces: [[0, 1, 2], [0, 2, 3], [0, 3, 4], [0, 4, 1]],
  }
}

// Laid flat, two of its faces cross by about 0.005.
fn shallow_saddle() -> Mesh { fan(0.0, 0.25) }

// Laid flat, it has a slit that opens to about 0.02.
fn shallow_cap() -> Mesh { fan(0.5, 0.0) }

// Face 0 has a dent of 0.001 at vertex 1, which the other two fill.
fn dented_plate() -> Mesh {
  upper = [(0.0, 0.0), (50.0, 0.001), (100.0, 0.0), (100.0, 50.0), (0.0, 50.0)]
  lower = [(0.0, -50.0), (50.0, -50.0), (100.0, -50.0)]
  Mesh {
    vertices: (upper[..] + lower).map(((x, y)) => vec3(x, y, 0.0)),
    faces: [[0, 1, 2, 3, 4], [0, 5, 6, 1], [1, 6, 7, 2]],
  }
}

test "a tube from a file has the same seams as the exact one" {
  pattern = checked(saved(tube(), each(:floats, :decimals(6), :decimals(4))), page, tolerance: 0.01)
  expect pattern.pieces.size == 1 and pattern.seam_count == 8
  expect seam_edges(pattern) == seam_edges(unfold.flatten(tube(), page))
  expect pattern.pieces[0].seams.count(seam => seam.tab is not none) == 8
}

test "with no tolerance, a file's rounding is taken as the true shape" {
  expect unfold.flatten(saved(tube(), :floats), page).seam_count == 65
  coarse = unfold.flatten(saved(tube(), :decimals(4)), page)
  expect coarse.pieces.size == 6 and coarse.seam_count == 158
  expect unfold.flatten(pleats(), page).pieces.size == 6
}

test "pleats from a file are one piece with no seams" {
  pattern = checked(pleats(), page, tolerance: 0.01)
  expect pattern.pieces.size == 1 and pattern.seam_count == 0
}

test "a shallow saddle is one piece only if the tolerance covers its crossing" {
  split =
    each(unfold.flatten(shallow_saddle(), page), checked(shallow_saddle(), page, tolerance: 0.004))
  expect face_lists(split) == [[0, 1, 3], [2]] and split.seam_count == 2
  expect counts(checked(shallow_saddle(), page, tolerance: 0.006)) == Counts { pieces: 1, folds: 4 }
}

test "a shallow cap's slit is a fold only if the tolerance covers it, and it needn't be cut" {
  (tolerance, folds, seams) = each((0.019, 3, 1), (0.021, 4, 0))
  pattern = checked(shallow_cap(), page, tolerance: tolerance)
  expect counts(pattern) == Counts { pieces: 1, folds, seams }

  cut = checked(shallow_cap(), page, [(0, 1)], tolerance: tolerance)
  expect counts(cut) == Counts { pieces: 1, folds: 3, seams: 1 } and seam_edges(cut) == [(0, 1)]
  expect each(pattern, cut).pieces[0].folds.all(fold => fold.bend.direction is :ridge)
}

test "a smaller tolerance leaves a slit its millionth, and doesn't add to it" {
  // The slit opens to 0.08 times the peak squared, and a millionth of its length is 5e-5.
  (slit, seams) = each((4.5e-5, 0), (5.5e-5, 1))
  expect checked(fan((slit / 0.08).sqrt(), 0.0), page, tolerance: each(0.0, 2e-5)).seam_count
    == seams
}

test "a dent that's within the tolerance keeps no neighbor off" {
  expect counts(unfold.flatten(dented_plate(), page))
    == Counts { pieces: 2, flat_joins: 1, seams: 2 }
  expect counts(checked(dented_plate(), page, tolerance: 0.01))
    == Counts { pieces: 1, flat_joins: 3 }
}

test "a tab that's thinner than the tolerance may lie on a face" {
  // The slit has no room at all, and the lowest tab is a quarter of the height that's asked for.
  mesh = shapes.terrain(4, (_, _) => 0.0)
  (tolerance, tabs) = each((0.009, 0), (0.011, 1))
  pattern = checked(mesh, page, [(5, 6)], tab_height: 0.04, tolerance: tolerance)
  expect pattern.pieces[0].seams.count(seam => seam.tab is not none) == tabs
}

test "a seam's two lines agree on whether it's flat, even at just 0.00001 radians" {
  // Each of these bends rounds to under that from one face, and not from the other.
  (y, z) = each((1.4, 0.00010638251043130262), (2.6, 0.00010431190978511703))
  mesh = Mesh {
    vertices: [vec3(0.0, 0.0, 0.0), vec3(10.0, y, 0.0), vec3(0.1, 10.3, 0.0), vec3(0.3, -10.7, z)],
    faces: [[0, 1, 2], [3, 1, 0]],
  }

  pieces = unfold.flatten(mesh, page, [(0, 1)], tolerance: each(0.0, 1e-6)).pieces
  expect (pieces[0].seams[0].bend is none) == (pieces[1].seams[0].bend is none)
}

test "a tolerance gives no more room on the sheet" {
  oversize = Mesh { ..shapes.box(100.005, 100.005, 1.0), faces: [[0, 1, 3, 2]] }
  expect unfold.flatten(oversize, square, tolerance: 0.01) fails SizeError.face_too_large(0)
  expect checked(shapes.strip(5), Sheet { width: 1.0, height: 4.995 }, tolerance: 0.01).pieces.size
    == 2
}

test "a tolerance lets in no face that isn't flat or convex" {
  var warped = shapes.cube(), dented = dented_plate()
  warped.vertices[0].z = 0.1
  dented.vertices[1].y = 0.1
  expect unfold.flatten(warped, page, tolerance: 1.0) fails MeshError.not_flat(0)
  expect unfold.flatten(dented, page, tolerance: 1.0) fails MeshError.not_convex(0)
}

test "a tolerance has to be a length" {
  mesh = each(saved(tube(), :floats), pleats(), shallow_saddle(), shallow_cap(), dented_plate())
  tolerance = each(-0.01, F64.infinity(), F64.nan())
  expect unfold.flatten(mesh, page, tolerance: tolerance) fails SizeError.bad_tolerance
}

type Roughness = Int where -4 <= it <= 1
type Forgiveness = Int where -12 <= it <= 6
type SheetSide = Int where 30 <= it <= 90

test "any terrain keeps the rules, with any tolerance and cuts" (
  seed: u32,
  roughness: Roughness,
  forgiveness: Forgiveness,
  width: SheetSide,
  height: SheetSide,
  picks: List<u8>,
) {
  var rng = random.new(seed)
  mesh = shapes.tilted(shapes.terrain(5, (_, _) => rng.float() * 10.0.powi(roughness)))
  cuts = picks.map(pick => rules.sides(mesh, Int(pick) % 32)[Int(pick) / 32 % 3])
  _ = checked(
    mesh,
    Sheet { width: F64(width), height: F64(height) },
    cuts,
    tolerance: 2.0.powi(forgiveness),
  )
}

test "the smallest and largest tolerances keep the rules too" {
  mesh = each(shapes.torus(8, 5), shapes.saddle(), shapes.prism(40, 15.0, 20.0))
  _ = checked(mesh, page, [(0, 1)], tolerance: each(-0.0, 5e-324, 1e3, F64.max_value()))
}

test "a mesh with no edges to rank has no pieces" {
  expect checked(Mesh { vertices: [], faces: [] }, page, tolerance: 0.01).pieces.is_empty()
}

// Two panels that meet at x = 10. The first reaches back to `left`, and the second rises by `h`.
fn panels(h: F64, left: F64 = 0.0) -> Mesh {
  var mesh = shapes.two_panels(10.0, 10.0)
  for vertex in [0, 3] { mesh.vertices[vertex].x = left }
  for vertex in [4, 5] { mesh.vertices[vertex].z = h }
  mesh
}

const one_flat_join = Counts { pieces: 1, flat_joins: 1 }

test "a bend is a flat join if the tolerance covers it" {
  expect counts(checked(panels(each(0.009, -0.009, 0.01, -0.01)), page, tolerance: 0.01))
    == one_flat_join
}

test "any other bend keeps its direction and its angle" {
  expect is_about(only_bend(checked(panels(0.011), page, tolerance: 0.01)), :valley, 0.0011)
  expect is_about(only_bend(checked(panels(-0.011), page, tolerance: 0.01)), :ridge, 0.0011)
  expect is_about(only_bend(checked(panels(0.009), page)), :valley, 0.0009)
}

test "each face has to be near the other's plane, whichever comes first" {
  var mesh = panels(0.009, left: -40.0)
  if each(false, true) { mesh.faces[1] = [1, 4, 2] }
  if each(false, true) { mesh.faces.reverse() }
  expect is_about(only_bend(checked(mesh, page, tolerance: 0.01)), :valley, 0.0009)
  expect counts(checked(mesh, page, tolerance: 0.05)) == one_flat_join
}

test "a required cut that's flat within the tolerance loses its bend, and nothing else" {
  var expected = checked(panels(0.009), page, [(1, 2)])
  expect counts(expected) == Counts { pieces: 2, seams: 1 }
  expect expected.pieces[0].seams[0].tab is not none
  for edit piece in expected.pieces { piece.seams[0].bend = none }
  expect checked(panels(0.009), page, [(1, 2)], tolerance: 0.01) == expected

  bent = checked(panels(0.011), page, [(1, 2)], tolerance: 0.01)
  expect counts(bent) == Counts { pieces: 2, seams: 1 }
  expect bent.pieces.all(piece => is_about(piece.seams[0].bend, :valley, 0.0011))
}

test "a twisted seam is flat within the tolerance too" {
  (h, flat_lines) = each((0.009, 2), (0.011, 0))
  (mesh, cuts) = shapes.with_faces_reversed(panels(h), [1])
  expect checked(mesh, page, cuts, tolerance: 0.01).pieces
      .count(piece => piece.seams[0].bend is none)
    == flat_lines
}

test "a bend of under 0.00001 radians is flat, however small the tolerance" {
  expect counts(checked(panels(0.00005), page, tolerance: 0.00001)) == one_flat_join
}

test "a flat plate from a file has no folds" {
  plate = saved(turned(shapes.terrain(8, (_, _) => 0.0)), :decimals(3))
  expect counts(checked(plate, page, tolerance: 0.01)) == Counts { pieces: 1, flat_joins: 133 }
}

test "a tube from a file has only its true ridges" {
  pattern = checked(saved(tube(), :decimals(4)), page, tolerance: 0.01)
  expect counts(pattern) == Counts { pieces: 1, folds: 184, flat_joins: 360, seams: 8 }
  expect pattern.pieces[0].folds.all(fold => is_about(fold.bend, :ridge, 15.0.to_radians()))
  expect pattern.pieces[0].seams.all(seam => is_about(seam.bend, :ridge, 15.0.to_radians()))
}

test "a panel that's folded back onto its neighbor keeps its bend" {
  (h, direction) =
    each((0.0, Direction.ridge), (0.009, Direction.valley), (-0.009, Direction.ridge))
  var mesh = panels(h)
  for vertex in [4, 5] { mesh.vertices[vertex].x = 0.0 }
  expect is_about(only_bend(checked(mesh, page, tolerance: 0.01)), direction, 3.141)
  expect checked(mesh, page, [(1, 2)], tolerance: 0.01) == checked(mesh, page, [(1, 2)])
  (twisted, cuts) = shapes.with_faces_reversed(mesh, [1])
  expect checked(twisted, page, cuts, tolerance: 0.01) == checked(twisted, page, cuts)
}

test "an exactly flat Z fold is two ridges, and one that's slightly open has a valley" {
  (h, at_ten, degrees) = each((0.0, Direction.ridge, 180.0), (0.001, Direction.valley, 179.99))
  pattern = checked(shapes.band([(0.0, 0.0), (10.0, 0.0), (5.0, h), (20.0, h)]), page)
  expect counts(pattern) == Counts { pieces: 1, folds: 2 }
  folds = pattern.pieces[0].folds
  expect folds.map(fold => (fold.line.ends, fold.bend.direction))
    == [((2, 3), at_ten), ((4, 5), Direction.ridge)]
  expect folds.all(fold => fold.bend.angle.to_degrees().round_to(2) == degrees)
}

test "a tolerance can forgive a right angle, and no more" {
  (x, folds) = each((10.0, 0), (9.999, 1))
  var mesh = panels(10.0)
  for vertex in [4, 5] { mesh.vertices[vertex].x = x }
  expect counts(checked(each(mesh, turned(mesh), shapes.tilted(mesh)), page, tolerance: 11.0)).folds
    == folds
}

test "a warped face's plane goes through the average of its corners" {
  // The first panel's corners are 0.002 above and below z = 0 by turns.
  (h, folds) = each((0.0099, 0), (-0.0099, 0), (0.0101, 1), (-0.0101, 1))
  var mesh = panels(h, left: 5.0)
  for vertex, z in [0.002, -0.002, 0.002, -0.002] { mesh.vertices[vertex].z = z }
  start = each(0..4)
  mesh.faces[0] = List.filled_by(4, i => (start + i) % 4)
  shift = each(0.0, 1e9)
  mesh.vertices = turned(mesh).vertices.map(vertex => vertex + vec3(shift, shift, shift))
  expect counts(unfold.flatten(mesh, page, tolerance: 0.01)).folds == folds
}

test "every corner counts, even among hundreds" {
  // A triangle rises by 1 in 10,000 from one side of a disc, whose far corner is about 60 from it.
  var mesh = shapes.prism(601, 30.0, 0.0)
  (a, b) = (mesh.vertices[0], mesh.vertices[1])
  middle = (a + b) / 2.0
  mesh.vertices[601] = vec3(2.0 * middle.x, 2.0 * middle.y, 1e-4 * middle.length())
  furthest = (30.0 + middle.length()) * 1e-4

  // That corner is at the start, the middle or the end of a run, or after the last full one.
  at = each(0, 64, 127, 128, 300, 511, 512, 600)
  mesh.faces = [List.filled_by(601, i => (i + 901 - at) % 601), [1, 0, 601]]
  (share, folds) = each((1.0 - 1e-6, 1), (1.0 + 1e-6, 0))
  expect counts(unfold.flatten(turned(mesh), page, tolerance: share * furthest)).folds == folds
}

test "one corner that's off a long, straight row can keep a bend" {
  // The first panel gets 300 more corners along x = 0, which are 0.0099 from the other's plane.
  var mesh = panels(0.0099)
  for i in reverse 1..301 {
    mesh.faces[0].push(mesh.vertices.size)
    mesh.vertices.push(vec3(0.0, F64(i) * 10.0 / 301.0, 0.0))
  }

  for edit vertex in mesh.vertices { vertex.y *= 20.0 }
  (z, folds) = each((0.0, 0), (0.00005, 0), (-0.0002, 0), (0.0002, 1))
  mesh.vertices[mesh.faces[0][each(60, 127, 128, 200, 255, 280)]].z = z
  expect counts(unfold.flatten(turned(mesh), page, tolerance: 0.01)).folds == folds
}

test "the far end of a long row of corners can keep a bend" {
  // The row runs away from the triangle's plane, and ends 0.0127 from it.
  row = List.filled_by(255, k => vec3(-F64(k) / 2.0, 10.0, 0.0))
  mesh = Mesh {
    vertices: [vec3(0.0, 0.0, 0.0)] + row + [vec3(10.0, 5.0, 0.001)],
    faces: [List.filled_by(256, i => i), [1, 0, 256]],
  }

  expect is_about(only_bend(checked(mesh, page, tolerance: 0.01)), :valley, 0.0001)
  expect counts(checked(mesh, page, tolerance: 0.013)) == one_flat_join
}

test "a tube keeps its folds, however narrow its faces are" {
  (sides, tolerance, folds) = each((300, 0.01, 299), (360, 0.01, 359), (360, 0.005, 359))
  can = shapes.prism(sides, 25.0, 40.0)
  mesh = each(shapes.open_tube(sides, 2), Mesh { ..can, faces: can.faces[2..] })
  expect counts(unfold.flatten(mesh, page, tolerance: tolerance)).folds == folds
}

test "a bracket's rounded corner keeps all of its bend" {
  (degrees, steps) = each((90.0, 24), (10.0, 8))
  folds = checked(shapes.bracket(degrees, steps), page, tolerance: 0.01).pieces[0].folds
  expect folds.size == steps + 1 and folds.all(fold => fold.bend.direction is :valley)
  expect folds.sum(fold => fold.bend.angle).to_degrees().is_near(degrees, 1e-9)
}

test "a slight bend between narrow faces is kept if long ones lie beyond them" {
  mesh = shapes.band([(-100.0, 0.0), (-1.0, 0.0), (0.0, 0.0), (1.0, 0.009), (100.0, 0.9)])
  folds = checked(mesh, page, tolerance: 0.01).pieces[0].folds
  expect folds.size == 1 and is_about(folds[0].bend, :valley, 0.009)
}

// Two long faces with two narrow ones between them, where it bends by about `slope`.
fn kinked_band(slope: F64) -> Mesh {
  shapes.band([(-100.0, 0.0), (-1.0, 0.0), (0.0, 0.0), (1.0, slope), (100.0, 100.0 * slope)])
}

test "a piece passes its trial at 5.5 tolerances off, and not at 6.5" {
  expect counts(checked(kinked_band(0.0011), page, tolerance: 0.01))
    == Counts { pieces: 1, flat_joins: 3 }
  strayed = checked(kinked_band(0.0013), page, tolerance: 0.01)
  expect counts(strayed) == Counts { pieces: 1, folds: 1, flat_joins: 2 }
  expect is_about(strayed.pieces[0].folds[0].bend, :valley, 0.0013)
}

test "a piece gets its bends back if only the route across flat joins first strays" {
  mesh = shapes.terrain(8, (x, y) => F64(8 * x * x - 5 * y * y + x * y) / 1000.0)
  expect counts(checked(mesh, page, tolerance: 0.01))
    == Counts { pieces: 1, folds: 119, flat_joins: 14 }
}

test "a piece gets its bends back if only the route across the fewest edges strays" {
  mesh = shapes.terrain(8, (x, y) => F64(10 * x * x + 5 * y * y - x * y) / 1000.0)
  expect counts(checked(mesh, page, tolerance: 0.01))
    == Counts { pieces: 1, folds: 119, flat_joins: 14 }
}

test "a seam doesn't get its bend back with its piece" {
  can = shapes.prism(360, 25.0, 40.0)
  pattern = checked(Mesh { ..can, faces: can.faces[2..] }, page, tolerance: 0.01)
  expect counts(pattern) == Counts { pieces: 1, folds: 359, seams: 1 }
  expect pattern.pieces[0].folds.all(fold => is_about(fold.bend, :ridge, 1.0.to_radians()))
  expect pattern.pieces[0].seams.map(seam => seam.bend is none) == [true, true]
}

test "a face is accepted though its own warp is over ten tolerances" {
  corners = [(0.0, 0.0, 0.07), (100.0, 0.0, -0.07), (100.0, 100.0, 0.07), (0.0, 100.0, -0.07)]
  mesh = Mesh { vertices: corners.map(((x, y, z)) => vec3(x, y, z)), faces: [[0, 1, 2, 3]] }
  pattern = unfold.flatten(mesh, page, tolerance: 0.001)
  expect counts(pattern) == Counts { pieces: 1 } and pattern.pieces[0].borders.size == 4
}

test "a finely divided plate from a file has no folds" {
  coarse = shapes.terrain(101, (_, _) => 0.0)
  plate = Mesh { ..coarse, vertices: coarse.vertices.map(vertex => vertex / 10.0) }
  pattern = unfold.flatten(saved(turned(plate), :decimals(3)), page, tolerance: 0.01)
  expect counts(pattern) == Counts { pieces: 1, flat_joins: 29_800 }
}

test "a bracket from a file has folds in its corner, and none within its arms" {
  mesh = saved(turned(shapes.triangulated(shapes.bracket(90.0, 24, 5))), :decimals(3))
  [piece] = checked(mesh, page, tolerance: 0.01).pieces else panic("expected one piece")

  // The corner has the vertices from 10 to 59, and each pair of them is a line across it.
  expect piece.folds.all(fold => 10 <= fold.line.ends.0 < 60 and 10 <= fold.line.ends.1 < 60)
  across = piece.folds.filter(fold => fold.line.ends.0 / 2 == fold.line.ends.1 / 2)
  expect across.size == 25 and across.all(fold => fold.bend.direction is :valley)
}

test "a piece that strays keeps all but the gentlest bends that it can spare" {
  // The band is about 204 across, so it can spare 0.00098 radians.
  (second, folds) = each((0.0005, 1), (0.0006, 2))
  var path: List<(F64, F64)> = [(-100.0, 0.0), (-2.0, 0.0)], slope = 0.0, z = 0.0
  for i, bend in [0.0, second, 0.009, 0.0004] {
    slope += bend
    z += slope
    path.push((F64(i - 1), z))
  }

  path.push((100.0, z + 98.0 * slope))
  pattern = checked(shapes.band(path), page, tolerance: 0.01)
  expect counts(pattern).folds == folds
  expect pattern.pieces[0].folds.all(fold => fold.bend.angle > 0.00045)
}

test "a piece that's within the tolerance keeps its marks, though its first face is tilted" {
  mesh = shapes.band([(0.0, 0.009), (0.1, 0.0), (0.2, 0.0), (200.0, 0.0)])
  expect counts(checked(turned(mesh), page, tolerance: 0.01)) == Counts { pieces: 1, flat_joins: 2 }
}

test "only the piece that strays gets its bends back" {
  // The cut leaves the first arm with the corner's first two faces.
  pattern = checked(shapes.bracket(90.0, 24), page, [(6, 7)], tolerance: 0.01)
  expect pattern.pieces.map(piece => piece.folds.size) == [1, 22]
}

test "what bends of under 0.00001 radians cost brings back no other bend" {
  // Those leave the band about 0.005 off, and its last face rises by another 0.0001 radians.
  var path = List.filled_by(101, i => (F64(i), 4.5e-6 * F64(i * i)))
  path[100].1 += 1e-4
  expect counts(checked(shapes.band(path), page, tolerance: 2e-4)).folds == 0
}

// Returns a number between two powers of ten, which is as likely to be near one as the other.
fn magnitude(edit rng: Rng, least: F64, most: F64) -> F64 {
  10.0.pow(least + (most - least) * rng.float())
}

test "any band of arcs and arms folds to its shape" (seed: u32, is_from_file: Bool) {
  var rng = random.new(seed), path: List<(F64, F64)> = [(0.0, 0.0)], heading = 0.0
  for _ in 0..=rng.below(5) {
    (steps, length) = (1 + rng.below(16), magnitude(edit rng, -0.5, 1.7))
    bend = magnitude(edit rng, -5.5, -1.0) * F64(rng.below(3) - 1)
    for _ in 0..steps {
      (x, z) = path[path.size - 1]
      heading += bend
      path.push((x + heading.cos() * length / F64(steps), z + heading.sin() * length / F64(steps)))
    }
  }

  exact = turned(shapes.band(path))
  mesh = if is_from_file { saved(shapes.triangulated(exact), :decimals(4)) } else { exact }
  _ = checked(mesh, page, tolerance: magnitude(edit rng, -3.0, -1.0))
}

test "any gentle bowl, saddle or trough folds to its shape" (seed: u32) {
  var rng = random.new(seed)
  (along, across) = (magnitude(edit rng, -4.0, -1.0), F64(rng.below(3) - 1) * rng.float())
  exact = shapes.terrain(12, (x, y) => along * (F64(x * x) + across * F64(y * y)))
  (mesh, tolerance) = (saved(turned(exact), :decimals(5)), along * magnitude(edit rng, 0.0, 1.0))
  for piece in unfold.flatten(mesh, page, tolerance: tolerance).pieces {
    expect rules.folds_up(mesh, piece, tolerance)
  }
}
