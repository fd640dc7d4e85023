// Tests what a tolerance forgives and what it doesn't, by looking only at the finished pattern.

import vectors { vec3 }
import ./rules
import ./shapes
import ./unfold { Mesh, Pattern, Sheet, SizeError }

const a4 = Sheet { width: 190.0, height: 277.0 }

// Unfolds a mesh, and checks every rule on the result.
fn checked(mesh: Mesh, tolerance: F64, cuts: [(Int, Int)] = [], sheet: Sheet = a4) -> Pattern {
  pattern = unfold.flatten(mesh, sheet, cuts, tolerance: tolerance)
  rules.expect_all(mesh, sheet, cuts, pattern, tolerance)
  pattern
}

data Counts { pieces: Int, folds: Int = 0, flat_joins: Int = 0, seams: Int = 0 }

fn counts(pattern: Pattern) -> Counts {
  Counts {
    pieces: pattern.pieces.size,
    folds: pattern.pieces.sum(piece => piece.folds.size),
    flat_joins: pattern.pieces.sum(piece => piece.flat_joins.size),
    seams: pattern.seam_count,
  }
}

fn face_lists(pattern: Pattern) -> List<List<Int>> {
  pattern.pieces.map(piece => piece.faces.map(face => face.index))
}

// Four triangles around a vertex at the height `peak`. Their rim goes up and down by `wave`.
fn fan(peak: F64, wave: F64) -> Mesh {
  Mesh {
    vertices: [
      vec3(0.0, 0.0, peak),
      vec3(50.0, 0.0, wave),
      vec3(0.0, 50.0, -wave),
      vec3(-50.0, 0.0, wave),
      vec3(0.0, -50.0, -wave),
    ],
    faces: [[0, 1, 2], [0, 2, 3], [0, 3, 4], [0, 4, 1]],
  }
}

// Laid flat, two of its faces cross by about 0.005.
fn shallow_saddle() -> Mesh { fan(0.0, 0.25) }

// Face 0 has a dent of 0.001 at vertex 1, which the other two fill.
fn dented_plate() -> Mesh {
  upper = [(0.0, 0.0), (50.0, 0.001), (100.0, 0.0), (100.0, 50.0), (0.0, 50.0)]
  lower = [(0.0, -50.0), (50.0, -50.0), (100.0, -50.0)]
  Mesh {
    vertices: (upper[..] + lower).map(((x, y)) => vec3(x, y, 0.0)),
    faces: [[0, 1, 2, 3, 4], [0, 5, 6, 1], [1, 6, 7, 2]],
  }
}

test "a shallow saddle is one piece only if the tolerance covers its crossing" {
  split = each(unfold.flatten(shallow_saddle(), a4), checked(shallow_saddle(), 0.004))
  expect face_lists(split) == [[0, 1, 3], [2]] and split.seam_count == 2
  expect checked(shallow_saddle(), 0.006).pieces.size == 1
}

test "a dent that's within the tolerance keeps no neighbor off" {
  expect counts(unfold.flatten(dented_plate(), a4)) == Counts { pieces: 2, flat_joins: 1, seams: 2 }
  expect counts(checked(dented_plate(), 0.01)) == Counts { pieces: 1, flat_joins: 3 }
}

test "a tab that's thinner than the tolerance may lie on a face" {
  // The slit has no room at all, and the lowest tab is a quarter of the height that's asked for.
  mesh = shapes.terrain(4, (_, _) => 0.0)
  (tolerance, tabs) = each((0.009, 0), (0.011, 1))
  pattern = unfold.flatten(mesh, a4, [(5, 6)], tab_height: 0.04, tolerance: tolerance)
  rules.expect_all(mesh, a4, [(5, 6)], pattern, tolerance)
  expect pattern.pieces[0].seams.count(seam => seam.tab is not none) == tabs
}

test "a tolerance gives no more room on the sheet" {
  sheet = Sheet { width: 100.0, height: 100.0 }
  square = Mesh { ..shapes.box(100.005, 100.005, 1.0), faces: [[0, 1, 3, 2]] }
  expect unfold.flatten(square, sheet, tolerance: 0.01) fails SizeError.face_too_large(0)
  expect checked(shapes.strip(5), 0.01, sheet: Sheet { width: 1.0, height: 4.995 }).pieces.size == 2
}

test "a tolerance has to be a length" {
  mesh = each(shallow_saddle(), dented_plate())
  tolerance = each(-0.01, F64.infinity(), F64.nan())
  expect unfold.flatten(mesh, a4, tolerance: tolerance) fails SizeError.bad_tolerance
}
