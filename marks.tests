// Tests what each edge becomes, by looking only at the finished pattern.

import vectors { vec3 }
import ./patterns { Counts, counts, is_about, only_piece, seam_edges }
import ./rules { checked }
import ./test/shapes { bent_panels, cube, fan, shallow_cap }
import ./test/sheets { page, vast }
import ./unfold { Mesh }

test "a required cut is a seam, even where it would have been a fold" {
  for fold in only_piece(checked(cube(), vast)).folds {
    (a, b) = fold.line.ends
    piece = only_piece(checked(cube(), vast, cuts: [each((a, b), (b, a))]))
    expect piece.seams.any(seam => seam.line.ends == (a, b))
  }
}

test "a flat region has no folds and no slits, apart from required cuts" {
  mesh = shapes.tilted(shapes.terrain(4, (_, _) => 0.0))
  piece = only_piece(checked(mesh, vast))
  expect piece.folds.is_empty() and piece.seams.is_empty()
  expect piece.flat_joins.size == 21 and piece.borders.size == 12
  expect only_piece(checked(mesh, vast, cuts: [(5, 6), (0, 1)])).seams.size == 2
}

test "a shallow cap's slit is a fold only if the tolerance covers it, and it needn't be cut" {
  (tolerance, folds, seams) = each((0.019, 3, 1), (0.021, 4, 0))
  pattern = checked(shallow_cap(), page, tolerance: tolerance)
  expect counts(pattern) == Counts { pieces: 1, folds, seams }

  cut = checked(shallow_cap(), page, [(0, 1)], tolerance: tolerance)
  expect counts(cut) == Counts { pieces: 1, folds: 3, seams: 1 } and seam_edges(cut) == [(0, 1)]
  expect each(pattern, cut).pieces[0].folds.all(fold => fold.bend.direction is :ridge)
}

test "a smaller tolerance leaves a slit its millionth, and doesn't add to it" {
  // The slit opens to 0.08 times the peak squared, and a millionth of its length is 5e-5.
  (slit, seams) = each((4.5e-5, 0), (5.5e-5, 1))
  expect checked(fan((slit / 0.08).sqrt(), 0.0), page, tolerance: each(0.0, 2e-5)).seam_count
    == seams
}

test "a seam's two lines agree on whether it's flat, even at just 0.00001 radians" {
  // Each of these bends rounds to under that from one face, and not from the other.
  (y, z) = each((1.4, 0.00010638251043130262), (2.6, 0.00010431190978511703))
  mesh = Mesh {
    vertices: [vec3(0.0, 0.0, 0.0), vec3(10.0, y, 0.0), vec3(0.1, 10.3, 0.0), vec3(0.3, -10.7, z)],
    faces: [[0, 1, 2], [3, 1, 0]],
  }

  pieces = unfold.flatten(mesh, page, [(0, 1)], tolerance: each(0.0, 1e-6)).pieces
  expect (pieces[0].seams[0].bend is none) == (pieces[1].seams[0].bend is none)
}

test "a required cut that's flat within the tolerance loses its bend, and nothing else" {
  var expected = checked(bent_panels(0.009), page, [(1, 2)])
  expect counts(expected) == Counts { pieces: 2, seams: 1 }
  expect expected.pieces[0].seams[0].tab is not none
  for edit piece in expected.pieces { piece.seams[0].bend = none }
  expect checked(bent_panels(0.009), page, [(1, 2)], tolerance: 0.01) == expected

  bent = checked(bent_panels(0.011), page, [(1, 2)], tolerance: 0.01)
  expect counts(bent) == Counts { pieces: 2, seams: 1 }
  expect bent.pieces.all(piece => is_about(piece.seams[0].bend, :valley, 0.0011))
}

test "a seam doesn't get its bend back with its piece" {
  can = shapes.prism(360, 25.0, 40.0)
  pattern = checked(Mesh { ..can, faces: can.faces[2..] }, page, tolerance: 0.01)
  expect counts(pattern) == Counts { pieces: 1, folds: 359, seams: 1 }
  expect pattern.pieces[0].folds.all(fold => is_about(fold.bend, :ridge, 1.0.to_radians()))
  expect pattern.pieces[0].seams.map(seam => seam.bend is none) == [true, true]
}
