import ./rules
import ./test/shapes
import ./unfold { Pattern, Sheet }

test "a piece turns counterclockwise, and its rectangle starts at its position" {
  corners: List<Point> = [vec2(0.0, 0.0), vec2(4.0, 0.0), vec2(0.0, 3.0)]
  piece = Piece { width: 4.0, height: 3.0, faces: [Face { index: 0, corners }] }
  (turns, expected) = each(
    (0, [vec2(10.0, 20.0), vec2(14.0, 20.0), vec2(10.0, 23.0)]),
    (1, [vec2(13.0, 20.0), vec2(13.0, 24.0), vec2(10.0, 20.0)]),
    (2, [vec2(14.0, 23.0), vec2(10.0, 23.0), vec2(14.0, 20.0)]),
    (3, [vec2(10.0, 24.0), vec2(10.0, 20.0), vec2(13.0, 24.0)]),
  )

  expect PlacedPiece.of(piece, 0, turns, vec2(10.0, 20.0)).faces[0].corners == expected
}

test "moved pieces still keep every rule of a pattern" {
  mesh = each(shapes.open_tube(6, 3), shapes.saddle())
  turns = each(0..4)
  sheet = Sheet { width: 500.0, height: 500.0 }
  flat = unfold.flatten(mesh, sheet)
  pieces = flat.pieces.map(piece => {
    PlacedPiece { faces, folds, flat_joins, seams, borders, .. } =
      PlacedPiece.of(piece, 0, turns, vec2(7.0, 31.0))
    Piece { width: 500.0, height: 500.0, faces, folds, flat_joins, seams, borders }
  })

  rules.expect_all(mesh, sheet, [], Pattern { ..flat, pieces })
}
