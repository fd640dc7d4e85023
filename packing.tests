import vectors { vec2 }
import ./measure
import ./patterns { polygons_of }
import ./rules
import ./test/shapes
import ./test/sheets { page, square }
import ./unfold { Mesh, Pattern }

fn rectangles(sizes: [(F64, F64)], sheet: Sheet = square) -> Pattern {
  unfold.flatten(shapes.rectangles(sizes), sheet)
}

// Returns a line for each sheet, such as "2 at 0 0, 1 turned 1 at 63 0".
fn packed(flat: Pattern, gap: F64 = 0.0, sheet: Sheet = square) -> List<Text> {
  unfold.pack(flat, sheet, gap).map(each => each.pieces.map(describe).join(", "))
}

fn describe(piece: PlacedPiece) -> Text {
  turned = if piece.turns == 0 { "" } else { " turned {piece.turns}" }
  "{piece.index}{turned} at {piece.position.x} {piece.position.y}"
}

test "four squares fill a sheet, and the fifth starts another" {
  expect packed(rectangles(List.filled(5, (50.0, 50.0))))
    == ["0 at 0 0, 1 at 50 0, 2 at 0 50, 3 at 50 50", "4 at 0 0"]
}

test "the tolerance that a mesh was unfolded with forgives nothing of the gap" {
  mesh = shapes.rectangles(List.filled(5, (50.0, 50.0)))
  expect packed(unfold.flatten(mesh, square, tolerance: each(0.0, 2.0)), 1.0).size == 5
}

fn three_sizes() -> Pattern { rectangles([(20.0, 20.0), (100.0, 30.0), (60.0, 70.0)]) }

test "the largest piece goes first, and a lower position beats fewer turns" {
  expect packed(three_sizes(), 2.5) == ["2 at 0 0, 1 turned 1 at 63 0, 0 at 0 73"]
  face = unfold.pack(three_sizes(), square, 2.5)[0].pieces[1].faces[0]
  expect face.index == 1
  expect face.corners == [vec2(93.0, 0.0), vec2(93.0, 100.0), vec2(63.0, 100.0), vec2(63.0, 0.0)]
}

test "the sheet needn't be the one that the mesh was unfolded for" {
  expect packed(three_sizes(), sheet: Sheet { width: 200.0, height: 100.0 })
    == ["2 at 0 0, 1 at 60 0, 0 at 160 0"]
}

test "the gap is the straight distance between true shapes" {
  mesh = shapes.flat_parts(List.filled_by(2, _ => [(0.0, 0.0), (90.0, 0.0), (0.0, 90.0)]))
  flat = unfold.flatten(mesh, square)
  expect packed(flat) == ["0 at 0 0, 1 turned 2 at 0 0"]
  expect packed(flat, 2.0) == ["0 at 0 0, 1 turned 2 at 3 0"]
  expect packed(flat, 14.0) == ["0 at 0 0, 1 turned 2 at 10 10"]
  expect packed(flat, 15.0) == ["0 at 0 0", "1 at 0 0"]
}

test "a piece may lie in another's hole" {
  flat = unfold.flatten(shapes.with_frame(shapes.rectangles([(50.0, 50.0)]), 100.0, 20.0), square)
  expect packed(flat, 5.0) == ["1 at 0 0, 0 at 25 25"]
  expect packed(flat, 5.5) == ["1 at 0 0", "0 at 0 0"]
}

test "a tab keeps the gap too" {
  mesh = shapes.two_panels(45.0, 100.0)
  flat = unfold.flatten(mesh, square, [(1, 2)], 6.0)
  expect flat.pieces[0].seams[0].tab is not none
  expect packed(flat, 2.0) == ["0 at 0 0, 1 at 53 0"]
  expect packed(flat, 5.0) == ["0 at 0 0", "1 at 0 0"]
  expect packed(unfold.flatten(mesh, square, [(1, 2)], 0.0), 5.0) == ["0 at 0 0, 1 at 50 0"]
}

test "a later piece goes back to the first sheet that has room" {
  expect packed(rectangles([(100.0, 80.0), (100.0, 70.0), (100.0, 25.0), (100.0, 5.0)]))
    == ["0 at 0 0, 3 at 0 80", "1 at 0 0, 2 at 0 70"]
}

test "areas that agree to nine digits keep the pattern's order" {
  expect packed(rectangles([(60.0, 60.0), (60.0, 60.0 + 3e-8)])) == ["0 at 0 0", "1 at 0 0"]
  expect packed(rectangles([(60.0, 60.0), (60.0, 60.0 + 3e-7)])) == ["1 at 0 0", "0 at 0 0"]
}

test "a piece may miss the gap or cross another by a billionth of the sheet, and no more" {
  gap = each(0.0, 2.0)
  (excess, x) = each((0.9e-7, 50), (1.1e-7, 51))
  sheet = Sheet { width: 100.0, height: each(100.0, 300.0) }
  flat = rectangles([(50.0 - gap + excess, sheet.height), (40.0, sheet.height)], sheet)
  expect packed(flat, gap, sheet) == ["0 at 0 0, 1 at {x} 0"]
}

test "a piece may pass the sheet's edge by a billionth of its shorter side, and no more" {
  (long, large) = (Sheet { width: 300.0, height: 100.0 }, Sheet { width: 400.0, height: 400.0 })
  expect packed(rectangles([(300.0 + 0.9e-7, 100.0 + 0.9e-7)], large), sheet: long) == ["0 at 0 0"]
  size = each((300.0 + 1.1e-7, 100.0), (300.0, 100.0 + 1.1e-7))
  expect packed(rectangles([size], large), sheet: long) fails SizeError.piece_too_large(0)
}

test "the first piece in the pattern that fits at no turn is refused" {
  (width, piece) = each((50.0, 2), (25.0, 1))
  expect packed(three_sizes(), sheet: Sheet {
    width,
    height: 200.0,
  }) fails SizeError.piece_too_large(index) and index == piece
}

test "a bad gap is refused before a piece is" {
  sheet = Sheet { width: each(50.0, 25.0), height: 200.0 }
  expect packed(three_sizes(), each(-1.0, F64.infinity(), F64.nan()), sheet) fails SizeError.bad_gap
}

test "a bad sheet is refused before the gap is" {
  size = each(0.0, -1.0, F64.infinity(), F64.nan())
  sheet = each(Sheet { ..square, width: size }, Sheet { ..square, height: size })
  expect packed(three_sizes(), each(0.0, -1.0, F64.nan()), sheet) fails SizeError.bad_sheet
}

test "a pattern with no pieces gives no sheets" { expect packed(rectangles([])).is_empty() }

test "long strips are packed end to end, on a roll of any length" {
  length = each(1e7, 1e30, F64.max_value())
  flat = rectangles(List.filled(3, (2e6, 25.0)), Sheet { width: 1e7, height: 25.0 })
  expect packed(flat, 1.0, Sheet { width: length, height: 25.0 })
    == ["0 at 0 0, 1 at 2000001 0, 2 at 4000002 0"]
  expect packed(flat, 0.0, Sheet { width: 25.0, height: length })
    == ["0 turned 1 at 0 0, 1 turned 1 at 0 2000000, 2 turned 1 at 0 4000000"]
}

test "a gap may be of any size" {
  expect packed(three_sizes(), each(150.0, 1e200, F64.max_value())).size == 3

  gap = each(1e6, 1e30, 1e200)
  [roll] = unfold.pack(three_sizes(), Sheet { width: each(100.0, 2.0 * gap), height: 1e300 }, gap)
    else panic("expected one sheet")
  for i, piece in roll.pieces {
    expect roll.pieces[..i].all(
      other => ((piece.position - other.position) / gap).length() >= 0.999
    )
  }
}

test "the unit of length makes no difference" {
  unit = each(1e-45, 1e-3, 0.7, 1e45)
  sheet = Sheet { width: 100.0 * unit, height: 100.0 * unit }
  flat = rectangles(List.filled(5, (50.0 * unit, 50.0 * unit)), sheet)
  expect unfold.pack(flat, sheet).map(each => each.pieces.size) == [4, 1]
  expect unfold.pack(flat, sheet, each(1e-6 * unit, 1e300)).size == 5
}

test "a ring's 15 pieces take 5 sheets, and still make the ring" {
  (mesh, sheet) = (shapes.torus(24, 12, 90.0, 35.0), page)
  flat = unfold.flatten(mesh, sheet)
  sheets = unfold.pack(flat, sheet, 2.0)
  expect flat.pieces.size == 15 and sheets.size == 5

  var pieces = List<Piece>()
  for each in sheets {
    var taken = List<List<Point>>()
    for PlacedPiece { faces, folds, flat_joins, seams, borders, .. } in each.pieces {
      polygons = polygons_of(faces, seams)
      expect polygons.all(a => taken.all(b => measure.distance(a, b) >= 2.0 - 190e-9))
      taken.append(polygons)
      pieces.push(Piece { width: 190.0, height: 277.0, faces, folds, flat_joins, seams, borders })
    }
  }

  rules.expect_all(mesh, sheet, [], Pattern { ..flat, pieces })
}

test "faces with straight corners fit exactly, however rounding has bent them" {
  outline: List<(F64, F64)> = [
    (0.0, 0.0),
    (20.0, 0.0),
    (50.0, 0.0),
    (50.0, 13.0),
    (50.0, 50.0),
    (7.0, 50.0),
    (0.0, 50.0),
    (0.0, 41.0),
  ]
  first = each(0..8)
  mesh = shapes.flat_parts(List.filled_by(4, _ => outline[first..] + outline[..first]))
  expect packed(unfold.flatten(shapes.tilted(mesh), square))
    == ["0 at 0 0, 1 at 50 0, 2 at 0 50, 3 at 50 50"]
}

test "two slivers don't cross, even between lanes" {
  // The longer one lies corner to corner, and the other would cross it at one quarter turn.
  flat = rectangles([(141.0, 1e-4), (140.9, 1e-4)])
  expect packed(flat) == ["0 at 0 0", "1 at 0 0"]
}

test "tabs don't count toward a piece's area" {
  flat = unfold.flatten(shapes.two_panels(45.0, 100.0), square, [(1, 2)], 6.0)
  tab_last = Pattern { ..flat, pieces: flat.pieces.reversed() }
  expect packed(tab_last) == ["0 at 0 0, 1 at 45 0"]
}
