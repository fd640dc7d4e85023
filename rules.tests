// Checks a pattern against the rules in NOTES.md, slowly and with none of the package's code.

import ./measure
import ./unfold { Mesh, Pattern, Piece, Point, Sheet }

pub fn expect_all(mesh: Mesh, sheet: Sheet, pattern: Pattern) {
  placed = pattern.pieces.flat_map(piece => piece.faces.map(face => face.index))
  expect placed.sorted() == List.filled_by(mesh.faces.size, i => i)
  for piece in pattern.pieces {
    expect_true_shapes(mesh, piece)
    expect_no_overlap(piece)
    expect_on_sheet(piece, sheet)
  }
}

fn expect_true_shapes(mesh: Mesh, piece: Piece) {
  for face in piece.faces {
    vertices = mesh.faces[face.index].map(vertex => mesh.vertices[vertex])
    expect face.corners.size == vertices.size and measure.area(face.corners) > 0.0
    for i, corner in face.corners {
      for j in 0..i {
        length = (vertices[i] - vertices[j]).length()
        expect (corner - face.corners[j]).length().is_near(length, 1e-9 * length)
      }
    }
  }
}

fn polygons(piece: Piece) -> List<List<Point>> { piece.faces.map(face => face.corners) }

fn expect_no_overlap(piece: Piece) {
  all = polygons(piece)
  for i, a in all {
    for b in all[..i] {
      expect measure.shared_area(a, b) <= 1e-6 * min(measure.area(a), measure.area(b))
    }
  }
}

fn expect_on_sheet(piece: Piece, sheet: Sheet) {
  expect not piece.faces.is_empty() and piece.width <= sheet.width and piece.height <= sheet.height
  for polygon in polygons(piece) {
    expect polygon.all(point => 0.0 <= point.x <= piece.width and 0.0 <= point.y <= piece.height)
  }
}
