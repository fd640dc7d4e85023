// Reads a finished pattern for the tests, with none of the package's code.

import ./unfold { Bend, Direction, Face, Line, Pattern, Piece, Point, Seam }

pub data Counts { pieces: Int, folds: Int = 0, flat_joins: Int = 0, seams: Int = 0 }

pub const one_flat_join = Counts { pieces: 1, flat_joins: 1 }

pub fn counts(pattern: Pattern) -> Counts {
  Counts {
    pieces: pattern.pieces.size,
    folds: pattern.pieces.sum(piece => piece.folds.size),
    flat_joins: pattern.pieces.sum(piece => piece.flat_joins.size),
    seams: pattern.seam_count,
  }
}

pub fn face_lists(pattern: Pattern) -> List<List<Int>> {
  pattern.pieces.map(piece => piece.faces.map(face => face.index))
}

// Lists each seam's edge once, with its lower vertex first.
pub fn seam_edges(pattern: Pattern) -> List<(Int, Int)> {
  ends = pattern.pieces.flat_map(piece => piece.seams.map(seam => seam.line.ends))
  ends.filter(((a, b)) => a < b).sorted()
}

pub fn only_piece(take pattern: Pattern) -> Piece {
  expect pattern.pieces.size == 1
  pattern.pieces[0]
}

pub fn only_bend(pattern: Pattern) -> Bend {
  expect counts(pattern) == Counts { pieces: 1, folds: 1 }
  pattern.pieces[0].folds[0].bend
}

pub fn is_about(bend: Bend?, direction: Direction, angle: F64) -> Bool {
  bend is some(given) and given.direction == direction and given.angle.is_near(angle, 1e-3 * angle)
}

pub fn attached_lines(piece: Piece) -> List<Line> {
  piece.folds.map(fold => fold.line) + piece.flat_joins
}

// Returns the corners of a face, where it lies in its piece.
pub fn corners_of(pattern: Pattern, index: Int) -> List<Point> {
  pattern.pieces.flat_map(piece => piece.faces.filter(face => face.index == index))[0].corners
}

// Returns the corners of a piece's faces, and then those of its tabs.
pub fn polygons_of(faces: [Face], seams: [Seam]) -> List<List<Point>> {
  faces.map(face => face.corners) + seams.filter_map(seam => seam.tab)
}
