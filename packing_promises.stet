// Defines what `pack` claims of its sheets. None of this runs, and it calls none of packing's code.

import vectors { vec2 }
import ./fit { Sheet }
import ./packing { PackedSheet }
import ./pattern { Face, Line, Piece, Seam }
import ./placed { PlacedPiece }
import ./plane { Point }
import ./promises

pub spec fn has_each_piece_once(sheets: [PackedSheet], piece_count: Int) -> Bool {
  every index: Int {
    sheets.sum(sheet => sheet.pieces.count(piece => piece.index == index))
      == if 0 <= index < piece_count { 1 } else { 0 }
  }
}

// It's the piece that its index names, only turned and shifted, and it's wholly on the sheet.
pub spec fn is_well_placed(moved: PlacedPiece, pieces: [Piece], sheet: Sheet) -> Bool {
  0 <= moved.index < pieces.size
    and is_moved_from(moved, pieces[moved.index])
    and stays_on_sheet(moved, pieces[moved.index], sheet)
}

// Every point has moved in the same way, and nothing else has changed.
pub spec fn is_moved_from(moved: PlacedPiece, piece: Piece) -> Bool {
  opaque
  moved.faces.size == piece.faces.size
    and moved.folds.size == piece.folds.size
    and moved.flat_joins.size == piece.flat_joins.size
    and moved.seams.size == piece.seams.size
    and moved.borders.size == piece.borders.size
    and (every i, face in moved.faces {
      face.index == piece.faces[i].index
        and are_images(face.corners, piece.faces[i].corners, moved, piece)
    })
    and (every i, fold in moved.folds {
      identical(fold.bend, piece.folds[i].bend)
        and is_line_image(fold.line, piece.folds[i].line, moved, piece)
    })
    and (every i, line in moved.flat_joins {
      is_line_image(line, piece.flat_joins[i], moved, piece)
    })
    and (every i, seam in moved.seams { is_seam_image(seam, piece.seams[i], moved, piece) })
    and every i, line in moved.borders { is_line_image(line, piece.borders[i], moved, piece) }
}

spec fn is_seam_image(after: Seam, before: Seam, moved: PlacedPiece, piece: Piece) -> Bool {
  after.number == before.number
    and identical(after.bend, before.bend)
    and is_line_image(after.line, before.line, moved, piece)
    and if before.tab is some(tab) {
      after.tab is some(moved_tab) and are_images(moved_tab, tab, moved, piece)
    } else {
      after.tab is none
    }
}

spec fn is_line_image(after: Line, before: Line, moved: PlacedPiece, piece: Piece) -> Bool {
  after.face == before.face
    and after.ends == before.ends
    and identical(after.start, image(before.start, moved, piece))
    and identical(after.end, image(before.end, moved, piece))
}

spec fn are_images(after: [Point], before: [Point], moved: PlacedPiece, piece: Piece) -> Bool {
  after.size == before.size
    and every i, point in after { identical(point, image(before[i], moved, piece)) }
}

pub spec fn image(point: Point, moved: PlacedPiece, piece: Piece) -> Point {
  (to_right, to_top) = (piece.width - point.x, piece.height - point.y)
  turned = match moved.turns {
    0 => point
    1 => vec2(to_top, point.x)
    2 => vec2(to_right, to_top)
    3 => vec2(point.y, to_right)
  }

  turned + moved.position
}

// Each corner is on the sheet, provided that it was within its piece, as `flatten` claims.
pub spec fn stays_on_sheet(moved: PlacedPiece, piece: Piece, sheet: Sheet) -> Bool {
  opaque
  if promises.is_within(piece, vec2(piece.width, piece.height)) {
    (every face in moved.faces { are_on_sheet(face.corners, sheet) })
      and every seam in moved.seams {
        if seam.tab is some(tab) { are_on_sheet(tab, sheet) }
      }
  }
}

spec fn are_on_sheet(points: [Point], sheet: Sheet) -> Bool {
  every point in points { is_on_sheet(point, sheet) }
}

pub spec fn is_on_sheet(point: Point, sheet: Sheet) -> Bool {
  opaque
  point.x >= 0.0
    and point.y >= 0.0
    and point.x - sheet.width <= rounding(sheet)
    and point.y - sheet.height <= rounding(sheet)
}

// Each face and tab is `least` away from those of every piece that was placed before its own.
pub spec fn keep_their_distance(pieces: [PlacedPiece], least: F64) -> Bool {
  every i, later in pieces {
    every j, earlier in pieces {
      if j < i { keeps_away(later, earlier, least) }
    }
  }
}

pub spec fn keeps_away(piece: PlacedPiece, other: PlacedPiece, least: F64) -> Bool {
  opaque
  every a: List<Point> {
    every b: List<Point> {
      if has_shape(piece.faces, piece.seams, a) and has_shape(other.faces, other.seams, b) {
        are_spaced(a, b, least)
      }
    }
  }
}

pub spec fn has_shape(faces: [Face], seams: [Seam], corners: [Point]) -> Bool {
  opaque
  (any face in faces { identical(face.corners, corners) })
    or any seam in seams { seam.tab is some(tab) and identical(tab, corners) }
}

// In some direction, all of one shape is at least `least` beyond all of the other. The four along
// the sheet's edges are written out, since floats round them differently.
pub spec fn are_spaced(a: [Point], b: [Point], least: F64) -> Bool {
  opaque
  (every p in a {
    every q in b { p.x + least <= q.x }
  })
    or (every p in a {
      every q in b { p.y + least <= q.y }
    })
    or (every p in a {
      every q in b { q.x <= p.x - least }
    })
    or (every p in a {
      every q in b { q.y <= p.y - least }
    })
    or any direction: Point { are_spaced_along(direction, a, b, least) }
}

pub spec fn are_spaced_along(direction: Point, a: [Point], b: [Point], least: F64) -> Bool {
  opaque
  (direction.length_squared() - 1.0).abs() <= 1e-14 and every p in a {
    every q in b { direction.dot(p) + least <= direction.dot(q) }
  }
}

pub spec fn rounding(sheet: Sheet) -> F64 { 1e-9 * min(sheet.width, sheet.height) }
