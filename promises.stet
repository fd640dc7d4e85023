// Defines what `flatten` claims of a pattern. None of this runs.

import ./edges { Side, are_mates, has_side, is_among, unordered }
import ./faces { has_true_sides }
import ./fit { Frame, Sheet }
import ./mesh { Mesh, next_corner }
import ./pattern { Face, Line, Pattern, Piece, Seam }
import ./plane { Motion, Point, are_apart }

pub spec fn has_each_face_once(pieces: [Piece], face_count: Int) -> Bool {
  every index: Int {
    times_placed(pieces, index) == if 0 <= index < face_count { 1 } else { 0 }
  }
}

spec fn times_placed(pieces: [Piece], index: Int) -> Int {
  pieces.sum(piece => piece.faces.count(face => face.index == index))
}

pub spec fn has_paired_seams(pattern: Pattern) -> Bool {
  pattern.seam_count >= 0 and every number: Int {
    edges_numbered(pattern.pieces, number)
        == (if 1 <= number <= pattern.seam_count { 2 } else { 0 })
      and tabs_numbered(pattern.pieces, number)
        <= (if 1 <= number <= pattern.seam_count { 1 } else { 0 })
  }
}

spec fn edges_numbered(pieces: [Piece], number: Int) -> Int {
  pieces.sum(piece => piece.seams.count(seam => seam.number == number))
}

spec fn tabs_numbered(pieces: [Piece], number: Int) -> Int {
  pieces.sum(piece => piece.seams.count(seam => seam.number == number and seam.tab is not none))
}

// Two seams have the same number just when they're the same edge of the mesh. They're then on
// different faces, don't both have a tab, and agree on whether the edge is flat.
pub spec fn has_matching_seams(pieces: [Piece]) -> Bool {
  every p, piece in pieces {
    every q, other in pieces {
      every i, a in piece.seams {
        every j, b in other.seams { (p == q and i == j) or are_compatible(a, b) }
      }
    }
  }
}

spec fn are_compatible(a: Seam, b: Seam) -> Bool {
  if unordered(a.line.ends) == unordered(b.line.ends) {
    a.number == b.number
      and a.line.face != b.line.face
      and (a.tab is none or b.tab is none)
      and (a.bend is none) == (b.bend is none)
  } else {
    a.number != b.number
  }
}

// A required cut that's between two faces is a seam, with both of its edges.
pub spec fn has_seams_at_cuts(pieces: [Piece], mesh: Mesh, cuts: [(Int, Int)]) -> Bool {
  every a: Side {
    every b: Side {
      if are_mates(mesh, a, b) and is_among(a.ends, cuts) {
        seams_on(pieces, unordered(a.ends)) == 2
      }
    }
  }
}

pub spec fn seams_on(pieces: [Piece], edge: (Int, Int)) -> Int {
  pieces.sum(piece => piece.seams.count(seam => unordered(seam.line.ends) == edge))
}

// No required cut is a fold or a flat join.
pub spec fn keeps_cuts(piece: Piece, cuts: [(Int, Int)]) -> Bool {
  every (a, b) in cuts { not is_uncut(piece, (a, b)) and not is_uncut(piece, (b, a)) }
}

spec fn is_uncut(piece: Piece, ends: (Int, Int)) -> Bool {
  piece.folds.any(fold => fold.line.ends == ends) or piece.flat_joins.any(line => line.ends == ends)
}

// Each edge of the mesh is one fold, flat join or border, or else it's the two edges of a seam.
pub spec fn has_each_edge_once(pieces: [Piece], mesh: Mesh) -> Bool {
  every side: Side {
    if has_side(mesh, side) { halves_on(pieces, unordered(side.ends)) == 2 }
  }
}

// Counts the lines on an edge in halves, since a seam takes two lines.
pub spec fn halves_on(pieces: [Piece], edge: (Int, Int)) -> Int {
  pieces.sum(piece => {
    2 * piece.folds.count(fold => unordered(fold.line.ends) == edge)
      + 2 * piece.flat_joins.count(line => unordered(line.ends) == edge)
      + 2 * piece.borders.count(line => unordered(line.ends) == edge)
      + piece.seams.count(seam => unordered(seam.line.ends) == edge)
  })
}

// Each line is on a face in this piece. A fold or a flat join has its other face there too, and a
// border has no other face anywhere.
pub spec fn has_true_lines(piece: Piece, mesh: Mesh, tolerance: F64) -> Bool {
  reach = max(piece.width, piece.height)
  (every fold in piece.folds {
    is_between_faces(fold.line, piece.faces, reach, mesh, tolerance)
  })
    and (every line in piece.flat_joins {
      is_between_faces(line, piece.faces, reach, mesh, tolerance)
    })
    and (every seam in piece.seams { is_on_face(seam.line, piece.faces, mesh) })
    and every line in piece.borders {
      is_on_face(line, piece.faces, mesh) and is_on_rim(line, mesh)
    }
}

// The line is a side of its face in the mesh, and runs between those two corners in the piece.
pub spec fn is_on_face(line: Line, faces: [Face], mesh: Mesh) -> Bool {
  opaque
  any side: Side {
    has_side(mesh, side)
      and side.face == line.face
      and side.ends == line.ends
      and any face in faces {
        face.index == side.face
          and face.corners.size == mesh.faces[side.face].size
          and identical(line.start, face.corners[side.corner])
          and identical(line.end, face.corners[next_corner(side.corner, face.corners.size)])
      }
  }
}

// Another face has the same edge the other way around, and lies along the line. The gap at each end
// is at most `tolerance`, plus two millionths of the line's length, plus 1e-12 of `reach`, which is
// the piece's size.
pub spec fn is_between_faces(
  line: Line,
  faces: [Face],
  reach: F64,
  mesh: Mesh,
  tolerance: F64,
) -> Bool {
  opaque
  slack = 2e-6 * (line.end - line.start).length() + 1e-12 * reach + tolerance
  is_on_face(line, faces, mesh) and any mate: Line {
    is_on_face(mate, faces, mesh)
      and mate.face != line.face
      and mate.ends == (line.ends.1, line.ends.0)
      and (line.start - mate.end).length() <= slack
      and (line.end - mate.start).length() <= slack
  }
}

pub spec fn is_on_rim(line: Line, mesh: Mesh) -> Bool {
  opaque
  every side: Side {
    if has_side(mesh, side) and unordered(side.ends) == unordered(line.ends) {
      side.face == line.face
    }
  }
}

// The piece is no larger than the sheet, and has each corner of each face and tab within it.
pub spec fn is_on_sheet(piece: Piece, sheet: Sheet) -> Bool {
  piece.width <= sheet.width
    and piece.height <= sheet.height
    and is_within(piece, Point { x: piece.width, y: piece.height })
}

pub spec fn is_within(piece: Piece, size: Point) -> Bool {
  identical(piece.width, size.x)
    and identical(piece.height, size.y)
    and (every face in piece.faces { are_within(face.corners, size) })
    and every seam in piece.seams {
      if seam.tab is some(tab) { are_within(tab, size) }
    }
}

spec fn are_within(points: [Point], size: Point) -> Bool {
  every point in points { 0.0 <= point.x <= size.x and 0.0 <= point.y <= size.y }
}

// One frame, which turns and shifts the whole piece, draws every two of its faces and tabs from
// shapes that pass the test for overlap.
pub spec fn has_no_overlap(piece: Piece, tolerance: F64) -> Bool {
  any frame: Frame {
    is_frame_of(piece, frame) and keeps_apart(piece, frame, tolerance)
  }
}

pub spec fn is_frame_of(piece: Piece, frame: Frame) -> Bool {
  identical(piece.width, frame.size.x) and identical(piece.height, frame.size.y)
}

pub spec fn keeps_apart(piece: Piece, frame: Frame, tolerance: F64) -> Bool {
  (every i, a in piece.faces {
    every j, b in piece.faces {
      i == j or are_drawn_apart(a.corners, b.corners, frame, tolerance)
    }
  })
    and (every face in piece.faces {
      every seam in piece.seams {
        if seam.tab is some(tab) { are_drawn_apart(face.corners, tab, frame, tolerance) }
      }
    })
    and every i, a in piece.seams {
      every j, b in piece.seams {
        if i != j and a.tab is some(first) and b.tab is some(second) {
          are_drawn_apart(first, second, frame, tolerance)
        }
      }
    }
}

pub spec fn are_drawn_apart(a: [Point], b: [Point], frame: Frame, tolerance: F64) -> Bool {
  opaque
  any first: List<Point> {
    any second: List<Point> {
      frame.draws_all(first, a)
        and frame.draws_all(second, b)
        and are_apart(first, second, tolerance)
    }
  }
}

// Each face is drawn from an outline with the mesh's lengths, which is only turned and shifted.
pub spec fn has_true_faces(piece: Piece, mesh: Mesh) -> Bool {
  any frame: Frame {
    is_frame_of(piece, frame) and every face in piece.faces { is_true_face(face, frame, mesh) }
  }
}

pub spec fn is_true_face(face: Face, frame: Frame, mesh: Mesh) -> Bool {
  opaque
  any outline: List<Point> {
    has_true_sides(outline, mesh, face.index)
      and any motion: Motion { frame.draws_all(motion.moved(outline), face.corners) }
  }
}
