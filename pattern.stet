// The finished pattern, and how it's written out from a layout.

import ./fit { Frame }
import ./layout { Layout }
import ./plane { Point }
import ./surface { Edge, Side, Surface }
import ./tabs { Tab }

// `index` is the face's position in the mesh, and `corners` are in the same order as its vertices.
pub data Face { index: Int, corners: List<Point> }

// One side of the mesh's face `face`, which is on the left going from `start` to `end`. `ends` are
// the mesh's vertices at those two points.
pub data Line { face: Int, ends: (Int, Int), start: Point, end: Point }

// Seen from the front, a ridge's faces fold away from you, and a valley's fold toward you.
pub type Direction = ridge | valley

// `angle` is how far to fold from flat, in radians. It's over 0, and at most pi.
pub data Bend { direction: Direction, angle: F64 }

pub data Fold { line: Line, bend: Bend }

// A cut edge, which is joined to the other one that has its number. `bend` is how their two faces
// then meet, and is none if they lie in one plane. A tab has four corners, counterclockwise from
// the line's start to its end. Cut around it, and fold it along the line by `bend`.
pub data Seam { number: Int, line: Line, bend: Bend?, tab: List<Point>? }

// A piece is seen from the front, with y upward, and reaches from (0, 0) to (width, height).
pub data Piece {
  width: F64,
  height: F64,
  faces: List<Face> = [],
  folds: List<Fold> = [],
  flat_joins: List<Line> = [],  // These are between faces in one plane, and aren't cut or folded.
  seams: List<Seam> = [],
  borders: List<Line> = [],  // These are an open mesh's rim, and are cut but not joined.
}

// The seams are numbered from 1 to `seam_count`.
pub data Pattern { pieces: List<Piece>, seam_count: Int }

pub fn assemble(surface: Surface, layout: Layout, edge_tabs: [Tab?]) -> Pattern {
  claim has_each_face_once(result.pieces, surface.faces.size)
  claim has_paired_seams(result)
  claim every piece in result.pieces {
    every ends: (Int, Int) {
      if is_uncut(piece, ends) { may_stay(surface, ends) }
    }
  }

  plan = Plan { surface, layout, frames: layout.rooms.map(room => room.frame()) }
  var pattern = Pattern { pieces: plan.pieces_with_faces(), seam_count: 0 }
  for position, edge in surface.edges {
    if edge.second is some(second) and not layout.is_attached(surface, position) {
      add_seam(edit pattern, plan, edge.first, second, edge_tabs[position])
    } else {
      add_unnumbered(edit pattern.pieces[plan.piece_of(edge.first)], plan, edge)
    }
  }

  pattern
}

// All that the pattern is drawn from. There's a frame for each piece.
type Plan { surface: read Surface, layout: read Layout, frames: List<Frame> }

fn Plan.pieces_with_faces(self) -> List<Piece> {
  claim has_each_face_once(result, @surface.faces.size)
  claim every piece in result {
    piece.seams.is_empty() and piece.folds.is_empty() and piece.flat_joins.is_empty()
  }

  var pieces = @frames.map(frame => Piece { width: frame.size.x, height: frame.size.y })
  for index, face in @surface.faces {
    placement = @layout.placements[index]
    frame = @frames[placement.piece]
    corners = face.outline.map(corner => frame.place(placement.motion.move(corner)))
    pieces[placement.piece].faces.push(Face { index, corners })
  }

  pieces
}

fn add_seam(edit pattern: Pattern, plan: Plan, first: Side, second: Side, tab: Tab?) {
  pattern.seam_count += 1
  number = pattern.seam_count
  first_tab = if tab?.side == first { tab } else { none }
  second_tab = if first_tab is none { tab } else { none }
  pattern.pieces[plan.piece_of(first)].seams.push(plan.seam(number, first, second, first_tab))
  pattern.pieces[plan.piece_of(second)].seams.push(plan.seam(number, second, first, second_tab))
}

// Adds an edge that isn't a seam.
fn add_unnumbered(edit piece: Piece, plan: Plan, edge: Edge) {
  line = plan.line(edge.first)
  second = edge.second else return piece.borders.push(line)
  bend = plan.bend(edge.first, second) else return piece.flat_joins.push(line)
  piece.folds.push(Fold { line, bend })
}

fn Plan.piece_of(self, side: Side) -> Size { @layout.placements[side.face].piece }

fn Plan.seam(self, number: Int, side: Side, mate: Side, tab: Tab?) -> Seam {
  frame = @frames[@piece_of(side)]
  corners = tab.map(each => each.corners.map(corner => frame.place(corner)))
  Seam { number, line: @line(side), bend: @bend(side, mate), tab: corners }
}

fn Plan.line(self, side: Side) -> Line {
  frame = @frames[@piece_of(side)]
  (start, end) = @layout.side_ends(@surface, side)
  Line { face: side.face, ends: side.ends, start: frame.place(start), end: frame.place(end) }
}

fn Plan.bend(self, side: Side, mate: Side) -> Bend? {
  angle = @surface.bend(side, mate)
  if angle == 0.0 { return none }
  Bend { direction: if angle > 0.0 { :ridge } else { :valley }, angle: angle.abs() }
}

// The claims are written in these terms.

pub spec fn has_each_face_once(pieces: [Piece], face_count: Int) -> Bool {
  every index: Int {
    times_placed(pieces, index) == if 0 <= index < face_count { 1 } else { 0 }
  }
}

spec fn times_placed(pieces: [Piece], index: Int) -> Int {
  pieces.sum(piece => piece.faces.count(face => face.index == index))
}

pub spec fn has_paired_seams(pattern: Pattern) -> Bool {
  pattern.seam_count >= 0 and every number: Int {
    edges_numbered(pattern.pieces, number)
        == (if 1 <= number <= pattern.seam_count { 2 } else { 0 })
      and tabs_numbered(pattern.pieces, number)
        <= (if 1 <= number <= pattern.seam_count { 1 } else { 0 })
  }
}

spec fn edges_numbered(pieces: [Piece], number: Int) -> Int {
  pieces.sum(piece => piece.seams.count(seam => seam.number == number))
}

spec fn tabs_numbered(pieces: [Piece], number: Int) -> Int {
  pieces.sum(piece => piece.seams.count(seam => seam.number == number and seam.tab is not none))
}

pub spec fn keeps_cuts(piece: Piece, cuts: [(Int, Int)]) -> Bool {
  every (a, b) in cuts { not is_uncut(piece, (a, b)) and not is_uncut(piece, (b, a)) }
}

spec fn is_uncut(piece: Piece, ends: (Int, Int)) -> Bool {
  piece.folds.any(fold => fold.line.ends == ends) or piece.flat_joins.any(line => line.ends == ends)
}

spec fn may_stay(checked: Surface, ends: (Int, Int)) -> Bool {
  checked.edges.any(edge => edge.first.ends == ends and not edge.must_cut)
}
