// The finished pattern, and how it's written out from a layout.

part proofs/pattern

import ./bends { bend_angle }
import ./edges { Edge, Side, are_mates, has_side, is_among, unordered }
import ./fit { Frame }
import ./layout { Layout }
import ./marks { Mark, all_suit }
import ./mesh { Mesh }
import ./plane { Point }
import ./promises {
  are_drawn_apart, halves_on, has_each_edge_once, has_each_face_once, has_matching_seams,
  has_no_overlap, has_paired_seams, has_seams_at_cuts, has_true_faces, has_true_lines,
  is_between_faces, is_frame_of, is_on_face, is_on_rim, is_on_sheet, is_true_face, is_within,
  keeps_cuts, seams_on,
}
import ./room { Owner, Room }
import ./surface { Surface }
import ./tabs { Tab }

// `index` is the face's position in the mesh, and `corners` are in the same order as its vertices.
pub data Face { index: Int, corners: List<Point> }

// One side of the mesh's face `face`, which is on the left going from `start` to `end`. `ends` are
// the mesh's vertices at those two points.
pub data Line { face: Int, ends: (Int, Int), start: Point, end: Point }

// Seen from the front, a ridge's faces fold away from you, and a valley's fold toward you.
pub type Direction = ridge | valley

// `angle` is how far to fold from flat, in radians. It's over 0, and at most pi.
pub data Bend { direction: Direction, angle: F64 }

pub data Fold { line: Line, bend: Bend }

// A cut edge, which is joined to the other one that has its number. `bend` is how their two faces
// then meet, and is none if they lie in one plane. A tab has four corners, counterclockwise from
// the line's start to its end. Cut around it, and fold it along the line by `bend`.
pub data Seam { number: Int, line: Line, bend: Bend?, tab: List<Point>? }

// A piece is seen from the front, with y upward, and reaches from (0, 0) to (width, height).
pub data Piece {
  width: F64,
  height: F64,
  faces: List<Face> = [],
  folds: List<Fold> = [],
  flat_joins: List<Line> = [],  // These are between faces in one plane, and aren't cut or folded.
  seams: List<Seam> = [],
  borders: List<Line> = [],  // These are an open mesh's rim, and are cut but not joined.
}

// The seams are numbered from 1 to `seam_count`.
pub data Pattern { pieces: List<Piece>, seam_count: Int }

pub fn assemble(surface: Surface, layout: Layout, marks: [Mark], edge_tabs: [Tab?]) -> Pattern {
  proved require layout.has_faces(surface), tabs.have_room(edge_tabs, layout, surface)
  proved require all_suit(marks, surface, layout)
  claim result.pieces.size == layout.rooms.size
  claim every i, piece in result.pieces {
    is_drawn_from(piece, layout.rooms[i], layout.rooms[i].frame())
  }

  claim every i, piece in result.pieces { has_no_overlap(piece, layout.rooms[i].tolerance) }
  claim every piece in result.pieces { has_true_faces(piece, surface.mesh) }
  claim every i, piece in result.pieces { is_on_sheet(piece, layout.rooms[i].fit.sheet) }
  claim has_each_face_once(result.pieces, surface.faces.size)
  claim has_paired_seams(result)
  claim has_matching_seams(result.pieces)
  claim has_seams_at_cuts(result.pieces, surface.mesh, surface.cuts)
  claim has_each_edge_once(result.pieces, surface.mesh)
  claim every piece in result.pieces { has_true_lines(piece, surface.mesh, layout.tolerance) }
  claim every piece in result.pieces { keeps_cuts(piece, surface.cuts) }

  plan = Plan { surface, layout, frames: layout.rooms.map(room => room.frame()) }
  var pattern = Pattern { pieces: plan.pieces_with_faces(), seam_count: 0 }
  spec unmarked = pattern.pieces
  for position, edge in surface.edges {
    invariant plan.is_sound(pattern), has_same_faces(pattern.pieces, unmarked)
    invariant every ends: (Int, Int) {
      halves_on(pattern.pieces, ends) == 2 * edges_on(surface.edges[..position], ends)
    }

    mark = marks[position]
    if mark.is_seam() {
      second = edge.second else panic("a seam has two sides")
      add_seam(edit pattern, plan, edge.first, second, mark, edge_tabs[position])
    } else {
      add_unnumbered(edit pattern, plan, edge, mark)
    }
  }

  prove every side: Side {
    if has_side(surface.mesh, side) { edges_on(surface.edges, unordered(side.ends)) == 1 }
  } by {
    is_in_one_edge(surface, side)
  }

  prove every i, piece in pattern.pieces { has_no_overlap(piece, layout.rooms[i].tolerance) } by {
    drawing_has_no_overlap(piece, layout.rooms[i], plan.frames[i])
  }

  proof cuts_are_seams(pattern.pieces, surface.mesh, surface.cuts, layout.tolerance)
  pattern
}

// All that the pattern is drawn from. There's a frame for each piece.
type Plan { surface: read Surface, layout: read Layout, frames: List<Frame> }

fn Plan.pieces_with_faces(self) -> List<Piece> {
  proved require @layout.has_faces(@surface), @frames.size == @layout.rooms.size
  claim every i, piece in result {
    is_drawn_from(piece, @layout.rooms[i], @frames[i]) and has_distinct_faces(piece)
  }

  claim has_each_face_once(result, @surface.faces.size)
  claim every piece in result {
    piece.seams.is_empty()
      and piece.folds.is_empty()
      and piece.flat_joins.is_empty()
      and piece.borders.is_empty()
  }

  claim @has_faces(result, @surface.faces.size)
  claim @has_true_faces(result)
  claim every i, piece in result { is_within(piece, @frames[i].size) }

  var pieces = @frames.map(frame => Piece { width: frame.size.x, height: frame.size.y })
  for index, face in @surface.faces {
    // The faces so far are in their pieces, with their true shapes.
    invariant @has_faces(pieces, index), @has_true_faces(pieces)
    invariant every piece in pieces {
      piece.seams.is_empty() and every each in piece.faces { each.index < index }
    }

    // Each is drawn from its own shape in the room, which is why no two of them overlap.
    invariant every i, piece in pieces {
      is_drawn_from(piece, @layout.rooms[i], @frames[i]) and has_distinct_faces(piece)
    }

    placement = @layout.placements[index]
    frame = @frames[placement.piece]
    corners = face.outline.map(corner => frame.place(placement.motion.move(corner)))
    prove @is_drawn(Face { index, corners })
    prove frame.draws_all(placement.motion.moved(face.outline), corners)
    pieces[placement.piece].faces.push(Face { index, corners })
  }

  pieces
}

fn add_seam(edit pattern: Pattern, plan: Plan, first: Side, second: Side, mark: Mark, tab: Tab?) {
  proved require plan.is_sound(pattern), are_mates(plan.surface.mesh, first, second)
  proved require halves_on(pattern.pieces, unordered(first.ends)) == 0
  proved require if tab is some(each) {
    (each.side == first or each.side == second) and plan.has_room_for(each)
  }

  claim plan.is_sound(pattern), has_same_faces(pattern.pieces, old pattern.pieces)
  claim gained_edge(pattern, old pattern, first)

  proof has_no_seam_on(pattern.pieces, unordered(first.ends))
  pattern.seam_count += 1
  number = pattern.seam_count
  first_tab = if tab?.side == first { tab } else { none }
  second_tab = if first_tab is none { tab } else { none }
  first_bend = if mark is :flat_seam { none } else { plan.bend(first, second) }
  second_bend = if mark is :flat_seam { none } else { plan.bend(second, first) }
  add_half(edit pattern.pieces, plan, number, first, first_bend, first_tab)
  add_half(edit pattern.pieces, plan, number, second, second_bend, second_tab)
}

// Adds the edge of a seam that's on this side.
fn add_half(edit pieces: List<Piece>, plan: Plan, number: Int, side: Side, bend: Bend?, tab: Tab?) {
  proved require plan.has_drawn(pieces), has_side(plan.surface.mesh, side)
  proved require if tab is some(each) { each.side == side and plan.has_room_for(each) }
  claim plan.has_drawn(pieces)

  piece = plan.piece_of(side)
  pieces[piece].seams.push(plan.seam(number, side, bend, tab))
}

// Adds an edge that isn't a seam.
fn add_unnumbered(edit pattern: Pattern, plan: Plan, edge: Edge, mark: Mark) {
  proved require plan.is_sound(pattern), plan.may_stay(edge)
  claim plan.is_sound(pattern), has_same_faces(pattern.pieces, old pattern.pieces)
  claim gained_edge(pattern, old pattern, edge.first)

  edit piece = pattern.pieces[plan.piece_of(edge.first)]
  line = plan.line(edge.first)
  prove is_on_face(line, piece.faces, plan.surface.mesh)
  prove if edge.second is none { is_on_rim(line, plan.surface.mesh) }
  second = edge.second else return piece.borders.push(line)
  mate = plan.line(second)
  reach = max(piece.width, piece.height)
  if not lie_together(line, mate, reach, plan.layout.tolerance) {
    panic("a fold's two faces meet at its line")
  }

  prove is_on_face(mate, piece.faces, plan.surface.mesh)
  prove is_between_faces(line, piece.faces, reach, plan.surface.mesh, plan.layout.tolerance)
  if mark is :flat_join { return piece.flat_joins.push(line) }

  piece.folds.push(Fold { line, bend: plan.bend(edge.first, second) })
}

// Flattening may have stretched either face a little, and rounding grows with the piece's `reach`.
fn lie_together(line: Line, mate: Line, reach: F64, tolerance: F64) -> Bool {
  slack = 2e-6 * (line.end - line.start).length() + 1e-12 * reach + tolerance
  (line.start - mate.end).length() <= slack and (line.end - mate.start).length() <= slack
}

fn Plan.piece_of(self, side: Side) -> Size { @layout.placements[side.face].piece }

fn Plan.seam(self, number: Int, side: Side, bend: Bend?, tab: Tab?) -> Seam {
  claim if result.tab is some(drawn)
      and tab is some(each)
      and each.side == side
      and @has_room_for(each) {
    is_shape_of(
      drawn,
      :tab(unordered(side.ends)),
      @layout.rooms[@piece_of(side)],
      @frames[@piece_of(side)],
    )
  }

  frame = @frames[@piece_of(side)]
  corners = tab.map(each => each.corners.map(corner => frame.place(corner)))
  Seam { number, line: @line(side), bend, tab: corners }
}

fn Plan.line(self, side: Side) -> Line {
  claim result.face == side.face and result.ends == side.ends
  claim every pieces: List<Piece> {
    if has_side(@surface.mesh, side) and @has_faces(pieces, @surface.faces.size) {
      is_on_face(result, pieces[@piece_of(side)].faces, @surface.mesh)
    }
  }

  frame = @frames[@piece_of(side)]
  (start, end) = @layout.side_ends(@surface, side)
  Line { face: side.face, ends: side.ends, start: frame.place(start), end: frame.place(end) }
}

fn Plan.bend(self, side: Side, mate: Side) -> Bend {
  angle = bend_angle(@surface, side, mate)
  Bend { direction: if angle > 0.0 { :ridge } else { :valley }, angle: angle.abs() }
}

// Each face and tab in the piece is the frame's drawing of the shape that got its place in the
// room.
spec fn is_drawn_from(piece: Piece, room: Room, frame: Frame) -> Bool {
  is_frame_of(piece, frame)
    and (every face in piece.faces { is_shape_of(face.corners, :face(face.index), room, frame) })
    and every seam in piece.seams {
      if seam.tab is some(tab) {
        is_shape_of(tab, :tab(unordered(seam.line.ends)), room, frame)
      }
    }
}

spec fn is_shape_of(drawn: [Point], owner: Owner, room: Room, frame: Frame) -> Bool {
  opaque
  any shape in room.shapes {
    shape.owner == owner and frame.draws_all(shape.corners, drawn)
  }
}
