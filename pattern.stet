// The finished pattern, and how it's written out from a layout.

import ./fit { Frame }
import ./layout { Layout }
import ./plane { Point }
import ./surface { Side, Surface }
import ./tabs { Tab }

// `index` is the face's position in the mesh, and `corners` are in the same order as its vertices.
pub data Face { index: Int, corners: List<Point> }

// One side of the mesh's face `face`, which is on the left going from `start` to `end`. `ends` are
// the mesh's vertices at those two points.
pub data Line { face: Int, ends: (Int, Int), start: Point, end: Point }

// Seen from the front, a ridge's faces fold away from you, and a valley's fold toward you.
pub type Direction = ridge | valley

// `angle` is how far to fold from flat, in radians. It's over 0, and at most pi.
pub data Bend { direction: Direction, angle: F64 }

pub data Fold { line: Line, bend: Bend }

// A cut edge, which is joined to the other one that has its number. `bend` is how their two faces
// then meet, and is none if they lie in one plane. A tab has four corners, counterclockwise from
// the line's start to its end. Cut around it, and fold it along the line by `bend`.
pub data Seam { number: Int, line: Line, bend: Bend?, tab: List<Point>? }

// A piece is seen from the front, with y upward, and reaches from (0, 0) to (width, height).
pub data Piece {
  width: F64,
  height: F64,
  faces: List<Face> = [],
  folds: List<Fold> = [],
  flat_joins: List<Line> = [],  // These are between faces in one plane, and aren't cut or folded.
  seams: List<Seam> = [],
  borders: List<Line> = [],  // These are an open mesh's rim, and are cut but not joined.
}

// The seams are numbered from 1 to `seam_count`.
pub data Pattern { pieces: List<Piece>, seam_count: Int }

pub fn assemble(surface: Surface, layout: Layout, edge_tabs: [Tab?]) -> Pattern {
  frames = layout.rooms.map(room => room.frame())
  var pieces = frames.map(frame => Piece { width: frame.size.x, height: frame.size.y })
  for index, face in surface.faces {
    placement = layout.placements[index]
    frame = frames[placement.piece]
    corners = face.outline.map(corner => frame.place(placement.motion.move(corner)))
    pieces[placement.piece].faces.push(Face { index, corners })
  }

  var seam_count = 0
  for position, edge in surface.edges {
    piece = layout.placements[edge.first.face].piece
    line = line_along(edge.first, surface, layout, frames)
    second = edge.second else {
      pieces[piece].borders.push(line)
      continue
    }

    if not layout.is_attached(surface, position) {
      seam_count += 1
      for (side, mate) in [(edge.first, second), (second, edge.first)] {
        owner = layout.placements[side.face].piece
        pieces[owner].seams.push(Seam {
          number: seam_count,
          line: line_along(side, surface, layout, frames),
          bend: bend_of(surface.bend(side, mate)),
          tab: tab_on(side, edge_tabs[position], frames[owner]),
        })
      }
    } else if bend_of(surface.bend(edge.first, second)) is some(bend) {
      pieces[piece].folds.push(Fold { line, bend })
    } else {
      pieces[piece].flat_joins.push(line)
    }
  }

  Pattern { pieces, seam_count }
}

fn line_along(side: Side, surface: Surface, layout: Layout, frames: [Frame]) -> Line {
  frame = frames[layout.placements[side.face].piece]
  (start, end) = layout.side_ends(surface, side)
  Line {
    face: side.face,
    ends: surface.ends(side),
    start: frame.place(start),
    end: frame.place(end),
  }
}

fn tab_on(side: Side, edge_tab: Tab?, frame: Frame) -> List<Point>? {
  tab = try edge_tab
  if tab.side == side { tab.corners.map(corner => frame.place(corner)) } else { none }
}

fn bend_of(angle: F64) -> Bend? {
  if angle == 0.0 { return none }
  Bend { direction: if angle > 0.0 { :ridge } else { :valley }, angle: angle.abs() }
}
