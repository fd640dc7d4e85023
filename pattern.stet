// The finished pattern, and how it's written out from a layout.

import ./layout { Layout }
import ./plane { Point }
import ./surface { Surface }

// `index` is the face's position in the mesh, and `corners` are in the same order as its vertices.
pub data Face { index: Int, corners: List<Point> }

// A piece is seen from the front, with y upward, and reaches from (0, 0) to (width, height).
pub data Piece { width: F64, height: F64, faces: List<Face> = [] }

pub data Pattern { pieces: List<Piece> }

pub fn assemble(surface: Surface, layout: Layout) -> Pattern {
  frames = layout.rooms.map(room => room.frame())
  var pieces = frames.map(frame => Piece { width: frame.size.x, height: frame.size.y })
  for index, face in surface.faces {
    placement = layout.placements[index]
    frame = frames[placement.piece]
    corners = face.outline.map(corner => frame.place(placement.motion.move(corner)))
    pieces[placement.piece].faces.push(Face { index, corners })
  }

  Pattern { pieces }
}
