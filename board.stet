// Keeps track of the space on one sheet. Every piece has to get its place here.

import ./crowd { Crowd }
import ./packing_promises { is_moved_from }
import ./pattern { Face, Piece, Seam }
import ./placed { PlacedPiece, Pose, Turns }
import ./plane { Point }
import ./spacing { Outline }

// A piece that's been turned, and is yet to be shifted. It reaches from the origin to `extent`.
pub type Turned {
  pub readonly piece: read Piece,
  pub readonly turns: Turns,
  pub readonly extent: Point,
  pub readonly outlines: List<Outline>,
}
  claim identical(@extent, Pose.of(@piece, @turns, Point.zero()).extent())

pub fn Turned.of(piece: Piece, turns: Turns) -> Turned {
  claim identical(result.piece, piece) and result.turns == turns

  pose = Pose.of(piece, turns, Point.zero())
  outlines = shapes_of(piece.faces, piece.seams).map(shape => Outline.of(pose.turn_all(shape)))
  Turned { piece, turns, extent: pose.extent(), outlines }
}

fn shapes_of(faces: [Face], seams: [Seam]) -> List<List<Point>> {
  faces.map(face => face.corners) + seams.filter_map(seam => seam.tab)
}

// Two pieces have to be `least` apart, and may cross if that's negative. There's an outline for
// each of their faces and tabs, whose footprint is at the same position in `taken`.
pub type Board {
  pub readonly least: F64,
  pub readonly pieces: List<PlacedPiece>,
  pub readonly outlines: List<Outline>,
  taken: Crowd,
}

pub fn Board.new(least: F64) -> Board { Board { least, pieces: [], outlines: [], taken: Crowd() } }

// Two outlines that are too near, by their positions in a piece and on the board.
pub type Clash { moving: Size, fixed: Size }

// Returns none if the piece would keep its distance from all that are here.
pub fn Board.clash(self, turned: Turned, position: Point) -> Clash? {
  for moving, outline in turned.outlines {
    for fixed in @taken.near(outline.reach(position, @least)) {
      if not outline.is_spaced(position, @outlines[fixed], @least) {
        return Clash { moving, fixed }
      }
    }
  }

  none
}

// Whether the same two outlines would clash with the piece at this position.
pub fn Board.has_clash(self, clash: Clash, turned: Turned, position: Point) -> Bool {
  not turned.outlines[clash.moving].is_spaced(position, @outlines[clash.fixed], @least)
}

// Adds a piece where it has no clash. `index` is its position in the pattern.
pub fn Board.add(edit self, index: Int, turned: Turned, position: Point) {
  claim identical(@least, old @least)
  claim @pieces.last() is some(added)
    and identical(@pieces, old @pieces + [added])
    and is_moved_from(added, turned.piece)
    and added.index == index
    and added.turns == turned.turns
    and identical(added.position, position)

  piece = PlacedPiece.of(turned.piece, index, turned.turns, position)
  for shape in shapes_of(piece.faces, piece.seams) {
    outline = Outline.of(shape)
    @taken.add(outline.footprint)
    @outlines.push(outline)
  }

  @pieces.push(piece)
}
