// Keeps track of the space on one sheet. Every piece has to get its place here.

import ./crowd { Crowd }
import ./packing_promises { are_spaced, has_shape, is_moved_from, keep_their_distance, keeps_away }
import ./pattern { Face, Piece, Seam }
import ./placed { PlacedPiece, Pose, Turns }
import ./plane { Point }
import ./spacing { Outline }

// A piece that's been turned, and is yet to be shifted. It reaches from the origin to `extent`.
pub type Turned {
  pub readonly piece: read Piece,
  pub readonly turns: Turns,
  pub readonly extent: Point,
  pub readonly outlines: List<Outline>,
}
  claim identical(@extent, Pose.of(@piece, @turns, Point.zero()).extent())
  claim are_turned_from(@outlines, @piece, Pose.of(@piece, @turns, Point.zero()))

pub fn Turned.of(piece: Piece, turns: Turns) -> Turned {
  claim identical(result.piece, piece) and result.turns == turns

  pose = Pose.of(piece, turns, Point.zero())
  var outlines = List<Outline>()
  for shape in shapes_of(piece.faces, piece.seams) {
    outlines.push(Outline.of(pose.turn_all(shape)))
  }

  Turned { piece, turns, extent: pose.extent(), outlines }
}

fn shapes_of(faces: [Face], seams: [Seam]) -> List<List<Point>> {
  claim every shape: List<Point> {
    if has_shape(faces, seams, shape) {
      any each in result { identical(each, shape) }
    }
  }

  faces.map(face => face.corners) + seams.filter_map(seam => seam.tab)
}

// Two pieces have to be `least` apart, and may cross if that's negative. There's an outline for
// each of their faces and tabs, whose footprint is at the same position in `taken`.
pub type Board {
  pub readonly least: F64,
  pub readonly pieces: List<PlacedPiece>,
  pub readonly outlines: List<Outline>,
  taken: Crowd,
}
  claim has_footprints(@taken, @outlines)
  claim every piece in @pieces { has_outlines(piece, @outlines) }
  claim keep_their_distance(@pieces, @least)

pub fn Board.new(least: F64) -> Board { Board { least, pieces: [], outlines: [], taken: Crowd() } }

// Two outlines that are too near, by their positions in a piece and on the board.
pub type Clash { moving: Size, fixed: Size }

// Returns none if the piece would keep its distance from all that are here.
pub fn Board.clash(self, turned: Turned, position: Point) -> Clash? {
  claim if result is none { @has_room(turned, position) }

  for moving, outline in turned.outlines {
    for fixed in @taken.near(outline.reach(position, @least)) {
      if not outline.is_spaced(position, @outlines[fixed], @least) {
        return Clash { moving, fixed }
      }
    }
  }

  none
}

// Whether the same two outlines would clash with the piece at this position.
pub fn Board.has_clash(self, clash: Clash, turned: Turned, position: Point) -> Bool {
  not turned.outlines[clash.moving].is_spaced(position, @outlines[clash.fixed], @least)
}

// Adds a piece where it has no clash. `index` is its position in the pattern.
pub fn Board.add(edit self, index: Int, turned: Turned, position: Point) {
  proved require @has_room(turned, position)
  claim identical(@least, old @least)
  claim @pieces.last() is some(added)
    and identical(@pieces, old @pieces + [added])
    and is_moved_from(added, turned.piece)
    and added.index == index
    and added.turns == turned.turns
    and identical(added.position, position)

  piece = PlacedPiece.of(turned.piece, index, turned.turns, position)
  proof is_made_of_outlines(piece, turned)
  prove every other in @pieces { keeps_away(piece, other, @least) }

  for shape in shapes_of(piece.faces, piece.seams) {
    outline = Outline.of(shape)
    @taken.add(outline.footprint)
    @outlines.push(outline)
  }

  @pieces.push(piece)
}

// The claims are written in these terms.

pub spec fn Board.has_room(self, turned: Turned, position: Point) -> Bool {
  opaque
  every outline in turned.outlines {
    every other in @outlines { are_spaced(outline.shifted(position), other.corners, @least) }
  }
}

spec fn are_turned_from(outlines: [Outline], piece: Piece, pose: Pose) -> Bool {
  opaque
  every shape: List<Point> {
    if has_shape(piece.faces, piece.seams, shape) {
      any outline in outlines { pose.turns_into(shape, outline.corners) }
    }
  }
}

spec fn has_footprints(crowd: Crowd, outlines: [Outline]) -> Bool {
  crowd.footprints.size == outlines.size
    and every i, outline in outlines { identical(outline.footprint, crowd.footprints[i]) }
}

spec fn has_outlines(piece: PlacedPiece, outlines: [Outline]) -> Bool {
  every shape: List<Point> {
    if has_shape(piece.faces, piece.seams, shape) { lists(outlines, shape) }
  }
}

spec fn lists(outlines: [Outline], shape: [Point]) -> Bool {
  any outline in outlines { identical(outline.corners, shape) }
}

// The shapes that the caller gets are the very ones that were tested.
proof fn is_made_of_outlines(moved: PlacedPiece, turned: Turned) {
  require is_moved_from(moved, turned.piece), moved.turns == turned.turns
  claim every shape: List<Point> {
    if has_shape(moved.faces, moved.seams, shape) {
      any outline in turned.outlines { identical(outline.shifted(moved.position), shape) }
    }
  }
}
