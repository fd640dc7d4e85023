// Puts a piece on a sheet, by turning and shifting it with all of its marks.

import vectors { vec2 }
import ./packing_promises { is_moved_from }
import ./pattern { Face, Fold, Line, Piece, Seam }
import ./plane { Point }

// A number of quarter turns, counterclockwise.
pub type Turns = Int where 0 <= it <= 3

// A piece with its faces and marks where they lie on its sheet. `index` is its position in the
// pattern, and `position` is the lower left corner of its rectangle after turning.
pub data PlacedPiece {
  index: Int,
  turns: Turns,
  position: Point,
  faces: List<Face>,
  folds: List<Fold>,
  flat_joins: List<Line>,
  seams: List<Seam>,
  borders: List<Line>,
}

pub fn PlacedPiece.of(piece: Piece, index: Int, turns: Turns, position: Point) -> PlacedPiece {
  claim is_moved_from(result, piece)
  claim result.index == index and result.turns == turns and identical(result.position, position)

  pose = Pose.of(piece, turns, position)
  PlacedPiece {
    index,
    turns,
    position,
    faces: piece.faces.map(face => Face {
      index: face.index,
      corners: pose.move_all(face.corners),
    }),
    folds: piece.folds.map(fold => Fold { ..fold, line: pose.move_line(fold.line) }),
    flat_joins: piece.flat_joins.map(line => pose.move_line(line)),
    seams: piece.seams.map(seam => pose.move_seam(seam)),
    borders: piece.borders.map(line => pose.move_line(line)),
  }
}

// How a piece lies on a sheet. `size` is that of its rectangle before turning.
pub data Pose { size: Point, turns: Turns, position: Point }

pub fn Pose.of(piece: Piece, turns: Turns, position: Point) -> Pose {
  Pose { size: vec2(piece.width, piece.height), turns, position }
}

// Returns the size of the piece's rectangle after turning.
pub fn Pose.extent(self) -> Point {
  if @turns % 2 == 0 { @size } else { vec2(@size.y, @size.x) }
}

// Turns a point with its piece, whose rectangle keeps its lower left corner at the origin.
fn Pose.turn(self, point: Point) -> Point {
  match @turns {
    0 => point
    1 => vec2(@size.y - point.y, point.x)
    2 => @size - point
    3 => vec2(point.y, @size.x - point.x)
  }
}

pub fn Pose.turn_all(self, points: [Point]) -> List<Point> {
  claim @turns_into(points, result)

  points.map(point => @turn(point))
}

fn Pose.move(self, point: Point) -> Point { @turn(point) + @position }

fn Pose.move_all(self, points: [Point]) -> List<Point> { points.map(point => @move(point)) }

fn Pose.move_line(self, line: Line) -> Line {
  Line { ..line, start: @move(line.start), end: @move(line.end) }
}

fn Pose.move_seam(self, seam: Seam) -> Seam {
  Seam { ..seam, line: @move_line(seam.line), tab: seam.tab.map(tab => @move_all(tab)) }
}

// The claims are written in these terms.

pub spec fn Pose.turns_into(self, before: [Point], after: [Point]) -> Bool {
  opaque
  after.size == before.size and every i, point in after { identical(point, @turn(before[i])) }
}
